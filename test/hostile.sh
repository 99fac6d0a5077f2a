#!/bin/sh
# Anyone can send a report, so no single one may hold up the built program, $PROGRAM.
set -eu

mkdir -p in/reports in/symbols
printf 'date,sessions\n2027-01-05,10\n' > in/sessions.csv
printf 'release,released_at\nr1,2027-01-01T00:00:00Z\n' > in/releases.csv

# A table of only a few scripts would be searched without hashing their names.
awk 'BEGIN {
  print "script,start_line,start_column,end_line,end_column,function,source"
  for (n = 0; n < 100; n++) printf "s%d.js,1,1,1,9,f,a.ts\n", n
}' > in/symbols/r1.csv

# Takes a report's fields, in which each % stands for 2 MB or more of the second argument. That takes
# well under a second if the work is in proportion to its size, and minutes if it's the square of that.
write_report() {
  FIELDS=$1 PIECE=$2 awk 'BEGIN {
    for (flood = ENVIRON["PIECE"]; length(flood) < 2000000;) flood = flood flood
    count = split(ENVIRON["FIELDS"], around, "%")
    printf "{\"time\":\"2027-01-05T12:00:00Z\","
    for (n = 1; n < count; n++) printf "%s%s", around[n], flood
    print around[count] "}"
  }' > in/reports/a.jsonl
}

expect_quick() {
  write_report "\"release\":\"${3:-r1}\",$1" "$2"
  timeout 20 "$PROGRAM" report in > out 2> err || { echo "exit code $? for $1 with $2"; exit 1; }
  grep -qF '1 report in 1 group' out
}

for piece in / @ : @a: :// '?' '#' ' (' ': ' 'at ' '\n' '\n at ' 1 node_modules '\":1' é1; do
  for fields in \
    '"stack":"t@https://%a.js:1:1"' \
    '"stack":"%@https://c.example/a.js:1:1"' \
    '"stack":"    at t (https://%a.js:1:1)"' \
    '"stack":"Error: %\n    at a.js:1:1"' \
    '"message":"%"' \
    '"user":"%"'; do
    expect_quick "$fields" "$piece"
  done
done

expect_quick '"message":"too much recursion","stack":"%t@b.js:1:1"' 't@a.js:1:1\n'

# Every field is large at once, and the release's name is as long as it may be.
longest=$(printf '%0255d' 0)
for piece in '@a:1:1\n' '\n at a:1:1' ': '; do
  expect_quick '"user":"%","message":"%","stack":"%","other":"%"' "$piece" "$longest"
  expect_quick '"user":"%","message":"%","stack":"Error: %%"' "$piece" "$longest"
done

# A longer name is skipped, and isn't printed.
frames=$(awk 'BEGIN { for (n = 1; n <= 100; n++) printf "@a:1:%d\\n", n }')
write_report "\"release\":\"%\",\"stack\":\"$frames\"" v
code=0
timeout 20 "$PROGRAM" report in > out 2> err || code=$?
test "$code" -eq 1
grep -qF 'skipped 1 line' err
if grep -qF vv out err; then echo "the release's name was printed"; exit 1; fi
