#!/bin/sh
# Runs the built program, $PROGRAM, on 100,000 groups and on long chains of merges. Each run takes
# about a second, and would take minutes if its work were the square of their number.
set -eu

run() { timeout 30 "$PROGRAM" "$@" > out; }

mkdir -p in/reports in/symbols
printf 'date,sessions\n2027-01-05,1000000\n' > in/sessions.csv
printf 'release,released_at\nr1,2027-01-01T00:00:00Z\n' > in/releases.csv
awk 'BEGIN {
  print "script,start_line,start_column,end_line,end_column,function,source"
  for (f = 1; f <= 50003; f++) printf "a.js,%d,1,%d,9,f%d,a.ts\n", f, f, f
}' > in/symbols/r1.csv

# 50,000 bugs begin with the same two frames, and each has a whole stack and a cut one.
awk 'BEGIN {
  for (n = 0; n < 100000; n++) {
    printf "{\"time\":\"2027-01-05T12:00:00Z\",\"release\":\"r1\",\"user\":\"u%d\",", n % 1000
    printf "\"stack\":\"t@a.js:1:1\\nt@a.js:2:1\\nt@a.js:%d:1", 4 + n % 50000
    print (n < 50000 ? "\\nt@a.js:3:1" : "") "\"}"
  }
}' > in/reports/a.jsonl

run suggest in
test "$(wc -l < out)" -eq 50001
cp out in/merges.csv
run suggest in
test "$(cat out)" = group,into
run report in
grep -qF '100,000 reports in 50,000 groups' out

# One chain goes through every group, with its rows in either order, and each member has a fix.
tail -n +2 in/merges.csv | tr , '\n' | sort > ids
{ echo group,release; sed 's/$/,r1/' ids; } > in/fixes.csv
for order in cat 'sort -r'; do
  { echo group,into; awk 'NR > 1 { print last "," $0 } { last = $0 }' ids | $order; } > in/merges.csv
  run report in
  grep -qF '100,000 reports in 1 group, 1,000 users' out
  grep -qE "^$(tail -n 1 ids) +returning +1,000 +100,000 " out
  run show in "$(head -n 1 ids)"
  test "$(grep -cE '[0-9a-f]{16}  f1 ' out)" -eq 99999
  run suggest in
  test "$(cat out)" = group,into
done

# Every group is back after a clear week. The one bug that was seen in that week is read last.
rm in/merges.csv in/fixes.csv
for user in a b c; do
  sed "s/2027-01-05/2027-01-13/; s/\"user\":\"u/&$user/" in/reports/a.jsonl
done > in/reports/b.jsonl
for day in 06 07 08 09 10 11 12; do
  echo "2027-01-$day,1000000" >> in/sessions.csv
  echo "{\"time\":\"2027-01-${day}T12:00:00Z\",\"release\":\"r1\"}"
done > in/reports/c.jsonl
run report in --day 2027-01-13
test "$(grep -cE '^[0-9a-f]{16} +returning +3 +3 ' out)" -eq 100000

# That week's reports are lost, so no group has a usual rate.
rm in/reports/c.jsonl
run report in --day 2027-01-13
test "$(grep -cE '^[0-9a-f]{16} +ongoing +3 +3 +- +- ' out)" -eq 100000
