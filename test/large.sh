#!/bin/sh
# Runs the built program, $PROGRAM, on a flood of reports. REPORTS can be any multiple of 100,000.
set -eu
reports=${REPORTS:-200000}

mkdir -p in/reports in/symbols
printf 'date,sessions\n2027-01-05,5000000\n' > in/sessions.csv
echo release,released_at > in/releases.csv

# Each release has 100,000 functions inside one wrapper, and shifts them along by one.
for release in 1 2 3; do
  echo "r$release,2027-01-0${release}T00:00:00Z" >> in/releases.csv
  awk -v release="$release" 'BEGIN {
    print "script,start_line,start_column,end_line,end_column,function,source"
    print "app.js,1,1,2,1,wrapper,src/index.ts"
    for (f = 0; f < 100000; f++) {
      start = (f + release) * 20
      printf "app.js,1,%d,1,%d,f%d,%s/m.ts\n", start, start + 19, f, f < 50000 ? "src" : "node_modules"
    }
  }' > "in/symbols/r$release.csv"
done

# 1,000 bugs each hit 100 people, again and again. Every other frame is the framework's.
awk -v reports="$reports" 'BEGIN {
  for (n = 0; n < reports; n++) {
    release = n % 3 + 1
    printf "{\"time\":\"2027-01-05T12:00:00Z\",\"release\":\"r%d\",\"user\":\"u%d\",", release, n % 100000
    printf "\"message\":\"Error\",\"stack\":\"Error"
    for (depth = 0; depth < 10; depth++) {
      f = depth % 2 ? 50000 + (n * 7 + depth) % 50000 : n % 1000 * 10 + depth
      printf "\\n    at t (https://console.example/static/app.js:1:%d)", (f + release) * 20 + n % 19
    }
    print "\"}"
  }
}' > in/reports/flood.jsonl

# One report passes through 50,000 functions, and is in each of them twice.
awk 'BEGIN {
  printf "{\"time\":\"2027-01-05T12:00:00Z\",\"release\":\"r1\",\"stack\":\""
  for (n = 0; n < 100000; n++) printf "t@app.js:1:%d\\n", 20 + n * 10
  print "\"}"
}' > in/reports/deep.jsonl

"$PROGRAM" report in --json > out
grep -qF "\"users\":100000,\"reports\":$((reports + 1))," out
test "$(grep -oF '"id":' out | wc -l)" -eq 1001
test "$(grep -oF "\"users\":100,\"reports\":$((reports / 1000))," out | wc -l)" -eq 1000
