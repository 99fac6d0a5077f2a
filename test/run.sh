#!/bin/sh
# Tests the output and exit codes of the built program, $PROGRAM. It runs in an empty folder.
set -eu

# Runs a command, saves what it prints in the files out and err, and checks its exit code.
expect_exit() {
  expected_code=$1
  shift
  code=0
  "$@" > out 2> err || code=$?
  if [ "$code" != "$expected_code" ]; then
    echo "$*: expected exit code $expected_code, but got $code: $(cat err)"
    exit 1
  fi
}

expect_text() {
  grep -qF -- "$2" "$1" || { echo "expected '$2' in $1, but got: $(cat "$1")"; exit 1; }
}

mkdir -p in/reports
printf 'release,released_at\nr1,2027-01-01T00:00:00Z\n' > in/releases.csv
printf 'date,sessions\n2027-01-05,10\n' > in/sessions.csv
echo '{"time":"2027-01-05T12:00:00Z","release":"r1","user":"ann"}' > in/reports/a.jsonl
expect_exit 0 "$PROGRAM" report in
expect_text out '1 report in 1 group, 1 user affected, 10 sessions'

expect_exit 2 "$PROGRAM" report in --day yesterday

if [ -c /dev/full ]; then
  expect_exit 3 sh -c '"$PROGRAM" report in > /dev/full'
  expect_text err 'the output is incomplete'
fi

# An optional file that's there but can't be read is never taken for a missing one.
mkdir in/symbols
for name in fixes.csv merges.csv framework.txt symbols/r1.csv; do
  for make in 'ln -s moved' "ln -s ${name#*/}" mkdir; do
    $make "in/$name"
    expect_exit 2 "$PROGRAM" report in
    expect_text err "$name"
    rm -r "in/$name"
  done
done

expect_exit 2 "$PROGRAM" report missing
expect_text err 'no such file or folder'

expect_exit 0 "$PROGRAM" --help
expect_text out usage
