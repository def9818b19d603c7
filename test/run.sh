#!/bin/sh
# Tests the output and exit codes of the built program, $PROGRAM. It runs in an empty folder.
set -eu

# Runs a command, saves what it prints in the files out and err, and checks its exit code.
expect_exit() {
  expected_code=$1
  shift
  code=0
  "$@" > out 2> err || code=$?
  if [ "$code" != "$expected_code" ]; then
    echo "$*: expected exit code $expected_code, but got $code: $(cat err)"
    exit 1
  fi
}

expect_text() {
  grep -qF -- "$2" "$1" || { echo "expected '$2' in $1, but got: $(cat "$1")"; exit 1; }
}

expect_exit 0 "$PROGRAM" rates
expect_text out '1.80 from age 30'

expect_exit 0 "$PROGRAM" --help
expect_text out usage

expect_exit 0 "$PROGRAM" statements --help
expect_text out '--through DATE  the last day to bill (required)'

cat > ledger.csv <<'ROWS'
date,event,lot,sacks,owner,to,grade
2026-09-01,receive,K1,40,Farm,,BP1
2026-09-09,collect,K1,40,Farm,,
ROWS
expect_exit 0 "$PROGRAM" compare ledger.csv --through 2026-09-30
expect_text out '48.00'
expect_exit 4 sh -c '"$PROGRAM" statements ledger.csv --through 2026-09-30 > /dev/full'

echo '2026-09-10,collect,K1,1,Farm,,' >> ledger.csv
expect_exit 1 "$PROGRAM" statements ledger.csv --through 2026-09-30
expect_text err 'Farm collects 1 sack of K1, but holds 0'
