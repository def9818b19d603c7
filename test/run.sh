#!/bin/sh
# Tests the output and exit codes of the built program, $PROGRAM. It runs in an empty folder.
set -eu

# Runs a command, saves what it prints in the files out and err, and checks its exit code.
expect_exit() {
  expected_code=$1
  shift
  code=0
  "$@" > out 2> err || code=$?
  if [ "$code" != "$expected_code" ]; then
    echo "$*: expected exit code $expected_code, but got $code: $(cat err)"
    exit 1
  fi
}

expect_text() {
  grep -qF -- "$2" "$1" || { echo "expected '$2' in $1, but got: $(cat "$1")"; exit 1; }
}

expect_exit 0 "$PROGRAM" rates
expect_text out '1.80 from age 30'

expect_exit 0 "$PROGRAM" --help
expect_text out usage

expect_exit 0 "$PROGRAM" statements --help
expect_text out '--through DATE  the last day to bill (required)'

cat > ledger.csv <<'ROWS'
date,event,lot,sacks,owner,to,grade
2026-09-01,receive,K1,40,Farm,,BP1
2026-09-09,collect,K1,40,Farm,,
ROWS
expect_exit 0 "$PROGRAM" compare ledger.csv --through 2026-09-30
expect_text out '48.00'
expect_exit 4 sh -c '"$PROGRAM" statements ledger.csv --through 2026-09-30 > /dev/full'

invoice() { "$PROGRAM" invoice ledger.csv --through 2026-09-30 "$@"; }

for nowhere in absent/book ledger.csv/book; do
  expect_exit 4 invoice --book $nowhere --from 2026-09-01
  [ ! -s out ]
  expect_exit 2 invoice --book $nowhere
  expect_text err --from
done

mkdir books
expect_exit 2 invoice --book books
expect_exit 2 invoice --book books --from 2026-09-01

# Invoices that were saved and couldn't be printed aren't lost.
invoice_to_full_disk() { invoice "$@" > /dev/full; }
expect_exit 4 invoice_to_full_disk --book books/rent --from 2026-09-01
expect_text err 'reprint numbers 1 through 1'
expect_exit 0 "$PROGRAM" reprint books/rent 1
expect_text out 'Invoice 1 for Farm'

# Of several runs at once, exactly one issues the correction, and the others find it or are refused.
sed 's/40/30/' ledger.csv > fewer.csv
for run in 1 2 3 4 5 6; do
  "$PROGRAM" invoice fewer.csv --book books/rent --through 2026-09-30 > "run$run" 2>&1 &
done
wait
cat run? | grep -v -e '^Nothing to invoice' -e 'changed by another run' > issued
expect_exit 0 "$PROGRAM" reprint books/rent 2
cmp out issued
expect_exit 2 "$PROGRAM" reprint books/rent 3

echo '2026-09-10,collect,K1,1,Farm,,' >> ledger.csv
expect_exit 1 "$PROGRAM" statements ledger.csv --through 2026-09-30
expect_text err 'Farm collects 1 sack of K1, but holds 0'
