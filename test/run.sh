#!/bin/sh
# Tests the output and exit codes of the built program, $PROGRAM. It runs in an empty folder.
set -eu

# Runs a command, saves what it prints in the files out and err, and checks its exit code.
expect_exit() {
  expected_code=$1
  shift
  code=0
  "$@" > out 2> err || code=$?
  if [ "$code" != "$expected_code" ]; then
    echo "$*: expected exit code $expected_code, but got $code: $(cat err)"
    exit 1
  fi
}

expect_text() {
  grep -qF -- "$2" "$1" || { echo "expected '$2' in $1, but got: $(cat "$1")"; exit 1; }
}

example=$(dirname "$0")/../example

expect_exit 0 "$PROGRAM" "$example/recipes.txt" "$example/book.csv" "$example/stock.csv"
diff "$example/report.txt" out

printf 'date,item,amount,reason\n2027-01-07,Cocoa,45,dusting\n' > waste.csv
expect_exit 0 "$PROGRAM" "$example/recipes.txt" "$example/book.csv" "$example/stock.csv" \
  --waste waste.csv --top 1
expect_text out '45  dusting'
expect_text out 'What remains is within tolerance.'

# The example's week is picked out of a book that runs on.
{ cat "$example/book.csv"; printf '2026-08-14,Watermelon,3\n2027-01-11,Pistachio,1\n'; } > book.csv
expect_exit 0 "$PROGRAM" "$example/recipes.txt" book.csv "$example/stock.csv" \
  --from 2027-01-04 --to 2027-01-10
{
  printf 'Lines used from 2027-01-04 to 2027-01-10: 13 of 15 in the book.\n\n'
  cat "$example/report.txt"
} | diff - out

expect_exit 1 "$PROGRAM" "$example/recipes.txt" "$example/stock.csv" "$example/book.csv"
expect_text err 'stock.csv:1: the header has no column named date'

expect_exit 2 "$PROGRAM" missing missing missing
expect_text err 'no such file or folder'

if [ -w /dev/full ]; then
  expect_exit 3 sh -c '"$@" > /dev/full' sh \
    "$PROGRAM" "$example/recipes.txt" "$example/book.csv" "$example/stock.csv"
  expect_text err 'the report was lost'
fi

expect_exit 0 "$PROGRAM" --help
expect_text out usage
