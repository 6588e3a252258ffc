#!/bin/sh
# Tests the output and exit codes of the built program, $PROGRAM. It runs in an empty folder.
set -eu

# Runs a command, saves what it prints in the files out and err, and checks its exit code.
expect_exit() {
  expected_code=$1
  shift
  code=0
  "$@" > out 2> err || code=$?
  if [ "$code" != "$expected_code" ]; then
    echo "$*: expected exit code $expected_code, but got $code: $(cat err)"
    exit 1
  fi
}

expect_text() {
  grep -qF -- "$2" "$1" || { echo "expected '$2' in $1, but got: $(cat "$1")"; exit 1; }
}

printf 'bale,brand,weight,micron,declarations\n1,A,300,18,twine\n2,A,100,19,wire\n' > bales.csv
expect_exit 0 "$PROGRAM" bales.csv --min-bales 2 --max-bales 4 -t micron=0.75
expect_text out 'whole lot     400   18.25'
expect_text out 'DECLARED: twine'
expect_text out 'DECLARED: wire'

expect_exit 0 "$PROGRAM" - --min-bales 2 --max-bales 4 -t micron=0.749 < bales.csv
expect_text out '0 in 0 lots, 2 left over'

expect_exit 1 "$PROGRAM" bales.csv --min-bales 2 --max-bales 4 -t yield=3
expect_text err 'no column called "yield"'

expect_exit 2 "$PROGRAM" missing --min-bales 2 --max-bales 4 -t micron=1
expect_text err 'no such file or folder'

if [ -w /dev/full ]; then
  expect_exit 3 sh -c '"$PROGRAM" bales.csv --min-bales 2 --max-bales 4 -t micron=1 > /dev/full'
  expect_text err 'the catalog is incomplete'
fi

save_as() { "$PROGRAM" bales.csv --min-bales 2 --max-bales 4 -t micron=1 --save "$1"; }

mkdir sales
expect_exit 0 save_as sales/first.csv
expect_text sales/first.csv '1,2,A,100,19,wire'

# A name is taken by whatever has it, even a link that leads nowhere.
ln -s nowhere link
for name in bales.csv sales/first.csv sales link /dev/null; do
  expect_exit 2 save_as "$name"
  expect_text err "$name"
  [ ! -s out ]
done

for name in missing/sale.csv bales.csv/sale.csv; do
  expect_exit 3 save_as "$name"
  [ ! -s out ]
done

[ ! -e nowhere ]
[ "$(ls -A sales)" = first.csv ]

expect_exit 0 "$PROGRAM" --help
expect_text out usage
expect_text out '--first-lot N'
