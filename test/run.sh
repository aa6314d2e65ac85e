#!/bin/sh
# Tests the output and exit codes of the built program, $PROGRAM. It runs in an empty folder.
set -eu

# Runs a command, saves what it prints in the files out and err, and checks its exit code.
expect_exit() {
  expected_code=$1
  shift
  code=0
  "$@" > out 2> err || code=$?
  if [ "$code" != "$expected_code" ]; then
    echo "$*: expected exit code $expected_code, but got $code: $(cat err)"
    exit 1
  fi
}

expect_text() {
  grep -qF -- "$2" "$1" || { echo "expected '$2' in $1, but got: $(cat "$1")"; exit 1; }
}

cp -R "$(dirname "$0")/../sample/." .
expect_exit 1 "$PROGRAM" loads.csv --products products.csv --aging aging.csv --loggers loggers
diff report.txt out

# README.md shows this run, indented, from its first line to its last.
expect_exit 1 "$PROGRAM" one-load.csv --products products.csv --aging aging.csv --loggers loggers
sed -n '/^    S-102 (strawberries)/,/^      S-102 (REJECT)/{s/^    //;p;}' "$(dirname "$0")/../README.md" | diff - out

head -n 2 loads.csv > good.csv
expect_exit 0 "$PROGRAM" good.csv --products products.csv --aging aging.csv --loggers loggers

expect_exit 2 "$PROGRAM" missing --products missing --aging missing --loggers missing
expect_text err 'no such file or folder'

expect_exit 0 "$PROGRAM" --help
expect_text out usage

# The loads name their dumps by absolute paths, which reach the loggers' folder through a link.
mkdir copy
cp -R loggers products.csv aging.csv copy
ln -s copy linked
sed "s|,\([a-z-]*\.tlog\)|,$PWD/linked/loggers/\1|" loads.csv > copy/loads.csv
cd linked
expect_exit 1 "$PROGRAM" loads.csv --products products.csv --aging aging.csv --loggers loggers
expect_text out 'S-101 (strawberries): PASS'
expect_text out 'L-201 (lettuce): REJECT'
