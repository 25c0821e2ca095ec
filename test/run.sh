#!/bin/sh
# Tests the output and exit codes of the built program, $PROGRAM. It runs in an empty folder.
set -eu

# Runs a command, saves what it prints in the files out and err, and checks its exit code.
expect_exit() {
  expected_code=$1
  shift
  code=0
  "$@" > out 2> err || code=$?
  if [ "$code" != "$expected_code" ]; then
    echo "$*: expected exit code $expected_code, but got $code: $(cat err)"
    exit 1
  fi
}

expect_text() {
  grep -qF -- "$2" "$1" || { echo "expected '$2' in $1, but got: $(cat "$1")"; exit 1; }
}

printf 'name,latitude,longitude,need,car_percent\nMill,41,-83,100,0\n' > n.csv
printf 'name,latitude,longitude,supply\nGrace,41,-83,60\n' > p.csv
expect_exit 0 "$PROGRAM" n.csv p.csv
expect_text out '1 neighborhood'

expect_exit 2 "$PROGRAM" n.csv missing
expect_text err 'no such file or folder'

expect_exit 0 "$PROGRAM" --help
expect_text out usage

# A share of 999,980,000.4 loses only its fraction, however many small ones are beside it.
awk 'BEGIN {
  print "name,latitude,longitude,need,car_percent\nCity,41,-83,1000000000,100"
  for (i = 0; i < 20000; i++) print "Farm,41,-83,1,100"
}' > n.csv
printf 'name,latitude,longitude,supply\nGrace,41,-83,1000000000\n' > p.csv
expect_exit 0 "$PROGRAM" n.csv p.csv --out results
expect_text results/allocations.csv 'Grace,City,drive,999980000'
