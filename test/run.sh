#!/bin/sh
# Tests the output and exit codes of the built program, $PROGRAM. It runs in an empty folder.
set -eu

# Runs a command, saves what it prints in the files out and err, and checks its exit code.
expect_exit() {
  expected_code=$1
  shift
  code=0
  "$@" > out 2> err || code=$?
  if [ "$code" != "$expected_code" ]; then
    echo "$*: expected exit code $expected_code, but got $code: $(cat err)"
    exit 1
  fi
}

expect_text() {
  grep -qF -- "$2" "$1" || { echo "expected '$2' in $1, but got: $(cat "$1")"; exit 1; }
}

printf 'point,slope_deg,shade,drift\nA,10,0,1\n' > points
printf 'point,kind,formed,thickness_cm\nA,snow,2027,2\nA,ice,1300 BC,100\n' > layers
printf 'date,temp_c,precip_mm,sunshine_h\n2027-08-01,8,0,10\n2027-08-02,8,0,10\n' > weather
expect_exit 0 "$PROGRAM" points layers weather --visits 1
expect_text out '2027-08-01  1300 BC'

# Not every system has a device that's always full.
if [ -c /dev/full ]; then
  expect_exit 3 sh -c '"$PROGRAM" points layers weather --visits 1 > /dev/full'
  expect_text err 'the output is incomplete'
fi

printf '2027-08-04,8,0,10\n' >> weather
expect_exit 1 "$PROGRAM" points layers weather --visits 1
expect_text err 'the weather is missing for 2027-08-03'

expect_exit 2 "$PROGRAM" points layers missing --visits 1
expect_text err 'no such file or folder'

expect_exit 0 "$PROGRAM" --help
expect_text out usage
