#!/bin/sh
# Tests the output and exit codes of the built program, $PROGRAM. It runs in an empty folder.
set -eu

# Runs a command, saves what it prints in the files out and err, and checks its exit code.
expect_exit() {
  expected_code=$1
  shift
  code=0
  "$@" > out 2> err || code=$?
  if [ "$code" != "$expected_code" ]; then
    echo "$*: expected exit code $expected_code, but got $code: $(cat err)"
    exit 1
  fi
}

expect_text() {
  grep -qF -- "$2" "$1" || { echo "expected '$2' in $1, but got: $(cat "$1")"; exit 1; }
}

expect_exit 2 "$PROGRAM" missing --barriers 1 --max-detour 1
expect_text err 'no such file or folder'

expect_exit 0 "$PROGRAM" --help
expect_text out usage
expect_text out '--min-saving SECONDS'

# A report that couldn't be written mustn't look like a success.
if [ -c /dev/full ]; then
  printf 'name,delay_seconds\nA,0\nB,0\n' > junctions.csv
  printf 'street,from,to,kind,meters,seconds,homes,one_way\n' > streets.csv
  printf 'High,A,B,main,9,9,0,no\nElm,A,B,residential,9,1,1,no\n' >> streets.csv
  printf 'name,one_way,junctions\n' > routes.csv
  expect_exit 3 sh -c '"$PROGRAM" . --barriers 1 --max-detour 9 > /dev/full'
  expect_text err 'the output is incomplete'
fi

# A counts.csv that's there but can't be read is never taken as absent.
mkdir town
printf 'name,delay_seconds\nA,0\nB,0\n' > town/junctions.csv
printf 'street,from,to,kind,meters,seconds,homes,one_way\n' > town/streets.csv
printf 'High,A,B,main,9,9,0,no\nElm,A,B,residential,9,1,1,no\n' >> town/streets.csv
printf 'name,one_way,junctions\n' > town/routes.csv
printf 'from,to,vehicles\n' > outside.csv
expect_exit 0 "$PROGRAM" town --barriers 1 --max-detour 9
for make_unreadable in mkdir 'ln -s nowhere.csv' 'ln -s counts.csv' 'ln -s ../outside.csv'; do
  $make_unreadable town/counts.csv
  expect_exit 2 "$PROGRAM" town --barriers 1 --max-detour 9
  expect_text err counts.csv
  [ ! -s out ]
  rm -r town/counts.csv
done
