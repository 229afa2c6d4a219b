#!/bin/sh
# Tests the output and exit codes of the built program, $PROGRAM. It runs in an empty folder.
set -eu

# Runs a command, saves what it prints in the files out and err, and checks its exit code.
expect_exit() {
  expected_code=$1
  shift
  code=0
  "$@" > out 2> err || code=$?
  if [ "$code" != "$expected_code" ]; then
    echo "$*: expected exit code $expected_code, but got $code: $(cat err)"
    exit 1
  fi
}

expect_text() {
  grep -qF -- "$2" "$1" || { echo "expected '$2' in $1, but got: $(cat "$1")"; exit 1; }
}

printf 'zone east e1 e2\ncustomers acme\nset-size 2\nmax-overlap 1\n' > small.txt
expect_exit 0 "$PROGRAM" small.txt
expect_text out 'acme is assigned e1 e2'

echo 'customers globex' >> small.txt
expect_exit 1 "$PROGRAM" small.txt
expect_text out "can't place globex"

examples=$(dirname "$0")/../examples
expect_exit 0 "$PROGRAM" "$examples/busy-day.txt"
expect_text out 'hooli is being isolated on qe qw qn'
expect_text out 'Lost every server: hooli for 8.00s'

# README.md shows that scenario and its report in full.
shown=$(sed 's/^    //' "$examples/../README.md")
for file in "$examples/busy-day.txt" out; do
  case $shown in
    *"$(cat "$file")"*) ;;
    *) echo "README.md doesn't show this: $(cat "$file")"; exit 1 ;;
  esac
done

expect_exit 0 "$PROGRAM" "$examples/tie.txt"
expect_text out 'acme, globex, hooli are equally suspect'
expect_text out 'globex is cleared'

expect_exit 2 "$PROGRAM" missing
expect_text err 'no such file or folder'

printf 'zone east \377\n' > binary.txt
expect_exit 2 "$PROGRAM" binary.txt
expect_text err "isn't UTF-8"

expect_exit 2 "$PROGRAM" small.txt --seed many

if [ -w /dev/full ]; then
  expect_exit 3 sh -c '"$PROGRAM" small.txt > /dev/full'
  expect_text err 'the output is incomplete'
  expect_exit 3 sh -c '"$PROGRAM" small.txt --state > /dev/full'
fi

expect_exit 0 "$PROGRAM" --help
expect_text out usage
