#!/bin/sh
# Tests the output and exit codes of the built program, $PROGRAM. It runs in an empty folder.
set -eu

# Runs a command, saves what it prints in the files out and err, and checks its exit code.
expect_exit() {
  expected_code=$1
  shift
  code=0
  "$@" > out 2> err || code=$?
  if [ "$code" != "$expected_code" ]; then
    echo "$*: expected exit code $expected_code, but got $code: $(cat err)"
    exit 1
  fi
}

expect_text() {
  grep -qF -- "$2" "$1" || { echo "expected '$2' in $1, but got: $(cat "$1")"; exit 1; }
}

printf 'a\nb\n' > in
printf 'aN  # 2\n' > expected
expect_exit 0 "$PROGRAM" --shapes in
diff expected out

expect_exit 0 "$PROGRAM" in
printf '1\n' >> in
expect_exit 1 "$PROGRAM" in
expect_text out 'offset 4, line 3'

expect_exit 2 "$PROGRAM" missing
expect_text err 'no such file or folder'

: > nothing
expect_exit 2 "$PROGRAM" < nothing
expect_text err 'the capture is empty'
diff /dev/null out

# A folder can be opened, and only fails when it's read.
mkdir folder
expect_exit 2 "$PROGRAM" folder
diff /dev/null out

for list in missing folder; do
  expect_exit 2 "$PROGRAM" --suspect "$list" in
  expect_text err suspect
  diff /dev/null out
done

# The program's limits let it read each of several lists.
printf '# wrong\raN\r' > letters
expect_exit 1 "$PROGRAM" --rare 0 --suspect letters --suspect nothing in
expect_text out 'Finding 1: 2 lines'

to_full_disk() { "$@" > /dev/full; }
if [ -c /dev/full ]; then
  expect_exit 3 to_full_disk "$PROGRAM" in
  expect_text err 'the output is incomplete'
  expect_exit 3 to_full_disk "$PROGRAM" --shapes in
  expect_exit 3 to_full_disk "$PROGRAM" --faults in
fi

expect_exit 0 "$PROGRAM" --help
expect_text out usage
