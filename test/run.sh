#!/bin/sh
# Tests the output and exit codes of the built program, $PROGRAM. It runs in an empty folder.
set -eu

# Runs a command, saves what it prints in the files out and err, and checks its exit code.
expect_exit() {
  expected_code=$1
  shift
  code=0
  "$@" > out 2> err || code=$?
  if [ "$code" != "$expected_code" ]; then
    echo "$*: expected exit code $expected_code, but got $code: $(cat err)"
    exit 1
  fi
}

expect_text() {
  grep -qF -- "$2" "$1" || { echo "expected '$2' in $1, but got: $(cat "$1")"; exit 1; }
}

printf 'controller\n creates A\n sends m\nclass A\n method m\n method unused\n' > in.txt
expect_exit 0 "$PROGRAM" pack in.txt -o full.img
expect_exit 0 "$PROGRAM" show full.img
expect_text out 'method unused'

expect_exit 0 "$PROGRAM" strip full.img -o small.img
expect_text out 'kept A.m (0 -> 0): the controller sends #m, and the controller creates A'
expect_text out 'methods   2 -> 1'

# The original is safe under another name too.
cp in.txt before.txt
ln -s in.txt soft
ln in.txt hard
expect_exit 2 "$PROGRAM" pack in.txt -o soft
expect_exit 2 "$PROGRAM" pack soft -o in.txt
expect_exit 2 "$PROGRAM" pack in.txt -o hard
cmp in.txt before.txt

head -c 20 full.img > short.img
expect_exit 1 "$PROGRAM" show short.img
expect_text err 'damaged or cut short'

expect_exit 3 "$PROGRAM" pack in.txt -o no/such/folder.img
expect_exit 2 "$PROGRAM" show missing
expect_text err 'no such file or folder'

expect_exit 0 "$PROGRAM" --help
expect_text out usage
