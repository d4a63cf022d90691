#!/bin/sh
# Tests the output and exit codes of the built program, $PROGRAM. It runs in an empty folder.
set -eu

# Runs a command, saves what it prints in the files out and err, and checks its exit code.
expect_exit() {
  expected_code=$1
  shift
  code=0
  "$@" > out 2> err || code=$?
  if [ "$code" != "$expected_code" ]; then
    echo "$*: expected exit code $expected_code, but got $code: $(cat err)"
    exit 1
  fi
}

expect_text() {
  grep -qF -- "$2" "$1" || { echo "expected '$2' in $1, but got: $(cat "$1")"; exit 1; }
}

printf 'controller\n creates A\n sends m\nclass A\n method m\n method unused\nend\n' > in.txt
expect_exit 0 "$PROGRAM" pack in.txt -o full.img
expect_exit 0 "$PROGRAM" show full.img
expect_text out 'method unused'

expect_exit 0 "$PROGRAM" strip full.img -o small.img
expect_text out 'kept A.m (0 -> 0): the controller sends #m, and the controller creates A'
expect_text out 'methods   2 -> 1'

# The original is safe under another name too, whichever of the two is the input.
cp in.txt before.txt
ln -s in.txt soft
ln -s soft softer
ln in.txt hard
ln -s . here
for command in pack strip; do
  for alias in soft softer hard here/in.txt "$PWD/in.txt"; do
    expect_exit 2 "$PROGRAM" "$command" in.txt -o "$alias"
    expect_text err 'would overwrite the original'
    expect_exit 2 "$PROGRAM" "$command" "$alias" -o in.txt
    expect_text err 'would overwrite the original'
    cmp in.txt before.txt
    cmp "$alias" before.txt
  done
done

# A stream can't be replaced whole, so it gets none of the image. /dev/null can't hold half of one.
for command in pack strip; do
  for stream in /dev/stdout /dev/stderr /dev/fd/3; do
    echo earlier > third
    expect_exit 3 "$PROGRAM" "$command" in.txt -o "$stream" 3>> third
    expect_text err "winnow: $stream (it's a pipe or a device)"
    [ "$(cat out third)" = earlier ] && [ "$(wc -l < err)" -eq 1 ] || exit 1
  done
done

expect_exit 0 "$PROGRAM" strip in.txt -o /dev/null
expect_text out 'methods   2 -> 1'

head -c 20 full.img > short.img
expect_exit 1 "$PROGRAM" show short.img
expect_text err 'damaged or cut short'

expect_exit 3 "$PROGRAM" pack in.txt -o no/such/folder.img
expect_exit 2 "$PROGRAM" show missing
expect_text err 'no such file or folder'

# The file is one hole of 4 GiB, which is a byte too many.
dd if=/dev/null of=huge bs=1048576 seek=4096 2> err
expect_exit 2 "$PROGRAM" show huge
expect_text err 'too large'
rm huge

# A pipe will do as the input.
cat in.txt | expect_exit 0 "$PROGRAM" pack /dev/stdin -o piped.img
cmp piped.img full.img

# A packed input's size is the number of bytes read, even if its numbers are padded.
{
  printf '\211WNW\1'
  for _ in 1 2 3 4 5; do printf '\200\200\200\0'; done
  printf '\140\343\32\31'
} | expect_exit 0 "$PROGRAM" strip /dev/stdin -o /dev/null
expect_text out 'bytes     29 -> 14'

# It can't be told which file a pipe's bytes came from, so only an empty one is replaced.
for command in pack strip; do
  for original in in.txt full.img; do
    cp "$original" mine
    cat mine | expect_exit 2 "$PROGRAM" "$command" /dev/stdin -o mine
    expect_text err 'the input came through a pipe, so the old output mine has to be removed first'
    cmp mine "$original"
    cmp out /dev/null
  done

  : > empty
  cat in.txt | expect_exit 0 "$PROGRAM" "$command" /dev/stdin -o empty
  cat in.txt | expect_exit 0 "$PROGRAM" "$command" /dev/stdin -o /dev/null
  cat in.txt | expect_exit 3 "$PROGRAM" "$command" /dev/stdin -o /dev/fd/3 3>> third

  # A redirected file is an ordinary one.
  expect_exit 0 "$PROGRAM" "$command" /dev/stdin -o mine < in.txt
  cmp mine empty
  expect_exit 2 "$PROGRAM" "$command" /dev/stdin -o mine < mine
  expect_text err 'would overwrite the original'
done

expect_exit 0 "$PROGRAM" --help
expect_text out usage
