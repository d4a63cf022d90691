#!/bin/sh
# Tries to save images at and over the size limit. This takes minutes, 16 GB of memory and 9 GB of
# disk, so the gate leaves it out. Run it in an empty folder, with the built program in PROGRAM.
set -eu

# Checks that a command refuses to save an image of $1 bytes, and leaves the old output alone.
expect_refusal() {
  size=$1
  shift
  code=0
  "$PROGRAM" "$@" > out 2> err || code=$?
  [ "$code" -eq 4 ] || { echo "$*: expected exit code 4, but got $code"; exit 1; }
  grep -q " $size bytes" err || { echo "$*: the error doesn't give $size: $(cat err)"; exit 1; }
  cmp out /dev/null
  cmp old.img before.img
}

printf 'controller\nend\n' > empty.txt
"$PROGRAM" pack empty.txt -o old.img
cp old.img before.img

# The largest image that there can be. It has a chain of 27 classes with one-character names, so
# short names make it a byte longer, and one object whose data is a hole in the file.
{
  printf '\211WNW\1\0\33\0\1'
  parent=0
  for name in a b c d e f g h i j k l m n o p q r s t u v w x y z 0; do
    printf "\\001$name\\$(printf %03o $parent)\\000"
    parent=$((parent + 1))
  done
  printf '\32\0\375\376\377\377\17'
} > max.img
dd if=/dev/null of=max.img bs=1 seek=4294967289 2> err
printf '\1\4' >> max.img
gzip -1 < max.img | tail -c 8 | head -c 4 > checksum  # gzip ends with a CRC-32 and a size
cat checksum >> max.img

expect_refusal 4294967296 strip max.img -o old.img --short-names
expect_refusal 4294967296 strip max.img -o max.img --short-names
expect_refusal 4294967296 strip max.img -o /dev/null --short-names

# "Nothing fits" comes first.
expect_refusal 4294967296 strip max.img -o old.img --short-names --limit 9
grep -q 'the limit is 9$' err

# One byte less is saved, and reads back.
"$PROGRAM" strip max.img -o copy.img > out
cmp copy.img max.img
rm copy.img max.img

# Each of these links takes two bytes in the listing, and four when it's packed.
awk 'BEGIN {
  for (i = 0; i < 262144; i++) print "messages m" i
  print "messages x\ncontroller"
  for (i = 0; i < 1024; i++) line = line " x"
  for (i = 0; i < 1048576; i++) print "sends" line
  print "end"
}' > long.txt
expect_refusal 4296953360 pack long.txt -o old.img
