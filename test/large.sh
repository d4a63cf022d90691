#!/bin/sh
# Strips large worlds whose shapes would overflow the stack of a recursive marker, or take hours in
# one that rescans its waiting methods. SIZE sets how large.
set -eu
n=${SIZE:-200000}

# Strips the listing on standard input, in which each line that should go begins with "-". The
# result has to be just what packing the other lines gives, so every reference still means the same.
# It also checks a line of the totals, and that a second strip changes nothing.
check() {
  { cat; echo end; } > marked.txt
  sed 's/^-//' marked.txt > world.txt
  grep -v '^-' marked.txt > expected.txt
  "$PROGRAM" strip world.txt -o small.img --dropped > report
  grep -qx "$1" report || { echo "expected '$1', but got: $(tail -n 5 report)"; exit 1; }
  "$PROGRAM" pack expected.txt -o expected.img
  cmp small.img expected.img
  "$PROGRAM" strip small.img -o again.img > report
  cmp small.img again.img
}

# One long line of inheritance. Every class is live, and inherits every method above it.
awk -v n="$n" 'BEGIN {
  print "class C0\nmethod m0"
  for (i = 1; i < n; i++) print "class C" i " < C" i - 1 "\n" (i % 2 ? "-" : "") "method m" i
  print "controller"
  for (i = n - 1; i >= 0; i--) print "creates C" i (i % 2 ? "" : "\nsends m" i)
}' | check "methods   $n -> $((n / 2))"

# Every live class overrides every method of the base, so those wait for a receiver forever.
awk -v n="$n" 'BEGIN {
  print "class Base"
  for (i = 0; i < n; i++) print "-method m" i
  print "class Middle < Base"
  for (i = 0; i < n; i++) print "method m" i
  for (i = 0; i < n; i++) print "class C" i " < Middle\ncontroller\ncreates C" i "\nsends m" i
}' | check "methods   $((2 * n)) -> $n"

# A linked list of objects, and one more that's garbage.
awk -v n="$n" 'BEGIN {
  print "class Node\ncontroller\nuses " n - 1 "\nobject 0 Node"
  for (i = 1; i < n; i++) print "object " i " Node\nslots @" i - 1 " " i
  print "-object " n " Node\n-slots @" n - 1 " " n
}' | check "objects   $((n + 1)) -> $n"

# Each method wakes just the one before it, so the chain of reasons is as long as the image.
awk -v n="$n" 'BEGIN {
  print "class C0\nmethod m0"
  for (i = 1; i < n; i++) print "class C" i "\nmethod m" i "\ncreates C" i - 1 "\nsends m" i - 1
  print "controller\ncreates C" n - 1 "\nsends m" n - 1
}' | check "methods   $n -> $n"
"$PROGRAM" why small.img C0.m0 > chain
[ "$(wc -l < chain)" -eq $((3 * n + 1)) ]

# Every kind of reference, each to somewhere far off, with a dead thing before each live one so that
# all of the numbers change. It's written as `show` would print it, to compare the text too.
awk -v n="$n" 'function far(i, step) { return (i * step + 1) % n }
BEGIN {
  for (i = 0; i < n; i++) print "-messages dead" i "\nmessages m" i "\nmessages built" i
  print "controller\nuses 0"
  for (i = 0; i < n; i++) {
    print "-class Dead" i "\n-method m" i "\n-uses dead" i
    print "class C" i (i ? " < C" int(i / 2) : "")
    print "-method dead" i "\n-creates Dead" i "\n-code ff"
    print "method m" i "\nsends m" far(i, 7) "\nbuilds built" i "\ncreates C" far(i, 11)
    printf "calls C%d.m%d\nuses %d\ncode %08x\n", far(i, 13), far(i, 13), far(i, 17), i
  }
  for (i = 0; i < n; i++) {
    print "-object dead" i " Dead" i "\n-slots @" i " #dead" i "\n-data ff"
    printf "object %d C%d\nslots @%d #m%d nil %d\ndata %06x\n", i, i, far(i, 1), i, -1 - i, i
  }
}' | check "methods   $((3 * n)) -> $n"
"$PROGRAM" show small.img | sed 's/^ *//; /^$/d' | cmp - expected.txt

# With short names, that world differs only in its classes and in the messages that aren't built.
awk 'function short(number, first,  name) {
  for (number++; number > 0; number = int((number - 1) / 26)) {
    name = sprintf("%c", first + (number - 1) % 26) name
  }
  return name
}
$1 != "code" && $1 != "data" {
  rest = $0
  $0 = ""
  while (match(rest, /[mC][0-9]+/)) {
    first = substr(rest, RSTART, 1) == "m" ? 97 : 65
    $0 = $0 substr(rest, 1, RSTART - 1) short(substr(rest, RSTART + 1, RLENGTH - 1), first)
    rest = substr(rest, RSTART + RLENGTH)
  }
  $0 = $0 rest
}
{ print }' expected.txt > renamed.txt
"$PROGRAM" strip world.txt -o short.img --short-names > report
"$PROGRAM" pack renamed.txt -o expected.img
cmp short.img expected.img
"$PROGRAM" show short.img | sed 's/^ *//; /^$/d' | cmp - renamed.txt
