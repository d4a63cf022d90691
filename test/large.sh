#!/bin/sh
# Strips large worlds whose shapes would overflow the stack of a recursive marker, or take hours in
# one that rescans its waiting methods. SIZE sets how large.
set -eu
n=${SIZE:-200000}

# Strips the listing on standard input, checks a line of the summary, and checks that a second strip
# changes nothing.
check() {
  cat > world.txt
  "$PROGRAM" strip world.txt -o small.img --dropped > report
  grep -qx "$1" report || { echo "expected '$1', but got: $(tail -n 5 report)"; exit 1; }
  "$PROGRAM" strip small.img -o again.img > report
  cmp small.img again.img
}

# One long line of inheritance. Every class is live, and inherits every method above it.
awk -v n="$n" 'BEGIN {
  print "class C0\nmethod m0"
  for (i = 1; i < n; i++) print "class C" i " < C" i - 1 "\nmethod m" i
  print "controller"
  for (i = n - 1; i >= 0; i--) print "creates C" i (i % 2 ? "" : "\nsends m" i)
}' | check "methods   $n -> $((n / 2))"

# Every live class overrides every method of the base, so those wait for a receiver forever.
awk -v n="$n" 'BEGIN {
  print "class Base"
  for (i = 0; i < n; i++) print "method m" i
  print "class Middle < Base"
  for (i = 0; i < n; i++) print "method m" i
  for (i = 0; i < n; i++) print "class C" i " < Middle\ncontroller\ncreates C" i "\nsends m" i
}' | check "methods   $((2 * n)) -> $n"

# A linked list of objects, and one more that's garbage.
awk -v n="$n" 'BEGIN {
  print "class Node\ncontroller\nuses " n - 1 "\nobject 0 Node"
  for (i = 1; i <= n; i++) print "object " i " Node\nslots @" i - 1 " " i
}' | check "objects   $((n + 1)) -> $n"

# Each method wakes just the one before it, so the chain of reasons is as long as the image.
awk -v n="$n" 'BEGIN {
  print "class C0\nmethod m0"
  for (i = 1; i < n; i++) print "class C" i "\nmethod m" i "\ncreates C" i - 1 "\nsends m" i - 1
  print "controller\ncreates C" n - 1 "\nsends m" n - 1
}' | check "methods   $n -> $n"
"$PROGRAM" why small.img C0.m0 > chain
[ "$(wc -l < chain)" -eq $((3 * n + 1)) ]
