#!/bin/sh
# Fits fifty features into a world of 20,000 methods, and checks the saved image byte for byte. Each
# fit should take seconds at most.
set -eu

# Writes the world, with stubs for the features whose numbers are below $1. Each feature has 400
# methods, and those of the first 25 have much more code.
world() {
  awk -v out="$1" 'BEGIN {
    print "controller\ncreates A"
    for (i = 0; i < 20000; i++) print "sends m" i
    print "class A"
    for (i = 0; i < 20000; i++) {
      feature = i % 50
      print "method m" i
      if (feature < out) print "code 7a78"
      else printf "sends m%d\ncode %0" (feature < 25 ? 2000 : 2 + 2 * (i % 20)) "d\n", i, 0
    }
    print "end"
  }'
}

awk 'BEGIN {
  for (feature = 0; feature < 50; feature++) {
    print "feature f" feature
    for (i = feature; i < 20000; i += 50) print "stub A.m" i " 7a78"
  }
  print "end"
}' > spare.txt

# There's just room for the last 25, so each of them goes back after 25 that don't fit.
world 0 > world.txt
world 25 > expected.txt
"$PROGRAM" pack expected.txt -o expected.img
limit=$(($(wc -c < expected.img)))
timeout 20 "$PROGRAM" strip world.txt -o small.img --features spare.txt --limit "$limit" > report
cmp small.img expected.img
[ "$(grep -c '^stubbed ' report)" -eq 10000 ]
[ "$(grep -c '^feature f[0-9]*: left out, ' report)" -eq 25 ]

# The features may come through a pipe, and an old output is still replaced.
"$PROGRAM" pack world.txt -o small.img
cat spare.txt | "$PROGRAM" strip world.txt -o small.img --features /dev/stdin --limit "$limit" > again
cmp small.img expected.img
cmp again report

# With short names, the same features go back, into the room that they then need.
"$PROGRAM" strip expected.img -o short.img --short-names > report
limit=$(($(wc -c < short.img)))
timeout 20 "$PROGRAM" strip world.txt -o small.img --short-names --features spare.txt \
  --limit "$limit" > report
cmp small.img short.img
