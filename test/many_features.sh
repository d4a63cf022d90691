#!/bin/sh
# Fits 800 features into worlds of many shapes. Most of the first 400 don't fit, and then the last
# 400 go back one by one. Few of those make any room, so there's no call to measure the first 400
# again after each. A run takes about half a second, and a hundred times that if it does so.
set -eu

# The last 400 are unused, are reached only through the first 400, or are live and cost nothing.
# Their stubs are as large as their methods, or larger. The method that builds the names 0 to 99 is
# live, is dead, or has a feature that's too large to go back. Those names may be sent as well.
check() {
  awk -v last="$1" -v builder="$3" -v digits="$4" 'BEGIN {
    for (i = 0; i < 100; i++) print "messages " i
    print "controller\ncreates T"
    if (builder != "dead") print "sends digit"
    for (i = 0; i < 100 && digits == "sent"; i++) print "sends " i
    for (i = 0; i < 800; i++) print "sends rule_" i
    for (i = 0; i < 400 && last == "live"; i++) print "calls Spare.rule_" i
    printf "class T\nmethod digit\ncode %0400d\n", 0
    for (i = 0; i < 100; i++) print "builds " i
    for (i = 0; i < 800; i++) {
      print "method rule_" i "\ncode 0102030405060708"
      if (last == "chained" && i < 400) print "calls Spare.rule_" i
    }
    print "class Spare"
    for (i = 0; i < 400; i++) {
      print "method rule_" i "\ncode 01"
      if (last != "live") print "sends digit"
    }
    print "end"
  }' > world.txt
  awk -v stubs="$2" -v builder="$3" 'BEGIN {
    code = stubs == "larger" ? "787878787878787878" : "78"
    for (i = 0; i < 400; i++) print "feature f" i "\nstub T.rule_" i " 78"
    for (i = 0; i < 400; i++) print "feature g" i "\nstub Spare.rule_" i " " code
    if (builder == "left_out") print "feature digit\nstub T.digit 78"
    print "end"
  }' > spare.txt

  set -- strip world.txt -o small.img --short-names --features spare.txt
  least=$("$PROGRAM" "$@" --limit 0 2>&1 | sed 's/.*strips to \([0-9]*\) bytes.*/\1/')
  timeout 20 "$PROGRAM" "$@" --limit $((least + 70)) > report || return 1
  [ "$(grep -c '^feature f[0-9]*: left out, ' report)" -ge 390 ]
}

for features in "unused same" "unused larger" "chained same" "chained larger" "live same"; do
  for builder in live dead left_out; do
    for digits in only_built sent; do
      shape="$features $builder $digits"
      check $shape || { echo "fitting was slow or wrong for: $shape"; exit 1; }
    done
  done
done
