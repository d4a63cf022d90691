#!/bin/sh
# Times the fitting of hundreds of features, with short names, in worlds of many shapes. Just ten or
# so of the features f0, f1... fit, and then g0, g1... go back one by one. Few of those make any
# room, so there's no call to measure the f features again after each. A run that does so takes
# about a hundred times as long.
set -eu

# Writes world.txt and spare.txt.
write_world() {
  methods=$1  # how many rules the class T has
  count=$2    # how many f features there are, and how many g features
  g=$3        # the g features are unused, chained (reached only through the f features) or live
  stubs=$4    # their stubs are the same size as their methods, or larger
  lists=$5    # their methods have empty lists, or are sending the message that builds names
  builder=$6  # the method that builds the names 0 to 99 is live, dead, or left_out as too large
  digits=$7   # those names are only_built, or are sent as well
  shape="$*"

  awk -v methods="$methods" -v count="$count" -v g="$g" -v lists="$lists" \
    -v builder="$builder" -v digits="$digits" 'BEGIN {
    for (i = 0; i < 100; i++) print "messages " i
    print "controller\ncreates T"
    if (builder != "dead") print "sends digit"
    for (i = 0; i < 100 && digits == "sent"; i++) print "sends " i
    for (i = 0; i < methods; i++) print "sends rule_" i
    for (i = 0; i < count && g == "live"; i++) print "calls Spare.rule_" i
    printf "class T\nmethod digit\ncode %0400d\n", 0
    for (i = 0; i < 100; i++) print "builds " i
    for (i = 0; i < methods; i++) {
      print "method rule_" i "\ncode 0102030405060708"
      if (g == "chained" && i < count) print "calls Spare.rule_" i
    }
    print "class Spare"
    for (i = 0; i < count; i++) {
      print "method rule_" i "\ncode 01"
      if (lists == "sending") print "sends digit"
    }
    print "end"
  }' > world.txt
  awk -v count="$count" -v stubs="$stubs" -v builder="$builder" 'BEGIN {
    code = stubs == "larger" ? "787878787878787878" : "78"
    for (i = 0; i < count; i++) print "feature f" i "\nstub T.rule_" i " 78"
    for (i = 0; i < count; i++) print "feature g" i "\nstub Spare.rule_" i " " code
    if (builder == "left_out") print "feature digit\nstub T.digit 78"
    print "end"
  }' > spare.txt
}

fail() {
  echo "$1, in the world: $shape"
  exit 1
}

# Prints the image's size with every feature of the file $1 left out, which a refusal gives.
size_without() {
  "$PROGRAM" strip world.txt -o small.img --short-names --features "$1" --limit 0 2>&1 |
    sed 's/.*strips to \([0-9]*\) bytes.*/\1/'
}

# Fits the world into $1 bytes within $2 seconds, and sets left_out to the number of f features that
# didn't fit.
fit() {
  timeout "$2" "$PROGRAM" strip world.txt -o small.img --short-names --features spare.txt \
    --limit "$1" > report || fail "fitting was slow or failed"
  left_out=$(grep -c '^feature f[0-9]*: left out, ' report) || fail "no feature was left out"
}

check_small_world() {
  write_world 800 400 "$@"

  # An f feature costs at least 7 bytes, since its method has 8 bytes of code and its stub has 1.
  fit $(($(size_without spare.txt) + 10 * 7)) 20
  [ "$left_out" -ge 390 ] || fail "only $left_out features were left out"
}

# Each of these takes about half a second.
for builder in live dead left_out; do
  for digits in only_built sent; do
    check_small_world unused same sending "$builder" "$digits"
    check_small_world unused larger sending "$builder" "$digits"
    check_small_world chained same sending "$builder" "$digits"
    check_small_world chained larger sending "$builder" "$digits"
    check_small_world live same empty "$builder" "$digits"
  done
done

# With 20,000 methods, a short name may have four letters, so a built name saves more.
for g in unused chained; do
  write_world 20000 200 "$g" same empty live only_built

  # The limit leaves just room for f0 to f9, which are the file's first 20 lines.
  sed 1,20d spare.txt > rest.txt
  fit "$(size_without rest.txt)" 40
  [ "$left_out" -eq 190 ] || fail "$left_out features were left out"
done
