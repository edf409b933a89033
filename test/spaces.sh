#!/bin/sh
# Runs the largest panels, and great numbers of poles and sizes, through each command. Work that
# grew with a panel at each step, or with the square of the circuits in one space, would take hours.
set -eu

expect_equal() { [ "$1" = "$2" ] || { echo "expected '$2', but got '$1'"; exit 1; }; }

# Each panel has 999 spaces, and a three-pole breaker on every half but those of the last three.
"$PROGRAM" init db
awk 'BEGIN {
  for (p = 1; p <= 200; p++) {
    print "add panel p" p, "Panel" p "\nsize panel p" p, 999
    for (s = 1; s < 997; s += 3) {
      print "add circuit a" p "-" s, "p" p, s "A/" (s + 1) "B/" (s + 2) "A"
      print "add circuit b" p "-" s, "p" p, s "B/" (s + 1) "A/" (s + 2) "B"
    }
  }
  print "commit"
}' | "$PROGRAM" run db > /dev/null
"$PROGRAM" show db > schedule
expect_equal "$(grep -c '999 spaces, 3 free$' schedule)" 200
expect_equal "$(grep -c '(free)$' schedule) $(grep -c '(see ' schedule)" '600 265600'

# These circuits take one half or the other of the same spaces. Their panel is sized again and
# again, and ends too small for every one of them.
code=0
awk 'BEGIN {
  print "add panel x X"
  for (c = 1; c <= 100000; c++) print "add circuit xa" c, "x 1A/3A"
  for (c = 1; c <= 100000; c++) print "add circuit xb" c, "x 1B/3B\nsize panel x 2"
  print "commit"
}' | "$PROGRAM" run db 2> faults || code=$?
expect_equal "$code" 1
expect_equal "$(grep -c 'is outside panel x, which has 2 spaces' faults)" 200000
expect_equal "$(grep -o 'share position [0-9AB]*' faults | cut -d ' ' -f 3 | tr '\n' ' ')" \
  '1A 3A 1B 3B '
expect_equal "$(grep 'share position' faults | tr ' ' '\n' | grep -c '^x[ab]')" 400000

# A size isn't history, so small commits to a store of sized panels don't rewrite its log.
"$PROGRAM" init sized
awk 'BEGIN {
  for (p = 1; p <= 100000; p++) print "add panel p" p, "Panel" p "\nsize panel p" p, 42
  print "commit"
  for (p = 1; p <= 100; p++) print "size panel p" p, 30 "\ncommit"
}' | "$PROGRAM" run sized > /dev/null
expect_equal "$(ls sized | tr '\n' ' ')" 'head log.0 '
