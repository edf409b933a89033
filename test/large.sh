#!/bin/sh
# Runs a million records through each command. Work that grew with the store at each commit, or
# with the square of a transaction's size, would make this take hours and not seconds.
set -eu

expect_equal() { [ "$1" = "$2" ] || { echo "expected '$2', but got '$1'"; exit 1; }; }

"$PROGRAM" init db
awk 'BEGIN {
  for (p = 1; p <= 2000; p++) {
    print "add panel p" p, "Panel" p
    for (c = 1; c <= 42; c++) {
      print "add circuit c" p "-" c, "p" p, c, "Lights"
      for (o = 1; o <= 11; o++) print "add outlet o" p "-" c "-" o, "c" p "-" c, "Wall"
    }
  }
  print "commit"
}' | "$PROGRAM" run db > /dev/null
expect_equal "$("$PROGRAM" check db)" 'ok at commit 1: 2,000 panels, 84,000 circuits, 924,000 outlets'
expect_equal "$("$PROGRAM" show db | grep -c Wall)" 924000

# A hundred commits delete 19 panels each, and the space is given back.
before=$(cat db/log.* | wc -c)
awk 'BEGIN { for (p = 1; p <= 1900; p++) { print "delete panel p" p; if (p % 19 == 0) print "commit" } }' |
  "$PROGRAM" run db > /dev/null
expect_equal "$("$PROGRAM" check db)" 'ok at commit 101: 100 panels, 4,200 circuits, 46,200 outlets'
expect_equal "$(($(cat db/log.* | wc -c) * 8 < before))" 1

# All these circuits want one position in a panel that's gone, and each is named for both faults.
code=0
awk 'BEGIN { for (c = 1; c <= 200000; c++) print "add circuit x" c, "p1 1"; print "commit" }' |
  "$PROGRAM" run db 2> faults || code=$?
expect_equal "$code" 1
expect_equal "$(grep -c 'refers to panel p1' faults)" 200000
expect_equal "$(grep 'share position' faults | tr ' ' '\n' | grep -c '^x')" 200000

# A name of a million words, and a label of a million quotations and escapes.
"$PROGRAM" init long
awk 'BEGIN {
  printf "add panel p \""; for (i = 0; i < 1000000; i++) printf " ab "; print "\""
  printf "add circuit c p 1 "; for (i = 0; i < 1000000; i++) printf "\"a\"b\"\\-"; print ""
  print "commit"
}' | "$PROGRAM" run long > /dev/null
"$PROGRAM" show long p > schedule
expect_equal "$(($(head -n 1 schedule | wc -c)))" 3000010
expect_equal "$(tail -n 1 schedule | tr - '\n' | grep -c 'ab"$')" 1000000

# A note of a million statements and open quote marks, and then a note on each of many lines.
"$PROGRAM" init noted
awk 'BEGIN {
  printf "add panel p P #"; for (i = 0; i < 1000000; i++) printf " \"delete panel p # \\"; print ""
  for (c = 1; c <= 100000; c++) print "add circuit c" c, "p", c, "# rollback \\"
  print "commit # rollback"
}' | "$PROGRAM" run noted > /dev/null
expect_equal "$("$PROGRAM" check noted)" 'ok at commit 1: 1 panel, 100,000 circuits, 0 outlets'
