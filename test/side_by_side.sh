#!/bin/sh
# Runs four large imports one after another, and then side by side, which may take three times as
# long. Reading the store again after each other run's commit would make it about thirty.
set -eu

fail() { echo "$*"; exit 1; }
now_ms() { echo $(($(date +%s%N) / 1000000)); }

for w in a b c d; do
  awk -v w=$w 'BEGIN {
    for (p = 1; p <= 1000; p++) {
      print "add panel", w p, w p
      for (c = 1; c <= 40; c++) {
        print "add circuit", w p "." c, w p, c, "Lights"
        for (o = 1; o <= 4; o++) print "add outlet", w p "." c "." o, w p "." c, "Socket"
      }
      print "commit"
    }
  }' > $w.txt
done

"$PROGRAM" init in_turn
start=$(now_ms)
for w in a b c d; do "$PROGRAM" run in_turn $w.txt > /dev/null; done
in_turn=$(($(now_ms) - start))

"$PROGRAM" init together
start=$(now_ms)
for w in a b c d; do timeout $((in_turn * 3 / 1000 + 1)) "$PROGRAM" run together $w.txt > $w.out & done
wait
together=$(($(now_ms) - start))

echo "$in_turn ms one after another, and $together ms side by side"
[ "$together" -le $((in_turn * 3)) ] || fail "that's too slow"
[ "$(sort -u ./*.out | wc -l)" = 4000 ] || fail "the commits don't each have a number"
[ "$("$PROGRAM" check together)" = 'ok at commit 4000: 4,000 panels, 160,000 circuits, 640,000 outlets' ] ||
  fail "records are missing"
