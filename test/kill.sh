#!/bin/sh
# Kills the built program again and again as it commits, and checks the store after each kill.
set -eu

# Commit n replaces panel n-1 with panel n, which has 40 two-pole circuits, 200 outlets and one free
# space. So each one deletes a whole panel, and about every other one rewrites the log. This goes on
# until its reader dies, or for far longer than a round lasts.
transactions_after() {
  awk -v last="$1" 'BEGIN {
    for (n = last + 1; n <= last + 100000; n++) {
      if (n > 1) print "delete panel p" n - 1
      for (c = 1; c <= 40; c++) {
        for (o = 1; o <= 5; o++) print "add outlet o" n "-" c "-" o, "c" n "-" c
        print "add circuit c" n "-" c, "p" n, (2 * c - 1) "/" (2 * c)
      }
      print "add panel p" n, "House"
      print "size panel p" n, 81
      print "commit"
    }
  }'
}

fail() { echo "round $round: $*"; exit 1; }

"$PROGRAM" init db
transactions_after 0 | head -n 243 | "$PROGRAM" run db > acknowledged
kept=1

for round in $(seq 10 69); do
  : > acknowledged
  transactions_after "$kept" | "$PROGRAM" run db > acknowledged &
  pid=$!
  until [ -s acknowledged ]; do
    kill -0 "$pid" || fail "the program ended before its first commit"
    sleep 0.01
  done
  sleep "0.0$round"
  kill -9 "$pid"
  wait 2> /dev/null

  last=$(tail -n 1 acknowledged | cut -d ' ' -f 2)
  totals=$("$PROGRAM" check db)
  case $totals in
    "ok at commit $last: 1 panel, 40 circuits, 200 outlets") kept=$last ;;
    "ok at commit $((last + 1)): 1 panel, 40 circuits, 200 outlets") kept=$((last + 1)) ;;
    *) fail "commit $last was acknowledged, but the store says: $totals" ;;
  esac
  [ "$("$PROGRAM" show db | head -n 1)" = "House (panel p$kept), 81 spaces, 1 free" ] ||
    fail "the wrong panel is there"
done
