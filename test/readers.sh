#!/bin/sh
# Commits to a large store while several commands read it over and over, so that it's never without
# a reader. The readers go on until the commits are done, or else for far longer than those take.
set -eu

fail() { echo "$*"; exit 1; }

"$PROGRAM" init db
awk 'BEGIN { for (p = 1; p <= 100000; p++) print "add panel p" p, "Panel" p; print "commit" }' |
  "$PROGRAM" run db > /dev/null

deadline=$(($(date +%s) + 40))
for reader in 1 2 3 4 5 6 7 8; do
  until [ -e finished ]; do
    [ "$(date +%s)" -lt "$deadline" ] || { : > gave_up; break; }
    "$PROGRAM" show db Panel1 >> "shown.$reader" 2>&1 || break
  done &
done

until [ -s shown.8 ]; do sleep 0.1; done

# The second commit rewrites the log, and removes the one that the readers have been using.
awk 'BEGIN {
  print "delete panel p2\ncommit"
  for (p = 3; p <= 50000; p++) print "delete panel p" p
  print "commit"
}' | "$PROGRAM" run db > acknowledged 2>&1 || true
: > finished
wait

[ ! -e gave_up ] || fail "the commits were kept waiting until the readers gave up"
[ "$(cat acknowledged)" = "$(printf 'committed 2\ncommitted 3')" ] || fail "$(cat acknowledged)"
[ -e db/log.1 ] || fail "the log wasn't rewritten"
[ "$(sort -u shown.*)" = "$(printf 'No circuits\nPanel1 (panel p1)')" ] || fail "$(sort -u shown.*)"
