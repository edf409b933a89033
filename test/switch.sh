#!/bin/sh
# Makes a store's path lead to another store while a run is committing, on a real disk.
set -eu

fail() { echo "$way, round $round: $*"; exit 1; }

# This goes on until its reader stops, or for far longer than a round lasts.
busy() { awk 'BEGIN { for (p = 1; p <= 100000; p++) print "add panel p" p, "P" p "\ncommit" }'; }

for way in link renames; do
  for round in $(seq 10); do
    rm -rf a b current before acknowledged err
    "$PROGRAM" init a
    "$PROGRAM" init b
    awk 'BEGIN { print "add panel q Q"; for (i = 0; i < 40; i++) print "rename panel q Q\ncommit" }' |
      "$PROGRAM" run b > /dev/null
    cp -R b before
    if [ $way = link ]; then ln -s a current; ln -s b next; else mv a current; fi

    busy | "$PROGRAM" run current > acknowledged 2> err &
    pid=$!
    until [ -s acknowledged ] || [ -s err ]; do sleep 0.01; done
    if [ $way = link ]; then mv -T next current; else mv current a; mv b current; fi

    code=0
    wait "$pid" || code=$?
    [ "$code" = 3 ] || fail "expected exit code 3, but got $code"
    grep -qF 'the store was replaced' err || fail "$(cat err)"
    diff -r before current/ || fail "the other store was changed"
    last=$(tail -n 1 acknowledged | cut -d ' ' -f 2)
    "$PROGRAM" check a | grep -qF "ok at commit $last:" || fail "commit $last isn't the last"
  done
done
