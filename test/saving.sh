#!/bin/sh
# Saves a script in place while it runs, for each way of giving the run a file.
set -eu

fail() { echo "$way: $*"; exit 1; }

script() {
  echo "$1"
  awk 'BEGIN {
    print "add panel p P\nadd circuit c p 1"
    for (o = 1000; o < 2000; o++) print "add outlet o" o, "c Refrigerator\ncommit"
  }'
}

named() { "$PROGRAM" run db job; }
redirected() { "$PROGRAM" run db < job; }
partly_read() { { read -r _; "$PROGRAM" run db; } < job; }
open_to_write() { "$PROGRAM" run db <> job; }

"$PROGRAM" init untouched
script '#' | "$PROGRAM" run untouched > /dev/null
"$PROGRAM" show untouched > expected
{ script '# Check all the outlets'; printf 'delete panel p\ncommit\n'; } > mended

for way in named redirected partly_read open_to_write; do
  rm -rf db acknowledged err
  "$PROGRAM" init db
  script '# Check all the oulets' > job
  $way > acknowledged 2> err &
  until [ -s acknowledged ] || [ -s err ]; do sleep 0.01; done
  cat mended > job

  wait $! || fail "$(cat err)"
  "$PROGRAM" show db | diff expected - || fail "that isn't what the script said"
done
