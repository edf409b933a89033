#!/bin/sh
# Changes a committed byte of the log under an open session, on a real disk. This log is too long
# to be read again at every commit, so the session has to learn of the change from the file's times.
set -eu

fail() { echo "$*"; exit 1; }

"$PROGRAM" init db
mkfifo input output
"$PROGRAM" run db < input > output 2> err &
pid=$!
exec 3> input 4< output

awk 'BEGIN { for (p = 1; p <= 10000; p++) print "add panel p" p, "Panel" p; print "commit" }' >&3
read -r answer <&4
[ "$answer" = "committed 1" ] || fail "the first commit got '$answer'"

# A second is longer than a tick of the disk's clock. Putting the modification time back, as a
# backup tool might, doesn't hide the change.
sleep 1
cp -p db/log.0 good
printf '\377' | dd of=db/log.0 bs=1 seek=1000 conv=notrunc 2> /dev/null
touch -r good db/log.0
cp db/log.0 damaged

printf 'delete panel p1\ncommit\n' >&3
exec 3>&-
code=0
wait "$pid" || code=$?
[ "$code" = 3 ] || fail "expected exit code 3, but got $code: $(cat <&4)"
grep -qF 'log.0 has the wrong checksum' err || fail "the damage wasn't named: $(cat err)"
cmp db/log.0 damaged

cp good db/log.0
[ "$("$PROGRAM" check db)" = 'ok at commit 1: 10,000 panels, 0 circuits, 0 outlets' ] ||
  fail "the commit that failed changed the store"
