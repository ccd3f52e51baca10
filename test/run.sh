#!/bin/sh
# Tests the built program, $PROGRAM, with real files, inotify and signals. It runs in an empty folder.
set -eu

# snapshot VERSION LINE [BOOT]
snapshot() { printf 'begin %s boot %s\n%s\nend %s boot %s\n' "$1" "${3:-a}" "$2" "$1" "${3:-a}"; }

# wait_for COUNT TEXT: waits up to ten seconds for the watcher to have printed TEXT so many times.
wait_for() {
  for _ in $(seq 200); do
    if [ "$(grep -c -- "$2" printed)" = "$1" ]; then return; fi
    sleep 0.05
  done
  echo "expected $1 of '$2' in: $(cat printed)"
  exit 1
}

# It polls too seldom to pass this test, so each version has to wake it.
snapshot 1 'A1 closed empty 65535' > status
: > printed
"$PROGRAM" watch status history --poll 1h --left-open 1s > printed &
watcher=$!
trap 'kill $watcher 2> /dev/null || true' EXIT
wait_for 1 'listed as closed and empty'

# A controller may truncate the file, overwrite it in place, or rename another over it.
snapshot 2 'A1 open empty 0' > status
wait_for 1 'seen  *door opened'
snapshot 3 'A1 open occupied 0' 1<> status
wait_for 1 'seen  *deposit'
snapshot 4 'A1 closed occupied 0' > next && mv next status
wait_for 1 'seen  *door closed'
snapshot 7 'A1 closed empty 1' > next && mv next status
wait_for 1 'inferred  *pickup'
snapshot 8 'A1 open empty 2' 1<> status
wait_for 2 'seen  *door opened'

# Nothing is written while a door stands open, so the watcher has to wake itself.
snapshot 9 'B1 open empty 0' > status
wait_for 1 'B1 .*door left open'

if "$PROGRAM" watch status history 2> errors; then echo "a second watcher ran"; exit 1; fi
grep -q 'another watcher' errors

# The shell starts it with SIGINT ignored, which mustn't matter.
kill -INT $watcher
wait_for 1 'watcher stopped'
wait $watcher
"$PROGRAM" show history | diff printed -

# The word on a mistyped compartment comes after the report, even in one stream.
code=0
"$PROGRAM" show history -c a1 > both 2>&1 || code=$?
[ $code = 2 ]
tail -1 both | grep -q 'no such compartment: a1$'

# A watcher whose output nobody reads is held up, but a signal still ends it.
snapshot 10 "$(seq -f 'C%g closed empty 0' 5000)" > status
mkfifo unread
"$PROGRAM" watch status history 1<> unread &
watcher=$!
trap 'kill -KILL $watcher 2> /dev/null || true' EXIT
for _ in $(seq 200); do grep -q C5000 history || sleep 0.05; done
kill -TERM $watcher
for _ in $(seq 300); do if kill -0 $watcher 2> /dev/null; then sleep 0.05; fi; done
if kill -0 $watcher 2> /dev/null; then echo "the watcher ignored SIGTERM"; exit 1; fi
"$PROGRAM" show history | grep -c '  C[0-9]* .*listed as' | grep -qx 5000

# A large cabinet comes back after a stray file, and its doors may have been left open meanwhile.
large() { snapshot "$1" "$(seq -f "$2" 10000)" "$3" > next && mv next status; }
large 10 'C%g open empty 5' b
"$PROGRAM" watch status large --left-open 1h > printed &
watcher=$!
wait_for 10000 'listed as open'
large 700 'Z%g closed empty 40' a
wait_for 10000 'listed as closed'
kill -KILL $watcher
wait $watcher || true

sleep 1.1
large 11 'C%g closed empty 5' b
"$PROGRAM" watch status large --left-open 1s > printed &
watcher=$!
wait_for 1 'status file unusable'
large 12 'C%g closed empty 5' b
wait_for 10000 'Z[0-9]* .*no longer listed'
wait_for 1 'inferred  *back to boot b'
wait_for 10000 'inferred  *door may have been left open'
wait_for 10000 'inferred  *door closed'

# Its parcels can be listed while the watcher runs, and the stray file's reset is left out.
large 15 'C%g closed occupied 6' b
wait_for 10000 'inferred  *deposit'
"$PROGRAM" parcels large > stays
head -1 stays | grep -q 'back to boot b'
grep -c '^C[0-9]*  *deposit .* (inferred); no pickup logged for 0h 0.m$' stays | grep -qx 10000
[ "$(wc -l < stays)" = 10001 ]
kill -TERM $watcher
wait $watcher

# With --lag, a large cabinet's ranges leave out the years for which its file stayed the same.
large 1 'C%g closed occupied 5' b
touch -d 2020-01-01T12:00:00Z status
"$PROGRAM" watch status quiet --lag 2s > printed &
watcher=$!
wait_for 10000 '^2020-.*listed as'
before=$(date -u -d '-1 minute' +%FT%TZ)
large 4 'C%g closed empty 6' b
wait_for 10000 'inferred  *door closed'
kill -TERM $watcher
wait $watcher
"$PROGRAM" show quiet | diff printed -
[ "$(grep -c 'inferred' printed)" = 30000 ]
if "$PROGRAM" show quiet --until "$before" | grep -q inferred; then echo "not narrowed"; exit 1; fi
