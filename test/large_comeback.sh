#!/bin/sh
# A large cabinet comes back after a stray file, and its doors may have been left open meanwhile.
. "$(dirname "$0")/helpers.sh"

large 10 'C%g open empty 5' b
start_watcher --left-open 1h
wait_for 10000 'listed as open'
large 700 'Z%g closed empty 40' a
wait_for 10000 'listed as closed'
kill -KILL $watcher
wait $watcher || true

sleep 1.1
large 11 'C%g closed empty 5' b
start_watcher --left-open 1s
wait_for 1 'status file unusable'
large 12 'C%g closed empty 5' b
wait_for 10000 'Z[0-9]* .*no longer listed'
wait_for 1 'inferred  *back to boot b'
wait_for 10000 'inferred  *door may have been left open'
wait_for 10000 'inferred  *door closed'

# Its parcels can be listed while the watcher runs, and the stray file's reset is left out.
large 15 'C%g closed occupied 6' b
wait_for 10000 'inferred  *deposit'
"$PROGRAM" parcels history > stays
head -1 stays | grep -q 'back to boot b'
grep -c '^C[0-9]*  *deposit .* (inferred); no pickup logged for 0h 0.m$' stays | grep -qx 10000
[ "$(wc -l < stays)" = 10001 ]
stop_watcher
