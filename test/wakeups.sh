#!/bin/sh
# Each way of writing the file wakes the watcher, and so do a door that falls due and a signal.
. "$(dirname "$0")/helpers.sh"

# It polls too seldom to pass this test, so each version has to wake it.
snapshot 1 'A1 closed empty 65535' > status
start_watcher --poll 1h --left-open 1s
wait_for 1 'listed as closed and empty'

# A controller may truncate the file, overwrite it in place, or rename another over it.
snapshot 2 'A1 open empty 0' > status
wait_for 1 'seen  *door opened'
snapshot 3 'A1 open occupied 0' 1<> status
wait_for 1 'seen  *deposit'
snapshot 4 'A1 closed occupied 0' > next && mv next status
wait_for 1 'seen  *door closed'
snapshot 7 'A1 closed empty 1' > next && mv next status
wait_for 1 'inferred  *pickup'
snapshot 8 'A1 open empty 2' 1<> status
wait_for 2 'seen  *door opened'

# Nothing is written while a door stands open, so the watcher has to wake itself.
snapshot 9 'B1 open empty 0' > status
wait_for 1 'B1 .*door left open'

# The shell starts it with SIGINT ignored, which mustn't matter.
kill -INT $watcher
wait_for 1 'watcher stopped'
wait $watcher
"$PROGRAM" show history | diff printed -
