#!/bin/sh
# The word on a mistyped compartment comes after the report, even in one stream.
. "$(dirname "$0")/helpers.sh"

snapshot 1 'A1 closed empty 5' > status
start_watcher
wait_for 1 'listed as closed and empty'
stop_watcher

code=0
"$PROGRAM" show history -c a1 > both 2>&1 || code=$?
[ $code = 2 ]
tail -1 both | grep -q 'no such compartment: a1$'
