#!/bin/sh
# A second watcher of one history is turned away, and adds nothing to it.
. "$(dirname "$0")/helpers.sh"

snapshot 1 'A1 closed empty 5' > status
start_watcher
wait_for 1 'listed as closed and empty'

if "$PROGRAM" watch status history 2> errors; then echo "a second watcher ran"; exit 1; fi
grep -q 'another watcher' errors

stop_watcher
"$PROGRAM" show history | diff printed -
