#!/bin/sh
# A watcher whose output nobody reads is held up, but a signal still ends it.
. "$(dirname "$0")/helpers.sh"

snapshot 10 "$(seq -f 'C%g closed empty 0' 5000)" > status
mkfifo unread
"$PROGRAM" watch status history 1<> unread &
watcher=$!
for _ in $(seq 200); do grep -qs C5000 history || sleep 0.05; done
kill -TERM $watcher
for _ in $(seq 300); do if kill -0 $watcher 2> /dev/null; then sleep 0.05; fi; done
if kill -0 $watcher 2> /dev/null; then echo "the watcher ignored SIGTERM"; exit 1; fi
"$PROGRAM" show history | grep -c '  C[0-9]* .*listed as' | grep -qx 5000
