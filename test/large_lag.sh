#!/bin/sh
# With --lag, a large cabinet's ranges leave out the years for which its file stayed the same.
. "$(dirname "$0")/helpers.sh"

large 1 'C%g closed occupied 5' b
touch -d 2020-01-01T12:00:00Z status
start_watcher --lag 2s
wait_for 10000 '^2020-.*listed as'
before=$(date -u -d '-1 minute' +%FT%TZ)
large 4 'C%g closed empty 6' b
wait_for 10000 'inferred  *door closed'
stop_watcher
"$PROGRAM" show history | diff printed -
[ "$(grep -c 'inferred' printed)" = 30000 ]
if "$PROGRAM" show history --until "$before" | grep -q inferred; then echo "not narrowed"; exit 1; fi
