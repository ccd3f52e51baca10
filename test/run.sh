#!/bin/sh
# Tests the built program, $PROGRAM, with real files. It runs in an empty folder.
set -eu

"$PROGRAM" --help | grep -q usage
if "$PROGRAM" show missing 2> errors; then exit 1; fi
grep -q 'no such file or folder' errors
