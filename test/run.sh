#!/bin/sh
# Tests the built program, $PROGRAM, with real files. It runs in an empty folder.
set -eu

"$PROGRAM" history | grep -q 'No builds'
"$PROGRAM" --help | grep -q usage
