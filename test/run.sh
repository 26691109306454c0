#!/bin/sh
# Tries the built program, $PROGRAM, in an empty folder.
set -e

"$PROGRAM" 7 16 > roster
test "$(grep -c ', in ' roster)" = 16
"$PROGRAM" --help | grep -q usage
