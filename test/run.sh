#!/bin/sh
# Tries the built program, $PROGRAM, in an empty folder.
set -e

"$PROGRAM" --help | grep -q usage

# The same seed gives the same files, and another seed gives another map.
"$PROGRAM" 7 6 > summary
test "$(grep -c ', in ' summary)" = 6
"$PROGRAM" 7 6 -o again > summary_again
cmp summary summary_again
diff -r colony again
"$PROGRAM" 8 6 -o other > /dev/null
if cmp -s colony/map-clean.ppm other/map-clean.ppm; then
  echo "two seeds gave the same frames"
  exit 1
fi

# Each file that was saved is listed, and each that's listed was saved.
grep -o '^[a-z-]*\.[a-z]* ' summary | tr -d ' ' | sort > listed
ls colony | sort | diff - listed
