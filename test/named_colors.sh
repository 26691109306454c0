#!/bin/sh
# A cast with no color code prints and saves the bytes that it did before there were any codes.
# These checksums came from that version, so they must not be updated to match a change.
# It had no fingerprints at the ends of the SVGs' ids, so those are taken off first.
set -e

expect() {
  "$PROGRAM" "$1" "$2" --cast "$3" --diver "$4" -o "named-$1-$2" > summary
  "$PROGRAM" "$1" "$2" --cast "$3" --print-cast > printed
  sed -i "s/_[0-9][0-9]*'/'/g" "named-$1-$2"/*.svg
  found=$(LC_ALL=C; cat summary printed "named-$1-$2"/* | cksum)
  if [ "$found" != "$5" ]; then
    echo "$3 gave $found, not $5"
    exit 1
  fi
}

printf '#1, LILAC, tea, cap\n#ff0000, red\n,,balloon\n' > few.txt
expect 7 6 few.txt '#FF0000' '2440824119 14763087'

printf ', %s\n' lilac olive mint claret pink teal brown lime \
  violet cyan orange magenta gold green blue red > all.txt
expect 42 16 all.txt Dot '2461866937 65686403'
