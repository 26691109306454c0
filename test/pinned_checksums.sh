#!/bin/sh
# People keep their seeds and casts, so these runs must print and save the bytes that they always
# have. The checksums came from early versions, and must not be updated to match a change.
# Those versions had no fingerprints at the ends of the SVGs' ids, so they're taken off first.
set -e

# expect CHECKSUM SEED COUNT [CAST DIVER]
expect() {
  folder="colony-$2-$3-$4"
  if [ -z "$4" ]; then
    "$PROGRAM" "$2" "$3" -o "$folder" > printed
  else
    "$PROGRAM" "$2" "$3" --cast "$4" --diver "$5" -o "$folder" > printed
    "$PROGRAM" "$2" "$3" --cast "$4" --print-cast >> printed
  fi

  sed -i "s/_[0-9][0-9]*'/'/g" "$folder"/*.svg
  found=$(LC_ALL=C; cat printed "$folder"/* | cksum)
  if [ "$found" != "$1" ]; then
    echo "seed $2 with $3 birds and ${4:-no cast} gave $found, not $1"
    exit 1
  fi
}

# Plain colonies
expect '2339864201 4076344' 0 2
expect '2304322309 6207102' 7 3
expect '3369837392 14745666' 7 6
expect '1275714150 46859255' 1 13
expect '2607847654 65699767' 42 16
expect '2601887687 65808011' 18446744073709551615 16

# Casts whose colors are all words
printf '#1, LILAC, tea, cap\n#ff0000, red\n,,balloon\n' > few.txt
expect '2440824119 14763087' 7 6 few.txt '#FF0000'

printf ', %s\n' lilac olive mint claret pink teal brown lime \
  violet cyan orange magenta gold green blue red > all.txt
expect '2461866937 65686403' 42 16 all.txt Dot
