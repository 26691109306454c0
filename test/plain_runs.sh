#!/bin/sh
# A run with no cast and no diver prints and saves the bytes that it did before there were any.
# These checksums came from that version, so they must not be updated to match a change.
# It had no fingerprints at the ends of the SVGs' ids, so those are taken off first.
set -e

expect() {
  "$PROGRAM" "$1" "$2" -o "plain-$1-$2" > summary
  sed -i "s/_[0-9][0-9]*'/'/g" "plain-$1-$2"/*.svg
  found=$(LC_ALL=C; cat summary "plain-$1-$2"/* | cksum)
  if [ "$found" != "$3" ]; then
    echo "seed $1 with $2 birds gave $found, not $3"
    exit 1
  fi
}

expect 0 2 '2339864201 4076344'
expect 7 3 '2304322309 6207102'
expect 7 6 '3369837392 14745666'
expect 1 13 '1275714150 46859255'
expect 42 16 '2607847654 65699767'
expect 18446744073709551615 16 '2601887687 65808011'
