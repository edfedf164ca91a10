#!/bin/sh
# Tries what the proofs leave open on the full collection: that every row is located, and that
# `show` doesn't refuse a tune from a file that build's check has passed.
set -e

"$PROGRAM" build tunes.fm --seed 2 > /dev/null
"$PROGRAM" export tunes.fm > tunes.tsv

# One note matches every note of every tune, once.
"$PROGRAM" find tunes.fm C4 --list | cksum > found
awk -F '\t' '{ count = split($4, notes, " "); for (i = 1; i <= count; i++) print $1, i, 0 }' \
  tunes.tsv | cksum > expected
cmp found expected

# `show` reads the file in place, and `export` unpacks all of it.
for tune in $(seq 1 97 20000) 20000; do
  "$PROGRAM" show tunes.fm "$tune" > sheet
  awk 'NR > 1 { for (i = 2; i <= NF; i++) if ($i != "|") print $i }' sheet
done > shown
awk -F '\t' '$1 % 97 == 1 || $1 == 20000 { print $4 }' tunes.tsv | tr ' ' '\n' > exported
test -s shown
cmp shown exported

# The likeliest five are the first five of all, though only they are sorted and ranked.
fragment="D4 E4 F#4 A4 B4 A4 G4"
"$PROGRAM" find tunes.fm "$fragment" --top 5 | grep '^[0-9]*\. ' > few
"$PROGRAM" find tunes.fm "$fragment" --top 20000 | grep '^[0-9]*\. ' > all
test "$(wc -l < all)" -gt 1000
head -5 all | cmp - few
