#!/bin/sh
# Prints the full collection as ABC, with some of the longest tunes after it, and reads it all back.
set -e

# Each note has an accidental, in any of ten octaves, and each title has a percent sign.
awk -v up="'" 'BEGIN {
  split(",,,, ,,, ,, ,", marks, " ")
  for (octave = 6; octave <= 10; octave++) marks[octave] = marks[octave - 1] up
  for (tune = 1; tune <= 100; tune++) {
    printf "X:1\nT:%d\\%% Wild\nM:12/8\nK:C\n", tune
    for (at = 0; at < 4096; at++) {
      name = substr("=C^C=D^D=E=F^F=G^G=A^A=B", 1 + 2 * int(12 * rand()), 2)
      printf "%s%s", name, marks[1 + int(10 * rand())]
    }
    print ""
  }
}' > wild.abc

"$PROGRAM" build tunes.fm > /dev/null
"$PROGRAM" add tunes.fm wild.abc > /dev/null
"$PROGRAM" export tunes.fm --abc > all.abc

# The same tunes in the same order make the same index.
"$PROGRAM" add again.fm all.abc > /dev/null
cmp tunes.fm again.fm

# Tunes are exported in batches, but all are numbered in order, with one blank line between them.
seq 1 20100 | sed 's/^/X:/' > numbers
{ head -1 all.abc; sed -n '/^$/ { n; p; }' all.abc; } | cmp - numbers
test -n "$(tail -1 all.abc)"

# `show` reads the file in place, and `export` unpacks all of it.
for tune in $(seq 1 97 20100); do
  "$PROGRAM" show tunes.fm "$tune" --abc
  echo
done > shown
awk -v RS= -v ORS='\n\n' 'NR % 97 == 1' all.abc | cmp - shown
