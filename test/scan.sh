#!/bin/sh
# Compares searches of the full collection with a plain scan of its exported notes.
set -e

"$PROGRAM" build tunes.fm > /dev/null
"$PROGRAM" export tunes.fm > tunes.tsv
test "$(wc -l < tunes.tsv)" = 20000

# Prints the matches of the notes in $2 with at most $1 wrong, as `find --list` does.
scan() {
  awk -F '\t' -v allowance="$1" -v fragment="$2" '
    BEGIN {
      split("C C# D D# E F F# G G# A A# B", sharps, " ")
      split("C Db D Eb E F Gb G Ab A Bb B", flats, " ")
      for (n = 0; n < 120; n++) {
        pitch[sharps[n % 12 + 1] int(n / 12)] = pitch[flats[n % 12 + 1] int(n / 12)] = n
      }
      size = split(fragment, names, " ")
      for (i = 1; i <= size; i++) wanted[i] = pitch[names[i]]
    }
    {
      count = split($4, names, " ")
      for (i = 1; i <= count; i++) notes[i] = pitch[names[i]]
      for (before = 0; before + size <= count; before++) {
        fewest = allowance + 1
        # One of the first allowance + 1 notes has to be right, and that one gives the key.
        for (right = 1; right <= allowance + 1; right++) {
          shift = notes[before + right] - wanted[right]
          wrong = 0
          for (i = 1; i <= size && wrong < fewest; i++) wrong += notes[before + i] != wanted[i] + shift
          if (wrong < fewest) fewest = wrong
        }
        if (fewest <= allowance) print $1, before + 1, fewest
      }
    }' tunes.tsv
}

compare() {
  "$PROGRAM" find tunes.fm "$2" --wrong "$1" --list > found
  scan "$1" "$2" > scanned
  cmp found scanned
}

compare 1 "$("$PROGRAM" hum tunes.fm --seed 1 2> /dev/null)"
compare 2 "D4 E4 F#4 A4 B4 A4 F#4 E4"

# A tune's last notes and the next one's first, which are neighbors in the index.
compare 0 "$(awk -F '\t' 'NR == 1 { n = split($4, a, " "); printf "%s %s %s ", a[n - 2], a[n - 1], a[n] }
  NR == 2 { split($4, a, " "); print a[1], a[2]; exit }' tunes.tsv)"
