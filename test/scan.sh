#!/bin/sh
# Compares searches of the full collection with a plain scan of its exported notes.
set -e

"$PROGRAM" build tunes.fm > /dev/null
"$PROGRAM" export tunes.fm > tunes.tsv
test "$(wc -l < tunes.tsv)" = 20000

# Prints the matches of the notes in $2 with at most $1 wrong, as `find --list` does.
scan() {
  awk -F '\t' -v allowance="$1" -v fragment="$2" '
    BEGIN {
      split("C C# D D# E F F# G G# A A# B", sharps, " ")
      split("C Db D Eb E F Gb G Ab A Bb B", flats, " ")
      for (n = 0; n < 120; n++) {
        pitch[sharps[n % 12 + 1] int(n / 12)] = pitch[flats[n % 12 + 1] int(n / 12)] = n
      }
      size = split(fragment, names, " ")
      for (i = 1; i <= size; i++) wanted[i] = pitch[names[i]]
    }
    {
      count = split($4, names, " ")
      for (i = 1; i <= count; i++) notes[i] = pitch[names[i]]
      for (before = 0; before + size <= count; before++) {
        fewest = allowance + 1
        # One of the first allowance + 1 notes has to be right, and that one gives the key.
        for (right = 1; right <= allowance + 1; right++) {
          shift = notes[before + right] - wanted[right]
          wrong = 0
          for (i = 1; i <= size && wrong < fewest; i++)
            wrong += notes[before + i] != wanted[i] + shift
          if (wrong < fewest) fewest = wrong
        }
        if (fewest <= allowance) print $1, before + 1, fewest
      }
    }' tunes.tsv
}

compare() {
  "$PROGRAM" find tunes.fm "$3" --wrong "$2" --list > "$1.found"
  scan "$2" "$3" > "$1.scanned"
  cmp "$1.found" "$1.scanned"
}

hummed=$("$PROGRAM" hum tunes.fm --seed 1 2> /dev/null)

# The first tune's last notes and the second's first, which are neighbors in the index.
ending=$(sed -n 1p tunes.tsv | awk '{ print $(NF - 2), $(NF - 1), $NF }')
opening=$(sed -n 2p tunes.tsv | cut -f 4 | cut -d ' ' -f 1-2)

# Each scan takes some seconds, so they run side by side.
compare hummed 1 "$hummed" & first=$!
compare common 2 "D4 E4 F#4 A4 B4 A4 F#4 E4" & second=$!
compare joined 1 "$ending $opening"
wait $first
wait $second
