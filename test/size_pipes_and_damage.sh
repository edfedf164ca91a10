#!/bin/sh
# The index of all 20,000 tunes is compact, goes through pipes, and is refused if it's damaged.
set -e

"$PROGRAM" build tunes.fm > built
grep -q '^Indexed 20,000 tunes' built

# The index, with its titles, takes less than half a byte for each note.
notes=$(sed 's/.*(\(.*\) notes).*/\1/; s/,//g' built)
test $((2 * $(wc -c < tunes.fm))) -lt "$notes"

"$PROGRAM" show tunes.fm 20000 | grep -q '(tune 20000, '

# An index can come from a pipe, which can't be read in place.
mkfifo pipe
cat tunes.fm > pipe &
"$PROGRAM" show pipe 20000 | grep -q '(tune 20000, '
wait

# One that's built into a pipe arrives sound.
"$PROGRAM" build /dev/stdout | "$PROGRAM" show /dev/stdin 20000 | grep -q '(tune 20000, '

# Damage deep in the file is refused, and nothing is printed.
cp tunes.fm damaged.fm
printf 'moth' | dd of=damaged.fm bs=1 seek=2000000 conv=notrunc 2> /dev/null
code=0
"$PROGRAM" show damaged.fm 1 > out 2> err || code=$?
test "$code" = 3
test ! -s out
grep -q 'damaged' err

# A stream that isn't an index is refused without waiting for its end, since it may have none.
code=0
{ head -c 50000000 /dev/zero 2> /dev/null && touch swallowed; } |
  "$PROGRAM" show /dev/stdin 1 2> err || code=$?
test "$code" = 3
test ! -e swallowed
