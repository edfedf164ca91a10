#!/bin/sh
# Adds the last tune that an index has room for, and no more.
set -e

"$PROGRAM" build tunes.fm --tunes 999999 > /dev/null
printf 'X:1\nT:Last\nM:C\nK:C\nA4096\n' > last.abc
printf 'X:1\nT:Late\nM:C\nK:C\nB\n' > late.abc

test "$("$PROGRAM" add tunes.fm last.abc last.abc | tr '\n' ';')" = \
  'Added Last (tune 1000000, reel in 4/4);Already have Last (tune 1000000, reel in 4/4);'
"$PROGRAM" show tunes.fm 1000000 > shown
grep -q '^Last (tune 1000000, ' shown

cksum tunes.fm > before
code=0
"$PROGRAM" add tunes.fm last.abc late.abc > out 2> err || code=$?
test $code = 2
test ! -s out
grep -q 'more than 1,000,000 tunes' err
cksum tunes.fm | cmp - before
