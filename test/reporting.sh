#!/bin/sh
# Adds a huge file that has something to report at every tune, and a long stretch of text at its end.
set -e

awk 'BEGIN {
  print "L:1/16"
  for (tune = 1; tune <= 100000; tune++) {
    printf "X:1\nT:Quick\t%d\nM:6/8\nK:G\nGABcde fgagfe|\n\nT:Lost\nGAB|\n", tune
  }
  printf "X:1\nT:Longest\nM:C\nK:G\n"
  for (at = 0; at < 4096; at++) printf "GA"
  printf "\nX:1\nT:Two Parts\nM:C\nK:G\nG|\n"
  for (at = 0; at < 1000000; at++) print "\nwords"
  print "A|"
}' > a.abc

# This takes under a second of CPU time.
code=0
(ulimit -t 20; "$PROGRAM" add tunes.fm a.abc > added 2> err) || code=$?
test $code = 1
test "$(grep -c '^Added Quick [0-9]* (' added)" = 100000
test "$(tail -1 added)" = 'Added Longest (tune 100001, reel in 4/4)'

test "$(grep -c ': this music is outside any tune' err)" = 100001
test "$(grep -c ': 12 of 12 notes are quicker' err)" = 100000
grep -q '^a.abc:800002: 8192 of 8192 notes are quicker' err
grep -q '^a.abc:800007: it may go on after a blank line (line 2800012)$' err
test $(wc -l < err) = 200003

# Adding what's exported adds nothing, and has nothing to report.
"$PROGRAM" export tunes.fm --abc | "$PROGRAM" add tunes.fm /dev/stdin > again 2> err
sed 's/^Added/Already have/' added | cmp - again
test ! -s err
