#!/bin/sh
# Adds thousands of tunes to the full collection, alone and from several runs at once.
set -e
. "$(dirname "$0")/refuses.sh"

# Writes $2 reels of 384 notes, titled "$1 1" and so on, to $1.abc, and as `export` would to $1.tsv.
compose() {
  awk -v name="$1" -v count="$2" 'BEGIN {
    split("C D E F G A B c d e", written, " ")
    split("C4 D4 E4 F4 G4 A4 B4 C5 D5 E5", named, " ")
    for (tune = 1; tune <= count; tune++) {
      printf "X:%d\nT:%s %d\nM:C|\nK:Ddor\n", tune, name, tune > (name ".abc")
      notes = ""
      for (part = 0; part < 3; part++) {
        music = once = ""
        for (at = 1; at <= 64; at++) {
          note = 1 + int(10 * rand())
          music = music written[note] (at % 8 == 0 && at < 64 ? "|" : "")
          once = once " " named[note]
        }
        print "|:" music ":|" > (name ".abc")
        notes = notes once once
      }
      printf "%s %d\t4/4\t%s\n", name, tune, substr(notes, 2) > (name ".tsv")
    }
  }'
}

exported() { "$PROGRAM" export tunes.fm | cut -f 2-; }

"$PROGRAM" build tunes.fm > /dev/null
exported > composed.tsv
compose Mine 5000

# This takes about half a second of CPU time.
(ulimit -t 10; "$PROGRAM" add tunes.fm Mine.abc > added)
test "$(grep -c '^Added ' added)" = 5000
test "$(tail -1 added)" = 'Added Mine 5000 (tune 25000, reel in 4/4)'
exported > now.tsv
cat composed.tsv Mine.tsv | cmp - now.tsv
"$PROGRAM" find tunes.fm "$(tail -1 Mine.tsv | cut -f 3 | cut -d ' ' -f 9-28)" --list |
  grep -q '^25000 9 0$'

# Adding them again, this time from a pipe, leaves the very same file.
touch -t 200001010000 tunes.fm
ls -lni tunes.fm > before
cat Mine.abc | "$PROGRAM" add tunes.fm /dev/stdin > again
sed 's/^Added/Already have/' added | cmp - again
ls -lni tunes.fm | cmp - before

# Six runs at once, half of them through a link, each with its own tunes and some that they share.
mkdir elsewhere
ln -s ../tunes.fm elsewhere/link.fm
compose Shared 10
for run in 1 2 3 4 5 6; do compose Own$run 10; done
runs=
for run in 1 2 3 4 5 6; do
  if [ $((run % 2)) = 0 ]; then name=tunes.fm; else name=elsewhere/link.fm; fi
  "$PROGRAM" add $name Own$run.abc Shared.abc > said$run &
  runs="$runs $!"
done
for run in $runs; do wait "$run"; done

# Every tune is there once, with the number that each run gave for it.
exported > later.tsv
head -25000 later.tsv | cmp - now.tsv
sort Own?.tsv Shared.tsv > expected
tail -n +25001 later.tsv | sort | cmp - expected
awk -F '\t' 'NR > 25000 { print $1 " (tune " NR ", reel in 4/4)" }' later.tsv | sort > headings
sed -n 's/^Added //p' said? | sort | cmp - headings
sed 's/^Added //; s/^Already have //' said? | sort -u | cmp - headings

# What can't be added to is refused at once, without waiting on a pipe or reading a huge file.
mkfifo pipe
dd if=/dev/null of=huge bs=1000000 seek=100000 2> /dev/null  # 100 GB, all of it a hole.
{
  for name in pipe /dev/null /dev/zero; do
    refuses 2 "isn't an ordinary file" add $name Shared.abc
  done
  refuses 3 "isn't a tune index" add huge Shared.abc
} > out
test ! -s out

cp tunes.fm copy.fm
refuses 2 'is also standard output' add tunes.fm Shared.abc >> tunes.fm
cmp tunes.fm copy.fm
