#!/bin/sh
# However a file that isn't an index is named, build refuses it at once, and changes nothing.
set -e
. "$(dirname "$0")/refuses.sh"

mkdir mine
echo 'The Kesh, in G' | tee original > mine/notes
ln -s notes mine/link
ln -s link mine/link_to_link
ln mine/notes mine/hard_link
dd if=/dev/null of=mine/huge bs=1000000 seek=100000 2> /dev/null  # 100 GB, all of it a hole.
touch -t 200001010000 mine/notes mine/huge mine
ls -lni mine > before
ls -lnd mine >> before

# Two seconds of CPU time are too few to compose a million tunes, or to read the huge file.
build_keeps() {
  refuses 2 "\"$1\" isn't a tune index, so it wasn't replaced" build "$1" --tunes 1000000
}

for name in notes link link_to_link hard_link huge; do
  build_keeps mine/$name > out
  test ! -s out
done

build_keeps /dev/stdout >> mine/notes
build_keeps /dev/stdout 1<> mine/notes
build_keeps /dev/stdin < mine/notes
build_keeps /dev/fd/3 3>> mine/notes

cmp original mine/notes
{ ls -lni mine; ls -lnd mine; } | cmp - before

# Nothing is taken from a pipe. A named one is turned down, and standard output's is written to.
mkfifo pipe
exec 3<> pipe
echo 'still waiting' >&3
code=0
"$PROGRAM" build pipe --tunes 1 2> err || code=$?
test $code = 2
grep -q "it's a pipe" err
"$PROGRAM" build /dev/stdout --tunes 1 >&3
test "$(head -c 13 <&3)" = 'still waiting'

# A device isn't judged by what it would give.
"$PROGRAM" build /dev/zero --tunes 1 | grep -q '^Indexed 1 tune '
