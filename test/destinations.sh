#!/bin/sh
# However an index's destination is named, and whatever else leads there, a build that succeeds
# leaves just the index in it.
set -e

build() { "$PROGRAM" build "$1" --tunes 3; }

build expected.fm > summary
grep -q '^Indexed 3 tunes' summary

failures=0
check() {
  if ! cmp -s got.fm expected.fm; then
    echo "not the index: build $1" >&2
    failures=$((failures + 1))
  fi

  rm got.fm
}

for name in /dev/stdout /dev/fd/1; do
  build $name > got.fm;       check "$name > FILE"
  build $name | cat > got.fm; check "$name | cat"
done

for name in /dev/stdout /dev/fd/1 /dev/stderr /dev/fd/2; do
  build $name > got.fm 2>&1;       check "$name > FILE 2>&1"
  build $name 2>&1 | cat > got.fm; check "$name 2>&1 | cat"
done

build got.fm > got.fm; check "FILE > FILE"

# Where it can't get into the index, the summary is printed.
ln -s got.fm link.fm
for name in got.fm link.fm; do
  echo FOLKTUNE older > got.fm
  build $name | cmp - summary; check "$name"
done

test $failures = 0
