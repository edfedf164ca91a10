#!/bin/sh
# Whatever isn't an index is refused by every command after its first few bytes, however long it is.
set -e

if ! grep -q '^rchar' /proc/$$/io 2> /dev/null; then
  echo "this system doesn't count the bytes that a process reads" > "$SKIP_FILE"
  exit 0
fi

"$PROGRAM" build tunes.fm > /dev/null
"$PROGRAM" export tunes.fm > exported
{ printf FOLKTUNA; tail -c +9 tunes.fm; } > misspelled
head -c 20000000 /dev/zero > zeros

# A shell's count includes its finished children's, so each command gets a shell of its own.
refuses() {
  sh -c '"$@" > out 2> err; echo $? > code; cat /proc/$$/io > counts' - "$PROGRAM" "$@"
  bytes=$(sed -n 's/^rchar: //p' counts)
  if [ "$(cat code)" != 3 ] || [ -s out ] || ! grep -q "isn't a tune index" err; then
    echo "$*: $file wasn't refused" >> failures
  elif [ "$bytes" -gt 500000 ]; then
    echo "$*: read $bytes bytes of $file" >> failures
  fi
}

refuses_both_ways() {
  command=$1
  shift
  refuses "$command" "$file" "$@"
  cat "$file" 2> /dev/null | refuses "$command" /dev/stdin "$@"
}

for file in exported misspelled zeros; do
  refuses_both_ways show 1
  refuses_both_ways hum
  refuses_both_ways export
  refuses_both_ways find D E
  refuses_both_ways find D E F G A B c d e f g a
done

if [ -e failures ]; then
  cat failures >&2
  exit 1
fi
