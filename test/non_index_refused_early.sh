#!/bin/sh
# Whatever isn't an index is refused by every command after its first few bytes, however long it is.
set -e
. "$(dirname "$0")/refuses.sh"

if ! grep -q '^rchar' /proc/$$/io 2> /dev/null; then
  echo "this system doesn't count the bytes that a process reads" > "$SKIP_FILE"
  exit 0
fi

"$PROGRAM" build tunes.fm > /dev/null
"$PROGRAM" export tunes.fm > exported
{ printf FOLKTUNA; tail -c +9 tunes.fm; } > misspelled
head -c 20000000 /dev/zero > zeros

# A shell's count includes its finished children's, so each command gets a subshell of its own.
stops_early() (
  refuses 3 "isn't a tune index" "$@" > out
  read -r _ bytes < /proc/self/io  # Its first line is rchar.
  if [ -s out ] || [ "$bytes" -gt 500000 ]; then
    echo "$*: read $bytes bytes of $file, and printed $(wc -c < out)" >&2
    exit 1
  fi
)

stops_early_both_ways() {
  command=$1
  shift
  stops_early "$command" "$file" "$@"
  cat "$file" 2> /dev/null | stops_early "$command" /dev/stdin "$@"
}

for file in exported misspelled zeros; do
  stops_early_both_ways show 1
  stops_early_both_ways hum
  stops_early_both_ways export
  stops_early_both_ways find D E
  stops_early_both_ways find D E F G A B c d e f g a
done
