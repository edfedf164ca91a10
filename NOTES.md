# Notes

## Rules that must always hold
1. Every tune comes back from the index note for note, with its own title and metre.
2. A search finds exactly what scanning each tune with the same allowance would find, whatever key I
   sing in: nothing missed, nothing invented, nothing twice, and no match that runs from the end of
   one tune into the next.
3. A damaged index file is refused, and never gives me wrong music.
4. A closer match is never ranked below a worse one, and the notes marked for me are the ones that
   matched.
5. `build` never changes a file of mine that has something in it and doesn't begin as an index does.
6. I can always build again over a file that `build` wrote, and I get the same index as under a new
   name.
7. `add` never changes, loses or renumbers a tune that's in the index, even if it fails, crashes or
   runs beside another `add`.
8. Each of my tunes is in the index just as the rules for ABC read it, or I'm told that it isn't. I'm
   also told of each stretch of text that has stray music.
9. Adding the same files again changes nothing, unless an older `add` read a tune differently. Nor
   does adding what `export --abc` prints, unless an older `add` kept a control character or a
   direction mark in a title.
10. A tune's ABC is the same from `show` as from `export`, and gives the tune's own notes, whichever
    way accidentals carry.

## Other rules
These are the rules that neither SPEC.md nor README.md gives.

**Finding**
- One key holds for the whole fragment. A wrong note may be off by any amount, and a note in the wrong
  octave is wrong. A missing or extra note isn't a wrong note, and `--wrong` doesn't forgive it.
- Repeats are written out, so a fragment usually matches a tune more than once. Each match counts,
  but those whose surrounding bars are the same are printed once, with "again from" and their bars.
- An excerpt has the bars that the match touches, and one more on each side. A tune's closest
  matches are printed first.
- Tunes that rank equally are listed by number. Tunes, bars and notes are numbered from 1.

**Building**
- If the index goes to standard output, no summary is printed. A name such as `/dev/stdout` is a
  link, so `build /dev/stdout >> notes.txt` is refused. `build /dev/stdout >> tunes.fm` adds to the
  file, as `>>` asks, and that leaves a damaged index.
- `build` replaces an empty file that it may write but not read. The index keeps that mode, so rule 6
  only holds for it once it's made readable.

**The index**
- An index in version 1 is left as it is until a tune is added. Any version but 1 or 2 is refused,
  with exit code 3.
- A forged index is refused only if a command comes to the part that doesn't fit, so `export` may
  print some tunes before it exits with 3.
- Two tunes may have the same title. If the index has the very same tune twice, `Already have` names
  the first.
- Every command prints a control character that an older `add` kept in a title as U+FFFD.

**Adding**
- `add` checks every FILE before INDEX. It refuses an INDEX that's also its standard output, with
  exit code 2.
- If nothing is new, a missing INDEX isn't made, and one that can't be written isn't refused.
- If `add` has saved, and then can't print or the disk can't confirm the save, it exits with 2 though
  the tunes may be in. Adding them again says so.
- A tune that has a flaw of its own is reported once, for that flaw, even if stray music follows it.
- For the warning of quick notes, each note of a tie counts, and `>` and `<` don't shorten a note.
  Warnings come after all the reports of skipped tunes and stray music.

**Reading ABC**
- A line of spaces is blank, and a byte order mark is ignored.
- Once there's a key, or outside a tune, a line that starts as `G:|` or `G::` does is music, and not
  a field. An indented line is never a field. So an indented `M:C|` outside a tune is stray music, an
  indented `L:` isn't the file's, and an indented `X:` or `T:` doesn't end the search for one.
- `M:` and `K:` have to come before the music.
- An empty first `T:` counts as missing. A title's comment is cut off before it's cleaned, and a
  U+FFFD that's written in it is kept.
- A tune needs its file's `L:` if it has a note or a rest before any `L:` of its own. If the file's
  last `L:` can't be used, an earlier one doesn't stand in for it.
- A mode is `m` or a word, which is known by its first three letters in either case. A `K:` with
  anything more, such as a clef, skips the tune.
- The ornaments are `~ . H J L M O P R S T u v`, `!name!` and `+name+`. An old-style chord, such as
  `+CEG+`, skips the tune.
- A note takes its key and its `L:` from where it's written, and ties follow the order of playing, so
  one can lead into both endings. A tie between different notes is ignored, as a slur is.
- A `|:` that's never closed is played once. A tune is skipped if a first ending has no `:|`, if a
  second ending doesn't follow a `:|`, or if a triplet is unfinished or inside another.
- A note outside C0 to B9 skips its tune even if it's too quick to be kept.
- Lengths are added exactly. A tune is skipped if that takes more than 2^50 parts to an eighth.
