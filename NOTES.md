# Notes

## Open questions
None.

## Rules that must always hold
1. Every tune comes back from the index note for note, with its own title and metre.
2. A search finds exactly what scanning every tune with the same allowance would find: nothing
   missed, nothing invented and nothing twice, whatever key I sing in.
3. No match runs from the end of one tune into the next.
4. A damaged index file is refused, and never gives me wrong music.
5. A closer match is never ranked below a worse one, and the notes marked for me are the ones that
   matched.
6. `build` never changes a file of mine that has something in it and doesn't begin as an index does.
7. I can always build again over a file that `build` wrote, and I get the same index as under a new
   name.
8. `add` never changes, loses or renumbers a tune that's in the index, even if it fails, crashes or
   runs beside another `add`.
9. Each of my tunes is in the index just as the rules for ABC read it, or I'm told that it isn't.
10. Adding the same files again changes nothing, unless an older `add` read a tune differently.
11. A tune's ABC is the same from `show` as from `export`.
12. `add` never passes over a stretch with stray music in silence.
13. Adding what `export --abc` prints adds nothing, unless an older `add` kept a control character or
    a direction mark in a title.
14. Printed ABC gives the tune's own notes, whichever way accidentals carry.

## Other rules
- The allowance counts wrong notes, in whichever key leaves the fewest. A missing or extra note isn't
  a wrong note, and `--wrong` doesn't forgive it. One key holds for the whole fragment.
- A wrong note may be off by any amount, and a note in the wrong octave is wrong.
- Very loose searches needn't be quick. They use the index too, and README.md has their times.
- Repeats are written out, so a fragment usually matches a tune more than once. Each match counts,
  but those whose surrounding bars are the same are printed once, with "again from" and their bars.
- An excerpt has the bars that the match touches, and one more on each side. A tune's closest
  matches are printed first.
- Tunes that rank equally are listed by number. Tunes, bars and notes are numbered from 1.
- If `build`'s index goes to standard output, as with `/dev/stdout`, no summary is printed.
- To `build`, a name such as `/dev/stdout` is a link, so `build /dev/stdout >> notes.txt` is refused.
- `build /dev/stdout >> tunes.fm` adds to the file, as `>>` asks, and that leaves a damaged index.
- `build` replaces an empty file that it may write but not read. The index keeps that mode, so rule 7
  only holds for it once it's made readable.
- `build` waits for an `add` that's at work on the same index, and then replaces it.
- Two tunes may have the same title.
- The index keeps no keys, so a tune is spelled with sharps or flats by the signature that fits most
  of its notes.
- The format holds up to 1,000,000 tunes, each of up to 4,096 notes and with a title of up to 255
  bytes. `build` and `add` write version 2. An index in version 1 gives the same answers, and its
  file is left as it is until a tune is added. Any other version is refused, with exit code 3.
- A file that's altered and then given a right checksum is forged, not damaged. The whole index isn't
  walked on every run, so such a file is refused only if a command comes to the part that doesn't
  fit. A search may list wrong places, and `export` may print some tunes before it exits with 3.
- `add` checks every FILE before INDEX. If nothing is new, a missing INDEX isn't made. It refuses an
  INDEX that's also its standard output, with exit code 2.
- An index that can't be written is only refused by `add` if a tune is new.
- If `add` has saved, and then can't print or the disk can't confirm the save, it exits with 2 though
  the tunes may be in. Adding them again says so.
- If the index has the same tune twice, `Already have` names the first.
- In ABC, a line of spaces is blank, and a byte order mark is ignored. `\%` in a title is a percent
  sign. An empty first `T:` counts as missing. `M:` and `K:` have to come before the music.
- Once there's a key, or outside a tune, a line that starts as `G:|` or `G::` does is music, and not
  a field. An indented line is never a field, so an indented `M:C|` outside a tune is stray music.
- A tune needs its file's `L:` if it has a note or a rest before any `L:` of its own. If the file's
  last `L:` can't be used, an earlier one doesn't stand in for it.
- An indented `L:` isn't the file's, and an indented `X:` or `T:` doesn't end the search for one.
- A tune that has a flaw of its own is reported once, for that flaw, even if stray music follows it.
- A mode is `m` or a word, which is known by its first three letters in either case. A `K:` with
  anything more, such as a clef, skips the tune.
- The ornaments are `~ . H J L M O P R S T u v`, `!name!` and `+name+`. So a sign such as `!D.C.!` is
  ignored too. An old-style chord, such as `+CEG+`, skips the tune.
- A note takes its key and its `L:` from where it's written, and ties follow the order of playing, so
  one can lead into both endings. A tie between different notes is ignored, as a slur is.
- For the warning of quick notes, each note of a tie counts, and `>` and `<` don't shorten a note.
  Warnings come after all the reports of skipped tunes and stray music.
- A `|:` that's never closed is played once. A tune is skipped if a first ending has no `:|`, if a
  second ending doesn't follow a `:|`, or if a triplet is unfinished or inside another.
- A note outside C0 to B9 skips its tune, even if it's too quick to be kept.
- Lengths are added exactly. A tune is skipped if that takes more than 2^50 parts to an eighth.
- With `--abc`, a percent sign in a title is written `\%`, so that it doesn't start a comment. A
  control character that an older `add` kept in one is printed as U+FFFD, as it is by every command.
- A U+FFFD that's written in a title is kept. A title's comment is cut off before it's cleaned.
