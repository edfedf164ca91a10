# Notes

## Open questions
- Should `build /dev/stdout >> tunes.fm` be refused if tunes.fm is an index? Here it adds to the
  file, as `>>` asks, and that leaves a damaged index.
- Should `build` replace an empty file that it may write but not read? Here it does, as it does any
  empty file. The index keeps that mode, so rule 7 only holds for it once it's made readable.

## Rules that must always hold
1. Every tune comes back from the index note for note, with its own title and metre.
2. A search finds exactly what scanning every tune with the same allowance would find: nothing
   missed, nothing invented and nothing twice, whatever key I sing in.
3. No match runs from the end of one tune into the next.
4. A damaged index file is refused, and never gives me wrong music.
5. A closer match is never ranked below a worse one, and the notes marked for me are the ones that
   matched.
6. `build` never changes a file of mine that has something in it and doesn't begin as an index does.
7. I can always build again over a file that `build` wrote, and I get the same index as under a new
   name.

## Other rules
- The allowance counts wrong notes, in whichever key leaves the fewest. A missing or extra note isn't
  a wrong note, and `--wrong` doesn't forgive it. One key holds for the whole fragment.
- A wrong note may be off by any amount, and a note in the wrong octave is wrong.
- Very loose searches needn't be quick. They use the index too, and README.md has their times.
- Repeats are written out, so a fragment usually matches a tune more than once. Each match counts,
  but those whose surrounding bars are the same are printed once, with "again from" and their bars.
- An excerpt has the bars that the match touches, and one more on each side. A tune's closest
  matches are printed first.
- Tunes that rank equally are listed by number. Tunes, bars and notes are numbered from 1.
- If `build`'s index goes to standard output, as with `/dev/stdout`, no summary is printed.
- To `build`, a name such as `/dev/stdout` is a link, so `build /dev/stdout >> notes.txt` is refused.
- Two tunes may have the same title.
- The index keeps no keys, so a tune is spelled with sharps or flats by the signature that fits most
  of its notes.
- The format holds up to 1,000,000 tunes, each of up to 4,096 notes and with a title of up to 255
  bytes. `build` writes version 2. An index in version 1 gives the same answers, and its file is left
  as it is. Any other version is refused, with exit code 3.
- A file that's altered and then given a right checksum is forged, not damaged. The whole index isn't
  walked on every run, so such a file is refused only if a command comes to the part that doesn't
  fit. A search may list wrong places, and `export` may print some tunes before it exits with 3.
