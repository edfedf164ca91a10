# Reviews

## 2027-01-07, at 7e917fa

**No bug found.**

### What I tried, on the built program
- 436 odd collections, added from ABC: tunes of 1 to 4,096 notes, leaps from C0 to B9, drones, exact
  repeats and odd titles. `export` gave each one back, `add` read its ABC as the same tunes, and a
  tune from each had the same ABC from `show`. 2,180 searches of them matched a separate scan, in
  their lists and in the order of their tunes.
- ABC by hand: ties into both endings, triplets, opening bars, changes of key and length, and text
  that only looks like music.
- The limits: a 4,096-note fragment with up to 4,096 wrong, a one-note fragment, `--top 1000000`, the
  millionth tune and the one after, and 5,000 near copies of one tune.
- 400 indexes with a changed bit, cut short or added to, which were all refused. An index that was
  being overwritten gave `show` the old tune, the new one or a refusal.
- Links, pipes, `export --abc` piped into `add`, full and closed outputs, a save that fails, 200 adds
  killed at random, eight adds starting one index at once, and 100,000 races of `build` with `add`.
- Exporting and adding to a version 1 index, made by the program as it was at bc97850.

### For the owner to decide
These follow the rules as they're written, but could hurt a user. I saw each one. Worst first:

1. **Some ABC is added with other music than its writer meant,** with exit code 0 and no warning.
   There's no command to take a tune out again. Should any of these be skipped, or warned of?
   - An `L:1/4` at the top of the file, before the first `X:`, is ignored, though in standard ABC it
     holds for every tune. `G A B|c d e|` in 3/4 becomes G4 G4 G4 G4 A4 B4 C5 D5 E5, where each note
     should come twice.
   - A blank line between a tune's parts drops all the later parts. After a blank line, a whole tune
     whose `X:` is indented or missing is dropped too.
   - If `a.abc` ends with a field such as `Z:me` and no newline, `cat a.abc b.abc` hides the next
     `X:`. Two tunes in the same metre are then added as one, under the first's title.
   - With two closing quotes forgotten, `"G GAB cde|"D"ABc def|"G gab agf|` loses its first two bars
     and gains a D4 and a G4. `GAB!cde!fga|`, with `!` as an old line break, loses `cde`.
   - `P:ABA` is ignored, so each part is played once.
2. **A title can change.** `T:The 100% Reel` is added as `The 100`. A tab or a direction mark
   (U+200F, as in pasted Hebrew) is printed as U+FFFD. So `export t.fm --abc | add t.fm /dev/stdin`
   adds such a tune a second time, and the ABC isn't an exact copy of the index.
3. **`build` can lose a user's work,** in three ways that the owner has already accepted. It replaces
   an index with its added tunes, it replaces a text file that begins `FOLKTUNES TO LEARN`, and
   `build /dev/stdout >> t.fm` leaves an index that no command will open.
4. **A forged index gives wrong music without warning.** Of 2,500 with one bit changed and a right
   checksum, `export` printed other tunes or titles for 178, and exited with 0. None caused a crash.
5. **Slow cases.** Adding 5,000 tunes of one held note each took 61 s. A 4,096-note fragment with
   `--wrong 100` took 18 s. README.md warns of both kinds.

One more that I couldn't make happen: `stet doc io.save` says that a save can miss an `update` of the
same file, and `build` tries a save first. So a `build` that ends in the same instant as an `add`
might report success and be overwritten. Every race above ended as if one had run after the other.
