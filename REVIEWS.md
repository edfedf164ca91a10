# Reviews

## 2027-01-07, at 7e917fa

**No bug found.**

### What I tried, on the built program
- 436 odd collections, added from ABC: tunes of 1 to 4,096 notes, leaps from C0 to B9, drones, exact
  repeats and odd titles. `export` gave each one back, `add` read its ABC as the same tunes, and a
  tune from each had the same ABC from `show`. 2,180 searches of them matched a separate scan, in
  their lists and in the order of their tunes.
- ABC by hand: ties into both endings, triplets, opening bars, changes of key and length, and text
  that only looks like music.
- The limits: a 4,096-note fragment with up to 4,096 wrong, a one-note fragment, `--top 1000000`, the
  millionth tune and the one after, and 5,000 near copies of one tune.
- 400 indexes with a changed bit, cut short or added to, which were all refused. An index that was
  being overwritten gave `show` the old tune, the new one or a refusal.
- Links, pipes, `export --abc` piped into `add`, full and closed outputs, a save that fails, 200 adds
  killed at random, eight adds starting one index at once, and 100,000 races of `build` with `add`.
- Exporting and adding to a version 1 index, made by the program as it was at bc97850.

### For the owner to decide
These follow the rules as they're written, but could hurt a user. I saw each one. Worst first:

1. **Some ABC is added with other music than its writer meant,** with exit code 0 and no warning.
   There's no command to take a tune out again. Should any of these be skipped, or warned of?
   - An `L:1/4` at the top of the file, before the first `X:`, is ignored, though in standard ABC it
     holds for every tune. `G A B|c d e|` in 3/4 becomes G4 G4 G4 G4 A4 B4 C5 D5 E5, where each note
     should come twice.
   - A blank line between a tune's parts drops all the later parts. After a blank line, a whole tune
     whose `X:` is indented or missing is dropped too.
   - If `a.abc` ends with a field such as `Z:me` and no newline, `cat a.abc b.abc` hides the next
     `X:`. Two tunes in the same metre are then added as one, under the first's title.
   - With two closing quotes forgotten, `"G GAB cde|"D"ABc def|"G gab agf|` loses its first two bars
     and gains a D4 and a G4. `GAB!cde!fga|`, with `!` as an old line break, loses `cde`.
   - `P:ABA` is ignored, so each part is played once.
2. **A title can change.** `T:The 100% Reel` is added as `The 100`. A tab or a direction mark
   (U+200F, as in pasted Hebrew) is printed as U+FFFD. So `export t.fm --abc | add t.fm /dev/stdin`
   adds such a tune a second time, and the ABC isn't an exact copy of the index.
3. **`build` can lose a user's work,** in three ways that the owner has already accepted. It replaces
   an index with its added tunes, it replaces a text file that begins `FOLKTUNES TO LEARN`, and
   `build /dev/stdout >> t.fm` leaves an index that no command will open.
4. **A forged index gives wrong music without warning.** Of 2,500 with one bit changed and a right
   checksum, `export` printed other tunes or titles for 178, and exited with 0. None caused a crash.
5. **Slow cases.** Adding 5,000 tunes of one held note each took 61 s. A 4,096-note fragment with
   `--wrong 100` took 18 s. README.md warns of both kinds.

One more that I couldn't make happen: `stet doc io.save` says that a save can miss an `update` of the
same file, and `build` tries a save first. So a `build` that ends in the same instant as an `add`
might report success and be overwritten. Every race above ended as if one had run after the other.

## 2027-01-07, a second look, at b2a114d

**No bug found.** The code is the same as above, so I looked where that review didn't.

### What I tried, on the built program
- 60,000 ABC tunes made from known notes, mixing modes, lengths, triplets, ties, endings, ornaments
  and later fields. All came back right. Of 500,000 tunes of junk, each was added or reported.
- What `find` prints, and not just its list: 1,437 searches and 80,896 excerpts matched a separate
  scan in their counts, order, captions, bars and marks, from a file and from a pipe. Two indexes had
  20,000 tunes and 6,000 more, with wide leaps or held notes, and one had 300,000 of 1 to 4 notes.
- `export --abc` of 52,000 tunes against a separate writer, byte for byte, and 581 hums, each found
  at the bar that it named.
- Every Unicode character in a title, a million different titles, odd file names, 500 seeds, and one
  to four cores.
- Each file call of `add`, `build`, `show` and `export` made to fail in turn (2,336 runs), and `add`
  and `build` held at each call while another ran (311 runs). The index was always whole, and two
  runs always ended as if one had followed the other.
- 120 indexes changed during a `find` or a `show`, keeping their size and time. All were refused.
- Pipes and a turn at the index that stall for two minutes, and SIGINT, SIGTERM and SIGHUP.

### For the owner to decide
These are new, and I saw each one. Worst first:

1. **A tune in sixteenths isn't found by its own notes.** That follows the rule that quicker notes
   are lost, but it's what any 2/4 tune without an `L:` gets. Add `GABc defg|agfe dcBA|` in 2/4 and G
   to the 20,000, and `find t.fm G A B c d e f# g a g f# e` names 16 other tunes. `--abc` prints just
   every other note too. Should `add` say when it drops notes?
2. **More ABC that's added with other music than its writer meant,** with exit code 0:
   - A part with no `|:` that follows a second ending repeats that ending too, unless a double bar
     closes it. `|:G3|1A3:|2B3|c3|d3:|` is G A G B c d B c d.
   - A grace note's accidental is lost, so `{^c}dcB` in G has C5 and not C#5.
   - A bare `D.C.` on the line after the music adds a D4 and a C4.
3. **The race that the last review couldn't make happen is real, but took three runs and a kill.**
   Start `build t.fm`, and during its save, `build t.fm --tunes 9`. Kill the first, and run `add`. If
   the second build ends just as the add does, both report success, and the index has the *old* tunes
   and the added one. I had to hold the runs with `strace` to see it. No added tune is lost.
4. **Two more redirections can damage an index.** `add t.fm bad.abc 2>> t.fm` appends its complaint to
   it, though `>> t.fm` is refused. `build /dev/fd/3 3<> t.fm` writes in place, so a save that fails
   (as under `ulimit -f 100`) leaves neither the old index nor the new one.
5. **Waiting for a turn gives poor advice.** After 10 s, the library's message says to "end the run
   that has it", and speaks of removing a `.saving~` file, though the first `add` is only busy.
   Removing that file made the first `add` exit with 2, without its tune.
