# Name That Folk Tune

Remember a dozen notes of a tune, in the wrong key and with one of them off, and `folktune` names it
and prints the bars around the match. It composes 20,000 dance tunes, takes your own from ABC files,
and keeps them only as an FM-index of their pitch intervals, with a catalogue of titles, metres and
opening pitches.

Build it with `stet build -o tmp/folktune`, and put that on your PATH. Then:

    $ folktune build tunes.fm
    Indexed 20,000 tunes (6,188,816 notes) in 3,035,337 bytes: 3.92 bits a note, with the titles.

    $ folktune find tunes.fm F4 F4 Ab4 Bb4 A4 C5 Bb4 C5 Db5 Eb5 F5 Db5
    1 match in 1 tune.

    1. Hamish Walsh's Delight (tune 14059, jig in 6/8)
       From bar 16, 1 semitone lower than you had it. Your note 5 is 1 semitone sharp.
        15 | G4  E4  D4  E4  D4  E4  | F#4 G4  F#4 D4  E4  E4  |
                                                       ~~  ~~
        17 | G4  A4  G4  B4  A4  B4  | C5  D5  E5  C5  B4  A4  |
             ~~  ~~  ^^  ~~  ~~  ~~    ~~  ~~  ~~  ~~
        19 | B4  A4  B4  G4  F#4 E4  |

Those tunes are new, so nobody remembers them yet. Let the program misremember one for you:

    folktune find tunes.fm $(folktune hum tunes.fm)

| Command | What it does |
|-|-|
| `build INDEX [--tunes N] [--seed N]` | Composes the tunes and saves their index, replacing any index of that name, **added tunes and all** |
| `add INDEX FILE...` | Adds the tunes in some ABC files, starting an index if INDEX is missing or empty |
| `find INDEX NOTES... [--wrong N] [--top N]` | Shows the matches in the 5 likeliest tunes, allowing 1 wrong note, unless you say otherwise |
| `find INDEX NOTES... --list` | Lists every match: its tune, the note that it starts at, and how many notes are wrong |
| `hum INDEX [--seed N]` | Prints a half-remembered fragment, and says on standard error where it's from |
| `show INDEX TUNE` | Prints a whole tune, by its number |
| `export INDEX` | Prints each tune's number, title, metre and notes on a line, with tabs between them |
| `show INDEX TUNE --abc`, `export INDEX --abc` | Prints one tune or all of them as ABC, to play or to make sheet music from |

A note is a letter, perhaps `#` or `b`, and an octave, from `C0` to `B9`. Middle C is `C4`. With no
octave, `C` to `B` are in octave 4 and `c` to `b` in octave 5. Every note is an eighth note. The
index keeps no keys, so a tune is printed with sharps or with flats by the key signature that fits
most of its notes.

A tune ranks by its closest match: the fewest wrong notes, then the fewest semitones of error, and
then how many matches it has that are as close.

`build` only replaces a file that's empty or begins with the eight bytes `FOLKTUNE`, so building again
mends a damaged index. It refuses any other ordinary file, and one whose start it can't read, and
there's no option to force it. A link is judged by the file that it leads to. Those eight bytes are
the whole rule: an index that's damaged in them has to be removed by hand, and any other file that
happens to begin with them is replaced.

The exit code is 1 if nothing matches, a tune is skipped or there's stray music, 2 for a bad argument
or a file that can't be read, written or replaced, and 3 for a damaged index. A file that's altered
and then given a right checksum is forged, not damaged: it may not be refused, and a search of it may
list wrong places.

## Your own tunes

    $ folktune add tunes.fm session.abc
    session.abc:12: can't read "[DA]2" (line 16)
    Added The Kesh (tune 20001, jig in 6/8)

**Keep your ABC files.** `build` replaces an index without asking, and the tunes that you added go
with it. No command removes or changes a single tune. If one was added by an older version and now
reads differently, adding its file again adds the right one beside it.

Tunes are added in order, after those already there. One with the same title, metre and notes as
another gets `Already have`, and if nothing is new the index isn't written. A tune that can't be read
is skipped, with its file, the line of its `X:` and the reason on standard error, and the rest are
added. Nothing is added if a file is unreadable or has no `X:` line, if INDEX isn't an ordinary file
or is damaged, or if there would be over 1,000,000 tunes. Several runs of `add` take turns, and
`build` waits for an `add` that's at work on the same index before it replaces it.

**Music outside a tune is reported.** A blank line ends a tune, and only an `X:` at the very start of
a line begins one. Outside a tune, a line is *stray music* if it has `|` before any `%`, and isn't a
field such as `M:C|`. The first such line in each stretch of text is reported. The tune just before
that stretch is skipped too, since it may be only a first part, unless the stretch has a `T:` line,
indented or not, before the stray music. The other tunes are added.

    two.abc:1: it may go on after a blank line (line 7)
    two.abc:7: this music is outside any tune, so it wasn't added

**Every note becomes an eighth note.** Each eighth of the tune takes the pitch that's sounding as it
starts, so quicker notes are lost: `(3ABc` is A4 B4. A long note is repeated, so `G2` is G4 G4, and
you search for a held note by repeating it too. A rest holds the note before it. The first note fills
any opening rests, and fills out a first bar that a bar line cuts short.

If a quarter or more of an added tune's notes are shorter than an eighth, you get a warning on
standard error, which doesn't change the exit code. Notes are counted as they're written, with each
repeat once, and without rests or grace notes.

    quick.abc:1: 16 of 16 notes are quicker than an eighth, so some may be lost

To keep every note, make the shortest an eighth. For a tune in sixteenths, double its `L:`, and turn
2/4 into 4/4 or 6/8 into 12/8 so that its bars still fit. For a triplet, leave out the `(3`, though
that makes its bar longer. Then add the file again. The tune that was added first stays too.

    Loses every other note      Keeps all 16

    X:1                         X:1
    T:Quick                     T:Quick
    M:2/4                       M:4/4
    K:G                         L:1/8
    GABc defg|agfe dcBA|        K:G
                                GABc defg|agfe dcBA|

**The ABC that's read:**
- A tune runs from its `X:` line to a blank line, another `X:` or the file's end. It needs `T:`, `M:`
  (2/4, 3/4, 4/4, 6/8, 9/8, 12/8, `C` or `C|`) and `K:`, in any mode. `L:` is 1/8 unless you say
  otherwise, or 1/16 in 2/4. A later `K:` or `L:` line applies from there.
- An `L:` line before a file's first `X:` or `T:` line is the default for that file's tunes, in every
  metre. Of several, the last counts. If it can't be used, just the tunes that need it are skipped.
  Other fields outside tunes are ignored.
- In a title, each tab becomes a space, and other control characters and direction marks are dropped.
  It's then trimmed.
- Octave marks, accidentals, lengths, ties, rests (`z`) and triplets (`(3`) are read. An accidental
  holds in its own octave until the bar line, and beyond for a tied note.
- Repeats are written out, with first and second endings. Without its `|:`, a repeat goes back to the
  latest `||`, `|]` or repeat's end, or else to the start.
- Comments, other fields, chord names, grace notes, ornaments, slurs, `\`, `>` and `<` are ignored.
- Anything else skips the tune, such as a chord, a `V:` or a change of metre. So does a note outside
  C0 to B9, more than 4,096 eighths, or a title that isn't UTF-8, is empty or has over 255 bytes.

Three limits are there to stay, so that files which you've already added go on reading the same:
- `[|` is a plain bar line, so a repeat with no `|:` doesn't go back to it.
- A second ending that closes with `:|` or `::` is played twice: `|:A|1B:|2c:|` is A B A c c.
- A field inside a line of music, such as `[K:D]`, skips the tune.

**Some ABC is still added as you didn't mean it, with no warning:**
- Joining files can hide an `X:`. If one ends with a field such as `Z:me` and no newline, the next
  file's first tune can become part of its last. Only the first file's own `L:` counts, and it holds
  for all the tunes. So give `add` the files separately.
- An unclosed quote or `!` can pair with a later one on its line, and the notes between them are
  lost. `GAB!cde!fga|`, with `!` as a line break, loses `cde`.
- `P:` is ignored, so `P:ABA` plays each part once, in the order that they're written.
- A bare `D.C.` is read as the notes D and C. Write it as `"D.C."` or `!D.C.!`, which are ignored.
- A grace note's accidental doesn't carry, so `{^c}dcB` in G has C5 and not C#5.
- A repeat with no `|:` after a second ending repeats that ending too: `|:G3|1A3:|2B3|c3|d3:|` plays
  the bars G A G B c d B c d. Write the `|:`, or close the ending with `||`.
- A `%` in a title starts a comment, so `T:The 100% Reel` is `The 100`. Write `\%`.
- Music after a blank line isn't noticed if it has no `|` at all.

## Printing ABC

    $ folktune show tunes.fm 20001 --abc
    X:20001
    T:The Kesh
    M:6/8
    L:1/8
    K:G
    GGG GAB|AAA ABd|edd gdd|edB dBA|
    GGG GAB|AAA ABd|edd gdB|AGF GG

`export --abc` prints every tune that way, in order, with a blank line between tunes. Errors and exit
codes are as without the option.

- `X:` is the tune's number. A percent sign in its title is written `\%`.
- The index keeps no keys, so `K:` is the major key whose signature fits most of the notes, with up to
  five sharps or flats. In a tie the simplest wins, and then the one with sharps. So a tune in G minor
  has `K:Bb`.
- Each eighth is one letter, the same one that `show` gives it. `C` is C4 and `c` is C5, with `,` or
  `'` for each octave beyond. Held notes aren't joined, and repeats aren't folded up.
- A note outside the key has `^`, `_` or `=` every time. A note in the key has one just where it
  would otherwise be misread, either by `add` or by a player that carries accidentals to every
  octave. So in G, F4 F#4 F#4 is `=F^FF`, and F4 G4 A4 F#5 is `=FGA^f`.
- Each full bar ends with `|`, and a line has four bars. Notes are grouped in twos in 2/4 and 3/4, in
  fours in 4/4, and otherwise in threes.

## How it works
- **Building.** Each suffix of the tunes' intervals gets a key that holds about a dozen of them, and
  a repeat shares the key of its first playing. The keys are sorted, and ties are compared only where
  their order shows. The column of the symbols before the suffixes is cut into blocks of 4,096 rows,
  whose ranks are read straight from the saved bytes. The first note of every fourth bar is sampled.
- **Adding.** Every tune is recovered, the new ones go at the end, and the index is built again.
- **Opening.** Every byte of the file goes through its checksum first. `show`, `hum` and a search for
  enough notes then read just the blocks that they come to, and check those against that first pass.
  Anything else loads the whole file.
- **Searching.** Backward search tries each interval that occurs, and follows how far the tune is from
  the fragment at each note. So a wrong note costs one, though it disturbs two intervals. A piece of
  the fragment that's in no tune must have a wrong note, so that much of the allowance is kept back.
- **Printing.** Stepping back from a tune's end recovers its intervals, and its opening pitch turns
  those into notes.

On four cores, building takes 55 ms and 80 MB. A search for a dozen notes takes 1.5 ms and 3 MB with
one wrong, including opening the index, and 60 ms with six. A vague one takes longer, since every
match is located: three notes have over two million matches, and take 0.2 s. The most that an index
can hold is a million tunes, which take about 6 s and 3 GB to build. Three notes then take half a
minute. A long fragment with a large allowance uses the index too, but is slow even among 20,000
tunes: 190 notes take 2 s with 20 wrong, 13 s with 100, and 30 s with no limit.

Adding 5,000 tunes to 20,000 takes 0.3 s and 110 MB, or 7 s if each has the full 4,096 notes. Long
tunes that are nearly all alike are slow to sort: with 5,000 that each hold one note for 4,096
eighths, every `add` of a new tune takes 50 s. Adding the millionth tune takes 9 s and 3.4 GB.

Printing 20,000 tunes as ABC takes half a second, and a million take 6 s and 0.9 GB.

An index in version 1 of the format still gives the same answers, but it's converted on every run,
which takes about 15 ms and 30 MB. Adding a tune saves it in version 2, and so does building it again
with the same seed.

## What's proved
Three gaps are shared by all the rules below, and are only tested:
- That you get an answer. The proofs cover the runs that give one, so they don't rule out refusing a
  sound index, skipping a sound tune or a panic.
- Reading your arguments, and printing the answer.
- Converting the tunes in a version 1 index, whether to read them or to add to them.

**Tunes come back.**
- A melody's intervals and opening pitch give that melody back, and no interval can be taken for the
  end of a tune.
- `build` only saves an index after checking that it gives every tune back. Any tune that `export`,
  `show`, `find` or `hum` later recovers from that file is the one that was checked, with the same
  notes, title and metre.
- The catalogue has one entry for each tune in the index.
- Making the index isn't proved, apart from small pieces of the sort. That's why `build` checks it.

**Damage is refused.**
- Every command only accepts an index, in either version, that ends with the checksum (CRC-64) of all
  its other bytes. Damage to any one byte always breaks that. Reading a whole file into memory for
  that check is only tested.
- `show`, `hum` and most searches read pieces of the file again after that check. For them, this rule
  and the one that tunes come back suppose that the file doesn't change meanwhile. Their answer is
  only used if the file has kept its size and modification time. A change that keeps both is left to
  the check on each piece, below.

**Your other files are kept.**
- A command only changes a file that it's given by saving an index there. It only saves where it last
  saw no ordinary file, an empty one, or one that begins with `FOLKTUNE`. For `add`, one that begins
  that way also has to have the right checksum.
- `build` takes its last look once the index is made. Looking and saving are two steps, so what
  another program writes to that name during the save itself can still be lost.

**Adding keeps what you had.** These are about the index that `add` asks to have saved, which it
checks as `build` does. Saving it all at once, and taking turns with other runs, are only tested.
- Every tune that was in the index is still there, with its number, title, metre and notes.
- Each tune that's passed on to be added is there, at the number that's given for it.
- If they were all there already, the index is the same, byte for byte, and none counts as new.
- Merging your tunes with the index's adds just those that weren't there, once each and in order.
  That nothing else is put in before the index is made is only tested.

**Most of reading ABC is only tested.** That includes the fields, pitches, lengths, rests and first
bar, the warning of quick notes, and passing everything that's found on to be added or reported.
These parts are proved:
- The reader gives a tune, or a reason for skipping it, for each `X:` line.
- It gives a line to report in each stretch that has stray music. Telling whether one line looks like
  music, reporting just the first, and skipping the tune before it are only tested.
- The title that's made from a `T:` field has no character that printing would replace with U+FFFD.
  That its other characters are kept is only tested.
- Writing out repeats brings in no new note, and keeps each different note at least once. How often
  the notes are played, and in what order, is only tested.
- Given how long each pitch sounds, each eighth has the one that's sounding as it starts.

**A printed bar of ABC has the tune's notes.**
- The letters, octaves and accidentals that `--abc` chooses for a bar give just that bar's pitches,
  whether an accidental holds until the bar line in its own octave or in every octave.
- Every note outside the key gets a sign. One in the key only does if it would otherwise be misread
  in one of those two ways.
- Choosing and naming the key, which letters it changes, cutting a tune into bars and turning all
  that into text are only tested.

**A search finds what a scan would.** Only the middle of the search is proved, which chooses the
passages that match. The proof supposes that each single step through the index is right.
- Every passage within the allowance is chosen just once, whatever shortcuts the search takes. No
  other is, and none that runs over the end of a tune.
- Each is given its count of wrong notes, which is the fewest that any key leaves.
- The rest is only tested: the single steps, working out each passage's tune, position and semitones
  of error, a fragment of one note, and joining the parts into a whole search.

**The closest tunes come first,** going by the wrong notes and semitones of error that the search
gives each match.
- No tune is ranked twice, or above one that has a closer match. Each keeps all of its own matches
  and no others, and is ranked by the closest: the fewest wrong notes, and then the fewest semitones.
- A tune is only left out if all of the `--top` places are taken, by tunes with a match that's at
  least as close. How ties are broken, and the count of tunes, are only tested.
- A fragment is laid over a tune in a key that leaves the fewest notes wrong. A note is marked right
  exactly when it's the tune's own note in that key, and otherwise has its true error in semitones.
  The bars that are chosen hold the whole passage. The order of one tune's matches, and which of
  them count as repeats, are only tested.

src/block_model.stet and src/index_model.stet say what the saved bytes mean, `steps_follow` in
src/walks.stet says what's supposed of a single step, and src/proofs/ has the longer arguments.

## What's checked on every run
- `build` and `add` recover every tune from the new file's bytes, and save nothing unless they all
  agree with what was meant to be in it.
- Each piece that's read in place has to have the checksum that it had when the file was opened. If
  one doesn't, the file is loaded whole and checked afresh.
- Each match is checked to lie inside one tune, and a search fails if one doesn't.

## What's only tested
- That a whole search finds exactly what a scan does. It's compared with a plain scan on generated
  tunes and fragments, and with another on the full collection, where every note is also located.
  The single steps are compared with a plain sort.
- The composer's tables, the suffix sort, the ranks that a search asks a block for, and writing both
  versions of the file format, against plain versions and examples.
- That a file gives the same matches whether it's read in place or loaded whole.
- That a file or a pipe which doesn't start as an index does is refused without reading the rest.
- That a file is refused if it's cut short or added to. A file that's forged with a right checksum
  may hold other music, but in tests it never causes a crash or a hang.
- That `build` does replace an index or an empty file, and gives it what a new name would get.
- That `build`'s refusal comes at once and names the file, that it follows links, and that it reads
  nothing from a pipe or a device.
- That a crash or a failing disk during `build` or `add` leaves the old index or the new one.
- That two runs at once act as if one ran after the other, whether they build or add.
- That ABC is read by the rules above, on examples and against slow models of generated tunes and
  files.
- `add`'s refusals, its limit of a million tunes, and that it doesn't write when nothing is new.
- That `add` reads printed ABC back as the same tunes, on generated melodies and titles and the full
  collection, and that a tune's ABC is the same from `show` as from `export`.
