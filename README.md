# Name That Folk Tune

`folktune` is a terminal program that names a tune you only half remember. Give it a dozen notes, in
any key and with one of them off, and it lists the likeliest tunes and prints the bars around each
match. It composes 20,000 dance tunes to search among, and you can add your own from files in ABC,
the usual text notation for folk music. All the tunes are kept in one small file, which is called
the index.

## A first try
Build the program from the top of this repository, and move to an empty folder:

    stet build -o tmp/folktune
    export PATH="$PWD/tmp:$PATH"
    cd "$(mktemp -d)"

In the examples from here on, you type what follows `$`, and the program prints the rest.

**1. Make an index** of the composed tunes.

    $ folktune build tunes.fm
    Indexed 20,000 tunes (6,188,816 notes) in 3,035,337 bytes: 3.92 bits a note, with the titles.

**2. Add a tune of your own.** Save these lines as `kesh.abc`. They give the tune's title (`T:`),
its metre (`M:`), the length of a plain note (`L:`), its key (`K:`) and then its music.

    X:1
    T:The Kesh
    M:6/8
    L:1/8
    K:G
    G3 GAB|A3 ABd|edd gdd|edB dBA|
    G3 GAB|A3 ABd|edd gdB|AGF G3|

Then add it to the index.

    $ folktune add tunes.fm kesh.abc
    Added The Kesh (tune 20001, jig in 6/8)

**3. Find it** from twelve notes that are in the wrong key, with the seventh a little sharp. The
notes that matched are underlined with `~`, and the wrong one with `^`.

    $ folktune find tunes.fm E4 E4 F#4 A4 B4 A4 Bb4 D5 A4 A4 B4 A4
    1 match in 1 tune.

    1. The Kesh (tune 20001, jig in 6/8)
       From bar 2, 5 semitones higher than you had it. Your note 7 is 1 semitone sharp.
         1 | G4  G4  G4  G4  A4  B4  | A4  A4  A4  A4  B4  D5  |
                                               ~~  ~~  ~~  ~~
         3 | E5  D5  D5  G5  D5  D5  | E5  D5  B4  D5  B4  A4  |
             ~~  ~~  ^^  ~~  ~~  ~~    ~~  ~~
         5 | G4  G4  G4  G4  A4  B4  |

**4. Print it,** either as note names or as ABC. The index keeps only eighth notes, so the long `G3`
has become three Gs.

    $ folktune show tunes.fm 20001
    The Kesh (tune 20001, jig in 6/8)
         1 | G4  G4  G4  G4  A4  B4  | A4  A4  A4  A4  B4  D5  |
         3 | E5  D5  D5  G5  D5  D5  | E5  D5  B4  D5  B4  A4  |
         5 | G4  G4  G4  G4  A4  B4  | A4  A4  A4  A4  B4  D5  |
         7 | E5  D5  D5  G5  D5  B4  | A4  G4  F#4 G4  G4  G4  |

    $ folktune show tunes.fm 20001 --abc
    X:20001
    T:The Kesh
    M:6/8
    L:1/8
    K:G
    GGG GAB|AAA ABd|edd gdd|edB dBA|
    GGG GAB|AAA ABd|edd gdB|AGF GGG|

The composed tunes are new, so nobody remembers them yet. To search for one, let the program
misremember it for you. It picks the tune at random.

    folktune find tunes.fm $(folktune hum tunes.fm)

**Keep your ABC files.** `build` replaces an index without asking, and the tunes that you added go
with it.

The rest of this page is the fine print. Its last section says, for each rule,
[what's proved and what's only tested](#whats-proved-and-whats-only-tested).

## Commands

| Command | What it does |
|-|-|
| `build INDEX [--tunes N] [--seed N]` | Composes the tunes and saves their index, replacing any index of that name, **added tunes and all** |
| `add INDEX FILE...` | Adds the tunes in some ABC files, starting an index if INDEX is missing or empty |
| `find INDEX NOTES... [--wrong N] [--top N]` | Shows the matches in the 5 likeliest tunes, allowing 1 wrong note, unless you say otherwise |
| `find INDEX NOTES... --list` | Lists every match: its tune, the note that it starts at, and how many notes are wrong |
| `hum INDEX [--seed N]` | Prints a half-remembered fragment, and says on standard error where it's from |
| `show INDEX TUNE` | Prints a whole tune, by its number |
| `export INDEX` | Prints each tune's number, title, metre and notes on a line, with tabs between them |
| `show INDEX TUNE --abc`, `export INDEX --abc` | Prints one tune or all of them as ABC, to play or to make sheet music from |

A note is a letter, perhaps `#` or `b`, and an octave, from `C0` to `B9`. Middle C is `C4`. With no
octave, `C` to `B` are in octave 4 and `c` to `b` in octave 5. Every note is an eighth note. The
index keeps no keys, so a tune is printed with sharps or with flats by the key signature that fits
most of its notes.

A tune ranks by its closest match: the fewest wrong notes, then the fewest semitones of error, and
then how many matches it has that are as close.

`build` only replaces a file that's empty or begins with the eight bytes `FOLKTUNE`, so building
again mends a damaged index. It refuses any other ordinary file, and one whose start it can't read,
and there's no option to force it. A link is judged by the file that it leads to. Those eight bytes
are the whole rule: an index that's damaged in them has to be removed by hand, and any other file
that happens to begin with them is replaced.

The exit code is 1 if nothing matches, a tune is skipped or there's stray music, 2 for a bad
argument or a file that can't be read, written or replaced, and 3 for a damaged index. A file that's
altered and then given a right checksum is forged, not damaged: it may not be refused, and a search
of it may list wrong places.

An index can still be spoiled in three unusual ways:
- `add` refuses to run if its standard output is the index, but doesn't check its standard error. So
  with `2>> INDEX`, any complaint is appended to the index, and damages it.
- `build /dev/fd/3 3<> INDEX` writes the file in place. If that save fails, the file has neither the
  old index nor the new one.
- If two builds of one index overlap and the first is killed, an `add` that ends just as the second
  does can overwrite it. Both report success, but the index has the old tunes and the added ones.

## Adding your own tunes
Tunes are added in order, after those already there. One with the same title, metre and notes as
another gets `Already have`, and if nothing is new the index isn't written. No command removes or
changes a single tune. If one was added by an older version and now reads differently, adding its
file again adds the right one beside it.

A tune that can't be read is skipped, and the rest are added. Standard error gets its file, the line
of its `X:` and the reason. This one has a chord:

    $ printf 'X:1\nT:Double Stops\nM:4/4\nK:D\n[DA]2 FA dAFA|\n' > chord.abc
    $ folktune add tunes.fm chord.abc
    chord.abc:1: can't read "[DA]2" (line 5)

Nothing is added if a file is unreadable or has no `X:` line, if INDEX isn't an ordinary file or is
damaged, or if there would be over 1,000,000 tunes. Several runs of `add` take turns, and `build`
waits for an `add` that's at work on the same index before it replaces it.

**Music outside a tune is reported.** A blank line ends a tune, and only an `X:` at the very start
of a line begins one. Outside a tune, a line is *stray music* if it has `|` before any `%`, and
isn't a field such as `M:C|`. The first such line in each stretch of text is reported. The tune just
before that stretch is skipped too, since it may be only a first part, unless the stretch has a `T:`
line, indented or not, before the stray music. The other tunes are added.

    $ printf 'X:1\nT:Two Parts\nM:6/8\nK:G\nGAB cde|\n\nfga gfe|\n' > two.abc
    $ folktune add tunes.fm two.abc
    two.abc:1: it may go on after a blank line (line 7)
    two.abc:7: this music is outside any tune, so it wasn't added

**Every note becomes an eighth note.** Each eighth of the tune takes the pitch that's sounding as it
starts, so quicker notes are lost: `(3ABc` is A4 B4. A long note is repeated, so `G2` is G4 G4, and
you search for a held note by repeating it too. A rest holds the note before it. The first note
fills any opening rests, and fills out a first bar that a bar line cuts short.

If a quarter or more of an added tune's notes are shorter than an eighth, you get a warning on
standard error, which doesn't change the exit code. Notes are counted as they're written, with each
repeat once, and without rests or grace notes.

    $ printf 'X:1\nT:Quick\nM:2/4\nK:G\nGABc defg|agfe dcBA|\n' > quick.abc
    $ folktune add tunes.fm quick.abc
    quick.abc:1: 16 of 16 notes are quicker than an eighth, so some may be lost
    Added Quick (tune 20002, polka in 2/4)

To keep every note, make the shortest an eighth. For a tune in sixteenths, double its `L:`, and turn
2/4 into 4/4 or 6/8 into 12/8 so that its bars still fit. For a triplet, leave out the `(3`, though
that makes its bar longer. Then add the file again. The tune that was added first stays too.

    Loses every other note      Keeps all 16

    X:1                         X:1
    T:Quick                     T:Quick
    M:2/4                       M:4/4
    K:G                         L:1/8
    GABc defg|agfe dcBA|        K:G
                                GABc defg|agfe dcBA|

**This is the ABC that's read:**
- A tune runs from its `X:` line to a blank line, another `X:` or the file's end. It needs `T:`,
  `M:` (2/4, 3/4, 4/4, 6/8, 9/8, 12/8, `C` or `C|`) and `K:`, in any mode. `L:` is 1/8 unless you
  say otherwise, or 1/16 in 2/4. A later `K:` or `L:` line applies from there.
- An `L:` line before a file's first `X:` or `T:` line is the default for that file's tunes, in
  every metre. Of several, the last counts. If it can't be used, just the tunes that need it are
  skipped. Other fields outside tunes are ignored.
- In a title, each tab becomes a space, and other control characters and direction marks are
  dropped. It's then trimmed.
- Octave marks, accidentals, lengths, ties, rests (`z`) and triplets (`(3`) are read. An accidental
  holds in its own octave until the bar line, and beyond for a tied note.
- Repeats are written out, with first and second endings. Without its `|:`, a repeat goes back to
  the latest `||`, `|]` or repeat's end, or else to the start.
- Comments, other fields, chord names, grace notes, ornaments, slurs, `\`, `>` and `<` are ignored.
- Anything else skips the tune, such as a chord, a `V:` or a change of metre. So does a note outside
  C0 to B9, more than 4,096 eighths, or a title that isn't UTF-8, is empty or has over 255 bytes.

Three limits are there to stay, so that files which you've already added go on reading the same:
- `[|` is a plain bar line, so a repeat with no `|:` doesn't go back to it.
- A second ending that closes with `:|` or `::` is played twice: `|:A|1B:|2c:|` is A B A c c.
- A field inside a line of music, such as `[K:D]`, skips the tune.

**Some ABC is still added as you didn't mean it, with no warning:**
- Joining files can hide an `X:`. If one ends with a field such as `Z:me` and no newline, the next
  file's first tune can become part of its last. Only the first file's own `L:` counts, and it holds
  for all the tunes. So give `add` the files separately.
- An unclosed quote or `!` can pair with a later one on its line, and the notes between them are
  lost. `GAB!cde!fga|`, with `!` as a line break, loses `cde`.
- `P:` is ignored, so `P:ABA` plays each part once, in the order that they're written.
- A bare `D.C.` is read as the notes D and C. Write it as `"D.C."` or `!D.C.!`, which are ignored.
- A grace note's accidental doesn't carry, so `{^c}dcB` in G has C5 and not C#5.
- A repeat with no `|:` after a second ending repeats that ending too: `|:G3|1A3:|2B3|c3|d3:|` plays
  the bars G A G B c d B c d. Write the `|:`, or close the ending with `||`.
- A `%` in a title starts a comment, so `T:The 100% Reel` is `The 100`. Write `\%`.
- Music after a blank line isn't noticed if it has no `|` at all.

## Printing ABC
`show --abc` prints one tune as ABC, as in step 4 above. `export --abc` prints every tune that way,
in order, with a blank line between tunes. Errors and exit codes are as without the option.

- `X:` is the tune's number. A percent sign in its title is written `\%`.
- The index keeps no keys, so `K:` is the major key whose signature fits most of the notes, with up
  to five sharps or flats. In a tie the simplest wins, and then the one with sharps. So a tune in G
  minor has `K:Bb`.
- Each eighth is one letter, the same one that `show` gives it. `C` is C4 and `c` is C5, with `,` or
  `'` for each octave beyond. Held notes aren't joined, and repeats aren't folded up.
- A note outside the key has `^`, `_` or `=` every time. A note in the key has one just where it
  would otherwise be misread, either by `add` or by a player that carries accidentals to every
  octave. So in G, F4 F#4 F#4 is `=F^FF`, and F4 G4 A4 F#5 is `=FGA^f`.
- Each full bar ends with `|`, and a line has four bars. Notes are grouped in twos in 2/4 and 3/4,
  in fours in 4/4, and otherwise in threes.

## How it works
The tunes are kept only as an FM-index of their pitch intervals, with a catalogue of titles, metres
and opening pitches. An FM-index is a compressed form of a text that can be searched as it is, and
intervals are the same in every key.

- **Building.** Each suffix of the tunes' intervals gets a key that holds about a dozen of them, and
  a repeat shares the key of its first playing. The keys are sorted, and ties are compared only
  where their order shows. The column of the symbols before the suffixes is cut into blocks of 4,096
  rows, whose ranks are read straight from the saved bytes. The first note of every fourth bar is
  sampled.
- **Adding.** Every tune is recovered, the new ones go at the end, and the index is built again.
- **Opening.** Every byte of the file goes through its checksum first. `show`, `hum` and a search
  for enough notes then read just the blocks that they come to, and check those against that first
  pass. Anything else loads the whole file.
- **Searching.** Backward search tries each interval that occurs, and follows how far the tune is
  from the fragment at each note. So a wrong note costs one, though it disturbs two intervals. A
  piece of the fragment that's in no tune must have a wrong note, so that much of the allowance is
  kept back.
- **Printing.** Stepping back from a tune's end recovers its intervals, and its opening pitch turns
  those into notes.

On four cores, building takes 55 ms and 80 MB. A search for a dozen notes takes 1.5 ms and 3 MB with
one wrong, including opening the index, and 60 ms with six. A vague one takes longer, since every
match is located: three notes have over two million matches, and take 0.2 s. The most that an index
can hold is a million tunes, which take about 6 s and 3 GB to build. Three notes then take half a
minute. A long fragment with a large allowance uses the index too, but is slow even among 20,000
tunes: 190 notes take 2 s with 20 wrong, 13 s with 100, and 30 s with no limit.

Adding 5,000 tunes to 20,000 takes 0.3 s and 110 MB, or 7 s if each has the full 4,096 notes. Long
tunes that are nearly all alike are slow to sort: with 5,000 that each hold one note for 4,096
eighths, every `add` of a new tune takes 50 s. Adding the millionth tune takes 9 s and 3.4 GB.

Printing 20,000 tunes as ABC takes half a second, and a million take 6 s and 0.9 GB.

An index in version 1 of the format still gives the same answers, but it's converted on every run,
which takes about 15 ms and 30 MB. Adding a tune saves it in version 2, and so does building it
again with the same seed.

## What's proved and what's only tested
Each rule below is split into parts. A part that's *proved* has been shown by the compiler to hold
for every input. One that's *checked on every run* is tested by the program as it works, so that it
never goes on with a wrong answer. One that's *only tested* has been tried on examples and generated
inputs. To run the proofs and the tests, use `stet prove --thorough` and
`stet test --thorough --scripts`.

Three things are only tested for all of the rules:
- You get an answer. The proofs cover the runs that give one, so they don't rule out refusing a
  sound index, skipping a sound tune or a panic.
- Your arguments are read, and the answer is printed, as this page says.
- The tunes in a version 1 index are converted without change, whether to read them or to add to
  them.

### Tunes come back note for note
Proved:
- A melody's intervals and opening pitch give that melody back, and no interval can be taken for the
  end of a tune.
- `build` only saves an index that has passed the check below. Any tune that `export`, `show`,
  `find` or `hum` later recovers from that file is the one that was checked, with the same notes,
  title and metre.
- The catalogue has one entry for each tune in the index.

Checked on every run:
- `build` and `add` recover every tune from the new file's bytes, and save nothing unless they all
  agree with what was meant to be in it.

Only tested:
- Making the index isn't proved, apart from small pieces of the sort, which is why it's checked. The
  composer's tables, the suffix sort and writing both versions of the file format are compared with
  plain versions and examples.

### A search finds what a scan would
Proved, supposing that each single step through the index is right:
- The middle of the search, which chooses the passages that match, chooses every passage within the
  allowance just once, whatever shortcuts it takes. It chooses no other, and none that runs over the
  end of a tune.
- Each passage is given its count of wrong notes, which is the fewest that any key leaves.

Checked on every run:
- Each match lies inside one tune. A search fails if one doesn't.

Only tested:
- The single steps are compared with a plain sort, and the ranks that they ask a block for with
  plain counting.
- Working out each passage's tune, position and semitones of error, searching for one note, and
  joining the parts into a whole search are tested by comparing whole searches with a plain scan.
  That's done on generated tunes and fragments, and on the full collection, where every note is also
  located.
- A file gives the same matches whether it's read in place or loaded whole.

### The closest tunes come first
Proved, going by the wrong notes and semitones of error that the search gives each match:
- No tune is ranked twice, or above one that has a closer match. Each keeps all of its own matches
  and no others, and is ranked by the closest: the fewest wrong notes, and then the fewest
  semitones.
- A tune is only left out if all of the `--top` places are taken, by tunes with a match that's at
  least as close.
- A fragment is laid over a tune in a key that leaves the fewest notes wrong. A note is marked right
  exactly when it's the tune's own note in that key, and otherwise has its true error in semitones.
  The bars that are chosen hold the whole passage.

Only tested:
- Ties between tunes are broken as they should be, and the count of tunes is right.
- One tune's matches come closest first, and the right ones count as repeats.

### A damaged index is refused
Proved:
- Every command only accepts an index, in either version, that ends with the checksum (CRC-64) of
  all its other bytes. Damage to any one byte always breaks that.
- `show`, `hum` and most searches read pieces of the file again after that check. Their answer is
  only used if the file has kept its size and modification time. For them, this proof and the one
  that tunes come back suppose that the file doesn't change meanwhile. A change that keeps both its
  size and its time is left to the check below.

Checked on every run:
- Each piece that's read in place has the checksum that it had when the file was opened. If one
  doesn't, the file is loaded whole and checked afresh.

Only tested:
- When a whole file is loaded for its check, the bytes in memory are the file's own.
- A file is refused if it's cut short or added to.
- A file or a pipe that doesn't start as an index does is refused without reading the rest.
- A forged file may hold other music, but it never causes a crash or a hang.

### Your other files are kept
Proved:
- A command only changes a file that it's given by saving an index there. It only saves where it
  last saw no ordinary file, an empty one, or one that begins with `FOLKTUNE`. For `add`, one that
  begins that way also has to have the right checksum.
- `build` takes its last look once the index is made. Looking and saving are two steps, so what
  another program writes to that name during the save itself can still be lost.

Only tested:
- `build` does replace an index or an empty file, and gives it what a new name would get.
- `build`'s refusal comes at once and names the file. It follows links, and reads nothing from a
  pipe or a device.

### Adding keeps what you had
Proved, of the index that `add` asks to have saved:
- Every tune that was in the index is still there, with its number, title, metre and notes.
- Each tune that's passed on to be added is there, at the number that's given for it.
- If they were all there already, the index is the same, byte for byte, and none counts as new.
- Merging your tunes with the index's adds just those that weren't there, once each and in order.

Checked on every run:
- The new index gives all its tunes back, as `build`'s does. The first two proofs rest on that.

Only tested:
- Nothing else is put in before the index is made.
- `add` refuses what it should, stops at a million tunes, and doesn't write when nothing is new.

### A crash or another run doesn't spoil the index
Only tested, and with the three exceptions under [Commands](#commands):
- A crash or a failing disk during `build` or `add` leaves the old index or the new one.
- Two runs at once act as if one ran after the other, whether they build or add.

### Your ABC is read by the rules, or you're told
Proved:
- The reader gives a tune, or a reason for skipping it, for each `X:` line.
- It gives a line to report in each stretch that has stray music.
- The title that's made from a `T:` field has no character that printing would replace with U+FFFD.
- Writing out repeats brings in no new note, and keeps each different note at least once.
- Given how long each pitch sounds, each eighth has the one that's sounding as it starts.

Only tested, on examples and against slow models of generated tunes and files:
- The fields, pitches, lengths, rests and first bar are read by the rules, and quick notes get their
  warning. That's most of the reading.
- Everything that the reader finds is passed on to be added or reported.
- The right lines count as stray music, just the first in a stretch is reported, and the tune before
  it is skipped.
- A title keeps its other characters.
- Repeats play their notes the right number of times, and in the right order.

### Printed ABC has the tune's notes
Proved:
- The letters, octaves and accidentals that `--abc` chooses for a bar give just that bar's pitches,
  whether an accidental holds until the bar line in its own octave or in every octave.
- Every note outside the key gets a sign. One in the key only does if it would otherwise be misread
  in one of those two ways.

Only tested:
- The right key is chosen and named, it changes the right letters, and the tune is cut into bars and
  written out as this page says.
- `add` reads printed ABC back as the same tunes. That's tried on generated melodies and titles, and
  on the full collection.
- A tune's ABC is the same from `show` as from `export`.

src/main.stet has the command line, and leads to a module for each kind of command. Claims are in
the code that they're about, and tests are beside it. src/block_model.stet and src/index_model.stet
say what the saved bytes mean, `steps_follow` in src/walks.stet says what's supposed of a single
step, and src/proofs/ has the longer arguments.
