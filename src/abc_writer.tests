import ./abc { Collection, Entry }
import ./samples { notes }
import ./tune { Melody, Metre, max_notes }

fn music_of(metre: Metre, key: Str, names: Str) -> Text {
  signature = key_signature.parse(key) else panic("it's a key")
  music(Tune { title: "t", metre, notes: notes(names) }, signature)
}

fn expect_to_read_back(tune: Tune) {
  expect abc.read(write(0, tune))
    == Collection { stray_at_top: none, entries: [Entry { line: 1, reading: :tune(tune, none) }] }
}

test "a tune has its number, title, metre, unit and key" {
  expect write(20_000, Tune { title: "Sí Bheag", metre: :waltz, notes: notes("G Bb eb") })
    == "X:20001\nT:Sí Bheag\nM:3/4\nL:1/8\nK:Bb\nGB e\n"
}

test "notes are grouped by the metre, and only a full bar has a bar line" {
  (metre, expected) = each(
    (Metre.polka, "CD EF|GA Bc|de fg|a\n"),
    (Metre.waltz, "CD EF GA|Bc de fg|a\n"),
    (Metre.reel, "CDEF GABc|defg a\n"),
    (Metre.jig, "CDE FGA|Bcd efg|a\n"),
    (Metre.slip_jig, "CDE FGA Bcd|efg a\n"),
    (Metre.slide, "CDE FGA Bcd efg|a\n"),
  )

  expect music_of(metre, "C", "C D E F G A B c d e f g a") == expected
}

test "a line has four bars, and ends with a newline and no space" {
  line = "AA AA|AA AA|AA AA|AA AA|\n"
  expect music_of(:polka, "C", "A ".repeat(16)) == line
  expect music_of(:polka, "C", "A ".repeat(34)) == line + line + "AA\n"
}

test "each octave beyond the fourth and fifth has a mark" {
  expect music_of(:jig, "C", "C0 B3 C4 B4 C5 B5 C6 B9") == "C,,,,B,C Bcb|c'b''''\n"
}

test "a note outside the key has its sign every time" {
  expect music_of(:reel, "G", "F# C# C# F F A#") == "F^C^C=F =F^A\n"
  expect music_of(:reel, "F", "Bb C# C# B B F#") == "B_D_D=B =B_G\n"
}

test "a note in the key has a sign just if an earlier one in its bar could change it" {
  expect music_of(:reel, "G", "F F# F# F F#") == "=F^FF=F ^F\n"
  expect music_of(:reel, "Bb", "Gb A G G E Eb") == "_GA=GG =E_E\n"
  expect music_of(:polka, "G", "F f# G F  F#") == "=F^f G=F|F\n"
  expect music_of(:reel, "G", "F f# F# f# F#") == "=F^f^Ff F\n"
  expect music_of(:reel, "G", "F F# f# f F# F#3") == "=F^Ff=f ^FF,\n"
}

test "a percent sign in a title doesn't start a comment" {
  expect title_field(Tune { title: "100% Irish", metre: :jig, notes: notes("A") }) == `100\% Irish`
  title = each("100% Irish", "%", `a\%b`, `%%\`, `Caf\'e`)
  expect_to_read_back(Tune { title, metre: :jig, notes: notes("A") })
}

// What reading or printing a title treats specially, and anything else.
type TitlePiece = tab | space | wide_space | direction_mark | backslash | percent | other(Char)

test "any tune that's read has the same title when its ABC is read back" (
  pieces: List<TitlePiece>,
) {
  field = pieces.map(piece => match piece {
    :tab => "\t"
    :space => " "
    :wide_space => "\u{3000}"
    :direction_mark => "\u{200f}"
    :backslash => `\`
    :percent => `\%`
    :other(char) => "{char}"
  })

  if abc.read("X:1\nM:C\nK:C\nA\nT:{field.join("")}").entries[0].reading is :tune(tune, _) {
    expect_to_read_back(tune)
  }
}

test "a title can't add a line, or send a terminal a command" {
  expect title_field(Tune { title: "a\nK:D\u{1b}[2J", metre: :jig, notes: notes("A") })
    == "a\u{fffd}K:D\u{fffd}[2J"
}

test "any melody reads back from its ABC" (metre: Metre, melody: Melody) {
  expect_to_read_back(Tune { title: "t", metre, notes: melody })

  // With so few pitches, accidentals often meet the same letter.
  expect_to_read_back(Tune { title: "t", metre, notes: melody.map(note => Pitch(57 + note % 6)) })
}

test "every pitch has the letter that show gives it, and reads back beside its neighbors" {
  tonic = each(0..12)
  scale = List.filled_by(max_notes - 600, at => Pitch(48 + tonic + [0, 2, 4, 5, 7, 9, 11][at % 7]))
  around =
    List.filled_by(pitch.highest, low => [0, 1, 1, 0, 0].map(step => Pitch(low + step))).flatten()
  tune = Tune { title: "t", metre: :slide, notes: around + scale }
  expect_to_read_back(tune)

  spelling = key_signature.best_fit(tune.notes).spelling()
  letters = write(0, tune).lines()[5..].join("").upper_ascii().bytes.filter(c => c.is_letter())
  expect letters == tune.notes.map(note => pitch.name(note, spelling)[0])
}
