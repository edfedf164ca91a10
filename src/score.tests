import ./samples { notes }

// Each word is a sign, or a note in G major with perhaps an accidental before it.
fn signs(text: Str) -> List<Sign> { text.words().list().flat_map(word => signs_for(word)) }

fn signs_for(word: Str) -> List<Sign> {
  match word {
    "z" => [:rest(Fraction(1, 1))]
    "-" => [:tie]
    "|" => [:bar_line]
    "||" => [:bar_line, :double_bar]
    "|:" => [:bar_line, :repeat_start]
    ":|" => [:bar_line, :repeat_end]
    "[1" => [:first_ending]
    "[2" => [:second_ending]
    else => {
      accidental = "_=^".find(word[0]).map(at => at - 1)
      natural = Int(notes(word.trim_chars(accidentals))[0])
      [:note(Note { natural, in_key: Int(natural % 12 == 5), accidental, length: Fraction(1, 1) })]
    }
  }
}

const accidentals = ascii_set("_=^")

fn played(text: Str) -> Text {
  play(signs(text))
    .filter_map(event => if event is :note(note, _) { pitch.name(note, :sharps) } else { none })
    .join(" ")
    .replace("4", "")
}

test "a repeat goes back to its start, or else to a double bar or a repeat's end" {
  expect played("A |: B || C :| D") == "A B C B C D"
  expect played("A | B :| C") == "A B A B C"
  expect played("A || B || C :|") == "A B C C"
  expect played("|: A :| B :| C || D :|") == "A A B B C D D"
  expect played("|: A |: B :| |: C") == "A B B C"
}

test "a first ending is left out the second time" {
  expect played("|: A [1 B :| [2 C || D [1 E :| G") == "A B A C D E D G"
  expect played("|: A [1 B || C :| | [2 D") == "A B C A D"
  expect played("|: A [1 B :| [2 C :|") == "A B A C C"
}

test "endings that lead nowhere are refused" {
  expect played(each("A [1 B", "A [1 B || C :|", "A [1 B |: C :|", "A [1 B [1 C :|")) fails Flaw {
    reason: "a first ending doesn't lead to a repeat's end",
  }

  expect played(each("A [2 B", "A [1 B [2 C :|", "A [1 B :| C [2 D")) fails Flaw {
    reason: "a second ending doesn't follow a repeat's end",
  }
}

test "an accidental holds in its own octave until the bar line" {
  expect played("C ^C C c =F F f | C F") == "C C# C# C5 F F F#5 C F#"
  expect played("|: C ^C :| C") == "C C# C C# C"
}

test "a tie carries an accidental over the bar line, for just the tied note" {
  expect played("^C - | C - | C C") == "C# C# C# C"
  expect played("^C - | =C ^D - | d ^G - z | G ^A - | B A") == "C# C D# D5 G# G A# B A"
  expect played("|: ^C - | [1 C D :| [2 C") == "C# C# D C# C#"
}

test "a note has to be from C0 to B9" {
  expect played("C0 B9") == "C0 B9"
  expect played(each("_C0", "^B9")) fails Flaw { reason: "it has a note outside C0 to B9" }
}
