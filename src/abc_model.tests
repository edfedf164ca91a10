// Compares the reader with a slow model of the rules. A tune is drawn as parts and bars, so the
// model knows its order of playing without reading any signs, and it keeps a pitch for each 48th of
// an eighth.
import server/scenarios { run_command, write_file }
import ./machine { on_machine }
import ./pitch { Pitch }
import ./readings { only_reading }
import ./tune { Metre, Tune }

// With so few letters, accidentals and ties often meet the same one.
table Letter | written: Str | natural: Int | in_d: Int | in_b_flat: Int {
  low_b      | "B,"         | 47           | 0         | -1
  c          | "C"          | 48           | 1         | 0
  high_c     | "c"          | 60           | 1         | 0
  top_e      | "e'"         | 76           | 0         | -1
}

table Accidental | written: Str | semitones: Int {
  double_flat    | "__"         | -2
  flat           | "_"          | -1
  natural        | "="          | 0
  sharp          | "^"          | 1
  double_sharp   | "^^"         | 2
}

table Length | written: Str | quarters: Int {
  plain      | ""           | 4
  half       | "/"          | 2
  quarter    | "//"         | 1
  dotted     | "3/2"        | 6
  double     | "2"          | 8
}

table Noise | written: Str {
  nothing   | ""
  chord     | "\"Am\" "
  grace     | "\{^C}"
  ornament  | "~!trill!"
  new_line  | "\\ % :|\nw:la\n"
}

// It's a rest if it has no letter.
data Item { noise: Noise, accidental: Accidental?, letter: Letter?, length: Length, is_tied: Bool }

type Bar = one(Item) | two(Item, Item) | triplet(Item, Item, Item) | four(Item, Item, Item, Item)
type Form = once | twice | endings(Bar, Bar)
type Bars = List<Bar> where 1 <= it.size <= 3

data Part { is_in_d: Bool, is_in_quarters: Bool, has_start_sign: Bool, bars: Bars, form: Form }

type Parts = List<Part> where it.size <= 4

fn Bar.items(self) -> List<Item> {
  match self {
    :one(a) => [a]
    :two(a, b) => [a, b]
    :triplet(a, b, c) => [a, b, c]
    :four(a, b, c, d) => [a, b, c, d]
  }
}

fn Item.written(self) -> Text {
  letter = @letter else return "{@noise.written} z{@length.written}"
  tie = if @is_tied { "-" } else { "" }
  "{@noise.written} {@accidental?.written else ""}{letter.written}{@length.written}{tie}"
}

fn Bar.written(self) -> Text {
  "{if self is :triplet(..) { "(3" } else { "" }}{@items().map(item => item.written()).join("")}"
}

fn Part.written(self) -> Text {
  fields = "K:{if @is_in_d { "D" } else { "Gm" }}\nL:1/{if @is_in_quarters { 4 } else { 8 }}\n"
  end = match @form {
    :once => "||"
    :twice => ":|"
    :endings(first, second) => "|1{first.written()}:|[2{second.written()}|]"
  }

  start = if @has_start_sign and @form is not :once { "|:" } else { "" }
  "{fields}{start}{@bars.map(bar => bar.written()).join("|")}{end}\n"
}

fn Part.played(self) -> List<Bar> {
  match @form {
    :once => @bars
    :twice => @bars + @bars
    :endings(first, second) => @bars + [first] + @bars + [second]
  }
}

// How many 48ths of an eighth it lasts.
fn Item.moments(self, bar: Bar, part: Part) -> Int {
  per_quarter = if bar is :triplet(..) { 8 } else { 12 }
  @length.quarters * per_quarter * (1 + Int(part.is_in_quarters))
}

// Returns none if there are no notes.
fn model(parts: [Part], metre: Metre) -> List<Pitch>? {
  var moments = List<Int?>(), first_bar: Int? = none, tied: (Letter, Int)? = none
  for part in parts {
    for bar in part.played() {
      for at, item in bar.items() {
        sounding = item.letter.map(letter => {
          if tied is some((from, held)) and from == letter and item.accidental is none {
            return held
          }

          alike = bar.items()[..=at].filter(each => each.letter == letter)
          marked = alike.filter_map(each => each.accidental).last()?.semitones
          letter.natural + (marked else if part.is_in_d { letter.in_d } else { letter.in_b_flat })
        })

        tied = if item.is_tied and item.letter is some(letter) {
          (letter, try sounding)
        } else {
          none
        }

        moments.grow_by(item.moments(bar, part), sounding)
      }

      if first_bar is none { first_bar = moments.size }
    }
  }

  var heard = try moments.filter_map(moment => moment).first(), notes = List<Pitch>()
  filling = List<Int?>.filled(max(48 * metre.notes_per_bar - try first_bar, 0), none)
  for at, moment in filling + moments {
    heard = moment else heard
    if at % 48 == 0 { notes.push(Pitch(heard)) }
  }

  notes
}

fn abc_of(parts: [Part], metre: Metre) -> Text {
  "X:1\nT:Any\nM:{metre.signature}\nK:C\n" + parts.map(part => part.written()).join("")
}

test "any tune is read as the model plays it" (parts: Parts, metre: Metre) {
  reading = only_reading(abc_of(parts, metre))
  if model(parts, metre) is some(notes) {
    expect reading is :tune(tune, _) and tune == Tune { title: "Any", metre, notes }
  } else {
    expect reading is :skipped(flaw) and flaw.reason == "it has no notes"
  }
}

// How long each note is, as it's written, so with each repeat once.
fn Part.note_lengths(self) -> List<Int> {
  bars = if @form is :endings(first, second) { @bars + [first, second] } else { @bars }
  bars.flat_map(bar => {
    bar.items().filter(item => item.letter is not none).map(item => item.moments(bar, self))
  })
}

test "add warns of any tune just if a quarter of its notes are quick" (parts: Parts, metre: Metre)
    with scenarios {
  lengths = parts.flat_map(part => part.note_lengths())
  quick = lengths.count(length => length < 48)
  on_machine(() => {
    write_file("a.abc", abc_of(parts, metre))
    outcome = run_command("add t.fm a.abc")
    expect outcome.exit_code == if lengths.is_empty() { 1 } else { 0 }
    expect outcome.stderr
      == if lengths.is_empty() {
        "a.abc:1: it has no notes\n"
      } else if F64(quick) / F64(lengths.size) >= 0.25 {
        "a.abc:1: {quick} of {lengths.size} notes are quicker than an eighth, so some may be lost\n"
      } else {
        ""
      }
  })
}
