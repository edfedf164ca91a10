// Reads lines of music in ABC notation, as the signs of a score.
import ./abc_unit { Unit }
import ./flaw { Flaw }
import ./key_signature { Signature }
import ./pitch
import ./score { Note, Sign }
import ./timing { Fraction, Positive }
import ./tune { Metre }

// A tune's music so far. A triplet may go on from one line to the next.
pub type Staff { signs: List<Sign> = [], left_in_triplet: Size = 0 }

pub fn Staff.new() -> Staff { Staff {} }

pub fn Staff.add_line(edit self, text: [u8], key: Signature, metre: Metre, unit: Unit) {
  var line = Line { rest: text, key, metre, unit }
  while line.rest.size > 0 and line.rest[0] != '%' {
    start = text.size - line.rest.size
    @add_next(edit line) catch Unknown(_) { fail unreadable(text[start..]) }
  }
}

pub fn Staff.finish(take self) -> List<Sign> {
  if @left_in_triplet > 0 { fail Flaw { reason: "it ends inside a triplet" } }
  take @signs
}

// The line goes on with something that these rules don't read.
data Unknown {}

// Quotes enough of it to find.
fn unreadable(text: [u8]) -> Flaw {
  word = text[..text.find_or_end(' ')].first_items(12).trim_partial_char()
  Flaw { reason: "can't read \"{word.utf8_lossy()}\"" }
}

type Line { rest: [u8], key: Signature, metre: Metre, unit: Unit }

// Spaces, line continuations, slurs, lilts and ornaments.
const ignored = ascii_set(" \t\\()<>~.HJLMOPRSTuv")

fn Staff.add_next(edit self, edit line: Line) {
  match line.rest {
    ['(', '0'..='9', ..] => {
      // (3:2:4 and the like aren't plain triplets.
      if not line.eat("(3") or line.eat(":") or @left_in_triplet > 0 { fail Unknown {} }
      @left_in_triplet = 3
    }
    ['"' | '{' | '!' | '+', ..] => line.pass_aside()
    ['|' | ':', ..] | ['[', '|', ..] => @signs.append(line.bar_line())
    else => if line.eat("[") {
      @signs.push(line.ending())
    } else if line.eat("-") {
      @signs.push(:tie)
    } else if line.eat("z") {
      @signs.push(:rest(@in_time(line.length())))
    } else if ignored.has(line.rest[0]) {
      line.rest = line.rest[1..]
    } else {
      note = line.note()
      @signs.push(:note(Note { ..note, length: @in_time(note.length) }))
    }
  }
}

// A triplet's three notes or rests take the time of two.
fn Staff.in_time(edit self, written: Fraction) -> Fraction {
  if @left_in_triplet == 0 { return written }
  @left_in_triplet -= 1
  written.times(Fraction(2, 3))
}

const not_in_grace_notes = ascii_set("|\{%")
const not_in_names = ascii_set(" \t|:[]%")

// Passes over a chord's name, grace notes or a named ornament. If its closing sign was forgotten,
// a later one mustn't be taken for it, or the bars between them would be lost.
fn Line.pass_aside(edit self) {
  opening = @rest[0]
  (inside, some(after)) = @rest[1..].cut(if opening == '{' { '}' } else { opening })
    else fail Unknown {}

  is_aside = match opening {
    '"' => true
    '{' => inside.find_in(not_in_grace_notes) is none
    '!' => inside.find_in(not_in_names) is none

    // Older files write chords this way, but those have no letter after g.
    else => inside.find_in(not_in_names) is none and inside.any(letter => letter is 'h'..='z')
  }

  if not is_aside { fail Unknown {} }
  @rest = after
}

// Reads a bar line, with any repeat signs and the number of an ending.
fn Line.bar_line(edit self) -> List<Sign> {
  var signs: List<Sign> = [:bar_line]
  if @eat("::") {
    if @eat("|") { fail Unknown {} }
    signs.append([:repeat_end, :repeat_start])
  } else {
    if @eat(":") { signs.push(:repeat_end) }
    if not @eat("[|") {
      if not @eat("|") { fail Unknown {} }
      is_double = @eat_all("|").size > 0
      if @eat("]") or is_double { signs.push(:double_bar) }
    }

    if @eat(":") { signs.push(:repeat_start) }
  }

  // Like the ::| above, a second colon would ask for more than two playings.
  if @eat(":") { fail Unknown {} }
  if @rest is ['0'..='9', ..] { signs.push(@ending()) }
  signs
}

const digits = ascii_set("0123456789")

fn Line.ending(edit self) -> Sign {
  match @eat_all(digits) {
    ['1'] => :first_ending
    ['2'] => :second_ending
    else => fail Unknown {}
  }
}

const octave_marks = ascii_set(",'")

fn Line.note(edit self) -> Note {
  accidental = @accidental()
  unmarked = pitch.parse(@rest.first_items(1)) else fail Unknown {}
  in_key = @key.change_to(@rest[0])
  @rest = @rest[1..]
  octaves = @eat_all(octave_marks).sum(mark => if mark == ',' { -1 } else { 1 })
  Note { natural: unmarked + 12 * octaves, in_key, accidental, length: @length() }
}

fn Line.accidental(edit self) -> Int? {
  for (sign, semitones) in [("^^", 2), ("^", 1), ("__", -2), ("_", -1), ("=", 0)] {
    if @eat(sign) { return semitones }
  }

  none
}

// Reads a length such as 2, 3/2 or /4. A slash with no number after it halves the length.
fn Line.length(edit self) -> Fraction {
  var length = @unit.length_in(@metre)
  if @number() is some(units) { length = Fraction(units, 1).times(length) }
  while @eat("/") { length = length.times(Fraction(1, @number() else 2)) }
  length
}

fn Line.number(edit self) -> Positive? {
  written = @eat_all(digits)
  if written.is_empty() { return none }
  timing.parse_positive(written) else fail Unknown {}
}

fn Line.eat(edit self, prefix: [u8]) -> Bool {
  @rest = @rest.strip_prefix(prefix) else return false
  true
}

fn Line.eat_all(edit self, set: AsciiSet) -> [u8] {
  eaten = @rest[..@rest.skip(0, set)]
  @rest = @rest[eaten.size..]
  eaten
}
