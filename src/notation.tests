import ./pitch { Pitch }
import ./samples { notes }

// Reads a polka in D, whose unit is an eighth.
fn read(music: Str) -> List<Pitch> {
  var staff = Staff.new()
  for line in music.lines() {
    staff.add_line(line, Signature { sharps: 2 }, :polka, :given(Fraction(1, 1)))
  }

  timing.melody(score.play(staff.finish()), :polka)
}

fn expect_notes(music: Str, names: Str) { expect read(music) == notes(names) }

test "a note has a letter, octave marks, and an accidental or else its key's" {
  expect_notes("C D c d B, B,, c' c'' e,'", "C#4 D4 C#5 D5 B3 B2 C#6 C#7 E5")
  expect_notes("^G ^^A _B __E =F F f =c, C", "G#4 B4 Bb4 D4 F4 F4 F#5 C4 C4")
  expect_notes("^G4-|GG", "G# G# G# G# G# G")
}

test "lengths multiply the unit, and a triplet has three notes or rests in the time of two" {
  expect_notes("G2 A/B/ d3/2e/ A//B//d/ G3/A/ D/4E3/4 z2", "G G A d d A G G D E E")
  expect_notes("(3ABd e (3A2B2d2 (3A\nzB e", "A B e A A B d A A e")
  expect read("(3AB") fails Flaw { reason: "it ends inside a triplet" }
}

test "every way of writing a bar line or an ending is read" {
  expect_notes(
    each("|:A4:|:B:|", "A4::B:|]", "[|:A4:||:B:||", "|:|A4:|\n|:B::"),
    "A A A A A A A A B B",
  )
  expect_notes(each("D4||A:|", "D4|]A:|", "D4||:A:|"), "D D D D A A")
  expect_notes(each("D4|A:|", "D4| |A:|", "D4[|A:|"), "D D D D A D D D D A")
  expect_notes(each("D4|1A:|2B", "D4|[1 A:|[2 B", "D4| [1A:|\n[2B"), "D D D D A D D D D B")
}

test "what doesn't change the notes is ignored" {
  expect_notes(`"D"~A.B (de) {g}A{/^g}G !trill!d+fermata+e A>BA<<B \`, "A B d e A G d e A B A B")
  expect_notes("TuAvB\t\"50% [é]|\"d % e [CEG]", "A B d")
}

test "anything else is refused, and quoted" {
  word = each(
    "[CEG]",
    "+CEG+",
    "[K:G]",
    "(2AB",
    "(4ABde",
    "(3::2AB",
    "(3A(3Bde",
    "x2",
    "Z4",
    "&",
    "H#",
    "A0",
    "A/0",
    "^^^A",
    "^z",
    "2",
    ",",
    ":",
    "|::",
    "::|",
    ":::",
    "|3",
    "[12",
    "[|]",
    "\"D",
    "\{g",
    "\{g|A\{g}",
    "!A|B!",
    "é",
  )

  expect read("A {word} B") fails Flaw { .. }
  expect read("A [DA]2 FA") fails Flaw { reason: "can't read \"[DA]2\"" }
}

test "no line crashes the reader" (picks: List<u8>) {
  signs = "AcZz^_=,'0123/-|:[](\"\{}!+% "
  _ = read(picks.map(pick => signs[pick % signs.size..][..1]).join("")) catch Flaw(_) { [] }
}
