import ./samples { notes }

// Reads words such as "G:3/2", "z:1" and "|", whose lengths are in eighths.
fn events(text: Str) -> List<Event> {
  text.words().map(word => {
    (name, some(length)) = word.cut(':') else return Event.bar_line
    (over, under) = length.cut('/')
    eighths = Fraction(number(over), number(under else "1"))
    if name == "z" { Event.rest(eighths) } else { Event.note(notes(name)[0], eighths) }
  })
}

fn number(digits: Str) -> Int { digits.to_int() else panic("not a number") }
fn polka(text: Str) -> Melody { melody(events(text), :polka) }

test "each eighth takes the pitch that's sounding as it starts" {
  expect polka("G:2") == notes("G G")
  expect polka("A:2/3 B:2/3 c:2/3 d:1") == notes("A B d")
  expect polka("A:1/2 B:1/2 c:3/2 d:1/2 e:1/4") == notes("A c c e")
  expect polka("A:1/3 B:1/3 c:1/3 ".repeat(max_notes)) == notes("A ".repeat(max_notes))
}

test "a rest holds the note before it, or else the first note" {
  expect polka("z:2 A:1/2 B:1/2 z:2") == notes("A A A B B")
  expect polka("z:1/2 A:1/2 B:1") == notes("A B")
  expect polka("z:4 |") fails Flaw { reason: "it has no notes" }
  expect polka("") fails Flaw { reason: "it has no notes" }
}

test "only a first bar that a bar line cuts short is filled out" {
  expect polka("| | A:1 B:1 | c:1 | d:1") == notes("A A A B c d")
  expect polka("A:1/2 | B:1 c:1") == notes("A A A A B c")
  expect polka("A:1/2 B:1 | c:1") == notes("A A A B c")
  expect polka("z:1 | A:1") == notes("A A A A A")
  expect polka("A:4 | B:1 |") == notes("A A A A B") and polka("A:5 | B:1") == notes("A A A A A B")
  expect polka("| A:1 B:1") == notes("A B")
}

test "a tune may have 4,096 eighths, with what fills its first bar" {
  expect polka("A:4096").size == max_notes and polka("A:1 | B:4092").size == max_notes
  too_many = each("A:4097", "A:4096 z:1/64", "A:1 | B:4093", "A:1/3 B:{Int.max_value()}")
  expect polka(too_many) fails Flaw { reason: "it's longer than 4,096 eighth notes" }
}

test "lengths are added exactly, or not at all" {
  expect polka("A:{most_ticks - 1}/{most_ticks} B:1/{most_ticks} c:4095").size == max_notes
  expect polka(each("A:1/{most_ticks} B:1/3", "A:1/3 B:1/{Int.max_value()}")) fails Flaw {
    reason: "its lengths are divided too finely to add up",
  }
}
