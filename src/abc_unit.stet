// The length of a note that's written without one, which an L: field sets.
import ./flaw { Flaw }
import ./timing { Fraction }
import ./tune { Metre }

// Only a file's own L: can be `unusable`. A tune with such an L: of its own is skipped at once.
pub type Unit = by_metre | given(Fraction) | unusable

const eighth = Fraction(1, 1)
const sixteenth = Fraction(1, 2)

// Reads an L: field's value. That's a fraction of a whole note, which is eight eighths.
pub fn parse(value: [u8]) -> Unit fails Flaw {
  (over, under) = value.cut('/')
  (some(top), some(bottom)) = (timing.parse_positive(over), timing.parse_positive(under else "1"))
    else fail flaw.cannot_use("note length", value)

  :given(Fraction(top, bottom).times(Fraction(8, 1)))
}

// This is asked at each note or rest, so a file's L: only skips the tunes that need it.
pub fn Unit.length_in(self, metre: Metre) -> Fraction fails Flaw {
  match self {
    :by_metre => if metre is :polka { sixteenth } else { eighth }
    :given(length) => length
    :unusable => fail Flaw { reason: "can't use the L: at the top of the file" }
  }
}
