// The strings that an FM-index is built from.
import parallel

pub const separator: u8 = 0

// `size` counts the separator. The index samples the offsets that are multiples of `period`. It's
// smallest if the string often says the same thing at those offsets, and quickest to build if it
// often plays two periods and then repeats them.
pub data Shape { size: Length, period: Length }

pub type Length = u16 where it >= 1

pub data Place { string: u32, offset: u16 }

// This many symbols can be read at once from any position.
pub const padding = 32

// In `text`, each string ends with a separator.
pub type Strings {
  pub readonly shapes: List<Shape>,
  pub readonly starts: List<Int>,  // One for each string, and then where the last one ends.
  pub readonly text: List<u8>,
}

// `symbols_of` gives a string without its separator.
pub fn Strings.of(take shapes: List<Shape>, symbols_of: pure fn(Int) -> List<u8>) -> Strings {
  var starts: List<Int> = [0]
  for string, shape in shapes { starts.push(starts[string] + shape.size) }

  var text = List.filled(starts[shapes.size] + padding, separator)
  parallel.parts(edit text, starts, (string, edit symbols) => {
    symbols[..symbols.size - 1].copy_from(symbols_of(string))
  })

  Strings { shapes, starts, text }
}

// How many symbols there are, with the separators.
pub fn Strings.size(self) -> Size { @text.size - padding }

// The symbols that some strings use are numbered from 1 in order, and the separator is 0. Those
// numbers are *codes*. There are `size` of them, and symbol `shift + 1` is the lowest.
pub data Alphabet { shift: u8, size: Size } where 1 <= size and Int(shift) + size <= 256

pub fn Alphabet.of(text: [u8]) -> Alphabet {
  ranges = parallel.map(text.chunks(1 << 18).list(), part => range_of(part))
  highest = ranges.map(range => range.1).max() else 0
  shift = min(ranges.map(range => range.0).min() else 0, highest)
  Alphabet { shift, size: highest - shift + 1 }
}

// Returns one less than the lowest symbol, and the highest. The separator wraps round to be last.
simd fn range_of(text: [u8]) -> (u8, u8) {
  var below = u8.max_value(), highest = separator
  for symbol in text {
    (below, highest) = (min(below, symbol -% 1), max(highest, symbol))
  }

  (below, highest)
}

pub inline fn Alphabet.code(self, symbol: u8) -> u8? {
  if symbol == separator { return 0 }
  if symbol > @shift and symbol - @shift < @size { symbol - @shift } else { none }
}

pub inline fn Alphabet.symbol(self, code: u8) -> u8 {
  require code < @size

  if code == 0 { separator } else { code + @shift }
}

test "an alphabet runs from the lowest symbol to the highest" {
  expect Alphabet.of([7, 0, 5, 9, 0]) == Alphabet { shift: 4, size: 6 }
  expect Alphabet.of([1, 255]) == Alphabet { shift: 0, size: 256 }
  expect Alphabet.of([0]) == Alphabet { shift: 0, size: 1 } and Alphabet.of([]).size == 1
}

test "each symbol of a text has a code that gives it back" (text: List<u8>) {
  alphabet = Alphabet.of(text)
  for symbol in text {
    expect alphabet.code(symbol).map(code => alphabet.symbol(code)) == symbol
  }
}
