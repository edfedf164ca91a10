// Writes version 1 of the format, plainly, so that tests have older files to open.
import crc
import cursor
import leb128
import cursor/low_bits
import ./catalogue { Entry }
import ./intervals
import ./strings { Length, Shape, Strings }
import ./suffixes { Sorted }
import ./tune { Tune }
import ./tunebook { Contents }

pub fn file(tunes: [Tune]) -> List<u8> {
  var out = concat(["FOLKTUNE", [1], written(contents_of(tunes))])
  out.put_le64(crc.crc64(0, out))
  out
}

pub fn contents_of(tunes: [Tune]) -> Contents {
  shapes = tunes.map(tune => Shape { size: Length(tune.notes.size), period: 32 })
  sorted = suffixes.sort(Strings.of(shapes, number => intervals.of(tunes[number].notes)))
  Contents {
    entries: tunes.map(tune => Entry {
      title: tune.title,
      metre: tune.metre,
      opening: tune.notes[0],
    }),
    shapes,
    sorted: Sorted { ..sorted, samples: [sorted.samples.flatten()] },
  }
}

pub fn written(contents: Contents) -> List<u8> {
  var out = written_entries(contents.entries), rows = low_bits.Writer.new()
  for shape in contents.shapes { leb128.put(edit out, shape.size) }

  sorted = contents.sorted
  for sample in sorted.samples.flatten()
      .sorted_by(sample => (sample.place.string, sample.place.offset)) {
    rows.put(sample.row, u64(sorted.column.size).bit_width())
  }

  concat([
    out,
    rows.finish(),
    written_column(sorted.column.map(code => sorted.alphabet.symbol(code))),
  ])
}

fn written_entries(entries: [Entry]) -> List<u8> {
  var word_numbers = Map<Text, Int>(), rows = List<u8>(), out = List<u8>()
  for entry in entries {
    words = entry.title.split(' ').list()
    rows.extend([u8(Int(entry.metre)), entry.opening])
    leb128.put(edit rows, u64(words.size))
    for word in words {
      next_number = word_numbers.size
      leb128.put(edit rows, u64(word_numbers.get_or_insert(word, next_number)))
    }
  }

  leb128.put(edit out, u64(word_numbers.size))
  for word, _ in word_numbers { cursor.put_length_prefixed(edit out, word) }
  leb128.put(edit out, u64(entries.size))
  out + rows
}

pub fn written_column(symbols: [u8]) -> List<u8> {
  symbols.chunks(1 << 14).list().flat_map(block => written_node(huffman_tree(block), block))
}

type Node = leaf(u8) | branch(Node, Node)

fn huffman_tree(symbols: [u8]) -> Node {
  var counts = [0; 256], forest = List<(Int, Node)>()
  for symbol in symbols { counts[symbol] += 1 }
  for symbol, count in counts {
    if count > 0 { forest.push((count, :leaf(u8(symbol)))) }
  }

  loop {
    forest.sort_by(((count, _)) => -count)
    (count, rarest) = forest.pop() else panic("a block isn't empty")
    (next_count, next) = forest.pop() else return rarest
    forest.push((count + next_count, :branch(rarest, next)))
  }
}

fn Node.symbols(self) -> List<u8> {
  match self {
    :leaf(symbol) => [symbol]
    :branch(left, right) => left.symbols() + right.symbols()
  }
}

fn written_node(node: Node, symbols: [u8]) -> List<u8> {
  match node {
    :leaf(symbol) => [0, symbol]
    :branch(left, right) => {
      on_right = right.symbols()
      var sides = low_bits.Writer.append_to([1])
      for symbol in symbols { sides.put(Int(on_right.has(symbol)), 1) }
      sides.finish()
        + written_node(left, symbols.filter(symbol => not on_right.has(symbol)))
        + written_node(right, symbols.filter(symbol => on_right.has(symbol)))
    }
  }
}
