// What the intervals leave out: each tune's title, metre and opening pitch.
import cursor { Cursor }
import leb128
import ./damage { Damage }
import ./pitch { Pitch }
import ./tune { Metre, Title, max_title_size, max_tunes }

pub data Entry { title: Title, metre: Metre, opening: Pitch }

// Titles share most of their words, so this writes the count of distinct words, and each with its
// length. Then comes the count of entries, and for each, a byte for its metre, a byte for its
// opening, its count of words and their numbers. Counts, lengths and numbers are varints.
pub fn write(entries: [Entry], edit out: List<u8>) {
  var word_numbers = Map<Text, Int>(), rows = List<u8>()
  for entry in entries {
    words = entry.title.split(' ').list()
    rows.extend([u8(Int(entry.metre)), entry.opening])
    leb128.put(edit rows, u64(words.size))
    for word in words {
      next_number = word_numbers.size
      leb128.put(edit rows, u64(word_numbers.get_or_insert(word, next_number)))
    }
  }

  leb128.put(edit out, u64(word_numbers.size))
  for word, _ in word_numbers { cursor.put_length_prefixed(edit out, word) }
  leb128.put(edit out, u64(entries.size))
  out.append(rows)
}

pub fn read(edit input: Cursor) -> List<Entry> {
  var words = List<Str>()
  for _ in 0..input.varint_size() {
    words.push(input.length_prefixed().utf8() else fail Damage.inconsistent)
  }

  count = input.varint_size()
  if count > max_tunes { fail Damage.inconsistent }
  var entries = List<Entry>()
  for _ in 0..count { entries.push(read_entry(edit input, words)) }
  entries
}

fn read_entry(edit input: Cursor, words: [Str]) -> Entry {
  metre = Metre.all.get(input.u8()) else fail Damage.inconsistent
  opening = Pitch.of(input.u8()) else fail Damage.inconsistent
  var title = ""
  for at in 0..input.varint_size() {
    if at > 0 { title.push(' ') }
    title.add(words.get(input.varint_size()) else fail Damage.inconsistent)

    // Otherwise a small file could fill memory, by naming one long word again and again.
    if title.size > max_title_size { fail Damage.inconsistent }
  }

  Entry { title, metre, opening }
}
