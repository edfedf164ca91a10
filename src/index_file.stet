// The saved index:
//
//   8 bytes   "FOLKTUNE"
//   1 byte    the format's version
//   …         the catalogue (catalogue.write)
//   …         the FM-index (Index.write)
//   8 bytes   the CRC-64 of all that, lowest byte first
import crc
import cursor
import ./damage { Damage }
import ./tunebook { Tunebook }

const magic = "FOLKTUNE"
const version: u8 = 1
const header_size = magic.size + 1
const checksum_size = 8

pub fn encode(book: Tunebook) -> List<u8> {
  var out = concat([magic, [version]])
  book.write(edit out)
  out.put_le64(crc.crc64(0, out))
  out
}

pub fn decode(file: [u8]) -> Tunebook fails Damage {
  // Only a file that ends with the checksum of all its other bytes is accepted.
  claim if succeeds {
    file.size >= 8 and file.load_le64(file.size - 8) == crc.crc64(0, file[..file.size - 8])
  }

  var input = cursor.new(unseal(file))
  book = Tunebook.read(edit input) catch cursor.Error(_) { fail Damage.inconsistent }
  if not input.is_at_end() { fail Damage.inconsistent }
  book
}

// Returns what's between the header and the checksum.
fn unseal(file: [u8]) -> [u8] fails Damage {
  claim never panics

  if not file.starts_with(magic) { fail :not_an_index }
  end = file.size - checksum_size
  if end < header_size or file.load_le64(end) != crc.crc64(0, file[..end]) { fail :bad_checksum }
  if file[magic.size] != version { fail :other_version }
  file[header_size..end]
}
