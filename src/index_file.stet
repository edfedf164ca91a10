// The saved index:
//
//   8 bytes   "FOLKTUNE"
//   1 byte    the format's version
//   8 bytes   the directory's size
//   …         the tunebook's directory, and its body
//   8 bytes   the CRC-64 of all that
//
// Numbers have their lowest byte first.
import crc
import io
import ./damage { Damage }
import ./disk { Disk }
import ./first_format
import ./source { Memory }
import ./tunebook { Contents, Tunebook }

const magic = "FOLKTUNE"
const version: u8 = 2
const first_version: u8 = 1
const header_size = magic.size + 1
const directory_at = header_size + 8
const checksum_size = 8

pub fn encode(contents: Contents) -> List<u8> {
  (directory, body) = contents.write()
  var out = List<u8>()
  out.reserve_exact(directory_at + directory.size + body.sum(piece => piece.size) + checksum_size)
  out.extend(concat([magic, [version], u64(directory.size).le_bytes(), directory]))
  for piece in body { out.extend(piece) }
  out.put_le64(crc.crc64(0, out))
  out
}

spec fn is_sealed(file: [u8]) -> Bool {
  file.size >= 8 and file.load_le64(file.size - 8) == crc.crc64(0, file[..file.size - 8])
}

pub fn is_first_version(file: [u8]) -> Bool { file.get(magic.size) == first_version }

// Returns a file of the first version in this one.
pub fn upgrade(file: [u8]) -> List<u8> fails Damage {
  require is_first_version(file)

  // A damaged file is never given a new checksum.
  claim if succeeds { is_sealed(file) }

  encode(first_format.read(unseal(file)))
}

pub fn decode(file: [u8]) -> Tunebook<Memory> fails Damage {
  // Only a file that ends with the checksum of all its other bytes is accepted.
  claim if succeeds { is_sealed(file) }

  end = header_size + unseal(file).size
  body_at = find_body(file, end)
  tunebook.open(Memory { bytes: file }, file[directory_at..body_at], body_at, end)
}

// The checksum is worked out over pieces of this size, which stay in the cache.
const piece_size = 1 << 15

// Opens a file of this version without keeping it in memory. Every byte is still checked first.
pub fn open(file: read io.File) -> Tunebook<Disk> {
  size = file.size()
  end = size - checksum_size
  if end < directory_at { fail Damage.not_an_index }
  header = read_piece(file, 0, directory_at)
  if not header.starts_with(magic) { fail Damage.not_an_index }
  body_at = find_body(header, end)

  var piece = List.filled(piece_size, u8(0)), sum = u64(0)
  for at in 0..end by piece_size {
    edit part = piece.first_items(end - at)
    if file.read_at(at, edit part) < part.size { fail file.error(:changed) }
    sum = crc.crc64(sum, part)
  }

  if read_piece(file, end, checksum_size).load_le64(0) != sum { fail Damage.bad_checksum }

  piece.grow_to(body_at - directory_at, 0)
  edit directory = piece[..body_at - directory_at]
  if file.read_at(directory_at, edit directory) < directory.size { fail file.error(:changed) }
  tunebook.open(Disk.of(file, size), directory, body_at, end)
}

fn read_piece(file: io.File, at: Size, size: Size) -> List<u8> {
  file.read_exact(at, size) else fail file.error(:changed)
}

// Returns what's between the header and the checksum.
fn unseal(file: [u8]) -> [u8] fails Damage {
  claim never panics

  if not file.starts_with(magic) { fail :not_an_index }
  end = file.size - checksum_size
  if end < header_size or file.load_le64(end) != crc.crc64(0, file[..end]) { fail :bad_checksum }
  file[header_size..end]
}

// `start` is the start of a file, whose checksum is at `end`.
fn find_body(start: [u8], end: Size) -> Size fails Damage {
  if start[magic.size] != version { fail :other_version }
  if end < directory_at or start.load_le64(header_size) > u64(end - directory_at) {
    fail :inconsistent
  }

  directory_at + Int(start.load_le64(header_size))
}
