// The saved index:
//
//   8 bytes   "FOLKTUNE"
//   1 byte    the format's version
//   8 bytes   the directory's size
//   …         the tunebook's directory, and its body
//   8 bytes   the CRC-64 of all that
//
// Numbers have their lowest byte first.
import cores
import crc
import io
import ./damage { Damage }
import ./disk { Disk, Loaded }
import ./first_format
import ./source { Buffer, Memory, Source }
import ./tunebook { Contents, Tunebook }

pub const magic = "FOLKTUNE"
const version: u8 = 2
const first_version: u8 = 1
const header_size = magic.size + 1
const directory_at = header_size + 8
const checksum_size = 8

pub fn encode(contents: Contents) -> List<u8> {
  (directory, body) = contents.write()
  var out = List<u8>()
  out.reserve_exact(directory_at + directory.size + body.sum(piece => piece.size) + checksum_size)
  out.extend(concat([magic, [version], u64(directory.size).le_bytes(), directory]))
  for piece in body { out.extend(piece) }
  out.put_le64(crc.crc64(0, out))
  out
}

pub spec fn is_sealed(file: [u8]) -> Bool {
  file.size >= 8 and file.load_le64(file.size - 8) == crc.crc64_of(0, file[..file.size - 8])
}

// Damage to any one byte, even of the checksum, breaks the seal.
pub proof fn damage_shows(file: [u8], at: Int, byte: u8) {
  require is_sealed(file), 0 <= at < file.size, byte != file[at]

  claim not is_sealed(file.with_item_at(at, byte))

  end = file.size - 8
  if at < end { crc.crc64_shows_change(0, file[..end], at, byte) }
}

// The book was opened with this file's directory.
pub spec fn is_book_of<S: Source>(book: Tunebook<S>, file: Memory) -> Bool {
  end = file.bytes.size - checksum_size
  if end < directory_at { return false }
  body_at = directory_at + file.bytes.load_le64(header_size)
  body_at <= end and book.has_directory(file.bytes[directory_at..body_at], body_at, end)
}

pub fn begins_as_index(path: Path) -> Bool {
  io.open(path).read_exact(0, magic.size) == magic.bytes
}

// Reads a whole file into memory, unless its start shows that it isn't an index.
pub fn load(file: io.File) -> Loaded {
  loaded = disk.load(file, magic) else fail Damage.not_an_index

  // Huge pages speed up the upgrade that's to come, but would only slow down a search.
  if is_first_version(loaded.contents()) { cores.use_huge_pages() }
  loaded
}

// A file as `decode` needs it. Only one in the first version has to be copied for that.
pub type Current = as_saved([u8]) | upgraded(List<u8>)

pub fn Current.of(file: [u8]) -> Current fails Damage {
  claim if succeeds {
    if is_first_version(file) {
      upgrade(file) returns upgraded and result.bytes() == upgraded
    } else {
      result.bytes() == file
    }
  }

  if is_first_version(file) { :upgraded(upgrade(file)) } else { :as_saved(file) }
}

pub fn Current.bytes(self) -> [u8] {
  match self {
    :as_saved(file) => file
    :upgraded(file) => file
  }
}

pub fn is_first_version(file: [u8]) -> Bool { file.get(magic.size) == first_version }

// Returns a file of the first version in this one.
pub fn upgrade(file: [u8]) -> List<u8> fails Damage {
  require is_first_version(file)

  // A damaged file is never given a new checksum.
  claim if succeeds { is_sealed(file) }

  encode(first_format.read(unseal(file)))
}

pub fn decode(file: [u8]) -> Tunebook<Memory> fails Damage {
  // Only a file that ends with the checksum of all its other bytes is accepted.
  claim if succeeds { is_sealed(file) }
  claim if succeeds {
    result.source.bytes == file and is_book_of(result, result.source)
  }

  end = header_size + unseal(file).size
  body_at = find_body(file, end)
  tunebook.open(Memory { bytes: file }, file[directory_at..body_at], body_at, end)
}

// Opens a file of this version without keeping it in memory. Every byte is still checked first.
pub fn open(file: read io.File) -> Tunebook<Disk> {
  // Unless the file changes while it's read, it's only accepted with the right checksum.
  claim every contents: List<u8> {
    if succeeds and io.holds(file.name, contents) { is_sealed(contents) }
  }

  claim every contents: Memory {
    if succeeds and io.holds(file.name, contents.bytes) {
      source.holds(result.source, contents) and is_book_of(result, contents)
    }
  }

  claim never uses files except [files.read]

  size = file.size()
  end = size - checksum_size
  if end < directory_at { fail Damage.not_an_index }
  header = read_piece(file, 0, directory_at)
  if not header.starts_with(magic) { fail Damage.not_an_index }
  body_at = find_body(header, end)

  checked = Disk.of(file, end)
  seal = read_piece(file, end, checksum_size).load_le64(0)
  if seal != checked.checksum() { fail Damage.bad_checksum }

  // The header was read before the check, so it may not be the one that passed.
  var buffer = Buffer {}
  checked.fetch(0, body_at, edit buffer)
  start = checked.piece(0, body_at, buffer)
  if not start.starts_with(header) { fail file.error(:changed) }
  tunebook.open(checked, start[directory_at..], body_at, end)
}

fn read_piece(file: io.File, at: Size, size: Size) -> List<u8> {
  file.read_exact(at, size) else fail file.error(:changed)
}

// Returns what's between the header and the checksum.
fn unseal(file: [u8]) -> [u8] fails Damage {
  claim never panics

  // A sound file is never called damaged.
  claim succeeds == (file.starts_with(magic) and file.size >= 17 and is_sealed(file))

  if not file.starts_with(magic) { fail :not_an_index }
  end = file.size - checksum_size
  if end < header_size or file.load_le64(end) != crc.crc64(0, file[..end]) { fail :bad_checksum }
  file[header_size..end]
}

// `start` is the start of a file, whose checksum is at `end`.
fn find_body(start: [u8], end: Size) -> Size fails Damage {
  if start[magic.size] != version { fail :other_version }
  if end < directory_at or start.load_le64(header_size) > u64(end - directory_at) {
    fail :inconsistent
  }

  directory_at + Int(start.load_le64(header_size))
}
