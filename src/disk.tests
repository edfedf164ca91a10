import random
import system { FakeDisk }

with Fs, system.Disk, FileInfo, FileControl = FakeDisk.new()

test "a file is loaded whole, on each side of the size that gets huge pages" {
  var rng = random.new(1)
  contents = rng.bytes(each(0, 5, huge_page / 4 - 1, huge_page / 4, huge_page))
  Fs.files["book"] = copy contents
  loaded = load(io.open("book"), contents.first_items(3)) else panic("that's how it starts")
  expect loaded.contents() == contents
}

test "a file with another start isn't loaded" {
  Fs.files["book"] = copy each("", "FO", "FOLD", "A FOLK").bytes
  expect load(io.open("book"), "FOLK") is none
}

test "a checksum is worked out over every page and chunk, whether or not the last is whole" {
  var rng = random.new(1)
  contents = rng.bytes(2 * chunk_size + 1)
  Fs.files["book"] = copy contents
  file = io.open("book")
  size = each(1, page_size, chunk_size, 2 * chunk_size) + each(-1, 0, 1)
  expect Disk.of(file, size).checksum() == crc.crc64(0, contents[..size])
}

test "a piece is fetched across any page's edge, unless one of its ends has changed" {
  var rng = random.new(1), buffer = Buffer {}, later = Buffer {}
  contents = rng.bytes(chunk_size + page_size + 9)
  Fs.files["book"] = copy contents
  file = io.open("book")
  checked = Disk.of(file, contents.size - 8)
  (at, size) = (each(0, page_size - 1, chunk_size - 1, chunk_size), each(1, 2, page_size + 1))
  checked.fetch(at, size, edit buffer)
  expect checked.piece(at, size, buffer) == contents[at..at + size]

  damaged = each(at, at + size - 1)
  Fs.files["book"][damaged] ^= 1
  expect checked.fetch(at, size, edit later) fails io.Error { reason: :changed, .. }
}
