// Reads an index from its file, a piece at a time or whole.
//
// A search for a dozen notes needs a few hundred pieces. Reading each as it's needed is quicker
// than filling fresh memory with the whole file, and takes hardly any.
import crc
import io
import ./source { Buffer, Memory, Source, holds }

// The first `size` bytes of a file, as they were when their checksum was worked out. A file can
// change and keep its size and its time, so whatever is read again is checked again.
pub type Disk {
  file: read io.File,
  size: Size,
  sums: List<u64>,  // The checksum of all that's before each page, and then of everything.
}
  claim @sums.size > 0

const page_size = 2048

// It would now be quicker to read the whole file.
pub data TooManyReads {}

// One read takes about as long as loading this much more of the file would.
const bytes_per_read = 2048

// Reads are too quick for fewer than this to matter.
const free_reads = 512

// The checksum is worked out over chunks of this size, which stay in the cache.
const chunk_size = 16 * page_size

pub fn Disk.of(file: read io.File, size: Size) -> Disk {
  claim if succeeds { result.file_name() == file.name }
  claim every contents: List<u8> {
    if succeeds and io.holds(file.name, contents) {
      size <= contents.size and result.checksum() == crc.crc64_of(0, contents[..size])
    }
  }

  var sums: List<u64> = [0], space = List.filled(chunk_size, u8(0)), at = 0
  sums.reserve_exact(size.ceil_div(page_size))
  while at < size {
    invariant sums.size > 0

    // A checksum that's continued over a chunk is that of all the bytes so far.
    invariant every contents: List<u8> {
      if io.holds(file.name, contents) {
        0 <= at <= contents.size and sums[sums.size - 1] == crc.crc64_of(0, contents[..at])
      }
    }

    edit chunk = space.first_items(size - at)
    if file.read_at(at, edit chunk) < chunk.size { fail file.error(:changed) }
    add_sums(chunk, edit sums)
    at += chunk.size
  }

  Disk { file, size, sums }
}

// Continues the last checksum over each page in turn.
fn add_sums(pages: [u8], edit sums: List<u64>) {
  require sums.size > 0

  claim sums.size > 0 and sums[sums.size - 1] == crc.crc64_of(old sums[sums.size - 1], pages)

  var at = 0
  while at < pages.size {
    page = pages[at..].first_items(page_size)
    sums.push(crc.crc64(sums[sums.size - 1], page))
    at += page.size
  }
}

pub fn Disk.checksum(self) -> u64 { @sums[@sums.size - 1] }

pub Disk is Source {
  spec fn file_name(self) -> Str { @file.name }

  fn fetch(self, at: Int, size: Int, edit buffer: Buffer) fails io.Error | TooManyReads {
    claim if succeeds { buffer.at == at and buffer.size == size }
    claim every file: Memory {
      if succeeds and holds(self, file) and (old buffer).is_from(file) { buffer.is_from(file) }
    }

    if (at, size) == (buffer.at, buffer.size) { return }
    if buffer.reads == free_reads + @size / bytes_per_read { fail TooManyReads {} }
    (buffer.size, buffer.reads) = (0, buffer.reads + 1)

    (first_page, end_page) = (at / page_size, (at + size).ceil_div(page_size))
    (from, to) = (first_page * page_size, min(end_page * page_size, @size))
    buffer.bytes.grow_to(to - from, 0)
    edit pages = buffer.bytes[..to - from]
    if @file.read_at(from, edit pages) < pages.size
        or crc.crc64(@sums[first_page], pages) != @sums[end_page] {
      fail @file.error(:changed)
    }

    pages.copy_items(at - from, 0, size)
    (buffer.at, buffer.size) = (at, size)
  }

  fn piece(self, _at: Int, size: Int, buffer: Buffer) -> [u8] { buffer.bytes[..size] }
  inline fn in_memory(self) -> Memory? { none }
}

// A whole file, in memory.
pub type Loaded { bytes: List<u8>, start: Size, end: Size }

pub fn Loaded.of(take bytes: List<u8>) -> Loaded { Loaded { start: 0, end: bytes.size, bytes } }

pub fn Loaded.contents(self) -> [u8] { @bytes[@start..@end] }

// Returns none, and reads no further, unless the file begins with `start`.
pub fn load(file: io.File, start: [u8]) -> Loaded? {
  var bytes = try file.read_exact(0, start.size)
  if bytes != start { return none }
  if file.stat().kind is :file { return load_regular(file) }

  // A pipe won't give its start again.
  while file.read_more(bytes.size, edit bytes) {}
  Loaded.of(bytes)
}

// Memory comes several times faster in huge pages. A long list gets those after its first, and its
// pages cost nothing until they're used, so a large file is read into the middle of a longer list.
// Unlike cores.use_huge_pages, that doesn't give each core a huge page for its few small lists.
const huge_page = 2 << 20

fn load_regular(file: io.File) -> Loaded {
  size = file.size()
  if size < huge_page / 4 { return Loaded.of(file.read_all()) }

  var bytes = List.filled((size + 2 * huge_page).round_up(huge_page), u8(0))

  // This asks for a byte more than the file had, to notice if it has grown.
  is_unchanged = file.fail_if_changed(
    () => file.read_at(0, edit bytes[huge_page..=huge_page + size]) == size
  ) catch io.Error { reason: :changed, .. } {
    false
  }

  // This reads it again for as long as it keeps changing.
  if not is_unchanged { return Loaded.of(file.read_all()) }
  Loaded { bytes, start: huge_page, end: huge_page + size }
}
