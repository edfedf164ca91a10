// Reads an index from its file, a piece at a time or whole.
//
// A search for a dozen notes needs a few hundred pieces. Reading each as it's needed is quicker
// than filling fresh memory with the whole file, and takes hardly any.
import io
import ./source { Buffer, Memory, Source, holds }

pub type Disk { file: read io.File, most_reads: Size }

// It would now be quicker to read the whole file.
pub data TooManyReads {}

// One read takes about as long as loading this much more of the file would.
const bytes_per_read = 2048

// Reads are too quick for fewer than this to matter.
const free_reads = 512

pub fn Disk.of(file: read io.File, size: Size) -> Disk {
  Disk { file, most_reads: free_reads + size / bytes_per_read }
}

pub Disk is Source {
  spec fn file_name(self) -> Str { @file.name }

  fn fetch(self, at: Int, size: Int, edit buffer: Buffer) fails io.Error | TooManyReads {
    claim if succeeds { buffer.at == at and buffer.size == size }
    claim every file: Memory {
      if succeeds and holds(self, file) and (old buffer).is_from(file) { buffer.is_from(file) }
    }

    if (at, size) == (buffer.at, buffer.size) { return }
    if buffer.reads == @most_reads { fail TooManyReads {} }
    buffer.bytes.grow_to(size, 0)
    (buffer.size, buffer.reads) = (0, buffer.reads + 1)
    if @file.read_at(at, edit buffer.bytes[..size]) < size { fail @file.error(:changed) }
    (buffer.at, buffer.size) = (at, size)
  }

  fn piece(self, _at: Int, size: Int, buffer: Buffer) -> [u8] { buffer.bytes[..size] }
  inline fn in_memory(self) -> Memory? { none }
}

// A whole file, in memory.
pub type Loaded { bytes: List<u8>, start: Size, end: Size }

pub fn Loaded.of(take bytes: List<u8>) -> Loaded { Loaded { start: 0, end: bytes.size, bytes } }

pub fn Loaded.contents(self) -> [u8] { @bytes[@start..@end] }

// Returns none, and reads no further, unless the file begins with `start`.
pub fn load(file: io.File, start: [u8]) -> Loaded? {
  var bytes = try file.read_exact(0, start.size)
  if bytes != start { return none }
  if file.stat().kind is :file { return load_regular(file) }

  // A pipe won't give its start again.
  while file.read_more(bytes.size, edit bytes) {}
  Loaded.of(bytes)
}

// Memory comes several times faster in huge pages. A long list gets those after its first, and its
// pages cost nothing until they're used, so a large file is read into the middle of a longer list.
// Unlike cores.use_huge_pages, that doesn't give each core a huge page for its few small lists.
const huge_page = 2 << 20

fn load_regular(file: io.File) -> Loaded {
  size = file.size()
  if size < huge_page / 4 { return Loaded.of(file.read_all()) }

  var bytes = List.filled((size + 2 * huge_page).round_up(huge_page), u8(0))
  count = file.fail_if_changed(
    () => file.read_at(0, edit bytes[huge_page..=huge_page + size])
  ) catch io.Error { reason: :changed, .. } {
    -1
  }

  // This reads it again for as long as it keeps changing.
  if count != size { return Loaded.of(file.read_all()) }
  Loaded { bytes, start: huge_page, end: huge_page + size }
}
