// Reads an index from its file a piece at a time.
//
// A search for a dozen notes needs a few hundred pieces. Reading each as it's needed is quicker
// than filling fresh memory with the whole file, and takes hardly any.
import io
import ./source { Buffer, Memory, Source }

pub type Disk { file: read io.File, most_reads: Size }

// It would now be quicker to read the whole file.
pub data TooManyReads {}

// One read takes about as long as loading this much more of the file would.
const bytes_per_read = 2048

// Reads are too quick for fewer than this to matter.
const free_reads = 512

pub fn Disk.of(file: read io.File, size: Size) -> Disk {
  Disk { file, most_reads: free_reads + size / bytes_per_read }
}

pub Disk is Source {
  fn fetch(self, at: Int, size: Int, edit buffer: Buffer) fails io.Error | TooManyReads {
    if (at, size) == (buffer.at, buffer.size) { return }
    if buffer.reads == @most_reads { fail TooManyReads {} }
    buffer.bytes.grow_to(size, 0)
    (buffer.size, buffer.reads) = (0, buffer.reads + 1)
    if @file.read_at(at, edit buffer.bytes[..size]) < size { fail @file.error(:changed) }
    (buffer.at, buffer.size) = (at, size)
  }

  fn piece(self, _at: Int, size: Int, buffer: Buffer) -> [u8] { buffer.bytes[..size] }
  inline fn in_memory(self) -> Memory? { none }
}
