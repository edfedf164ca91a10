// Where a tunebook's bytes come from, a piece at a time.
import io

// Space for a source to put a piece in. Each walk through the index has its own.
pub data Buffer {
  bytes: List<u8> = [],
  at: Int = 0,  // Where the piece that it holds is from.
  size: Int = 0,
  reads: Size = 0,  // How many pieces it has held.
}

// The piece that it holds is from this file.
pub spec fn Buffer.is_from(self, file: Memory) -> Bool {
  @size <= 0
    or (0 <= @at
      and @at + @size <= file.bytes.size
      and @size <= @bytes.size
      and @bytes[..@size] == file.bytes[@at..@at + @size])
}

pub trait Source {
  type Failure

  // The name of the file that it reads, unless it's in memory.
  spec file_name(self) -> Str

  // Makes a piece ready. It has to be inside the source.
  fetch(self, at: Int, size: Int, edit buffer: Buffer) fails Self.Failure

  // Returns the piece that was last fetched with this buffer.
  piece(self, at: Int, size: Int, buffer: Buffer) -> [u8]

  // Only a source that's all in memory can be shared among the cores.
  in_memory(self) -> Memory?
}

// All that the source has given so far was from this file.
pub spec fn holds<S: Source>(source: S, file: Memory) -> Bool {
  if source.in_memory() is some(memory) {
    memory.bytes == file.bytes
  } else {
    io.holds(source.file_name(), file.bytes)
  }
}

pub data Memory { bytes: [u8] }

pub Memory is Source {
  spec fn file_name(self) -> Str { "" }
  inline fn fetch(self, _at: Int, _size: Int, edit _buffer: Buffer) {}
  inline fn piece(self, at: Int, size: Int, _buffer: Buffer) -> [u8] { @bytes[at..at + size] }
  inline fn in_memory(self) -> Memory? { self }
}
