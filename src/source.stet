// Where a tunebook's bytes come from, a piece at a time.

// Space for a source to put a piece in. Each walk through the index has its own.
pub data Buffer {
  bytes: List<u8> = [],
  at: Int = 0,  // Where the piece that it holds is from.
  size: Int = 0,
  reads: Size = 0,  // How many pieces it has held.
}

pub trait Source {
  type Failure

  // Makes a piece ready. It has to be inside the source.
  fetch(self, at: Int, size: Int, edit buffer: Buffer) fails Self.Failure

  // Returns the piece that was last fetched with this buffer.
  piece(self, at: Int, size: Int, buffer: Buffer) -> [u8]

  // Only a source that's all in memory can be shared among the cores.
  in_memory(self) -> Memory?
}

pub data Memory { bytes: [u8] }

pub Memory is Source {
  inline fn fetch(self, _at: Int, _size: Int, edit _buffer: Buffer) {}
  inline fn piece(self, at: Int, size: Int, _buffer: Buffer) -> [u8] { @bytes[at..at + size] }
  inline fn in_memory(self) -> Memory? { self }
}
