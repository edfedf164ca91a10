// Where a tunebook's bytes come from, a piece at a time.

// Space for a source to put a piece in. Each walk through the index has its own.
pub data Buffer { at: Int = 0, bytes: List<u8> = [] }

pub trait Source {
  type Failure

  // The piece has to be inside the source.
  piece(self, at: Int, size: Int, edit buffer: Buffer) -> [u8] fails Self.Failure

  // Only a source that's all in memory can be shared among the cores.
  in_memory(self) -> Memory?
}

pub data Memory { bytes: [u8] }

pub Memory is Source {
  inline fn piece(self, at: Int, size: Int, edit _buffer: Buffer) -> [u8] { @bytes[at..at + size] }
  fn in_memory(self) -> Memory? { self }
}
