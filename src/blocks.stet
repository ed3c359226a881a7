// How a file is divided into blocks, and which of them a job needs.
import ./fasta { Span }

// A block is whole pages, so that a torn write of one block can't damage its neighbor.
pub const page_bytes = 4096

// A job holds a block in memory while it copies it.
pub type BlockSize = Int where page_bytes <= it <= 1 << 30 and it % page_bytes == 0

pub data Grid { file_size: Size, block_size: BlockSize }

pub fn Grid.count(self) -> Size { @file_size.ceil_div(@block_size) }

// The last block may be short.
pub fn Grid.span_of(self, block: Size) -> Span {
  require block < @count()

  Span { from: block * @block_size, to: min((block + 1) * @block_size, @file_size) }
}

// Returns the first block that has any of these bytes, and the one after the last.
pub fn Grid.blocks_of(self, span: Span) -> (Size, Size) {
  require span.to <= @file_size

  if span.from == span.to { return (0, 0) }
  (span.from / @block_size, span.to.ceil_div(@block_size))
}

// Returns the blocks that have any of these bytes, once each and in the file's order.
pub fn Grid.cover(self, spans: [Span]) -> List<Size> {
  var blocks = Set<Size>()
  for span in spans {
    (first, end) = @blocks_of(span)
    for block in first..end { blocks.add(block) }
  }

  blocks.keys().sorted()
}
