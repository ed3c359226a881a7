// How a file is divided into blocks, and which of them a job needs.
import ./fasta { Span }

// A block is whole pages, so that a torn write of one block can't damage its neighbor.
pub const page_bytes = 4096

// A job holds a block in memory while it copies it.
pub type BlockSize = Int where page_bytes <= it <= 1 << 30 and it % page_bytes == 0

pub data Grid { file_size: Size, block_size: BlockSize }

pub fn Grid.count(self) -> Size { @file_size.ceil_div(@block_size) }

// The last block may be short.
pub fn Grid.span_of(self, block: Size) -> Span {
  require block < @count()

  Span { from: block * @block_size, to: min((block + 1) * @block_size, @file_size) }
}

pub spec fn Grid.overlaps(self, block: Int, span: Span) -> Bool {
  max(span.from, block * @block_size) < min(span.to, (block + 1) * @block_size)
}

// Returns the first block that has any of these bytes, and the one after the last.
pub fn Grid.blocks_of(self, span: Span) -> (Size, Size) {
  require span.to <= @file_size
  claim every at in span.from..span.to { result.0 <= at / @block_size < result.1 }
  claim every block in result.0..result.1 { @overlaps(block, span) }

  if span.from == span.to { return (0, 0) }
  (span.from / @block_size, span.to.ceil_div(@block_size))
}

// Returns the blocks that have any of these bytes, once each and in the file's order.
pub fn Grid.cover(self, spans: [Span]) -> List<Size> {
  // Every byte that's asked for is in one of the blocks.
  claim every span in spans {
    every at in span.from..span.to { result.has(at / @block_size) }
  }

  // Every block has a byte that's asked for.
  claim every block in result {
    any span in spans { @overlaps(block, span) }
  }

  var blocks = Set<Size>()
  for done, span in spans {
    invariant @is_covered(spans[..done], blocks) and @is_needed(blocks, spans)

    (first, end) = @blocks_of(span)
    for block in first..end {
      invariant @is_covered(spans[..done], blocks) and @is_needed(blocks, spans)
      invariant every added in first..block { blocks.has(added) }

      blocks.add(block)
    }
  }

  blocks.keys().sorted()
}

spec fn Grid.is_covered(self, spans: [Span], blocks: Set<Size>) -> Bool {
  every span in spans {
    every at in span.from..span.to { blocks.has(at / @block_size) }
  }
}

spec fn Grid.is_needed(self, blocks: Set<Size>, spans: [Span]) -> Bool {
  every block in blocks {
    any span in spans { @overlaps(block, span) }
  }
}
