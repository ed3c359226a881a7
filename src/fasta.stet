// Where a sequence's letters are in a FASTA file, and how to take them out of its lines.

// The bytes of a file from `from` up to, but not including, `to`.
pub data Span { from: Size, to: Size } where from <= to

pub fn Span.size(self) -> Size { @to - @from }

// Every line of a sequence but the last has `line_letters` letters, and takes `line_bytes` bytes
// with its line break. `offset` is where the first letter is in the file.
pub data Sequence { name: Text, length: Size, offset: Size, line_letters: Size, line_bytes: Size }
  where 1 <= line_letters <= line_bytes

// Returns where a letter is in the file. Positions count from 0.
pub fn Sequence.offset_of(self, position: Size) -> Size {
  @offset + position / @line_letters * @line_bytes + position % @line_letters
}

// Returns the bytes that hold the letters from `from` up to, but not including, `to`.
pub fn Sequence.span_of(self, from: Size, to: Size) -> Span {
  require from <= to <= @length

  if from == to { return Span { from: @offset, to: @offset } }
  Span { from: @offset_of(from), to: @offset_of(to - 1) + 1 }
}

// Returns the offset just after the last letter.
pub fn Sequence.end(self) -> Size { @span_of(0, @length).to }

// Returns how many of the letters come before this offset of the file.
pub fn Sequence.letters_before(self, at: Size) -> Size {
  if at <= @offset { return 0 }
  (lines, column) = ((at - @offset) / @line_bytes, (at - @offset) % @line_bytes)
  min(lines * @line_letters + min(column, @line_letters), @length)
}

// A sequence's name is the first word of its header.
pub fn name_in_header(line: [u8]) -> [u8]? { (try line.strip_prefix(">")).words().first() }

// Any printable character can be in a sequence, except the one that begins a header.
pub fn is_letter(byte: u8) -> Bool { '!' <= byte <= '~' and byte != '>' }

pub fn is_blank(byte: u8) -> Bool { byte is '\n' | '\r' | ' ' | '\t' }

// Returns the letters in `bytes`, which are the part of this sequence that begins at offset `at` of
// the file. Returns none unless letters and line breaks are just where the sequence says.
pub fn Sequence.letters(self, at: Size, bytes: [u8]) -> List<u8>? {
  require at >= @offset

  var letters = List<u8>(), done = 0, column = (at - @offset) % @line_bytes
  letters.reserve(bytes.size)
  while done < bytes.size {
    is_in_letters = column < @line_letters
    run_end = if is_in_letters { @line_letters } else { @line_bytes }
    run = bytes[done..min(done + run_end - column, bytes.size)]
    if is_in_letters {
      if run.count(is_letter) != run.size { return none }
      letters.extend(run)
    } else if not run.all(is_blank) {
      return none
    }

    done += run.size
    column = if column + run.size == @line_bytes { 0 } else { column + run.size }
  }

  letters
}
