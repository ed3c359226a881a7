// Where a sequence's letters are in a FASTA file, and how to take them out of its lines.

// The bytes of a file from `from` up to, but not including, `to`.
pub data Span { from: Size, to: Size } where from <= to

pub fn Span.size(self) -> Size { @to - @from }

// Every line of a sequence but the last has `line_letters` letters, and takes `line_bytes` bytes
// with its line break. `offset` is where the first letter is in the file.
pub data Sequence { name: Text, length: Size, offset: Size, line_letters: Size, line_bytes: Size }
  where 1 <= line_letters <= line_bytes

// Returns where a letter is in the file. Positions count from 0.
pub fn Sequence.offset_of(self, position: Size) -> Size {
  // It's a letter's place and not a line break's, and there are just `position` letters before it.
  claim (result - @offset) % @line_bytes < @line_letters
  claim if position <= @length { @letters_before(result) == position }

  @offset + position / @line_letters * @line_bytes + position % @line_letters
}

// Returns the bytes that hold the letters from `from` up to, but not including, `to`.
pub fn Sequence.span_of(self, from: Size, to: Size) -> Span {
  require from <= to <= @length
  claim if from < to {
    @places_before(result.from) == from and @places_before(result.to) == to
  }

  claim if from == to { result.from == result.to }

  if from == to { return Span { from: @offset, to: @offset } }
  Span { from: @offset_of(from), to: @offset_of(to - 1) + 1 }
}

// Returns the offset just after the last letter.
pub fn Sequence.end(self) -> Size { @span_of(0, @length).to }

// Returns how many of the letters come before this offset of the file.
pub fn Sequence.letters_before(self, at: Size) -> Size {
  if at <= @offset { return 0 }
  (lines, column) = ((at - @offset) / @line_bytes, (at - @offset) % @line_bytes)
  min(lines * @line_letters + min(column, @line_letters), @length)
}

// A sequence's name is the first word of its header.
pub fn name_in_header(line: [u8]) -> [u8]? { (try line.strip_prefix(">")).words().first() }

// Any printable character can be in a sequence, except the one that begins a header.
pub fn is_letter(byte: u8) -> Bool { '!' <= byte <= '~' and byte != '>' }

pub fn is_blank(byte: u8) -> Bool { byte is '\n' | '\r' | ' ' | '\t' }

// How many places for letters there are before this offset of the file.
pub spec fn Sequence.places_before(self, at: Int) -> Int {
  (at - @offset) / @line_bytes * @line_letters + min((at - @offset) % @line_bytes, @line_letters)
}

// The index's own rule for which byte of the file is the letter at a position.
pub spec fn Sequence.letter_in(self, file: [u8], position: Int) -> u8 {
  file.get(@offset + position / @line_letters * @line_bytes + position % @line_letters) else 0
}

pub spec fn Sequence.letters_in(self, file: [u8], from: Int, to: Int) -> [u8] {
  range_list(from, to).map(position => @letter_in(file, position))
}

// Whether the index allows this byte at this offset of the file.
pub spec fn Sequence.fits(self, at: Int, byte: u8) -> Bool {
  if (at - @offset) % @line_bytes < @line_letters { is_letter(byte) } else { is_blank(byte) }
}

pub spec fn Sequence.is_laid_out(self, file: [u8], span: Span) -> Bool {
  span.to <= file.size and every at in span.from..span.to { @fits(at, file[at]) }
}

// Returns the letters in `bytes`, which are the part of this sequence that begins at offset `at` of
// the file. Returns none unless letters and line breaks are just where the sequence says.
pub fn Sequence.letters(self, at: Size, bytes: [u8]) -> List<u8>? {
  require at >= @offset

  // No letter is lost, added or moved, and no line break gets through.
  claim if result is some(found) { found == bytes.filter(byte => not is_blank(byte)) }

  // With the claim on `span_of`, this makes them the very letters that were asked for.
  claim if result is some(found) {
    found.size == @places_before(at + bytes.size) - @places_before(at)
  }

  // Bytes are refused only if the index is wrong about them.
  claim (result is not none) == every i in 0..bytes.size { @fits(at + i, bytes[i]) }

  var letters = List<u8>(), done = 0, column = (at - @offset) % @line_bytes
  letters.reserve(bytes.size)
  while done < bytes.size {
    invariant 0 <= done <= bytes.size and column == (at + done - @offset) % @line_bytes
    invariant every i in 0..done { @fits(at + i, bytes[i]) }
    invariant letters.size == @places_before(at + done) - @places_before(at)
    invariant letters == bytes[..done].filter(byte => not is_blank(byte))

    is_in_letters = column < @line_letters
    run_end = if is_in_letters { @line_letters } else { @line_bytes }
    run = bytes[done..min(done + run_end - column, bytes.size)]
    prove every i in done..done + run.size {
      (at + i - @offset) % @line_bytes == column + i - done
    } by {
      same_line(at + done - @offset, i - done, @line_bytes)
    }

    if is_in_letters {
      if run.count(is_letter) != run.size { return none }
      letters.extend(run)
    } else if not run.all(is_blank) {
      return none
    }

    done += run.size
    column = if column + run.size == @line_bytes { 0 } else { column + run.size }
  }

  letters
}

// Where a part of the file is laid out as the index says, dropping its line breaks leaves the
// letter at each of its positions, once and in order.
pub proof fn unbroken_is_exact(sequence: Sequence, file: [u8], from: Int, to: Int) {
  require sequence.offset <= from <= to <= file.size
  require every at in from..to { sequence.fits(at, file[at]) }
  decreases to - from
  claim sequence.places_before(from) <= sequence.places_before(to)
  claim file[from..to].filter(byte => not is_blank(byte))
    == sequence.letters_in(file, sequence.places_before(from), sequence.places_before(to))

  if from < to {
    unbroken_is_exact(sequence, file, from, to - 1)
    next_place(sequence, file, to - 1)
  }
}

proof fn next_place(sequence: Sequence, file: [u8], at: Int) {
  require sequence.offset <= at < file.size, sequence.fits(at, file[at])

  spec position = sequence.places_before(at)
  claim if is_blank(file[at]) {
    sequence.places_before(at + 1) == position
  } else {
    sequence.places_before(at + 1) == position + 1
      and sequence.letter_in(file, position) == file[at]
  }
}

proof fn same_line(start: Int, step: Int, line_bytes: Int) {
  require start >= 0, step >= 0, line_bytes > 0, start % line_bytes + step < line_bytes
  claim (start + step) % line_bytes == start % line_bytes + step
}
