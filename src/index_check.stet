// Checks the index against the source's bytes, where a job's records depend on it.
import ./fasta { Sequence, Span }
import ./index
import ./records { Piece, Record }

// A piece is read this much at a time, so that a whole chromosome needs little memory.
pub const chunk_bytes = 1 << 20

// How many letters at the start of a sequence are checked, to see that its lines have the length
// that the index says.
const head_letters = 1024

// A line that's longer than this may be a whole chromosome, so it isn't fetched just to check it.
const longest_checked_line = 1024

// How far to look for a header at first. The search goes on if that isn't enough.
const margin_bytes = 256

// Fails unless the file, which has `file_size` bytes, agrees with the index about these records. An
// index that's left over from another version would otherwise give the wrong letters.
pub fn check<E>(wanted: [Record], file_size: Size, read_bytes: fn(Span) -> List<u8> fails E)
    fails E | index.Stale {
  for _, sequence in sequences_of(wanted, file_size) {
    if not has_header(sequence, read_bytes) or not has_end(sequence, file_size, read_bytes) {
      fail index.Stale { name: sequence.name }
    }

    check_layout(sequence, head_of(sequence), read_bytes)
  }

  for record in wanted {
    for span in spans_of(record) { check_layout(record.sequence, span, read_bytes) }
  }
}

// Returns the bytes that `check` and `answer.write` will read, so that they can be fetched
// together. `check` only reads more if it meets a very long header, or a long run of blank lines.
pub fn needed_spans(wanted: [Record], file_size: Size) -> List<Span> {
  var spans = wanted.flat_map(spans_of)
  for _, sequence in sequences_of(wanted, file_size) {
    spans.push(before_start(sequence, margin_bytes))
    spans.push(head_of(sequence))
    spans.push(from_end(sequence, margin_bytes, file_size))
  }

  spans
}

// Returns the sequences that the records are in, once each. They all have to fit in the file.
fn sequences_of(wanted: [Record], file_size: Size) -> Map<Text, Sequence> {
  var sequences = Map<Text, Sequence>()
  for record in wanted {
    if record.sequence.end() > file_size { fail index.Stale { name: record.sequence.name } }
    sequences[record.sequence.name] = record.sequence
  }

  sequences
}

fn head_of(sequence: Sequence) -> Span { sequence.span_of(0, min(sequence.length, head_letters)) }

// Each piece is checked by itself, so that the introns aren't fetched.
fn spans_of(record: Record) -> List<Span> {
  record.pieces.flat_map(piece => lines_of(record.sequence, piece))
}

// Returns the piece with the rest of its lines, and the line break on each side of those. One that
// has no break in it would otherwise pass, wherever the file's lines really are.
fn lines_of(sequence: Sequence, piece: Piece) -> List<Span> {
  width = sequence.line_letters

  // These take in the last letter of the line before, and the first of the line after.
  from = max(piece.from / width * width - 1, 0)
  to = min(piece.to.round_up(width) + 1, sequence.length)
  if min(width, sequence.length) <= longest_checked_line { return [sequence.span_of(from, to)] }
  [sequence.span_of(from, from + 2), piece.span_in(sequence), sequence.span_of(to - 2, to)]
}

fn before_start(sequence: Sequence, size: Int) -> Span {
  Span { from: max(sequence.offset - size, 0), to: sequence.offset }
}

// This begins with the sequence's last byte, or with the end of its header if it's empty.
fn from_end(sequence: Sequence, size: Int, file_size: Size) -> Span {
  Span { from: sequence.end() - 1, to: min(sequence.end() + size, file_size) }
}

// Whether the line before the first letter is a header with this sequence's name.
fn has_header<E>(sequence: Sequence, read_bytes: fn(Span) -> List<u8> fails E) -> Bool fails E {
  var size = margin_bytes
  loop {
    span = before_start(sequence, size)
    bytes = read_bytes(span)
    lines = bytes.strip_suffix("\n") else return false
    if lines.find_last('\n') is some(at) { return is_header_of(sequence, lines[at + 1..]) }
    if span.from == 0 { return is_header_of(sequence, lines) }
    size *= 2
  }
}

fn is_header_of(sequence: Sequence, line: [u8]) -> Bool {
  fasta.name_in_header(line) is some(name) and name == sequence.name.bytes
}

// Whether the last letter is there, with only blanks between it and the next header or the end.
fn has_end<E>(sequence: Sequence, file_size: Size, read_bytes: fn(Span) -> List<u8> fails E) -> Bool
    fails E {
  var size = margin_bytes
  loop {
    span = from_end(sequence, size, file_size)
    bytes = read_bytes(span)
    if sequence.length > 0 and not fasta.is_letter(bytes[0]) { return false }
    if bytes[1..].find_where(byte => not fasta.is_blank(byte)) is some(blanks) {
      return bytes[blanks..].starts_with("\n>")
    }

    if span.to == file_size { return true }
    size *= 2
  }
}

fn check_layout<E>(sequence: Sequence, span: Span, read_bytes: fn(Span) -> List<u8> fails E)
    fails E | index.Stale {
  for from in span.from..span.to by chunk_bytes {
    _ = letters_of(sequence, from, read_bytes(chunk_of(span, from)))
  }
}

fn chunk_of(span: Span, from: Size) -> Span { Span { from, to: min(from + chunk_bytes, span.to) } }

// Returns the letters in these bytes of the file, if they're laid out as the index says.
pub fn letters_of(sequence: Sequence, at: Size, bytes: [u8]) -> List<u8> {
  sequence.letters(at, bytes) else fail index.Stale { name: sequence.name }
}
