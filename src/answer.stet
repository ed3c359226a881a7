// Writes records as FASTA, with their letters from the local copy.
import ./batches { Batcher }
import ./fasta { Span }
import ./fill { Job }
import ./index
import ./index_check { chunk_bytes, letters_of }
import ./records { Piece, Record, joined }
import ./sparse { copy_reads_as }
import ./wrapping { column_after, columns_add_up, wrap, wrapped, wraps_in_parts, wraps_on }

part answer_proofs

// A record as FASTA: its title, and then its letters in `file`, with `width` of them in a line, or
// all of them if that's 0.
pub spec fn as_fasta(record: Record, width: Size, file: [u8]) -> [u8] {
  letters = record.letters_in(file)
  last_break: [u8] = if column_after(letters.size, width) > 0 { ['\n'] } else { [] }
  title_line(record) + wrapped(letters, width, 0) + last_break
}

spec fn title_line(record: Record) -> [u8] { ">".bytes + record.title + "\n".bytes }

spec fn is_laid_out(record: Record, file: [u8]) -> Bool {
  every piece in record.pieces {
    record.sequence.is_laid_out(file, piece.span_in(record.sequence))
  }
}

// Passes each record to `send`, a batch at a time. The job has to have their blocks.
pub fn write<E>(wanted: [Record], width: Size, job: Job, send: fn([u8]) fails E) {
  claim never uses files except [files.read, send]

  // Whatever the copy holds, all of each record is sent, once and in order, and nothing else is.
  claim every file: List<u8> {
    if succeeds and copy_reads_as(file) {
      last Batcher.flush(flushed) returned _
        and flushed.sent == wanted.flat_map(record => as_fasta(record, width, file))
    }
  }

  claim Batcher.new.calls.size <= 1

  // It only refuses a record that isn't laid out as the index says.
  claim every file: List<u8> {
    if fails index.Stale(_) and copy_reads_as(file) {
      any record in wanted { not is_laid_out(record, file) }
    }
  }

  var out = Batcher()
  for done, record in wanted {
    invariant every file: List<u8> {
      if copy_reads_as(file) {
        out.so_far() == wanted[..done].flat_map(each => as_fasta(each, width, file))
      }
    }

    write_record(record, width, job, edit out, send)
  }

  out.flush(send)
}

fn write_record<E>(
  record: Record,
  width: Size,
  job: Job,
  edit out: Batcher,
  send: fn([u8]) fails E,
) {
  claim every file: List<u8> {
    if succeeds and copy_reads_as(file) {
      out.so_far() == old out.so_far() + as_fasta(record, width, file)
    }
  }

  claim every file: List<u8> {
    if fails index.Stale(_) and copy_reads_as(file) { not is_laid_out(record, file) }
  }

  out.add(concat([">", record.title, "\n"]), send)
  var column: Size = 0
  for done in 0..record.pieces.size {
    invariant width == 0 or column < width
    invariant every file: List<u8> {
      if copy_reads_as(file) {
        printed = first_pieces(record, done, file)
        column == column_after(printed.size, width)
          and out.so_far() == old out.so_far() + title_line(record) + wrapped(printed, width, 0)
      }
    }

    piece = record.pieces[if record.is_reversed { record.pieces.size - 1 - done } else { done }]
    prove every file: List<u8> {
      wraps_on(
        first_pieces(record, done, file),
        piece_letters(record, piece.from, piece.to, file),
        first_pieces(record, done + 1, file),
        width,
        0,
      )
    } by {
      next_piece(record, done, piece, width, file)
    }

    write_piece(record, piece, width, job, edit column, edit out, send)
  }

  if column > 0 { out.add("\n", send) }
}

// `column` is how many letters the unfinished line has, so lines are wrapped straight across joins.
fn write_piece<E>(
  record: Record,
  piece: Piece,
  width: Size,
  job: Job,
  edit column: Size,
  edit out: Batcher,
  send: fn([u8]) fails E,
) {
  require width == 0 or column < width
  claim if succeeds {
    column == column_after(old column + piece.to - piece.from, width)
  }

  claim every file: List<u8> {
    if succeeds and copy_reads_as(file) {
      out.so_far()
        == old out.so_far()
          + wrapped(piece_letters(record, piece.from, piece.to, file), width, old column)
    }
  }

  claim every file: List<u8> {
    if fails index.Stale(_) and copy_reads_as(file) {
      not record.sequence.is_laid_out(file, piece.span_in(record.sequence))
    }
  }

  sequence = record.sequence
  span = piece.span_in(sequence)
  var left = span
  spec var done: Int = 0
  while left.size() > 0 {
    invariant span.from <= left.from and left.to <= span.to
    invariant if record.is_reversed { left.from == span.from } else { left.to == span.to }
    invariant piece.to - piece.from - done
      == sequence.places_before(left.to) - sequence.places_before(left.from)
    invariant done >= 0 and column == column_after(old column + done, width)
    invariant every file: List<u8> {
      if copy_reads_as(file) {
        out.so_far()
          == old out.so_far() + wrapped(first_letters(record, piece, done, file), width, old column)
      }
    }

    (chunk, rest) = split_chunk(left, record.is_reversed)
    letters = read_letters(record, chunk, job)
    spec from = sequence.places_before(chunk.from)
    prove every file: List<u8> {
      wraps_on(
        first_letters(record, piece, done, file),
        piece_letters(record, from, from + letters.size, file),
        first_letters(record, piece, done + letters.size, file),
        width,
        old column,
      )
    } by {
      next_letters(record, piece, done, from, letters.size, width, old column, file)
    }

    proof columns_add_up(old column + done, letters.size, width)
    out.add(wrap(letters, width, edit column), send)
    left = rest
    spec done += letters.size
  }
}

// Returns the chunk that's printed first, and the rest of the span.
fn split_chunk(span: Span, is_reversed: Bool) -> (Span, Span) {
  size = min(span.size(), chunk_bytes)
  at = if is_reversed { span.to - size } else { span.from + size }
  (low, high) = (Span { from: span.from, to: at }, Span { from: at, to: span.to })
  if is_reversed { (high, low) } else { (low, high) }
}

// Returns a chunk's letters as the record prints them.
fn read_letters(record: Record, chunk: Span, job: Job) -> List<u8> {
  spec from = record.sequence.places_before(chunk.from)
  spec to = record.sequence.places_before(chunk.to)
  claim if succeeds { result.size == to - from }
  claim every file: List<u8> {
    if succeeds and copy_reads_as(file) { result == piece_letters(record, from, to, file) }
  } by {
    fasta.unbroken_is_exact(record.sequence, file, chunk.from, chunk.to)
  }

  letters = letters_of(record.sequence, chunk.from, job.read(chunk))
  if record.is_reversed { records.reverse_complement(letters) } else { letters }
}
