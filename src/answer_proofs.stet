// The terms and lemmas by which answer.stet's loops follow a record, a piece and a chunk at a time.
part of answer

// The letters at these positions, as the record prints them.
spec fn piece_letters(record: Record, from: Int, to: Int, file: [u8]) -> [u8] {
  claim if from <= to { result.size == to - from }

  record.as_printed(record.sequence.letters_in(file, from, to))
}

// The first `count` letters that are printed of a piece.
spec fn first_letters(record: Record, piece: Piece, count: Int, file: [u8]) -> [u8] {
  from = if record.is_reversed { piece.to - count } else { piece.from }
  piece_letters(record, from, from + count, file)
}

// The letters of the first `count` pieces that are printed.
spec fn first_pieces(record: Record, count: Int, file: [u8]) -> [u8] {
  require 0 <= count <= record.pieces.size

  from = if record.is_reversed { record.pieces.size - count } else { 0 }
  record.as_printed(joined(record.sequence, record.pieces[from..from + count], file))
}

proof fn next_letters(
  record: Record,
  piece: Piece,
  done: Int,
  from: Int,
  count: Int,
  width: Size,
  column: Int,
  file: [u8],
) {
  require done >= 0, count >= 0, column >= 0
  require from == if record.is_reversed { piece.to - done - count } else { piece.from + done }

  spec before = first_letters(record, piece, done, file)
  spec added = piece_letters(record, from, from + count, file)
  spec whole = first_letters(record, piece, done + count, file)
  claim wraps_on(before, added, whole, width, column)

  prove whole == before + added
  wraps_in_parts(before, added, width, column)
  columns_add_up(column + done, count, width)
}

proof fn next_piece(record: Record, done: Int, piece: Piece, width: Size, file: [u8]) {
  require 0 <= done < record.pieces.size
  require piece
    == record.pieces[if record.is_reversed { record.pieces.size - 1 - done } else { done }]

  spec before = first_pieces(record, done, file)
  spec added = piece_letters(record, piece.from, piece.to, file)
  spec whole = first_pieces(record, done + 1, file)
  claim wraps_on(before, added, whole, width, 0)

  prove whole == before + added
  wraps_in_parts(before, added, width, 0)
  columns_add_up(before.size, added.size, width)
}
