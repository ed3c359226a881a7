// What a job prints for one thing that it was asked for.
import ./fasta { Sequence, Span }

// The letters from `from` up to, but not including, `to`, counted from 0.
pub data Piece { from: Size, to: Size } where from <= to

pub fn Piece.span_in(self, sequence: Sequence) -> Span { sequence.span_of(@from, @to) }

// Some pieces of a sequence, joined under one title.
pub data Record { title: List<u8>, sequence: Sequence, pieces: List<Piece> }
  where every piece in pieces { piece.to <= sequence.length }

// The letters that this record has, if the source holds `file`.
pub spec fn Record.letters_in(self, file: [u8]) -> [u8] { joined(@sequence, @pieces, file) }

pub spec fn joined(sequence: Sequence, pieces: [Piece], file: [u8]) -> [u8] {
  pieces.flat_map(piece => sequence.letters_in(file, piece.from, piece.to))
}
