// What a job prints for one thing that it was asked for.
import ./fasta { Sequence, Span }

// The letters from `from` up to, but not including, `to`, counted from 0.
pub data Piece { from: Size, to: Size } where from <= to

pub fn Piece.span_in(self, sequence: Sequence) -> Span { sequence.span_of(@from, @to) }

// Some pieces of a sequence, joined under one title. If it `is_reversed`, what's printed is the
// reverse complement of the whole.
pub data Record {
  title: List<u8>,
  sequence: Sequence,
  pieces: List<Piece>,
  is_reversed: Bool = false,
} where every piece in pieces { piece.to <= sequence.length }

// The letters that this record has, if the source holds `file`.
pub spec fn Record.letters_in(self, file: [u8]) -> [u8] {
  @as_printed(joined(@sequence, @pieces, file))
}

pub spec fn joined(sequence: Sequence, pieces: [Piece], file: [u8]) -> [u8] {
  pieces.flat_map(piece => sequence.letters_in(file, piece.from, piece.to))
}

pub spec fn Record.as_printed(self, letters: [u8]) -> [u8] {
  if @is_reversed { letters.map(complement).reversed() } else { letters }
}

spec fn complement(letter: u8) -> u8 {
  other: u8 = match letter.upper_ascii() {
    'A' => 'T'
    'T' | 'U' => 'A'
    'C' => 'G'
    'G' => 'C'
    'R' => 'Y'
    'Y' => 'R'
    'K' => 'M'
    'M' => 'K'
    'B' => 'V'
    'V' => 'B'
    'D' => 'H'
    'H' => 'D'
    else => return letter
  }

  if letter is 'a'..='z' { other.lower_ascii() } else { other }
}

// Each byte's complement.
const complements: List<u8> = List.filled_by(256, byte => {
  at = "ATCGRYKMBVDHUatcgrykmbvdhu".bytes.find(u8(byte)) else return u8(byte)
  "TAGCYRMKVBHDAtagcyrmkvbhda".bytes[at]
})

pub fn reverse_complement(letters: [u8]) -> List<u8> {
  claim result == letters.map(complement).reversed()

  prove every letter: u8 { complements[letter] == complement(letter) }
  letters.map(letter => complements[letter]).reversed()
}
