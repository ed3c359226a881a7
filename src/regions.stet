// A named stretch of sequence, written as samtools writes it: chr1, chr1:100 or chr1:100-200.
import ./fasta { Sequence }
import ./index { Index }
import ./records { Piece, Record }

pub table Flaw | message: LogLine {
  unknown_name | "the index has no sequence of this name"
  bad_range    | "expected NAME, NAME:FIRST or NAME:FIRST-LAST, with 1 <= FIRST <= LAST"
  past_the_end | "it goes past the end of the sequence"
  ambiguous    | "it's both a name and a part of another sequence, so add :1- for the name"
}

pub data Invalid { title: Text, flaw: Flaw }

pub fn resolve(known: Index, title: Str) -> Record {
  // Whatever is accepted, the region is the one that the title spells out.
  claim if succeeds { is_as_titled(result, title, known) }
  claim never panics

  find(known, title) catch flaw { fail Invalid { title, flaw } }
}

pub spec fn is_as_titled(record: Record, title: Str, known: Index) -> Bool {
  [piece] = record.pieces else return false
  if record.title != title.bytes or record.is_reversed { return false }
  if known.sequences.get(title) is some(whole) {
    return record.sequence == whole and piece.from == 0 and piece.to == whole.length
  }

  (name, some(range)) = title.cut_last(':') else return false
  (first, rest) = range.cut('-')
  last = rest else []
  known.sequences.get(name) == record.sequence
    and number_in(first) == piece.from + 1
    and if last.is_empty() {
      piece.to == record.sequence.length
    } else {
      number_in(last) == piece.to
    }
}

spec fn number_in(text: [u8]) -> Int? { text.replace(",", "").parse_digits(10) }

// NAME:FIRST-LAST is accepted just when the sequence has those positions, and gives just those.
pub proof fn a_range_gives_its_positions(
  known: Index,
  title: Str,
  name: Str,
  first: Size,
  last: Size,
) {
  require title == "{name}:{first}-{last}",
    known.sequences.has(name),
    not known.sequences.has(title)

  spec sequence = known.sequences[name]
  claim if 1 <= first <= last <= sequence.length {
    record = resolve(known, title)
    record.sequence == sequence and record.pieces == [Piece { from: first - 1, to: last }]
  } else {
    resolve(known, title) fails _
  }

  number_reads_back(first, 0)
  number_reads_back(last, 0)
  prove "{first}-{last}".cut('-') == (decimal(first), some(decimal(last)))
  prove number_in(decimal(first)) == first and number_in(decimal(last)) == last
}

// Names can have colons in them, as HLA-A*01:01 does, so both readings are tried.
fn find(known: Index, title: Str) -> Record {
  (name, range) = title.cut_last(':')
  if known.sequences.get(title) is some(whole) {
    if known.sequences.has(name) and range is some(text) and parse_range(text) is not none {
      fail Flaw.ambiguous
    }

    return record_of(title, whole, Piece { from: 0, to: whole.length })
  }

  text = range else fail Flaw.unknown_name
  sequence = known.sequences.get(name) else fail Flaw.unknown_name
  (first, last) = parse_range(text) else fail Flaw.bad_range
  to = last else sequence.length
  if first > sequence.length or to > sequence.length { fail Flaw.past_the_end }
  record_of(title, sequence, Piece { from: first - 1, to })
}

fn record_of(title: Str, sequence: Sequence, piece: Piece) -> Record {
  Record { title: title.bytes, sequence, pieces: [piece] }
}

// Returns the first and the last position, counted from 1. The last is none if it's left open.
fn parse_range(text: Str) -> (Size, Size?)? {
  (before, after) = text.cut('-')
  first = try parse_position(before)
  if after is some(digits) and not digits.is_empty() {
    last = try parse_position(digits)
    return if first <= last { (first, some(last)) } else { none }
  }

  (first, none)
}

fn parse_position(text: Str) -> Size? {
  claim result
    == if number_in(text) is some(number) and 1 <= number <= 1 << 56 { some(number) } else { none }

  position = try text.replace(",", "").parse_digits(10)
  if position == 0 { none } else { Size.of(position) }
}
