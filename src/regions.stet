// A named stretch of sequence, written as samtools writes it: chr1, chr1:100 or chr1:100-200.
import ./fasta { Sequence, Span }
import ./index { Index }

// The letters from `from` up to, but not including, `to`, counted from 0. `title` is what was
// asked.
pub data Region { title: Text, sequence: Sequence, from: Size, to: Size }
  where from <= to <= sequence.length

pub fn Region.span(self) -> Span { @sequence.span_of(@from, @to) }

pub table Flaw | message: LogLine {
  unknown_name | "the index has no sequence of this name"
  bad_range    | "expected NAME, NAME:FIRST or NAME:FIRST-LAST, with 1 <= FIRST <= LAST"
  past_the_end | "it goes past the end of the sequence"
  ambiguous    | "it's both a name and a part of another sequence, so add :1- for the name"
}

pub data Invalid { title: Text, flaw: Flaw }

pub fn resolve(known: Index, title: Str) -> Region {
  // Whatever is accepted, the region is the one that the title spells out.
  claim if succeeds { result.title == title and result.is_as_titled(known) }
  claim never panics

  find(known, title) catch flaw { fail Invalid { title, flaw } }
}

pub spec fn Region.is_as_titled(self, known: Index) -> Bool {
  if known.sequences.get(@title) is some(whole) {
    return @sequence == whole and @from == 0 and @to == whole.length
  }

  (name, some(range)) = @title.cut_last(':') else return false
  (first, rest) = range.cut('-')
  last = rest else []
  known.sequences.get(name) == @sequence
    and number_in(first) == @from + 1
    and if last.is_empty() { @to == @sequence.length } else { number_in(last) == @to }
}

spec fn number_in(text: [u8]) -> Int? { text.replace(",", "").parse_digits(10) }

// NAME:FIRST-LAST is accepted just when the sequence has those positions, and gives just those.
pub proof fn a_range_gives_its_positions(
  known: Index,
  title: Str,
  name: Str,
  first: Size,
  last: Size,
) {
  require title == "{name}:{first}-{last}",
    known.sequences.has(name),
    not known.sequences.has(title)

  spec sequence = known.sequences[name]
  claim if 1 <= first <= last <= sequence.length {
    region = resolve(known, title)
    region.sequence == sequence and region.from + 1 == first and region.to == last
  } else {
    resolve(known, title) fails _
  }

  number_reads_back(first, 0)
  number_reads_back(last, 0)
  prove "{first}-{last}".cut('-') == (decimal(first), some(decimal(last)))
  prove number_in(decimal(first)) == first and number_in(decimal(last)) == last
}

// Names can have colons in them, as HLA-A*01:01 does, so both readings are tried.
fn find(known: Index, title: Str) -> Region {
  (name, range) = title.cut_last(':')
  if known.sequences.get(title) is some(whole) {
    if known.sequences.has(name) and range is some(text) and parse_range(text) is not none {
      fail Flaw.ambiguous
    }

    return Region { title, sequence: whole, from: 0, to: whole.length }
  }

  text = range else fail Flaw.unknown_name
  sequence = known.sequences.get(name) else fail Flaw.unknown_name
  (first, last) = parse_range(text) else fail Flaw.bad_range
  to = last else sequence.length
  if first > sequence.length or to > sequence.length { fail Flaw.past_the_end }
  Region { title, sequence, from: first - 1, to }
}

// Returns the first and the last position, counted from 1. The last is none if it's left open.
fn parse_range(text: Str) -> (Size, Size?)? {
  (before, after) = text.cut('-')
  first = try parse_position(before)
  if after is some(digits) and not digits.is_empty() {
    last = try parse_position(digits)
    return if first <= last { (first, some(last)) } else { none }
  }

  (first, none)
}

fn parse_position(text: Str) -> Size? {
  claim result
    == if number_in(text) is some(number) and 1 <= number <= 1 << 56 { some(number) } else { none }

  position = try text.replace(",", "").parse_digits(10)
  if position == 0 { none } else { Size.of(position) }
}
