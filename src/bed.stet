// The features of a BED file. Each line has fields with tabs between them, and begins with a
// sequence's name, START and END. Positions count from 0, and END isn't included.
import ./fasta { Sequence }
import ./index { Index }
import ./records { Piece, Record }

// A line that describes a feature. Its number counts the skipped lines too.
pub data Line { number: Int, text: List<u8> }

pub data Options {
  uses_strand: Bool = false,
  splits: Bool = false,
  upstream: Size = 0,
  downstream: Size = 0,
}

pub table Flaw     | message: LogLine {
  too_few_fields   | "expected a sequence's name, START and END, with tabs between them"
  unknown_name     | "the index has no sequence of this name"
  bad_position     | "START and END must be plain digits"
  start_after_end  | "START exceeds END"
  past_the_end     | "END exceeds the sequence's length"
  bad_strand       | "the strand must be +, - or ."
  bad_exon_number  | "the exons' count, sizes and starts must be plain digits"
  wrong_exon_count | "the exons' sizes and starts must each have as many items as their count"
  empty_exon       | "an exon is empty"
  unordered_exons  | "the exons overlap or are out of order"
  loose_exons      | "the first exon must begin at START, and the last must end at END"
  no_letters       | "its record would have no letters"
}

pub data Invalid { line_number: Int, flaw: Flaw }

pub fn feature_lines(contents: [u8]) -> List<Line> {
  var lines = List<Line>(), number = 0
  for line in contents.split('\n') {
    number += 1
    text = line.strip_suffix("\r") else line
    if not is_skipped(text) { lines.push(Line { number, text }) }
  }

  lines
}

fn is_skipped(text: [u8]) -> Bool {
  text.trim().is_empty()
    or text.starts_with("#")
    or text.starts_with("track ")
    or text.starts_with("browser ")
}

pub fn resolve(known: Index, line: Line, options: Options) -> Record {
  // A line is accepted just when it keeps the rules, and gives the record that it spells out.
  claim succeeds == is_good(line, known, options)
  claim if succeeds { is_as_written(result, line, known, options) }
  claim if fails Invalid(e) { e.line_number == line.number }

  // Whatever a line says, its record has some letters, and none of them twice or out of order.
  claim if succeeds {
    not result.pieces.is_empty()
      and (every piece in result.pieces { piece.from < piece.to })
      and every i in 1..result.pieces.size { result.pieces[i - 1].to <= result.pieces[i].from }
  }

  record_of(known, line.text.split('\t').list(), options) catch flaw {
    fail Invalid { line_number: line.number, flaw }
  }
}

fn record_of(known: Index, fields: [[u8]], options: Options) -> Record {
  if fields.size < 3 { fail Flaw.too_few_fields }
  name = fields[0].utf8() else fail Flaw.unknown_name
  sequence = known.sequences.get(name) else fail Flaw.unknown_name
  start = fields[1].parse_size_clamped() else fail Flaw.bad_position
  end = fields[2].parse_size_clamped() else fail Flaw.bad_position
  if start > end { fail Flaw.start_after_end }
  if end > sequence.length { fail Flaw.past_the_end }

  is_reversed = options.uses_strand and is_on_minus_strand(fields)
  feature = Piece { from: start, to: end }
  var pieces: List<Piece> = [feature]
  if options.splits and fields.size >= 12 { pieces = exons_of(fields, feature) }

  extent = with_flanks(feature, sequence, is_reversed, options)
  if extent.from == extent.to { fail Flaw.no_letters }
  pieces[0].from = extent.from
  pieces[pieces.size - 1].to = extent.to

  title = title_of(fields, sequence, extent, is_reversed)
  Record { title, sequence, pieces, is_reversed }
}

fn is_on_minus_strand(fields: [[u8]]) -> Bool {
  strand = fields.get(5) else return false
  match strand {
    ['-'] => true
    ['+'] | ['.'] => false
    else => fail Flaw.bad_strand
  }
}

fn exons_of(fields: [[u8]], feature: Piece) -> List<Piece> {
  claim succeeds == has_good_exons(fields, feature.to - feature.from)
  claim if succeeds { has_joins(result, fields, feature.from) }

  count = fields[9].parse_size_clamped() else fail Flaw.bad_exon_number
  (sizes, starts) = (parse_list(fields[10]), parse_list(fields[11]))
  if sizes.size != count or starts.size != count { fail Flaw.wrong_exon_count }
  if sizes.has(0) { fail Flaw.empty_exon }
  for i in 1..count {
    if starts[i] < starts[i - 1] + sizes[i - 1] { fail Flaw.unordered_exons }
  }

  if starts[0] != 0 or feature.from + starts[count - 1] + sizes[count - 1] != feature.to {
    fail Flaw.loose_exons
  }

  List.filled_by(count, i => {
    Piece { from: feature.from + starts[i], to: feature.from + starts[i] + sizes[i] }
  })
}

// A list has at least one number, and may end in a comma.
fn parse_list(list: [u8]) -> List<Size> {
  spec numbers = numbers_in(list)
  claim succeeds == every number in numbers { number >= 0 }
  claim if succeeds {
    result.size == numbers.size
      and result.size > 0
      and every i, number in numbers { result[i] == number }
  }

  items = (list.strip_suffix(",") else list).split(',')
  items.map(item => item.parse_size_clamped() else fail Flaw.bad_exon_number)
}

// Upstream is what's printed first, so a reversed record has it at the higher positions.
fn with_flanks(feature: Piece, sequence: Sequence, is_reversed: Bool, options: Options) -> Piece {
  below = if is_reversed { options.downstream } else { options.upstream }
  above = if is_reversed { options.upstream } else { options.downstream }
  Piece { from: max(feature.from - below, 0), to: min(feature.to + above, sequence.length) }
}

fn title_of(fields: [[u8]], sequence: Sequence, extent: Piece, is_reversed: Bool) -> List<u8> {
  place = "{sequence.name}:{extent.from + 1}-{extent.to}{if is_reversed { "(-)" } else { "" }}"
  if fields.get(3) is some(name) and not name.is_empty() and name != ".".bytes {
    return concat([name, " ", place])
  }

  place.into_bytes()
}

// The rules, for the claims on `resolve`

spec fn is_good(line: Line, known: Index, options: Options) -> Bool {
  fields = line.text.parts('\t')
  sequence = sequence_in(fields, known) else return false
  (start, end) = (number_in(field(fields, 2)), number_in(field(fields, 3)))
  (low, high) = extent_in(fields, sequence, options)
  0 <= start <= end <= sequence.length
    and low < high
    and (if options.uses_strand and fields.size >= 6 { field(fields, 6) is ['+'] | ['-'] | ['.'] })
    and if is_split(fields, options) { has_good_exons(fields, end - start) }
}

spec fn has_good_exons(fields: [[u8]], length: Int) -> Bool {
  count = number_in(field(fields, 10))
  (sizes, starts) = (numbers_in(field(fields, 11)), numbers_in(field(fields, 12)))
  count > 0
    and sizes.size == count
    and starts.size == count
    and (every i in 0..count { sizes[i] > 0 and starts[i] >= 0 })
    and (every i in 1..count { starts[i - 1] + sizes[i - 1] <= starts[i] })
    and starts[0] == 0
    and starts[count - 1] + sizes[count - 1] == length
}

pub spec fn is_as_written(record: Record, line: Line, known: Index, options: Options) -> Bool {
  fields = line.text.parts('\t')
  (low, high) = extent_in(fields, record.sequence, options)
  name: [u8] = if field(fields, 4) is [] | ['.'] { [] } else { field(fields, 4) + [' '] }
  mark = if record.is_reversed { "(-)" } else { "" }
  sequence_in(fields, known) == record.sequence
    and record.is_reversed == is_minus(fields, options)
    and record.title == name + "{record.sequence.name}:{low + 1}-{high}{mark}".bytes
    and record.pieces.first()?.from == low
    and record.pieces.last()?.to == high
    and if is_split(fields, options) {
      has_joins(record.pieces, fields, number_in(field(fields, 2)))
    } else {
      record.pieces.size == 1
    }
}

// Whether the pieces are the line's exons, apart from the two outer ends.
spec fn has_joins(pieces: [Piece], fields: [[u8]], start: Int) -> Bool {
  (sizes, starts) = (numbers_in(field(fields, 11)), numbers_in(field(fields, 12)))
  pieces.size == sizes.size and pieces.size == starts.size and every i in 1..pieces.size {
    pieces[i - 1].to == start + starts[i - 1] + sizes[i - 1] and pieces[i].from == start + starts[i]
  }
}

// START and END, with the flanks.
spec fn extent_in(fields: [[u8]], sequence: Sequence, options: Options) -> (Int, Int) {
  (start, end) = (number_in(field(fields, 2)), number_in(field(fields, 3)))
  if is_minus(fields, options) {
    (max(start - options.downstream, 0), min(end + options.upstream, sequence.length))
  } else {
    (max(start - options.upstream, 0), min(end + options.downstream, sequence.length))
  }
}

spec fn sequence_in(fields: [[u8]], known: Index) -> Sequence? {
  known.sequences.get(try field(fields, 1).utf8())
}

spec fn is_minus(fields: [[u8]], options: Options) -> Bool {
  options.uses_strand and field(fields, 6) == ['-']
}

spec fn is_split(fields: [[u8]], options: Options) -> Bool { options.splits and fields.size >= 12 }

// Fields count from 1 here, as in README.md.
spec fn field(fields: [[u8]], number: Int) -> [u8] { fields.get(number - 1) else [] }

// This is -1 for anything but plain digits.
spec fn number_in(text: [u8]) -> Int {
  is_plain = text.size > 0 and every byte in text { '0' <= byte <= '9' }
  if is_plain { min(value_of_digits(text, 10), Size.largest()) } else { -1 }
}

spec fn numbers_in(list: [u8]) -> [Int] {
  (list.strip_suffix(",") else list).parts(',').map(item => number_in(item))
}
