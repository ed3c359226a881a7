// The features of a BED file. Each line has fields with tabs between them, and begins with a
// sequence's name, START and END. Positions count from 0, and END isn't included.
import ./fasta { Sequence }
import ./index { Index }
import ./records { Piece, Record }

// A line that describes a feature. Its number counts the skipped lines too.
pub data Line { number: Int, text: List<u8> }

pub data Options {
  uses_strand: Bool = false,
  splits: Bool = false,
  upstream: Size = 0,
  downstream: Size = 0,
}

pub table Flaw     | message: LogLine {
  too_few_fields   | "expected a sequence's name, START and END, with tabs between them"
  unknown_name     | "the index has no sequence of this name"
  bad_position     | "START and END must be plain digits"
  start_after_end  | "START exceeds END"
  past_the_end     | "END exceeds the sequence's length"
  bad_strand       | "the strand must be +, - or ."
  bad_exon_number  | "the exons' count, sizes and starts must be plain digits"
  wrong_exon_count | "the exons' sizes and starts must each have as many items as their count"
  empty_exon       | "an exon is empty"
  unordered_exons  | "the exons overlap or are out of order"
  loose_exons      | "the first exon must begin at START, and the last must end at END"
  no_letters       | "its record would have no letters"
}

pub data Invalid { line_number: Int, flaw: Flaw }

pub fn feature_lines(contents: [u8]) -> List<Line> {
  var lines = List<Line>(), number = 0
  for line in contents.split('\n') {
    number += 1
    text = line.strip_suffix("\r") else line
    if not is_skipped(text) { lines.push(Line { number, text }) }
  }

  lines
}

fn is_skipped(text: [u8]) -> Bool {
  text.trim().is_empty()
    or text.starts_with("#")
    or text.starts_with("track ")
    or text.starts_with("browser ")
}

pub fn resolve(known: Index, line: Line, options: Options) -> Record {
  record_of(known, line.text.split('\t').list(), options) catch flaw {
    fail Invalid { line_number: line.number, flaw }
  }
}

fn record_of(known: Index, fields: [[u8]], options: Options) -> Record {
  if fields.size < 3 { fail Flaw.too_few_fields }
  name = fields[0].utf8() else fail Flaw.unknown_name
  sequence = known.sequences.get(name) else fail Flaw.unknown_name
  start = fields[1].parse_size_clamped() else fail Flaw.bad_position
  end = fields[2].parse_size_clamped() else fail Flaw.bad_position
  if start > end { fail Flaw.start_after_end }
  if end > sequence.length { fail Flaw.past_the_end }

  is_reversed = options.uses_strand and is_on_minus_strand(fields)
  feature = Piece { from: start, to: end }
  var pieces: List<Piece> = [feature]
  if options.splits and fields.size >= 12 { pieces = exons_of(fields, feature) }

  extent = with_flanks(feature, sequence, is_reversed, options)
  if extent.from == extent.to { fail Flaw.no_letters }
  pieces[0].from = extent.from
  pieces[pieces.size - 1].to = extent.to

  title = title_of(fields, sequence, extent, is_reversed)
  Record { title, sequence, pieces, is_reversed }
}

fn is_on_minus_strand(fields: [[u8]]) -> Bool {
  strand = fields.get(5) else return false
  match strand {
    ['-'] => true
    ['+'] | ['.'] => false
    else => fail Flaw.bad_strand
  }
}

fn exons_of(fields: [[u8]], feature: Piece) -> List<Piece> {
  count = fields[9].parse_size_clamped() else fail Flaw.bad_exon_number
  (sizes, starts) = (parse_list(fields[10]), parse_list(fields[11]))
  if sizes.size != count or starts.size != count { fail Flaw.wrong_exon_count }
  if sizes.has(0) { fail Flaw.empty_exon }
  for i in 1..count {
    if starts[i] < starts[i - 1] + sizes[i - 1] { fail Flaw.unordered_exons }
  }

  if starts[0] != 0 or feature.from + starts[count - 1] + sizes[count - 1] != feature.to {
    fail Flaw.loose_exons
  }

  List.filled_by(count, i => {
    Piece { from: feature.from + starts[i], to: feature.from + starts[i] + sizes[i] }
  })
}

// A list has at least one number, and may end in a comma.
fn parse_list(field: [u8]) -> List<Size> {
  items = (field.strip_suffix(",") else field).split(',')
  items.map(item => item.parse_size_clamped() else fail Flaw.bad_exon_number)
}

// Upstream is what's printed first, so a reversed record has it at the higher positions.
fn with_flanks(feature: Piece, sequence: Sequence, is_reversed: Bool, options: Options) -> Piece {
  below = if is_reversed { options.downstream } else { options.upstream }
  above = if is_reversed { options.upstream } else { options.downstream }
  Piece { from: max(feature.from - below, 0), to: min(feature.to + above, sequence.length) }
}

fn title_of(fields: [[u8]], sequence: Sequence, extent: Piece, is_reversed: Bool) -> List<u8> {
  place = "{sequence.name}:{extent.from + 1}-{extent.to}{if is_reversed { "(-)" } else { "" }}"
  if fields.get(3) is some(name) and not name.is_empty() and name != ".".bytes {
    return concat([name, " ", place])
  }

  place.into_bytes()
}
