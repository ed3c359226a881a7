// The index of a FASTA file, in the .fai format of samtools. Each line has five fields with tabs
// between them: a sequence's name, its length, its offset, and the letters and bytes in a line.
import io
import ./fasta { Sequence }

pub type Index { pub readonly sequences: Map<Text, Sequence> }
  claim every name, sequence in @sequences { sequence.name == name }

pub table Flaw    | message: LogLine {
  not_five_fields | "expected a name and four numbers, with tabs between them"
  impossible      | "no FASTA file has a sequence with these numbers"
  repeated_name   | "an earlier line has the same name"
}

pub data Invalid { line_number: Int, flaw: Flaw }

// The source doesn't have this sequence where the index says.
pub data Stale { name: Text }

// The index is the one that the user chose, or else the one beside the source.
pub fn path_for(source_path: Path, chosen: Path?) -> Path { chosen else "{source_path}.fai" }

pub fn load(path: Path) -> Index { parse(io.read(path)) }

pub fn parse(contents: [u8]) -> Index {
  var sequences = Map<Text, Sequence>(), line_number = 0
  for line in contents.split('\n') {
    line_number += 1
    if line.trim().is_empty() { continue }
    sequence = parse_line(line.trim_end()) catch flaw { fail Invalid { line_number, flaw } }
    if sequences.has(sequence.name) { fail Invalid { line_number, flaw: :repeated_name } }
    sequences[sequence.name] = sequence
  }

  Index { sequences }
}

fn parse_line(line: [u8]) -> Sequence {
  text = line.utf8() else fail Flaw.not_five_fields
  fields = text.split('\t').list()
  if fields.size != 5 or fields[0].is_empty() { fail Flaw.not_five_fields }
  (length, offset) = (parse_number(fields[1]), parse_number(fields[2]))
  (line_letters, line_bytes) = (parse_number(fields[3]), parse_number(fields[4]))

  // A header comes first, and takes at least ">", the name and a line break.
  if offset < fields[0].size + 2 { fail Flaw.impossible }

  // An empty sequence has no lines, so what the index says of them doesn't matter.
  if length == 0 {
    return Sequence { name: fields[0], length, offset, line_letters: 1, line_bytes: 2 }
  }

  // A sequence of one line may end the file without a line break.
  least_break = if length > line_letters { 1 } else { 0 }
  if line_letters == 0 or line_bytes < line_letters + least_break { fail Flaw.impossible }

  // With this, the offset of every letter is known to be a Size.
  lines_bytes = length.ceil_div(line_letters).checked_mul(line_bytes) else fail Flaw.impossible
  if lines_bytes > (1 << 56) - offset { fail Flaw.impossible }
  Sequence { name: fields[0], length, offset, line_letters, line_bytes }
}

fn parse_number(field: Str) -> Size {
  number = field.parse_digits(10) else fail Flaw.not_five_fields
  Size.of(number) else fail Flaw.impossible
}
