// The index command, for a source that came without an index. It takes the file in chunks, since
// one line may be a whole chromosome.
import ./destinations { Destination }
import ./fasta { Span }
import ./output
import ./source { Source }

const chunk_bytes = 1 << 20

pub table Flaw  | message: LogLine {
  bad_header    | "expected a header, with \">\", a name and a line break"
  not_letters   | "a sequence can't have spaces or unprintable characters in it"
  uneven_lines  | "only the last line of a sequence can differ in length, and it can't be longer"
  repeated_name | "an earlier sequence has the same name"
}

pub data Invalid { line_number: Int, flaw: Flaw }

// What has been read of a line. Only a header's text is kept.
data Line { header: List<u8>? = none, letters: Int = 0, bytes: Int = 0 }

// A line of the index. Once a sequence `has_ended`, only blank lines may come before the next.
data Entry {
  offset: Int,
  length: Int = 0,
  line_letters: Int = 0,
  line_bytes: Int = 0,
  has_ended: Bool = false,
}

type Indexer {
  entries: List<(Text, Entry)> = [],
  names: Set<Text> = Set(),
  line: Line = Line {},
  line_number: Int = 1,
  line_offset: Int = 0,
}

pub fn run(source_path: Path, destination: Destination) {
  claim never uses files except [files.read, output.write_file]
  claim before output.write_file(path, _) {
    destination == :file(path) and destination.spares(source_path)
  }

  origin = Source.open(source_path)
  size = origin.stamp.size
  var indexer = Indexer {}
  for from in 0..size by chunk_bytes {
    indexer.add(origin.read(Span { from, to: min(from + chunk_bytes, size) }))
  }

  origin.confirm()
  text = indexer.finish()
  destination.keep_apart_from(:source, source_path)
  match destination {
    :standard_output => output.print(text)
    :file(path) => output.save(path, send => send(text))
  }
}

fn Indexer.add(edit self, chunk: [u8]) {
  var at = 0
  while at < chunk.size {
    end = at + chunk[at..].find_or_end('\n')
    @extend_line(chunk[at..end])
    if end < chunk.size { @end_line() }
    at = end + 1
  }
}

fn Indexer.finish(edit self) -> Text {
  if @line.header is not none { fail @invalid(:bad_header) }
  if @line.bytes > 0 { @end_line() }
  var text = ""
  for (name, entry) in @entries {
    text.add("{name}\t{entry.length}\t{entry.offset}\t{entry.line_letters}\t{entry.line_bytes}\n")
  }

  text
}

fn Indexer.invalid(self, flaw: Flaw) -> Invalid { Invalid { line_number: @line_number, flaw } }

fn Indexer.extend_line(edit self, part: [u8]) {
  if @line.bytes == 0 and part.starts_with(">") { @line.header = List<u8>() }
  if edit @line.header is some(header) {
    header.extend(part)
  } else if @entries.is_empty() {
    if not part.all(fasta.is_blank) { fail @invalid(:bad_header) }
  } else {
    has_blanks = @line.bytes > @line.letters
    letters = if has_blanks {
      0
    } else {
      part.find_where(b => not fasta.is_letter(b)) else part.size
    }

    if not part[letters..].all(fasta.is_blank) { fail @invalid(:not_letters) }
    @line.letters += letters
  }

  @line.bytes += part.size
}

fn Indexer.end_line(edit self) {
  Line { header, letters, bytes } = replace(edit @line, Line {})
  @line_offset += bytes + 1
  if header is some(text) {
    name = fasta.name_in_header(text)?.utf8() else fail @invalid(:bad_header)
    if @names.has(name) { fail @invalid(:repeated_name) }
    @names.add(name)
    @entries.push((name, Entry { offset: @line_offset }))
  } else if not @entries.is_empty() {
    if not @entries[@entries.size - 1].1.add_line(letters, bytes + 1) {
      fail @invalid(:uneven_lines)
    }
  }

  @line_number += 1
}

// Returns false if an index can't describe a sequence that has this line next.
fn Entry.add_line(edit self, letters: Int, bytes: Int) -> Bool {
  if letters == 0 {
    @has_ended = true
    return true
  }

  if @length == 0 { (@line_letters, @line_bytes) = (letters, bytes) }
  if @has_ended or letters > @line_letters { return false }
  @has_ended = letters < @line_letters or bytes != @line_bytes
  @length += letters
  true
}
