// Checks regions against the file's bytes, and prints them as FASTA records.
import io
import ./fasta { Sequence, Span }
import ./fill { Job }
import ./output { Output }
import ./regions { Region }
import ./sparse { copy_reads_as }

// A region is read this much at a time, so that a whole chromosome needs little memory.
const chunk_bytes = 1 << 20

// How many letters at the start of a sequence are checked, to see that its lines have the length
// that the index says.
const head_letters = 1024

// A line that's longer than this may be a whole chromosome, so it isn't fetched just to check it.
const longest_checked_line = 1024

// How far to look for a header at first. The search goes on if that isn't enough.
const margin_bytes = 256

// The file doesn't have this sequence where the index says.
pub data StaleIndex { name: Text }

// Fails unless the file, which has `file_size` bytes, agrees with the index about these regions. An
// index that's left over from another version would otherwise give the wrong letters.
pub fn check<E>(wanted: [Region], file_size: Size, read_bytes: fn(Span) -> List<u8> fails E)
    fails E | StaleIndex {
  for _, sequence in sequences_of(wanted, file_size) {
    if not has_header(sequence, read_bytes) or not has_end(sequence, file_size, read_bytes) {
      fail StaleIndex { name: sequence.name }
    }

    check_layout(sequence, head_of(sequence), read_bytes)
  }

  for region in wanted {
    for span in lines_of(region) { check_layout(region.sequence, span, read_bytes) }
  }
}

// Returns the bytes that `check` and `write` will read, so that they can all be fetched together.
// `check` only reads more if it meets a very long header, or a long run of blank lines.
pub fn needed_spans(wanted: [Region], file_size: Size) -> List<Span> {
  var spans = wanted.flat_map(lines_of)
  for _, sequence in sequences_of(wanted, file_size) {
    spans.push(before_start(sequence, margin_bytes))
    spans.push(head_of(sequence))
    spans.push(from_end(sequence, margin_bytes, file_size))
  }

  spans
}

// Returns the sequences that the regions are in, once each. They all have to fit in the file.
fn sequences_of(wanted: [Region], file_size: Size) -> Map<Text, Sequence> {
  var sequences = Map<Text, Sequence>()
  for region in wanted {
    if region.sequence.end() > file_size { fail StaleIndex { name: region.sequence.name } }
    sequences[region.sequence.name] = region.sequence
  }

  sequences
}

fn head_of(sequence: Sequence) -> Span { sequence.span_of(0, min(sequence.length, head_letters)) }

// Returns the region with the rest of its lines, and the line break on each side of those. One that
// has no break in it would otherwise pass, wherever the file's lines really are.
fn lines_of(region: Region) -> List<Span> {
  sequence = region.sequence
  width = sequence.line_letters

  // These take in the last letter of the line before, and the first of the line after.
  from = max(region.from / width * width - 1, 0)
  to = min(region.to.round_up(width) + 1, sequence.length)
  if min(width, sequence.length) <= longest_checked_line { return [sequence.span_of(from, to)] }
  [sequence.span_of(from, from + 2), region.span(), sequence.span_of(to - 2, to)]
}

fn before_start(sequence: Sequence, size: Int) -> Span {
  Span { from: max(sequence.offset - size, 0), to: sequence.offset }
}

// This begins with the sequence's last byte, or with the end of its header if it's empty.
fn from_end(sequence: Sequence, size: Int, file_size: Size) -> Span {
  Span { from: sequence.end() - 1, to: min(sequence.end() + size, file_size) }
}

// Whether the line before the first letter is a header with this sequence's name.
fn has_header<E>(sequence: Sequence, read_bytes: fn(Span) -> List<u8> fails E) -> Bool fails E {
  var size = margin_bytes
  loop {
    span = before_start(sequence, size)
    bytes = read_bytes(span)
    lines = bytes.strip_suffix("\n") else return false
    if lines.find_last('\n') is some(at) { return is_header_of(sequence, lines[at + 1..]) }
    if span.from == 0 { return is_header_of(sequence, lines) }
    size *= 2
  }
}

fn is_header_of(sequence: Sequence, line: [u8]) -> Bool {
  fasta.name_in_header(line) is some(name) and name == sequence.name.bytes
}

// Whether the last letter is there, with only blanks between it and the next header or the end.
fn has_end<E>(sequence: Sequence, file_size: Size, read_bytes: fn(Span) -> List<u8> fails E) -> Bool
    fails E {
  var size = margin_bytes
  loop {
    span = from_end(sequence, size, file_size)
    bytes = read_bytes(span)
    if sequence.length > 0 and not fasta.is_letter(bytes[0]) { return false }
    if bytes[1..].find_where(byte => not fasta.is_blank(byte)) is some(blanks) {
      return bytes[blanks..].starts_with("\n>")
    }

    if span.to == file_size { return true }
    size *= 2
  }
}

fn check_layout<E>(sequence: Sequence, span: Span, read_bytes: fn(Span) -> List<u8> fails E)
    fails E | StaleIndex {
  for from in span.from..span.to by chunk_bytes {
    _ = letters_of(sequence, from, read_bytes(chunk_of(span, from)))
  }
}

fn chunk_of(span: Span, from: Size) -> Span { Span { from, to: min(from + chunk_bytes, span.to) } }

fn letters_of(sequence: Sequence, at: Size, bytes: [u8]) -> List<u8> {
  sequence.letters(at, bytes) else fail StaleIndex { name: sequence.name }
}

// A region's FASTA record: its title, and then the letter at each of its positions in `file`, with
// `width` of them in a line, or all of them if that's 0.
pub spec fn record(region: Region, width: Size, file: [u8]) -> [u8] {
  last_break: [u8] = if column_after(region.to - region.from, width) > 0 { ['\n'] } else { [] }
  record_up_to(region.to, region, width, file) + last_break
}

spec fn record_up_to(position: Int, region: Region, width: Size, file: [u8]) -> [u8] {
  ">{region.title}\n".bytes
    + wrapped(region.sequence.letters_in(file, region.from, position), width, 0)
}

// Prints each region's record. The job has to have their blocks.
pub fn write(wanted: [Region], width: Size, job: Job) {
  claim never uses files except [files.read]

  // Whatever the copy holds, all of each region is printed, once and in order, and nothing else is.
  claim every file: List<u8> {
    if succeeds and copy_reads_as(file) {
      io.printed() == wanted.flat_map(region => record(region, width, file))
    }
  }

  // It only refuses a region that isn't laid out as the index says.
  claim every file: List<u8> {
    if fails StaleIndex(_) and copy_reads_as(file) {
      any region in wanted { not region.sequence.is_laid_out(file, region.span()) }
    }
  }

  var out = Output()
  for done, region in wanted {
    invariant every file: List<u8> {
      if copy_reads_as(file) {
        out.so_far() == wanted[..done].flat_map(each => record(each, width, file))
      }
    }

    write_record(region, width, job, edit out)
  }

  out.flush()
}

fn write_record(region: Region, width: Size, job: Job, edit out: Output) {
  claim every file: List<u8> {
    if succeeds and copy_reads_as(file) {
      out.so_far() == old out.pending + record(region, width, file)
    }
  }

  claim every file: List<u8> {
    if fails StaleIndex(_) and copy_reads_as(file) {
      not region.sequence.is_laid_out(file, region.span())
    }
  }

  sequence = region.sequence
  span = region.span()
  out.add(">{region.title}\n")
  var column: Size = 0, from = span.from
  spec var position: Int = region.from
  while from < span.to {
    invariant span.from <= from <= span.to
    invariant region.to - position == sequence.places_before(span.to) - sequence.places_before(from)
    invariant position >= region.from and column == column_after(position - region.from, width)
    invariant every file: List<u8> {
      if copy_reads_as(file) {
        out.so_far() == old out.pending + record_up_to(position, region, width, file)
      }
    }

    chunk = chunk_of(span, from)
    letters = read_letters(sequence, chunk, job)
    prove every file: List<u8> {
      record_up_to(position + letters.size, region, width, file)
        == record_up_to(position, region, width, file)
          + wrapped(sequence.letters_in(file, position, position + letters.size), width, column)
    } by {
      record_grows(region, width, file, position, position + letters.size)
    }

    proof columns_add_up(position - region.from, letters.size, width)
    out.add(wrap(letters, width, edit column))
    from = chunk.to
    spec position += letters.size
  }

  if column > 0 { out.add("\n") }
}

fn read_letters(sequence: Sequence, chunk: Span, job: Job) -> List<u8> {
  spec from = sequence.places_before(chunk.from)
  spec to = sequence.places_before(chunk.to)
  claim if succeeds { result.size == to - from }
  claim every file: List<u8> {
    if succeeds and copy_reads_as(file) { result == sequence.letters_in(file, from, to) }
  } by {
    fasta.unbroken_is_exact(sequence, file, chunk.from, chunk.to)
  }

  letters_of(sequence, chunk.from, job.read(chunk))
}

// Breaks letters into lines. `column` is how many letters the unfinished line has.
fn wrap(letters: [u8], width: Size, edit column: Size) -> List<u8> {
  require width == 0 or column < width

  // Wrapping adds line breaks, and changes nothing else.
  claim result.filter(byte => byte != '\n') == letters.filter(byte => byte != '\n')

  // They come just where a line is full.
  claim result == wrapped(letters, width, old column)
  claim column == column_after(old column + letters.size, width)

  var lines = List<u8>(), done = 0
  while done < letters.size {
    invariant 0 <= done <= letters.size and column == column_after(old column + done, width)
    invariant lines == wrapped(letters[..done], width, old column)

    end = if width == 0 { letters.size } else { min(done + width - column, letters.size) }
    proof wraps_in_pieces(letters[..done], letters[done..end], width, old column)
    proof wraps_one_line(letters[done..end], width, column)
    prove letters[..end] == letters[..done] + letters[done..end]
    lines.extend(letters[done..end])
    column += end - done
    done = end
    if column == width {
      lines.push('\n')
      column = 0
    }
  }

  lines
}

// The letters, with a line break after each one that fills a line. The first line has `column`
// letters already.
spec fn wrapped(letters: [u8], width: Size, column: Int) -> [u8] {
  last = letters.last() else return []
  line_break: [u8] = if column_after(column + letters.size, width) == 0 { ['\n'] } else { [] }
  wrapped(letters[..letters.size - 1], width, column) + [last] + line_break
}

spec fn column_after(count: Int, width: Size) -> Int {
  if width == 0 { count } else { count % width }
}

proof fn wraps_in_pieces(first: [u8], second: [u8], width: Size, column: Int) {
  require column >= 0
  decreases second.size
  claim wrapped(first + second, width, column)
    == wrapped(first, width, column)
      + wrapped(second, width, column_after(column + first.size, width))

  if not second.is_empty() {
    wraps_in_pieces(first, second[..second.size - 1], width, column)
    columns_add_up(column + first.size, second.size, width)
  }
}

proof fn columns_add_up(count: Int, more: Int, width: Size) {
  require count >= 0, more >= 0
  claim column_after(column_after(count, width) + more, width) == column_after(count + more, width)
}

proof fn wraps_one_line(letters: [u8], width: Size, column: Int) {
  require column >= 0, width == 0 or (column < width and column + letters.size <= width)
  decreases letters.size
  claim wrapped(letters, width, column)
    == if width > 0 and column + letters.size == width { letters + ['\n'] } else { letters }

  if not letters.is_empty() { wraps_one_line(letters[..letters.size - 1], width, column) }
}

proof fn record_grows(region: Region, width: Size, file: [u8], from: Int, to: Int) {
  require region.from <= from <= to

  spec before = region.sequence.letters_in(file, region.from, from)
  spec added = region.sequence.letters_in(file, from, to)
  claim record_up_to(to, region, width, file)
    == record_up_to(from, region, width, file)
      + wrapped(added, width, column_after(from - region.from, width))

  prove region.sequence.letters_in(file, region.from, to) == before + added
  wraps_in_pieces(before, added, width, 0)
}
