// The command line, and the exit code and message for each way that a command can fail.
import cli
import io
import ./answer
import ./fasta { Span }
import ./index
import ./regions

// Reads stretches of a huge FASTA file.
type Command =
  | get(source: cli.File, region: List<Text>, Get)  // print regions, such as chr1:100-200, as FASTA

data Get {
  index: cli.File?,          // the source's index, if it isn't SOURCE.fai
  regions: cli.FileOrDash?,  // more regions, one on each line
  width: Size = 60,          // letters in a line of output, or 0 for one line
}

Command is cli.Cli
Get is cli.Cli { regions as "-r --regions FILE", width as "-w --width N" }

table Exit    | code: u8 {
  bad_request | 1
  file_error  | 3
}

fn index_path(source: Path, chosen: cli.File?) -> Path {
  if chosen is some(file) { file.path() } else { "{source}.fai" }
}

fn read_titles(list: Path?) -> List<Text> {
  var titles = List<Text>()
  io.reader_or_stdin(list).each_line(line => {
    if not line.trim().is_empty() { titles.push(line.trim().utf8_lossy()) }
  })

  titles
}

fn get(source: Path, operands: [Text], options: Get) {
  var titles = copy operands
  if options.regions is some(list) {
    titles.append(read_titles(list.path()))
  } else if titles.is_empty() {
    fail cli.invalid("fillref", "name a region, or a file of them with --regions")
  }

  known = index.parse(io.read(index_path(source, options.index)))
  wanted = titles.map(title => regions.resolve(known, title))
  file = io.open(source)
  answer.check(wanted, file.size(), span => read_span(file, span))
  io.with_stdout(add => answer.write(wanted, options.width, span => read_span(file, span), add))
}

fn read_span(file: io.File, span: Span) -> List<u8> {
  file.read_exact(span.from, span.size()) else fail file.error(:changed)
}

fn run() {
  match cli.read<Command>("fillref") {
    :get(source, titles, options) => get(source.path(), titles, options)
  }
}

fn stop(exit: Exit, message: LogLine) -> u8 { io.report(exit.code, "fillref: {message}") }

fn main() -> u8 {
  run() catch failure {
    return match failure {
      cli.Error(e) => cli.report(e)
      index.Invalid(e) => stop(:bad_request, "line {e.line_number} of the index: {e.flaw.message}")
      regions.Invalid(e) => stop(:bad_request, "region {e.title}: {e.flaw.message}")
      answer.StaleIndex(e) => stop(:bad_request, "the index doesn't match the source at {e.name}")
      io.Error(e) => stop(:file_error, "{e}")
    }
  }

  0
}
