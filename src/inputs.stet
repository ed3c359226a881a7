// What a `get` is given: regions, BED lines and an index. Each may come from a pipe, which can only
// be read once. So they're all read before the job's first attempt, and kept for any later ones.
import cli
import io
import ./bed
import ./descriptors
import ./index { Index }
import ./source { Source }

// The inputs as the command line names them.
pub data Named {
  source_path: Path,
  index_path: Path,
  titles: List<Text>,
  regions_file: cli.FileOrDash?,
  bed_file: cli.FileOrDash?,
}

pub type Inputs {
  pub readonly titles: List<Text>,
  pub readonly bed_lines: List<bed.Line>,
  pub readonly known: Index,
  can_reread_index: Bool,
}

// Whichever of two inputs was read first would leave nothing for the other.
pub table Clash  | message: LogLine {
  standard_input | "--bed and --regions can't both be standard input"
  same_pipe      | "--bed and --regions can't both be the same pipe"
}

// Reads the inputs, and opens the source for the first attempt.
pub fn open(named: Named) -> (Source, Inputs) {
  // The index is read after the source is opened, so confirming that version covers the index too.
  claim before index.load(path) { path == named.index_path and Source.open returned _ }

  if named.regions_file is some(list) and named.bed_file is some(features) {
    keep_apart(list.path(), features.path())
  }

  var titles = copy named.titles, bed_lines = List<bed.Line>()
  if named.regions_file is some(list) { titles.append(read_titles(list.path())) }
  if named.bed_file is some(features) { bed_lines = read_bed_lines(features.path()) }

  origin = Source.open(named.source_path)
  can_reread_index = is_regular_file(named.index_path)
  (origin, Inputs { titles, bed_lines, known: index.load(named.index_path), can_reread_index })
}

// Opens the source for a later attempt. It may have a new index by now, so that's read afresh if
// it can be.
pub fn Inputs.reopen(edit self, named: Named) -> Source {
  claim before index.load(path) { path == named.index_path and Source.open returned _ }

  origin = Source.open(named.source_path)
  if @can_reread_index {
    @can_reread_index = is_regular_file(named.index_path)
    @known = index.load(named.index_path)
  }

  origin
}

fn keep_apart(list: Path?, features: Path?) {
  if descriptors.is_stdin(list) and descriptors.is_stdin(features) { fail Clash.standard_input }
  if descriptors.is_same_pipe(list, features) { fail Clash.same_pipe }
}

fn is_regular_file(path: Path) -> Bool { io.stat(path)?.kind == :file }

fn read_titles(list: Path?) -> List<Text> {
  var titles = List<Text>()
  io.reader_or_stdin(list).each_line(line => {
    if not line.trim().is_empty() { titles.push(line.trim().utf8_lossy()) }
  })

  titles
}

fn read_bed_lines(features: Path?) -> List<bed.Line> {
  bed.feature_lines(io.reader_or_stdin(features).read_all())
}
