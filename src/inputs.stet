// What a `get` is given: regions, BED lines and an index. Each may come from a pipe, which can only
// be read once. So they're all read here, and `Inputs` keeps them for a job that starts over.
import cli
import io
import ./bed
import ./descriptors
import ./index { Index }
import ./source { Source }

// The inputs as the command line names them.
pub data Named {
  source_path: Path,
  index_path: Path,
  titles: List<Text>,
  regions_file: cli.FileOrDash?,
  bed_file: cli.FileOrDash?,
}

pub type Inputs {
  pub readonly titles: List<Text>,
  pub readonly bed_lines: List<bed.Line>,
  piped_index: List<u8>? = none,
}

// The version of the source that one attempt works on, and its index.
pub data Reference { origin: Source, known: Index }

// Whichever of two inputs was read first would leave nothing for the other.
pub table Clash  | message: LogLine {
  standard_input | "--bed and --regions can't both be standard input"
  same_pipe      | "--bed and --regions can't both be the same pipe"
}

pub fn read(named: Named) -> Inputs {
  if named.regions_file is some(list) and named.bed_file is some(features) {
    keep_apart(list.path(), features.path())
  }

  var titles = copy named.titles, bed_lines = List<bed.Line>()
  if named.regions_file is some(list) { titles.append(read_titles(list.path())) }
  if named.bed_file is some(features) { bed_lines = read_bed_lines(features.path()) }
  Inputs { titles, bed_lines }
}

// Each attempt calls this, since a source that has changed may have a new index file too.
pub fn Inputs.open_reference(edit self, named: Named) -> Reference {
  // The index is read after the source is opened, so confirming that version covers the index too.
  claim before io.read(path, _) { path == named.index_path and Source.open returned _ }

  origin = Source.open(named.source_path)
  Reference { origin, known: @load_index(named.index_path) }
}

fn Inputs.load_index(edit self, path: Path) -> Index {
  if @piped_index is none and not is_regular_file(path) { @piped_index = io.read(path) }
  if @piped_index is some(contents) { index.parse(contents) } else { index.load(path) }
}

fn keep_apart(list: Path?, features: Path?) {
  if descriptors.is_stdin(list) and descriptors.is_stdin(features) { fail Clash.standard_input }
  if descriptors.is_same_pipe(list, features) { fail Clash.same_pipe }
}

fn is_regular_file(path: Path) -> Bool { io.stat(path)?.kind == :file }

fn read_titles(list: Path?) -> List<Text> {
  var titles = List<Text>()
  io.reader_or_stdin(list).each_line(line => {
    if not line.trim().is_empty() { titles.push(line.trim().utf8_lossy()) }
  })

  titles
}

fn read_bed_lines(features: Path?) -> List<bed.Line> {
  bed.feature_lines(io.reader_or_stdin(features).read_all())
}
