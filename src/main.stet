// The command line, and the exit code and message for each way that a command can fail.
import cli
import io
import settings
import ./bed
import ./blocks { BlockSize }
import ./cache
import ./destinations { Destination }
import ./fill
import ./index
import ./indexer
import ./inputs
import ./lookup
import ./output
import ./regions
import ./report
import ./source
import ./sparse

// Reads stretches of a huge FASTA file through a sparse local copy, which jobs fill together.
type Command =
  | get(source: cli.File, region: List<Text>, Get)  // print regions, such as chr1:100-200, as FASTA
  | report(source: cli.File, Report)  // show coverage, the copying avoided and recovered blocks
  | index(source: cli.File, Index)  // read the whole source, and print its .fai index

data Get {
  cache: cli.File,  // the local folder that the jobs share
  index: cli.File?,  // the source's index, if it isn't SOURCE.fai
  regions: cli.FileOrDash?,  // more regions, one on each line
  bed: cli.FileOrDash?,  // a BED file, whose features are printed after the regions
  strand: Bool,  // print the reverse complement of features on the minus strand
  split: Bool,  // print only a feature's exons, joined
  upstream: Flank?,  // letters to add before each feature
  downstream: Flank?,  // letters to add after each feature
  output: cli.FileOrDash?,  // save the answer as this file, whole or not at all
  width: Size = 60,  // letters in a line of output, or 0 for one line
  block_size: BlockOption = BlockOption { bytes: 256 << 10 },  // for a new copy
  wait: Duration?,  // give up after waiting this long for another job, such as 90s
}

data Report {
  cache: cli.File,   // the local folder that the jobs share
  index: cli.File?,  // the source's index, if it isn't SOURCE.fai
}

data Index {
  output: cli.FileOrDash?,  // save the index as this file, whole or not at all
}

Command is cli.Cli
Report is cli.Cli { cache as "-c --cache DIR" }
Index is cli.Cli { output as "-o --output FILE" }

Get is cli.Cli {
  cache as "-c --cache DIR"
  regions as "-r --regions FILE"
  bed as "--bed FILE"
  upstream as "--upstream N"
  downstream as "--downstream N"
  output as "-o --output FILE"
  width as "-w --width N"
  block_size as "--block-size SIZE"
}

// A block size as people write it, such as 64K or 1M.
data BlockOption { bytes: BlockSize }

BlockOption is Shown, FromText {
  misfit = "must be a multiple of 4K, up to 1G"

  fn text(self) -> Text { "{@bytes >> 10}K" }

  fn read(text: Str) -> BlockOption? {
    BlockOption { bytes: try BlockSize.of(try settings.SizeBase.binary.parse_size(text)) }
  }
}

// A flank stops at its sequence's end, so a number that's too large for a Size is still a good one.
data Flank { letters: Size }

Flank is Shown, FromText {
  misfit = "must be a whole number, 0 or more"

  fn text(self) -> Text { "{@letters}" }

  fn read(text: Str) -> Flank? { Flank { letters: try text.bytes.parse_size_clamped() } }
}

table Exit    | code: u8 {
  bad_request | 1
  file_error  | 3
  try_later   | 4
}

// Returns what's wrong with asking for these options together, if anything is.
fn Get.misuse(self, operands: [Text]) -> LogLine? {
  if @bed is not none {
    none
  } else if @strand or @split or @upstream is not none or @downstream is not none {
    "--strand, --split, --upstream and --downstream need --bed"
  } else if operands.is_empty() and @regions is none {
    "name a region, or a file of them with --regions or --bed"
  } else {
    none
  }
}

fn destination_of(option: cli.FileOrDash?) -> Destination {
  file = option?.file() else return :standard_output
  :file(file.path())
}

fn get(source_path: Path, operands: [Text], options: Get) {
  // The claims on `lookup.run` cover all that the command prints or writes.
  claim if succeeds { lookup.run.calls.size == 1 and lookup.run never failed }

  claim never uses Stdout except [lookup.run]
  claim never uses files except [files.read, lookup.run]

  if options.misuse(operands) is some(message) { fail cli.invalid("fillref", message) }

  request = lookup.Request {
    named: inputs.Named {
      source_path,
      index_path: index.path_for(source_path, options.index?.path()),
      titles: operands,
      regions_file: options.regions,
      bed_file: options.bed,
    },
    cache_folder: options.cache.path(),
    bed_options: bed.Options {
      uses_strand: options.strand,
      splits: options.split,
      upstream: options.upstream?.letters else 0,
      downstream: options.downstream?.letters else 0,
    },
    width: options.width,
    block_size: options.block_size.bytes,
    patience: options.wait else forever,
  }

  lookup.run(request, destination_of(options.output))
}

fn run() {
  match cli.read<Command>("fillref", reject_repeats: true) {
    :get(file, titles, options) => get(file.path(), titles, options)
    :index(file, options) => indexer.run(file.path(), destination_of(options.output))
    :report(file, options) => report.run(file.path(), options.index?.path(), options.cache.path())
  }
}

fn stop(exit: Exit, message: LogLine) -> u8 { io.report(exit.code, "fillref: {message}") }

fn main() -> u8 {
  run() catch failure {
    return match failure {
      cli.Error(e) => cli.report(e)
      inputs.Clash(e) => cli.report(cli.invalid("fillref", e.message))
      index.Invalid(e) => stop(:bad_request, "line {e.line_number} of the index: {e.flaw.message}")
      indexer.Invalid(e) =>
        stop(:bad_request, "line {e.line_number} of the source: {e.flaw.message}")
      regions.Invalid(e) => stop(:bad_request, "region {e.title}: {e.flaw.message}")
      bed.Invalid(e) => stop(:bad_request, "line {e.line_number} of the BED file: {e.flaw.message}")
      index.Stale(e) => stop(:bad_request, "the index doesn't match the source at {e.name}")
      source.Changed(_) => stop(:try_later, "the source is still being written, so try again later")
      cache.Busy(_) => stop(:try_later, "gave up waiting for a job that is making a copy")
      fill.GaveUp(_) => stop(:try_later, "gave up waiting for blocks that another job is copying")
      sparse.Removed(_) => stop(:try_later, "the local copy keeps being removed")
      sparse.Damaged(_) => stop(:file_error, "the local copy is damaged")
      sparse.Unsaved(e) => stop(:file_error, "the local copy couldn't be saved: {e.cause}")
      output.Unsaved(e) => stop(:file_error, "the answer couldn't be saved as {e.cause}")
      destinations.IsInput(e) =>
        stop(:file_error, "the answer can't be saved as {e.path}, which is the {e.input}")
      io.Error(e) => stop(if e.reason == :busy { :try_later } else { :file_error }, "{e}")
    }
  }

  0
}
