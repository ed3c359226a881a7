// The report command. It only reads, so it can run beside any number of jobs.
import io
import printf
import unicode
import ./blocks { Grid }
import ./cache
import ./fasta { Sequence, Span }
import ./index { Index }
import ./source { Source }
import ./sparse { SparseCopy, State }

pub fn run(source_path: Path, index_path: Path?, cache_folder: Path) {
  claim never uses files except [files.read, Disk.lock, Disk.is_locked]
  claim never uses Disk.lock except [SparseCopy.tally]

  origin = Source.open(source_path)
  local = cache.open_to_read(cache_folder, origin) else {
    io.with_stdout(add => add("The cache has no copy of the source as it is now.\n"))
    return
  }

  known = index.load(index.path_for(source_path, index_path))
  states = local.states()
  text = summary(local, states) + sequence_table(known, local.grid, states)
  io.with_stdout(add => add(text))
}

fn summary(local: SparseCopy, states: [State]) -> Text {
  grid = local.grid
  var ready_bytes = 0, in_progress = 0, abandoned = 0
  for block, state in states {
    if state.is_ready { ready_bytes += grid.span_of(block).size() }
    if state != :claimed { continue }
    if local.is_abandoned(block) { abandoned += 1 } else { in_progress += 1 }
  }

  tally = local.tally()
  ready = states.count(state => state.is_ready)
  rows: List<List<Text>> = [
    ["source", "{bytes(grid.file_size)}, in {blocks(grid.count())} of {grid.block_size >> 10}K"],
    [
      "coverage",
      "{percent(ready_bytes, grid.file_size)}, {bytes(ready_bytes)}, in {blocks(ready)}",
    ],
    ["jobs answered", tally.jobs.with_commas()],
    ["copying avoided", "{bytes(tally.reused_bytes)} that other jobs had copied"],
    ["being copied", blocks(in_progress)],
    ["left by dead jobs", blocks(abandoned)],
    ["recovered from dead jobs", blocks(states.count(state => state == :recovered))],
  ]

  unicode.format_table(rows, [])
}

// An assembly can have a million scaffolds, so this lists only those with letters in the copy.
fn sequence_table(known: Index, grid: Grid, states: [State]) -> Text {
  var rows: List<List<Text>> = [["sequence", "letters", "in the copy", "coverage"]]
  for name, sequence in known.sequences {
    if sequence.end() > grid.file_size { fail index.Stale { name } }
    ready = ready_letters(sequence, grid, states)
    if ready == 0 { continue }
    length = sequence.length
    rows.push([name, length.with_commas(), ready.with_commas(), percent(ready, length)])
  }

  if rows.size == 1 {
    ""
  } else {
    "\n" + unicode.format_table(rows, [:left, :right, :right, :right])
  }
}

fn ready_letters(sequence: Sequence, grid: Grid, states: [State]) -> Int {
  (first, end) = grid.blocks_of(sequence.span_of(0, sequence.length))
  var letters = 0
  for block in first..end {
    if not states[block].is_ready { continue }
    Span { from, to } = grid.span_of(block)
    letters += sequence.letters_before(to) - sequence.letters_before(from)
  }

  letters
}

fn blocks(count: Int) -> Text { count.with_noun("block", "blocks") }

fn bytes(count: Size) -> Text {
  exact = count.with_noun("byte", "bytes")
  if count < 1024 { exact } else { "{exact} ({printf.format_size(count, :binary)})" }
}

// This rounds down, so that 100.0% means that nothing is missing.
fn percent(part: Int, whole: Int) -> Text {
  if whole == 0 { return "100.0%" }
  tenths = i128(part) * 1000 / i128(whole)
  "{tenths / 10}.{tenths % 10}%"
}

expect percent(9999, 10_000) == "99.9%" and percent(1 << 56, 1 << 56) == "100.0%"
