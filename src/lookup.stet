// The get command. A job gets every block that it needs into the copy of one version, and only then
// prints or saves. So if the source changes, it can start over with nothing to take back.
import io
import tasks
import ./bed
import ./blocks { BlockSize }
import ./cache
import ./delivery { deliver }
import ./destinations { Destination }
import ./fill { Job }
import ./index
import ./index_check
import ./inputs { Inputs, Reference }
import ./records { Record }
import ./regions
import ./source { Source }
import ./sparse { SparseCopy }

const max_attempts = 3
const retry_pause = 1s

pub data Request {
  named: inputs.Named,
  cache_folder: Path,
  bed_options: bed.Options,
  width: Size,
  block_size: BlockSize,
  patience: Duration,
}

// A job that has all of the blocks for these records.
data Prepared { job: Job, wanted: List<Record> }

// Whether these are the records of the regions and BED lines that were read, in their order, by the
// index that was loaded last.
spec fn is_asked_for(wanted: [Record], request: Request) -> Bool {
  last Inputs.load_index returned known and any inputs.read(named) returned given {
    identical(named, request.named) and are_records_of(wanted, given, known, request.bed_options)
  }
}

spec fn are_records_of(
  wanted: [Record],
  given: Inputs,
  known: index.Index,
  options: bed.Options,
) -> Bool {
  wanted.size == given.titles.size + given.bed_lines.size
    and every i, title in given.titles { regions.is_as_titled(wanted[i], title, known) }
    and every i, line in given.bed_lines {
      bed.is_as_written(wanted[given.titles.size + i], line, known, options)
    }
}

fn resolve(given: Inputs, known: index.Index, options: bed.Options) -> List<Record> {
  claim if succeeds { are_records_of(result, given, known, options) }

  given.titles.map(title => regions.resolve(known, title))
    + given.bed_lines.map(line => bed.resolve(known, line, options))
}

pub fn run(request: Request, destination: Destination) {
  // Nothing is delivered until every block is in one copy, and nothing is fetched from then on.
  claim before deliver(_, _, _, _) { last attempt returned _ }
  claim before prepare(_) { deliver never called }
  claim never uses Source.read except [prepare]

  // It delivers one answer, which is what was asked for.
  claim if succeeds { deliver.calls.size == 1 and deliver never failed }
  claim before deliver(wanted, width, _, chosen) {
    is_asked_for(wanted, request) and width == request.width and chosen == destination
  }

  claim never uses Stdout except [deliver]

  // Wherever the answer goes, that isn't the source or the index.
  claim before deliver(_, _, _, chosen) {
    chosen.spares(request.named.source_path) and chosen.spares(request.named.index_path)
  }

  // These are the only ways to fetch a block or to mark one, so their claims cover the command.
  claim never uses Source.read except [fill.copy_batch]
  claim never uses fill.copy_batch except [Job.copy_free_blocks]
  claim never uses SparseCopy.set_state except [fill.try_claim, fill.copy_batch]
  claim never uses SparseCopy.write_block except [fill.copy_batch]

  // Nothing else unlocks a claimed block, or reads one that hasn't been checked.
  claim never uses SparseCopy.unlock except [fill.try_claim, fill.copy_batch]
  claim never uses SparseCopy.read except [Job.read_pages, SparseCopy.verify]

  // Once a copy has been opened, it's only written by methods that keep to their own parts of it.
  claim never uses files except [
    files.read,
    cache.open,
    cache.discard,
    SparseCopy.try_lock,
    SparseCopy.unlock,
    SparseCopy.sync,
    SparseCopy.set_state,
    SparseCopy.write_block,
    SparseCopy.count_job,
    deliver,
  ]

  Prepared { job, wanted } = prepare(request)
  destination.keep_apart_from(:source, request.named.source_path)
  destination.keep_apart_from(:index, request.named.index_path)
  deliver(wanted, request.width, job, destination)
}

// Makes attempts until one of them gets all of the blocks from one version of the source.
fn prepare(request: Request) -> Prepared {
  claim if succeeds {
    last attempt returned _ and is_asked_for(result.wanted, request)
  }

  // It has nothing to take back if it starts over.
  claim never uses deliver

  // A pipe has nothing left to read, or never ends, so only a regular file is read a second time.
  claim before io.read(path, _) {
    io.read never called
      or any io.stat(asked) returned some(found) { asked == path and found.kind == :file }
  }

  // An attempt confirms its version of the source after the index was read.
  claim never uses Inputs.load_index except [Inputs.open_reference]
  claim before cache.open(_, _, _, _) {
    after Inputs.load_index(_, _) returned _ { Source.confirm returned _ }
  }

  // Both are the ones that the request names.
  claim before Inputs.open_reference(_, named) { identical(named, request.named) }

  var given = inputs.read(request.named)
  for _ in 1..max_attempts {
    reference = given.open_reference(request.named)
    return attempt(request, given, reference) catch failure {
      match failure {
        source.Changed(_) => Log.line("fillref: the source is changing, so this job starts over")
        sparse.Removed(_) => Log.line("fillref: the copy was removed, so this job starts over")
        sparse.Damaged(_) => Log.line("fillref: the copy was damaged, so this job starts over")
        else => fail failure
      }

      _ = tasks.sleep(retry_pause)
      continue
    }
  }

  reference = given.open_reference(request.named)
  attempt(request, given, reference)
}

fn attempt(request: Request, given: Inputs, take reference: Reference) -> Prepared {
  claim if succeeds {
    are_records_of(result.wanted, given, reference.known, request.bed_options)
  }

  claim if succeeds { fetch_blocks returned _ and check_index returned _ }

  // Counting waits for the tally, and printing for whoever reads it, so no block is locked by then.
  claim before SparseCopy.count_job(_, _, _) { sparse.holds_no_block() }
  claim if succeeds { sparse.holds_no_block() }

  // A job doesn't leave a copy that has lost its writes without trying to throw it away.
  claim if fails sparse.Unsaved(_) { cache.discard called }

  // A bad region or BED line stops the job before it has touched the cache.
  claim before cache.open(_, _, _, _) { resolve returned _ }

  Reference { origin, known } = take reference

  // If the source has changed by now, the index may be the next version's.
  origin.confirm()
  wanted = resolve(given, known, request.bed_options)
  local = cache.open(request.cache_folder, origin, request.block_size, request.patience)

  var job = Job.new(origin, local, request.patience)
  {
    fetch_blocks(edit job, wanted)
    check_index(edit job, wanted)
    count_in_report(job)
  } catch failure {
    if failure is sparse.Damaged(_) | sparse.Unsaved(_) {
      // The job keeps its blocks until the copy is gone, or another could mark them ready in a file
      // that has lost them.
      cache.discard(request.cache_folder, job.origin, job.local) catch cause {
        Log.line("fillref: a bad copy may have been left in the cache: {cause}")
      }
    }

    fail failure
  }

  Prepared { job, wanted }
}

fn fetch_blocks(edit job: Job, wanted: [Record]) {
  job.fill(index_check.needed_spans(wanted, job.local.grid.file_size))
}

fn check_index(edit job: Job, wanted: [Record]) {
  claim if succeeds { sparse.holds_no_block() }

  file_size = job.local.grid.file_size
  index_check.check(wanted, file_size, span => job.fill_and_read(span))
}

// The letters matter more than the report does, so a job that can't be counted goes on.
fn count_in_report(job: Job) {
  job.local.count_job(job.reused_bytes(), job.patience) catch io.Error(cause) {
    Log.line("fillref: this job won't be in the report: {cause}")
  }
}
