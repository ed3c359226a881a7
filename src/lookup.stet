// The get command. A job gathers every block that it needs into the copy of one version, and only
// then prints. So if the source changes, it can start over with nothing to take back.
import io
import tasks
import ./answer
import ./bed
import ./blocks { BlockSize }
import ./cache
import ./delivery { deliver }
import ./destinations { Destination }
import ./fill { Job }
import ./index
import ./records { Record }
import ./regions
import ./source { Source }
import ./sparse { SparseCopy }

const max_attempts = 3
const retry_pause = 1s

pub data Request {
  source_path: Path,
  index_path: Path,
  cache_folder: Path,
  titles: List<Text>,
  bed_lines: List<bed.Line>,
  bed_options: bed.Options,
  width: Size,
  block_size: BlockSize,
  patience: Duration,
}

// A job that has all of the blocks for these records.
data Gathered { job: Job, wanted: List<Record> }

// Whether these are the request's records, in its order, by the index that was loaded last.
spec fn is_asked_for(wanted: [Record], request: Request) -> Bool {
  last index.load returned known and request.is_for(wanted, known)
}

spec fn Request.is_for(self, wanted: [Record], known: index.Index) -> Bool {
  wanted.size == @titles.size + @bed_lines.size
    and every i, title in @titles { regions.is_as_titled(wanted[i], title, known) }
    and every i, line in @bed_lines {
      bed.is_as_written(wanted[@titles.size + i], line, known, @bed_options)
    }
}

fn Request.resolve(self, known: index.Index) -> List<Record> {
  claim if succeeds { @is_for(result, known) }

  @titles.map(title => regions.resolve(known, title))
    + @bed_lines.map(line => bed.resolve(known, line, @bed_options))
}

pub fn run(request: Request, destination: Destination) {
  // Nothing is delivered until every block is in one copy, and nothing is fetched from then on.
  claim before deliver(_, _, _, _) { last gather_blocks returned _ }
  claim before Source.read(_, _) { deliver never called }

  // It delivers one answer, which is what was asked for.
  claim if succeeds { deliver.calls.size == 1 and deliver never failed }
  claim before deliver(wanted, width, _, chosen) {
    is_asked_for(wanted, request) and width == request.width and chosen == destination
  }

  claim never uses Stdout except [deliver]

  // Wherever the answer goes, that isn't the source or the index.
  claim before deliver(_, _, _, chosen) {
    chosen.spares(request.source_path) and chosen.spares(request.index_path)
  }

  // These are the only ways to fetch a block or to mark one, so their claims cover the command.
  claim never uses Source.read except [fill.copy_batch]
  claim never uses fill.copy_batch except [Job.copy_free_blocks]
  claim never uses SparseCopy.set_state except [fill.try_claim, fill.copy_batch]
  claim never uses SparseCopy.write_block except [fill.copy_batch]

  // Nothing else unlocks a claimed block, or reads one that hasn't been checked.
  claim never uses SparseCopy.unlock except [fill.try_claim, fill.copy_batch]
  claim never uses SparseCopy.read except [Job.read_pages, SparseCopy.verify]

  // Once a copy has been opened, it's only written by methods that keep to their own parts of it.
  claim never uses files except [
    files.read,
    cache.open,
    cache.discard,
    SparseCopy.try_lock,
    SparseCopy.unlock,
    SparseCopy.sync,
    SparseCopy.set_state,
    SparseCopy.write_block,
    SparseCopy.count_job,
    deliver,
  ]

  Gathered { job, wanted } = gather_with_retries(request)
  destination.keep_apart_from(:source, request.source_path)
  destination.keep_apart_from(:index, request.index_path)
  deliver(wanted, request.width, job, destination)
}

fn gather_with_retries(request: Request) -> Gathered {
  claim if succeeds {
    last gather_blocks returned _ and is_asked_for(result.wanted, request)
  }

  // A pipe has nothing left to read, or never ends, so only a regular file is read a second time.
  claim before io.read(path, _) {
    io.read never called
      or any io.stat(asked) returned some(found) { asked == path and found.kind == :file }
  }

  var piped_index: List<u8>? = none
  for _ in 1..max_attempts {
    return gather(request, edit piped_index) catch failure {
      match failure {
        source.Changed(_) => Log.line("fillref: the source is changing, so this job starts over")
        sparse.Removed(_) => Log.line("fillref: the copy was removed, so this job starts over")
        sparse.Damaged(_) => Log.line("fillref: the copy was damaged, so this job starts over")
        else => fail failure
      }

      _ = tasks.sleep(retry_pause)
      continue
    }
  }

  gather(request, edit piped_index)
}

fn gather(request: Request, edit piped_index: List<u8>?) -> Gathered {
  claim if succeeds {
    last gather_blocks returned _ and is_asked_for(result.wanted, request)
  }

  // Printing waits for whoever reads it, so no block is locked by then.
  claim if succeeds { sparse.holds_no_block() }

  // A job doesn't leave a copy that has lost its writes without trying to throw it away.
  claim if fails sparse.Unsaved(_) { cache.discard called }

  // The index is read after the source is opened, and before that version is confirmed.
  claim before index.load(path, _) { path == request.index_path and Source.open returned _ }
  claim before cache.open(_, _, _, _) {
    after index.load(_, _) returned _ { Source.confirm returned _ }
  }

  // A bad region or BED line stops the job before it has touched the cache.
  claim before cache.open(_, _, _, _) { Request.resolve returned _ }

  origin = Source.open(request.source_path)
  known = index.load(request.index_path, edit piped_index)

  // If the source has changed by now, the index may be the next version's.
  origin.confirm()
  wanted = request.resolve(known)
  local = cache.open(request.cache_folder, origin, request.block_size, request.patience)

  var job = Job.new(origin, local, request.patience)
  gather_blocks(edit job, wanted) catch failure {
    if failure is sparse.Damaged(_) | sparse.Unsaved(_) {
      // The job keeps its blocks until the copy is gone, or another could mark them ready in a file
      // that has lost them.
      cache.discard(request.cache_folder, job.origin, job.local) catch cause {
        Log.line("fillref: a bad copy may have been left in the cache: {cause}")
      }
    }

    fail failure
  }

  Gathered { job, wanted }
}

fn gather_blocks(edit job: Job, wanted: [Record]) {
  claim before SparseCopy.count_job(_, _, _) { sparse.holds_no_block() }
  claim if succeeds { sparse.holds_no_block() }

  job.fill(answer.needed_spans(wanted, job.local.grid.file_size))
  check_index(edit job, wanted)

  // The letters matter more than the report does.
  job.local.count_job(job.reused_bytes(), job.patience) catch io.Error(cause) {
    Log.line("fillref: this job won't be in the report: {cause}")
  }
}

fn check_index(edit job: Job, wanted: [Record]) {
  claim if succeeds { sparse.holds_no_block() }

  file_size = job.local.grid.file_size
  answer.check(wanted, file_size, span => job.fill_and_read(span))
}
