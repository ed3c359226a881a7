// One job's part in filling the shared copy. It copies the missing blocks that it needs, skips
// those that other jobs are copying, and comes back to them when there's nothing else to do.
import crc
import io
import tasks
import ./blocks { page_bytes }
import ./fasta { Span }
import ./source { Source }
import ./sparse { SparseCopy, holds_no_block }

// Blocks are copied in batches that share one sync. Other jobs may be waiting for any block of a
// batch, so it's kept small.
const batch_bytes = 4 << 20

// Linux keeps one list of all jobs' locks on a file, with an entry for each run of neighboring
// blocks, and walks it for every lock and unlock. So each time that a batch has gained this many
// runs, it ends if other jobs have blocks too. A job that's alone goes on, and saves the syncs.
const batch_runs = 16

const longest_pause = 20ms

// A job that has waited this long says so.
const quiet_wait = 10s

// Other jobs have held all of the remaining blocks for longer than this one would wait.
pub data GaveUp {}

// This job holds the block's lock. If the block `was_abandoned`, a job died while copying it.
data Claim { block: Size, was_abandoned: Bool }

// The blocks that a job has claimed and has yet to copy, and how many runs of neighbors they make.
data Batch { claims: List<Claim> = [], runs: Size = 0 }

fn Batch.add(edit self, claimed: Claim) {
  @claims.push(claimed)
  if @has_just_begun_a_run() { @runs += 1 }
}

fn Batch.has_just_begun_a_run(self) -> Bool {
  [.., previous, latest] = @claims else return true
  latest.block != previous.block + 1
}

// Whether the block that was just added has to be the batch's last.
fn Batch.must_end(self, local: SparseCopy) -> Bool {
  is_full = @claims.size * local.grid.block_size >= batch_bytes
  is_scattered = @has_just_begun_a_run() and @runs % batch_runs == 0
  is_full or (is_scattered and local.has_other_holders())
}

type Turn = ready | busy | claimed(Claim)

// `checked` has the blocks that this job has found to be ready and intact, and `copied` has those
// of them that it fetched itself. `checked` keeps a checksum of each of their pages, so that a
// short read can notice later damage without reading its whole block.
pub type Job {
  pub readonly origin: Source,
  pub readonly local: SparseCopy,
  pub readonly patience: Duration,
  checked: Map<Size, List<u32>> = Map(),
  copied: Set<Size> = Set(),
}
  // A job's copy is always of its own version of the source.
  claim @origin.stamp == @local.stamp
  // A block only counts as checked once it's verified, even in a method that goes on to fail.
  claim every method {
    every block, _ in @checked {
      (old @checked).has(block) or SparseCopy.verify(_, block) returned _
    }
  }

pub fn Job.new(take origin: Source, take local: SparseCopy, patience: Duration = forever) -> Job {
  require origin.stamp == local.stamp
  claim result.checked.is_empty()

  Job { origin, local, patience }
}

spec fn Job.has_checked(self, span: Span) -> Bool {
  every at in span.from..span.to { @checked.has(at / @local.grid.block_size) }
}

// Whether this job has found the block marked ready, or has marked it so.
spec fn is_known_ready(block: Int) -> Bool {
  (any SparseCopy.state(_, asked) returned state { asked == block and state.is_ready })
    or any SparseCopy.set_state(_, marked, state) returned _ { marked == block and state.is_ready }
}

// Whether `left` is `pending` without some blocks that are ready.
spec fn is_what_remains(left: [Size], pending: [Size]) -> Bool {
  (every block in left { pending.has(block) })
    and every block in pending { left.has(block) or is_known_ready(block) }
}

// Makes sure that the copy has all of these bytes.
pub fn Job.fill(edit self, spans: [Span]) {
  claim if succeeds {
    every span in spans { @has_checked(span) }
  }

  // It only waits for other jobs by sleeping, and holds no block then, so jobs can't deadlock. Nor
  // does it hold any when it's done. If it fails, its locks last until the job is dropped.
  claim before Tasks.sleep(_, _) { holds_no_block() }
  claim if succeeds { holds_no_block() }
  claim never uses Timer
  claim never uses Disk.lock except [SparseCopy.try_lock, SparseCopy.unlock]

  // Before that it was ready, and a sync came after every mark that this job saw or made.
  claim before SparseCopy.verify(_, block) {
    is_known_ready(block)
      and after SparseCopy.state(_, _) returned _ { io.File.sync returned _ }
      and after SparseCopy.set_state(_, _, _) returned _ { io.File.sync returned _ }
  }

  // It only goes after blocks that have some of these bytes.
  claim before Job.make_ready(_, needed) {
    every block in needed {
      any span in spans { (old @local.grid).overlaps(block, span) }
    }
  }

  needed = @local.grid.cover(spans).filter(block => not @checked.has(block))
  if needed.is_empty() { return }
  @make_ready(needed)

  // This saves the marks, even those of a job that died before it could. So a power cut never makes
  // anyone fetch a block that has been in an answer.
  @local.sync()
  for position, block in needed {
    invariant every earlier, _ in old @checked { @checked.has(earlier) }
    invariant every done in needed[..position] { @checked.has(done) }

    @checked[block] = @local.verify(block)
  }
}

// Returns bytes that an earlier `fill` has covered, if they're still as it found them. It doesn't
// touch the source.
pub fn Job.read(self, span: Span) -> List<u8> {
  require span.to <= @local.grid.file_size

  if span.from == span.to { return [] }
  from = span.from - span.from % page_bytes
  pages = @read_pages(Span { from, to: min(span.to.round_up(page_bytes), @local.grid.file_size) })
  copy pages[span.from - from..span.to - from]
}

fn Job.read_pages(self, span: Span) -> List<u8> {
  claim before SparseCopy.read(_, asked) { @has_checked(asked) }

  (first, end) = @local.grid.blocks_of(span)
  for block in first..end {
    if not @checked.has(block) { panic("a block is filled before it's read") }
  }

  pages = @local.read(span)
  for at in 0..pages.size by page_bytes {
    page = pages[at..].first_items(page_bytes)
    if crc.crc32c(0, page) != @page_checksum(span.from + at) { fail sparse.Damaged {} }
  }

  pages
}

fn Job.page_checksum(self, at: Size) -> u32 {
  block_size = @local.grid.block_size
  @checked[at / block_size][at % block_size / page_bytes]
}

pub fn Job.fill_and_read(edit self, span: Span) -> List<u8> {
  claim if succeeds { holds_no_block() }

  @fill([span])
  @read(span)
}

// The size of the blocks that this job needed and didn't have to copy.
pub fn Job.reused_bytes(self) -> Size {
  reused = @checked.keys().filter(block => not @copied.has(block))
  reused.sum(block => @local.grid.span_of(block).size())
}

// Returns once all of the blocks are ready.
fn Job.make_ready(edit self, needed: [Size]) {
  claim if succeeds {
    every block in needed { is_known_ready(block) }
  }

  claim before try_claim(_, block) { needed.has(block) }
  claim before Tasks.sleep(_, _) { holds_no_block() }
  claim if succeeds { holds_no_block() }

  var pending = @copy_free_blocks(needed)
  while not pending.is_empty() {
    invariant is_what_remains(pending, needed)

    pending = @wait_for_any(pending)
  }
}

// Tries the blocks again until one is ready, by its holder's work or by this job's if the holder
// has died. Returns those that are still locked.
fn Job.wait_for_any(edit self, pending: [Size]) -> List<Size> {
  claim if succeeds { is_what_remains(result, pending) and holds_no_block() }

  started = Clock.monotonic()
  var pause = 1ms, has_spoken = false
  loop {
    skipped = @copy_free_blocks(pending)
    if skipped.size < pending.size { return skipped }

    waited = Clock.monotonic() - started
    if waited >= @patience or tasks.sleep(pause) != :woke { fail GaveUp {} }
    pause = min(pause * 2, longest_pause)
    if waited >= quiet_wait and not has_spoken {
      Log.line("fillref: waiting for blocks that another job is copying")
      has_spoken = true
    }
  }
}

// Copies each block that's neither ready nor locked, and returns the locked ones.
fn Job.copy_free_blocks(edit self, pending: [Size]) -> List<Size> {
  claim if succeeds { is_what_remains(result, pending) and holds_no_block() }

  // Only blocks that this job needs and has claimed are fetched.
  claim before copy_batch(_, _, fetched) {
    every item in fetched {
      pending.has(item.block) and try_claim(_, item.block) returned :claimed(_)
    }
  }

  // Nor has it fetched any of them since it claimed them.
  claim before copy_batch(_, _, fetched) {
    every item in fetched {
      after copy_batch(_, _, _) returned _ { try_claim(_, item.block) returned :claimed(_) }
    }
  }

  var skipped = List<Size>(), batch = Batch {}
  for position, block in pending {
    invariant every done in pending[..position] {
      is_known_ready(done) or skipped.has(done) or any item in batch.claims { item.block == done }
    }

    invariant after SparseCopy.try_lock(_, locked) returned true {
      SparseCopy.unlock(_, locked) returned _ or any item in batch.claims { item.block == locked }
    }

    match try_claim(@local, block) {
      :ready => {}
      :busy => skipped.push(block)
      :claimed(claimed) => {
        batch.add(claimed)
        if batch.must_end(@local) { @finish_batch(edit batch) }
      }
    }
  }

  if not batch.claims.is_empty() { @finish_batch(edit batch) }
  skipped
}

// Copies the batch's blocks, and begins a new one.
fn Job.finish_batch(edit self, edit batch: Batch) {
  copy_batch(@origin, @local, batch.claims)
  for claimed in batch.claims { @copied.add(claimed.block) }
  batch = Batch {}
}

fn try_claim(local: SparseCopy, block: Size) -> Turn {
  claim if succeeds and result is :ready { is_known_ready(block) }

  // A block is only claimed if it was found not to be ready after its lock was taken.
  claim before SparseCopy.set_state(_, marked, new_state) {
    marked == block
      and new_state == :claimed
      and SparseCopy.try_lock(_, block) returned true
      and SparseCopy.unlock never called
      and after SparseCopy.try_lock(_, _) returned _ {
        last SparseCopy.state(_, block) returned found and not found.is_ready
      }
  }

  claim if succeeds and result is :claimed(claimed) {
    claimed.block == block
      and SparseCopy.try_lock(_, block) returned true
      and after SparseCopy.try_lock(_, _) returned _ {
        any SparseCopy.state(_, asked) returned found { asked == block and not found.is_ready }
      }
      and SparseCopy.unlock never called
  }

  if local.state(block).is_ready { return :ready }
  if not local.try_lock(block) { return :busy }

  // Another job may have finished the block between the first look and the lock.
  state = local.state(block)
  if state.is_ready {
    local.unlock(block)
    return :ready
  }

  local.set_state(block, :claimed)
  :claimed(Claim { block, was_abandoned: state == :claimed })
}

fn copy_batch(origin: Source, local: SparseCopy, batch: [Claim]) {
  claim if succeeds {
    every item in batch {
      is_known_ready(item.block) and SparseCopy.unlock(_, item.block) returned _
    }
  }

  // A block is only marked once it has been written, and all that was written has been synced.
  claim before SparseCopy.set_state(_, marked, _) {
    SparseCopy.write_block(_, marked, _) returned _
      and after SparseCopy.write_block(_, _, _) returned _ { io.File.sync returned _ }
  }

  // And only if the source was still the same version after the last read from it.
  claim before SparseCopy.set_state(_, _, _) {
    after Source.read(_, _) returned _ { Source.confirm returned _ }
  }

  // Nothing is read from the source but the batch's blocks.
  claim before Source.read(_, span) {
    any item in batch {
      item.block < local.grid.count() and span == local.grid.span_of(item.block)
    }
  }

  // What's written to a block is what was just read from that block of the source.
  claim before SparseCopy.write_block(_, written, contents) {
    last Source.read(_, span) returned fetched
      and span == local.grid.span_of(written)
      and fetched == contents
  }

  // Its lock is kept until it's marked, so nobody else can find it unlocked and not ready.
  claim before SparseCopy.unlock(_, unlocked) {
    last SparseCopy.set_state(_, marked, state) returned _ and marked == unlocked and state.is_ready
  }

  for position, claimed in batch {
    // Without this, the proof takes a long search.
    invariant every item in batch[..position] {
      SparseCopy.write_block(_, item.block, _) returned _
    }

    local.write_block(claimed.block, origin.read(local.grid.span_of(claimed.block)))
  }

  origin.confirm()
  local.sync()
  for claimed in batch {
    local.set_state(claimed.block, if claimed.was_abandoned { :recovered } else { :ready })
    local.unlock(claimed.block)
  }
}
