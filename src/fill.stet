// One job's part in filling the shared copy. It copies the missing blocks that it needs, skips
// those that other jobs are copying, and comes back to them when there's nothing else to do.
import tasks
import ./fasta { Span }
import ./source { Source }
import ./sparse { SparseCopy }

// Blocks are copied in batches that share one sync. Other jobs may be waiting for any block of a
// batch, so it's kept small.
const batch_bytes = 4 << 20

const longest_pause = 20ms

// A job that has waited this long says so.
const quiet_wait = 10s

// Other jobs have held all of the remaining blocks for longer than this one would wait.
pub data GaveUp {}

// This job holds the block's lock. If the block `was_abandoned`, a job died while copying it.
data Claim { block: Size, was_abandoned: Bool }

type Turn = ready | busy | claimed(Claim)

// `checked` has the blocks that this job has found to be ready and intact, and `copied` has those
// of them that it fetched itself.
pub type Job {
  pub readonly origin: Source,
  pub readonly local: SparseCopy,
  patience: Duration,
  checked: Set<Size> = Set(),
  copied: Set<Size> = Set(),
}

pub fn Job.new(take origin: Source, take local: SparseCopy, patience: Duration = forever) -> Job {
  require origin.stamp == local.stamp

  Job { origin, local, patience }
}

// Makes sure that the copy has all of these bytes.
pub fn Job.fill(edit self, spans: [Span]) {
  needed = @local.grid.cover(spans).filter(block => not @checked.has(block))
  if needed.is_empty() { return }
  @gather(needed)

  // This saves the marks, even those of a job that died before it could. So a power cut never makes
  // anyone fetch a block that has been in an answer.
  @local.sync()
  for block in needed {
    @local.verify(block)
    @checked.add(block)
  }
}

// Returns bytes that an earlier `fill` has covered. It doesn't touch the source.
pub fn Job.read(self, span: Span) -> List<u8> {
  (first, end) = @local.grid.blocks_of(span)
  for block in first..end {
    if not @checked.has(block) { panic("a block is filled before it's read") }
  }

  @local.read(span)
}

pub fn Job.fill_and_read(edit self, span: Span) -> List<u8> {
  @fill([span])
  @read(span)
}

// The size of the blocks that this job needed and didn't have to copy.
pub fn Job.reused_bytes(self) -> Size {
  @checked.difference(@copied).keys().sum(block => @local.grid.span_of(block).size())
}

// Returns once all of the blocks are ready. It never waits while it holds a lock, so jobs can't
// deadlock.
fn Job.gather(edit self, needed: [Size]) {
  var pending = @copy_free_blocks(needed)
  while not pending.is_empty() { pending = @wait_for_any(pending) }
}

// Tries the blocks again until one is ready, by its holder's work or by this job's if the holder
// has died. Returns those that are still locked.
fn Job.wait_for_any(edit self, pending: [Size]) -> List<Size> {
  started = Clock.monotonic()
  var pause = 1ms, has_spoken = false
  loop {
    skipped = @copy_free_blocks(pending)
    if skipped.size < pending.size { return skipped }

    waited = Clock.monotonic() - started
    if waited >= @patience or tasks.sleep(pause) != :woke { fail GaveUp {} }
    pause = min(pause * 2, longest_pause)
    if waited >= quiet_wait and not has_spoken {
      Log.line("fillref: waiting for blocks that another job is copying")
      has_spoken = true
    }
  }
}

// Copies each block that's neither ready nor locked, and returns the locked ones.
fn Job.copy_free_blocks(edit self, pending: [Size]) -> List<Size> {
  var skipped = List<Size>(), batch = List<Claim>()
  for position, block in pending {
    match try_claim(@local, block) {
      :ready => {}
      :busy => skipped.push(block)
      :claimed(claimed) => batch.push(claimed)
    }

    is_full = batch.size * @local.grid.block_size >= batch_bytes
    if is_full or (position == pending.size - 1 and not batch.is_empty()) {
      copy_batch(@origin, @local, batch)
      for claimed in batch { @copied.add(claimed.block) }
      batch.clear()
    }
  }

  skipped
}

fn try_claim(local: SparseCopy, block: Size) -> Turn {
  if local.state(block).is_ready { return :ready }
  if not local.try_lock(block) { return :busy }

  // Another job may have finished the block between the first look and the lock.
  state = local.state(block)
  if state.is_ready {
    local.unlock(block)
    return :ready
  }

  local.set_state(block, :claimed)
  :claimed(Claim { block, was_abandoned: state == :claimed })
}

fn copy_batch(origin: Source, local: SparseCopy, batch: [Claim]) {
  for claimed in batch {
    local.write_block(claimed.block, origin.read(local.grid.span_of(claimed.block)))
  }

  origin.confirm()
  local.sync()
  for claimed in batch {
    local.set_state(claimed.block, if claimed.was_abandoned { :recovered } else { :ready })
    local.unlock(claimed.block)
  }
}
