// The file that jobs share. It's a sparse copy of one version of the source, after some
// bookkeeping.
//
//   header      a page that says which version this is, and its block size. It never changes
//   tally       a page of counts for the report
//   states      a byte for each block. A lock on that byte is the right to copy the block
//   checksums   a CRC-32C for each block
//   blocks      the source's bytes, with holes where nothing has been copied
//
// A state is one byte so that no reader and no power cut can see half of a change to it.
import bytes { Bytes }
import crc
import io
import system
import tasks
import ./blocks { BlockSize, Grid, page_bytes }
import ./fasta { Span }
import ./source { Stamp }

const magic = "fillref sparse copy\n"
const tally_at = page_bytes
const states_at = 2 * page_bytes
const checksum_bytes = 4

// A block is checked this much at a time, so that many jobs can share large ones.
const verified_chunk_bytes = 256 * page_bytes

data Header { stamp: Stamp, block_size: BlockSize }

Header is Bytes { is_saved = true }

// A block is `claimed` while a job copies it, and stays so if that job dies. It's `recovered` once
// another job has finished it.
pub table State | byte: u8 | is_ready: Bool {
  missing       | 0        | false
  claimed       | 1        | false
  ready         | 2        | true
  recovered     | 3        | true
}

// The file holds something that no job wrote.
pub data Damaged {}

// The file is no longer in the cache, so nothing more can be saved in it.
pub data Removed {}

// A sync failed. What it lost may still read back, and on some disks writing it again doesn't help,
// so the file can't be trusted with any more blocks.
pub data Unsaved { cause: io.Error }

pub type SparseCopy { file: io.File, pub readonly stamp: Stamp, pub readonly grid: Grid }
  claim @grid.file_size == @stamp.size

fn SparseCopy.of(take file: io.File, header: Header) -> SparseCopy {
  grid = Grid { file_size: header.stamp.size, block_size: header.block_size }
  SparseCopy { file, stamp: header.stamp, grid }
}

fn SparseCopy.checksums_at(self) -> Int { states_at + @grid.count().round_up(page_bytes) }

fn SparseCopy.blocks_at(self) -> Int {
  @checksums_at() + (checksum_bytes * @grid.count()).round_up(page_bytes)
}

fn SparseCopy.total_size(self) -> Int { @blocks_at() + @grid.file_size }

// Each thing that the file holds. Claims use these to say where a method reads and writes.
pub spec type Part = header | tally | state(Int) | checksum(Int) | block(Int)

spec fn SparseCopy.has(self, item: Part) -> Bool {
  match item {
    :header | :tally => true
    :state(block) | :checksum(block) | :block(block) => 0 <= block < @grid.count()
  }
}

spec fn SparseCopy.start_of(self, item: Part) -> Int {
  match item {
    :header => 0
    :tally => tally_at
    :state(block) => states_at + block
    :checksum(block) => @checksums_at() + checksum_bytes * block
    :block(block) => @blocks_at() + block * @grid.block_size
  }
}

spec fn SparseCopy.size_of(self, item: Part) -> Int {
  match item {
    :header => page_bytes
    :tally => 16
    :state(_) => 1
    :checksum(_) => 4
    :block(block) => min(@grid.block_size, @grid.file_size - block * @grid.block_size)
  }
}

spec fn SparseCopy.end_of(self, item: Part) -> Int { @start_of(item) + @size_of(item) }

// For every size of source and of block, each part is inside the file and no two overlap.
pub proof fn parts_are_apart(local: SparseCopy, one: Part, other: Part) {
  require local.has(one), local.has(other), one != other
  claim 0 <= local.start_of(one) < local.end_of(one) <= local.total_size()
  claim local.end_of(one) <= local.start_of(other) or local.end_of(other) <= local.start_of(one)

  // A block begins a page, so a torn write of it can't damage what comes before.
  claim if one is :block(_) { local.start_of(one) % page_bytes == 0 }
}

// Whether these bytes of the file are just this part.
spec fn SparseCopy.is_place_of(self, item: Part, at: Int, size: Int) -> Bool {
  @has(item) and at == @start_of(item) and size == @size_of(item)
}

spec fn SparseCopy.has_written(self, item: Part, contents: [u8]) -> Bool {
  any io.File.write_at(file, at, written) returned _ {
    file.name == @file.name and @is_place_of(item, at, written.size) and written == contents
  }
}

spec fn SparseCopy.has_read(self, item: Part, contents: [u8]) -> Bool {
  any io.File.read_exact(file, at, size) returned some(found) {
    file.name == @file.name and @is_place_of(item, at, size) and found == contents
  }
}

// Makes an empty file into a copy that has no blocks yet. It's up to the caller to sync it.
pub fn format(take file: io.File, stamp: Stamp, block_size: BlockSize) {
  header = Header { stamp, block_size }
  local = SparseCopy.of(file, header)

  // The tally's page is written now, so that a full disk doesn't stop jobs from being counted.
  var start = concat([magic, bytes.encode(header)])
  start.grow_to(states_at, 0)
  local.file.write_at(0, start)
  local.file.resize(local.total_size())
  local.file.close()
}

pub fn SparseCopy.open(take file: io.File) -> SparseCopy {
  claim if succeeds {
    last io.File.size returned size and size == result.total_size()
  }

  page = file.read_exact(0, page_bytes) else fail Damaged {}
  if not page.starts_with(magic) { fail Damaged {} }
  var at: Int = magic.size
  header = bytes.try_decode_at<Header>(page, edit at) else fail Damaged {}
  local = SparseCopy.of(file, header)
  if local.file.size() != local.total_size() { fail Damaged {} }
  local
}

pub fn SparseCopy.is_at(self, path: Path) -> Bool {
  io.stat(path) is some(found) and found.is_same_file(@file.stat())
}

fn SparseCopy.read_at(self, at: Int, size: Int) -> List<u8> {
  @file.read_exact(at, size) else fail Damaged {}
}

// States

pub fn SparseCopy.state(self, block: Size) -> State {
  require block < @grid.count()
  claim if succeeds { @has_read(:state(block), [result.byte]) }

  state_from(@read_at(states_at + block, 1)[0])
}

pub fn SparseCopy.states(self) -> List<State> {
  @read_at(states_at, @grid.count()).map(byte => state_from(byte))
}

fn state_from(byte: u8) -> State {
  State.all.first_where(state => state.byte == byte) else fail Damaged {}
}

pub fn SparseCopy.set_state(self, block: Size, state: State) {
  require block < @grid.count()
  claim before io.File.write_at(_, at, written) { @is_place_of(:state(block), at, written.size) }
  claim if succeeds { @has_written(:state(block), [state.byte]) }

  @file.write_at(states_at + block, [state.byte])
}

// Locks

// Returns false if another job has the block. The kernel lets go of a job's locks when it dies.
pub fn SparseCopy.try_lock(self, block: Size) -> Bool {
  claim before Disk.lock(_, at, size, mode) {
    at == @start_of(:state(block)) and size == 1 and mode == :exclusive
  }

  claim if succeeds { result == (Disk.lock returned :done) }

  @try_lock_byte(states_at + block, :exclusive)
}

pub fn SparseCopy.unlock(self, block: Size) {
  claim before Disk.lock(_, at, size, mode) {
    at == @start_of(:state(block)) and size == 1 and mode == :unlock
  }

  claim if succeeds { Disk.lock returned :done }

  @unlock_byte(states_at + block)
}

// Whether every block that has been locked has since been unlocked.
pub spec fn holds_no_block() -> Bool {
  after SparseCopy.try_lock(_, block) returned true { SparseCopy.unlock(_, block) returned _ }
}

// Whether another job has any block locked.
pub fn SparseCopy.has_other_holders(self) -> Bool { @is_locked(states_at, @grid.count()) }

// Whether the job that claimed this block is gone. It takes no lock, so no job skips the block.
pub fn SparseCopy.is_abandoned(self, block: Size) -> Bool {
  not @is_locked(states_at + block, 1) and @state(block) == :claimed
}

fn SparseCopy.is_locked(self, at: Int, size: Int) -> Bool {
  match Disk.is_locked(@file.handle, at, size) {
    :locked => true
    :unlocked => false
    :failed(reason) => fail @file.error(reason)
  }
}

fn SparseCopy.try_lock_byte(self, at: Int, mode: system.Lock) -> Bool {
  match Disk.lock(@file.handle, at, 1, mode) {
    :done => true
    :failed(:busy) => false
    :failed(reason) => fail @file.error(reason)
  }
}

fn SparseCopy.unlock_byte(self, at: Int) {
  if Disk.lock(@file.handle, at, 1, :unlock) is :failed(reason) { fail @file.error(reason) }
}

// Contents

pub fn SparseCopy.write_block(self, block: Size, contents: [u8]) {
  claim before io.File.write_at(_, at, written) {
    @is_place_of(:block(block), at, written.size)
      or @is_place_of(:checksum(block), at, written.size)
  }

  claim if succeeds { @has_written(:block(block), contents) }
  claim if succeeds {
    @has_written(:checksum(block), crc.crc32c(0, contents).le_bytes())
  }

  span = @grid.span_of(block)
  if contents.size != span.size() { panic("a block is written whole") }
  @file.write_at(@blocks_at() + span.from, contents)
  @file.write_at(@checksums_at() + checksum_bytes * block, crc.crc32c(0, contents).le_bytes())
}

pub fn SparseCopy.sync(self) {
  claim before io.File.sync(file) { identical(file, @file) }
  claim if succeeds { io.File.sync returned _ }
  claim if fails {
    fails Unsaved(_) or io.File.sync failed io.Error { reason: :missing, .. }
  }

  @file.sync() catch cause {
    if cause.reason == :missing { fail Removed {} }
    fail Unsaved { cause }
  }
}

// Fails unless a ready block's bytes are still what was copied into it. Returns a checksum of each
// of its pages.
pub fn SparseCopy.verify(self, block: Size) -> List<u32> {
  claim every file: List<u8> {
    if succeeds and copy_reads_as(file) {
      whole = @grid.span_of(block)
      whole.to <= file.size
        and @has_read(:checksum(block), crc.crc32c_of(0, file[whole.from..whole.to]).le_bytes())
    }
  }

  saved = @read_at(@checksums_at() + checksum_bytes * block, checksum_bytes)
  span = @grid.span_of(block)
  var checksum: u32 = 0, page_checksums = List<u32>(), from = span.from
  while from < span.to {
    invariant every file: List<u8> {
      if copy_reads_as(file) and from > span.from {
        from <= file.size and checksum == crc.crc32c_of(0, file[span.from..from])
      }
    }

    invariant from > span.from or checksum == 0

    to = min(from + verified_chunk_bytes, span.to)
    chunk = @read(Span { from, to })
    checksum = crc.crc32c(checksum, chunk)
    page_checksums.append(chunk.chunks(page_bytes).map(page => crc.crc32c(0, page)))
    from = to
  }

  if saved.le32(0) != checksum { fail Damaged {} }
  page_checksums
}

// Returns the bytes at these offsets of the source. Their blocks have to be ready.
pub fn SparseCopy.read(self, span: Span) -> List<u8> {
  require span.to <= @grid.file_size
  claim never uses files except [files.read]

  // Each byte comes from its own block, at the place where `write_block` put it.
  claim every contents: List<u8> {
    if succeeds and io.holds(@file.name, contents) {
      result.size == span.to - span.from and every at in span.from..span.to {
        contents.get(@start_of(:block(at / @grid.block_size)) + at % @grid.block_size)
          == result[at - span.from]
      }
    }
  }

  @read_at(@blocks_at() + span.from, span.size())
}

// Whether every read of the copy has given the bytes that `file` has at those offsets.
pub spec fn copy_reads_as(file: [u8]) -> Bool {
  every SparseCopy.read(_, span) returned found {
    span.to <= file.size and found == file[span.from..span.to]
  }
}

// The tally

// What the report can't work out from the states. It isn't synced, so a power cut may lose the
// last jobs. `reused_bytes` adds up the blocks that each job needed and another had copied.
pub data Tally { jobs: Size, reused_bytes: Size }

pub fn SparseCopy.tally(self) -> Tally {
  @lock_tally(:shared, forever)
  tally = @read_tally()
  @unlock_byte(tally_at)
  tally
}

pub fn SparseCopy.count_job(self, reused_bytes: Size, patience: Duration) {
  claim before io.File.write_at(_, at, written) {
    @is_place_of(:tally, at, written.size) and last Disk.lock(mode: :exclusive) returned :done
  }

  claim before Disk.lock(_, at, size, _) { at == @start_of(:tally) and size == 1 }

  // It lets go of the tally, even if it fails.
  claim after Disk.lock(_, _, _, mode) returned :done {
    mode == :unlock or Disk.lock(mode: :unlock) called
  }

  @lock_tally(:exclusive, patience)
  @add_to_tally(reused_bytes) catch failure {
    @unlock_byte(tally_at)  // The job goes on to print, which may take a long time.
    fail failure
  }

  @unlock_byte(tally_at)
}

fn SparseCopy.add_to_tally(self, reused_bytes: Size) {
  before = @read_tally()
  var counts = List<u8>()
  counts.put_le64(u64(before.jobs + 1))
  counts.put_le64(u64(before.reused_bytes + reused_bytes))
  @file.write_at(tally_at, counts)
}

fn SparseCopy.read_tally(self) -> Tally {
  counts = @read_at(tally_at, 16)
  jobs = Size.of(counts.load_le64(0)) else fail Damaged {}
  reused_bytes = Size.of(counts.load_le64(8)) else fail Damaged {}
  Tally { jobs, reused_bytes }
}

// The lock is held for microseconds, so this only gives up on a job that has been suspended.
fn SparseCopy.lock_tally(self, mode: system.Lock, patience: Duration) {
  deadline = Clock.monotonic() + min(patience, 10s)
  while not @try_lock_byte(tally_at, mode) {
    if Clock.monotonic() >= deadline or tasks.sleep(1ms) != :woke { fail @file.error(:busy) }
  }
}
