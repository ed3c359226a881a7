import io
import system { FakeDisk }
import ./cache

with Fs, Disk, FileInfo, FileControl = FakeDisk.new()

// Each call is another job on the file "ref". The first one's block size is the copy's.
fn new_job(block_size: blocks.BlockSize = page_bytes, patience: Duration = forever) -> Job {
  origin = Source.open("ref")
  local = cache.open("cache", origin, block_size)
  Job.new(origin, local, patience)
}

fn save_four_blocks() {
  io.save("ref", ["A", "C", "G", "T"].map(letter => letter.repeat(page_bytes)).join(""))
}

// With small blocks, that's far less than a batch may hold.
fn save_300_blocks(block_size: Size) { io.save("ref", "A".repeat(300 * block_size)) }

// Overwrites what the copy has for this offset of the source. The blocks are the end of its file.
fn damage_copy(source_offset: Int) {
  file = io.open_to_write("cache/{io.list_names("cache")[0]}")
  file.write_at(file.size() - io.open("ref").size() + source_offset, "X")
}

const everything = Span { from: 0, to: 4 * page_bytes }

fn Job.states(self) -> List<sparse.State> { List.filled_by(4, block => @local.state(block)) }

fn Job.fill_blocks(edit self, wanted: [Size]) {
  @fill(wanted.map(block => @local.grid.span_of(block)))
  expect wanted.all(block => @local.state(block).is_ready)
}

// The most entries that Linux's list of the file's locks had, if one job made the calls from
// `first_call` on. It merges a job's locks where they touch.
fn most_separate_locks(first_call: Size) -> Int {
  var held = Set<Int>(), most = 0
  for call in Disk.lock.calls[first_call..] {
    if call.args.mode == :unlock {
      _ = held.swap_remove(call.args.at)
    } else {
      held.add(call.args.at)
    }

    most = max(most, held.count(at => not held.has(at - 1)))
  }

  most
}

test "a job copies only the blocks that it needs" {
  save_four_blocks()
  var job = new_job()
  expect job.fill_and_read(Span { from: 2 * page_bytes - 1, to: 2 * page_bytes + 1 }) == "CG".bytes
  expect job.states() == [:missing, :ready, :ready, :missing]
}

test "a ready block isn't written again" {
  save_four_blocks()
  var first = new_job(), second = new_job()
  first.fill([everything])
  writes = Disk.write_at.calls.size
  expect second.fill_and_read(everything) == io.read("ref")
  expect Disk.write_at.calls.size == writes
}

test "a job skips a block that another is copying, and then waits for it" {
  save_four_blocks()
  slow = new_job()
  expect try_claim(slow.local, 1) == :claimed(Claim { block: 1, was_abandoned: false })

  _ = tasks.all(
    () => {
      var quick = new_job()
      expect quick.fill_and_read(everything) == io.read("ref")
    },
    () => {
      _ = tasks.sleep(1m)
      expect slow.states() == [:ready, :claimed, :ready, :ready]
      copy_batch(slow.origin, slow.local, [Claim { block: 1, was_abandoned: false }])
    },
  )

  expect slow.states() == [:ready, :ready, :ready, :ready]
}

test "a dead job's block is copied afresh, and counts as recovered" {
  save_four_blocks()
  dead = new_job()
  _ = try_claim(dead.local, 2)
  dead.local.write_block(2, "?".repeat(4096))
  _ = take dead

  var job = new_job()
  expect job.fill_and_read(everything) == io.read("ref")
  expect job.states() == [:ready, :ready, :recovered, :ready]
}

test "a job that has copied several batches holds none of them while it waits" {
  io.save("ref", "ACGT".repeat(10 << 18))
  slow = new_job(1 << 20)
  var quick = new_job(1 << 20, patience: 1m)
  held = each(0, 9)  // The last block is what sends off a batch that isn't full.
  expect try_claim(slow.local, held) is :claimed(_)
  _ = tasks.all(
    () => {
      expect quick.fill([Span { from: 0, to: 10 << 20 }]) fails GaveUp {}
    },
    () => {
      _ = tasks.sleep(5s)
      for block in 0..10 {
        expect slow.local.try_lock(block) and slow.local.state(block).is_ready == (block != held)
      }
    },
  )
}

test "a letter that's damaged after its block was verified isn't returned" {
  save_four_blocks()
  var job = new_job()
  job.fill([everything])
  damage_copy(everything.to - 1)
  expect job.read(Span { from: everything.to - 2, to: everything.to }) fails sparse.Damaged {}
}

type Step = Int where 1 <= it <= 4

test "however its blocks are scattered, a job adds few locks to those of other jobs" (
  steps: [Step; 70],
  is_8k: Bool,
) {
  set_time_limit(120s)
  block_size = if is_8k { 2 * page_bytes } else { page_bytes }
  save_300_blocks(block_size)
  var job = new_job(block_size), wanted = List<Size>()
  for step in steps { wanted.push((wanted.last() else 0) + step) }
  other = new_job(block_size)
  expect other.local.try_lock(each(0, 299))

  first_call = Disk.lock.calls.size
  job.fill_blocks(wanted)
  expect most_separate_locks(first_call) <= 16
}

test "small blocks share one sync if they're neighbors, or if no other job is copying" {
  (step, has_company) = each((1, true), (1, false), (2, false))
  save_300_blocks(page_bytes)
  var job = new_job()
  other = new_job()
  if has_company { expect other.local.try_lock(299) }

  syncs = Disk.sync_yielding.calls.size
  job.fill_blocks(List.filled_by(140, position => position * step))
  expect Disk.sync_yielding.calls.size == syncs + 2  // The second is for their marks.
}

type Pages = Int where 1 <= it <= 700

test "at any block size, a job checks all of a ready block while holding little of it" (
  pages: Pages,
  at: u32,
) {
  set_time_limit(120s)
  size = 700 * page_bytes - 5
  io.save("ref", "ACGTN".repeat(size / 5))
  var jobs = List.filled_by(3, _ => new_job(pages * page_bytes))
  block = jobs[0].local.grid.span_of(0)
  place = Int(at) % block.to
  jobs[0].fill([block])

  first_call = Disk.read_at.calls.size
  expect jobs[1].fill_and_read(Span { from: place, to: place + 1 }) == ["ACGTN"[place % 5]]
  expect Disk.read_at.calls[first_call..].all(call => call.result is :ok(n) and n <= 1 << 20)

  damage_copy(place)
  expect jobs[2].fill([Span { from: 0, to: 1 }]) fails sparse.Damaged {}
}
