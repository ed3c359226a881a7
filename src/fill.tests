import io
import system { FakeDisk }
import ./cache

with Fs, Disk, FileInfo, FileControl = FakeDisk.new()

// Each call is another job on the same source, which has four blocks.
fn new_job() -> Job {
  if not io.exists("ref") {
    io.save("ref", ["A", "C", "G", "T"].map(c => c.repeat(4096)).join(""))
  }

  origin = Source.open("ref")
  local = cache.open("cache", origin, 4096)
  Job.new(origin, local)
}

const everything = Span { from: 0, to: 4 * 4096 }

fn Job.states(self) -> List<sparse.State> { List.filled_by(4, block => @local.state(block)) }

test "a job copies only the blocks that it needs" {
  var job = new_job()
  expect job.fill_and_read(Span { from: 8191, to: 8193 }) == "CG".bytes
  expect job.states() == [:missing, :ready, :ready, :missing]
}

test "a ready block isn't written again" {
  var first = new_job(), second = new_job()
  first.fill([everything])
  writes = Disk.write_at.calls.size
  expect second.fill_and_read(everything) == io.read("ref")
  expect Disk.write_at.calls.size == writes
}

test "a job skips a block that another is copying, and then waits for it" {
  slow = new_job()
  expect try_claim(slow.local, 1) == :claimed(Claim { block: 1, was_abandoned: false })

  _ = tasks.all(
    () => {
      var quick = new_job()
      expect quick.fill_and_read(everything) == io.read("ref")
    },
    () => {
      _ = tasks.sleep(1m)
      expect slow.states() == [:ready, :claimed, :ready, :ready]
      copy_batch(slow.origin, slow.local, [Claim { block: 1, was_abandoned: false }])
    },
  )

  expect slow.states() == [:ready, :ready, :ready, :ready]
}

test "a dead job's block is copied afresh, and counts as recovered" {
  dead = new_job()
  _ = try_claim(dead.local, 2)
  dead.local.write_block(2, "?".repeat(4096))
  _ = take dead

  var job = new_job()
  expect job.fill_and_read(everything) == io.read("ref")
  expect job.states() == [:ready, :ready, :recovered, :ready]
}

test "a job that has copied several batches holds none of them while it waits" {
  io.save("big", "ACGT".repeat(10 << 18))
  var jobs = List.filled_by(2, _ => {
    origin = Source.open("big")
    local = cache.open("cache", origin, 1 << 20)
    Job.new(origin, local, 1m)
  })

  slow = jobs.remove(0)
  held = each(0, 9)  // The last block is what sends off a batch that isn't full.
  expect try_claim(slow.local, held) is :claimed(_)
  _ = tasks.all(
    () => {
      expect jobs[0].fill([Span { from: 0, to: 10 << 20 }]) fails GaveUp {}
    },
    () => {
      _ = tasks.sleep(5s)
      for block in 0..10 {
        expect slow.local.try_lock(block) and slow.local.state(block).is_ready == (block != held)
      }
    },
  )
}

test "a letter that's damaged after its block was verified isn't returned" {
  var job = new_job()
  job.fill([everything])
  file = io.open_to_write("cache/{io.list_names("cache")[0]}")
  file.write_at(file.size() - 1, "N")
  expect job.read(Span { from: everything.to - 2, to: everything.to }) fails sparse.Damaged {}
}
