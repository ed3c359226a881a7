import system { FakeDisk, FileTime }

with Fs, Disk, FileInfo, FileControl = FakeDisk.new()

fn some_stamp() -> Stamp {
  Stamp { size: 4099, inode: 7, modified: FileTime.from_nanos(1), changed: FileTime.from_nanos(2) }
}

fn reopen() -> SparseCopy { SparseCopy.open(io.open_to_write("copy")) }

fn fresh() -> SparseCopy {
  format(io.open_to_write("copy"), some_stamp(), 4096)
  reopen()
}

test "a new copy knows its version, and has no blocks" {
  local = fresh()
  expect local.stamp == some_stamp() and local.grid.count() == 2
  expect local.state(each(0, 1)) == :missing
}

test "one job sees what another has written" {
  writer = fresh()
  writer.write_block(1, "ACG")
  writer.set_state(1, :ready)

  reader = reopen()
  expect reader.state(0) == :missing and reader.state(1) == :ready
  expect reader.verify(1) == [crc.crc32c(0, "ACG")]
  expect reader.read(Span { from: 4097, to: 4099 }) == "CG".bytes
}

test "a lock covers one block, until it's unlocked or its holder is gone" {
  first = fresh()
  second = reopen()
  expect first.try_lock(0) and not second.try_lock(0) and second.try_lock(1)
  second.unlock(1)
  expect first.try_lock(1)
  _ = take first
  expect second.try_lock(0)
}

test "a changed block or an unknown state is damage" {
  local = fresh()
  local.write_block(1, "ACG")
  local.file.write_at(local.total_size() - 1, "T")
  expect local.verify(1) fails Damaged {}
  local.file.write_at(states_at, [9])
  expect local.state(0) fails Damaged {}
}

test "a file that was cut short is damage" {
  local = fresh()
  local.file.resize(each(0, 30, local.total_size() - 1))
  expect reopen() fails Damaged {}
}

// A proof doesn't know how long an encoding is.
test "a header fits in its page" (header: Header) {
  expect magic.size + bytes.encode(header).size <= page_bytes
}

// Copies outlive the program that made them, so moving a part would take a new `magic`.
test "the parts stay where earlier versions put them" {
  (count, checksums_page, blocks_page) =
    each((1024, 3, 4), (1025, 3, 5), (4096, 3, 7), (4097, 4, 9))
  header = Header { stamp: Stamp { ..some_stamp(), size: count * 4096 }, block_size: 4096 }
  local = SparseCopy.of(io.open_to_write("copy"), header)
  expect local.checksums_at() == checksums_page * 4096 and local.blocks_at() == blocks_page * 4096
}

test "a file that's cut short while it's open is damage" {
  local = fresh()
  local.file.resize(local.total_size() - 1)
  expect local.read(Span { from: 4097, to: 4099 }) fails Damaged {}
}
