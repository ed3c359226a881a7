import file_details
import system { FakeDisk }
import tasks

with Fs, Disk, FileInfo, FileControl = FakeDisk.new()

fn open_copy(path: Path, block_size: BlockSize = 4096) -> SparseCopy {
  open("cache", Source.open(path), block_size)
}

test "a copy is shared by every name of its source, and keeps its first block size" {
  io.save("ref", "old")
  file_details.make_symlink("ref", "link")
  open_copy("ref").set_state(0, :ready)

  again = open_copy("link", 8192)
  expect again.state(0) == :ready and again.grid.block_size == 4096
}

test "two sources of one name have a copy each" {
  io.make_folders("other")
  io.save("ref", "one")
  io.save("other/ref", "two")
  open_copy("ref").set_state(0, :ready)
  expect open_copy("other/ref").state(0) == :missing
  expect open_copy("ref").state(0) == :ready
}

test "a new version gets a new copy, while the old one can still be read" {
  io.save("ref", "old")
  before = open_copy("ref")
  before.set_state(0, :ready)

  io.save("ref", "new")
  expect open_copy("ref").state(0) == :missing and before.state(0) == :ready
  expect io.list_names("cache").size == 1
}

test "a job that opened an old version leaves the new version's copy alone" {
  io.save("ref", "old")
  late = Source.open("ref")
  io.save("ref", "newer")
  open_copy("ref").set_state(0, :ready)

  expect open("cache", late, 4096) fails source.Changed {}
  expect open_copy("ref").state(0) == :ready
}

test "discarding a copy that has been replaced leaves the new one" {
  io.save("ref", "old")
  bad = open_copy("ref")
  discard("cache", Source.open("ref"), bad)
  expect io.list_names("cache").is_empty()

  open_copy("ref").set_state(0, :ready)
  discard("cache", Source.open("ref"), bad)
  expect open_copy("ref").state(0) == :ready
}

test "a job that's watching its source doesn't hold up the copy of another" {
  io.save("slow", "one")
  io.save("ref", "two")
  _ = tasks.all(
    () => open_copy("slow").stamp,
    () => {
      _ = tasks.sleep(20ms)
      expect open("cache", Source.open("ref"), 4096, 10ms).state(0) == :missing
    },
  )
}
