import system { FakeDisk }
import tasks

with Fs, Disk, FileInfo, FileControl = FakeDisk.new()

fn opened() -> Source {
  io.save("ref", "ACGT")
  source = Source.open("ref")
  _ = tasks.sleep(1s)
  source
}

test "a source that's left alone is confirmed" {
  source = opened()
  expect source.read(Span { from: 1, to: 3 }) == "CG".bytes
  source.confirm()
}

test "an edit is noticed, even if it keeps the size and puts the time back" {
  source = opened()
  io.open_to_write("ref").write_at(0, "T")
  file_details.set_times("ref", source.stamp.modified, source.stamp.modified)
  expect source.confirm() fails Changed {}
}

test "a file that was replaced is noticed" {
  source = opened()
  io.save("ref", "ACGT")
  expect source.confirm() fails Changed {}
}

test "a read past the end of a file that was cut is a change" {
  source = opened()
  io.open_to_write("ref").resize(2)
  expect source.read(Span { from: 1, to: 3 }) fails Changed {}
}

test "a source isn't settled while it's open for writing, even by way of a link" {
  _ = opened()
  file_details.make_symlink("ref", "link")
  source = Source.open(if each(true, false) { "ref" } else { "link" })
  writer = io.open_to_write("ref")
  expect source.settle() fails Changed {}
  writer.close()
  source.settle()
}
