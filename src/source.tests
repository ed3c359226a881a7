import system { FakeDisk }
import tasks

with Fs, Disk, FileInfo, FileControl = FakeDisk.new()

fn opened() -> Source {
  io.save("ref", "ACGT")
  source = Source.open("ref")
  _ = tasks.sleep(1s)
  source
}

test "a source that's left alone is confirmed" {
  source = opened()
  expect source.read(Span { from: 1, to: 3 }) == "CG".bytes
  source.confirm()
}

test "an edit is noticed, even if it keeps the size and puts the time back" {
  source = opened()
  io.open_to_write("ref").write_at(0, "T")
  file_details.set_times("ref", source.stamp.modified, source.stamp.modified)
  expect source.confirm() fails Changed {}
}

test "a file that was replaced is noticed" {
  source = opened()
  io.save("ref", "ACGT")
  expect source.confirm() fails Changed {}
}

test "a read past the end of a file that was cut is a change" {
  source = opened()
  io.open_to_write("ref").resize(2)
  expect source.read(Span { from: 1, to: 3 }) fails Changed {}
}

test "a source isn't settled while it's open for writing, even by way of a link" {
  _ = opened()
  file_details.make_symlink("ref", "link")
  source = Source.open(if each(true, false) { "ref" } else { "link" })
  writer = io.open_to_write("ref")
  expect source.settle() fails Changed {}
  writer.close()
  source.settle()
}

test "settling takes 50 ms, or 2.1 s if the file's times are whole seconds" {
  (past_second, expected) = each((7ms, 50ms), (0ms, 2.1s))
  _ = tasks.sleep(Duration.from_ms(1000 - Clock.now().ms() % 1000) + past_second)
  source = opened()
  started = Clock.monotonic()
  source.settle()
  expect Clock.monotonic() - started == expected
}

test "a write that comes and goes while the source is settling is noticed" {
  source = opened()
  _ = tasks.all(
    () => { expect source.settle() fails Changed {} },
    () => {
      _ = tasks.sleep(49ms)
      io.open_to_write("ref").write_at(0, "T")
    },
  )
}
