import system { FakeDisk }
import ./batches { batch_bytes }

with Fs, Disk, FileInfo, FileControl = FakeDisk.new()

test "a failure to read the answer isn't blamed on the file, and nothing is saved" {
  io.save("out.fa", "old")
  expect save("out.fa", send => {
    send("A".repeat(each(1, 3 * batch_bytes)))
    fail io.error("copy", :busy)
  }) fails io.Error { path: "copy", reason: :busy, .. }

  expect Fs.files.keys() == ["out.fa"] and io.read_text("out.fa") == "old"
}

test "a file that's busy is one that can't be saved" {
  Disk.write_at.answer_next(:failed(:busy))
  answer = "A".repeat(each(1, 3 * batch_bytes))
  expect save("out.fa", send => send(answer)) fails Unsaved {
    cause: io.Error { path: "out.fa", reason: :busy, .. },
  }

  expect Fs.files.is_empty()
}
