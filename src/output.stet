// An answer's way out: it's printed, or saved as a file.
import file_changes
import io
import system
import ./descriptors

pub fn stdout_path() -> Path { "/dev/stdout" }

// The answer couldn't be saved. `cause` names the file as the user did.
pub data Unsaved { cause: io.Error }

fn unsaved(path: Path, cause: io.Error) -> Unsaved {
  Unsaved { cause: io.error(path, cause.reason) }
}

pub type Input = source | index

// The answer would go to one of the job's inputs, which a job never changes.
pub data IsInput { path: Path, input: Input }

// Carries a failure to read the answer out through a save, so that it isn't blamed on the file.
data Unread { cause: io.Error }

// Whether it has been seen that writing to this path can't change a file that's the `input`.
pub spec fn spares(path: Path, input: Path) -> Bool {
  io.is_same_file(path, input) returned false
    or any io.stat(asked) returned found { asked == input and found?.kind != :file }
}

// Fails if an answer that's sent to `destination`, or else printed, would change this input.
pub fn keep_apart(destination: Path?, input: Input, input_path: Path) {
  claim if succeeds { spares(destination else stdout_path(), input_path) }

  path = destination else stdout_path()
  is_same = io.is_same_file(path, input_path) catch cause { fail unsaved(path, cause) }

  // A terminal may both give the index and take the answer.
  if is_same and io.stat(input_path)?.kind == :file { fail IsInput { path, input } }
}

// Prints the batches that `fill` sends, or saves them if there's a `destination`.
pub fn deliver<E>(
  destination: Path?,
  fill: fn(fn([u8]) fails io.Error | Unsaved) fails E | io.Error | Unsaved,
) fails E | io.Error | Unsaved {
  path = destination else return fill(print)
  save(path, fill)
}

fn print(batch: [u8]) {
  claim if succeeds { io.printed() == batch }

  io.with_stdout(add => add(batch))
}

fn save<E>(path: Path, fill: fn(fn([u8]) fails io.Error | Unsaved) fails E | io.Error | Unsaved)
    fails E | io.Error | Unsaved {
  write_file(path, add => {
    fill(batch => add(batch) catch cause { fail unsaved(path, cause) }) catch io.Error(cause) {
      fail Unread { cause }
    }
  }) catch failure {
    match failure {
      io.Error(cause) => fail unsaved(path, cause)
      Unread(unread) => fail unread.cause
      else => fail failure
    }
  }
}

fn write_file<E>(path: Path, fill: fn(fn([u8]) fails io.Error) fails E | io.Error)
    fails E | io.Error {
  // Anything but a device is left to `save_or_print`, which replaces a file whole or not at all.
  claim before file_changes.create(opened, _) {
    opened == path and last io.stat(path) returned some(found) and found.kind == :char_device
  }

  claim before io.save_or_print(saved, _) {
    saved == path or (last io.real_path(path) returned real and saved == system.any_path(real))
  }

  claim never uses files except [
    files.read,
    io.save_or_print,
    file_changes.create,
    io.File.add,
    fill,
  ]

  // `save_or_print` refuses some devices, such as /dev/zero or a link to /dev/null.
  if io.stat(path)?.kind == :char_device {
    device = file_changes.create(path, durable: false)
    fill(batch => device.add(batch))
  } else if is_link_to_redirected_file(path) {
    // Given the link, it would write to the stream. package.stet's limits cover this name too.
    io.save_or_print(system.any_path(io.real_path(path)), fill)
  } else {
    io.save_or_print(path, fill)
  }
}

// Whether it's an ordinary link, to a file that happens to be standard output or error as well.
fn is_link_to_redirected_file(path: Path) -> Bool {
  io.stat_no_follow(path)?.kind == :link
    and io.stat(path)?.kind == :file
    and (io.is_same_file(path, stdout_path()) or io.is_same_file(path, "/dev/stderr"))
    and descriptors.named_by(path) is none
}
