// An answer's way out: it's printed, or saved as a file.
import file_changes
import io
import system
import ./descriptors

// The answer couldn't be saved. `cause` names the file as the user did.
pub data Unsaved { cause: io.Error }

pub fn unsaved(path: Path, cause: io.Error) -> Unsaved {
  Unsaved { cause: io.error(path, cause.reason) }
}

// Carries a failure to read the answer out through a save, so that it isn't blamed on the file.
data Unread { cause: io.Error }

pub fn print(batch: [u8]) {
  claim if succeeds { io.printed() == batch }

  io.with_stdout(add => add(batch))
}

// Saves the batches that `fill` sends.
pub fn save<E>(path: Path, fill: fn(fn([u8]) fails io.Error | Unsaved) fails E | io.Error | Unsaved)
    fails E | io.Error | Unsaved {
  write_file(path, add => {
    fill(batch => add(batch) catch cause { fail unsaved(path, cause) }) catch io.Error(cause) {
      fail Unread { cause }
    }
  }) catch failure {
    match failure {
      io.Error(cause) => fail unsaved(path, cause)
      Unread(unread) => fail unread.cause
      else => fail failure
    }
  }
}

fn write_file<E>(path: Path, fill: fn(fn([u8]) fails io.Error) fails E | io.Error)
    fails E | io.Error {
  // Anything but a device is left to `save_or_print`, which replaces a file whole or not at all.
  claim before file_changes.create(opened, _) {
    opened == path and last io.stat(path) returned some(found) and found.kind == :char_device
  }

  claim before io.save_or_print(saved, _) {
    saved == path or (last io.real_path(path) returned real and saved == system.any_path(real))
  }

  claim never uses files except [
    files.read,
    io.save_or_print,
    file_changes.create,
    io.File.add,
    fill,
  ]

  match target_of(path) {
    :file(name) => io.save_or_print(name, fill)
    :device => {
      device = file_changes.create(path, durable: false)
      fill(batch => device.add(batch))
    }
  }
}

// What an output's path leads to. A `file` is anything that `io.save_or_print` handles, pipes and
// descriptors included, with the name to give it. It refuses some devices, such as /dev/zero or a
// link to /dev/null, so a `device` is opened directly.
type Target = file(Path) | device

fn target_of(path: Path) -> Target {
  if io.stat(path)?.kind == :char_device { return :device }
  if not is_link_to_redirected_file(path) { return :file(path) }

  // By the link's name, the answer would be added to the stream, and wouldn't replace the file.
  // package.stet's limits cover the real name too.
  :file(system.any_path(io.real_path(path)))
}

// Whether it's an ordinary link, to a file that happens to be standard output or error as well.
fn is_link_to_redirected_file(path: Path) -> Bool {
  io.stat_no_follow(path)?.kind == :link
    and io.stat(path)?.kind == :file
    and (io.is_same_file(path, descriptors.stdout_path()) or io.is_same_file(path, "/dev/stderr"))
    and descriptors.named_by(path) is none
}
