// The reference in the slow folder, and how to tell that it's still the same version.
import file_details
import io
import system { FileTime }
import tasks
import unix
import ./fasta { Span }

// These are longer than a tick of the clock that stamps a file: on Linux's own disks, and on any.
const fine_tick = 50ms
const coarse_tick = 2.1s

// One version of a file. `changed` is its ctime, which an edit moves even if it puts `modified`
// back. The device is left out, since a network folder gets a new one each time it's mounted.
pub data Stamp { size: Size, inode: Int, modified: FileTime, changed: FileTime }

spec fn Stamp.describes(self, details: unix.Metadata) -> Bool {
  details.size == @size
    and details.inode == @inode
    and details.modified == @modified
    and details.changed == @changed
}

// The source is no longer the version that was opened.
pub data Changed {}

pub type Source {
  path: Path,
  file: io.File,
  pub readonly real_path: Text,
  pub readonly stamp: Stamp,
}

pub fn Source.open(path: Path) -> Source {
  claim never uses files except [files.read]

  // The stamp is that of the very file that will be read.
  claim if succeeds {
    result.path == path and any file_details.metadata_of<io.File>(file) returned details {
      identical(file, result.file) and result.stamp.describes(details)
    }
  }

  file = file_details.open_regular_file(path)
  stamp = stamp_of(file)
  Source { path, file, real_path: io.real_path(path), stamp }
}

fn stamp_of(file: io.File) -> Stamp {
  details = file_details.metadata_of(file)
  size = Size.of(details.size) else fail file.error(:too_large)
  Stamp { size, inode: details.inode, modified: details.modified, changed: details.changed }
}

// The bytes may be of a later version, until a `confirm` that comes after this says otherwise.
pub fn Source.read(self, span: Span) -> List<u8> {
  claim if succeeds {
    any io.File.read_exact(file, at, size) returned some(bytes) {
      identical(file, @file) and at == span.from and size == span.to - span.from and result == bytes
    }
  }

  @file.read_exact(span.from, span.size()) else fail Changed {}
}

// Fails unless the path still leads to the version that was opened. It opens the file again, since
// that's what makes NFS ask its server, and it also notices a file that was replaced.
pub fn Source.confirm(self) {
  // It opened the path afresh, and found that file's size, inode and both times as they were.
  claim if succeeds {
    any file_details.open_regular_file(path) returned opened {
      path == @path and any file_details.metadata_of<io.File>(file) returned details {
        identical(file, opened) and @stamp.describes(details)
      }
    }
  }

  // It never calls a source changed that isn't.
  claim if fails Changed(_) {
    last file_details.metadata_of<io.File> returned details and not @stamp.describes(details)
  }

  if stamp_of(file_details.open_regular_file(@path)) != @stamp { fail Changed {} }
}

// Like `confirm`, and also makes sure that any later write will change the stamp. One might not if
// it came in the same tick as the last, or was already under way, or went through a mapping.
// Waiting out a tick, in place of comparing times, works even if a server's clock is wrong.
pub fn Source.settle(self) {
  // It sleeps, and only then looks for a writer and confirms the version.
  claim if succeeds {
    Tasks.sleep called
      and after Tasks.sleep(_, _) returned _ {
        last io.is_open_for_writing returned is_open
          and is_open != true
          and Source.confirm returned _
      }
  }

  has_fine_clock = @stamp.changed.subsecond_nanos != 0 and @has_writer() is not none
  _ = tasks.sleep(if has_fine_clock { fine_tick } else { coarse_tick })
  if @has_writer() == true { fail Changed {} }
  @confirm()
}

// Linux only tells this to the file's owner, on a local disk, and not through a link.
fn Source.has_writer(self) -> Bool? { io.is_open_for_writing(system.any_path(@real_path)) }
