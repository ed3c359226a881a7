// The reference in the slow folder, and how to tell that it's still the same version.
import file_details
import io
import system { FileTime }
import ./fasta { Span }

// One version of a file. `changed` is its ctime, which an edit moves even if it puts `modified`
// back. The device is left out, since a network folder gets a new one each time it's mounted.
pub data Stamp { size: Size, inode: Int, modified: FileTime, changed: FileTime }

// The source is no longer the version that was opened.
pub data Changed {}

pub type Source { path: Path, file: io.File, pub readonly stamp: Stamp }

pub fn Source.open(path: Path) -> Source {
  file = file_details.open_regular_file(path)
  stamp = stamp_of(file)
  Source { path, file, stamp }
}

fn stamp_of(file: io.File) -> Stamp {
  details = file_details.metadata_of(file)
  size = Size.of(details.size) else fail file.error(:too_large)
  Stamp { size, inode: details.inode, modified: details.modified, changed: details.changed }
}

// The bytes may be of a later version, until a `confirm` that comes after this says otherwise.
pub fn Source.read(self, span: Span) -> List<u8> {
  @file.read_exact(span.from, span.size()) else fail Changed {}
}

// Fails unless the path still leads to the version that was opened. It opens the file again, since
// that's what makes NFS ask its server, and it also notices a file that was replaced.
pub fn Source.confirm(self) {
  if stamp_of(file_details.open_regular_file(@path)) != @stamp { fail Changed {} }
}
