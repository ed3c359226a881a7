// The cache folder, which has one sparse copy of each source. Jobs lock the folder only to replace
// a copy, so those that find a good one never wait for each other here.
import backoff
import file_details
import io
import xxh
import ./blocks { BlockSize }
import ./source { Source, Stamp }
import ./sparse { SparseCopy }

// Another job has held the folder for longer than this one would wait.
pub data Busy {}

// Every path that leads to the same source gets the same copy, however it's spelled.
fn copy_path(folder: Path, origin: Source) -> Path {
  file_name = origin.real_path.cut_last('/').1 else origin.real_path
  name = "{file_name.first_bytes(100)}-{xxh.xxh64(origin.real_path, 0).hex(16)}.sparse"
  "{folder}/{name}"
}

// Returns the copy of this version of the source, and makes an empty one if there's none.
// `block_size` is only for a new one.
pub fn open(
  folder: Path,
  origin: Source,
  block_size: BlockSize,
  patience: Duration = forever,
) -> SparseCopy {
  claim if succeeds { result.stamp == origin.stamp }

  // A copy is only replaced, or begun, for a version that has settled.
  claim before renew(_, _, stamp, _) {
    last Source.settle(settled) returned _ and settled.stamp == stamp
  }

  // Whoever holds the folder never asks for a block, and so never waits for one.
  claim never uses Disk.lock

  // Nor does it pause or look at the source, so a slow source holds up no other job here.
  claim before Tasks.sleep(_, _) { io.lock never called }
  claim before file_details.open_regular_file(_) { io.lock never called }
  claim before io.is_open_for_writing(_) { io.lock never called }

  path = copy_path(folder, origin)
  local = find_or_make(folder, path, origin, block_size, patience)

  // The job that made the copy may have died before its name was on the disk.
  unless_removed(() => io.sync_parent(path))
  local
}

fn find_or_make(
  folder: Path,
  path: Path,
  origin: Source,
  block_size: BlockSize,
  patience: Duration,
) -> SparseCopy {
  var outdated: Stamp? = none
  if find(path) is some(found) {
    if found.stamp == origin.stamp { return found }
    outdated = found.stamp
  }

  origin.settle()
  io.make_folders(folder)
  _turn = unless_removed(() => lock(folder, patience))
  if find(path) is some(found) {
    if found.stamp == origin.stamp { return found }

    // This copy may have been begun after the source settled, and so be of a newer version.
    if found.stamp != outdated { fail source.Changed {} }
  }

  unless_removed(() => renew(folder, path, origin.stamp, block_size))
  made = SparseCopy.open(unless_removed(() => io.open_to_write(path, create: false)))
  if made.stamp != origin.stamp { fail sparse.Removed {} }  // It's in a folder that was made anew.
  made
}

// Runs a step on names that were there a moment ago. If one is missing, the cache has been emptied.
fn unless_removed<T>(step: fn() -> T fails io.Error | Busy) -> T {
  step() catch io.Error { reason: :missing, .. } { fail sparse.Removed {} }
}

// Returns the copy of this version of the source, if there is one, and changes nothing.
pub fn open_to_read(folder: Path, origin: Source) -> SparseCopy? {
  file = io.open(copy_path(folder, origin)) catch io.Error { reason: :missing, .. } { return none }
  local = SparseCopy.open(file)
  if local.stamp == origin.stamp { local } else { none }
}

// Removes a copy that can't be trusted, unless another job has already replaced it. It doesn't wait
// for the folder, since a job that gave up or died there would leave the copy for others to build
// on. At worst it removes one that has only just been begun, whose jobs then start over.
pub fn discard(folder: Path, origin: Source, local: SparseCopy) {
  claim never uses Disk.lock
  claim never uses io.lock

  path = copy_path(folder, origin)
  backoff.retry_any_failure(() => remove_copy(path, local))
}

fn remove_copy(path: Path, local: SparseCopy) {
  // Whatever else fails, it tries to remove the copy unless it has seen that it's gone.
  claim SparseCopy.is_at returned false or io.remove called

  may_be_there = local.is_at(path) catch io.Error(_) { true }
  if may_be_there { io.remove(path) }
}

fn lock(folder: Path, patience: Duration) -> io.Lock {
  io.lock("{folder}/", patience) catch io.Error { reason: :busy, .. } { fail Busy {} }
}

// Returns the copy that's there, whichever version it's of.
fn find(path: Path) -> SparseCopy? {
  file = io.open_to_write(path, create: false) catch io.Error { reason: :missing, .. } {
    return none
  }

  SparseCopy.open(file) catch sparse.Damaged(_) { return none }
}

// A copy is never reused for another version. Jobs that have the old file open keep reading the old
// blocks, and the kernel frees it when the last of them ends.
fn renew(folder: Path, path: Path, stamp: Stamp, block_size: BlockSize) {
  draft: Path = "{folder}/.fillref-draft"
  io.remove(path, durable: false)   // This comes first, in case the old copy has filled the disk.
  io.remove(draft, durable: false)  // A job may have died while it was making one.
  sparse.format(io.open_to_write(draft, durable: false), stamp, block_size)
  io.rename(draft, path) catch failure {
    // It may have its name and not be on the disk, and no job should build on that.
    io.remove(path)
    fail failure
  }
}
