// The cache folder, which has one sparse copy of each source. Jobs lock the folder only to replace
// a copy, so those that find a good one never wait for each other here.
import io
import xxh
import ./blocks { BlockSize }
import ./source { Source, Stamp }
import ./sparse { SparseCopy }

// The place in a cache folder for one source's copy.
pub type Slot { folder: Path, name: Text }

// Every path that leads to the same file gets the same slot, however it's spelled.
pub fn Slot.of(folder: Path, source_path: Path) -> Slot {
  real_path = io.real_path(source_path)
  file_name = real_path.cut_last('/').1 else real_path
  hash = xxh.xxh64(real_path, 0).hex(16)
  Slot { folder, name: "{file_name.first_bytes(100)}-{hash}.sparse" }
}

fn Slot.path(self) -> Path { "{@folder}/{@name}" }

// Returns the copy of this version of the source, and makes an empty one if there's none.
// `block_size` is only for a new one.
pub fn Slot.open(self, origin: Source, block_size: BlockSize) -> SparseCopy {
  if @find(origin.stamp) is some(local) { return local }
  io.make_folders(@folder)
  _turn = io.lock("{@folder}/")
  if @find(origin.stamp) is some(local) { return local }

  // A job that has been held up mustn't throw away the copy of a newer version than its own.
  origin.confirm()
  @replace(origin.stamp, block_size)
  SparseCopy.open(io.open_to_write(@path(), create: false))
}

fn Slot.find(self, stamp: Stamp) -> SparseCopy? {
  file = io.open_to_write(@path(), create: false) catch io.Error { reason: :missing, .. } {
    return none
  }

  local = SparseCopy.open(file) catch sparse.Damaged(_) { return none }
  if local.stamp == stamp { local } else { none }
}

// A copy is never reused for another version. Jobs that have the old file open keep reading the old
// blocks, and the kernel frees it when the last of them ends.
fn Slot.replace(self, stamp: Stamp, block_size: BlockSize) {
  draft: Path = "{@folder}/.fillref-draft"
  io.remove(@path(), durable: false)  // This comes first, in case the old copy has filled the disk.
  io.remove(draft, durable: false)    // A job may have died while it was making one.
  sparse.format(io.create_new(draft, replacing: none), stamp, block_size)
  io.rename(draft, @path())
}
