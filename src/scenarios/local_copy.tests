// Lets a scenario look at the local copy, damage it and lock it, as another program could.
import crc
import io
import system
import server/scenarios { main_host, read_file_bytes }
import ../sparse
import ./machine { as_other_program, overwrite }

// Where a copy of up to 1,024 blocks has its parts. They don't come from sparse.stet, so that a
// test fails if one moves.
pub const page_bytes = 4096
pub const header_at = 0
pub const stamp_at = header_at + 20
pub const tally_at = page_bytes
pub const states_at = 2 * page_bytes
pub const checksums_at = 3 * page_bytes
pub const blocks_at = 4 * page_bytes

fn find_copy() -> Text? {
  main_host().edit_disk(disk => disk.files.keys().first_where(name => name.ends_with(".sparse")))
}

pub fn has_copy() -> Bool { find_copy() is not none }

pub fn copy_name() -> Text { find_copy() else panic("no copy") }

pub fn read_copy() -> List<u8> { read_file_bytes(copy_name()) else panic("no copy") }

// The numbers of the blocks that are marked ready. The test fails if any isn't the source's.
pub fn ready_blocks() -> List<Int> {
  name = find_copy() else return []
  as_other_program(() => compare_with_source(name) catch sparse.Damaged(_) { panic("damaged") })
}

fn compare_with_source(name: Str) -> List<Int> {
  original = io.read("ref.fa")
  local = sparse.SparseCopy.open(io.open(system.any_path(name)))
  var ready = List<Int>()
  for block in 0..local.grid.count() {
    if not local.state(block).is_ready { continue }
    span = local.grid.span_of(block)
    expect local.read(span) == original[span.from..span.to]
    expect local.verify(block)
      == original[span.from..span.to].chunks(page_bytes).map(page => crc.crc32c(0, page))
    ready.push(block)
  }

  ready
}

// Overwrites what the copy has for this offset of the source.
pub fn damage_copy(source_offset: Int, bytes: [u8]) {
  overwrite(system.any_path(copy_name()), blocks_at + source_offset, bytes)
}

// Runs `scene` while another program has locked this byte of the copy.
pub fn with_byte_locked(at: Int, mode: system.Lock, scene: fn()) {
  name = copy_name()
  as_other_program(() => {
    file = io.open_to_write(system.any_path(name))
    expect Disk.lock(file.handle, at, 1, mode) is :done
    scene()
    file.close()
  })
}

// Runs `scene` while another program has locked the cache folder, as a job does to make a copy.
pub fn with_folder_locked<T>(scene: fn() -> T fails io.Error) -> T {
  as_other_program(() => {
    io.make_folders("cache")
    _lock = io.lock("cache/")
    scene()
  })
}
