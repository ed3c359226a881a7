// Paths that name an open descriptor, as /dev/stdin and /dev/fd/3 do, and not a file in a folder.
import file_details
import io
import system

// Linux follows no more than this many links in a row.
const max_links = 40

pub fn stdout_path() -> Path { "/dev/stdout" }

// Returns the descriptor that this path names, by itself or through links, if it names one. They
// all lead to a name such as /proc/123/fd/0, which is one more link, to the open file.
pub fn named_by(path: Path) -> Int? {
  var step = path.display()
  for _ in 0..max_links {
    if io.stat_no_follow(system.any_path(step))?.kind != :link { return none }
    name = step.cut_last('/').1 else step
    folder = io.real_path(system.any_path("{step.trim_suffix(name)}."))
    if folder.starts_with("/proc/") and folder.ends_with("/fd") { return name.to_int() }

    target = system.decode_file_name(file_details.link_target(system.any_path(step)))
    step = if target.starts_with("/") { target } else { "{folder}/{target}" }
  }

  none
}

// In these, a path of none is standard input, as it is for `io.reader_or_stdin`.
pub fn is_stdin(input: Path?) -> Bool { named_by(input else return true) == 0 }

pub fn is_same_pipe(first: Path?, second: Path?) -> Bool {
  (one, other) = (first else "/dev/stdin", second else "/dev/stdin")
  io.stat(one)?.kind == :pipe and io.is_same_file(one, other)
}
