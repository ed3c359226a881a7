// Buffered standard output. A proof can't follow what a loop prints inside `io.with_stdout`, so
// this gathers the bytes and calls that for each batch.
import io

const batch_bytes = 64 << 10

pub type Output { pub readonly pending: List<u8> }

pub fn Output.new() -> Output { Output { pending: [] } }

// What has been printed, followed by what's waiting to be.
pub spec fn Output.so_far(self) -> [u8]? {
  if io.printed() is some(printed) { some(printed + @pending) } else { none }
}

pub fn Output.add(edit self, bytes: [u8]) {
  claim if succeeds { @so_far() == old @pending + bytes }

  @pending.extend(bytes)
  if @pending.size >= batch_bytes { @flush() }
}

pub fn Output.flush(edit self) {
  claim if succeeds { io.printed() == old @pending and @pending.is_empty() }

  io.with_stdout(add => add(@pending))
  @pending.clear()
}
