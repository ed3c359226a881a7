// An answer on its way out, which is gathered into batches for whatever prints it.
import io

const batch_bytes = 64 << 10

// `sent` is all of the batches that have been taken, in order.
pub unique type Output { pub readonly pending: List<u8>, pub readonly sent: ProofOnly<List<u8>> }

pub fn Output.new() -> Output { Output { pending: [], sent: proof_only([]) } }

// What has been sent, followed by what's waiting to be.
pub spec fn Output.so_far(self) -> [u8] { @sent + @pending }

pub fn Output.add<E>(edit self, bytes: [u8], send: fn([u8]) fails E) {
  claim if succeeds { @so_far() == old @so_far() + bytes }

  @pending.extend(bytes)
  if @pending.size >= batch_bytes { @flush(send) }
}

pub fn Output.flush<E>(edit self, send: fn([u8]) fails E) {
  claim if succeeds { @sent == old @so_far() and @pending.is_empty() }

  send(@take_batch())
}

// A claim can't name the calls of `send`, so it names these.
fn Output.take_batch(edit self) -> List<u8> {
  claim result == old @pending and @sent == old @sent + result and @pending.is_empty()

  @sent = proof_only(@sent + @pending)
  replace(edit @pending, [])
}

pub fn print(batch: [u8]) {
  claim if succeeds { io.printed() == batch }

  io.with_stdout(add => add(batch))
}
