// Collects an answer's bytes into batches, so that it takes few writes and little memory.

pub const batch_bytes = 64 << 10

// `sent` is all of the batches that have been taken, in order.
pub unique type Batcher { pub readonly pending: List<u8>, pub readonly sent: ProofOnly<List<u8>> }

pub fn Batcher.new() -> Batcher { Batcher { pending: [], sent: proof_only([]) } }

// What has been sent, followed by what's waiting to be.
pub spec fn Batcher.so_far(self) -> [u8] { @sent + @pending }

pub fn Batcher.add<E>(edit self, bytes: [u8], send: fn([u8]) fails E) {
  claim if succeeds { @so_far() == old @so_far() + bytes }

  @pending.extend(bytes)
  if @pending.size >= batch_bytes { @flush(send) }
}

pub fn Batcher.flush<E>(edit self, send: fn([u8]) fails E) {
  claim if succeeds { @sent == old @so_far() and @pending.is_empty() }

  send(@take_batch())
}

// A claim can't name the calls of `send`, so it names these.
fn Batcher.take_batch(edit self) -> List<u8> {
  claim result == old @pending and @sent == old @sent + result and @pending.is_empty()

  @sent = proof_only(@sent + @pending)
  replace(edit @pending, [])
}
