// Where an answer goes, and the check that this isn't one of the job's inputs.
import io
import ./descriptors
import ./output

pub type Destination = standard_output | file(Path)

pub fn Destination.path(self) -> Path {
  match self {
    :standard_output => descriptors.stdout_path()
    :file(path) => path
  }
}

pub type Input = source | index

// The answer would go to one of the job's inputs, which a job never changes.
pub data IsInput { path: Path, input: Input }

// Whether it has been seen that writing here can't change a file that's the `input`.
pub spec fn Destination.spares(self, input: Path) -> Bool {
  written = if self is :file(path) { path } else { descriptors.stdout_path() }
  io.is_same_file(written, input) returned false
    or any io.stat(asked) returned found { asked == input and found?.kind != :file }
}

// Fails if an answer that's sent here would change this input.
pub fn Destination.keep_apart_from(self, input: Input, input_path: Path) {
  claim if succeeds { @spares(input_path) }

  path = @path()
  is_same = io.is_same_file(path, input_path) catch cause { fail output.unsaved(path, cause) }

  // A terminal may both give the index and take the answer.
  if is_same and io.stat(input_path)?.kind == :file { fail IsInput { path, input } }
}
