// The last step of a `get`: its records are printed, or saved as a file.
import ./answer
import ./batches { Batcher }
import ./destinations { Destination }
import ./fill { Job }
import ./output
import ./records { Record }
import ./source { Source }

pub fn deliver(wanted: [Record], width: Size, job: Job, destination: Destination) {
  // The same batches are made, wherever they go.
  claim if succeeds { answer.write.calls.size == 1 and answer.write never failed }
  claim before answer.write(written, written_width, _) {
    written == wanted and written_width == width
  }

  claim never uses Batcher.take_batch except [answer.write]
  claim never uses Source.read

  // They go to the destination, and nowhere else.
  claim before print_answer(_, _, _) { destination == :standard_output }
  claim before save_answer(_, _, _, path) { destination == :file(path) }
  claim never uses answer.write except [print_answer, save_answer]
  claim never uses files except [files.read, save_answer]
  claim never uses Stdout except [print_answer, output.write_file]

  match destination {
    :standard_output => print_answer(wanted, width, job)
    :file(path) => save_answer(wanted, width, job, path)
  }
}

// Whether each batch that has been taken has gone on to be printed.
spec fn is_each_batch_printed() -> Bool {
  after Batcher.take_batch(_) returned _ { output.print called }
}

// Whether this is the latest batch, and nothing has been printed since it was taken.
spec fn is_next_to_print(batch: [u8]) -> Bool {
  last Batcher.take_batch returned taken
    and batch == taken
    and after output.print(_) returned _ { Batcher.take_batch called }
}

fn print_answer(wanted: [Record], width: Size, job: Job) {
  // Each batch is printed before the next is taken, and the last one is printed too.
  claim before Batcher.take_batch(_) { is_each_batch_printed() }
  claim is_each_batch_printed()

  // No batch is printed twice, and nothing else is printed at all.
  claim before output.print(batch) { is_next_to_print(batch) }
  claim never uses Stdout except [output.print]

  // If a print fails, it's the last, and the job fails.
  claim before output.print(_) { output.print never failed }
  claim if succeeds { output.print never failed }

  answer.write(wanted, width, job, output.print)
}

fn save_answer(wanted: [Record], width: Size, job: Job, path: Path) {
  claim before output.write_file(saved, _) { saved == path }
  claim never uses files except [files.read, output.write_file]

  output.save(path, send => {
    // A save is only told that the answer is complete if it is.
    claim if succeeds { answer.write returned _ }

    answer.write(wanted, width, job, send)
  })
}
