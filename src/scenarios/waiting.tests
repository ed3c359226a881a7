// A job that needs a lock which another job holds.
import io
import system
import server/scenarios { start_command, wait }
import ../genomes { Genome, sample, sample_transcript }
import ./local_copy { ready_blocks, states_at, tally_at, with_byte_locked, with_folder_locked }
import ./machine {
  as_other_program, get_command, printed, refused, reported, run_get, run_report, run_transcript,
  start_stuck_job, with_genome,
}

fn expect_to_wait(patience: Duration, exit_code: Int) {
  started = Clock.monotonic()
  expect run_get("chr1:1-9 --wait {patience}").exit_code == exit_code
  expect patience <= Clock.monotonic() - started < patience + 500ms
}

test "whichever lock is held, a job waits for as long as --wait says" with scenarios {
  with_genome(sample(), () => {
    // These are the locks of the folder, the tally and block 0.
    (lock_at, exit_code) = each((none, 4), (some(tally_at), 0), (some(states_at), 4))
    patience = each(0s, 1s, 7s)
    if lock_at is some(at) {
      expect run_get("chr2").exit_code == 0
      with_byte_locked(at, :exclusive, () => expect_to_wait(patience, exit_code))
    } else {
      with_folder_locked(() => expect_to_wait(patience, exit_code))
    }
  })
}

test "a job gives up on a locked folder, and on a source that's never finished" with scenarios {
  with_genome(sample(), () => {
    with_folder_locked(() => {
      expect run_get("chr1 --wait 1s")
        == refused(4, "gave up waiting for a job that is making a copy")
    })

    as_other_program(() => {
      writer = io.open_to_write("ref.fa")
      outcome = run_get("chr1")
      expect outcome.exit_code == 4 and outcome.stdout == ""
      expect outcome.stderr.ends_with("the source is still being written, so try again later\n")
      writer.close()
    })
  })
}

// Blocks

test "a suspended job holds up only those that need its blocks" with scenarios {
  with_genome(Genome { sequences: [("chr0", "ACGT")] + sample().sequences }, () => {
    stuck = start_stuck_job()
    expect run_get("chr0 --wait 0s") == printed(">chr0\nACGT\n")
    expect run_get("chr1 --wait 5s")
      == refused(4, "gave up waiting for blocks that another job is copying")
    expect ready_blocks() == [0, 1, 2, 3]  // It copied the others first.

    patient = start_command(get_command("chr1:1-18000"))
    wait(15s)
    expect patient.stderr() == "fillref: waiting for blocks that another job is copying\n"

    stuck.signal(if each(true, false) { :kill } else { :cont })
    expect patient.wait_for_exit(1m) == 0 and patient.stdout() == sample().record("chr1", 1, 18_000)
  })
}

test "a BED job waits for another job's blocks, and takes them over if it dies" with scenarios {
  with_genome(sample(), () => {
    stuck = start_stuck_job()
    expect run_transcript("--wait 5s")
      == refused(4, "gave up waiting for blocks that another job is copying")
    stuck.signal(:kill)
    expect run_transcript() == printed(sample().spliced(sample_transcript()))
  })
}

// The tally

test "a job that's stuck on the tally only keeps others out of the report" with scenarios {
  with_genome(sample(), () => {
    expect run_get("chr2").exit_code == 0
    with_byte_locked(tally_at, each(system.Lock.shared, :exclusive), () => {
      outcome = run_get("chr1:1-9")
      expect outcome.exit_code == 0 and outcome.stdout == sample().record("chr1", 1, 9)
      expect outcome.stderr.starts_with("fillref: this job won't be in the report")
    })

    expect reported("jobs answered") == "1"
  })
}

test "a stuck tally holds a job up no longer than --wait" with scenarios {
  with_genome(sample(), () => {
    expect run_get("chr2").exit_code == 0
    with_byte_locked(tally_at, :exclusive, () => {
      job = start_command(get_command("chr1:1-9 --wait 1s"))
      expect job.wait_for_exit(2s) == 0 and job.stdout() == sample().record("chr1", 1, 9)
    })
  })
}

test "a report that's held up by a stuck tally is worth trying again" with scenarios {
  with_genome(sample(), () => {
    expect run_get("chr2").exit_code == 0
    with_byte_locked(tally_at, :exclusive, () => { expect run_report().exit_code == 4 })
  })
}
