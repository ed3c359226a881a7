// A source that changes between jobs, or in the middle of one.
import server/scenarios
import ../genomes { Genome, sample, sample_transcript }
import ./local_copy { ready_blocks }
import ./machine {
  at_each_file_operation, install, overwrite, printed, run_get, run_transcript, with_genome,
}

test "blocks of the old version aren't used for the new one" with scenarios {
  with_genome(sample(1), () => {
    expect run_get("chr1:5000-6000") == printed(sample(1).record("chr1", 5000, 6000))
    overwrite("ref.fa", 0, sample(2).files().0)
    expect run_get("chr1:1-18000") == printed(sample(2).record("chr1", 1, 18_000))
  })
}

test "whenever the source changes, an answer is all old or all new" with scenarios {
  set_time_limit(120s)
  with_genome(sample(1), () => {
    if each(false, true) { expect run_get("chr1:1-1").exit_code == 0 }
    is_in_place = each(false, true)
    (paused, other) = at_each_file_operation(() => run_get("chr1:1-18000"), meanwhile: () => {
      if is_in_place { overwrite("ref.fa", 0, sample(2).files().0) } else { install(sample(2)) }

      // Half of the time, another job makes the new version's copy meanwhile.
      if is_in_place { none } else { some(run_get("chr1:9000-9001")) }
    })

    expect paused.exit_code == 0
    expect [1, 2].any(seed => paused.stdout == sample(seed).record("chr1", 1, 18_000))
    if other is not none {
      expect run_get("chr1:1-18000") == printed(sample(2).record("chr1", 1, 18_000))
    }
  })
}

test "whenever the source changes, a transcript and its flanks are all old or all new"
    with scenarios {
  set_time_limit(120s)

  // The flank stops sooner in this one, so a job that starts over has to work it out again.
  newer = Genome { sequences: [("chr1", genomes.letters(2, 13_050))], width: 70 }
  with_genome(sample(), () => {
    (paused, _) =
      at_each_file_operation(() => run_transcript("--upstream 99"), meanwhile: () => install(newer))

    expect paused.exit_code == 0
    expect [sample(), newer].any(genome => paused.stdout == genome.spliced(sample_transcript(), 99))
  })
}

test "wherever a job is held up, it leaves a newer version's copy alone" with scenarios {
  set_time_limit(120s)
  with_genome(sample(1), () => {
    if each(false, true) {
      expect run_get("chr1:1-1").exit_code == 0
      install(sample(2))
    }

    (paused, other) = at_each_file_operation(() => run_get("chr1:1-1"), meanwhile: () => {
      install(sample(3))
      expect run_get("chr2").exit_code == 0
    })

    expect paused.exit_code == 0
    if other is not none { expect ready_blocks().ends_with([4, 5, 6, 7]) }
  })
}

test "a source and its index that are replaced together are never mixed" with scenarios {
  set_time_limit(120s)
  newer = Genome { sequences: [("chr0", "ACGT")] + sample(2).sequences, width: 70 }
  with_genome(sample(1), () => {
    (paused, _) =
      at_each_file_operation(() => run_get("chr1:1-18000"), meanwhile: () => install(newer))

    expect paused.exit_code == 0
    expect [sample(1), newer].any(genome => paused.stdout == genome.record("chr1", 1, 18_000))
  })
}
