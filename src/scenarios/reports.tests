// What the report says, and what that shows about how jobs share their blocks.
import tasks
import server/scenarios { run_command }
import ../genomes { sample, sample_transcript }
import ./machine {
  get_command, overwrite, printed, reported, run_get, run_report, run_transcript, start_stuck_job,
  with_genome, with_readme_reference,
}

test "the report shows coverage and the copying avoided" with scenarios {
  with_genome(sample(), () => {
    expect run_get("chr1:9000-9001").exit_code == 0  // Block 2, and 0 and 4 for the ends of chr1.
    expect run_get("chr1:8000-9000").exit_code == 0  // Those again, and block 1.
    expect run_report() == printed("""
      source                    30,528 bytes (29.8 KiB), in 8 blocks of 4K
      coverage                  53.6%, 16,384 bytes (16.0 KiB), in 4 blocks
      jobs answered             2
      copying avoided           12,288 bytes (12.0 KiB) that other jobs had copied
      being copied              0 blocks
      left by dead jobs         0 blocks
      recovered from dead jobs  0 blocks

      sequence  letters  in the copy  coverage
      chr1       18,000       13,971     77.6%
      chr2       12,000        2,117     17.6%

      """)
  })
}

test "a copy keeps its first block size, and the report counts each job" with scenarios {
  with_readme_reference(() => {
    expect run_report() == printed("The cache has no copy of the source as it is now.\n")
    expect run_command(get_command("-w 0 -r - chr2:2"), input: " chr1:1,0 \r\n\nchr1:17-\n")
      == printed(">chr2:2\ncgt\n>chr1:1,0\nTGGCCAANN\n>chr1:17-\nNN\n")
    expect run_command("get ref.fa -c cache --block-size 1M --wait 1s chr1:8-9")
      == printed(">chr1:8-9\nTT\n")
    expect run_report() == printed("""
      source                    43 bytes, in 1 block of 4K
      coverage                  100.0%, 43 bytes, in 1 block
      jobs answered             2
      copying avoided           43 bytes that other jobs had copied
      being copied              0 blocks
      left by dead jobs         0 blocks
      recovered from dead jobs  0 blocks

      sequence  letters  in the copy  coverage
      chr1           18           18    100.0%
      chr2            4            4    100.0%

      """)
  })
}

test "there's nothing to report before the first job, or once the source has changed"
    with scenarios {
  with_genome(sample(1), () => {
    if each(false, true) {
      expect run_get("chr1").exit_code == 0
      overwrite("ref.fa", 0, sample(2).files().0)
    }

    expect run_report() == printed("The cache has no copy of the source as it is now.\n")
  })
}

test "the report follows a dead job's blocks until they're recovered" with scenarios {
  with_genome(sample(), () => {
    stuck = start_stuck_job()
    expect reported("being copied") == "4 blocks" and reported("left by dead jobs") == "0 blocks"

    stuck.signal(:kill)
    expect reported("being copied") == "0 blocks" and reported("left by dead jobs") == "4 blocks"

    expect run_get("chr1:1-18000") == printed(sample().record("chr1", 1, 18_000))
    expect reported("left by dead jobs") == "3 blocks"
    expect reported("recovered from dead jobs") == "1 block"
  })
}

test "jobs that run at once copy each block once between them" with scenarios {
  with_genome(sample(), () => {
    outcomes = simulate(only: [], () => tasks.map_index(3, _ => run_get("chr1:1-18000")))
    expect outcomes.all(outcome => outcome == printed(sample().record("chr1", 1, 18_000)))
    expect reported("jobs answered") == "3"
    expect reported("copying avoided").starts_with("40,960 bytes")  // Five blocks, twice.
  })
}

test "BED jobs that run at once share their blocks, and are in the report" with scenarios {
  with_genome(sample(), () => {
    outcomes = simulate(only: [], () => tasks.map_index(3, _ => run_transcript()))
    expect outcomes.all(outcome => outcome == printed(sample().spliced(sample_transcript())))
    expect reported("jobs answered") == "3"
    expect reported("copying avoided").starts_with("32,768 bytes")  // Four blocks, twice.
  })
}
