// These tests run the real main on a simulated machine.
import file_details
import sim
import system
import tasks
import server/scenarios {
  CommandResult, main_host, power_loss, read_file, run_command, set_disk_fault, start_command, wait,
  write_file,
}
import ./genomes {
  Genome, Transcript, Width, early_letter_at, middle_letter_at, sample, sample_transcript,
}
import ./scenarios/local_copy {
  blocks_at, checksums_at, copy_name, damage_copy, has_copy, header_at, read_copy, ready_blocks,
  stamp_at, states_at, tally_at, with_byte_locked, with_folder_locked,
}
import ./scenarios/machine {
  as_other_program, at_each_file_operation, get_command, install, names_in, overwrite, printed,
  refused, reported, run_bed, run_get, run_report, run_transcript, start_stuck_job, with_genome,
  with_readme_reference, with_reference, with_small_reference,
}

// Only this file can name main, so every scenario starts its machine here.
pub fn with_machine(scene: fn()) { scenarios.run(main, autostart: false, scene) }

// Answers

test "regions are printed as FASTA, in the order that they were asked for" with scenarios {
  with_genome(
    Genome { sequences: [("a", "ACGTacgtNN"), ("nil", ""), ("b", "TTG")], width: 4 },
    () => {
      expect run_get("b a:4-9 nil a:10") == printed(">b\nTTG\n>a:4-9\nTacgtN\n>nil\n>a:10\nN\n")
      expect run_get("a --width 5") == printed(">a\nACGTa\ncgtNN\n")
      expect run_get("a b --width 0") == printed(">a\nACGTacgtNN\n>b\nTTG\n")
    },
  )
}

test "regions can come from a file or from standard input" with scenarios {
  with_genome(Genome { sequences: [("a", "ACGT")] }, () => {
    write_file("list", "a:2-2\r\n\n a:3 \n")
    expect run_get("a:1-1 --regions list") == printed(">a:1-1\nA\n>a:2-2\nC\n>a:3\nGT\n")
    expect run_command(get_command("--regions -"), input: "a") == printed(">a\nACGT\n")
  })
}

type Position = Int where 1 <= it <= 9000

test "any region of any layout matches the letters that the file was made from" (
  ends: [(Position, Position); 3],
  width: Width,
  output_width: Width,
  is_windows: Bool,
) with scenarios {
  genome = Genome {
    sequences: [("a", genomes.letters(1, 9000)), ("b", genomes.letters(2, 9000))],
    width,
    line_break: if is_windows { "\r\n" } else { "\n" },
  }

  var arguments = "--width {output_width}", expected = ""
  for number, (one, other) in ends {
    (name, first, last) = (if number == 1 { "a" } else { "b" }, min(one, other), max(one, other))
    arguments += " {name}:{first}-{last}"
    expected += genome.record(name, first, last, output_width)
  }

  with_genome(genome, () => { expect run_get(arguments) == printed(expected) })
}

test "the index command prints an index, or says which line it can't describe" with scenarios {
  with_genome(sample(), () => {
    expect run_command("index ref.fa") == printed(sample().files().1)
    write_file("ref.fa", ">a\nA\n>a\nC\n")
    expect run_command("index ref.fa")
      == refused(1, "line 3 of the source: an earlier sequence has the same name")
  })
}

test "a request that can't be answered prints nothing" with scenarios {
  with_genome(sample(), () => {
    expect run_get("chr1 chr3") == refused(1, "region chr3: the index has no sequence of this name")
    expect run_get("").exit_code == 2
    expect run_command("get ref.fa -c cache chr1 --block-size {each("0", "5K", "2G")}").exit_code
      == 2
    expect run_get("chr1 --index other") == refused(3, `"other": no such file or folder`)

    write_file("other", "chr1\t5\t14\t0\t0\n")
    expect run_get("chr1 --index other")
      == refused(1, "line 1 of the index: no FASTA file has a sequence with these numbers")
  })
}

test "an index of another version of the source is refused" with scenarios {
  (a, b) = (genomes.letters(1, 100), genomes.letters(2, 100))
  with_genome(Genome { sequences: [("a", a), ("b", b)] }, () => {
    other = each(
      Genome { sequences: [("b", b), ("a", a)] },  // Only the names have moved.
      Genome { sequences: [("a", a + "A"), ("b", b)] },
      Genome { sequences: [("a", a[..99]), ("b", b)] },
      Genome { sequences: [("a", a[..70])] },
      Genome { sequences: [("a", a), ("b", b)], width: 70 },  // It starts and ends where it did.
      Genome { sequences: [("a", a), ("b", b)], line_break: "\r\n" },
      Genome { sequences: [] },
    )

    write_file("ref.fa", other.files().0)
    expect run_get("a:62-65") == refused(1, "the index doesn't match the source at a")
  })
}

test "an old index is refused if long lines have been wrapped anew" with scenarios {
  sequences: List<(Text, Text)> = [("a", genomes.letters(1, 9000))]
  with_genome(Genome { sequences, width: 2000 }, () => {
    write_file("ref.fa", Genome { sequences, width: 2048 }.files().0)
    expect run_get("a:2001-2020") == refused(1, "the index doesn't match the source at a")
  })
}

test "an old index is refused if its sequence has been split in two" with scenarios {
  a = genomes.letters(1, 9000)
  with_genome(Genome { sequences: [("a", a)] }, () => {
    write_file("ref.fa", Genome { sequences: [("a", a[..3011]), ("b", a[3023..])] }.files().0)
    expect run_get("a:5011-5020") == refused(1, "the index doesn't match the source at a")
  })
}

test "a short line deep in a region is found before anything is printed" with scenarios {
  with_genome(sample(), () => {
    var bytes = sample().files().0.into_bytes()
    bytes[middle_letter_at] = '\n'
    write_file("ref.fa", bytes)
    expect run_get("chr2 chr1") == refused(1, "the index doesn't match the source at chr1")
  })
}

test "long headers, blank lines and a missing last line break are accepted" with scenarios {
  with_genome(sample(), () => {
    write_file("ref.fa", ">a {"x".repeat(9000)}\nAC\nG{"\n".repeat(9000)}>b\nTT")
    write_file("ref.fa.fai", "a\t3\t9004\t2\t3\nb\t2\t18011\t2\t2\n")
    expect run_get("a b") == printed(">a\nACG\n>b\nTT\n")
  })
}

// A source that changes

test "blocks of the old version aren't used for the new one" with scenarios {
  with_genome(sample(1), () => {
    expect run_get("chr1:5000-6000") == printed(sample(1).record("chr1", 5000, 6000))
    overwrite("ref.fa", 0, sample(2).files().0)
    expect run_get("chr1:1-18000") == printed(sample(2).record("chr1", 1, 18_000))
  })
}

test "whenever the source changes, an answer is all old or all new" with scenarios {
  set_time_limit(120s)
  with_genome(sample(1), () => {
    if each(false, true) { expect run_get("chr1:1-1").exit_code == 0 }
    is_in_place = each(false, true)
    (paused, other) = at_each_file_operation(() => run_get("chr1:1-18000"), meanwhile: () => {
      if is_in_place { overwrite("ref.fa", 0, sample(2).files().0) } else { install(sample(2)) }

      // Half of the time, another job makes the new version's copy meanwhile.
      if is_in_place { none } else { some(run_get("chr1:9000-9001")) }
    })

    expect paused.exit_code == 0
    expect [1, 2].any(seed => paused.stdout == sample(seed).record("chr1", 1, 18_000))
    if other is not none {
      expect run_get("chr1:1-18000") == printed(sample(2).record("chr1", 1, 18_000))
    }
  })
}

test "wherever a job is held up, it leaves a newer version's copy alone" with scenarios {
  set_time_limit(120s)
  with_genome(sample(1), () => {
    if each(false, true) {
      expect run_get("chr1:1-1").exit_code == 0
      install(sample(2))
    }

    (paused, other) = at_each_file_operation(() => run_get("chr1:1-1"), meanwhile: () => {
      install(sample(3))
      expect run_get("chr2").exit_code == 0
    })

    expect paused.exit_code == 0
    if other is not none { expect ready_blocks().ends_with([4, 5, 6, 7]) }
  })
}

test "a source and its index that are replaced together are never mixed" with scenarios {
  set_time_limit(120s)
  newer = Genome { sequences: [("chr0", "ACGT")] + sample(2).sequences, width: 70 }
  with_genome(sample(1), () => {
    (paused, _) =
      at_each_file_operation(() => run_get("chr1:1-18000"), meanwhile: () => install(newer))

    expect paused.exit_code == 0
    expect [sample(1), newer].any(genome => paused.stdout == genome.record("chr1", 1, 18_000))
  })
}

// Crashes and bad disks

test "whatever fails, a block that's marked ready is on the disk" with scenarios {
  set_time_limit(120s)
  with_genome(sample(), () => {
    expected = sample().record("chr1", 1, 18_000)
    if each(false, true) { expect run_get("chr2:1-1").exit_code == 0 }

    // No job can tell a kill just after a failed sync from any other. The next two tests have both.
    left_out = each(sim.FaultKind.error, :crash)
    outcome = simulate(except: [left_out], () => run_get("chr1:1-18000"))
    if outcome.exit_code == 0 { expect outcome.stdout == expected }
    expect expected.starts_with(outcome.stdout)

    if each(false, true) { power_loss() }
    ready = ready_blocks()
    if outcome.exit_code == 0 { expect ready.starts_with([0, 1, 2, 3, 4]) }

    expect run_get("chr1:1-18000") == printed(expected)
    power_loss()
    expect ready_blocks().starts_with([0, 1, 2, 3, 4])
  })
}

test "whatever fails together, every letter is right, before and after a power cut" with scenarios {
  set_time_limit(120s)
  with_genome(sample(), () => {
    expected = sample().record("chr1", 1, 18_000)
    if each(false, true) { expect run_get("chr2:1-1").exit_code == 0 }
    outcome = simulate(() => run_get("chr1:1-18000"))
    if outcome.exit_code == 0 { expect outcome.stdout == expected }
    expect expected.starts_with(outcome.stdout)

    if each(false, true) { power_loss() }
    ready = ready_blocks()
    if outcome.exit_code == 0 { expect ready.starts_with([0, 1, 2, 3, 4]) }

    expect run_get("chr1:1-18000") == printed(expected)
    power_loss()
    last = run_get("chr1:1-18000")
    expect last.exit_code == 0 and last.stdout == expected
  })
}

test "blocks that are lost to a failed sync, a kill and a power cut count as damage"
    with scenarios {
  with_genome(sample(), () => {
    expected = sample().record("chr1", 1, 18_000)
    expect run_get("chr2:1-1").exit_code == 0
    faults = "error(Disk.sync_yielding, 2, failed(other)), crash(Fs.remove, 1), "
      + "late_power_loss(after_failed_sync, 1)"
    expect simulate(replay: faults, () => run_get("chr1:1-18000")).exit_code == 137
    expect run_get("chr1:1-18000") == printed(expected)
    power_loss()
    expect run_get("chr1:1-18000") == CommandResult {
      stdout: expected,
      stderr: "fillref: the copy was damaged, so this job starts over\n",
    }
  })
}

test "jobs that overlap all get their letters, even if others are killed" with scenarios {
  with_genome(sample(), () => {
    requests: [(Str, Int, Int)] = [("chr1", 1, 18_000), ("chr1", 9000, 17_000), ("chr2", 1, 12_000)]
    outcomes = simulate(only: [:process_crash], () => tasks.map_index(3, job => {
      (name, first, last) = requests[job]
      run_get("{name}:{first}-{last}")
    }))

    for job, (name, first, last) in requests {
      if outcomes[job].exit_code == 137 { continue }
      expect outcomes[job] == printed(sample().record(name, first, last))
    }

    _ = ready_blocks()
    expect run_get("chr1 chr2").exit_code == 0
    expect ready_blocks() == [0, 1, 2, 3, 4, 5, 6, 7]
  })
}

test "a copy whose sync fails is thrown away" with scenarios {
  with_genome(sample(), () => {
    expect run_get("chr2:1-1").exit_code == 0
    set_disk_fault(:error_after(1))  // The first sync is the folder's.
    outcome = run_get("chr1")
    expect outcome.exit_code == 3 and outcome.stdout == ""
    expect outcome.stderr.contains("fillref: the local copy couldn't be saved")
    expect not has_copy()
  })
}

test "a full disk fails the job, but ready blocks are still served" with scenarios {
  with_genome(sample(), () => {
    expect run_get("chr2:1-9").exit_code == 0
    main_host().edit_disk(disk => { disk.free_bytes = 0 })
    outcome = run_get("chr1")
    expect outcome.exit_code == 3 and outcome.stdout == ""
    expect run_get("chr2:1-9") == printed(sample().record("chr2", 1, 9))
  })
}

test "a copy that has been damaged is replaced, and never gives a wrong letter" with scenarios {
  with_genome(sample(), () => {
    expect run_get("chr1").exit_code == 0
    at = each(
      header_at,
      stamp_at + 10,
      tally_at + 7,  // This and the next are the highest bytes of the two counts.
      tally_at + 15,
      states_at,
      checksums_at,
      blocks_at + early_letter_at,
    )

    var contents = read_copy()
    contents[at] ^= 0x20  // A letter that's changed like this is still a letter.
    write_file(copy_name(), contents)
    outcome = run_get("chr1:1-18000")
    expect outcome.exit_code == 0 and outcome.stdout == sample().record("chr1", 1, 18_000)
    expect ready_blocks() == [0, 1, 2, 3, 4]
  })
}

test "whenever a block is damaged, no wrong letter is printed" with scenarios {
  set_time_limit(120s)
  with_genome(sample(), () => {
    expected = sample().record("chr1", 1, 18_000)
    (at, byte) = each((early_letter_at, "X"), (middle_letter_at, "X"), (middle_letter_at, "\n"))
    (paused, _) = at_each_file_operation(
      () => run_get("chr1:1-18000"),
      meanwhile: () => if has_copy() { damage_copy(at, byte) },
    )

    if paused.exit_code == 0 {
      expect paused.stdout == expected
    } else {
      expect paused == refused(3, "the local copy is damaged")  // It was too late to start over.
    }

    expect run_get("chr1:1-18000").stdout == expected
  })
}

test "a header that's damaged but still reads never gives a wrong letter" with scenarios {
  with_genome(sample(), () => {
    expect run_get("chr2").exit_code == 0
    (name, contents) = (copy_name(), read_copy())

    // A copy with another block size has the same length, and differs only in its header's number.
    write_file(name, "")
    expect run_command("get ref.fa -c cache --block-size {each("8K", "32K")} chr1").exit_code == 0
    other = read_copy()
    expect other.size == contents.size
    write_file(name, contents[..tally_at] + other[tally_at..])

    expect run_get("chr1:1-18000") == CommandResult {
      stdout: sample().record("chr1", 1, 18_000),
      stderr: "fillref: the copy was damaged, so this job starts over\n",
    }
  })
}

test "the cache's files, and its folder, can be deleted at any moment of a job" with scenarios {
  set_time_limit(120s)
  removes_folder = each(false, true)
  with_genome(sample(), () => {
    if each(false, true) { expect run_get("chr2:1-1").exit_code == 0 }
    (paused, _) = at_each_file_operation(
      () => run_get("chr1:1-18000"),
      meanwhile: () => as_other_program(() => if io.exists("cache") {
        for name in io.list_names("cache") { io.remove("cache/{name}") }
        if removes_folder { io.remove("cache") }
      }),
    )

    expect paused.stderr is "" | "fillref: the copy was removed, so this job starts over\n"
    expect paused.exit_code == 0 and paused.stdout == sample().record("chr1", 1, 18_000)
  })
}

test "a job starts over if the cache folder is deleted while it waits for it" with scenarios {
  with_genome(sample(), () => {
    job = with_folder_locked(() => {
      waiting = start_command(get_command("chr1:1-9"))
      wait(1s)
      io.remove("cache")
      waiting
    })

    expect job.wait_for_exit(1m) == 0 and job.stdout() == sample().record("chr1", 1, 9)
  })
}

// The report

test "the report shows coverage and the copying avoided" with scenarios {
  with_genome(sample(), () => {
    expect run_get("chr1:9000-9001").exit_code == 0  // Block 2, and 0 and 4 for the ends of chr1.
    expect run_get("chr1:8000-9000").exit_code == 0  // Those again, and block 1.
    expect run_report() == printed("""
      source                    30,528 bytes (29.8 KiB), in 8 blocks of 4K
      coverage                  53.6%, 16,384 bytes (16.0 KiB), in 4 blocks
      jobs answered             2
      copying avoided           12,288 bytes (12.0 KiB) that other jobs had copied
      being copied              0 blocks
      left by dead jobs         0 blocks
      recovered from dead jobs  0 blocks

      sequence  letters  in the copy  coverage
      chr1       18,000       13,971     77.6%
      chr2       12,000        2,117     17.6%

      """)
  })
}

test "there's nothing to report before the first job, or once the source has changed"
    with scenarios {
  with_genome(sample(1), () => {
    if each(false, true) {
      expect run_get("chr1").exit_code == 0
      overwrite("ref.fa", 0, sample(2).files().0)
    }

    expect run_report() == printed("The cache has no copy of the source as it is now.\n")
  })
}

test "the report follows a dead job's blocks until they're recovered" with scenarios {
  with_genome(sample(), () => {
    stuck = start_stuck_job()
    expect reported("being copied") == "4 blocks" and reported("left by dead jobs") == "0 blocks"

    stuck.signal(:kill)
    expect reported("being copied") == "0 blocks" and reported("left by dead jobs") == "4 blocks"

    expect run_get("chr1:1-18000") == printed(sample().record("chr1", 1, 18_000))
    expect reported("left by dead jobs") == "3 blocks"
    expect reported("recovered from dead jobs") == "1 block"
  })
}

test "jobs that run at once copy each block once between them" with scenarios {
  with_genome(sample(), () => {
    outcomes = simulate(only: [], () => tasks.map_index(3, _ => run_get("chr1:1-18000")))
    expect outcomes.all(outcome => outcome == printed(sample().record("chr1", 1, 18_000)))
    expect reported("jobs answered") == "3"
    expect reported("copying avoided").starts_with("40,960 bytes")  // Five blocks, twice.
  })
}

// Waiting

test "a suspended job holds up only those that need its blocks" with scenarios {
  with_genome(Genome { sequences: [("chr0", "ACGT")] + sample().sequences }, () => {
    stuck = start_stuck_job()
    expect run_get("chr0 --wait 0s") == printed(">chr0\nACGT\n")
    expect run_get("chr1 --wait 5s")
      == refused(4, "gave up waiting for blocks that another job is copying")
    expect ready_blocks() == [0, 1, 2, 3]  // It copied the others first.

    patient = start_command(get_command("chr1:1-18000"))
    wait(15s)
    expect patient.stderr() == "fillref: waiting for blocks that another job is copying\n"

    stuck.signal(if each(true, false) { :kill } else { :cont })
    expect patient.wait_for_exit(1m) == 0 and patient.stdout() == sample().record("chr1", 1, 18_000)
  })
}

test "a job gives up on a locked folder, and on a source that's never finished" with scenarios {
  with_genome(sample(), () => {
    with_folder_locked(() => {
      expect run_get("chr1 --wait 1s")
        == refused(4, "gave up waiting for a job that is making a copy")
    })

    as_other_program(() => {
      writer = io.open_to_write("ref.fa")
      outcome = run_get("chr1")
      expect outcome.exit_code == 4 and outcome.stdout == ""
      expect outcome.stderr.ends_with("the source is still being written, so try again later\n")
      writer.close()
    })
  })
}

test "a job that's stuck on the tally only keeps others out of the report" with scenarios {
  with_genome(sample(), () => {
    expect run_get("chr2").exit_code == 0
    with_byte_locked(tally_at, each(system.Lock.shared, :exclusive), () => {
      outcome = run_get("chr1:1-9")
      expect outcome.exit_code == 0 and outcome.stdout == sample().record("chr1", 1, 9)
      expect outcome.stderr.starts_with("fillref: this job won't be in the report")
    })

    expect reported("jobs answered") == "1"
  })
}

test "a stuck tally holds a job up no longer than --wait" with scenarios {
  with_genome(sample(), () => {
    expect run_get("chr2").exit_code == 0
    with_byte_locked(tally_at, :exclusive, () => {
      job = start_command(get_command("chr1:1-9 --wait 1s"))
      expect job.wait_for_exit(2s) == 0 and job.stdout() == sample().record("chr1", 1, 9)
    })
  })
}

test "whichever lock is held, a job waits for as long as --wait says" with scenarios {
  with_genome(sample(), () => {
    // These are the locks of the folder, the tally and block 0.
    (lock_at, exit_code) = each((none, 4), (some(tally_at), 0), (some(states_at), 4))
    patience = each(0s, 1s, 7s)
    if lock_at is some(at) {
      expect run_get("chr2").exit_code == 0
      with_byte_locked(at, :exclusive, () => expect_to_wait(patience, exit_code))
    } else {
      with_folder_locked(() => { expect_to_wait(patience, exit_code) })
    }
  })
}

fn expect_to_wait(patience: Duration, exit_code: Int) {
  started = Clock.monotonic()
  expect run_get("chr1:1-9 --wait {patience}").exit_code == exit_code
  expect patience <= Clock.monotonic() - started < patience + 500ms
}

test "a report that's held up by a stuck tally is worth trying again" with scenarios {
  with_genome(sample(), () => {
    expect run_get("chr2").exit_code == 0
    with_byte_locked(tally_at, :exclusive, () => { expect run_report().exit_code == 4 })
  })
}

test "a job whose sync failed keeps its blocks until it has thrown the copy away" with scenarios {
  set_time_limit(120s)
  with_genome(sample(), () => {
    expect run_get("chr2").exit_code == 0
    set_disk_fault(:error_after(1), optional: true)  // The first sync is the folder's.
    (failing, other) = at_each_file_operation(() => run_get("chr1"), meanwhile: () => {
      set_disk_fault(:ok)
      started = start_command(get_command("chr1:1-18000"))
      wait(1s)
      started
    })

    next = other else {
      expect failing.exit_code == 3
      return
    }

    expect next.wait_for_exit(1m) == 0 and next.stdout() == sample().record("chr1", 1, 18_000)
    power_loss()
    expect ready_blocks().starts_with([0, 1, 2, 3, 4])
  })
}

test "no job builds on a copy whose sync failed, even if the folder was busy" with scenarios {
  with_genome(sample(), () => {
    expect run_get("chr2").exit_code == 0
    with_folder_locked(() => {
      set_disk_fault(:error_after(1))  // The first sync is the folder's.
      expect run_get("chr1 --wait 1s").exit_code == 3
      set_disk_fault(:ok)
    })

    expect run_get("chr1:1-18000") == printed(sample().record("chr1", 1, 18_000))
    power_loss()
    expect ready_blocks() == [0, 1, 2, 3, 4]
  })
}

// BED files

test "a BED file's features are printed in order, after the regions" with scenarios {
  with_small_reference(() => {
    write_file(
      "a.bed",
      "track name=x\n# peaks\nchr1\t6\t12\r\n\nchr1\t0\t3\tpeak 1\t0\t-\nchr1:5\t0\t5\t.\n"
        + "chr1\t1\t24\ttx\t0\t+\t1\t24\t0\t3\t3,4,2,\t0,6,21,\n",
    )
    features = ">chr1:7-12\nAGTTGA\n>peak 1 chr1:1-3\nAAC\n>chr1:5:1-5\nGGATC\n"
      + ">tx chr1:2-24\nACCGTAGTTGACCATNNacgtta\n"
    expect run_get("--bed a.bed chr1:1-2") == printed(">chr1:1-2\nAA\n{features}")
    expect run_command(get_command("--bed a.bed --regions - chr1:1-2"), input: "amb:1-1")
      == printed(">chr1:1-2\nAA\n>amb:1-1\nR\n{features}")
  })
}

test "a BED file with no features adds no records" with scenarios {
  with_small_reference(() => {
    expect run_bed("", ["# nothing"]) == printed("")
    expect run_bed("chr1:1-2", []) == printed(">chr1:1-2\nAA\n")
  })
}

test "the first bad BED line is named, and nothing is fetched or printed" with scenarios {
  with_small_reference(() => {
    lines = ["chr1\t0\t26", "# one too far", "chr1\t20\t27", "nope\t0\t1"]
    expect run_bed("{each("", "--downstream 5")} chr1:1-2", lines)
      == refused(1, "line 3 of the BED file: END exceeds the sequence's length")
    expect not has_copy()
  })
}

test "a BED file has to be readable, and can't share standard input" with scenarios {
  with_small_reference(() => {
    expect run_get("--bed a.bed") == refused(3, `"a.bed": no such file or folder`)
    expect run_bed("--regions -", []).exit_code == 2
  })
}

test "--strand prints the reverse complement of the minus strand" with scenarios {
  with_small_reference(() => {
    lines = ["chr1\t6\t20\tg\t0\t-", "amb\t0\t26\t.\t0\t-", "chr1\t0\t3\th\t0\t."]
    expect run_bed("--strand -w 10", lines) == printed(
      ">g chr1:7-20(-)\ngtNNATGGTC\nAACT\n>amb:1-26(-)\n-*anwsdhbv\nkmryANWSDH\nBVKMRY\n"
        + ">h chr1:1-3\nAAC\n"
    )
  })
}

const plus_transcript = "chr1\t1\t24\tplus\t0\t+\t1\t24\t0\t3\t3,4,2,\t0,6,21,"

test "--split joins exons, and wraps straight across the joins" with scenarios {
  with_small_reference(() => {
    lines = [
      plus_transcript,
      "chr1\t1\t24\tminus\t0\t-\t1\t24\t0\t3\t3,4,2\t0,6,21\textra",
      "chr1\t8\t12\tshort\t0\t+",
    ]

    expect run_bed("--strand --split -w 5", lines) == printed(
      ">plus chr1:2-24\nACCGT\nTGta\n>minus chr1:2-24(-)\ntaCAA\nCGGT\n>short chr1:9-12\nTTGA\n"
    )
  })
}

test "exons may touch but not overlap" with scenarios {
  with_small_reference(() => {
    lines = [
      "chr1\t0\t8\ttouch\t0\t+\t0\t8\t0\t2\t4,4\t0,4",
      "chr1\t0\t8\toverlap\t0\t+\t0\t8\t0\t2\t5,4\t0,4",
    ]

    expect run_bed("--split", lines)
      == refused(1, "line 2 of the BED file: the exons overlap or are out of order")
  })
}

test "flanks follow the strand, stop at the sequence's ends and leave regions alone"
    with scenarios {
  with_small_reference(() => {
    lines = [
      "chr1\t8\t12\tp\t0\t+",
      "chr1\t8\t12\tm\t0\t-",
      "chr1\t1\t3",
      "chr1\t22\t25\tend\t0\t-",
      "chr1\t8\t8\tsite",
    ]

    expect run_bed("--strand --upstream 3 --downstream 1 chr1:9-12", lines) == printed(
      ">chr1:9-12\nTTGA\n>p chr1:6-13\nTAGTTGAC\n>m chr1:8-15(-)\nTGGTCAAC\n>chr1:1-4\nAACC\n"
        + ">end chr1:22-26(-)\nGCtaa\n>site chr1:6-9\nTAGT\n"
    )
  })
}

test "flanks go around joined exons" with scenarios {
  with_small_reference(() => {
    lines = ["chr1\t1\t24\tminus\t0\t-\t1\t24\t0\t3\t3,4,2,\t0,6,21,", plus_transcript]
    expect run_bed("--strand --split --upstream 1 --downstream 5", lines)
      == printed(">minus chr1:1-25(-)\nCtaCAACGGTT\n>plus chr1:1-26\nAACCGTTGtaGC\n")
  })
}

test "a flank is any whole number that isn't negative" with scenarios {
  with_small_reference(() => {
    option = each("--upstream", "--downstream")
    expect run_bed("{option} {each("-1", "1.5", "1k")}", ["chr1\t2\t4"]).exit_code == 2
    expect run_bed("{option} 99999999999999999999", ["chr1:5\t0\t5"])
      == printed(">chr1:5:1-5\nGGATC\n")
  })
}

test "the options for BED lines need --bed" with scenarios {
  with_small_reference(() => {
    outcome = run_get("{each("--strand", "--split", "--upstream 0", "--downstream 1")} chr1:1-4")
    expect outcome.exit_code == 2 and outcome.stdout == ""
  })
}

test "any transcript of any layout matches the letters that the file was made from" (
  gaps_and_sizes: [(u8, u8); 4],
  flanks: (u8, u16),
  width: Width,
  output_width: Width,
  is_minus: Bool,
  is_windows: Bool,
) with scenarios {
  genome = Genome {
    sequences: [("a", genomes.letters(1, 9000))],
    width,
    line_break: if is_windows { "\r\n" } else { "\n" },
  }

  var exons = List<(Int, Int)>(), end = 3900  // With most layouts, that's near a block's edge.
  for (gap, size) in gaps_and_sizes {
    start = end + gap
    end = start + size + 1
    exons.push((start, end))
  }

  transcript = Transcript { sequence: "a", exons, is_minus }
  arguments = "--strand --split --upstream {flanks.0} --downstream {flanks.1} -w {output_width}"
  expected = genome.spliced(transcript, flanks.0, flanks.1, output_width)
  with_genome(genome, () => {
    expect run_bed(arguments, [transcript.bed_line()]) == printed(expected)
  })
}

test "a transcript needs only its exons, its flanks and its sequence's ends" with scenarios {
  genome = Genome { sequences: [("chr1", genomes.letters(1, 30_000))], width: each(60, 30_000) }
  with_genome(genome, () => {
    expect run_transcript() == printed(genome.spliced(sample_transcript()))
    expect ready_blocks() == [0, 1, 3, 7]
    expect run_transcript("--upstream 4000") == printed(genome.spliced(sample_transcript(), 4000))
    expect ready_blocks() == [0, 1, 3, 4, 7]
  })
}

test "an old index is refused if only a later exon's lines have moved" with scenarios {
  a = genomes.letters(1, 18_000)
  with_genome(Genome { sequences: [("chr1", a)] }, () => {
    write_file("ref.fa", Genome { sequences: [("chr1", a[..9011]), ("b", a[9023..])] }.files().0)
    expect run_get("chr1:5001-5100").exit_code == 0
    expect run_transcript() == refused(1, "the index doesn't match the source at chr1")
  })
}

test "whenever the source changes, a transcript and its flanks are all old or all new"
    with scenarios {
  set_time_limit(120s)

  // The flank stops sooner in this one, so a job that starts over has to work it out again.
  newer = Genome { sequences: [("chr1", genomes.letters(2, 13_050))], width: 70 }
  with_genome(sample(), () => {
    (paused, _) =
      at_each_file_operation(() => run_transcript("--upstream 99"), meanwhile: () => install(newer))

    expect paused.exit_code == 0
    expect [sample(), newer].any(genome => paused.stdout == genome.spliced(sample_transcript(), 99))
  })
}

test "BED jobs that run at once share their blocks, and are in the report" with scenarios {
  with_genome(sample(), () => {
    outcomes = simulate(only: [], () => tasks.map_index(3, _ => run_transcript()))
    expect outcomes.all(outcome => outcome == printed(sample().spliced(sample_transcript())))
    expect reported("jobs answered") == "3"
    expect reported("copying avoided").starts_with("32,768 bytes")  // Four blocks, twice.
  })
}

test "a BED job waits for another job's blocks, and takes them over if it dies" with scenarios {
  with_genome(sample(), () => {
    stuck = start_stuck_job()
    expect run_transcript("--wait 5s")
      == refused(4, "gave up waiting for blocks that another job is copying")
    stuck.signal(:kill)
    expect run_transcript() == printed(sample().spliced(sample_transcript()))
  })
}

// Saving an answer

const old_answer =
  ">old\nTTTTTTTTTTTTTTTTTTTTTTTTTTTTTTTTTTTTTTTTTTTTTTTTTTTTTTTTTTTTTTTTTTTTTTTT\n"

test "a saved answer is the one that would have been printed" with scenarios {
  with_genome(sample(), () => {
    if each(false, true) { write_file("out.fa", old_answer) }
    write_file("tx.bed", sample_transcript().bed_line())
    write_file("empty.bed", "")

    // The second takes several batches.
    arguments = each(
      "chr1:7-12",
      "chr1 chr2 chr1 chr2 chr1 -w 1",
      "--bed tx.bed --strand --split",
      "--bed empty.bed",
    )
    expected = run_get(arguments).stdout
    expect run_get("{arguments} {each("-o", "--output")} out.fa") == printed("")
    expect read_file("out.fa") == expected
    expect run_get("{arguments} -o -") == printed(expected)
  })
}

test "a request that can't be answered leaves the output file as it was" with scenarios {
  with_small_reference(() => {
    if each(false, true) { write_file("out.fa", old_answer) }
    (contents, names) = (read_file("out.fa"), names_in("."))
    outcome = run_get("-o {each("out.fa", "nowhere/out.fa")} chr1:1-4 chr1:20-27")
    expect outcome.exit_code == 1 and outcome.stderr.contains("chr1:20-27")
    expect outcome == run_get("chr1:1-4 chr1:20-27")
    expect read_file("out.fa") == contents and names_in(".") == names
  })
}

fn unsaved(file: Str, reason: Str) -> CommandResult {
  refused(3, "the answer couldn't be saved as \"{file}\": {reason}")
}

test "an answer that can't be saved says why, and names the file" with scenarios {
  with_genome(sample(), () => {
    expect run_get("chr1 -o nowhere/out.fa") == unsaved("nowhere/out.fa", "no such file or folder")
    expect run_get("chr1 -o cache") == unsaved("cache", "it's a folder")

    write_file("out.fa", old_answer)
    names = names_in(".")
    main_host().edit_disk(disk => { disk.free_bytes = 5000 })
    expect run_get("{"chr1 ".repeat(each(1, 20))} -o out.fa")
      == unsaved("out.fa", "the disk is full")
    expect read_file("out.fa") == old_answer
    expect names_in(".") == names
  })
}

test "a link to the output file is followed, and stays a link" with scenarios {
  with_small_reference(() => {
    write_file("results/{each("out.fa", "other.fa")}", old_answer)
    as_other_program(() => file_details.make_symlink("results/out.fa", "link"))
    expect run_get("chr1:7-12 -o link") == printed("")
    expect read_file("results/out.fa") == ">chr1:7-12\nAGTTGA\n"
    as_other_program(() => {
      expect io.real_path("link") == io.real_path("results/out.fa")
    })
  })
}

test "an answer can be sent to /dev/null" with scenarios {
  with_small_reference(() => { expect run_get("-o /dev/null chr1:7-12") == printed("") })
}

test "a saved answer and its saved index can be the next job's source" with scenarios {
  with_reference(">chr1 demo\nAACCGTAG\nTTGACCAT\nNNacgtta\nGC\n>chr2\nGGATC\n", none, () => {
    write_file("out.fa", old_answer)
    expect run_command("index ref.fa -o ref.fa.fai") == printed("")
    line = "chr1\t1\t24\ttx\t0\t-\t1\t24\t0\t3\t3,4,2,\t0,6,21,"
    expect run_bed("--output out.fa -w 4 --strand --split chr2", [line]) == printed("")
    expect run_get("-o out.fa chr1:1-4 chr1:20-27").exit_code == 1

    expect run_command("index out.fa --output out.fa.fai") == printed("")
    expect run_command("get out.fa -c cache -o - tx chr2")
      == printed(">tx\ntaCAACGGT\n>chr2\nGGATC\n")
    expect run_command("index out.fa -o -") == printed("chr2\t5\t6\t4\t5\ntx\t9\t30\t4\t5\n")
    expect read_file("out.fa.fai") == "chr2\t5\t6\t4\t5\ntx\t9\t30\t4\t5\n"
  })
}

test "an index that can't be made or saved leaves the old one" with scenarios {
  with_genome(sample(), () => {
    expect run_command("index ref.fa -o nowhere/i")
      == unsaved("nowhere/i", "no such file or folder")
    write_file("ref.fa", ">a\nA\n>a\nC\n")
    expect run_command("index ref.fa -o ref.fa.fai")
      == refused(1, "line 3 of the source: an earlier sequence has the same name")
    expect read_file("ref.fa.fai") == sample().files().1
  })
}

test "a job finds a whole index at any moment while it's being made again" with scenarios {
  set_time_limit(120s)
  with_genome(sample(), () => {
    (paused, _) = at_each_file_operation(
      () => run_command("index ref.fa -o ref.fa.fai"),
      meanwhile: () => {
        expect run_get("chr2:1-9") == printed(sample().record("chr2", 1, 9))
      },
    )

    expect paused == printed("")
  })
}

test "an answer never replaces its source, by any name" with scenarios {
  with_genome(sample(), () => {
    as_other_program(() => {
      file_details.make_symlink("ref.fa", "link")
      file_details.make_hard_link("ref.fa", "twin")
    })

    command = each(get_command("chr1"), "index ref.fa", "index link")
    file = each("ref.fa", "./ref.fa", "link", "twin")
    expect run_command("{command} -o {file}")
      == refused(3, "the answer can't be saved as {file}, which is the source")
    expect read_file("ref.fa") == sample().files().0
  })
}

test "an answer doesn't replace the index that the next job needs" with scenarios {
  with_readme_reference(() => {
    expect run_command("get ref.fa -c cache chr2 -o ref.fa.fai")
      == refused(3, "the answer can't be saved as ref.fa.fai, which is the index")
    expect run_command("get ref.fa -c cache chr2") == printed(">chr2\nacgt\n")

    write_file("idx/my.fai", "chr1\t18\t11\t8\t9\nchr2\t4\t38\t4\t5\n")
    command = "get ref.fa -c cache --index idx/my.fai"
    expect run_command("{command} chr2 -o idx/../idx/my.fai")
      == refused(3, "the answer can't be saved as idx/../idx/my.fai, which is the index")
    expect run_command("{command} chr1:15-18") == printed(">chr1:15-18\nAANN\n")
  })
}

test "an answer never replaces its index, by any name for either" with scenarios {
  with_genome(sample(), () => {
    as_other_program(() => {
      file_details.make_symlink("ref.fa.fai", "link")
      file_details.make_hard_link("ref.fa.fai", "twin")
    })

    chosen = each("", "--index ./ref.fa.fai", "--index link", "--index twin")
    file = each("ref.fa.fai", "./ref.fa.fai", "link", "twin")
    expect run_get("chr1 {chosen} -o {file}")
      == refused(3, "the answer can't be saved as {file}, which is the index")
    as_other_program(() => {
      expect io.read_text(each("ref.fa.fai", "twin")) == sample().files().1
    })
  })
}

test "only an index file that the job is using is refused as its output" with scenarios {
  with_readme_reference(() => {
    write_file("other.fai", "chr2\t4\t38\t4\t5\n")
    expect run_get("chr2 --index other.fai -o ref.fa.fai") == printed("")
    expect run_get("--regions - --index /dev/null -o /dev/null") == printed("")
  })
}

// Arguments for an answer of several batches, and that answer.
fn long_answer(name: Str) -> (Text, Text) {
  ("{name}:1-12000 ".repeat(4) + "-w 1", sample().record(name, 1, 12_000, 1).repeat(4))
}

test "whatever fails, the output file is as it was or has the whole answer" with scenarios {
  set_time_limit(120s)
  with_genome(sample(), () => {
    (arguments, records) = long_answer("chr1")
    expect run_get(arguments) == printed(records)
    (command, whole) = each((get_command(arguments), records), ("index ref.fa", sample().files().1))
    if each(false, true) { write_file("out", old_answer) }
    before = read_file("out")

    outcome = simulate(() => run_command("{command} -o out"))
    if each(false, true) { power_loss() }
    expect outcome.stdout == ""
    expect read_file("out") == whole or (outcome.exit_code != 0 and read_file("out") == before)
    expect run_command("{command} -o out").exit_code == 0 and read_file("out") == whole
  })
}

test "whichever change to the disk fails, no temporary file is left" with scenarios {
  set_time_limit(120s)
  with_genome(sample(), () => {
    (arguments, whole) = long_answer("chr1")
    expect run_get(arguments) == printed(whole)
    write_file("results/out.fa", old_answer)
    passing = each(0..=15)
    main_host().edit_disk(disk => { disk.failing_changes = [passing] })
    outcome = run_get("{arguments} -o results/out.fa")

    if passing == 15 { expect outcome == printed("") }  // So no change was left out.
    if outcome.exit_code == 0 {
      expect read_file("results/out.fa") == whole
    } else {
      expect outcome.exit_code == 3
      expect [old_answer, whole].any(allowed => read_file("results/out.fa") == allowed)
    }

    expect names_in("results") == ["out.fa"]
  })
}

test "whenever a block is damaged, no part of an answer is saved" with scenarios {
  set_time_limit(120s)
  with_genome(sample(), () => {
    (arguments, whole) = long_answer("chr1")
    expect run_get(arguments) == printed(whole)
    write_file("results/out.fa", old_answer)
    (paused, _) = at_each_file_operation(
      () => run_get("{arguments} -o results/out.fa"),
      meanwhile: () => damage_copy(middle_letter_at, "X"),
    )

    if paused.exit_code == 0 {
      expect read_file("results/out.fa") == whole
    } else {
      expect paused == refused(3, "the local copy is damaged")
      expect read_file("results/out.fa") == old_answer
    }

    expect names_in("results") == ["out.fa"]
  })
}

test "however two jobs that save to one file overlap, it has a whole answer" with scenarios {
  set_time_limit(120s)
  with_genome(sample(), () => {
    ((first, first_answer), (second, second_answer)) = (long_answer("chr1"), long_answer("chr2"))
    expect run_get("chr1 chr2").exit_code == 0
    write_file("results/out.fa", old_answer)
    (paused, _) = at_each_file_operation(
      () => run_get("{first} -o results/out.fa"),
      meanwhile: () => {
        expect [old_answer, first_answer].any(allowed => read_file("results/out.fa") == allowed)
        expect run_get("{second} -o results/out.fa").exit_code == 0
        expect read_file("results/out.fa") == second_answer
      },
    )

    expect paused == printed("")
    expect [first_answer, second_answer].any(whole => read_file("results/out.fa") == whole)
    expect names_in("results") == ["out.fa"]
  })
}

// The command line

// Returns the spellings of each option that takes a value. They come from the command's help, so
// that an option which is added later is tried too.
fn options_with_values(command: Str) -> List<List<Text>> {
  run_command("{command} --help").stdout.lines().filter_map(line => {
    words = line.trim().cut_text("  ").0.words().map(word => "{word.trim_suffix(",")}")
    names = words.filter(word => word.starts_with("-"))
    if 0 < names.size < words.size and line.trim().starts_with("-") { some(names) } else { none }
  })
}

test "a second file of features or regions, or a second output, is refused" with scenarios {
  with_readme_reference(() => {
    write_file("a.bed", "chr1\t0\t4\tA\n")
    write_file("b.bed", "chr1\t8\t12\tB\n")
    write_file("a.txt", "chr1:1-2\n")
    write_file("b.txt", "chr2\n")
    names = names_in(".")
    outcome = run_command(
      each(
        "get ref.fa -c cache --bed a.bed --bed b.bed",
        "get ref.fa -c cache -r a.txt --regions b.txt",
        "index ref.fa -o a.fai --output b.fai",
      )
    )

    expect outcome.exit_code == 2 and outcome.stdout == "" and names_in(".") == names
  })
}

test "any option with a value is refused by name if it's repeated, however it's spelled"
    with scenarios {
  with_readme_reference(() => {
    (command, count) = each(("get ref.fa chr2", 10), ("report ref.fa", 2), ("index ref.fa", 1))
    (options, names) = (options_with_values(command), names_in("."))
    expect options.size >= count
    for spellings in options {
      long = spellings[spellings.size - 1]
      value = match long {
        "--wait" => "1s"
        else => "4096"
      }

      cache = if command == "index ref.fa" or long == "--cache" { "" } else { "-c cache" }
      uses = spellings.map(name => "{name} {value}") + ["{long}={value}"]
      for first in uses {
        for second in uses {
          outcome = run_command("{command} {first} {cache} {second}")
          expect outcome.exit_code == 2 and outcome.stdout == ""
          expect spellings.any(name => outcome.stderr.contains("{name} was given twice"))
        }
      }
    }

    expect names_in(".") == names
  })
}

test "a region may be asked for twice" with scenarios {
  with_readme_reference(() => {
    expect run_command("get ref.fa -c cache chr2 chr1:7-12 chr2")
      == printed(">chr2\nacgt\n>chr1:7-12\nGTTTGG\n>chr2\nacgt\n")
  })
}

test "a copy keeps its first block size, and the report counts each job" with scenarios {
  with_readme_reference(() => {
    expect run_report() == printed("The cache has no copy of the source as it is now.\n")
    expect run_command(get_command("-w 0 -r - chr2:2"), input: " chr1:1,0 \r\n\nchr1:17-\n")
      == printed(">chr2:2\ncgt\n>chr1:1,0\nTGGCCAANN\n>chr1:17-\nNN\n")
    expect run_command("get ref.fa -c cache --block-size 1M --wait 1s chr1:8-9")
      == printed(">chr1:8-9\nTT\n")
    expect run_report() == printed("""
      source                    43 bytes, in 1 block of 4K
      coverage                  100.0%, 43 bytes, in 1 block
      jobs answered             2
      copying avoided           43 bytes that other jobs had copied
      being copied              0 blocks
      left by dead jobs         0 blocks
      recovered from dead jobs  0 blocks

      sequence  letters  in the copy  coverage
      chr1           18           18    100.0%
      chr2            4            4    100.0%

      """)
  })
}

test "the index command takes CR LF and an empty sequence, but not uneven lines" with scenarios {
  with_reference(">a x\r\nACG\r\nT\r\n>nil\r\n>b\r\nGG\r\nC", none, () => {
    expect run_command("index ref.fa")
      == printed("a\t4\t6\t3\t5\nnil\t0\t20\t0\t0\nb\t3\t24\t2\t4\n")

    write_file("ref.fa", ">a\nACGT\nAC\nACGT\n")
    expect run_command("index ref.fa") == refused(
      1,
      "line 4 of the source: only the last line of a sequence can differ in length, "
        + "and it can't be longer",
    )
  })
}

test "a region that's both a name and a part of another sequence is refused" with scenarios {
  with_reference(">a\nACGT\n>a:2\nGG\n", "a\t4\t3\t4\t5\na:2\t2\t13\t2\t3\n", () => {
    expect run_command("get ref.fa -c cache a:2") == refused(
      1,
      "region a:2: it's both a name and a part of another sequence, so add :1- for the name",
    )
  })
}

test "an old index is refused if its sequence has been renamed" with scenarios {
  with_readme_reference(() => {
    write_file("ref.fa", ">chr1 demo\nACGTACGT\nTTGGCCAA\nNN\n>chr9\nacgt\n")
    expect run_command("get ref.fa -c cache chr2")
      == refused(1, "the index doesn't match the source at chr2")
  })
}
