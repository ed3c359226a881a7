// Jobs that are killed, power cuts and disks that fail.
import sim
import tasks
import server/scenarios {
  CommandResult, main_host, power_loss, set_disk_fault, start_command, wait,
}
import ../genomes { sample }
import ./local_copy { has_copy, ready_blocks, with_folder_locked }
import ./machine { at_each_file_operation, get_command, printed, run_get, with_genome }

test "whatever fails, a block that's marked ready is on the disk" with scenarios {
  set_time_limit(120s)
  with_genome(sample(), () => {
    expected = sample().record("chr1", 1, 18_000)
    if each(false, true) { expect run_get("chr2:1-1").exit_code == 0 }

    // No job can tell a kill just after a failed sync from any other. The next test has both.
    left_out = each(sim.FaultKind.error, :crash)
    outcome = simulate(except: [left_out], () => run_get("chr1:1-18000"))
    if outcome.exit_code == 0 { expect outcome.stdout == expected }
    expect expected.starts_with(outcome.stdout)

    if each(false, true) { power_loss() }
    ready = ready_blocks()
    if outcome.exit_code == 0 { expect ready.starts_with([0, 1, 2, 3, 4]) }

    expect run_get("chr1:1-18000") == printed(expected)
    power_loss()
    expect ready_blocks().starts_with([0, 1, 2, 3, 4])
  })
}

test "whatever fails together, every letter is right, before and after a power cut" with scenarios {
  set_time_limit(120s)
  with_genome(sample(), () => {
    expected = sample().record("chr1", 1, 18_000)
    if each(false, true) { expect run_get("chr2:1-1").exit_code == 0 }
    outcome = simulate(() => run_get("chr1:1-18000"))
    if outcome.exit_code == 0 { expect outcome.stdout == expected }
    expect expected.starts_with(outcome.stdout)

    if each(false, true) { power_loss() }
    ready = ready_blocks()
    if outcome.exit_code == 0 { expect ready.starts_with([0, 1, 2, 3, 4]) }

    expect run_get("chr1:1-18000") == printed(expected)
    power_loss()
    last = run_get("chr1:1-18000")
    expect last.exit_code == 0 and last.stdout == expected
  })
}

test "jobs that overlap all get their letters, even if others are killed" with scenarios {
  with_genome(sample(), () => {
    requests: [(Str, Int, Int)] = [("chr1", 1, 18_000), ("chr1", 9000, 17_000), ("chr2", 1, 12_000)]
    outcomes = simulate(only: [:process_crash], () => tasks.map_index(3, job => {
      (name, first, last) = requests[job]
      run_get("{name}:{first}-{last}")
    }))

    for job, (name, first, last) in requests {
      if outcomes[job].exit_code == 137 { continue }
      expect outcomes[job] == printed(sample().record(name, first, last))
    }

    _ = ready_blocks()
    expect run_get("chr1 chr2").exit_code == 0
    expect ready_blocks() == [0, 1, 2, 3, 4, 5, 6, 7]
  })
}

test "a full disk fails the job, but ready blocks are still served" with scenarios {
  with_genome(sample(), () => {
    expect run_get("chr2:1-9").exit_code == 0
    main_host().edit_disk(disk => { disk.free_bytes = 0 })
    outcome = run_get("chr1")
    expect outcome.exit_code == 3 and outcome.stdout == ""
    expect run_get("chr2:1-9") == printed(sample().record("chr2", 1, 9))
  })
}

// A sync that fails

test "a copy whose sync fails is thrown away" with scenarios {
  with_genome(sample(), () => {
    expect run_get("chr2:1-1").exit_code == 0
    set_disk_fault(:error_after(1))  // The first sync is the folder's.
    outcome = run_get("chr1")
    expect outcome.exit_code == 3 and outcome.stdout == ""
    expect outcome.stderr.contains("fillref: the local copy couldn't be saved")
    expect not has_copy()
  })
}

test "a job whose sync failed keeps its blocks until it has thrown the copy away" with scenarios {
  set_time_limit(120s)
  with_genome(sample(), () => {
    expect run_get("chr2").exit_code == 0
    set_disk_fault(:error_after(1), optional: true)  // The first sync is the folder's.
    (failing, other) = at_each_file_operation(() => run_get("chr1"), meanwhile: () => {
      set_disk_fault(:ok)
      started = start_command(get_command("chr1:1-18000"))
      wait(1s)
      started
    })

    next = other else {
      expect failing.exit_code == 3
      return
    }

    expect next.wait_for_exit(1m) == 0 and next.stdout() == sample().record("chr1", 1, 18_000)
    power_loss()
    expect ready_blocks().starts_with([0, 1, 2, 3, 4])
  })
}

test "no job builds on a copy whose sync failed, even if the folder was busy" with scenarios {
  with_genome(sample(), () => {
    expect run_get("chr2").exit_code == 0
    with_folder_locked(() => {
      set_disk_fault(:error_after(1))  // The first sync is the folder's.
      expect run_get("chr1 --wait 1s").exit_code == 3
      set_disk_fault(:ok)
    })

    expect run_get("chr1:1-18000") == printed(sample().record("chr1", 1, 18_000))
    power_loss()
    expect ready_blocks() == [0, 1, 2, 3, 4]
  })
}

test "blocks that are lost to a failed sync, a kill and a power cut count as damage"
    with scenarios {
  with_genome(sample(), () => {
    expected = sample().record("chr1", 1, 18_000)
    expect run_get("chr2:1-1").exit_code == 0
    faults = "error(Disk.sync_yielding, 2, failed(other)), crash(Fs.remove, 1), "
      + "late_power_loss(after_failed_sync, 1)"
    expect simulate(replay: faults, () => run_get("chr1:1-18000")).exit_code == 137
    expect run_get("chr1:1-18000") == printed(expected)
    power_loss()
    expect run_get("chr1:1-18000") == CommandResult {
      stdout: expected,
      stderr: "fillref: the copy was damaged, so this job starts over\n",
    }
  })
}
