// A local copy that another program damages or deletes.
import io
import server/scenarios { CommandResult, run_command, start_command, wait, write_file }
import ../genomes { early_letter_at, middle_letter_at, sample }
import ./local_copy {
  blocks_at, checksums_at, copy_name, damage_copy, has_copy, header_at, read_copy, ready_blocks,
  stamp_at, states_at, tally_at, with_folder_locked,
}
import ./machine {
  as_other_program, at_each_file_operation, get_command, refused, run_get, with_genome,
}

test "a copy that has been damaged is replaced, and never gives a wrong letter" with scenarios {
  with_genome(sample(), () => {
    expect run_get("chr1").exit_code == 0
    at = each(
      header_at,
      stamp_at + 10,
      tally_at + 7,  // This and the next are the highest bytes of the two counts.
      tally_at + 15,
      states_at,
      checksums_at,
      blocks_at + early_letter_at,
    )

    var contents = read_copy()
    contents[at] ^= 0x20  // A letter that's changed like this is still a letter.
    write_file(copy_name(), contents)
    outcome = run_get("chr1:1-18000")
    expect outcome.exit_code == 0 and outcome.stdout == sample().record("chr1", 1, 18_000)
    expect ready_blocks() == [0, 1, 2, 3, 4]
  })
}

test "whenever a block is damaged, no wrong letter is printed" with scenarios {
  set_time_limit(120s)
  with_genome(sample(), () => {
    expected = sample().record("chr1", 1, 18_000)
    (at, byte) = each((early_letter_at, "X"), (middle_letter_at, "X"), (middle_letter_at, "\n"))
    (paused, _) = at_each_file_operation(
      () => run_get("chr1:1-18000"),
      meanwhile: () => if has_copy() { damage_copy(at, byte) },
    )

    if paused.exit_code == 0 {
      expect paused.stdout == expected
    } else {
      expect paused == refused(3, "the local copy is damaged")  // It was too late to start over.
    }

    expect run_get("chr1:1-18000").stdout == expected
  })
}

test "a header that's damaged but still reads never gives a wrong letter" with scenarios {
  with_genome(sample(), () => {
    expect run_get("chr2").exit_code == 0
    (name, contents) = (copy_name(), read_copy())

    // A copy with another block size has the same length, and differs only in its header's number.
    write_file(name, "")
    expect run_command("get ref.fa -c cache --block-size {each("8K", "32K")} chr1").exit_code == 0
    other = read_copy()
    expect other.size == contents.size
    write_file(name, contents[..tally_at] + other[tally_at..])

    expect run_get("chr1:1-18000") == CommandResult {
      stdout: sample().record("chr1", 1, 18_000),
      stderr: "fillref: the copy was damaged, so this job starts over\n",
    }
  })
}

test "the cache's files, and its folder, can be deleted at any moment of a job" with scenarios {
  set_time_limit(120s)
  removes_folder = each(false, true)
  with_genome(sample(), () => {
    if each(false, true) { expect run_get("chr2:1-1").exit_code == 0 }
    (paused, _) = at_each_file_operation(
      () => run_get("chr1:1-18000"),
      meanwhile: () => as_other_program(() => if io.exists("cache") {
        for name in io.list_names("cache") { io.remove("cache/{name}") }
        if removes_folder { io.remove("cache") }
      }),
    )

    expect paused.stderr is "" | "fillref: the copy was removed, so this job starts over\n"
    expect paused.exit_code == 0 and paused.stdout == sample().record("chr1", 1, 18_000)
  })
}

test "a job starts over if the cache folder is deleted while it waits for it" with scenarios {
  with_genome(sample(), () => {
    job = with_folder_locked(() => {
      waiting = start_command(get_command("chr1:1-9"))
      wait(1s)
      io.remove("cache")
      waiting
    })

    expect job.wait_for_exit(1m) == 0 and job.stdout() == sample().record("chr1", 1, 9)
  })
}
