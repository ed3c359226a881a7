// Saving an answer with --output.
import file_details
import io
import server/scenarios { CommandResult, main_host, power_loss, read_file, run_command, write_file }
import ../genomes { middle_letter_at, sample, sample_transcript }
import ./local_copy { damage_copy }
import ./machine {
  as_other_program, at_each_file_operation, get_command, names_in, printed, refused, run_bed,
  run_get, unsaved, with_genome, with_readme_reference, with_reference, with_small_reference,
}

const old_answer =
  ">old\nTTTTTTTTTTTTTTTTTTTTTTTTTTTTTTTTTTTTTTTTTTTTTTTTTTTTTTTTTTTTTTTTTTTTTTTT\n"

// Arguments for an answer of several batches, and that answer.
fn long_answer(name: Str) -> (Text, Text) {
  ("{name}:1-12000 ".repeat(4) + "-w 1", sample().record(name, 1, 12_000, 1).repeat(4))
}

test "a saved answer is the one that would have been printed" with scenarios {
  with_genome(sample(), () => {
    if each(false, true) { write_file("out.fa", old_answer) }
    write_file("tx.bed", sample_transcript().bed_line())
    write_file("empty.bed", "")

    // The second takes several batches.
    arguments = each(
      "chr1:7-12",
      "chr1 chr2 chr1 chr2 chr1 -w 1",
      "--bed tx.bed --strand --split",
      "--bed empty.bed",
    )
    expected = run_get(arguments).stdout
    expect run_get("{arguments} {each("-o", "--output")} out.fa") == printed("")
    expect read_file("out.fa") == expected
    expect run_get("{arguments} -o -") == printed(expected)
  })
}

test "a saved answer and its saved index can be the next job's source" with scenarios {
  with_reference(">chr1 demo\nAACCGTAG\nTTGACCAT\nNNacgtta\nGC\n>chr2\nGGATC\n", none, () => {
    write_file("out.fa", old_answer)
    expect run_command("index ref.fa -o ref.fa.fai") == printed("")
    line = "chr1\t1\t24\ttx\t0\t-\t1\t24\t0\t3\t3,4,2,\t0,6,21,"
    expect run_bed("--output out.fa -w 4 --strand --split chr2", [line]) == printed("")
    expect run_get("-o out.fa chr1:1-4 chr1:20-27").exit_code == 1

    expect run_command("index out.fa --output out.fa.fai") == printed("")
    expect run_command("get out.fa -c cache -o - tx chr2")
      == printed(">tx\ntaCAACGGT\n>chr2\nGGATC\n")
    expect run_command("index out.fa -o -") == printed("chr2\t5\t6\t4\t5\ntx\t9\t30\t4\t5\n")
    expect read_file("out.fa.fai") == "chr2\t5\t6\t4\t5\ntx\t9\t30\t4\t5\n"
  })
}

test "a link to the output file is followed, and stays a link" with scenarios {
  with_small_reference(() => {
    write_file("results/{each("out.fa", "other.fa")}", old_answer)
    as_other_program(() => file_details.make_symlink("results/out.fa", "link"))
    expect run_get("chr1:7-12 -o link") == printed("")
    expect read_file("results/out.fa") == ">chr1:7-12\nAGTTGA\n"
    as_other_program(() => {
      expect io.real_path("link") == io.real_path("results/out.fa")
    })
  })
}

test "an answer can be sent to /dev/null" with scenarios {
  with_small_reference(() => { expect run_get("-o /dev/null chr1:7-12") == printed("") })
}

// The job's own inputs

test "an answer never replaces its source, by any name" with scenarios {
  with_genome(sample(), () => {
    as_other_program(() => {
      file_details.make_symlink("ref.fa", "link")
      file_details.make_hard_link("ref.fa", "twin")
    })

    command = each(get_command("chr1"), "index ref.fa", "index link")
    file = each("ref.fa", "./ref.fa", "link", "twin")
    expect run_command("{command} -o {file}")
      == refused(3, "the answer can't be saved as {file}, which is the source")
    expect read_file("ref.fa") == sample().files().0
  })
}

test "an answer doesn't replace the index that the next job needs" with scenarios {
  with_readme_reference(() => {
    expect run_command("get ref.fa -c cache chr2 -o ref.fa.fai")
      == refused(3, "the answer can't be saved as ref.fa.fai, which is the index")
    expect run_command("get ref.fa -c cache chr2") == printed(">chr2\nacgt\n")

    write_file("idx/my.fai", "chr1\t18\t11\t8\t9\nchr2\t4\t38\t4\t5\n")
    command = "get ref.fa -c cache --index idx/my.fai"
    expect run_command("{command} chr2 -o idx/../idx/my.fai")
      == refused(3, "the answer can't be saved as idx/../idx/my.fai, which is the index")
    expect run_command("{command} chr1:15-18") == printed(">chr1:15-18\nAANN\n")
  })
}

test "an answer never replaces its index, by any name for either" with scenarios {
  with_genome(sample(), () => {
    as_other_program(() => {
      file_details.make_symlink("ref.fa.fai", "link")
      file_details.make_hard_link("ref.fa.fai", "twin")
    })

    chosen = each("", "--index ./ref.fa.fai", "--index link", "--index twin")
    file = each("ref.fa.fai", "./ref.fa.fai", "link", "twin")
    expect run_get("chr1 {chosen} -o {file}")
      == refused(3, "the answer can't be saved as {file}, which is the index")
    as_other_program(() => {
      expect io.read_text(each("ref.fa.fai", "twin")) == sample().files().1
    })
  })
}

test "only an index file that the job is using is refused as its output" with scenarios {
  with_readme_reference(() => {
    write_file("other.fai", "chr2\t4\t38\t4\t5\n")
    expect run_get("chr2 --index other.fai -o ref.fa.fai") == printed("")
    expect run_get("--regions - --index /dev/null -o /dev/null") == printed("")
  })
}

// The whole answer or none of it

test "a request that can't be answered leaves the output file as it was" with scenarios {
  with_small_reference(() => {
    if each(false, true) { write_file("out.fa", old_answer) }
    (contents, names) = (read_file("out.fa"), names_in("."))
    outcome = run_get("-o {each("out.fa", "nowhere/out.fa")} chr1:1-4 chr1:20-27")
    expect outcome.exit_code == 1 and outcome.stderr.contains("chr1:20-27")
    expect outcome == run_get("chr1:1-4 chr1:20-27")
    expect read_file("out.fa") == contents and names_in(".") == names
  })
}

test "an answer that can't be saved says why, and names the file" with scenarios {
  with_genome(sample(), () => {
    expect run_get("chr1 -o nowhere/out.fa") == unsaved("nowhere/out.fa", "no such file or folder")
    expect run_get("chr1 -o cache") == unsaved("cache", "it's a folder")

    write_file("out.fa", old_answer)
    names = names_in(".")
    main_host().edit_disk(disk => { disk.free_bytes = 5000 })
    expect run_get("{"chr1 ".repeat(each(1, 20))} -o out.fa")
      == unsaved("out.fa", "the disk is full")
    expect read_file("out.fa") == old_answer
    expect names_in(".") == names
  })
}

test "whatever fails, the output file is as it was or has the whole answer" with scenarios {
  set_time_limit(120s)
  with_genome(sample(), () => {
    (arguments, records) = long_answer("chr1")
    expect run_get(arguments) == printed(records)
    (command, whole) = each((get_command(arguments), records), ("index ref.fa", sample().files().1))
    if each(false, true) { write_file("out", old_answer) }
    before = read_file("out")

    outcome = simulate(() => run_command("{command} -o out"))
    if each(false, true) { power_loss() }
    expect outcome.stdout == ""
    expect read_file("out") == whole or (outcome.exit_code != 0 and read_file("out") == before)
    expect run_command("{command} -o out").exit_code == 0 and read_file("out") == whole
  })
}

test "whichever change to the disk fails, no temporary file is left" with scenarios {
  set_time_limit(120s)
  with_genome(sample(), () => {
    (arguments, whole) = long_answer("chr1")
    expect run_get(arguments) == printed(whole)
    write_file("results/out.fa", old_answer)
    passing = each(0..=15)
    main_host().edit_disk(disk => { disk.failing_changes = [passing] })
    outcome = run_get("{arguments} -o results/out.fa")

    if passing == 15 { expect outcome == printed("") }  // So no change was left out.
    if outcome.exit_code == 0 {
      expect read_file("results/out.fa") == whole
    } else {
      expect outcome.exit_code == 3
      expect [old_answer, whole].any(allowed => read_file("results/out.fa") == allowed)
    }

    expect names_in("results") == ["out.fa"]
  })
}

test "whenever a block is damaged, no part of an answer is saved" with scenarios {
  set_time_limit(120s)
  with_genome(sample(), () => {
    (arguments, whole) = long_answer("chr1")
    expect run_get(arguments) == printed(whole)
    write_file("results/out.fa", old_answer)
    (paused, _) = at_each_file_operation(
      () => run_get("{arguments} -o results/out.fa"),
      meanwhile: () => damage_copy(middle_letter_at, "X"),
    )

    if paused.exit_code == 0 {
      expect read_file("results/out.fa") == whole
    } else {
      expect paused == refused(3, "the local copy is damaged")
      expect read_file("results/out.fa") == old_answer
    }

    expect names_in("results") == ["out.fa"]
  })
}

test "however two jobs that save to one file overlap, it has a whole answer" with scenarios {
  set_time_limit(120s)
  with_genome(sample(), () => {
    ((first, first_answer), (second, second_answer)) = (long_answer("chr1"), long_answer("chr2"))
    expect run_get("chr1 chr2").exit_code == 0
    write_file("results/out.fa", old_answer)
    (paused, _) = at_each_file_operation(
      () => run_get("{first} -o results/out.fa"),
      meanwhile: () => {
        expect [old_answer, first_answer].any(allowed => read_file("results/out.fa") == allowed)
        expect run_get("{second} -o results/out.fa").exit_code == 0
        expect read_file("results/out.fa") == second_answer
      },
    )

    expect paused == printed("")
    expect [first_answer, second_answer].any(whole => read_file("results/out.fa") == whole)
    expect names_in("results") == ["out.fa"]
  })
}
