// Making an index, and refusing one that doesn't fit the source.
import server/scenarios { read_file, run_command, write_file }
import ../genomes { Genome, middle_letter_at, sample }
import ./machine {
  at_each_file_operation, printed, refused, run_get, run_transcript, unsaved, with_genome,
  with_readme_reference, with_reference,
}

// The index command

test "the index command prints an index, or says which line it can't describe" with scenarios {
  with_genome(sample(), () => {
    expect run_command("index ref.fa") == printed(sample().files().1)
    write_file("ref.fa", ">a\nA\n>a\nC\n")
    expect run_command("index ref.fa")
      == refused(1, "line 3 of the source: an earlier sequence has the same name")
  })
}

test "the index command takes CR LF and an empty sequence, but not uneven lines" with scenarios {
  with_reference(">a x\r\nACG\r\nT\r\n>nil\r\n>b\r\nGG\r\nC", none, () => {
    expect run_command("index ref.fa")
      == printed("a\t4\t6\t3\t5\nnil\t0\t20\t0\t0\nb\t3\t24\t2\t4\n")

    write_file("ref.fa", ">a\nACGT\nAC\nACGT\n")
    expect run_command("index ref.fa") == refused(
      1,
      "line 4 of the source: only the last line of a sequence can differ in length, "
        + "and it can't be longer",
    )
  })
}

test "an index that can't be made or saved leaves the old one" with scenarios {
  with_genome(sample(), () => {
    expect run_command("index ref.fa -o nowhere/i")
      == unsaved("nowhere/i", "no such file or folder")
    write_file("ref.fa", ">a\nA\n>a\nC\n")
    expect run_command("index ref.fa -o ref.fa.fai")
      == refused(1, "line 3 of the source: an earlier sequence has the same name")
    expect read_file("ref.fa.fai") == sample().files().1
  })
}

test "a job finds a whole index at any moment while it's being made again" with scenarios {
  set_time_limit(120s)
  with_genome(sample(), () => {
    (paused, _) = at_each_file_operation(
      () => run_command("index ref.fa -o ref.fa.fai"),
      meanwhile: () => {
        expect run_get("chr2:1-9") == printed(sample().record("chr2", 1, 9))
      },
    )

    expect paused == printed("")
  })
}

// An old index

test "an index of another version of the source is refused" with scenarios {
  (a, b) = (genomes.letters(1, 100), genomes.letters(2, 100))
  with_genome(Genome { sequences: [("a", a), ("b", b)] }, () => {
    other = each(
      Genome { sequences: [("b", b), ("a", a)] },  // Only the names have moved.
      Genome { sequences: [("a", a + "A"), ("b", b)] },
      Genome { sequences: [("a", a[..99]), ("b", b)] },
      Genome { sequences: [("a", a[..70])] },
      Genome { sequences: [("a", a), ("b", b)], width: 70 },  // It starts and ends where it did.
      Genome { sequences: [("a", a), ("b", b)], line_break: "\r\n" },
      Genome { sequences: [] },
    )

    write_file("ref.fa", other.files().0)
    expect run_get("a:62-65") == refused(1, "the index doesn't match the source at a")
  })
}

test "an old index is refused if its sequence has been renamed" with scenarios {
  with_readme_reference(() => {
    write_file("ref.fa", ">chr1 demo\nACGTACGT\nTTGGCCAA\nNN\n>chr9\nacgt\n")
    expect run_command("get ref.fa -c cache chr2")
      == refused(1, "the index doesn't match the source at chr2")
  })
}

test "an old index is refused if long lines have been wrapped anew" with scenarios {
  sequences: List<(Text, Text)> = [("a", genomes.letters(1, 9000))]
  with_genome(Genome { sequences, width: 2000 }, () => {
    write_file("ref.fa", Genome { sequences, width: 2048 }.files().0)
    expect run_get("a:2001-2020") == refused(1, "the index doesn't match the source at a")
  })
}

test "an old index is refused if its sequence has been split in two" with scenarios {
  a = genomes.letters(1, 9000)
  with_genome(Genome { sequences: [("a", a)] }, () => {
    write_file("ref.fa", Genome { sequences: [("a", a[..3011]), ("b", a[3023..])] }.files().0)
    expect run_get("a:5011-5020") == refused(1, "the index doesn't match the source at a")
  })
}

test "an old index is refused if only a later exon's lines have moved" with scenarios {
  a = genomes.letters(1, 18_000)
  with_genome(Genome { sequences: [("chr1", a)] }, () => {
    write_file("ref.fa", Genome { sequences: [("chr1", a[..9011]), ("b", a[9023..])] }.files().0)
    expect run_get("chr1:5001-5100").exit_code == 0
    expect run_transcript() == refused(1, "the index doesn't match the source at chr1")
  })
}

test "a short line deep in a region is found before anything is printed" with scenarios {
  with_genome(sample(), () => {
    var bytes = sample().files().0.into_bytes()
    bytes[middle_letter_at] = '\n'
    write_file("ref.fa", bytes)
    expect run_get("chr2 chr1") == refused(1, "the index doesn't match the source at chr1")
  })
}
