// What `get` prints for regions.
import server/scenarios { run_command, write_file }
import ../genomes { Genome, Width, sample }
import ./machine {
  get_command, printed, refused, run_get, with_genome, with_readme_reference, with_reference,
}

type Position = Int where 1 <= it <= 9000

test "regions are printed as FASTA, in the order that they were asked for" with scenarios {
  with_genome(
    Genome { sequences: [("a", "ACGTacgtNN"), ("nil", ""), ("b", "TTG")], width: 4 },
    () => {
      expect run_get("b a:4-9 nil a:10") == printed(">b\nTTG\n>a:4-9\nTacgtN\n>nil\n>a:10\nN\n")
      expect run_get("a --width 5") == printed(">a\nACGTa\ncgtNN\n")
      expect run_get("a b --width 0") == printed(">a\nACGTacgtNN\n>b\nTTG\n")
    },
  )
}

test "regions can come from a file or from standard input" with scenarios {
  with_genome(Genome { sequences: [("a", "ACGT")] }, () => {
    write_file("list", "a:2-2\r\n\n a:3 \n")
    expect run_get("a:1-1 --regions list") == printed(">a:1-1\nA\n>a:2-2\nC\n>a:3\nGT\n")
    expect run_command(get_command("--regions -"), input: "a") == printed(">a\nACGT\n")
  })
}

test "a region may be asked for twice" with scenarios {
  with_readme_reference(() => {
    expect run_command("get ref.fa -c cache chr2 chr1:7-12 chr2")
      == printed(">chr2\nacgt\n>chr1:7-12\nGTTTGG\n>chr2\nacgt\n")
  })
}

test "any region of any layout matches the letters that the file was made from" (
  ends: [(Position, Position); 3],
  width: Width,
  output_width: Width,
  is_windows: Bool,
) with scenarios {
  genome = Genome {
    sequences: [("a", genomes.letters(1, 9000)), ("b", genomes.letters(2, 9000))],
    width,
    line_break: if is_windows { "\r\n" } else { "\n" },
  }

  var arguments = "--width {output_width}", expected = ""
  for number, (one, other) in ends {
    (name, first, last) = (if number == 1 { "a" } else { "b" }, min(one, other), max(one, other))
    arguments += " {name}:{first}-{last}"
    expected += genome.record(name, first, last, output_width)
  }

  with_genome(genome, () => { expect run_get(arguments) == printed(expected) })
}

test "long headers, blank lines and a missing last line break are accepted" with scenarios {
  with_genome(sample(), () => {
    write_file("ref.fa", ">a {"x".repeat(9000)}\nAC\nG{"\n".repeat(9000)}>b\nTT")
    write_file("ref.fa.fai", "a\t3\t9004\t2\t3\nb\t2\t18011\t2\t2\n")
    expect run_get("a b") == printed(">a\nACG\n>b\nTT\n")
  })
}

test "a request that can't be answered prints nothing" with scenarios {
  with_genome(sample(), () => {
    expect run_get("chr1 chr3") == refused(1, "region chr3: the index has no sequence of this name")
    expect run_get("").exit_code == 2
    expect run_command("get ref.fa -c cache chr1 --block-size {each("0", "5K", "2G")}").exit_code
      == 2
    expect run_get("chr1 --index other") == refused(3, `"other": no such file or folder`)

    write_file("other", "chr1\t5\t14\t0\t0\n")
    expect run_get("chr1 --index other")
      == refused(1, "line 1 of the index: no FASTA file has a sequence with these numbers")
  })
}

test "a region that's both a name and a part of another sequence is refused" with scenarios {
  with_reference(">a\nACGT\n>a:2\nGG\n", "a\t4\t3\t4\t5\na:2\t2\t13\t2\t3\n", () => {
    expect run_command("get ref.fa -c cache a:2") == refused(
      1,
      "region a:2: it's both a name and a part of another sequence, so add :1- for the name",
    )
  })
}
