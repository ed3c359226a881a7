// What `get` prints for the features of a BED file.
import server/scenarios { run_command, write_file }
import ../genomes { Genome, Transcript, Width, sample_transcript }
import ./local_copy { has_copy, ready_blocks }
import ./machine {
  get_command, printed, refused, run_bed, run_get, run_transcript, with_genome,
  with_small_reference,
}

const plus_transcript = "chr1\t1\t24\tplus\t0\t+\t1\t24\t0\t3\t3,4,2,\t0,6,21,"

test "a BED file's features are printed in order, after the regions" with scenarios {
  with_small_reference(() => {
    write_file(
      "a.bed",
      "track name=x\n# peaks\nchr1\t6\t12\r\n\nchr1\t0\t3\tpeak 1\t0\t-\nchr1:5\t0\t5\t.\n"
        + "chr1\t1\t24\ttx\t0\t+\t1\t24\t0\t3\t3,4,2,\t0,6,21,\n",
    )
    features = ">chr1:7-12\nAGTTGA\n>peak 1 chr1:1-3\nAAC\n>chr1:5:1-5\nGGATC\n"
      + ">tx chr1:2-24\nACCGTAGTTGACCATNNacgtta\n"
    expect run_get("--bed a.bed chr1:1-2") == printed(">chr1:1-2\nAA\n{features}")
    expect run_command(get_command("--bed a.bed --regions - chr1:1-2"), input: "amb:1-1")
      == printed(">chr1:1-2\nAA\n>amb:1-1\nR\n{features}")
  })
}

test "a BED file with no features adds no records" with scenarios {
  with_small_reference(() => {
    expect run_bed("", ["# nothing"]) == printed("")
    expect run_bed("chr1:1-2", []) == printed(">chr1:1-2\nAA\n")
  })
}

test "the first bad BED line is named, and nothing is fetched or printed" with scenarios {
  with_small_reference(() => {
    lines = ["chr1\t0\t26", "# one too far", "chr1\t20\t27", "nope\t0\t1"]
    expect run_bed("{each("", "--downstream 5")} chr1:1-2", lines)
      == refused(1, "line 3 of the BED file: END exceeds the sequence's length")
    expect not has_copy()
  })
}

test "a BED file has to be readable, and can't share standard input" with scenarios {
  with_small_reference(() => {
    expect run_get("--bed a.bed") == refused(3, `"a.bed": no such file or folder`)
    expect run_bed("--regions -", []).exit_code == 2
  })
}

test "--strand prints the reverse complement of the minus strand" with scenarios {
  with_small_reference(() => {
    lines = ["chr1\t6\t20\tg\t0\t-", "amb\t0\t26\t.\t0\t-", "chr1\t0\t3\th\t0\t."]
    expect run_bed("--strand -w 10", lines) == printed(
      ">g chr1:7-20(-)\ngtNNATGGTC\nAACT\n>amb:1-26(-)\n-*anwsdhbv\nkmryANWSDH\nBVKMRY\n"
        + ">h chr1:1-3\nAAC\n"
    )
  })
}

test "--split joins exons, and wraps straight across the joins" with scenarios {
  with_small_reference(() => {
    lines = [
      plus_transcript,
      "chr1\t1\t24\tminus\t0\t-\t1\t24\t0\t3\t3,4,2\t0,6,21\textra",
      "chr1\t8\t12\tshort\t0\t+",
    ]

    expect run_bed("--strand --split -w 5", lines) == printed(
      ">plus chr1:2-24\nACCGT\nTGta\n>minus chr1:2-24(-)\ntaCAA\nCGGT\n>short chr1:9-12\nTTGA\n"
    )
  })
}

test "exons may touch but not overlap" with scenarios {
  with_small_reference(() => {
    lines = [
      "chr1\t0\t8\ttouch\t0\t+\t0\t8\t0\t2\t4,4\t0,4",
      "chr1\t0\t8\toverlap\t0\t+\t0\t8\t0\t2\t5,4\t0,4",
    ]

    expect run_bed("--split", lines)
      == refused(1, "line 2 of the BED file: the exons overlap or are out of order")
  })
}

test "flanks follow the strand, stop at the sequence's ends and leave regions alone"
    with scenarios {
  with_small_reference(() => {
    lines = [
      "chr1\t8\t12\tp\t0\t+",
      "chr1\t8\t12\tm\t0\t-",
      "chr1\t1\t3",
      "chr1\t22\t25\tend\t0\t-",
      "chr1\t8\t8\tsite",
    ]

    expect run_bed("--strand --upstream 3 --downstream 1 chr1:9-12", lines) == printed(
      ">chr1:9-12\nTTGA\n>p chr1:6-13\nTAGTTGAC\n>m chr1:8-15(-)\nTGGTCAAC\n>chr1:1-4\nAACC\n"
        + ">end chr1:22-26(-)\nGCtaa\n>site chr1:6-9\nTAGT\n"
    )
  })
}

test "flanks go around joined exons" with scenarios {
  with_small_reference(() => {
    lines = ["chr1\t1\t24\tminus\t0\t-\t1\t24\t0\t3\t3,4,2,\t0,6,21,", plus_transcript]
    expect run_bed("--strand --split --upstream 1 --downstream 5", lines)
      == printed(">minus chr1:1-25(-)\nCtaCAACGGTT\n>plus chr1:1-26\nAACCGTTGtaGC\n")
  })
}

test "any transcript of any layout matches the letters that the file was made from" (
  gaps_and_sizes: [(u8, u8); 4],
  flanks: (u8, u16),
  width: Width,
  output_width: Width,
  is_minus: Bool,
  is_windows: Bool,
) with scenarios {
  genome = Genome {
    sequences: [("a", genomes.letters(1, 9000))],
    width,
    line_break: if is_windows { "\r\n" } else { "\n" },
  }

  var exons = List<(Int, Int)>(), end = 3900  // With most layouts, that's near a block's edge.
  for (gap, size) in gaps_and_sizes {
    start = end + gap
    end = start + size + 1
    exons.push((start, end))
  }

  transcript = Transcript { sequence: "a", exons, is_minus }
  arguments = "--strand --split --upstream {flanks.0} --downstream {flanks.1} -w {output_width}"
  expected = genome.spliced(transcript, flanks.0, flanks.1, output_width)
  with_genome(genome, () => {
    expect run_bed(arguments, [transcript.bed_line()]) == printed(expected)
  })
}

test "a transcript needs only its exons, its flanks and its sequence's ends" with scenarios {
  genome = Genome { sequences: [("chr1", genomes.letters(1, 30_000))], width: each(60, 30_000) }
  with_genome(genome, () => {
    expect run_transcript() == printed(genome.spliced(sample_transcript()))
    expect ready_blocks() == [0, 1, 3, 7]
    expect run_transcript("--upstream 4000") == printed(genome.spliced(sample_transcript(), 4000))
    expect ready_blocks() == [0, 1, 3, 4, 7]
  })
}
