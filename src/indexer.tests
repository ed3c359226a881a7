import ./genomes { Genome }

fn index_of(file: Str, chunk_size: Int = 3) -> Text {
  var indexer = Indexer {}
  for chunk in file.bytes.chunks(chunk_size) { indexer.add(chunk) }
  indexer.finish()
}

test "the index is the same wherever the chunks are cut" {
  file = "\n>one two\r\nACG\r\nTTT\r\nA\r\n\r\n>nil\n>last\nAC \nGT"
  expect index_of(file, each(1..=file.size))
    == "one\t7\t11\t3\t5\nnil\t0\t31\t0\t0\nlast\t4\t37\t2\t4\n"
}

test "it matches the index that the file was made with" (length: u8, width: u8, is_windows: Bool) {
  line_letters = Int(width) + 1
  (file, expected) = Genome {
    sequences: ["a", "b"].map(name => (name, genomes.letters(1, line_letters + length))),
    width: line_letters,
    line_break: if is_windows { "\r\n" } else { "\n" },
  }.files()

  expect index_of(file, 50) == expected
}

test "a file that no index could describe is refused" {
  expect index_of(each("ACGT\n", ">\nA\n", ">a")) fails Invalid {
    line_number: 1,
    flaw: :bad_header,
  }

  expect index_of(each(">a\nA C\n", ">a\nAC>b\n"), each(1, 9)) fails Invalid {
    line_number: 2,
    flaw: :not_letters,
  }

  expect index_of(">a\nAC\nACG\n") fails Invalid { line_number: 3, flaw: :uneven_lines }
  expect index_of(each(">a\nAC\nA\nAC\n", ">a\nAC\n\nAC\n", ">a\nAC\nAC\r\nAC\n")) fails Invalid {
    line_number: 4,
    flaw: :uneven_lines,
  }

  expect index_of(">a\nA\n>a b\nC\n") fails Invalid { line_number: 3, flaw: :repeated_name }
}
