test "an index gives each sequence's layout" {
  parsed = parse("chr1\t10\t6\t4\t5\r\n\nempty\t0\t26\t0\t0\nlast\t3\t32\t3\t3")
  expect parsed.sequences.keys() == ["chr1", "empty", "last"]
  expect parsed.sequences.get("chr1")
    == Sequence { name: "chr1", length: 10, offset: 6, line_letters: 4, line_bytes: 5 }
}

test "a line that isn't an index's is refused" {
  line = each("a 1 3 1 2", "a\t1\t3\t1", "a\t1\t3\t1\t2\t9", "a\t-1\t3\t1\t2", "\t1\t3\t1\t2")
  expect parse("ok\t1\t4\t1\t2\n{line}\n") fails Invalid { line_number: 2, flaw: :not_five_fields }
}

test "numbers that no file could have are refused" {
  numbers = each(
    "5\t3\t0\t1",
    "5\t3\t4\t3",
    "5\t3\t4\t4",
    "5\t0\t4\t5",
    "72057594037927936\t3\t1\t72057594037927936",
    "72057594037927937\t3\t60\t61",
  )
  expect parse("a\t{numbers}") fails Invalid { flaw: :impossible, .. }
}

expect parse("a\t1\t3\t1\t2\na\t1\t8\t1\t2") fails Invalid { line_number: 2, flaw: :repeated_name }

test "no accepted line overflows an offset" (length: Size, offset: Size, letters: Size, more: u8) {
  parsed = parse("a\t{length}\t{offset}\t{letters}\t{letters + more}") catch _ { return }
  for _, sequence in parsed.sequences {
    expect sequence.span_of(0, sequence.length).size() >= sequence.length
  }
}
