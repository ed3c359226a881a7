import ./index

fn parse(contents: [u8], options: Options = Options {}) -> List<Record> {
  known = index.parse("a\t100\t3\t60\t61\ntrack\t9\t200\t9\t10\nnil\t0\t300\t0\t0\n")
  feature_lines(contents).map(line => resolve(known, line, options))
}

fn titles(contents: [u8]) -> List<Text> { parse(contents).map(record => record.title.utf8_lossy()) }

test "blank lines, comments and headers are skipped, and still counted" {
  skipped = each("", "\r", " \t", "#a\t0\t1", "track name=x", "browser hide all")
  expect titles("{skipped}\na\t0\t1\n{skipped}") == ["a:1-1"]
  expect parse("{skipped}\na\t0\t1\nbad\nworse") fails Invalid { line_number: 3, .. }
}

test "a sequence can be called track" { expect titles("track\t0\t9") == ["track:1-9"] }

test "one final carriage return is dropped, even from the last line" {
  expect titles("a\t0\t1\r\na\t0\t2\tx\r") == ["a:1-1", "x a:1-2"]
  expect parse("a\t0\t1\r\r\n") fails Invalid { flaw: :bad_position, .. }
}

test "a feature's name is kept byte for byte, unless it's missing, empty or a dot" {
  expect titles("a\t4\t100{each("", "\t", "\t.", "\t\t7")}") == ["a:5-100"]
  name: List<u8> = [' ', '.', 0xe9]
  expect parse(concat(["a\t0\t1\t", name]))[0].title == concat([name, " a:1-1"])
}

test "a line needs a sequence's exact name, and two positions in it" {
  (line, flaw) = each(
    ("a 0 1", Flaw.too_few_fields),
    ("a\t0", :too_few_fields),
    ("track", :too_few_fields),
    ("a:1-5\t0\t1", :unknown_name),
    (" a\t0\t1", :unknown_name),
    ("a\t2\t1", :start_after_end),
    ("a\t0\t101", :past_the_end),
    ("a\t0\t99999999999999999999", :past_the_end),
    ("a\t5\t5", :no_letters),
    ("nil\t0\t0", :no_letters),
  )

  expect parse(line) fails Invalid { line_number: 1, flaw }
}

test "positions are plain digits" {
  number = each("", "+1", "-0", "1,0", "1.0", "1e1", " 1", "1 ")
  expect parse(each("a\t{number}\t50", "a\t0\t{number}")) fails Invalid { flaw: :bad_position, .. }
}

test "the strand is only read if it's asked for, and is then +, -, . or missing" {
  stranded = Options { uses_strand: true }
  expect parse("a\t0\t1\tx\t0\t-", stranded)[0].is_reversed
  expect not parse("a\t0\t1\tx\t0{each("", "\t+", "\t.")}", stranded)[0].is_reversed

  line = "a\t0\t1\tx\t0\t{each("", "--", "- ", "*")}"
  expect parse(line, stranded) fails Invalid { flaw: :bad_strand, .. }
  expect titles(line) == ["x a:1-1"]
}
