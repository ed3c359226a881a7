import ./index

fn parse(contents: [u8], options: Options = Options {}) -> List<Record> {
  known = index.parse("a\t100\t3\t60\t61\ntrack\t9\t200\t9\t10\nnil\t0\t300\t0\t0\n")
  feature_lines(contents).map(line => resolve(known, line, options))
}

fn titles(contents: [u8]) -> List<Text> { parse(contents).map(record => record.title.utf8_lossy()) }

test "blank lines, comments and headers are skipped, and still counted" {
  skipped = each("", "\r", " \t", "#a\t0\t1", "track name=x", "browser hide all")
  expect titles("{skipped}\na\t0\t1\n{skipped}") == ["a:1-1"]
  expect parse("{skipped}\na\t0\t1\nbad\nworse") fails Invalid { line_number: 3, .. }
}

test "a sequence can be called track" { expect titles("track\t0\t9") == ["track:1-9"] }

test "one final carriage return is dropped, even from the last line" {
  expect titles("a\t0\t1\r\na\t0\t2\tx\r") == ["a:1-1", "x a:1-2"]
  expect parse("a\t0\t1\r\r\n") fails Invalid { flaw: :bad_position, .. }
}

test "a feature's name is kept byte for byte, unless it's missing, empty or a dot" {
  expect titles("a\t4\t100{each("", "\t", "\t.", "\t\t7")}") == ["a:5-100"]
  name: List<u8> = [' ', '.', 0xe9]
  expect parse(concat(["a\t0\t1\t", name]))[0].title == concat([name, " a:1-1"])
}

test "a line needs a sequence's exact name, and two positions in it" {
  (line, flaw) = each(
    ("a 0 1", Flaw.too_few_fields),
    ("a\t0", :too_few_fields),
    ("track", :too_few_fields),
    ("a:1-5\t0\t1", :unknown_name),
    (" a\t0\t1", :unknown_name),
    ("a\t2\t1", :start_after_end),
    ("a\t0\t101", :past_the_end),
    ("a\t0\t99999999999999999999", :past_the_end),
    ("a\t5\t5", :no_letters),
    ("nil\t0\t0", :no_letters),
  )

  expect parse(line) fails Invalid { line_number: 1, flaw }
}

test "positions are plain digits" {
  number = each("", "+1", "-0", "1,0", "1.0", "1e1", " 1", "1 ")
  expect parse(each("a\t{number}\t50", "a\t0\t{number}")) fails Invalid { flaw: :bad_position, .. }
}

test "the strand is only read if it's asked for, and is then +, -, . or missing" {
  stranded = Options { uses_strand: true }
  expect parse("a\t0\t1\tx\t0\t-", stranded)[0].is_reversed
  expect not parse("a\t0\t1\tx\t0{each("", "\t+", "\t.")}", stranded)[0].is_reversed

  line = "a\t0\t1\tx\t0\t{each("", "--", "- ", "*")}"
  expect parse(line, stranded) fails Invalid { flaw: :bad_strand, .. }
  expect titles(line) == ["x a:1-1"]
}

fn pieces(line: Str, options: Options) -> List<(Int, Int)> {
  parse(line, options)[0].pieces.map(piece => (Int(piece.from), Int(piece.to)))
}

// `exons` is fields 10 to 12.
fn transcript(exons: Str, strand: Str = "+") -> Text { "a\t10\t30\tx\t0\t{strand}\t\t\t\t{exons}" }

test "exons may touch, and their lists may end in a comma" {
  line = transcript("3\t4,6,5{each("", ",")}\t0,4,15{each("", ",", "\textra")}")
  expect pieces(line, Options { splits: true }) == [(10, 14), (14, 20), (25, 30)]
}

test "a line of eleven fields is one piece" {
  expect pieces(transcript("2\t1,1"), Options { splits: true }) == [(10, 30)]
}

test "bad exons are refused, if they're asked for" {
  (exons, flaw) = each(
    ("x\t20\t0", Flaw.bad_exon_number),
    ("0\t\t", :bad_exon_number),
    ("1\t20,,\t0", :bad_exon_number),
    ("2\t5,5\t0, 15", :bad_exon_number),
    ("0\t20\t0", :wrong_exon_count),
    ("1\t20,1\t0", :wrong_exon_count),
    ("2\t5,5\t0", :wrong_exon_count),
    ("99999999999999999999\t20\t0", :wrong_exon_count),
    ("2\t20,0\t0,20", :empty_exon),
    ("2\t11,10\t0,10", :unordered_exons),
    ("4\t1,1,1,1\t0,9,5,19", :unordered_exons),
    ("2\t99999999999999999999,5\t0,15", :unordered_exons),
    ("1\t19\t1", :loose_exons),
    ("1\t19\t0", :loose_exons),
    ("1\t21\t0", :loose_exons),
    ("2\t5,9223372036854775807\t0,9223372036854775807", :loose_exons),
  )

  expect parse(transcript(exons), Options { splits: true }) fails Invalid { line_number: 1, flaw }
  expect pieces(transcript(exons), Options {}) == [(10, 30)]
}

test "flanks extend only the outer ends, and change sides only for a reversed record" {
  options = Options { splits: true, upstream: 1, downstream: 3 }
  line = transcript("2\t5,5\t0,15", strand: "-")
  expect pieces(line, options) == [(9, 15), (25, 33)]
  expect pieces(line, Options { ..options, uses_strand: true }) == [(7, 15), (25, 31)]
  expect pieces(transcript("1\t20\t0"), options) == [(9, 33)]
}

test "an empty feature needs a flank that has letters" {
  expect pieces("a\t0\t0", Options { downstream: 2 }) == [(0, 2)]
  expect parse("a\t0\t0", Options { upstream: 2 }) fails Invalid { flaw: :no_letters, .. }
  expect parse("a\t100\t100", Options { downstream: 2 }) fails Invalid { flaw: :no_letters, .. }
}
