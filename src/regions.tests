import ./index

fn bounds(title: Str) -> (Text, Int, Int) {
  known = index.parse(
    "chr1\t2000\t6\t60\t61\nHLA:01\t9\t3000\t9\t10\nchr1:7\t5\t4000\t5\t6\nnil\t0\t5000\t0\t0\n"
  )
  record = resolve(known, title)
  [piece] = record.pieces else panic("a region is one piece")
  (record.sequence.name, piece.from, piece.to)
}

test "positions count from 1, and include the last" {
  expect bounds("chr1") == ("chr1", 0, 2000)
  expect bounds("chr1:1-1") == ("chr1", 0, 1)
  expect bounds("chr1:1,001-2,000") == ("chr1", 1000, 2000)
  expect bounds(each("chr1:2000", "chr1:2000-")) == ("chr1", 1999, 2000)
  expect bounds("nil") == ("nil", 0, 0)
}

test "a name can have a colon in it" {
  expect bounds("HLA:01") == ("HLA:01", 0, 9)
  expect bounds("HLA:01:2-3") == ("HLA:01", 1, 3)
  expect bounds("chr1:7") fails Invalid { flaw: :ambiguous, .. }
  expect bounds("chr1:7:1-") == ("chr1:7", 0, 5)
  expect bounds("chr1:7-") == ("chr1", 6, 2000)
}

test "an unknown name is refused" {
  expect bounds(each("", "chr2", "chr2:1-2", "CHR1")) fails Invalid { flaw: :unknown_name, .. }
}

test "a range that makes no sense is refused" {
  range = each("", "0-5", "5-4", "-5", "a-b", "1-2-3", "+1", "1-99999999999999999999")
  expect bounds("chr1:{range}") fails Invalid { flaw: :bad_range, .. }
}

test "a range past the end is refused, and not cut short" {
  title = each("chr1:1-2001", "chr1:2001", "nil:1")
  expect bounds(title) fails Invalid { flaw: :past_the_end, .. }
}
