const file = ">s\nACGT\nacgt\nNN\n"

fn wrapped() -> Sequence {
  Sequence { name: "s", length: 10, offset: 3, line_letters: 4, line_bytes: 5 }
}

fn cut_out(sequence: Sequence, contents: [u8], from: Size, to: Size) -> Text? {
  span = sequence.span_of(from, to)
  (try sequence.letters(span.from, contents[span.from..span.to])).into_text()
}

test "every stretch comes out without its line breaks" {
  from = each(0..=10)
  to = each(from..=10)
  expect cut_out(wrapped(), file, from, to) == "ACGTacgtNN"[from..to]

  windows = Sequence { ..wrapped(), offset: 4, line_bytes: 6 }
  expect cut_out(windows, file.replace("\n", "\r\n"), from, to) == "ACGTacgtNN"[from..to]
}

test "a stretch can be cut anywhere, even inside a line break" {
  windows = Sequence { ..wrapped(), offset: 0, line_bytes: 6 }
  bytes = "ACGT\r\nacgt\r\nNN".bytes
  cut = each(0..=bytes.size)
  expect windows.letters(0, bytes[..cut]) is some(first)
    and windows.letters(cut, bytes[cut..]) is some(second)
    and first + second == "ACGTacgtNN".bytes
}

test "bytes that aren't laid out as the sequence says are refused" {
  contents = each(">s\nACG\nTacg\ntNN\n", ">s\nACGTacgtNNNN\n", ">s\nACGT\n>two\nNN\n")
  expect cut_out(wrapped(), contents, 0, 10) is none
}

test "the zeros of a hole aren't letters" { expect wrapped().letters(3, [0, 0]) is none }

test "the letters before an offset are counted" {
  at = each(0..=30)
  expect wrapped().letters_before(at)
    == file.bytes.first_items(max(at, 3))[3..].count(byte => byte != '\n')
}
