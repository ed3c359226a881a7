import ./genomes { Genome }

type LineLetters = Int where 2 <= it <= 5000
type Lines = Int where 2 <= it <= 40

fn record_of(sequence: Sequence, from: Size, to: Size) -> Record {
  Record { title: [], sequence, pieces: [Piece { from, to }] }
}

// Asks `newer` for single letters of its first sequence, by the index of `older`. Each one that the
// check lets through has to be the letter that `newer` has at that position.
fn expect_right_or_refused(older: Genome, newer: Genome) {
  sequence = index.parse(older.files().1).sequences["a"]
  file = newer.files().0.into_bytes()
  for position in 0..sequence.length by sequence.length / 100 + 1 {
    region = record_of(sequence, position, position + 1)
    check([region], file.size, span => copy file[span.from..span.to]) catch index.Stale(_) {
      expect newer != older
      continue
    }

    expect newer.sequences[0].1.get(position) == file[sequence.offset_of(position)]
  }
}

test "however a source is wrapped anew, its old index gives no wrong letter" (
  width: LineLetters,
  lines: Lines,
) {
  // The last line is half full, so that a small change of width keeps the number of lines.
  older = Genome { sequences: [("a", genomes.letters(1, width * lines - width / 2))], width }
  expect_right_or_refused(older, Genome { ..older, width: width + each(-1, 0, 1, 48) })
}

test "an old index gives no letter from a record whose lines are out of step with it" (cut: u16) {
  width = each(60, 1024, 1025, 3000)
  a = genomes.letters(1, 12_000)
  older = Genome { sequences: [("a", a)], width }

  // The second record is trimmed until it ends where the old sequence did.
  first = a[..1 + Int(cut) % 8000]
  for trimmed in 11..=12 {
    newer = Genome { sequences: [("a", first), ("b", a[first.size + trimmed..])], width }
    known = index.parse(newer.files().1).sequences

    // Lines that are in step can only be told apart by reading all that's before them (README.md).
    if (known["b"].offset - known["a"].offset) % (width + 1) == 0 { continue }
    expect_right_or_refused(older, newer)
  }
}

test "a short region needs few bytes, however long its lines are" {
  width = each(60, 1024, 1025, 1_000_000, 200_000_000)
  sequence = index.parse("a\t200000000\t3\t{width}\t{width + 1}").sequences["a"]
  region = record_of(sequence, 1_500_000, 1_500_010)
  expect needed_spans([region], 1 << 30).sum(span => span.size()) < 4096
}

test "a record needs few bytes of the gaps between its pieces" {
  width = each(60, 1024, 1025, 1_000_000, 200_000_000)
  sequence = index.parse("a\t200000000\t3\t{width}\t{width + 1}").sequences["a"]
  pieces = [1_500_000, 90_000_000].map(from => Piece { from, to: from + 10 })
  record = Record { title: [], sequence, pieces }
  expect needed_spans([record], 1 << 30).sum(span => span.size()) < 4096
}
