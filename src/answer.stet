// Turns regions into FASTA records. The file's bytes come from a function that the caller passes.
import ./fasta { Sequence, Span }
import ./regions { Region }

// A region is read this much at a time, so that a whole chromosome needs little memory.
const piece_bytes = 1 << 20

// The file doesn't have this sequence where the index says.
pub data StaleIndex { name: Text }

// Passes each region to `add` as a FASTA record, with `width` letters in a line, or all of them if
// that's 0.
pub fn write<E>(
  wanted: [Region],
  width: Size,
  read_bytes: fn(Span) -> List<u8> fails E,
  add: fn([u8]) fails E,
) fails E | StaleIndex {
  for region in wanted {
    add(">{region.title}\n")
    var column: Size = 0
    each_piece(region.sequence, region.span(), read_bytes, letters => {
      add(wrap(letters, width, edit column))
    })

    if column > 0 { add("\n") }
  }
}

fn each_piece<E>(
  sequence: Sequence,
  span: Span,
  read_bytes: fn(Span) -> List<u8> fails E,
  handle: fn([u8]) fails E,
) fails E | StaleIndex {
  for from in span.from..span.to by piece_bytes {
    bytes = read_bytes(Span { from, to: min(from + piece_bytes, span.to) })
    handle(sequence.letters(from, bytes) else fail StaleIndex { name: sequence.name })
  }
}

// Breaks letters into lines. `column` is how many letters the unfinished line has.
fn wrap(letters: [u8], width: Size, edit column: Size) -> List<u8> {
  require width == 0 or column < width

  var lines = List<u8>(), done = 0
  while done < letters.size {
    end = if width == 0 { letters.size } else { min(done + width - column, letters.size) }
    lines.extend(letters[done..end])
    column += end - done
    done = end
    if column == width {
      lines.push('\n')
      column = 0
    }
  }

  lines
}
