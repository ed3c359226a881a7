// Breaks letters into lines of one width, and proves that this can be done a part at a time.

// `column` is how many letters the unfinished line has.
pub fn wrap(letters: [u8], width: Size, edit column: Size) -> List<u8> {
  require width == 0 or column < width

  // Wrapping adds line breaks, and changes nothing else.
  claim result.filter(byte => byte != '\n') == letters.filter(byte => byte != '\n')

  // They come just where a line is full.
  claim result == wrapped(letters, width, old column)
  claim column == column_after(old column + letters.size, width)

  var lines = List<u8>(), done = 0
  while done < letters.size {
    invariant 0 <= done <= letters.size and column == column_after(old column + done, width)

    // The lines so far are the letters that are done, wrapped.
    invariant lines == wrapped(letters[..done], width, old column)

    end = if width == 0 { letters.size } else { min(done + width - column, letters.size) }
    proof wraps_in_parts(letters[..done], letters[done..end], width, old column)
    proof wraps_one_line(letters[done..end], width, column)
    prove letters[..end] == letters[..done] + letters[done..end]
    lines.extend(letters[done..end])
    column += end - done
    done = end
    if column == width {
      lines.push('\n')
      column = 0
    }
  }

  lines
}

// The letters, with a line break after each one that fills a line. The first line has `column`
// letters already.
pub spec fn wrapped(letters: [u8], width: Size, column: Int) -> [u8] {
  last = letters.last() else return []
  line_break: [u8] = if column_after(column + letters.size, width) == 0 { ['\n'] } else { [] }
  wrapped(letters[..letters.size - 1], width, column) + [last] + line_break
}

pub spec fn column_after(count: Int, width: Size) -> Int {
  if width == 0 { count } else { count % width }
}

// Whether wrapping `first` and then `second` is the same as wrapping `whole`.
pub spec fn wraps_on(first: [u8], second: [u8], whole: [u8], width: Size, column: Int) -> Bool {
  middle = column_after(column + first.size, width)
  wrapped(whole, width, column) == wrapped(first, width, column) + wrapped(second, width, middle)
    and column_after(column + whole.size, width) == column_after(middle + second.size, width)
}

pub proof fn wraps_in_parts(first: [u8], second: [u8], width: Size, column: Int) {
  require column >= 0
  decreases second.size
  claim wrapped(first + second, width, column)
    == wrapped(first, width, column)
      + wrapped(second, width, column_after(column + first.size, width))

  if not second.is_empty() {
    wraps_in_parts(first, second[..second.size - 1], width, column)
    columns_add_up(column + first.size, second.size, width)
  }
}

pub proof fn columns_add_up(count: Int, more: Int, width: Size) {
  require count >= 0, more >= 0
  claim column_after(column_after(count, width) + more, width) == column_after(count + more, width)
}

proof fn wraps_one_line(letters: [u8], width: Size, column: Int) {
  require column >= 0, width == 0 or (column < width and column + letters.size <= width)
  decreases letters.size
  claim wrapped(letters, width, column)
    == if width > 0 and column + letters.size == width { letters + ['\n'] } else { letters }

  if not letters.is_empty() { wraps_one_line(letters[..letters.size - 1], width, column) }
}
