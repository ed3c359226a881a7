// Made-up references for the tests, and the plain way to work out an answer from one.
import random

pub data Genome { sequences: List<(Text, Text)>, width: Int = 60, line_break: Text = "\n" }

pub fn letters(seed: Int, length: Int) -> Text {
  var rng = random.new(seed), text = ""
  for _ in 0..length { text.push("ACGTNacgt".bytes[rng.below(9)]) }
  text
}

// With 4 KiB blocks, chr1 is in blocks 0 to 4, and chr2 is in blocks 4 to 7.
pub fn sample(seed: Int = 1) -> Genome {
  Genome { sequences: [("chr1", letters(seed, 18_000)), ("chr2", letters(-seed, 12_000))] }
}

fn lines(text: Str, width: Int, line_break: Str) -> Text {
  var out = ""
  for at in 0..text.size by width { out += text[at..min(at + width, text.size)] + line_break }
  out
}

// Returns the FASTA file and its index.
pub fn Genome.files(self) -> (Text, Text) {
  var fasta = "", index = ""
  for (name, text) in @sequences {
    fasta += ">{name} made up{@line_break}"
    index += "{name}\t{text.size}\t{fasta.size}\t{@width}\t{@width + @line_break.size}\n"
    fasta += lines(text, @width, @line_break)
  }

  (fasta, index)
}

// What `get NAME:FIRST-LAST` should print.
pub fn Genome.record(self, name: Str, first: Int, last: Int, width: Int = 60) -> Text {
  (_, text) = @sequences.first_where(sequence => sequence.0 == name) else panic("no such sequence")
  ">{name}:{first}-{last}\n{lines(text[first - 1..last], width, "\n")}"
}
