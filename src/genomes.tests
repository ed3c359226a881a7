// Made-up references for the tests, and the plain way to work out an answer from one.
import random

pub data Genome { sequences: List<(Text, Text)>, width: Int = 60, line_break: Text = "\n" }

pub fn letters(seed: Int, length: Int) -> Text {
  var rng = random.new(seed), text = ""
  for _ in 0..length { text.push("ACGTNacgt".bytes[rng.below(9)]) }
  text
}

// With 4 KiB blocks, chr1 is in blocks 0 to 4, and chr2 is in blocks 4 to 7.
pub fn sample(seed: Int = 1) -> Genome {
  Genome { sequences: [("chr1", letters(seed, 18_000)), ("chr2", letters(-seed, 12_000))] }
}

// The offsets of two letters of the sample's chr1, in blocks 0 and 2.
pub const early_letter_at = 100
pub const middle_letter_at = 9000

// The letters in a line, for the tests that generate a layout.
pub type Width = Int where 1 <= it <= 5000

fn lines(text: Str, width: Int, line_break: Str) -> Text {
  var out = ""
  for at in 0..text.size by width { out += text[at..min(at + width, text.size)] + line_break }
  out
}

// Returns the FASTA file and its index.
pub fn Genome.files(self) -> (Text, Text) {
  var fasta = "", index = ""
  for (name, text) in @sequences {
    fasta += ">{name} made up{@line_break}"
    index += "{name}\t{text.size}\t{fasta.size}\t{@width}\t{@width + @line_break.size}\n"
    fasta += lines(text, @width, @line_break)
  }

  (fasta, index)
}

// What `get NAME:FIRST-LAST` should print.
pub fn Genome.record(self, name: Str, first: Int, last: Int, width: Int = 60) -> Text {
  (_, text) = @sequences.first_where(sequence => sequence.0 == name) else panic("no such sequence")
  ">{name}:{first}-{last}\n{lines(text[first - 1..last], width, "\n")}"
}

// Each exon is its START and END in the sequence.
pub data Transcript { sequence: Text, exons: List<(Int, Int)>, is_minus: Bool }

// Its exons are in blocks 1 and 3 of the sample.
pub fn sample_transcript() -> Transcript {
  Transcript { sequence: "chr1", exons: [(5000, 5100), (13_010, 13_020)], is_minus: true }
}

fn Transcript.start(self) -> Int { @exons[0].0 }

fn Transcript.end(self) -> Int { @exons[@exons.size - 1].1 }

pub fn Transcript.bed_line(self) -> Text {
  sizes = @exons.map(((from, to)) => "{to - from}").join(",")
  starts = @exons.map(((from, _)) => "{from - @start()}").join(",")
  strand = if @is_minus { "-" } else { "+" }
  "{@sequence}\t{@start()}\t{@end()}\t.\t0\t{strand}\t0\t0\t0\t{@exons.size}\t{sizes}\t{starts}"
}

// What `get --strand --split` should print for it, worked out one letter at a time.
pub fn Genome.spliced(
  self,
  transcript: Transcript,
  upstream: Int = 0,
  downstream: Int = 0,
  width: Int = 60,
) -> Text {
  (name, text) = @sequences.first_where(sequence => sequence.0 == transcript.sequence)
    else panic("no such sequence")
  var kept = List<Int>()
  for at in 0..text.size {
    is_upstream = (at < transcript.start()) != transcript.is_minus
    distance = max(transcript.start() - at, at + 1 - transcript.end())
    is_in_flank = 1 <= distance <= if is_upstream { upstream } else { downstream }
    if is_in_flank or transcript.exons.any(((from, to)) => from <= at < to) { kept.push(at) }
  }

  var title = "{name}:{kept[0] + 1}-{kept[kept.size - 1] + 1}", printed = kept.map(at => text[at])
  if transcript.is_minus {
    title += "(-)"
    printed = printed.reversed()
      .map(letter => "TGCANtgca"["ACGTNacgt".find(letter) else panic("not a made-up letter")])
  }

  ">{title}\n{lines(printed.utf8_lossy(), width, "\n")}"
}
