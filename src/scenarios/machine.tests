// What the scenarios share: a simulated machine with a reference on it, and ways to run jobs there.
import io
import sim
import server/scenarios {
  CommandResult, HostProcess, becomes_true, main_host, run_command, set_disk_fault, start_command,
  write_file,
}
import ../genomes { Genome }
import ../main

// References

pub fn install(genome: Genome) {
  (fasta, fai) = genome.files()
  install_files(fasta, fai)
}

fn install_files(fasta: Str, fai: Str?) {
  write_file("ref.fa", fasta)
  if fai is some(text) { write_file("ref.fa.fai", text) }
}

// Runs `scene` on a machine that has this source as ref.fa, and its index if there is one.
pub fn with_reference(fasta: Str, fai: Str?, scene: fn()) {
  main.with_machine(() => {
    install_files(fasta, fai)
    scene()
  })
}

pub fn with_genome(genome: Genome, scene: fn()) {
  (fasta, fai) = genome.files()
  with_reference(fasta, fai, scene)
}

pub fn with_readme_reference(scene: fn()) {
  fasta = ">chr1 demo\nACGTACGT\nTTGGCCAA\nNN\n>chr2\nacgt\n"
  with_reference(fasta, "chr1\t18\t11\t8\t9\nchr2\t4\t38\t4\t5\n", scene)
}

// This one has every IUPAC code, and a name with a colon in it.
pub fn with_small_reference(scene: fn()) {
  fasta = ">chr1 demo\nAACCGTAG\nTTGACCAT\nNNacgtta\nGC\n"
    + ">amb\nRYKMBVDHSWNUrykmbvdhswnu*-\n>chr1:5\nGGATC\n"
  with_reference(fasta, "chr1\t26\t11\t8\t9\namb\t26\t46\t26\t27\nchr1:5\t5\t81\t5\t6\n", scene)
}

// Jobs, and how they end

pub fn get_command(arguments: Str) -> Text {
  "get ref.fa --cache cache --block-size 4K {arguments}"
}

pub fn run_get(arguments: Str) -> CommandResult { run_command(get_command(arguments)) }

pub fn run_bed(arguments: Str, lines: [Str]) -> CommandResult {
  run_command(get_command("--bed - {arguments}"), input: lines.join("\n") + "\n")
}

pub fn run_transcript(arguments: Str = "") -> CommandResult {
  run_bed("--strand --split {arguments}", [genomes.sample_transcript().bed_line()])
}

pub fn run_report() -> CommandResult { run_command("report ref.fa --cache cache") }

// Returns what the report says after this label.
pub fn reported(label: Str) -> Text {
  line =
    run_report().stdout.lines().first_where(line => line.starts_with(label)) else panic("{label}")
  line[label.size..].trim()
}

pub fn printed(text: Str) -> CommandResult { CommandResult { stdout: text } }

pub fn refused(exit_code: Int, message: Str) -> CommandResult {
  CommandResult { exit_code, stderr: "fillref: {message}\n" }
}

pub fn unsaved(file: Str, reason: Str) -> CommandResult {
  refused(3, "the answer couldn't be saved as \"{file}\": {reason}")
}

// Interrupting a job

// A file operation that is held up for 30 s fails, so a pause has to be shorter than that.
const longest_pause = 20s

// Every job ends before it gets this far.
const last_operation = 150

// Runs the test once for each of the job's file operations, and pauses the job there for
// `meanwhile`. In the runs where the job ends first, the second result is none.
pub fn at_each_file_operation<T>(
  job: concurrent fn() -> CommandResult,
  meanwhile: concurrent fn() -> T,
) -> (CommandResult, T?) {
  operation = each(1..=last_operation)
  (outcome, other) = sim.pause_at_file_operation(operation, longest_pause, job, _ => meanwhile())
  if operation == last_operation { expect other is none }  // So no operation was left out.
  (outcome, other)
}

// Starts a job that has claimed chr2's four blocks, and is suspended before it has marked them.
pub fn start_stuck_job() -> HostProcess {
  set_disk_fault(:slow(1s))
  job = start_command(get_command("chr2"))
  expect becomes_true(1m, () => run_report().stdout.contains("being copied              4 blocks"))
  job.signal(:stop)
  set_disk_fault(:ok)
  job
}

// Other programs

// Runs `scene` as another program on the jobs' machine.
pub fn as_other_program<T>(scene: fn() -> T fails io.Error) -> T {
  main_host().run_function(() => scene() catch e { panic("{e}") })
}

// Changes a file in place, where `write_file` would replace it.
pub fn overwrite(path: Path, at: Int, bytes: [u8]) {
  as_other_program(() => io.open_to_write(path).write_at(at, bytes))
}

pub fn names_in(folder: Path) -> List<Text> { as_other_program(() => io.list_names(folder)) }
