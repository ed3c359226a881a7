// The command line. These tests run the real main on a simulated machine, as do those in
// scenarios/, which has a file for each other topic.
import server/scenarios { run_command, write_file }
import ./scenarios/machine {
  names_in, printed, refused, run_bed, run_get, with_readme_reference, with_small_reference,
}

// Only this file can name main, so every scenario starts its machine here.
pub fn with_machine(scene: fn()) { scenarios.run(main, autostart: false, scene) }

// Returns the spellings of each option that takes a value. They come from the command's help, so
// that an option which is added later is tried too.
fn options_with_values(command: Str) -> List<List<Text>> {
  run_command("{command} --help").stdout.lines().filter_map(line => {
    words = line.trim().cut_text("  ").0.words().map(word => "{word.trim_suffix(",")}")
    names = words.filter(word => word.starts_with("-"))
    if 0 < names.size < words.size and line.trim().starts_with("-") { some(names) } else { none }
  })
}

test "a second file of features or regions, or a second output, is refused" with scenarios {
  with_readme_reference(() => {
    write_file("a.bed", "chr1\t0\t4\tA\n")
    write_file("b.bed", "chr1\t8\t12\tB\n")
    write_file("a.txt", "chr1:1-2\n")
    write_file("b.txt", "chr2\n")
    names = names_in(".")
    outcome = run_command(
      each(
        "get ref.fa -c cache --bed a.bed --bed b.bed",
        "get ref.fa -c cache -r a.txt --regions b.txt",
        "index ref.fa -o a.fai --output b.fai",
      )
    )

    expect outcome.exit_code == 2 and outcome.stdout == "" and names_in(".") == names
  })
}

test "any option with a value is refused by name if it's repeated, however it's spelled"
    with scenarios {
  with_readme_reference(() => {
    (command, count) = each(("get ref.fa chr2", 10), ("report ref.fa", 2), ("index ref.fa", 1))
    (options, names) = (options_with_values(command), names_in("."))
    expect options.size >= count
    for spellings in options {
      long = spellings[spellings.size - 1]
      value = match long {
        "--wait" => "1s"
        else => "4096"
      }

      cache = if command == "index ref.fa" or long == "--cache" { "" } else { "-c cache" }
      uses = spellings.map(name => "{name} {value}") + ["{long}={value}"]
      for first in uses {
        for second in uses {
          outcome = run_command("{command} {first} {cache} {second}")
          expect outcome.exit_code == 2 and outcome.stdout == ""
          expect spellings.any(name => outcome.stderr.contains("{name} was given twice"))
        }
      }
    }

    expect names_in(".") == names
  })
}

test "the options for BED lines need --bed" with scenarios {
  with_small_reference(() => {
    outcome = run_get("{each("--strand", "--split", "--upstream 0", "--downstream 1")} chr1:1-4")
    expect outcome.exit_code == 2 and outcome.stdout == ""
  })
}

test "a flank is any whole number that isn't negative" with scenarios {
  with_small_reference(() => {
    option = each("--upstream", "--downstream")
    expect run_bed("{option} {each("-1", "1.5", "1k")}", ["chr1\t2\t4"]).exit_code == 2
    expect run_bed("{option} 99999999999999999999", ["chr1:5\t0\t5"])
      == printed(">chr1:5:1-5\nGGATC\n")
  })
}

test "a get opens its regions, then its BED file, its source and its index" with scenarios {
  with_machine(() => {
    for name in ["list", "a.bed", "./ref.fa", "ref.fa.fai"] {
      expect run_get("--bed a.bed -r list") == refused(3, "\"{name}\": no such file or folder")
      write_file(name, "")
    }
  })
}
