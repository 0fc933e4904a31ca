// The command: reads a description, saves a picture of every generation and prints the findings.
import cli
import io
import system
import ./description
import ./generation { Generation, made_by }
import ./machine { Machine }
import ./overview { overview }
import ./page { Mark }
import ./ppm { ppm }
import ./report { Entry, summary }
import ./svg { svg }

// Passes the page that FILE describes through its faxes and copiers, saves a picture of every
// generation in FOLDER, and lists the marks that broke, merged or disappeared.
data Options {
  file: cli.File,
  folder: cli.File,
  ppm: Bool,      // also save each generation as a PPM picture
  seed: u64 = 1,  // try another pattern of grain, and other positions of the sensors
}

Options is cli.Cli { file as "FILE", folder as "FOLDER" }

// Saves a generation's pictures, prints its findings, and returns what the summary needs.
fn publish(copied: Generation, machine: Machine?, marks: [Mark], options: Options) -> Entry {
  entry = Entry.of(copied, machine)
  save(options, "{entry.file_stem()}.svg", svg(copied.sheet))
  if options.ppm { save(options, "{entry.file_stem()}.ppm", ppm(copied.sheet)) }
  io.write_stdout(entry.section(marks))
  entry
}

fn save(options: Options, name: Str, picture: [u8]) {
  io.save("{options.folder.path()}/{name}", picture, durable: false)
}

// Only the latest generation is kept, since a page takes hundreds of megabytes.
fn run(plan: description.Description, options: Options) {
  // Generation n is made from the page, the seed and the first n machines, so later ones can't
  // change it.
  claim before publish(copied, _, _, _) {
    0 <= copied.number <= plan.machines.size
      and identical(some(copied), made_by(plan.page, plan.machines[..copied.number], options.seed))
  }

  marks = plan.page.marks
  io.make_folders(options.folder.path())

  var latest = Generation.original(plan.page)
  is_hidden = latest.survey.conditions.map(condition => not condition.is_visible)
  var entries: List<Entry> = [publish(latest, none, marks, options)]
  for machine in plan.machines {
    latest = latest.through(machine, options.seed)
    entries.push(publish(latest, machine, marks, options))
  }

  save(options, "overview.svg", overview(plan.page, entries))
  io.write_stdout(summary(marks, is_hidden, entries))
}

fn main() -> u8 {
  options = cli.read<Options>("copy-of-a-copy") catch e { return cli.report(e) }
  text = io.read_text(options.file.path()) catch e { return io.report(2, "copy-of-a-copy: {e}") }
  plan = description.parse(text) catch e {
    return io.report(1, "copy-of-a-copy: line {e.line_number}: {system.unquoted_line(e.message)}")
  }

  run(plan, options) catch e { return io.report(3, "copy-of-a-copy: {e}") }
  0
}
