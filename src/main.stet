// The command: reads a description, saves a picture of every generation and prints the findings.
import cli
import io
import system
import ./description
import ./generation { Generation }
import ./ppm { ppm }
import ./report { Entry, summary }
import ./svg { svg }

// Passes the page that FILE describes through its faxes and copiers, saves a picture of every
// generation in FOLDER, and lists the marks that broke, merged or disappeared.
data Options {
  file: cli.File,
  folder: cli.File,
  ppm: Bool,      // also save each generation as a PPM picture
  seed: u64 = 1,  // try another pattern of grain, and other positions of the sensors
}

Options is cli.Cli { file as "FILE", folder as "FOLDER" }

fn save(copied: Generation, options: Options) {
  folder = options.folder.path()
  name = "generation-{copied.number.zero_pad(2)}"
  io.save("{folder}/{name}.svg", svg(copied.sheet), durable: false)
  if options.ppm {
    io.save("{folder}/{name}.ppm", ppm(copied.sheet), durable: false)
  }
}

// Only the latest generation is kept, since a page takes hundreds of megabytes.
fn run(plan: description.Description, options: Options) {
  marks = plan.page.marks
  io.make_folders(options.folder.path())

  var latest = Generation.original(plan.page), entries: List<Entry> = [Entry.of(latest, none)]
  is_hidden = latest.survey.conditions.map(condition => not condition.is_visible)
  save(latest, options)
  io.write_stdout(entries[0].section(marks))

  for machine in plan.machines {
    latest = latest.through(machine, options.seed)
    entry = Entry.of(latest, machine)
    save(latest, options)
    io.write_stdout(entry.section(marks))
    entries.push(entry)
  }

  io.write_stdout(summary(marks, is_hidden, entries))
}

fn main() -> u8 {
  options = cli.read<Options>("copy-of-a-copy") catch e { return cli.report(e) }
  text = io.read_text(options.file.path()) catch e { return io.report(2, "copy-of-a-copy: {e}") }
  plan = description.parse(text) catch e {
    return io.report(1, "copy-of-a-copy: line {e.line_number}: {system.unquoted_line(e.message)}")
  }

  run(plan, options) catch e { return io.report(3, "copy-of-a-copy: {e}") }
  0
}
