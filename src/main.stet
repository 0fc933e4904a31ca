// The command: reads a description, and saves a picture of every generation.
import cli
import io
import system
import ./description
import ./generation { Generation }
import ./ppm { ppm }
import ./svg { svg }

// Passes the page that FILE describes through its faxes and copiers, saves a picture of every
// generation in FOLDER, and lists the marks that broke, merged or disappeared.
data Options {
  file: cli.File,
  folder: cli.File,
  ppm: Bool,      // also save each generation as a PPM picture
  seed: u64 = 1,  // try another pattern of grain, and other positions of the sensors
}

Options is cli.Cli { file as "FILE", folder as "FOLDER" }

fn save(copied: Generation, options: Options) {
  folder = options.folder.path()
  name = "generation-{copied.number.zero_pad(2)}"
  io.save("{folder}/{name}.svg", svg(copied.sheet), durable: false)
  if options.ppm {
    io.save("{folder}/{name}.ppm", ppm(copied.sheet), durable: false)
  }
}

fn run(plan: description.Description, options: Options) {
  io.make_folders(options.folder.path())
  var latest = Generation.original(plan.page)
  save(latest, options)
  for machine in plan.machines {
    latest = latest.through(machine, options.seed)
    save(latest, options)
  }
}

fn main() -> u8 {
  options = cli.read<Options>("copy-of-a-copy") catch e { return cli.report(e) }
  text = io.read_text(options.file.path()) catch e { return io.report(2, "copy-of-a-copy: {e}") }
  plan = description.parse(text) catch e {
    return io.report(1, "copy-of-a-copy: line {e.line_number}: {system.unquoted_line(e.message)}")
  }

  run(plan, options) catch e { return io.report(3, "copy-of-a-copy: {e}") }
  0
}
