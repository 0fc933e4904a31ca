// The command: reads a description, and saves a picture of the page.
import cli
import io
import system
import ./description
import ./ppm { ppm }

// Passes the page that FILE describes through its faxes and copiers, saves a picture of every
// generation in FOLDER, and lists the marks that broke, merged or disappeared.
data Options { file: cli.File, folder: cli.File }

Options is cli.Cli { file as "FILE", folder as "FOLDER" }

fn run(plan: description.Description, options: Options) {
  folder = options.folder.path()
  io.make_folders(folder)
  io.save("{folder}/generation-00.ppm", ppm(plan.page.print()), durable: false)
}

fn main() -> u8 {
  options = cli.read<Options>("copy-of-a-copy") catch e { return cli.report(e) }
  text = io.read_text(options.file.path()) catch e { return io.report(2, "copy-of-a-copy: {e}") }
  plan = description.parse(text) catch e {
    return io.report(1, "copy-of-a-copy: line {e.line_number}: {system.unquoted_line(e.message)}")
  }

  run(plan, options) catch e { return io.report(3, "copy-of-a-copy: {e}") }
  0
}
