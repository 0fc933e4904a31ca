// The command: reads a description, saves a picture of every generation and prints the findings.
import cli
import io
import system
import ./advice { listing }
import ./description
import ./generation { Generation, made_by }
import ./machine { Machine }
import ./mend { mend }
import ./overview { overview }
import ./page { Mark }
import ./ppm { ppm }
import ./report { Entry, summary }
import ./svg { svg }
import ./tries { TryCount, seeds_from }

// Passes the page that FILE describes through its faxes and copiers, saves a picture of every
// generation in FOLDER, and lists the marks that broke, merged or disappeared.
data Options {
  file: cli.File,
  folder: cli.File,
  ppm: Bool,        // also save each generation as a PPM picture
  seed: u64 = 1,    // try another pattern of grain, and other positions of the sensors
  mend: TryCount?,  // try N seeds, and save the page with its weak marks mended as mended.txt
  even: Bool,       // with --mend, give marks that were drawn alike the same weight
} where not even or mend is not none, "--even needs --mend"

Options is cli.Cli { file as "FILE", folder as "FOLDER", mend as "--mend N" }

// Nothing is saved until the whole description has been read without a mistake.
claim before run(plan, _) {
  last description.parse returned parsed and identical(parsed, plan)
}

// Mends are only sought once the page's own pictures and summary are out.
claim before advise(text, _, _) {
  run returned _ and last io.read_text returned read_text and read_text == text
}

claim never uses files except [files.read, run, advise]

// Saves a generation's pictures, prints its findings, and returns what the summary needs.
fn publish(copied: Generation, machine: Machine?, marks: [Mark], options: Options) -> Entry {
  // It saves this generation's sheet under this generation's number, and nothing else.
  claim before save(_, name, picture) {
    (name == "generation-{copied.number.zero_pad(2)}.svg" and picture == svg(copied.sheet).bytes)
      or (options.ppm
        and name == "generation-{copied.number.zero_pad(2)}.ppm"
        and picture == ppm(copied.sheet))
  }

  claim if succeeds {
    any save(_, name, _) returned _ { name == "generation-{copied.number.zero_pad(2)}.svg" }
  }

  claim if succeeds and options.ppm {
    any save(_, name, _) returned _ { name == "generation-{copied.number.zero_pad(2)}.ppm" }
  }

  claim if succeeds {
    result.number == copied.number and identical(result.findings, copied.findings)
  }

  claim if succeeds { io.printed() == result.section(marks).bytes }

  entry = Entry.of(copied, machine)
  save(options, "{entry.file_stem()}.svg", svg(copied.sheet))
  if options.ppm { save(options, "{entry.file_stem()}.ppm", ppm(copied.sheet)) }
  io.write_stdout(entry.section(marks))
  entry
}

fn save(options: Options, name: Str, picture: [u8]) {
  claim before io.save(_, contents, _) { contents == picture }
  claim if succeeds { io.save returned _ }

  io.save("{options.folder.path()}/{name}", picture, durable: false)
}

spec fn are_entries_of(plan: description.Description, seed: u64, entries: [Entry]) -> Bool {
  every number, entry in entries {
    entry.number == number
      and number <= plan.machines.size
      and made_by(plan.page, plan.machines[..number], seed) is some(made)
      and identical(entry.findings, made.findings)
  }
}

// Only the latest generation is kept, since a page takes hundreds of megabytes.
fn run(plan: description.Description, options: Options) {
  // Generation n is made from the page, the seed and the first n machines, so later ones can't
  // change it.
  claim before publish(copied, _, _, _) {
    0 <= copied.number <= plan.machines.size
      and identical(some(copied), made_by(plan.page, plan.machines[..copied.number], options.seed))
  }

  claim never uses files except [io.make_folders, save]

  // Every generation is published once, in order, with its own machine.
  claim before publish(copied, machine, named, _) {
    copied.number == publish.calls.size
      and identical(machine, plan.machines.get(copied.number - 1))
      and identical(named, plan.page.marks)
  }

  claim if succeeds { publish.calls.size == plan.machines.size + 1 }

  // The summary is made from every generation's findings, and is printed after them.
  claim before summary(named, hidden, told) {
    identical(named, plan.page.marks)
      and told.size == plan.machines.size + 1
      and are_entries_of(plan, options.seed, told)
      and made_by(plan.page, [], options.seed) is some(original)
      and hidden == original.survey.conditions.map(condition => not condition.is_visible)
  }

  claim if succeeds {
    last summary returned text
      and last io.write_stdout(printed) returned _
      and printed == text.bytes
  }

  claim if succeeds { io.write_stdout.calls.size == plan.machines.size + 2 }

  marks = plan.page.marks
  io.make_folders(options.folder.path())

  var latest = Generation.original(plan.page)
  is_hidden = latest.survey.conditions.map(condition => not condition.is_visible)
  var entries: List<Entry> = [publish(latest, none, marks, options)]
  for done, machine in plan.machines {
    invariant latest.number == done and entries.size == done + 1
    invariant publish.calls.size == done + 1 and io.write_stdout.calls.size == done + 1
    invariant identical(some(latest), made_by(plan.page, plan.machines[..done], options.seed))
    invariant are_entries_of(plan, options.seed, entries)

    latest = latest.through(machine, options.seed)
    entries.push(publish(latest, machine, marks, options))
  }

  save(options, "overview.svg", overview(plan.page, entries))
  io.write_stdout(summary(marks, is_hidden, entries))
}

// Saves the mended page, and prints what was done for each mark that was weak or has changed.
fn advise(text: Str, count: TryCount, options: Options) {
  claim before mend(described, seeds, is_even) {
    described == text and seeds == seeds_from(options.seed, count) and is_even == options.even
  }

  // It saves the mended description and nothing else, and prints the advice that came with it.
  claim before save(_, name, contents) {
    name == "mended.txt" and last mend returned found and contents == found.text.bytes
  }

  claim never uses files except [save]
  claim if succeeds { save returned _ }
  claim if succeeds {
    last mend returned found and io.printed() == listing(found.advice, count).bytes
  }

  mended = mend(text, seeds_from(options.seed, count), options.even)
  save(options, "mended.txt", mended.text)
  io.write_stdout(listing(mended.advice, count))
}

fn main() -> u8 {
  // Once the description has been read, an exit code of 0 means that the whole run succeeded.
  claim result != 0 or io.read_text never called or run returned _
  claim result != 0 or advise never called or advise returned _

  options = cli.read<Options>("copy-of-a-copy") catch e { return cli.report(e) }
  text = io.read_text(options.file.path()) catch e { return io.report(2, "copy-of-a-copy: {e}") }
  plan = description.parse(text) catch e {
    return io.report(1, "copy-of-a-copy: line {e.line_number}: {system.unquoted_line(e.message)}")
  }

  run(plan, options) catch e { return io.report(3, "copy-of-a-copy: {e}") }
  if options.mend is some(count) {
    advise(text, count, options) catch e { return io.report(3, "copy-of-a-copy: {e}") }
  }

  0
}
