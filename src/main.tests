// These tests run the real main on a simulated machine. They try its options, its refusals and the
// files that it saves. Those in command/ try what it says of a page, and share the helpers here.
import server/scenarios { CommandResult, read_file_bytes, run_command, write_file }
import ./copies { generations, machine_lines }
import ./machine { Model }

pub fn with_page(text: Str, scene: fn()) {
  scenarios.run(main, autostart: false, files: [("page.txt", text)], scene)
}

// Returns what a plain run of the page prints.
pub fn printed(page: Str) -> Text {
  var stdout = ""
  with_page(page, () => {
    ran = run_command("page.txt out")
    expect ran.exit_code == 0
    stdout = ran.stdout
  })

  stdout
}

pub fn saved(path: Str) -> List<u8> { read_file_bytes(path) else panic("{path} wasn't saved") }

pub const small_page = """
  page 3 2
  line a from 0.2 0.5 to 2.8 0.5 width 0.15
  line b from 0.2 0.8 to 2.8 0.8
  gray c at 0.5 1.2 size 2 0.6 tone 45

  """

test "saves the original" with scenarios {
  with_page("page 1 1\ngray all at 0 0 size 1 1 tone 20", () => {
    expect run_command("page.txt out --ppm")
      == CommandResult { stdout: "Generation 0: the original\n\nSummary\n  all  survived\n" }
    expect read_file_bytes("out/generation-00.svg") is not none
    expect read_file_bytes("out/overview.svg") is not none
    expect read_file_bytes("out/generation-00.ppm")
      == concat(["P6\n20 20\n255\n", List.filled(1200, u8(204))])
  })
}

test "prints what each machine did" with scenarios {
  page = """
    page 6 4
    line hair from 1 1 to 5 1 width 0.05
    box tick at 1 2 size 1 1 width 0.3
    fax standard skew 0
    copier dark skew 0 spread 0.3
    """
  with_page(page, () => {
    expect run_command("page.txt out").stdout == """
      Generation 0: the original
      Generation 1: fax standard
        hair disappeared
      Generation 2: copier dark
        tick clogged shut

      Summary
        hair  disappeared in 1
        tick  clogged in 2

      """
  })
}

test "each file holds its own generation's sheet when the run ends" (models: [Model; 2], seed: u8)
    with scenarios {
  page = small_page + machine_lines(models)
  made = generations(page, seed)
  with_page(page, () => {
    expect run_command("page.txt out --ppm --seed {seed}").exit_code == 0
    for number, copied in made {
      expect saved("out/generation-0{number}.svg") == svg(copied.sheet).bytes
      expect saved("out/generation-0{number}.ppm") == ppm(copied.sheet)
    }
  })
}

test "another seed makes another copy" with scenarios {
  with_page(small_page + "copier worn", () => {
    expect run_command("page.txt one").exit_code == 0
    expect run_command("page.txt two --seed 2").exit_code == 0
    expect saved("one/generation-01.svg") != saved("two/generation-01.svg")
  })
}

test "adding a machine never changes the earlier generations" (models: [Model; 3], seed: u8)
    with scenarios {
  lines = models.map(model => "{model.device} {model}\n")
  with_page(small_page + lines[0] + lines[1], () => {
    write_file("longer.txt", small_page + lines.join(""))
    short = run_command("page.txt short --ppm --seed {seed}")
    long = run_command("longer.txt long --ppm --seed {seed}")
    expect short.exit_code == 0 and long.exit_code == 0
    expect short.stdout.cut_text("\nSummary").0 == long.stdout.cut_text("Generation 3").0
    for name in ["00.svg", "01.svg", "02.svg", "00.ppm", "01.ppm", "02.ppm"] {
      expect saved("short/generation-{name}") == saved("long/generation-{name}")
    }

    expect read_file_bytes("short/generation-03.svg") is none
    expect read_file_bytes("long/generation-03.svg") is not none
  })
}

test "asking for mends changes nothing else that's printed or saved" (models: [Model; 2], seed: u8)
    with scenarios {
  set_time_limit(120s)
  with_page(small_page + machine_lines(models), () => {
    plain = run_command("page.txt plain --ppm --seed {seed}")
    asked = run_command("page.txt asked --ppm --seed {seed} --mend 2{each("", " --even")}")
    expect plain.exit_code == 0 and asked.exit_code == 0
    expect asked.stdout.starts_with(plain.stdout + "\nMends\n")
    expect saved("plain/overview.svg") == saved("asked/overview.svg")
    for name in ["00.svg", "01.svg", "02.svg", "00.ppm", "01.ppm", "02.ppm"] {
      expect saved("plain/generation-{name}") == saved("asked/generation-{name}")
    }

    expect read_file_bytes("plain/mended.txt") is none
  })
}

table Extreme | setting: Str {
  skewed      | "skew 45"
  blurred     | "blur 1"
  sharp       | "blur 0"
  coarse      | "dpi 25x2400"
  darkest     | "threshold 1 grain 100"
  lightest    | "threshold 99 softness 100"
  swollen     | "spread 0.5"
  starved     | "spread -0.5"
}

test "marks on the edges get through the most extreme machines" (steps: [(Model, Extreme); 3])
    with scenarios {
  page = """
    page 1.5 1
    gray ground at 0 0 size 1.5 0.5 tone 5
    gray sliver at 1.42 0.92 size 0.05 0.05 tone 5
    line edge from 0 1 to 1.5 1 width 0.05
    line stub from 1.45 0 to 1.5 0 width 0.6
    box thin at 0.5 0.3 size 0.11 0.11 width 0.05
    dot corner at 0 0 size 0.1

    """
  machines = steps.map(((model, extreme)) => "{model.device} {model} {extreme.setting}\n")
  with_page(page + machines.join(""), () => {
    ran = run_command("page.txt out")
    expect ran.exit_code == 0
    expect ran.stdout.contains("  sliver  not visible in the original\n")
  })
}

test "a mistake is refused with its line number, and nothing is saved" with scenarios {
  with_page("page 1 1\ndot a at 1 1 size 1\ndot a at 0 0 size 1", () => {
    expect run_command("page.txt out") == CommandResult {
      exit_code: 1,
      stderr: "copy-of-a-copy: line 3: another mark is named \"a\"\n",
    }

    expect read_file_bytes("out/generation-00.svg") is none
  })
}

test "a mistake after a machine is refused too" with scenarios {
  page = """
    # A card
    page 40 20

    line rule from 2 4 to 38 4
    fax fine
    box tick at 38 10 size 3 3
    """
  with_page(page, () => {
    expect run_command("page.txt out") == CommandResult {
      exit_code: 1,
      stderr: "copy-of-a-copy: line 6: the mark runs off the page\n",
    }

    expect read_file_bytes("out/generation-00.svg") is none
  })
}

test "a file that can't be read or written has its own exit code" with scenarios {
  with_page("page 1 1", () => {
    expect run_command("missing out") == CommandResult {
      exit_code: 2,
      stderr: "copy-of-a-copy: \"missing\": no such file or folder\n",
    }

    expect run_command("page.txt page.txt").exit_code == 3
  })
}

test "the description can't be the output folder" with scenarios {
  with_page("page 20 10\ndot stop at 5 5 size 1\nfax fine\n", () => {
    ran = run_command("page.txt page.txt")
    expect ran.exit_code == 3 and ran.stdout == "" and ran.stderr.contains("folder")
  })
}

test "--mend takes a count from 1 to 100" with scenarios {
  with_page(small_page, () => {
    ran = run_command("page.txt out --mend {each("0", "101", "-1", "2.5", "many", "")}")
    expect ran.exit_code == 2 and ran.stdout == "" and ran.stderr.contains("mend")
    expect read_file_bytes("out/generation-00.svg") is none
  })
}

test "--even is a wrong option without --mend" with scenarios {
  with_page(small_page, () => {
    ran = run_command("page.txt out --even")
    expect ran.exit_code == 2 and ran.stdout == "" and ran.stderr.contains("--even needs --mend")
    expect read_file_bytes("out/generation-00.svg") is none
  })
}
