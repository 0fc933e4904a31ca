// These tests run the real main on a simulated machine.
import server/scenarios { CommandResult, read_file_bytes, run_command }

fn with_page(text: Str, scene: fn()) {
  scenarios.run(main, autostart: false, files: [("page.txt", text)], scene)
}

test "saves the original" with scenarios {
  with_page("page 1 1\ngray all at 0 0 size 1 1 tone 20", () => {
    expect run_command("page.txt out") == CommandResult {}
    expect read_file_bytes("out/generation-00.ppm")
      == concat(["P6\n20 20\n255\n", List.filled(1200, u8(204))])
  })
}

test "a mistake is refused with its line number, and nothing is saved" with scenarios {
  with_page("page 1 1\ndot a at 1 1 size 1\ndot a at 0 0 size 1", () => {
    expect run_command("page.txt out") == CommandResult {
      exit_code: 1,
      stderr: "copy-of-a-copy: line 3: another mark is named \"a\"\n",
    }

    expect read_file_bytes("out/generation-00.ppm") is none
  })
}

test "a file that can't be read or written has its own exit code" with scenarios {
  with_page("page 1 1", () => {
    expect run_command("missing out") == CommandResult {
      exit_code: 2,
      stderr: "copy-of-a-copy: \"missing\": no such file or folder\n",
    }

    expect run_command("page.txt page.txt").exit_code == 3
  })
}
