// These tests run the real main on a simulated machine.
import server/scenarios { CommandResult, run_command, write_file }

const old_log = "# Log\n\n## Unreleased\n\n- Fix A (#9)\n\n## 1.2.0 - 2024-03-15\n\n- Add Z (#1)\n"
const new_section = "## 1.3.0 - 2027-01-06\n\n### Added\n\n- B; Fix A (#9)\n"

const full_report = """
  included CHANGELOG.md:5: Fix A (#9)
  included changelog.d/9.added.md: B (#9)
  canceled changelog.d/10.md: C (#10) [reverted by changelog.d/undo.md]
  canceled changelog.d/undo.md: Revert #10 [what it reverts wasn't released]
  version 1.3.0 (minor)

  """

fn with_project(scene: fn()) {
  scenarios.run(
    main,
    autostart: false,
    files: [
      ("CHANGELOG.md", old_log),
      ("changelog.d/README.md", "Put notes here."),
      ("changelog.d/9.added.md", "B"),
      ("changelog.d/10.md", "removed: C (#10)"),
      ("changelog.d/undo.md", "revert: #10"),
    ],
    scene,
  )
}

fn refusal(exit_code: Int, message: Str) -> CommandResult {
  CommandResult { exit_code, stderr: "cut-release: {message}\n" }
}

test "every change is reported, and then the section is shown" with scenarios {
  with_project(() => {
    expect run_command("--date 2027-01-06")
      == CommandResult { stdout: "{full_report}\n{new_section}" }
  })
}

test "a note that can't be read stops the release" with scenarios {
  with_project(() => {
    write_file("changelog.d/sub/a.md", "fixed: A")
    expect run_command("") == refusal(1, "changelog.d/sub: a note has to be a plain file")
    write_file("changelog.d/a.md", [0xff])
    expect run_command("") == refusal(1, "changelog.d/a.md: the note isn't UTF-8 text")
  })
}

test "a file or a folder that was named has to be there" with scenarios {
  with_project(() => {
    expect run_command("--changelog x") == refusal(2, "x: no such file or folder")
    expect run_command("--notes x") == refusal(2, "x: no such file or folder")
    expect run_command("--date 2027-02-30").exit_code == 2
  })
}

test "with nothing left to release, it reports what was canceled" with scenarios {
  log = "## Unreleased\n- Add \u{1b}A (#1)\n- Revert #1\n"
  scenarios.run(main, autostart: false, files: [("CHANGELOG.md", log)], () => {
    result = run_command("")
    expect result.stdout.lines().count(line => line.starts_with("canceled CHANGELOG.md:")) == 2
    expect not result.stdout.has(0x1b)
    expect result.exit_code == 3 and result.stderr == "cut-release: there's nothing to release\n"
  })
}
