// What the command reads, saves and removes, and what it leaves when something fails.
import sim
import server/scenarios {
  CommandResult, check_concurrent, power_loss, read_file, run_command, start_command, write_file,
}
import ../main { has_journal, refusal, with_files }
import ./samples { first_candidate, shipped_log }

const old_log = "# Log\n\n## Unreleased\n\n- Fix A (#9)\n\n## 1.2.0 - 2024-03-15\n\n- Add Z (#1)\n"
const new_section = "## 1.3.0 - 2027-01-06\n\n### Added\n\n- B; Fix A (#9)\n"
const new_log = "# Log\n\n## Unreleased\n\n{new_section}\n## 1.2.0 - 2024-03-15\n\n- Add Z (#1)\n"
const release_command = "--date 2027-01-06"

const full_report = """
  included CHANGELOG.md:5: Fix A (#9)
  included changelog.d/9.added.md: B (#9)
  canceled changelog.d/10.md: C (#10) [reverted by changelog.d/undo.md]
  canceled changelog.d/undo.md: Revert #10 [what it reverts wasn't released]
  version 1.3.0 (minor)

  """

fn with_project(scene: fn()) {
  files = [
    ("CHANGELOG.md", old_log),
    ("changelog.d/README.md", "Put notes here."),
    ("changelog.d/9.added.md", "B"),
    ("changelog.d/10.md", "removed: C (#10)"),
    ("changelog.d/undo.md", "revert: #10"),
  ]
  with_files(files, scene)
}

fn notes_left() -> Int {
  ["9.added.md", "10.md", "undo.md"].count(name => read_file("changelog.d/{name}") is not none)
}

fn is_untouched() -> Bool {
  read_file("CHANGELOG.md") == old_log and notes_left() == 3 and not has_journal()
}

fn is_released() -> Bool {
  read_file("CHANGELOG.md") == new_log and notes_left() == 0 and not has_journal()
}

// Kills a release when it has saved the changelog, and hasn't yet removed any note.
fn interrupt_release() {
  for operation in 1..=80 {
    _ = sim.pause_at_file_operation(
      operation,
      1m,
      () => run_command(release_command),
      _ => scenarios.kill(),
    )
    if read_file("CHANGELOG.md") == new_log { break }
  }

  expect notes_left() == 3 and has_journal()
}

test "a release reports every change, saves the changelog and removes the notes" with scenarios {
  with_project(() => {
    expect run_command(release_command) == CommandResult { stdout: full_report }
    expect is_released() and read_file("changelog.d/README.md") is not none
    expect run_command(release_command) == refusal(3, "there's nothing to release")
    expect is_released()
  })
}

test "a dry run shows the section, and changes nothing" with scenarios {
  with_project(() => {
    expect run_command("{release_command} --dry-run")
      == CommandResult { stdout: "{full_report}\n{new_section}" }
    expect is_untouched()
  })
}

test "the files can be elsewhere, and the notes are in their numbers' order" with scenarios {
  log = "Version 0.4.2 (November 2, 2026)\n{"=".repeat(32)}\n\nBug fixes\n---------\n\n* Retry uploads (#30)\n"
  with_files([("docs/NEWS.md", log)], () => {
    write_file("docs/news/9.fixed.md", "Trim titles\n")
    write_file("docs/news/10.fixed.md", "Quote commas\n")
    write_file("docs/news/README.md", "One note for each change.\n")
    expect run_command("--date 2027-01-07 --changelog docs/NEWS.md --notes docs/news -n")
      == CommandResult {
        stdout: """
          included docs/news/9.fixed.md: Trim titles (#9)
          included docs/news/10.fixed.md: Quote commas (#10)
          version 0.4.3 (patch)

          Version 0.4.3 (January 7, 2027)
          ===============================

          Bug fixes
          ---------

          * Trim titles (#9)
          * Quote commas (#10)

          """,
      }
  })
}

test "a file or a folder that was named has to be there" with scenarios {
  with_project(() => {
    expect run_command("--changelog x") == refusal(2, "x: no such file or folder")
    expect run_command("--notes x") == refusal(2, "x/: no such file or folder")
    expect run_command("--date 2027-02-30").exit_code == 2
    expect run_command("--changelog changelog.d/README.md").stderr.contains("can't be in the notes")
    expect is_untouched()
  })
}

test "a note that can't be read stops the release" with scenarios {
  with_project(() => {
    write_file("changelog.d/sub/a.md", "fixed: A")
    expect run_command("") == refusal(1, "changelog.d/sub: a note has to be a plain file")
    write_file("changelog.d/a.md", [0xff])
    expect run_command("") == refusal(1, "changelog.d/a.md: the note isn't UTF-8 text")
    expect is_untouched()
  })
}

test "nothing is saved if the report can't be printed" with scenarios {
  with_project(() => {
    process = start_command(release_command)
    process.close_output()
    expect process.wait_for_exit(1m) == 2
    expect is_untouched()
  })
}

test "whatever fails, running it again leaves each note included once" with scenarios {
  with_project(() => {
    simulate(() => {
      for _ in 0..2 {
        exit_code = run_command(release_command).exit_code
        if exit_code == 0 { break }
      }
    })

    // A power cut after the failure can't lose a note that the changelog doesn't have.
    if each(false, true) {
      power_loss()
      scenarios.main_host().start()
    }

    expect read_file("CHANGELOG.md") == new_log
      or (read_file("CHANGELOG.md") == old_log and notes_left() == 3)
    expected_code = if is_released() { 3 } else { 0 }
    expect run_command(release_command).exit_code == expected_code
    expect is_released()
  })
}

test "whatever fails, running a candidate or a promotion again cuts it once" with scenarios {
  (option, section) = each(
    ("--pre rc", "## 1.5.0-rc.2 - 2027-01-07\n\n### Fixed\n\n- quote commas (#41)\n"),
    (
      "--promote",
      "## 1.5.0 - 2027-01-07\n\n### Added\n\n- Live sync (#5)\n- Export to CSV; quote commas (#41)\n",
    ),
  )
  (command, before) = ("--date 2027-01-07 {option}", first_candidate + shipped_log)
  files = [("CHANGELOG.md", before[..]), ("changelog.d/csv.md", "fixed: quote commas (#41)\n")]
  with_files(files, () => {
    simulate(() => { _ = run_command(command) })
    is_done = read_file("changelog.d/csv.md") is none and not has_journal()
    expected_code = if not is_done { 0 } else if option == "--promote" { 1 } else { 3 }
    expect run_command(command).exit_code == expected_code
    expect read_file("CHANGELOG.md") == "{section}\n{before}"
    expect read_file("changelog.d/csv.md") is none and not has_journal()
  })
}

test "two runs at once act as if one ran after the other" with scenarios {
  with_project(
    () => check_concurrent(
      each(release_command, "-n {release_command}"),
      each(release_command, "-n {release_command}"),
    )
  )
}

test "an edit to the changelog during a release doesn't cost a note" with scenarios {
  with_project(() => {
    operation = each(1..=80)
    (result, edit_made) = sim.pause_at_file_operation(
      operation,
      1m,
      () => run_command(release_command),
      _ => write_file("CHANGELOG.md", "{read_file("CHANGELOG.md") else ""}- Edit\n"),
    )

    if operation == 80 { expect edit_made is none }
    if result.exit_code == 0 {
      expect notes_left() == 0 and (read_file("CHANGELOG.md") else "").starts_with(new_log)
    } else {
      expect read_file("CHANGELOG.md") == "{old_log}- Edit\n"
        and notes_left() == 3
        and not has_journal()
    }
  })
}

test "notes that are written after an interruption wait for the next release" with scenarios {
  with_project(() => {
    interrupt_release()
    write_file("changelog.d/10.md", "fixed: D")
    write_file("changelog.d/11.md", "fixed: E")
    expect run_command("--dry-run").stdout == full_report and notes_left() == 3
    finished = run_command("")
    expect finished.stdout == full_report and finished.stderr.contains("10.md was edited meanwhile")
    expect run_command("").stdout
      == "included changelog.d/10.md: D\nincluded changelog.d/11.md: E\nversion 1.3.1 (patch)\n"
  })
}

test "if an interrupted release's section has been edited, the maintainer decides" with scenarios {
  with_project(() => {
    interrupt_release()
    write_file("CHANGELOG.md", new_log.replace("1.3.0", "2.0.0"))
    result = run_command("")
    expect result.exit_code == 1 and result.stderr.contains("has been edited since")
    expect notes_left() == 3
  })
}
