// These tests run the real main on a simulated machine.
import sim
import server/scenarios {
  CommandResult, check_concurrent, power_loss, read_file, run_command, start_command, write_file,
}

const old_log = "# Log\n\n## Unreleased\n\n- Fix A (#9)\n\n## 1.2.0 - 2024-03-15\n\n- Add Z (#1)\n"
const new_section = "## 1.3.0 - 2027-01-06\n\n### Added\n\n- B; Fix A (#9)\n"
const new_log = "# Log\n\n## Unreleased\n\n{new_section}\n## 1.2.0 - 2024-03-15\n\n- Add Z (#1)\n"
const release_command = "--date 2027-01-06"

const full_report = """
  included CHANGELOG.md:5: Fix A (#9)
  included changelog.d/9.added.md: B (#9)
  canceled changelog.d/10.md: C (#10) [reverted by changelog.d/undo.md]
  canceled changelog.d/undo.md: Revert #10 [what it reverts wasn't released]
  version 1.3.0 (minor)

  """

fn with_project(scene: fn()) {
  scenarios.run(
    main,
    autostart: false,
    files: [
      ("CHANGELOG.md", old_log),
      ("changelog.d/README.md", "Put notes here."),
      ("changelog.d/9.added.md", "B"),
      ("changelog.d/10.md", "removed: C (#10)"),
      ("changelog.d/undo.md", "revert: #10"),
    ],
    scene,
  )
}

fn refusal(exit_code: Int, message: Str) -> CommandResult {
  CommandResult { exit_code, stderr: "cut-release: {message}\n" }
}

fn notes_left() -> Int {
  ["9.added.md", "10.md", "undo.md"].count(name => read_file("changelog.d/{name}") is not none)
}

fn has_journal() -> Bool { read_file("changelog.d/.cut-release.json") is not none }

fn is_untouched() -> Bool {
  read_file("CHANGELOG.md") == old_log and notes_left() == 3 and not has_journal()
}

fn is_released() -> Bool {
  read_file("CHANGELOG.md") == new_log and notes_left() == 0 and not has_journal()
}

test "a release reports every change, saves the changelog and removes the notes" with scenarios {
  with_project(() => {
    expect run_command(release_command) == CommandResult { stdout: full_report }
    expect is_released() and read_file("changelog.d/README.md") is not none
    expect run_command(release_command) == refusal(3, "there's nothing to release")
    expect is_released()
  })
}

test "a dry run shows the section, and changes nothing" with scenarios {
  with_project(() => {
    expect run_command("{release_command} --dry-run")
      == CommandResult { stdout: "{full_report}\n{new_section}" }
    expect is_untouched()
  })
}

test "nothing is saved if the report can't be printed" with scenarios {
  with_project(() => {
    process = start_command(release_command)
    process.close_output()
    expect process.wait_for_exit(1m) == 2
    expect is_untouched()
  })
}

test "whatever fails, running it again leaves each note included once" with scenarios {
  with_project(() => {
    simulate(() => {
      for _ in 0..2 {
        exit_code = run_command(release_command).exit_code
        if exit_code == 0 { break }
      }
    })

    // A power cut after the failure can't lose a note that the changelog doesn't have.
    if each(false, true) {
      power_loss()
      scenarios.main_host().start()
    }

    expect read_file("CHANGELOG.md") == new_log
      or (read_file("CHANGELOG.md") == old_log and notes_left() == 3)
    expected_code = if is_released() { 3 } else { 0 }
    expect run_command(release_command).exit_code == expected_code
    expect is_released()
  })
}

test "two runs at once act as if one ran after the other" with scenarios {
  with_project(
    () => check_concurrent(
      each(release_command, "-n {release_command}"),
      each(release_command, "-n {release_command}"),
    )
  )
}

test "an edit to the changelog during a release doesn't cost a note" with scenarios {
  with_project(() => {
    operation = each(1..=80)
    (result, edit_made) = sim.pause_at_file_operation(
      operation,
      1m,
      () => run_command(release_command),
      _ => write_file("CHANGELOG.md", "{read_file("CHANGELOG.md") else ""}- Edit\n"),
    )

    if operation == 80 { expect edit_made is none }
    if result.exit_code == 0 {
      expect notes_left() == 0 and (read_file("CHANGELOG.md") else "").starts_with(new_log)
    } else {
      expect read_file("CHANGELOG.md") == "{old_log}- Edit\n"
        and notes_left() == 3
        and not has_journal()
    }
  })
}

// Kills a release when it has saved the changelog, and hasn't yet removed any note.
fn interrupt_release() {
  for operation in 1..=80 {
    _ = sim.pause_at_file_operation(
      operation,
      1m,
      () => run_command(release_command),
      _ => scenarios.kill(),
    )
    if read_file("CHANGELOG.md") == new_log { break }
  }

  expect notes_left() == 3 and has_journal()
}

test "notes that are written after an interruption wait for the next release" with scenarios {
  with_project(() => {
    interrupt_release()
    write_file("changelog.d/10.md", "fixed: D")
    write_file("changelog.d/11.md", "fixed: E")
    expect run_command("--dry-run").stdout == full_report and notes_left() == 3
    finished = run_command("")
    expect finished.stdout == full_report and finished.stderr.contains("10.md was edited meanwhile")
    expect run_command("").stdout
      == "included changelog.d/10.md: D\nincluded changelog.d/11.md: E\nversion 1.3.1 (patch)\n"
  })
}

test "if an interrupted release's section has been edited, the maintainer decides" with scenarios {
  with_project(() => {
    interrupt_release()
    write_file("CHANGELOG.md", new_log.replace("1.3.0", "2.0.0"))
    result = run_command("")
    expect result.exit_code == 1 and result.stderr.contains("has been edited since")
    expect notes_left() == 3
  })
}

test "a note that can't be read stops the release" with scenarios {
  with_project(() => {
    write_file("changelog.d/sub/a.md", "fixed: A")
    expect run_command("") == refusal(1, "changelog.d/sub: a note has to be a plain file")
    write_file("changelog.d/a.md", [0xff])
    expect run_command("") == refusal(1, "changelog.d/a.md: the note isn't UTF-8 text")
    expect is_untouched()
  })
}

test "a file or a folder that was named has to be there" with scenarios {
  with_project(() => {
    expect run_command("--changelog x") == refusal(2, "x: no such file or folder")
    expect run_command("--notes x") == refusal(2, "x/: no such file or folder")
    expect run_command("--date 2027-02-30").exit_code == 2
    expect run_command("--changelog changelog.d/README.md").stderr.contains("can't be in the notes")
    expect is_untouched()
  })
}

test "with nothing left to release, it reports what was canceled" with scenarios {
  log = "## Unreleased\n- Add \u{1b}A (#1)\n- Revert #1\n"
  scenarios.run(main, autostart: false, files: [("CHANGELOG.md", log)], () => {
    result = run_command("")
    expect result.stdout.lines().count(line => line.starts_with("canceled CHANGELOG.md:")) == 2
    expect not result.stdout.has(0x1b)
    expect result.exit_code == 3 and result.stderr == "cut-release: there's nothing to release\n"
    expect read_file("CHANGELOG.md") == log
  })
}

const shipped_log =
  "## 1.4.0 - 2026-11-02\n\n### Added\n\n- Dark theme (#21)\n\n### Fixed\n\n- Retry uploads (#30)\n"

const pending_sync = "## Unreleased\n\n### Added\n\n- Live sync (#5)\n\n"

// A dry run on these notes, and a changelog that has `top` above its one release.
fn dry_run(top: Str, named_notes: [(Str, Str)] = []) -> CommandResult {
  run_on(top, "--dry-run", named_notes)
}

const unclear_revert = `it isn't clear whether this is a revert, so start it with "revert:" if it is, or else with another word`

test "a fix that may be a revert doesn't leave the feature announced" with scenarios {
  expect dry_run(pending_sync, [("sync.md", "fix: revert sync (#5)\n")])
    == refusal(1, "changelog.d/sync.md: {unclear_revert}")
}

test "a fix that may be about reverting doesn't cancel the feature" with scenarios {
  fixes = "### Fixed\n\n- Reverted files keep their mode (#5)\n- Quote commas (#6)\n\n"
  expect dry_run(pending_sync + fixes) == refusal(1, "CHANGELOG.md:9: {unclear_revert}")
}

test "a clear revert cancels, and an unclear one that matches nothing is a fix" with scenarios {
  top = "{pending_sync}### Changed\n\n- Reverted live sync (#5)\n\n"
  expect dry_run(top, [("button.md", "fix: Revert button is red (#9)\n")]).stdout == """
    canceled CHANGELOG.md:5: Live sync (#5) [reverted by CHANGELOG.md:9]
    canceled CHANGELOG.md:9: Reverted live sync (#5) [what it reverts wasn't released]
    included changelog.d/button.md: Revert button is red (#9)
    version 1.4.1 (patch)

    ## 1.4.1 - 2027-01-07

    ### Fixed

    - Revert button is red (#9)

    """
}

test "a revert of part of a change doesn't cancel all of it" with scenarios {
  named = [("sync.md", "Revert part of sync (#5)\n"), ("commas.md", "fix: Quote commas (#6)\n")]
  expect dry_run(pending_sync, named) == refusal(
    1,
    "changelog.d/sync.md: a partial revert would cancel all of CHANGELOG.md:5, so reword that entry to say what's left and drop this one, or else quote just the entry that's reverted",
  )
}

test "the entries under a development version are released" with scenarios {
  top = "## 1.5.0-dev\n\n### Removed\n\n- Old API (#5)\n\n"
  expect dry_run(top, [("commas.md", "fix: Quote commas (#6)\n")]).stdout == """
    included CHANGELOG.md:5: Old API (#5)
    included changelog.d/commas.md: Quote commas (#6)
    version 2.0.0 (major)

    ## 2.0.0 - 2027-01-07

    ### Removed

    - Old API (#5)

    ### Fixed

    - Quote commas (#6)

    """
}

test "a version that wraps onto its own line isn't taken for a release" with scenarios {
  top =
    "## Unreleased\n\n### Changed\n\n- Update libfoo to\n7.2.1\n\n### Removed\n\n- Old API (#5)\n\n"
  expect dry_run(top) == refusal(
    1,
    "CHANGELOG.md:6: this version may be part of the entry above, so indent it if it is, or else put a blank line above it",
  )
}

test "a template's comments in a note are left out" with scenarios {
  crash = """
    <!-- Start with fixed: or added: -->
    fix: Stop a crash on start
    <!-- Give the ticket, like (#5). Say BREAKING if it is. -->

    """
  named = [("crash.md", crash), ("tags.md", "fix: Keep `<!-- more -->` in posts (#8)\n")]
  expect dry_run(pending_sync, named).stdout == """
    included CHANGELOG.md:5: Live sync (#5)
    included changelog.d/crash.md: Stop a crash on start
    included changelog.d/tags.md: Keep `<!-- more -->` in posts (#8)
    version 1.5.0 (minor)

    ## 1.5.0 - 2027-01-07

    ### Added

    - Live sync (#5)

    ### Fixed

    - Stop a crash on start
    - Keep `<!-- more -->` in posts (#8)

    """
}

test "reStructuredText's underlines are read, and copied" with scenarios {
  log = """
    Changes
    =======

    Unreleased
    ----------

    Removed
    ~~~~~~~

    - Old API (#5)

    Bugfixes
    ~~~~~~~~

    - Fix a crash (#6)

    1.4.0 (2026-03-03)
    ------------------

    Bugfixes
    ~~~~~~~~

    - First (#1)

    """
  expected = """
    included CHANGES.rst:10: Old API (#5)
    included CHANGES.rst:15: Fix a crash (#6)
    included changelog.d/7.added.rst: Export to CSV (#7)
    version 2.0.0 (major)

    2.0.0 (2027-01-07)
    ------------------

    Added
    ~~~~~

    - Export to CSV (#7)

    Removed
    ~~~~~~~

    - Old API (#5)

    Bugfixes
    ~~~~~~~~

    - Fix a crash (#6)

    """
  mark = each("~", "^")
  scenarios.run(
    main,
    autostart: false,
    files: [("changelog.d/7.added.rst", "Export to CSV\n")],
    () => {
      write_file("CHANGES.rst", log.replace("~", mark))
      expect run_command("--date 2027-01-07 --dry-run --changelog CHANGES.rst")
        == CommandResult { stdout: expected.replace("~", mark) }
    },
  )
}

// Runs a command on these notes, and a changelog that has `top` above its one release.
fn run_on(top: Str, options: Str, named_notes: [(Str, Str)] = []) -> CommandResult {
  run_with(top + shipped_log, options, named_notes)
}

fn run_with(log: Str, options: Str, named_notes: [(Str, Str)] = []) -> CommandResult {
  var result = CommandResult {}
  scenarios.run(main, autostart: false, files: [("CHANGELOG.md", log)], () => {
    for (name, text) in named_notes { write_file("changelog.d/{name}", text) }
    result = run_command("--date 2027-01-07 {options}")
    if result.exit_code != 0 or options.contains("--dry-run") {
      expect read_file("CHANGELOG.md") == log
      for (name, text) in named_notes { expect read_file("changelog.d/{name}") == text }
    }
  })

  result
}

const first_candidate =
  "## 1.5.0-rc.1 - 2026-12-01\n\n### Added\n\n- Live sync (#5)\n- Export to CSV (#41)\n\n"

test "a candidate has its label in the report, the heading and the link" with scenarios {
  log = "{pending_sync}## [1.4.0](https://example.org/compare/v1.3.0...v1.4.0) - 2026-11-02\n\n### Added\n\n- Dark theme (#21)\n"
  files = [("CHANGELOG.md", log[..]), ("changelog.d/api.md", "removed: Old API (#8)\n")]
  scenarios.run(main, autostart: false, files: files.map(x => (x.0, x.1.bytes)), () => {
    expect run_command("--date 2027-01-07 --dry-run --pre rc").stdout == """
      included CHANGELOG.md:5: Live sync (#5)
      included changelog.d/api.md: Old API (#8)
      version 2.0.0-rc.1 (major)

      ## [2.0.0-rc.1](https://example.org/compare/v1.4.0...v2.0.0-rc.1) - 2027-01-07

      ### Added

      - Live sync (#5)

      ### Removed

      - Old API (#8)

      """
  })
}

test "a beta can't follow an rc" with scenarios {
  expect run_on(first_candidate, "--pre beta", [("crash.md", "fixed: Stop a crash (#6)\n")])
    == refusal(
      1,
      "CHANGELOG.md: 1.5.0-beta.1 wouldn't come after 1.5.0-rc.1, so give a later label or cut the stable release",
    )
}

test "a candidate needs a known label, and something to release" with scenarios {
  label = each("", "gamma", "RC", "r", "rc.1")
  expect run_on(pending_sync, "--pre {label}").exit_code == 2
  expect run_on(first_candidate, "--pre {each("beta", "rc")}").exit_code == 3
}

test "pulling a feature from a candidate is a patch" with scenarios {
  top = first_candidate.replace("rc.1", "rc.9")
  expect run_on(top, "--dry-run --pre rc", [("sync.md", "revert: #5\n")]).stdout == """
    included changelog.d/sync.md: Revert #5
    version 1.5.0-rc.10 (patch)

    ## 1.5.0-rc.10 - 2027-01-07

    ### Reverted

    - Revert #5

    """
}

test "a removal starts the candidates of a major version, and they're promoted together"
    with scenarios {
  files = [
    ("CHANGELOG.md", first_candidate + shipped_log),
    ("changelog.d/api.md", "removed: Old API (#8)\n"),
    ("changelog.d/csv.md", "fixed: quote commas (#41)\n"),
  ]
  section = """
    ## 2.0.0 - 2027-01-07

    ### Added

    - Live sync (#5)
    - Export to CSV; quote commas (#41)

    ### Removed

    - Old API (#8)

    """
  report = """
    carried CHANGELOG.md:15: Live sync (#5)
    carried CHANGELOG.md:16: Export to CSV (#41)
    carried CHANGELOG.md:5: Old API (#8)
    carried CHANGELOG.md:9: quote commas (#41)
    version 2.0.0 (major)

    """
  scenarios.run(main, autostart: false, files: files.map(x => (x.0, x.1.bytes)), () => {
    expect run_command("--date 2027-01-07 --pre beta").stdout == """
      included changelog.d/api.md: Old API (#8)
      included changelog.d/csv.md: quote commas (#41)
      version 2.0.0-beta.1 (major)

      """
    before = read_file("CHANGELOG.md") else panic("it was saved")
    expect run_command("--date 2027-01-07 --dry-run --promote")
      == CommandResult { stdout: "{report}\n{section}" }
    expect read_file("CHANGELOG.md") == before
    expect run_command("--date 2027-01-07 --promote") == CommandResult { stdout: report }
    expect read_file("CHANGELOG.md") == "{section}\n{before}"
  })
}

test "a promotion needs an open candidate, and takes no label" with scenarios {
  closed = "## 1.5.0 - 2026-12-08\n\n### Fixed\n\n- Stop a crash (#6)\n\n{first_candidate}"
  expect run_on(each("", closed), "--promote", [("csv.md", "fixed: quote commas (#41)\n")])
    == refusal(
      1,
      "CHANGELOG.md: there's no candidate to promote, since no pre-release is above every stable version",
    )
  expect run_on(first_candidate, "--promote --pre rc").exit_code == 2
  expect run_on("## 1.5.0-rc.1\n", "--promote") == refusal(3, "there's nothing to release")
}

test "a candidate's revert is left out with what it reverts, unless that's older" with scenarios {
  later = """
    ## 1.5.0-rc.3 - 2026-12-20

    ### Added

    - Live sync, rebuilt (#5)

    ## 1.5.0-rc.2 - 2026-12-10

    ### Reverted

    - Revert #5
    - Revert #30


    """
  named = [("csv.md", "fixed: quote commas (#41)\n")]
  expect run_on(later + first_candidate, "--dry-run --promote", named).stdout == """
    canceled CHANGELOG.md:18: Live sync (#5) [reverted by CHANGELOG.md:11]
    carried CHANGELOG.md:19: Export to CSV (#41)
    canceled CHANGELOG.md:11: Revert #5 [what it reverts was only in a candidate]
    carried CHANGELOG.md:12: Revert #30
    carried CHANGELOG.md:5: Live sync, rebuilt (#5)
    included changelog.d/csv.md: quote commas (#41)
    version 1.5.0 (minor)

    ## 1.5.0 - 2027-01-07

    ### Added

    - Export to CSV; quote commas (#41)
    - Live sync, rebuilt (#5)

    ### Reverted

    - Revert #30

    """
}

test "a pending revert leaves a candidate's entry out, unless it quotes just a part"
    with scenarios {
  top = "## 2.0.0-rc.1 - 2026-12-01\n\n### Added\n\n- Export to CSV; quote commas (#41)\n\n### Removed\n\n- Old API (#8)\n\n"
  named = [("api.md", "revert: #8\n"), ("commas.md", "Revert \"quote commas\"\n")]
  expect run_on(top, "--dry-run --promote", named).stdout == """
    carried CHANGELOG.md:5: Export to CSV; quote commas (#41)
    canceled CHANGELOG.md:9: Old API (#8) [reverted by changelog.d/api.md]
    included changelog.d/api.md: Revert #8
    included changelog.d/commas.md: Revert "quote commas"
    version 2.0.0 (minor)

    ## 2.0.0 - 2027-01-07

    ### Added

    - Export to CSV; quote commas (#41)

    ### Reverted

    - Revert #8
    - Revert "quote commas"

    """
}

test "whatever fails, running a candidate or a promotion again cuts it once" with scenarios {
  (option, section) = each(
    ("--pre rc", "## 1.5.0-rc.2 - 2027-01-07\n\n### Fixed\n\n- quote commas (#41)\n"),
    (
      "--promote",
      "## 1.5.0 - 2027-01-07\n\n### Added\n\n- Live sync (#5)\n- Export to CSV; quote commas (#41)\n",
    ),
  )
  (command, before) = ("--date 2027-01-07 {option}", first_candidate + shipped_log)
  files = [("CHANGELOG.md", before[..]), ("changelog.d/csv.md", "fixed: quote commas (#41)\n")]
  scenarios.run(main, autostart: false, files: files.map(x => (x.0, x.1.bytes)), () => {
    simulate(() => { _ = run_command(command) })
    is_done = read_file("changelog.d/csv.md") is none and not has_journal()
    expected_code = if not is_done { 0 } else if option == "--promote" { 1 } else { 3 }
    expect run_command(command).exit_code == expected_code
    expect read_file("CHANGELOG.md") == "{section}\n{before}"
    expect read_file("changelog.d/csv.md") is none and not has_journal()
  })
}

test "a version that wraps in a stable release's entry isn't counted on from" with scenarios {
  log = """
    ## 1.4.0 - 2026-11-02

    ### Changed

    - Update libfoo to
    7.2.1
    - Use a sharper icon (#50)

    ## 1.3.0 - 2026-06-15

    ### Fixed

    - Retry failed uploads (#30)

    """
  scenarios.run(main, autostart: false, files: [("CHANGELOG.md", log)], () => {
    write_file("changelog.d/title.md", "fixed: Trim long titles (#52)\n")
    expect run_command("--date 2027-01-07") == CommandResult {
      stdout: "included changelog.d/title.md: Trim long titles (#52)\nversion 1.4.1 (patch)\n",
    }

    expect read_file("CHANGELOG.md")
      == "## 1.4.1 - 2027-01-07\n\n### Fixed\n\n- Trim long titles (#52)\n\n{log}"
  })
}

const retry_log = "## 1.4.0 - 2026-11-02\n\n### Fixed\n\n- Retry failed uploads (#30)\n"
const title_note: (Str, Str) = ("title.md", "fixed: Trim long titles (#52)\n")

const candidates_log = """
  ## 1.5.0-rc.2 - 2026-12-09

  ### Fixed

  - Stop a crash on start (#47)

  ## 1.5.0-rc.1 - 2026-12-02

  ### Added

  - Export to CSV (#41)

  {retry_log}
  """

test "a named version takes the place of the one that would be picked" with scenarios {
  log = retry_log.replace("1.4.0", "0.9.3")
  expect run_with(log, "--as v1.0.0 --dry-run", [("csv.md", "added: Export to CSV (#41)\n")])
    == CommandResult {
      stdout: """
        included changelog.d/csv.md: Export to CSV (#41)
        version 1.0.0 (named)

        ## 1.0.0 - 2027-01-07

        ### Added

        - Export to CSV (#41)

        """,
    }
}

test "a named version follows the file's style, and reverts still cancel" with scenarios {
  log = "## Unreleased\n\n* Add live sync (#44)\n\n## v1.4.0 (2026-11-02)\n\n### Fixed\n\n* Retry failed uploads (#30)\n"
  named = [("crash.md", "fixed: Stop a crash on start (#47)\n"), ("sync.md", "revert: #44\n")]
  expect run_with(log, "--as 3.0.0 --dry-run", named).stdout == """
    canceled CHANGELOG.md:3: Add live sync (#44) [reverted by changelog.d/sync.md]
    included changelog.d/crash.md: Stop a crash on start (#47)
    canceled changelog.d/sync.md: Revert #44 [what it reverts wasn't released]
    version 3.0.0 (named)

    ## v3.0.0 (2027-01-07)

    ### Fixed

    * Stop a crash on start (#47)

    """
}

test "a name may be lower than the picked version, and isn't remembered" with scenarios {
  scenarios.run(main, autostart: false, files: [("CHANGELOG.md", retry_log)], () => {
    write_file("changelog.d/icon.md", "changed: Use a sharper icon (#50)\n")
    expect run_command("--date 2027-01-07 --as 1.4.1") == CommandResult {
      stdout: "included changelog.d/icon.md: Use a sharper icon (#50)\nversion 1.4.1 (named)\n",
    }

    expect read_file("CHANGELOG.md")
      == "## 1.4.1 - 2027-01-07\n\n### Changed\n\n- Use a sharper icon (#50)\n\n{retry_log}"
    write_file("changelog.d/title.md", title_note.1)
    expect run_command("").stdout.ends_with("\nversion 1.4.2 (patch)\n")
  })
}

test "a named candidate gets its label and count" with scenarios {
  expect run_with(candidates_log, "--as 2.0.0 --pre rc --dry-run", [title_note]).stdout == """
    included changelog.d/title.md: Trim long titles (#52)
    version 2.0.0-rc.1 (named)

    ## 2.0.0-rc.1 - 2027-01-07

    ### Fixed

    - Trim long titles (#52)

    """
}

test "a named promotion carries the open candidates" with scenarios {
  expect run_with(candidates_log, "--as 2.0.0 --promote --dry-run").stdout == """
    carried CHANGELOG.md:11: Export to CSV (#41)
    carried CHANGELOG.md:5: Stop a crash on start (#47)
    version 2.0.0 (named)

    ## 2.0.0 - 2027-01-07

    ### Added

    - Export to CSV (#41)

    ### Fixed

    - Stop a crash on start (#47)

    """
}

test "a name that's too low is refused, unless nothing survives" with scenarios {
  expect run_with(candidates_log, "--as 1.4.1", [title_note]) == refusal(
    1,
    "CHANGELOG.md: 1.4.1 wouldn't come after 1.5.0-rc.2, the highest version here, so name a higher one",
  )
  expect run_with(candidates_log, "--as {each("1.4.1", "2.0.0")}")
    == refusal(3, "there's nothing to release")
}

test "a name doesn't let a breaking change out under the old major version" with scenarios {
  expect run_with(retry_log, "--as 1.5.0", [("api.md", "removed: Old API (#8)\n")]) == refusal(
    1,
    "CHANGELOG.md: a breaking change survives, so name a new major version such as 2.0.0, and not 1.5.0",
  )
}

test "a name in another form is a bad option" with scenarios {
  result = run_with(retry_log, "--as {each("2.0", "2.0.0-rc.1", "2.00.0", "")}", [title_note])
  expect result.exit_code == 2 and result.stdout == "" and result.stderr.contains("--as")
}

test "a revert that mentions a shipped ticket isn't dropped as unreleased" with scenarios {
  named = [
    ("60.reverted.md", "Revert the change from #30\n"),
    ("60.added.md", "Resume uploads by hand\n"),
    title_note,
  ]
  expect run_with(retry_log, "", named) == refusal(
    1,
    "changelog.d/60.reverted.md: this revert would be dropped as unreleased, but #30 has shipped, so put that right after its verb if it's reverted, or else take it off the first line",
  )
}

test "a release with a long heading and no marks isn't released again" with scenarios {
  title = "Version 1.4.0 - The one where we finally mended all the uploads"
  log = "Unreleased\n\nFixed:\n\n- Mend links\n\n{title}\n\nRemoved:\n\n- The v1 client\n\n"
    + "Version 1.3.0\n\n- Retry failed uploads (#30)\n"
  expect run_with(log, "") == refusal(1, "CHANGELOG.md:7: {maybe_release}")
}

test "a release that's written as a bullet isn't released again" with scenarios {
  log = "## Unreleased\n\n* **1.4.0** (2026-11-02)\n  - Retry failed uploads (#30)\n"
  expect run_with(log, "") == refusal(1, "CHANGELOG.md:3: {maybe_release}")
}

const maybe_release =
  `this may be a release, so write it like "## 1.2.0 - 2024-03-15" if it is, or else reword it`

test "reverting one part of a joined entry doesn't drop the rest from a promotion" with scenarios {
  log = "## 1.5.0-rc.2 - 2026-12-09\n\n### Reverted\n\n- Revert #50\n\n"
    + "## 1.5.0-rc.1 - 2026-12-02\n\n### Added\n\n- Export to CSV (#48); Quote commas (#50) (#41)\n\n"
  expect run_with(log + retry_log, "--promote --dry-run") == CommandResult {
    stdout: """
      carried CHANGELOG.md:11: Export to CSV (#48); Quote commas (#50) (#41)
      carried CHANGELOG.md:5: Revert #50
      version 1.5.0 (minor)

      ## 1.5.0 - 2027-01-07

      ### Added

      - Export to CSV (#48); Quote commas (#50) (#41)

      ### Reverted

      - Revert #50

      """,
  }
}

const not_a_heading = "looks like a heading for breaking changes, but isn't read as one, so file its list under Removed or Breaking, or else reword it"

test "a removal below a line that only looks like a heading isn't a patch" with scenarios {
  typed = "## Unreleased\n\nFixed:\n\n- Mend links\n\nRemoved APIs:\n\n- The v1 client\n\n"
  expect run_with(typed + retry_log, "")
    == refusal(1, "CHANGELOG.md:7: \"Removed APIs:\" {not_a_heading}")

  note = ("links.md", "fixed: Mend links\n\n### Removed\n\n- The v1 client\n")
  expect run_with(retry_log, "", [note])
    == refusal(1, "changelog.d/links.md: \"### Removed\" {not_a_heading}")
}

test "a scope that's a category's name doesn't make a fix's promotion major" with scenarios {
  scenarios.run(main, autostart: false, files: [("CHANGELOG.md", retry_log)], () => {
    write_file("changelog.d/missing.md", "fix(remove): Handle missing files (#5)\n")
    expect run_command("--date 2027-01-07 --pre rc") == CommandResult {
      stdout: "included changelog.d/missing.md: `remove`: Handle missing files (#5)\nversion 1.4.1-rc.1 (patch)\n",
    }

    expect run_command("--date 2027-01-07 --promote --dry-run").stdout == """
      carried CHANGELOG.md:5: `remove`: Handle missing files (#5)
      version 1.4.1 (patch)

      ## 1.4.1 - 2027-01-07

      ### Fixed

      - `remove`: Handle missing files (#5)

      """
  })
}

test "the scope revert doesn't cancel the other notes on its ticket" with scenarios {
  flag = ("flag.md", "feat(revert): Add a --force flag (#5)\n")
  result = run_with(retry_log, "", [flag, ("docs.md", "docs: Explain --force (#5)\n")])
  expect result.exit_code == 1 and result.stdout == ""
  expect result.stderr.contains("changelog.d/flag.md: it isn't clear whether this is a revert")
  expect run_with(retry_log, "", [flag]) == CommandResult {
    stdout: "included changelog.d/flag.md: `revert`: Add a --force flag (#5)\nversion 1.5.0 (minor)\n",
  }
}

const libfoo_note: (Str, Str) =
  ("libfoo.md", "fixed: Upgrade libfoo without breaking changes (#52)\n")

test "a fix without breaking changes is a patch" with scenarios {
  expect run_with(retry_log, "", [libfoo_note]) == CommandResult {
    stdout: "included changelog.d/libfoo.md: Upgrade libfoo without breaking changes (#52)\nversion 1.4.1 (patch)\n",
  }
}

test "a comparison with two dots starts at the last release" with scenarios {
  log = retry_log.replace("1.4.0", "[1.4.0](https://example.org/compare/v1.3.0..v1.4.0)")
  expect run_with(log, "--dry-run", [libfoo_note]).stdout == """
    included changelog.d/libfoo.md: Upgrade libfoo without breaking changes (#52)
    version 1.4.1 (patch)

    ## [1.4.1](https://example.org/compare/v1.4.0..v1.4.1) - 2027-01-07

    ### Fixed

    - Upgrade libfoo without breaking changes (#52)

    """
}

test "a release such as 2.0.0.post1 isn't followed by 2.0.0" with scenarios {
  log = retry_log.replace("1.4.0", "2.0.0.post1")
  expect run_with(log, "--dry-run", [("api.md", "removed: Old API\n")]).stdout
    .contains("\nversion 3.0.0 (major)\n\n## 3.0.0 - 2027-01-07\n")
}

test "a candidate that's already a new major version keeps its numbers" with scenarios {
  log = "## 2.1.0-rc.1 - 2026-12-02\n\n### Removed\n\n- The v1 client (#8)\n\n"
    + retry_log.replace("1.4.0", "1.4.0.post1")
  expect run_with(log, "--promote --dry-run").stdout == """
    carried CHANGELOG.md:5: The v1 client (#8)
    version 2.1.0 (major)

    ## 2.1.0 - 2027-01-07

    ### Removed

    - The v1 client (#8)

    """
}

const sync_log = "## Unreleased\n\n### Added\n\n- Live sync (#44)\n\n{shipped_log}"

test "a release whose only change is reverted leaves the changelog and the note" with scenarios {
  expect run_with(sync_log, "", [("sync.md", "revert: #44\n")]) == CommandResult {
    ..refusal(3, "there's nothing to release"),
    stdout: """
      canceled CHANGELOG.md:5: Live sync (#44) [reverted by changelog.d/sync.md]
      canceled changelog.d/sync.md: Revert #44 [what it reverts wasn't released]

      """,
  }
}

test "reverting a revert brings the change back" with scenarios {
  named = [("a.md", "revert: #44\n"), ("b.md", "Revert \"Revert #44\"\n")]
  expect run_with(sync_log, "--dry-run", named) == CommandResult {
    stdout: """
      included CHANGELOG.md:5: Live sync (#44)
      canceled changelog.d/a.md: Revert #44 [reverted by changelog.d/b.md]
      canceled changelog.d/b.md: Revert "Revert #44" [what it reverts wasn't released]
      version 1.5.0 (minor)

      ## 1.5.0 - 2027-01-07

      ### Added

      - Live sync (#44)

      """,
  }
}

test "a revert of a shipped feature is major, and one of nothing gets a warning" with scenarios {
  named = [("theme.md", "Revert \"Dark theme\"\n"), ("zip.md", "revert: #99\n")]
  expect run_with(shipped_log, "--dry-run", named) == CommandResult {
    stdout: """
      included changelog.d/theme.md: Revert "Dark theme"
      included changelog.d/zip.md: Revert #99
      version 2.0.0 (major)

      ## 2.0.0 - 2027-01-07

      ### Reverted

      - Revert "Dark theme"
      - Revert #99

      """,
    stderr: "cut-release: warning: changelog.d/zip.md: nothing matches #99, so its revert gets its own entry\n",
  }
}

test "the files can be elsewhere, and the notes are in their numbers' order" with scenarios {
  log = "Version 0.4.2 (November 2, 2026)\n{"=".repeat(32)}\n\nBug fixes\n---------\n\n* Retry uploads (#30)\n"
  scenarios.run(main, autostart: false, files: [("docs/NEWS.md", log)], () => {
    write_file("docs/news/9.fixed.md", "Trim titles\n")
    write_file("docs/news/10.fixed.md", "Quote commas\n")
    write_file("docs/news/README.md", "One note for each change.\n")
    expect run_command("--date 2027-01-07 --changelog docs/NEWS.md --notes docs/news -n")
      == CommandResult {
        stdout: """
          included docs/news/9.fixed.md: Trim titles (#9)
          included docs/news/10.fixed.md: Quote commas (#10)
          version 0.4.3 (patch)

          Version 0.4.3 (January 7, 2027)
          ===============================

          Bug fixes
          ---------

          * Trim titles (#9)
          * Quote commas (#10)

          """,
      }
  })
}

test "a note with no category stops the release" with scenarios {
  expect run_with(sync_log, "", [("title.md", "Trim long titles (#52)\n")]) == refusal(
    1,
    `changelog.d/title.md: the note has no category, so start it with a label such as "fixed:" or "added:"`,
  )
}

test "nothing between a note's fences of backticks is a change, a mark or a comment"
    with scenarios {
  code = "```\nremoved: true\nrefactor!: example\n- removed: example\n<!-- kept -->\n```\n"
  note = "fixed: Read this setting (#5)\n\n{code}"
  expect run_with(shipped_log, "--dry-run", [("config.md", note)]) == CommandResult {
    stdout: """
      included changelog.d/config.md: Read this setting (#5)
      version 1.4.1 (patch)

      ## 1.4.1 - 2027-01-07

      ### Fixed

      - Read this setting (#5)

        ```
        removed: true
        refactor!: example
        - removed: example
        <!-- kept -->
        ```

      """,
  }
}

test "a scope that's a breaking mark gives a major version" with scenarios {
  note = ("flag.md", "fix(breaking change): Reject empty titles (#5)\n")
  expect run_with(shipped_log, "--dry-run", [note]) == CommandResult {
    stdout: """
      included changelog.d/flag.md: breaking change: Reject empty titles (#5)
      version 2.0.0 (major)

      ## 2.0.0 - 2027-01-07

      ### Fixed

      - breaking change: Reject empty titles (#5)

      """,
  }
}

test "a candidate's revert that mentions an older ticket is carried with its target"
    with scenarios {
  top = "## 1.5.0-rc.2 - 2026-12-09\n\n### Reverted\n\n- Revert #44, which broke #30\n\n"
    + "## 1.5.0-rc.1 - 2026-12-02\n\n### Added\n\n- Live sync (#44)\n\n"
  expect run_on(top, "--promote --dry-run") == CommandResult {
    stdout: """
      carried CHANGELOG.md:11: Live sync (#44)
      carried CHANGELOG.md:5: Revert #44, which broke #30
      version 1.5.0 (minor)

      ## 1.5.0 - 2027-01-07

      ### Added

      - Live sync (#44)

      ### Reverted

      - Revert #44, which broke #30

      """,
    stderr: "cut-release: warning: CHANGELOG.md:5: this would be refused if pending, so it's carried as it stands\n",
  }
}
