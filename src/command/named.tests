// Naming the version with --as.
import server/scenarios { CommandResult, read_file, run_command, write_file }
import ../main { refusal, run_with, with_files }
import ./samples { candidates_log, retry_log, title_note }

test "a named version takes the place of the one that would be picked" with scenarios {
  log = retry_log.replace("1.4.0", "0.9.3")
  expect run_with(log, "--as v1.0.0 --dry-run", [("csv.md", "added: Export to CSV (#41)\n")])
    == CommandResult {
      stdout: """
        included changelog.d/csv.md: Export to CSV (#41)
        version 1.0.0 (named)

        ## 1.0.0 - 2027-01-07

        ### Added

        - Export to CSV (#41)

        """,
    }
}

test "a named version follows the file's style, and reverts still cancel" with scenarios {
  log = "## Unreleased\n\n* Add live sync (#44)\n\n## v1.4.0 (2026-11-02)\n\n### Fixed\n\n* Retry failed uploads (#30)\n"
  named = [("crash.md", "fixed: Stop a crash on start (#47)\n"), ("sync.md", "revert: #44\n")]
  expect run_with(log, "--as 3.0.0 --dry-run", named).stdout == """
    canceled CHANGELOG.md:3: Add live sync (#44) [reverted by changelog.d/sync.md]
    included changelog.d/crash.md: Stop a crash on start (#47)
    canceled changelog.d/sync.md: Revert #44 [what it reverts wasn't released]
    version 3.0.0 (named)

    ## v3.0.0 (2027-01-07)

    ### Fixed

    * Stop a crash on start (#47)

    """
}

test "a name may be lower than the picked version, and isn't remembered" with scenarios {
  with_files([("CHANGELOG.md", retry_log)], () => {
    write_file("changelog.d/icon.md", "changed: Use a sharper icon (#50)\n")
    expect run_command("--date 2027-01-07 --as 1.4.1") == CommandResult {
      stdout: "included changelog.d/icon.md: Use a sharper icon (#50)\nversion 1.4.1 (named)\n",
    }

    expect read_file("CHANGELOG.md")
      == "## 1.4.1 - 2027-01-07\n\n### Changed\n\n- Use a sharper icon (#50)\n\n{retry_log}"
    write_file("changelog.d/title.md", title_note.1)
    expect run_command("").stdout.ends_with("\nversion 1.4.2 (patch)\n")
  })
}

test "a named candidate gets its label and count" with scenarios {
  expect run_with(candidates_log, "--as 2.0.0 --pre rc --dry-run", [title_note]).stdout == """
    included changelog.d/title.md: Trim long titles (#52)
    version 2.0.0-rc.1 (named)

    ## 2.0.0-rc.1 - 2027-01-07

    ### Fixed

    - Trim long titles (#52)

    """
}

test "a named promotion carries the open candidates" with scenarios {
  expect run_with(candidates_log, "--as 2.0.0 --promote --dry-run").stdout == """
    carried CHANGELOG.md:11: Export to CSV (#41)
    carried CHANGELOG.md:5: Stop a crash on start (#47)
    version 2.0.0 (named)

    ## 2.0.0 - 2027-01-07

    ### Added

    - Export to CSV (#41)

    ### Fixed

    - Stop a crash on start (#47)

    """
}

test "a name that's too low is refused, unless nothing survives" with scenarios {
  expect run_with(candidates_log, "--as 1.4.1", [title_note]) == refusal(
    1,
    "CHANGELOG.md: 1.4.1 wouldn't come after 1.5.0-rc.2, the highest version here, so name a higher one",
  )
  expect run_with(candidates_log, "--as {each("1.4.1", "2.0.0")}")
    == refusal(3, "there's nothing to release")
}

test "a name doesn't let a breaking change out under the old major version" with scenarios {
  expect run_with(retry_log, "--as 1.5.0", [("api.md", "removed: Old API (#8)\n")]) == refusal(
    1,
    "CHANGELOG.md: a breaking change survives, so name a new major version such as 2.0.0, and not 1.5.0",
  )
}

test "a name in another form is a bad option" with scenarios {
  result = run_with(retry_log, "--as {each("2.0", "2.0.0-rc.1", "2.00.0", "")}", [title_note])
  expect result.exit_code == 2 and result.stdout == "" and result.stderr.contains("--as")
}
