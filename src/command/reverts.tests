// What a pending revert cancels, and which are refused.
import server/scenarios { CommandResult, read_file, run_command }
import ../main { refusal, run_with, with_files }
import ./samples { dry_run, pending_sync, retry_log, shipped_log, sync_log, title_note }

const unclear_revert = `it isn't clear whether this is a revert, so start it with "revert:" if it is, or else with another word`

test "with nothing left to release, it reports what was canceled" with scenarios {
  log = "## Unreleased\n- Add \u{1b}A (#1)\n- Revert #1\n"
  with_files([("CHANGELOG.md", log)], () => {
    result = run_command("")
    expect result.stdout.lines().count(line => line.starts_with("canceled CHANGELOG.md:")) == 2
    expect not result.stdout.has(0x1b)
    expect result.exit_code == 3 and result.stderr == "cut-release: there's nothing to release\n"
    expect read_file("CHANGELOG.md") == log
  })
}

test "a release whose only change is reverted leaves the changelog and the note" with scenarios {
  expect run_with(sync_log, "", [("sync.md", "revert: #44\n")]) == CommandResult {
    ..refusal(3, "there's nothing to release"),
    stdout: """
      canceled CHANGELOG.md:5: Live sync (#44) [reverted by changelog.d/sync.md]
      canceled changelog.d/sync.md: Revert #44 [what it reverts wasn't released]

      """,
  }
}

test "reverting a revert brings the change back" with scenarios {
  named = [("a.md", "revert: #44\n"), ("b.md", "Revert \"Revert #44\"\n")]
  expect run_with(sync_log, "--dry-run", named) == CommandResult {
    stdout: """
      included CHANGELOG.md:5: Live sync (#44)
      canceled changelog.d/a.md: Revert #44 [reverted by changelog.d/b.md]
      canceled changelog.d/b.md: Revert "Revert #44" [what it reverts wasn't released]
      version 1.5.0 (minor)

      ## 1.5.0 - 2027-01-07

      ### Added

      - Live sync (#44)

      """,
  }
}

test "a revert of a shipped feature is major, and one of nothing gets a warning" with scenarios {
  named = [("theme.md", "Revert \"Dark theme\"\n"), ("zip.md", "revert: #99\n")]
  expect run_with(shipped_log, "--dry-run", named) == CommandResult {
    stdout: """
      included changelog.d/theme.md: Revert "Dark theme"
      included changelog.d/zip.md: Revert #99
      version 2.0.0 (major)

      ## 2.0.0 - 2027-01-07

      ### Reverted

      - Revert "Dark theme"
      - Revert #99

      """,
    stderr: "cut-release: warning: changelog.d/zip.md: nothing matches #99, so its revert gets its own entry\n",
  }
}

test "a clear revert cancels, and an unclear one that matches nothing is a fix" with scenarios {
  top = "{pending_sync}### Changed\n\n- Reverted live sync (#5)\n\n"
  expect dry_run(top, [("button.md", "fix: Revert button is red (#9)\n")]).stdout == """
    canceled CHANGELOG.md:5: Live sync (#5) [reverted by CHANGELOG.md:9]
    canceled CHANGELOG.md:9: Reverted live sync (#5) [what it reverts wasn't released]
    included changelog.d/button.md: Revert button is red (#9)
    version 1.4.1 (patch)

    ## 1.4.1 - 2027-01-07

    ### Fixed

    - Revert button is red (#9)

    """
}

test "a fix that may be a revert doesn't leave the feature announced" with scenarios {
  expect dry_run(pending_sync, [("sync.md", "fix: revert sync (#5)\n")])
    == refusal(1, "changelog.d/sync.md: {unclear_revert}")
}

test "a fix that may be about reverting doesn't cancel the feature" with scenarios {
  fixes = "### Fixed\n\n- Reverted files keep their mode (#5)\n- Quote commas (#6)\n\n"
  expect dry_run(pending_sync + fixes) == refusal(1, "CHANGELOG.md:9: {unclear_revert}")
}

test "the scope revert doesn't cancel the other notes on its ticket" with scenarios {
  flag = ("flag.md", "feat(revert): Add a --force flag (#5)\n")
  result = run_with(retry_log, "", [flag, ("docs.md", "docs: Explain --force (#5)\n")])
  expect result.exit_code == 1 and result.stdout == ""
  expect result.stderr.contains("changelog.d/flag.md: it isn't clear whether this is a revert")
  expect run_with(retry_log, "", [flag]) == CommandResult {
    stdout: "included changelog.d/flag.md: `revert`: Add a --force flag (#5)\nversion 1.5.0 (minor)\n",
  }
}

test "a revert of part of a change doesn't cancel all of it" with scenarios {
  named = [("sync.md", "Revert part of sync (#5)\n"), ("commas.md", "fix: Quote commas (#6)\n")]
  expect dry_run(pending_sync, named) == refusal(
    1,
    "changelog.d/sync.md: a partial revert would cancel all of CHANGELOG.md:5, so reword that entry to say what's left and drop this one, or else quote just the entry that's reverted",
  )
}

test "a revert that mentions a shipped ticket isn't dropped as unreleased" with scenarios {
  named = [
    ("60.reverted.md", "Revert the change from #30\n"),
    ("60.added.md", "Resume uploads by hand\n"),
    title_note,
  ]
  expect run_with(retry_log, "", named) == refusal(
    1,
    "changelog.d/60.reverted.md: this revert would be dropped as unreleased, but #30 has shipped, so put that right after its verb if it's reverted, or else take it off the first line",
  )
}
