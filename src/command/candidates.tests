// Cutting candidates with --pre, and promoting them.
import server/scenarios { CommandResult, read_file, run_command }
import ../main { refusal, run_with, with_files }
import ./samples { first_candidate, pending_sync, retry_log, run_on, shipped_log }

test "a candidate has its label in the report, the heading and the link" with scenarios {
  log = "{pending_sync}## [1.4.0](https://example.org/compare/v1.3.0...v1.4.0) - 2026-11-02\n\n### Added\n\n- Dark theme (#21)\n"
  files = [("CHANGELOG.md", log[..]), ("changelog.d/api.md", "removed: Old API (#8)\n")]
  with_files(files, () => {
    expect run_command("--date 2027-01-07 --dry-run --pre rc").stdout == """
      included CHANGELOG.md:5: Live sync (#5)
      included changelog.d/api.md: Old API (#8)
      version 2.0.0-rc.1 (major)

      ## [2.0.0-rc.1](https://example.org/compare/v1.4.0...v2.0.0-rc.1) - 2027-01-07

      ### Added

      - Live sync (#5)

      ### Removed

      - Old API (#8)

      """
  })
}

test "a beta can't follow an rc" with scenarios {
  expect run_on(first_candidate, "--pre beta", [("crash.md", "fixed: Stop a crash (#6)\n")])
    == refusal(
      1,
      "CHANGELOG.md: 1.5.0-beta.1 wouldn't come after 1.5.0-rc.1, so give a later label or cut the stable release",
    )
}

test "a candidate needs a known label, and something to release" with scenarios {
  label = each("", "gamma", "RC", "r", "rc.1")
  expect run_on(pending_sync, "--pre {label}").exit_code == 2
  expect run_on(first_candidate, "--pre {each("beta", "rc")}").exit_code == 3
}

test "pulling a feature from a candidate is a patch" with scenarios {
  top = first_candidate.replace("rc.1", "rc.9")
  expect run_on(top, "--dry-run --pre rc", [("sync.md", "revert: #5\n")]).stdout == """
    included changelog.d/sync.md: Revert #5
    version 1.5.0-rc.10 (patch)

    ## 1.5.0-rc.10 - 2027-01-07

    ### Reverted

    - Revert #5

    """
}

test "a removal starts the candidates of a major version, and they're promoted together"
    with scenarios {
  log = first_candidate + shipped_log
  files = [
    ("CHANGELOG.md", log[..]),
    ("changelog.d/api.md", "removed: Old API (#8)\n"),
    ("changelog.d/csv.md", "fixed: quote commas (#41)\n"),
  ]
  section = """
    ## 2.0.0 - 2027-01-07

    ### Added

    - Live sync (#5)
    - Export to CSV; quote commas (#41)

    ### Removed

    - Old API (#8)

    """
  report = """
    carried CHANGELOG.md:15: Live sync (#5)
    carried CHANGELOG.md:16: Export to CSV (#41)
    carried CHANGELOG.md:5: Old API (#8)
    carried CHANGELOG.md:9: quote commas (#41)
    version 2.0.0 (major)

    """
  with_files(files, () => {
    expect run_command("--date 2027-01-07 --pre beta").stdout == """
      included changelog.d/api.md: Old API (#8)
      included changelog.d/csv.md: quote commas (#41)
      version 2.0.0-beta.1 (major)

      """
    before = read_file("CHANGELOG.md") else panic("it was saved")
    expect run_command("--date 2027-01-07 --dry-run --promote")
      == CommandResult { stdout: "{report}\n{section}" }
    expect read_file("CHANGELOG.md") == before
    expect run_command("--date 2027-01-07 --promote") == CommandResult { stdout: report }
    expect read_file("CHANGELOG.md") == "{section}\n{before}"
  })
}

test "a promotion needs an open candidate, and takes no label" with scenarios {
  closed = "## 1.5.0 - 2026-12-08\n\n### Fixed\n\n- Stop a crash (#6)\n\n{first_candidate}"
  expect run_on(each("", closed), "--promote", [("csv.md", "fixed: quote commas (#41)\n")])
    == refusal(
      1,
      "CHANGELOG.md: there's no candidate to promote, since no pre-release is above every stable version",
    )
  expect run_on(first_candidate, "--promote --pre rc").exit_code == 2
  expect run_on("## 1.5.0-rc.1\n", "--promote") == refusal(3, "there's nothing to release")
}

test "a candidate that's already a new major version keeps its numbers" with scenarios {
  log = "## 2.1.0-rc.1 - 2026-12-02\n\n### Removed\n\n- The v1 client (#8)\n\n"
    + retry_log.replace("1.4.0", "1.4.0.post1")
  expect run_with(log, "--promote --dry-run").stdout == """
    carried CHANGELOG.md:5: The v1 client (#8)
    version 2.1.0 (major)

    ## 2.1.0 - 2027-01-07

    ### Removed

    - The v1 client (#8)

    """
}

test "a candidate's revert is left out with what it reverts, unless that's older" with scenarios {
  later = """
    ## 1.5.0-rc.3 - 2026-12-20

    ### Added

    - Live sync, rebuilt (#5)

    ## 1.5.0-rc.2 - 2026-12-10

    ### Reverted

    - Revert #5
    - Revert #30


    """
  named = [("csv.md", "fixed: quote commas (#41)\n")]
  expect run_on(later + first_candidate, "--dry-run --promote", named).stdout == """
    canceled CHANGELOG.md:18: Live sync (#5) [reverted by CHANGELOG.md:11]
    carried CHANGELOG.md:19: Export to CSV (#41)
    canceled CHANGELOG.md:11: Revert #5 [what it reverts was only in a candidate]
    carried CHANGELOG.md:12: Revert #30
    carried CHANGELOG.md:5: Live sync, rebuilt (#5)
    included changelog.d/csv.md: quote commas (#41)
    version 1.5.0 (minor)

    ## 1.5.0 - 2027-01-07

    ### Added

    - Export to CSV; quote commas (#41)
    - Live sync, rebuilt (#5)

    ### Reverted

    - Revert #30

    """
}

test "a pending revert leaves a candidate's entry out, unless it quotes just a part"
    with scenarios {
  top = "## 2.0.0-rc.1 - 2026-12-01\n\n### Added\n\n- Export to CSV; quote commas (#41)\n\n### Removed\n\n- Old API (#8)\n\n"
  named = [("api.md", "revert: #8\n"), ("commas.md", "Revert \"quote commas\"\n")]
  expect run_on(top, "--dry-run --promote", named).stdout == """
    carried CHANGELOG.md:5: Export to CSV; quote commas (#41)
    canceled CHANGELOG.md:9: Old API (#8) [reverted by changelog.d/api.md]
    included changelog.d/api.md: Revert #8
    included changelog.d/commas.md: Revert "quote commas"
    version 2.0.0 (minor)

    ## 2.0.0 - 2027-01-07

    ### Added

    - Export to CSV; quote commas (#41)

    ### Reverted

    - Revert #8
    - Revert "quote commas"

    """
}

test "reverting one part of a joined entry doesn't drop the rest from a promotion" with scenarios {
  log = "## 1.5.0-rc.2 - 2026-12-09\n\n### Reverted\n\n- Revert #50\n\n"
    + "## 1.5.0-rc.1 - 2026-12-02\n\n### Added\n\n- Export to CSV (#48); Quote commas (#50) (#41)\n\n"
  expect run_with(log + retry_log, "--promote --dry-run") == CommandResult {
    stdout: """
      carried CHANGELOG.md:11: Export to CSV (#48); Quote commas (#50) (#41)
      carried CHANGELOG.md:5: Revert #50
      version 1.5.0 (minor)

      ## 1.5.0 - 2027-01-07

      ### Added

      - Export to CSV (#48); Quote commas (#50) (#41)

      ### Reverted

      - Revert #50

      """,
  }
}

test "a candidate's revert that mentions an older ticket is carried with its target"
    with scenarios {
  top = "## 1.5.0-rc.2 - 2026-12-09\n\n### Reverted\n\n- Revert #44, which broke #30\n\n"
    + "## 1.5.0-rc.1 - 2026-12-02\n\n### Added\n\n- Live sync (#44)\n\n"
  expect run_on(top, "--promote --dry-run") == CommandResult {
    stdout: """
      carried CHANGELOG.md:11: Live sync (#44)
      carried CHANGELOG.md:5: Revert #44, which broke #30
      version 1.5.0 (minor)

      ## 1.5.0 - 2027-01-07

      ### Added

      - Live sync (#44)

      ### Reverted

      - Revert #44, which broke #30

      """,
    stderr: "cut-release: warning: CHANGELOG.md:5: this would be refused if pending, so it's carried as it stands\n",
  }
}
