// How the changelog's headings are read, and how the new one follows them.
import server/scenarios { CommandResult, read_file, run_command, write_file }
import ../main { refusal, run_with, with_files }
import ./samples { dry_run, libfoo_note, retry_log }

const maybe_release =
  `this may be a release, so write it like "## 1.2.0 - 2024-03-15" if it is, or else reword it`

test "the entries under a development version are released" with scenarios {
  top = "## 1.5.0-dev\n\n### Removed\n\n- Old API (#5)\n\n"
  expect dry_run(top, [("commas.md", "fix: Quote commas (#6)\n")]).stdout == """
    included CHANGELOG.md:5: Old API (#5)
    included changelog.d/commas.md: Quote commas (#6)
    version 2.0.0 (major)

    ## 2.0.0 - 2027-01-07

    ### Removed

    - Old API (#5)

    ### Fixed

    - Quote commas (#6)

    """
}

test "a version that wraps onto its own line isn't taken for a release" with scenarios {
  top =
    "## Unreleased\n\n### Changed\n\n- Update libfoo to\n7.2.1\n\n### Removed\n\n- Old API (#5)\n\n"
  expect dry_run(top) == refusal(
    1,
    "CHANGELOG.md:6: this version may be part of the entry above, so indent it if it is, or else put a blank line above it",
  )
}

test "a version that wraps in a stable release's entry isn't counted on from" with scenarios {
  log = """
    ## 1.4.0 - 2026-11-02

    ### Changed

    - Update libfoo to
    7.2.1
    - Use a sharper icon (#50)

    ## 1.3.0 - 2026-06-15

    ### Fixed

    - Retry failed uploads (#30)

    """
  with_files([("CHANGELOG.md", log)], () => {
    write_file("changelog.d/title.md", "fixed: Trim long titles (#52)\n")
    expect run_command("--date 2027-01-07") == CommandResult {
      stdout: "included changelog.d/title.md: Trim long titles (#52)\nversion 1.4.1 (patch)\n",
    }

    expect read_file("CHANGELOG.md")
      == "## 1.4.1 - 2027-01-07\n\n### Fixed\n\n- Trim long titles (#52)\n\n{log}"
  })
}

test "a release with a long heading and no marks isn't released again" with scenarios {
  title = "Version 1.4.0 - The one where we finally mended all the uploads"
  log = "Unreleased\n\nFixed:\n\n- Mend links\n\n{title}\n\nRemoved:\n\n- The v1 client\n\n"
    + "Version 1.3.0\n\n- Retry failed uploads (#30)\n"
  expect run_with(log, "") == refusal(1, "CHANGELOG.md:7: {maybe_release}")
}

test "a release that's written as a bullet isn't released again" with scenarios {
  log = "## Unreleased\n\n* **1.4.0** (2026-11-02)\n  - Retry failed uploads (#30)\n"
  expect run_with(log, "") == refusal(1, "CHANGELOG.md:3: {maybe_release}")
}

test "a release such as 2.0.0.post1 isn't followed by 2.0.0" with scenarios {
  log = retry_log.replace("1.4.0", "2.0.0.post1")
  expect run_with(log, "--dry-run", [("api.md", "removed: Old API\n")]).stdout
    .contains("\nversion 3.0.0 (major)\n\n## 3.0.0 - 2027-01-07\n")
}

test "a comparison with two dots starts at the last release" with scenarios {
  log = retry_log.replace("1.4.0", "[1.4.0](https://example.org/compare/v1.3.0..v1.4.0)")
  expect run_with(log, "--dry-run", [libfoo_note]).stdout == """
    included changelog.d/libfoo.md: Upgrade libfoo without breaking changes (#52)
    version 1.4.1 (patch)

    ## [1.4.1](https://example.org/compare/v1.4.0..v1.4.1) - 2027-01-07

    ### Fixed

    - Upgrade libfoo without breaking changes (#52)

    """
}

test "reStructuredText's underlines are read, and copied" with scenarios {
  log = """
    Changes
    =======

    Unreleased
    ----------

    Removed
    ~~~~~~~

    - Old API (#5)

    Bugfixes
    ~~~~~~~~

    - Fix a crash (#6)

    1.4.0 (2026-03-03)
    ------------------

    Bugfixes
    ~~~~~~~~

    - First (#1)

    """
  expected = """
    included CHANGES.rst:10: Old API (#5)
    included CHANGES.rst:15: Fix a crash (#6)
    included changelog.d/7.added.rst: Export to CSV (#7)
    version 2.0.0 (major)

    2.0.0 (2027-01-07)
    ------------------

    Added
    ~~~~~

    - Export to CSV (#7)

    Removed
    ~~~~~~~

    - Old API (#5)

    Bugfixes
    ~~~~~~~~

    - Fix a crash (#6)

    """
  mark = each("~", "^")
  with_files([("changelog.d/7.added.rst", "Export to CSV\n")], () => {
    write_file("CHANGES.rst", log.replace("~", mark))
    expect run_command("--date 2027-01-07 --dry-run --changelog CHANGES.rst")
      == CommandResult { stdout: expected.replace("~", mark) }
  })
}
