import ./helpers { cut_with }

fn after(text: Str, texts: [Str] = []) -> Text {
  done = cut_with(text, texts) catch Mistake(e) { return "{e.origin}: {e.message}" }
  done.release?.parts.joined() else "nothing to release"
}

test "typed entries and notes become one section, and the rest of the file stays" {
  before = """
    # Changelog

    ## [Unreleased]
    <!-- Add yours here. -->
    ### Fixed
    - Their contrast (#12)
    ### Removed
    - The old flag (#13)

    ## [1.2.0] - 2024-03-15
    ### Fixed
    * A crash (#7)

    [Unreleased]: x/compare/v1.2.0...HEAD
    """
  expect after(before, ["added: Themes (#12)", "revert: #13", "Revert #7, which was slow"]) == """
    # Changelog

    ## [Unreleased]

    <!-- Add yours here. -->

    ## [1.3.0] - 2027-01-06
    ### Added
    * Themes; Their contrast (#12)
    ### Reverted
    * Revert #7, which was slow

    ## [1.2.0] - 2024-03-15
    ### Fixed
    * A crash (#7)

    [Unreleased]: x/compare/v1.3.0...HEAD
    [1.3.0]: x/compare/v1.2.0...v1.3.0

    """
}

test "the first release can go in an empty file, or below a title" {
  section_text = "## 0.0.1 - 2027-01-06\n\n### Fixed\n\n- A\n"
  expect after("", ["fix: A"]) == section_text
  expect after(each("# Log", "# Log\n", "# Log\n\n"), ["fix: A"]) == "# Log\n\n{section_text}"
}

test "line endings, a byte-order mark and rules between releases are followed" {
  released = "1.1.0\r\n=====\r\n+ B \n\r\n---\r\n1.0.0\r\n====="
  expect after("\u{feff}{released}", ["fix: A"])
    == "\u{feff}1.1.1 - 2027-01-06\r\n{"=".repeat(18)}\r\nFixed\r\n-----\r\n+ A\r\n\r\n---\r\n\r\n{released}"
}

test "a version that was penciled in gives way to the one that's needed" {
  expect after("## 1.0.1 (Unreleased)\n- BREAKING A\n## 1.0.0\n")
    .starts_with("## Unreleased\n\n## 2.0.0 - ")
}

test "a version with a number of four digits is counted on from" {
  (last, next) = each(("1.2.999", "1.2.1000"), ("1.2.2024", "1.2.2025"), ("2024.3.1", "2024.3.2"))
  expect after("## {last} - 2024-03-15\n## 1.1.0 - 2023-03-15\n", ["fix: A"])
    .starts_with("## {next} - 2027-01-06\n")
}

test "nothing is released if nothing survives" {
  expect after("## Unreleased\n## 1.0.0\n") == "nothing to release"
  expect after("## Unreleased\n- A (#1)\n## 1.0.0\n", ["Revert #1"]) == "nothing to release"
}

test "an entry that's repeated under Reverted is taken back" {
  reverted = "## Unreleased\n### Reverted\n- Add A\n"
  expect after("{reverted}### Added\n- Add A\n## 1.0.0\n") == "nothing to release"
  expect after("{reverted}## 1.0.0\n### Added\n- Add A\n")
    == "## Unreleased\n\n## 2.0.0 - 2027-01-06\n### Reverted\n- Add A\n\n## 1.0.0\n### Added\n- Add A\n"
}

test "a note can't pass for a release" {
  expect after("## 1.0.0\n", ["fix: A\n\n## 9.0.0 - 2027-01-01"]).contains("wouldn't read back")
}

test "a note can't close a comment over the new heading" {
  expect after("## Unreleased\n<!--\n\n## 1.0.0\n", ["fix: A\n-->"])
    .starts_with("log: the new section wouldn't read back")
}

test "reverts that undo each other are refused" {
  expect after("", ["Revert #1 (#2)", "Revert #2 (#1)"]).ends_with("in a circle")
}

test "a release that's dated by its month isn't taken for pending entries" {
  released = "### 1.2.0 (March 2024)\n- Add A\n"
  expect after("## Unreleased\n\n{released}", ["fix: B"])
    == "## Unreleased\n\n### 1.2.1 - 2027-01-06\n#### Fixed\n- B\n\n{released}"
}

test "a heading that may be a release's stops the release" {
  line = each("### 1.2.0 Otter", "## My Lib 1.2.0", "<h2>1.2.0</h2>")
  expect after("## Unreleased\n{line}\n- Add A\n", ["fix: B"])
    .starts_with("log:2: this may be a release")
}

test "the version doesn't go back past a newest release whose number can't be read" {
  line = each("## 1.2.2024", "## v2 - 2024-03-15")
  expect after("{line}\n- A\n## 1.1.0\n", ["fix: B"]).starts_with("log:1: this may be a release")
}

test "pending entries aren't taken for released ones" {
  top = each(
    "## [Unreleased] - 2026-12-01",
    "## 1.3.0 (in development)",
    "## Unreleased\n### Deprecated in 1.3.0, gone on 2027-06-01",
  )
  done = cut_with("{top}\n### Removed\n- A\n## 1.2.0\n", ["fix: B"])
  expect done.changes.size == 2
    and done.release?.version == version.Version { major: 2, minor: 0, patch: 0 }
}

test "a changelog whose lines end in CR alone isn't wiped out" {
  expect after("## Unreleased\r- A\r## 1.0.0\r- B\r", ["fix: C"])
    == "log:1: a line ends in CR alone, so save the file with LF or CR LF endings"
}

test "a revert with a scope or emphasis cancels its target" {
  revert = each(
    "- revert(ui): #5",
    "- fix(ui): revert #5",
    "- **Reverted** #5",
    "### Reverted\n- feat!: Sync (#5)",
    "### Reverted features\n- Sync (#5)",
  )
  expect after("## Unreleased\n- feat!: Sync (#5)\n{revert}\n## 1.0.0\n") == "nothing to release"
}

test "a revert with several tickets or quotations doesn't take back the wrong ones" {
  log = "## Unreleased\n- Add sync (#5)\n- Fix login (#7)\n## 1.0.0\n- Add themes (#1)\n"
  expect after(log, ["Revert sync (#5) (#9)"]).contains("## 1.0.1 ")
  revert = each("Reverted sync (#5), which broke login (#7)", `Revert "Add sync" and "Add themes"`)
  expect after(log, [revert]).starts_with("note: it isn't clear what this reverts")
}

test "a removal or a revert isn't overlooked in a nested list" {
  expect after("## Unreleased\n### Fixed\n- CLI\n  - Removed: a flag\n## 1.0.0\n").contains("2.0.0")
  typed = each(
    "- Fix the CLI\n  - Revert #1",
    "- Added:\n  - A (#5)\n  - B (#6)\n- Revert #5",
    "- Add A (#5)\n  - BREAKING: drop B (#6)\n- Revert #5",
  )
  expect after("## Unreleased\n{typed}\n## 1.0.0\n- Add Z (#1)\n").starts_with("log:2: the line")
}

test "a revert of a shipped ticket doesn't cancel a pending entry that's only worded the same" {
  log = "## Unreleased\n- Update the docs\n## 1.0.0\n- Update the docs (#2)\n"
  expect after(log, [`Revert "Update the docs (#2)"`]).starts_with("note: the revert's words fit")
  expect after(log, ["Revert #2"]).contains("- Update the docs\n\n### Reverted\n- Revert #2\n")
}

test "a comment in a typed entry is kept, and is no mark or ticket" {
  fixes = "- Fix A <!-- Say BREAKING if it is -->\n- Fix B <!-- like (#5) -->\n"
  expect after("## Unreleased\n{fixes}- Add C (#5)\n## 1.0.0\n", ["Revert #5"])
    == "## Unreleased\n\n## 1.0.1 - 2027-01-06\n\n### Fixed\n\n{fixes}\n## 1.0.0\n"
}

test "a comment that was released with its entry is still no mark or ticket" {
  released = "## 1.0.0\n- Fix A (#1) <!-- Say BREAKING if it is, like (#5) -->\n"
  expect after(released, ["Revert #1"]).starts_with("## 1.0.1 ")
  expect after(released, ["feat: B (#5)", "Revert #5"]) == "nothing to release"
}

test "a comment stays where it was typed, unless that place is gone" {
  (typed, released) = each(
    ("- <!-- c --> fix: A (#1)", "- <!-- c --> A (#1)"),
    ("- fix: <!-- c --> A (#1)", "- <!-- c --> A (#1)"),
    ("- fix: A\n  <!-- c -->\n\n  <!-- d -->\n  B", "- A\n  <!-- c -->\n\n  <!-- d -->\n  B"),
    ("- fix: A <!-- c --> (#1)\n- fix: B (#1)", "- A <!-- c -->; B (#1)"),
    ("- fix: A (#1) <!-- c -->\n- fix: B (#1)", "- A; B (#1) <!-- c -->"),
    ("- fix: A (#1)\n- fix: <!-- c --> A (#1)", "- A (#1) <!-- c -->"),
  )
  expect after("## Unreleased\n{typed}\n").ends_with("### Fixed\n\n{released}\n")
}

test "a comment in a heading, or one that runs on below an entry, doesn't change the version" {
  top = each(
    "## Unreleased\n### Fixed <!-- not removed -->\n- A",
    "## Unreleased <!-- 2.0.0, due 2027-06-01 -->\n- Fix A",
    "## Unreleased\n- Fix A <!-- or:\n- Remove B\n-->",
  )
  expect after("{top}\n## 1.0.0\n").contains("## 1.0.1 - ")
}

test "a wrapped version doesn't hide a released entry's words, or the next one's category" {
  log = "## 1.4.0\n### Fixed\n- Update libfoo to\n7.2.1\n- Uploads (#2)\n"
  done = cut_with(log, [each(`Revert "Update libfoo to 7.2.1"`, "Revert #2")])
  expect done.warnings.is_empty()
    and done.release?.version == version.Version { major: 1, minor: 4, patch: 1 }
}
