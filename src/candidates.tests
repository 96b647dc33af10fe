// Cuts candidates, and pulls changes from them.
import ./helpers { cut_with, saved_text }
import ./mistake { Mistake }
import ./report
import ./version { Kind, Stage }

// The report's last line, or else the refusal.
fn outcome(text: Str, texts: [Str], kind: Kind) -> Text {
  done = cut_with(text, texts, kind) catch Mistake(mistake) { return mistake.message }
  report.text(done).trim_end().cut_last_text("version ").1 else "nothing to release"
}

fn next_after(versions: Str, note: Str, stage: Stage) -> Text {
  outcome(versions.words().map(each => "## {each}\n").join(""), [note], :candidate(stage))
}

test "a candidate is numbered on from the highest with its label and three numbers" {
  expect next_after("1.5.0-rc.9 1.4.0", "fix: A", :rc) == "1.5.0-rc.10 (patch)"
  expect next_after("1.5.0-rc.9 1.4.0", "removed: A", :rc) == "2.0.0-rc.1 (major)"
  expect next_after("2.1.0-rc.9 1.4.0", "removed: A", :rc) == "2.1.0-rc.10 (major)"
  expect next_after("1.5.0-rc.9 1.5.0-rc.10 1.5.0-beta.12", "feat: A", :rc) == "1.5.0-rc.11 (minor)"
  expect next_after("1.5.0-alpha.3 1.4.1-beta.7", "fix: A", :beta) == "1.5.0-beta.1 (patch)"
  expect next_after("1.5.0 1.5.0-rc.2", "fix: A", :alpha) == "1.5.1-alpha.1 (patch)"
  expect next_after("", "feat: A", :alpha) == "0.1.0-alpha.1 (minor)"
}

test "a later label or another form is named, if it has the same three numbers" {
  other = each("1.5.0-rc.1", "1.5.0rc1", "1.5b2", "1.5.0-dev.3", "1.5.0-beta")
  versions = "{each("", "1.5.0-beta.1 ")}{other} 1.4.0"
  expect next_after(versions, "fix: A", :beta).contains(" wouldn't come after {other}, ")
  expect next_after(versions, "removed: A", :beta) == "2.0.0-beta.1 (major)"
  expect outcome("## {other}\n## 1.4.0\n", ["fix: A"], :stable) == "1.5.0 (patch)"
}

test "without a promotion, nothing is carried" {
  expect cut_with(candidate + stable, ["fix: A"], each(Kind.stable, :candidate(:rc))).changes.size
    == 1
}

test "the links at the foot move on from one candidate to the next" {
  var text = "## [Unreleased]\n\n## [1.4.0]\n\n[Unreleased]: x/compare/v1.4.0...HEAD\n"
  for _ in 0..2 {
    text = saved_text(cut_with(text, ["feat: A"], :candidate(:rc)))
  }

  expect text.ends_with("""
    [Unreleased]: x/compare/v1.5.0-rc.2...HEAD
    [1.5.0-rc.2]: x/compare/v1.5.0-rc.1...v1.5.0-rc.2
    [1.5.0-rc.1]: x/compare/v1.4.0...v1.5.0-rc.1

    """)
}

const candidate = """
  ## 1.4.1-rc.1
  This one has #9 too.
  ### Added
  - Sync (#5)
  - Export; quote commas (#6)
  - Resume uploads (#2)
  ### Removed
  - Flag (breaking) (#7)

  """

const stable = "## 1.4.0\n### Added\n- Themes (#1)\n### Fixed\n- Uploads (#2)\n"

fn after_typing(typed: Str, released: Str = candidate + stable) -> Text {
  outcome("## Unreleased\n{typed}\n{released}", [], each(Kind.stable, :candidate(:rc)))
    .replace("-rc.2", "")
    .replace("-rc.1", "")
}

test "pulling what only a candidate shipped is a patch, however it's worded" {
  typed = each(
    "- Revert {each("#5", "#7", "#9", "#5 and #6", `"Sync"`, `"quote commas"`, `"Gone (#5)"`)}",
    `- Revert "Flag (breaking)"`,
    "### Changed\n- Reverted sync (#5)",
    "### Reverted\n- {each("feat: Sync", "removed: Flag (#7)")}",
    "- Add fonts (#8)\n### Changed\n- Revert #5 and #8",
  )
  expect after_typing(typed) == "1.4.1 (patch)"
}

test "a revert with a breaking mark of its own, or filed as a removal, is still major" {
  typed = each(
    "{each("", "### Reverted\n")}- {each("revert!: #5", "Revert!: #5", "Revert #5 (breaking)")}",
    "- Revert \"Sync\"\n\n  BREAKING CHANGE: its files are gone",
    "### {each("Breaking", "Removed")}\n- Revert #5",
  )
  expect after_typing(typed) == "2.0.0 (major)"
}

test "a revert that goes past the open candidates is as serious as what else it undoes" {
  expect after_typing("- Revert #5 and #1") == "2.0.0 (major)"
  expect after_typing("- Revert #5 and #99") == "1.5.0 (minor)"
  expect after_typing("- Revert #2") == "1.4.1 (patch)"
}

test "a candidate isn't open once a stable version is as high, wherever that is in the file" {
  later = "## {each("1.4.1", "1.5.0")}\n"
  released = each(later + candidate + stable, candidate + stable + later)
  expect after_typing("- Revert #5", released) == "2.0.0 (major)"
  expect after_typing("- Revert #5", "## 1.3.9\n{candidate}{each("", stable)}") == "1.4.1 (patch)"
}
