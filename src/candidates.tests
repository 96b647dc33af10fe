// Cuts candidates, and pulls changes from them.
import time { Date }
import ./changelog
import ./mistake { Mistake }
import ./notes { Note }
import ./release { Cut, Kind }
import ./report
import ./version { Stage }

fn cut_with(text: Str, texts: [Str], kind: Kind) -> Cut {
  pending = texts.map(each => Note { name: "note", origin: "note", text: each })
  release.cut(changelog.read("log", text), pending, Date { year: 2027, month: 1, day: 6 }, kind)
}

// The report's last line, or else the refusal.
fn outcome(text: Str, texts: [Str], kind: Kind) -> Text {
  done = cut_with(text, texts, kind) catch Mistake(mistake) { return mistake.message }
  report.text(done).trim_end().cut_last_text("version ").1 else "nothing to release"
}

fn next_after(versions: Str, note: Str, stage: Stage) -> Text {
  outcome(versions.words().map(each => "## {each}\n").join(""), [note], :candidate(stage))
}

test "a candidate is numbered on from the highest with its label and three numbers" {
  expect next_after("1.5.0-rc.9 1.4.0", "fix: A", :rc) == "1.5.0-rc.10 (patch)"
  expect next_after("1.5.0-rc.9 1.4.0", "removed: A", :rc) == "2.0.0-rc.1 (major)"
  expect next_after("1.5.0-rc.9 1.5.0-rc.10 1.5.0-beta.12", "feat: A", :rc) == "1.5.0-rc.11 (minor)"
  expect next_after("1.5.0-alpha.3 1.4.1-beta.7", "fix: A", :beta) == "1.5.0-beta.1 (patch)"
  expect next_after("1.5.0 1.5.0-rc.2", "fix: A", :alpha) == "1.5.1-alpha.1 (patch)"
  expect next_after("", "feat: A", :alpha) == "0.1.0-alpha.1 (minor)"
}

test "a later label or another form is named, if it has the same three numbers" {
  other = each("1.5.0-rc.1", "1.5.0rc1", "1.5b2", "1.5.0-dev.3", "1.5.0-beta")
  versions = "{each("", "1.5.0-beta.1 ")}{other} 1.4.0"
  expect next_after(versions, "fix: A", :beta).contains(" wouldn't come after {other}, ")
  expect next_after(versions, "removed: A", :beta) == "2.0.0-beta.1 (major)"
  expect outcome("## {other}\n## 1.4.0\n", ["fix: A"], :stable) == "1.5.0 (patch)"
}

test "the links at the foot move on from one candidate to the next" {
  var text = "## [Unreleased]\n\n## [1.4.0]\n\n[Unreleased]: x/compare/v1.4.0...HEAD\n"
  for _ in 0..2 {
    text = cut_with(text, ["feat: A"], :candidate(:rc)).release?.parts.joined() else ""
  }

  expect text.ends_with("""
    [Unreleased]: x/compare/v1.5.0-rc.2...HEAD
    [1.5.0-rc.2]: x/compare/v1.5.0-rc.1...v1.5.0-rc.2
    [1.5.0-rc.1]: x/compare/v1.4.0...v1.5.0-rc.1

    """)
}
