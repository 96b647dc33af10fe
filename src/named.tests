// Cuts releases whose version is named.
import ./drawn { Item }
import ./helpers { cut_notes, cut_with, saved_text }
import ./looks { Look }
import ./mistake { Mistake }
import ./notes { Note }
import ./report
import ./version { Kind }

// The new version, or else the refusal.
fn outcome(name: Str?, text: Str, texts: [Str], kind: Kind = :stable) -> Text {
  done = cut_with(text, texts, kind, name) catch Mistake(e) { return e.message }
  done.release.map(made => "{made.version}") else "nothing to release"
}

fn log_of(versions: Str) -> Text {
  versions.words().map(each => "## {each}\n- Fix it\n").join("")
}

test "a name has to be above the highest version, wherever that is in the file" {
  text = log_of(each("1.10.0 1.9.0 1.2", "1.9.0 v1.10.0 1.10.0-rc.1", "1.10.0-rc.1 1.9.0 1.10.0"))
  (name, kind) = (each("0.0.0", "1.9.1", "1.10.0"), each(Kind.stable, :candidate(:rc)))
  expect outcome(name, text, [each("fix: A", "removed: A")], kind).contains(" after 1.10.0, ")
  expect outcome("1.10.1", text, ["feat: A"]) == "1.10.1"
}

test "the first release can have any name" {
  name = each("0.0.0", "0.0.1", "7.3.9", "9223372036854775806.0.0")
  expect outcome(name, "", ["feat: A"]) == name
}

test "a named candidate is numbered on, and can't go back to an earlier label" {
  text = log_of("2.0.0-rc.9 2.0.0-rc.10 2.0.0-beta.12 1.4.0")
  expect outcome("2.0.0", text, ["fix: A"], :candidate(:rc)) == "2.0.0-rc.11"
  expect outcome("2.0.1", text, ["fix: A"], :candidate(:beta)) == "2.0.1-beta.1"
  expect outcome("2.0.0", text, ["fix: A"], :candidate(:beta)).contains(" after 2.0.0-rc.10, ")
  expect outcome("2.0.0", log_of("2.0rc1"), ["fix: A"], :candidate(:rc)).contains(" after 2.0rc1, ")
  expect outcome("2.0.0", text, ["fix: A"], each(Kind.stable, :promotion)) == "2.0.0"
  expect outcome("1.5.0", text, [], :promotion).contains(" after 2.0.0-rc.10, ")
}

test "a promotion doesn't remember its candidate's name" {
  text = "## 1.4.1-rc.1\n### Changed\n- A\n## 1.4.0\n"
  expect outcome(none, text, [], :promotion) == "1.5.0"
  expect outcome("1.4.1", text, [], :promotion) == "1.4.1"
}

const stable = "## 1.4.0\n### Added\n- Themes (#1)\n"
const breaking_refusal = "a breaking change survives"

test "whatever makes a change breaking, its name needs a new first number" {
  (top, texts, kind) = each(
    ("", [each("removed: A", "fix!: A", "Revert #1")], each(Kind.stable, :candidate(:rc))),
    ("## Unreleased\n### Removed\n- A\n", ["fix: B"], Kind.stable),
    ("## 1.4.1-rc.1\n### Removed\n- A\n", ["fix: B"], Kind.promotion),
  )
  expect outcome(each("1.4.1", "1.99.0"), top + stable, texts, kind).starts_with(breaking_refusal)
  name = each("2.0.0", "2.1.3", "5.0.0")
  expect outcome(name, top + stable, texts, kind).trim_suffix("-rc.1") == name
}

test "a breaking change needs a first number above 0, which only candidates may have had" {
  expect outcome("0.10.0", each("", "## 0.9.3\n"), ["removed: A"]).starts_with(breaking_refusal)
  expect outcome("2.0.0", "## 2.0.0-rc.1\n{stable}", ["removed: A"]) == "2.0.0"
}

test "a breaking change that's canceled doesn't stand in a name's way" {
  expect outcome("1.4.1", stable, ["removed: A (#5)", "Revert #5", "feat: B"]) == "1.4.1"
  expect outcome("1.4.1", "## 1.4.1-rc.1\n- Remove A (#5)\n{stable}", ["Revert #5"], :promotion)
    == "1.4.1"
}

test "the links get the name, with a v if the file's tags have one" {
  (name, mark) = (each("3.0.0", "v3.0.0"), each("", "v"))
  (old_range, range) =
    ("x/compare/{mark}1.3.0...{mark}1.4.0", "x/compare/{mark}1.4.0...{mark}3.0.0")
  (text, expected) = each(
    ("## [{mark}1.4.0]({old_range})\n", "## [{mark}3.0.0]({range}) - "),
    ("## [1.4.0]\n\n[1.4.0]: {old_range}\n", "\n[3.0.0]: {range}\n"),
    (
      "## [1.4.0]\n\n[Unreleased]: x/compare/{mark}1.4.0...HEAD\n",
      "\n[Unreleased]: x/compare/{mark}3.0.0...HEAD\n[3.0.0]: {range}\n",
    ),
  )
  expect saved_text(cut_with(text, ["fix: A"], :stable, name)).contains(expected)
}

test "a name that looks like a date is still the version" (look: Look) {
  name = each("2027.1.6", "2027.12.31", "6.1.2027", "31.12.2027")
  expect outcome(name, look.old_releases(), ["fix: A"]) == name
}

fn written(entries: [drawn.Entry]) -> List<Note> {
  List.filled_by(entries.size, at => {
    (name, text) = entries[at].note(at)
    Note { name, origin: name, text }
  })
}

// The release without a name is the one that model.tests checks.
test "a name changes only the version, or is refused if it's too low or hides a breaking change" (
  earlier: List<Item>,
  later: List<Item>,
  look: Look,
  numbers: [u8; 3],
) {
  opening = Item { content: :ordinary(:fix, none, none), shape: :plain, place: :labeled }
  pending = written(drawn.entries_of([opening] + earlier + later))
  first = cut_with(look.old_releases(), ["fix: A"], :candidate(:beta), "1.5.0").release
  second = cut_notes(first?.parts.joined() else "", pending[..earlier.size + 1], :candidate(:beta))
  open = (second.release else first) else panic("A survives")
  (text, rest) = (open.parts.joined(), pending[earlier.size + 1..])

  kind = each(Kind.stable, :candidate(:rc), :promotion)
  (major, minor, patch) = (Int(numbers[0] % 3) + 1, Int(numbers[1] % 8), Int(numbers[2] % 2))
  (name, picked) = ("{major}.{minor}.{patch}", cut_notes(text, rest, kind))
  usual = picked.release else {
    expect report.text(cut_notes(text, rest, kind, name)) == report.text(picked)
    return
  }

  is_too_low = (major, minor, patch) < (open.version.major, open.version.minor, open.version.patch)
  hides_breaking = major == 1 and report.text(picked).ends_with("(major)\n")
  done = cut_notes(text, rest, kind, name) catch Mistake(mistake) {
    expect is_too_low or hides_breaking
    expect mistake.message.contains(if is_too_low { " {open.version}, " } else { breaking_refusal })
    return
  }

  expect not is_too_low and not hides_breaking
  label = if kind is :candidate(_) { "-rc.1" } else { "" }
  expect report.text(done)
    == "{report.text(picked).cut_last_text("version ").0}version {name}{label} (named)\n"
  expect done.warnings == picked.warnings

  // These numbers are as long as the picked ones, so even an underline is the same.
  expect done.release?.parts.joined()
    == usual.parts.joined().replace_first("{usual.version}", name + label)
}
