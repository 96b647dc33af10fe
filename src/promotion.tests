import time { Date }
import ./changelog
import ./notes { Note }
import ./release { Cut }

const stable = "## 1.4.0\n### Added\n- Themes (#1)\n### Fixed\n- Uploads (#2)\n"

fn promote(text: Str, texts: [Str] = []) -> Cut {
  pending = texts.map(each => Note { name: "note", origin: "note", text: each })
  date = Date { year: 2027, month: 1, day: 6 }
  release.cut(changelog.read("log", text), pending, date, :promotion)
}

// The new version, and its section without the heading and the blank lines.
fn section_of(done: Cut) -> Text {
  made = done.release else return "nothing to release"
  "{made.version}\n{made.section.lines()[1..].filter(line => not line.is_empty()).join("\n")}"
}

test "an entry is carried with its category, further lines and comments" {
  body = "### Fixed\n- A <!-- BREAKING (#1) -->\n  goes on\n  - B\n### Build\n- C"
  expect section_of(promote("## 1.4.1-rc.1\n{body}\n{stable}")) == "1.4.1\n{body}"
}

test "only the open candidates are carried, from the lowest in the file" {
  versions = ["1.5.0-rc.1", "1.4.1", "2.0.0b1", "1.5.0-rc.2", "1.4.1-rc.1"]
  text = versions.map(each => "## {each}\n- Fix in {each}\n").join("")
  expect section_of(promote("## Unreleased\n- Fix A\n{text}{stable}", ["fix: B"]))
    == "2.0.0\n### Fixed\n- Fix in 1.5.0-rc.2\n- Fix in 2.0.0b1\n- Fix in 1.5.0-rc.1\n- Fix A\n- B"
}

test "the carried entries count toward the version" {
  (title, next) = each(("Fixed", "1.4.1"), ("Added", "1.5.0"), ("Removed", "2.0.0"))
  expect section_of(promote("## 1.4.1-rc.1\n### {title}\n- A\n{stable}"))
    == "{next}\n### {title}\n- A"
}

test "an introduction and a later section aren't carried, and the maintainer is told" {
  done = promote("## 1.0.0-rc.1\nPlease test it.\n### Fixed\n- A\n## License\n- MIT\n")
  expect section_of(done) == "1.0.0\n### Fixed\n- A"
  expect done.warnings == [
    "log:2: this isn't an entry, so it isn't carried",
    "log:5: this ends a candidate's section, so it isn't carried",
  ]
}

test "a heading at a candidate's own level is part of it, if the categories are there too" {
  text = "### 1.0.0-rc.1\n### Fixed\n- A\n### Build\n- B\n### 0.9.0 Otter\n- C\n"
  expect section_of(promote(text)) == "1.0.0\n### Fixed\n- A\n### Build\n- B"
}
