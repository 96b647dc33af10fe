// The edge between what's pending and what's released, however the headings there are worded.
import ./helpers { cut_with, saved_text }
import ./mistake { Mistake }
import ./release { Cut }

fn cut_with_fix(text: Str) -> Cut { cut_with(text, ["fix: New"]) }

fn version_of(done: Cut) -> Text { "{done.release?.version else panic("the fix survives")}" }

// Either the section stays and is counted on from, or the maintainer is asked about its heading.
fn check_is_released(top: Str, released: Str, next: Str = "2.0.1") {
  done = cut_with_fix(top + released) catch Mistake(mistake) {
    expect mistake.origin == "log:{top.count("\n") + 1}"
    expect mistake.message.starts_with("this may be a release")
    return
  }

  expect done.changes.size == 1 and version_of(done) == next
  expect done.release is some(made) and made.parts.joined().ends_with(released)
}

test "a release is never rewritten or passed over, whatever its heading says" {
  marks = each("# TITLE", "## TITLE", "### TITLE", "TITLE\n-----", "**TITLE**", "TITLE")
  name = each("", "v", "Lib ", "My Lib ", "What's new in ")
  remark = each("", " - 2024-03-15", " (March 2024)", " Otter", " \"Sea Otter\"")
  heading = marks.replace("TITLE", "{name}NUMBER{remark}")
  newest = heading.replace("NUMBER", each("2.0.0", "2.0"))
  older = each("", "{heading.replace("NUMBER", "1.0.0")}\n\n- Remove B\n")
  body = each("- Add A", "#### Added\n- Add A")
  check_is_released(each("", "# Log\n\n## Unreleased\n\n"), "{newest}\n\n{body}\n\n{older}")
}

test "only the file's title is let off for the word changelog" {
  check_is_released("# Changelog of Lib 2.0\n", "{each("##", "###")} Changelog for 2.0.0\n- A\n")
}

test "the newest release is counted on from, whatever numbers it has" (
  major: u8,
  minor: u8,
  patch: u16,
) {
  (first, second, third) = (Int(major) % 30 + 1, Int(minor) % 12 + 1, Int(patch))
  (number, next) = each(
    ("{first}", "{first}.0.1"),
    ("{first}.{second}.{third}", "{first}.{second}.{third + 1}"),
    ("{first}.{second}.2024", "{first}.{second}.2025"),
    ("2024.{second}.{first}", "2024.{second}.{first + 1}"),
  )
  title = each("N", "vN", "[N]", "Version N").replace("N", number) + each("", " - 2024-03-15")
  check_is_released("## Unreleased\n", "## {title}\n- A\n## 0.9.0\n", next)
}

test "a version that's only mentioned doesn't stop a release" {
  line = each("### Node 18.0.0", "### Upgrading to 2.0", "Needs Node 18.0", "### 1.0.0 users")
  done = cut_with_fix("# Lib 1.0 notes\n## Unreleased\n{line}\n- Fix A\n## 1.0.0\n")
  expect done.changes.size == 2 and version_of(done) == "1.0.1"
}

test "a breaking entry is released, however its section says that it's pending" {
  pending =
    each("Unreleased", "UNRELEASED", "in development", "upcoming", "not yet released", "TBA")
  blank_date = each("YYYY-MM-DD", "2027-XX-XX", "2027-01-??", "TBD")
  title = each(
    "[Unreleased]{each("", " - 2026-12-01", " (as of May 1, 2026)", " - {blank_date}")}",
    "v1.3.0 ({pending})",
    "[1.3.0] - {each(copy pending, copy blank_date)}",
  )
  done = cut_with_fix("{each("#", "##", "###")} {title}\n#### Removed\n- A\n## 1.2.0\n")
  expect done.changes.size == 2 and version_of(done) == "2.0.0"
}

test "a sentence with a version and a date is no release, above the releases or among them" {
  line = "### {each("Deprecated in", "Node", "Support for")} 18.0.0"
    + "{each(", gone on", " ends", " is dropped by")} {each("2027-06-01", "June 1, 2027")}\n"
  (above, among) = each((line[..], ""), ("", line[..]))
  done = cut_with_fix("## Unreleased\n{above}### Removed\n- A\n## 1.2.0\n{among}- B\n")
  expect done.changes.size == 2 and version_of(done) == "2.0.0"
}

test "a release stays, however the lines end" (choices: [u8; 6]) {
  endings = choices.map(choice => ["\n", "\r\n", "\r"][Int(choice) % 3])
  lines = ["# Log", "## Unreleased", "- Fix A", "## 2.0.0", "### Added", "- B"]
  written = List.filled_by(6, at => lines[at] + endings[at])
  done = cut_with_fix(written.join("")) catch Mistake(mistake) {
    expect mistake.message.contains("CR alone") and endings.has("\r")
    return
  }

  expect done.changes.size == 2 and version_of(done) == "2.0.1"
  expect done.release is some(made) and made.parts.joined().ends_with(written[3..].join(""))
}

fn development_version() -> Text { "1.5.0{each("-dev", "-wip", "-SNAPSHOT", ".dev0")}" }

test "an undated development version at the top is the unreleased section" {
  marks = each("# TITLE", "## TITLE", "### TITLE", "TITLE\n----------")
  title = each("N", "vN", "[N]", "Lib N", "My Lib N", "N (Otter)")
  top = each("", "# Log\n\n") + marks + "\n\n#### Removed\n- A\n\n"
  released = marks.replace("TITLE", "1.4.0 - 2024-03-15") + "\n- B\n"
  done = cut_with_fix(top.replace("TITLE", title.replace("N", development_version())) + released)
  expect done.changes.size == 2 and version_of(done) == "2.0.0"
  expect done.release == cut_with_fix(top.replace("TITLE", "Unreleased") + released).release
}

test "a development version may be bare, or the only heading" {
  heading = each("N", "**N**", "## N").replace("N", development_version())
  done = cut_with_fix("{heading}\n- Remove A\n")
  expect done.changes.size == 2 and version_of(done) == "1.0.0"
}

test "a pre-release that may have been published stays as it is" {
  date = each(" - 2024-03-15", " (March 2024)", " (15 mars 2024)", " - 3/15/24", " [YANKED]")
  above =
    each("## Unreleased\n", "## 1.6.0-dev\n", "### Fixed\n- Z\n", "## 1.4.1\n", "## 2024-03-15\n")
  (top, title) = each(
    (copy above, development_version()),
    ("", development_version() + date),
    ("", "1.5.0{each("-rc.1", "-dev.3", ".dev1", "-devel", "-dev+5")}"),
  )
  released = "## {title}\n- Remove A\n## 1.4.0\n"
  done = cut_with_fix(top + released)
  expect version_of(done) == "1.5.0"
  expect done.release is some(made) and made.parts.joined().ends_with(released)
}

test "a development version isn't pending below what may be a release" {
  line = each("### 2.0.0 Otter", "## My Lib 2.0.0")
  check_is_released("", "{line}\n- A\n## {development_version()}\n- B\n## 1.4.0\n")
}

test "wherever an entry wraps, its versions aren't counted on from" (breaks: [Bool; 6]) {
  var entry = "Update"
  for at, word in ["libfoo", "7.2.1", "to", each("v7.3", "7.3.0-rc.1"), "and", "version 8.0.0"] {
    entry.add("{if breaks[at] { "\n" } else { " " }}{word}")
  }

  top = "{each("", "## Unreleased\n")}### Changed\n- Z\n\n{each("- ", "- Y\n  - ", "")}"
  rest = "\n### Removed\n- A\n\n{each("## 1.4.0", "1.4.0\n-----")}\n- B\n"
  done = cut_with_fix(top + entry + rest) catch Mistake(mistake) {
    line = mistake.origin.trim_prefix("log:").to_int() else panic("it names a line")
    expect mistake.message.starts_with("this version may be part of")
      or mistake.message.starts_with("this may be a release")
    expect entry.lines()[1..].has((top + entry).lines()[line - 1])
    return
  }

  expect version_of(done) == "2.0.0"
}

test "a bare version is a release if it's set apart, dated, or above another bare one" {
  released = each(
    "\n7.2.1\n- B\n## 1.4.0\n",
    "7.2.1 (2024-03-15)\n- B\n## 1.4.0\n",
    "7.2.1\n- B\n",
    "7.2.1\n- B\n1.4.0\n- C\n",
    "7.2.1\n- B\n\n1.4.0\n- C\n## 1.3.0\n",
  )
  expect version_of(cut_with_fix("## Unreleased\n- Fix A\n{released}")) == "7.2.2"
  expect version_of(cut_with_fix("{each("", "## Unreleased\n")}7.2.1\n- B\n## 1.4.0\n")) == "7.2.2"
}

test "an indented version is part of its entry" {
  expect version_of(cut_with_fix("## Unreleased\n- Update to\n  7.2.1\n## 1.4.0\n")) == "1.5.0"
}

test "a version that wraps in a roadmap is refused, wherever the roadmap is" {
  roadmap = "## Roadmap\n\n{each("- ", "- Y\n  - ", "")}Update libfoo to\n"
  (unreleased, released) = (each("", "## Unreleased\n- Fix A\n"), "## 1.4.0\n- B\n")
  (above, below) = each(
    (unreleased + roadmap, copy released),
    (copy roadmap, unreleased + released),
    (unreleased + released + roadmap, each("", "## 1.3.0\n")),
  )
  version = each("7.2.1", "v7.2.1")
  expect version_of(cut_with_fix("{above}  {version}\n{below}")) == "1.4.1"
  _ = cut_with_fix("{above}{version}\n{below}") catch Mistake(mistake) {
    expect mistake.origin == "log:{above.count("\n") + 1}"
    expect mistake.message.starts_with("this version may be part of")
    return
  }

  panic("the version was taken for a release")
}

test "a bare version is a release below the introduction, or among older ones" {
  expect version_of(cut_with_fix("# Log\nAll the news\n7.2.1\n- B\n## 1.4.0\n")) == "7.2.2"
  expect version_of(cut_with_fix("## 1.4.0\n## Long ago\n- A\n0.9.0\n- B\n")) == "1.4.1"
}

test "a version that wraps in any released entry is read as if it were indented" {
  marks = each("## TITLE", "TITLE\n-----")
  title = each("1.3.0", "1.3.0 - 2024-03-15", "1.3.0-rc.1", "1.3.0 (unreleased)", "2024-03-15")
  entry = "### Fixed\n- Update libfoo to\nINDENT{each("7.2.1", "v0.9", "7.3.0-rc.1")}\n- B\n"
  text = ["1.4.0", title, each("1.2.0", "License")]
    .map(each => "{marks.replace("TITLE", each)}\n{if each == "License" { "" } else { entry }}\n")
    .join("")
  done = cut_with_fix(text.replace("INDENT", ""))
  expect version_of(done) == "1.4.1"
  expect done.release?.section == cut_with_fix(text.replace("INDENT", "  ")).release?.section
  expect done.release is some(made) and made.parts.joined().ends_with(text.replace("INDENT", ""))
}

test "a released entry goes on past its wrapped versions, and so does its section" {
  body = "- Update libfoo to\n7.2.1\nor\n8.0.0\n### Build\n- Use cc\n9.1.0\n"
  expect version_of(cut_with_fix("## 1.4.0\n{body}{each("", "## 1.3.0\n")}")) == "1.4.1"
}

test "a bare version below a stable release is one too, if it's set apart or a neighbor is bare" {
  text = each(
    "## 1.4.0\n- A\n\n7.2.1\n- B\n",
    "## 1.4.0\n- A\n7.2.1\n- B\n\n1.3.0\n",
    "1.4.0\n- A\n7.2.1\n- B\n## 1.3.0\n",
  )
  expect version_of(cut_with_fix(text)) == "7.2.2"
}

test "a wrapped version is still refused where it can be mended, beside a released one" {
  wrapped = "- Update libfoo to\n7.2.1\n"
  (text, line) = each(
    ("## {each("Unreleased", "1.5.0 (Unreleased)")}\n{wrapped}## 1.4.0\n{wrapped}", 3),
    ("## 1.4.0\n{wrapped}## Roadmap\n{wrapped}", 6),
  )
  _ = cut_with_fix(text) catch Mistake(mistake) {
    expect mistake.origin == "log:{line}"
    expect mistake.message.starts_with("this version may be part of")
    return
  }

  panic("the version wasn't refused")
}

test "with no marks, a release is never rewritten, however long its title is" (words: List<Bool>) {
  title = " - The" + words.map(is_long => if is_long { " mended" } else { " A" }).join("")
  heading = each("N", "vN", "[N](x/tag)", "Version N", "version vN", "**Version N**")
    + each(copy title, "{title}.", " (2024-03-15){title}", "{title}\nof them all")
  newest = heading.replace("N", each("2.0.0", "2.0"))
  top = each("", "Unreleased\n\n", "## Unreleased\n\n### Fixed\n\n")
  older = each("", "Version 1.0.0\n\n- B\n")

  // With no Unreleased heading, it takes a category's to make anything pending.
  category = if top.is_empty() { "Removed:\n\n" } else { each("", "Removed:\n\n") }
  check_is_released(top, "{newest}\n\n{category}- A\n\n{older}")
}

test "a release in a list is never rewritten, however the others are headed" {
  number = each("2.0.0", "**v2.0**", "[2.0.0](x/tag)", "Version 2.0.0-rc.1")
  line = each(
    "{number} {each("(2024-03-15)", "- March 15, 2024:", "(March 2024)", "2024-03-15 <!-- c -->")}",
    "15.03.2024: {number}",
  )
  older = each("", "## 1.0.0\n", "1.0.0\n-----\n", "\nVersion 1.0.0\n")
  check_is_released("## Unreleased\n", "{each("*", "1.")} {line}\n{each("", "  - A\n")}{older}")
}

const version_sentence = "Version 1.0.0 of the old protocol is now read as well as the new one"

test "a paragraph that opens with a version is an entry, if the next release's heading has marks" {
  released = "{each("## 1.0.0", "1.0.0\n-----")}\n\nVersion 0.9.0\n"
  done = cut_with_fix("## Unreleased\n### Fixed\n{version_sentence}\n\n{released}")
  expect done.changes.size == 2 and version_of(done) == "1.0.1"
}

test "an entry that only has a version in it, or has more than a date beside it, is accepted" {
  entry = each(
    "The 1.0.0 protocol is now read as well as the new one",
    "- {each(copy version_sentence, "7.2.1", "2024-03-15", "libfoo 7.2.1 (2024-03-15)")}",
    "- Update libfoo:\n  - 7.2.1 (2024-03-15)",
  )
  done = cut_with_fix("Unreleased\n\nFixed:\n\n{entry}\n\nVersion 1.0.0\n")
  expect done.changes.size == 2 and version_of(done) == "1.0.1"
}

test "an introduction, a roadmap or a released paragraph may open with a version" {
  text = each(
    "LINE\n\n{each("", "Unreleased\n\n- Fix A\n\n")}Version 1.0.0\n\n- B\n",
    "## Unreleased\n## Roadmap\nLINE\n- B\n\nVersion 1.0.0\n",
    "Version 1.0.0\n\nLINE\n\n- 0.9.0 (2024-03-15)\n",
  )
  expect version_of(cut_with_fix(text.replace("LINE", version_sentence))) == "1.0.1"
}

fn stable_ending() -> Text {
  each(".post0", ".post12", ".Final", ".RELEASE") + each("", "+build.5")
}

test "a release with a stable ending is followed just as one without it is" {
  marks = each("## N", "## [vN] - 2024-03-15", "N (March 15, 2024)\n-----", "**Version N**")
  text = ["2.0.0ENDING", each("2.0.0-rc.1", "1.4.0")]
    .map(each => "{marks.replace("N", each)}\n- Add A (#1)\n\n")
    .join("")
  top = "## Unreleased\n- {each("Fix B", "Add B", "Remove B", "Revert #1")}\n\n"
  done = cut_with_fix(top + text.replace("ENDING", stable_ending()))
  expect done.release?.section == cut_with_fix(top + text.replace("ENDING", "")).release?.section
}

test "any other ending, or one after two or four numbers, is a pre-release's" {
  number = each(
    "2.0.0{each(".post", ".post1a", ".post1.dev2", ".final", "-Final", "rc1.post1", ".RC1")}",
    "{each("2.0", "2.0.0.1")}.post1",
  )
  expect version_of(cut_with_fix("## {number}\n")) == "2.0.0"
}

test "a release with a stable ending isn't taken for a mention of the one without" {
  check_is_released("## Unreleased\n", "### 2.0.0{stable_ending()} Otter\n- A\n## 2.0.0\n")
}

test "a stable ending stays in its own tag, and isn't copied to the new one" {
  last = "2.0.0{each(".post1", ".Final")}"
  address = "x/compare/v1.0.0...v{last}"
  (text, link) = each(
    ("## [{last}]({address})\n", "## [2.0.1](RANGE)"),
    ("## [{last}]\n\n[{last}]: {address}\n", "\n[2.0.1]: RANGE\n"),
    ("## [{last}]\n\n[Unreleased]: x/compare/v{last}...HEAD\n", "v2.0.1...HEAD\n[2.0.1]: RANGE\n"),
  )
  after = saved_text(cut_with_fix(text))
  expect after.contains(link.replace("RANGE", "x/compare/v{last}...v2.0.1"))
}
