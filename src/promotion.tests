import ./changelog
import ./helpers { cut_notes, cut_with, fates_and_step, note_of, saved_text }
import ./notes { Note }
import ./release { Cut }

const stable = "## 1.4.0\n### Added\n- Themes (#1)\n### Fixed\n- Uploads (#2)\n"

fn promote(text: Str, texts: [Str] = []) -> Cut { cut_with(text, texts, :promotion) }

// The new version, and its section without the heading and the blank lines.
fn section_of(done: Cut) -> Text {
  made = done.release else return "nothing to release"
  "{made.version}\n{made.section.lines()[1..].filter(line => not line.is_empty()).join("\n")}"
}

test "an entry is carried with its category, further lines and comments" {
  body = "### Fixed\n- A <!-- BREAKING (#1) -->\n  goes on\n  - B\n### Build\n- C"
  expect section_of(promote("## 1.4.1-rc.1\n{body}\n{stable}")) == "1.4.1\n{body}"
}

test "only the open candidates are carried, from the lowest in the file" {
  versions = ["1.5.0-rc.1", "1.4.1", "2.0.0b1", "1.5.0-rc.2", "1.4.1-rc.1"]
  text = versions.map(each => "## {each}\n- Fix in {each}\n").join("")
  expect section_of(promote("## Unreleased\n- Fix A\n{text}{stable}", ["fix: B"]))
    == "2.0.0\n### Fixed\n- Fix in 1.5.0-rc.2\n- Fix in 2.0.0b1\n- Fix in 1.5.0-rc.1\n- Fix A\n- B"
}

test "the carried entries count toward the version" {
  (title, next) = each(("Fixed", "1.4.1"), ("Added", "1.5.0"), ("Removed", "2.0.0"))
  expect section_of(promote("## 1.4.1-rc.1\n### {title}\n- A\n{stable}"))
    == "{next}\n### {title}\n- A"
}

test "an introduction and a later section aren't carried, and the maintainer is told" {
  done = promote("## 1.0.0-rc.1\nPlease test it.\n### Fixed\n- A\n## License\n- MIT\n")
  expect section_of(done) == "1.0.0\n### Fixed\n- A"
  expect done.warnings == [
    "log:2: this isn't an entry, so it isn't carried",
    "log:5: this ends a candidate's section, so it isn't carried",
  ]
}

test "a heading at a candidate's own level is part of it, if the categories are there too" {
  text = "### 1.0.0-rc.1\n### Fixed\n- A\n### Build\n- B\n### 0.9.0 Otter\n- C\n"
  expect section_of(promote(text)) == "1.0.0\n### Fixed\n- A\n### Build\n- B"
}

// The candidates of 1.4.1 that have these entries, from the oldest.
fn candidates(bodies: [Str]) -> Text {
  List.filled_by(bodies.size, at => "## 1.4.1-rc.{at + 1}\n{bodies[at]}\n").reversed().join("")
    + stable
}

fn outcome(bodies: [Str], texts: [Str] = []) -> Text {
  fates_and_step(promote(candidates(bodies), texts))
}

const sync = "- Add sync (#5)"

test "a candidate's revert reaches only earlier candidates" {
  revert = each("- Revert #5", `- Revert "Add sync"`, "### Reverted\n- Add sync")
  expect outcome([sync, revert]) == "xo none"
  expect outcome([sync, revert, sync, revert]) == "xoxo none"
  expect outcome([sync, revert, sync], ["fix: B (#5)"]) == "xo.. minor"
  expect outcome([revert, sync]) == ".. minor"
  expect outcome(["{sync}\n{revert}"]) == ".. minor"
}

test "a candidate's revert that names something older too, or nothing, is carried" {
  expect outcome([sync, "- Revert #5 and #2"]) == "x. patch"
  expect outcome([sync, "- Revert #5 and #1"]) == "x. major"
  expect outcome([sync, "- Revert #5 and #99"]) == "x. minor"
  expect outcome(["- Add more uploads (#2)", "- Revert #2"]) == "x. patch"
  expect outcome(["- Themes", `- Revert "Themes"`]) == "x. major"
  expect promote(candidates(["- Revert #99"])).warnings
    == ["log:2: nothing matches #99, so its revert gets its own entry"]
}

test "a revert of a revert brings the change back" {
  again = each(`Revert "Revert #5"`, "Revert #6")
  expect outcome([sync, "- Revert #5 (#6)", "- {again}"]) == ".xo minor"
  expect outcome([sync, "- Revert #5 (#6)"], [again]) == ".x. minor"
  expect outcome([sync], ["Revert #5 (#6)", again]) == ".xo minor"
  expect outcome(["- Revert #1", `- Revert "Revert #1"`]) == "xo none"
}

test "a pending revert leaves out what it names, and is a patch" {
  expect outcome([sync], [each("Revert #5", `Revert "Add sync"`, `Revert "Gone (#5)"`)])
    == "x. patch"
  expect outcome([sync], ["fix: B (#5)", "Revert #5"]) == "xx. patch"
  expect outcome([sync], ["fix: B (#5)", `Revert "B (#5)"`]) == ".xo minor"
  expect outcome(["- Add A (#6); B (#5)"], ["Revert #5"]) == "x. patch"
  expect outcome(["- Add A (#6); B (#5)"], ["Revert #6"]) == ".. minor"
}

test "a partial revert, or a quotation of one part, leaves nothing out" {
  joined = "- Add sync; Fix its speed (#5)"
  revert = each("Revert part of sync (#5)", `Revert "Add sync"`, `Revert "Fix its speed (#5)"`)
  expect outcome([joined], [revert]) == ".. minor"
  expect outcome([joined, "- {revert}"]) == ".. minor"
  expect outcome([joined, `- Revert "Add sync; Fix its speed"`]) == "xo none"
}

test "an entry that would be refused is carried as it stands, and cancels nothing" {
  earlier = "### Added\n- Sync (#5)\n- Sync (#6)\n- Fonts\n"
  entry = each(
    "### Fixed\n- {each("revert sync", "Reverted files keep their mode")} ({each("#5", "#1")})",
    "### Fixed\n- Export (#5)\n  - Revert #6",
    "### Reverted\n- {each("Revert sync (#5), which broke login (#6)", `Revert "Fonts" and "Sync"`)}",
    "### Reverted\n- {each(`Revert "Sync"`, `Revert "Fonts (#2)"`, "Revert #5\n  - Old (#6)")}",
  )
  expect cut_with("## Unreleased\n{earlier}{entry}\n{stable}") fails Mistake { .. }

  done = promote(candidates([earlier, entry]))
  expect section_of(done) == "1.5.0\n{earlier}{entry}"
  expect done.warnings == ["log:3: this would be refused if pending, so it's carried as it stands"]
}

test "an unclear revert isn't joined with what it may revert, in any candidate or pending" {
  unclear = "### Fixed\n- revert sync (#5)"
  done = each(
    promote(candidates(["{sync}\n{unclear}"])),
    promote(candidates([unclear, sync])),
    promote(candidates([unclear]), ["feat: Add sync (#5)"]),
  )
  expect section_of(done) == "1.5.0\n### Added\n{sync}\n{unclear}"
}

test "an unclear revert that matches nothing counts as it would if pending" {
  expect outcome(["### Fixed\n- Revert button is red (#9)"]) == ". patch"
  expect outcome(["### Fixed\n- Reverted files keep their mode (#9)"]) == ". minor"
}

test "a clear revert can leave out an entry that would be refused" {
  expect outcome([sync, "### Fixed\n- revert sync (#5)"], ["Revert #5"]) == "xx. patch"
}

test "reverts in one candidate can't undo each other in a circle" {
  expect outcome(["- Revert #7 (#8)\n- Revert #8 (#7)"]) == ".. minor"
}

test "a nested item about another ticket isn't lost with its entry" {
  nested = "{sync}\n  - Drop the flag (#6)"
  expect outcome([nested], ["Revert #5"]) == ".. minor"
  expect outcome([nested, "- Revert #5"]) == ".. minor"
  expect outcome(["- Revert #6", "{nested}\n- Revert #6", "- Revert #5"]) == ".... minor"
  expect outcome([nested], ["Revert #6"]) == ".. minor"
  expect outcome([nested, "- Revert #5"], ["Revert #6"]) == "xo. patch"
}

test "a pending revert that could be read in two ways is still refused" {
  text = candidates(["- Fix a typo (#5)\n- Fix the docs", "- Fix a typo (#6)"])
  revert = each(
    `Revert "Fix a typo"`,
    "Revert \"Fix the docs ({each("#2", "#5")})\"",
    "fix: revert typo (#5)",
    "Revert typo (#5), which broke login (#6)",
  )
  expect promote(text, [revert]) fails Mistake { origin: "note", .. }
  expect promote(text, ["fix: B (#5)", "Revert part of it (#5)"]) fails Mistake { .. }
}

test "a version that wraps in a candidate's entry is carried with it" {
  version = each("7.2.1", "v0.9", "7.3.0-rc.1")
  body = "### Fixed\n- Update libfoo to\n{version}\nor\n8.0.0\n- B\n"
  done = promote("## 1.4.1-rc.1\n{body}{each("", stable)}")
  expect section_of(done) == "1.4.1\n### Fixed\n- Update libfoo to\n  {version}\n  or\n  8.0.0\n- B"
}

test "a bare version below a candidate is a release, if it's set apart or the next is bare too" {
  older = each("\n1.4.0\n- B\n", "1.4.0\n- B\n\n1.3.0\n")
  expect section_of(promote("## 1.4.1-rc.1\n- Fix A\n{older}")) == "1.4.1\n### Fixed\n- Fix A"
}

test "a release's heading in a candidate's code isn't taken for one when it's carried" {
  text = "## 1.4.1-rc.1\n### Fixed\n- Read\n```\n## 7.0.0 - 2024-03-15\n```\n{stable}"
  expect section_of(promote(text))
    == "1.4.1\n### Fixed\n- Read\n    ```\n    ## 7.0.0 - 2024-03-15\n    ```"
}

test "a candidate's own heading gives way, if it would be misread in its new place" {
  title = each("2.0 migration", "<!-- Tools")
  text = "# 1.4.1-rc.1\n### {title}\n- A\n# 1.4.0\n## Fixed\n- B\n"
  expect section_of(promote(text)) == "1.4.1\n## Other\n- A"
}

// Two candidates above these releases, whose headings have their links in them or at the foot.
fn linked_log(older: [(Str, Str)], are_inline: Bool, has_unreleased: Bool = false) -> Text {
  newer = [
    ("1.5.0-rc.2", "x/compare/v1.5.0-rc.1...v1.5.0-rc.2"),
    ("1.5.0-rc.1", "x/compare/v1.3.9...v1.5.0-rc.1"),
  ]
  var text = ""
  var foot = if has_unreleased { "[Unreleased]: x/compare/v1.5.0-rc.2...HEAD\n" } else { "" }
  for (version, address) in newer + older {
    text.add("## [{version}]{if are_inline { "({address})" } else { "" }}\n- Fix {version}\n\n")
    if not are_inline { foot.add("[{version}]: {address}\n") }
  }

  text + foot
}

// The new release's address, in each place that a file can keep its links.
fn promoted_address(older: [(Str, Str)]) -> Text {
  (are_inline, has_unreleased) = each((true, false), (false, false), (false, true))
  made = promote(linked_log(older, are_inline, has_unreleased)).release else panic("fixes survive")
  (opener, closer) = if are_inline { ("## [1.5.0](", ")") } else { ("\n[1.5.0]: ", "\n") }
  (made.parts.joined().cut_text(opener).1 else panic("it has a link")).cut_text(closer).0
}

test "a promotion is compared with the highest stable release, wherever that is in the file" {
  var older: List<(Str, Str)> = [("1.3.9", "x/tag/v1.3.9"), ("1.4.0-rc.1", "x/tag/v1.4.0-rc.1")]
  older.insert(each(0..=2), ("1.4.0", each("x/compare/v1.3.0...v1.4.0", "x/tag/v1.4.0", "x/news")))
  expect promoted_address(older) == "x/compare/v1.4.0...v1.5.0"
}

test "the stable release's tag is the one in its own link, if that has its version" {
  tag = each("1.4.0", "lib/v1.4.0", "release-1.4")
  address = each("x/compare/1.3.0...", "x/compare/1.3.0..", "x/tag/") + tag + each("", "?w=1")
  expect promoted_address([(each("1.4.0", "1.4"), address)]) == "x/compare/{tag}...v1.5.0"
}

test "a stable release's link that ends at another version isn't trusted" {
  address = each("x/compare/v1.3.0...HEAD", "x/compare/v1.2.0...v1.3.0")
  expect promoted_address([("1.4.0", address)]) == "x/compare/v1.4.0...v1.5.0"
}

test "with no stable release, a promotion is compared with the last candidate" {
  expect promoted_address([]) == "x/compare/v1.5.0-rc.2...v1.5.0"
}

test "only the promotion's own link starts at the stable release" {
  text = linked_log([("1.4.0", "x/tag/v1.4.0")], are_inline: false, has_unreleased: true)
  (kind, base) = each((version.Kind.promotion, "1.4.0"), (version.Kind.stable, "1.5.0-rc.2"))
  log = changelog.read("log", text)
  expect cut_with(text, ["fix: A"], kind).release?.parts.links
    == "[Unreleased]: x/compare/v1.5.0...HEAD\n[1.5.0]: x/compare/v{base}...v1.5.0\n"
      + (log.parts.links.cut('\n').1 else "")
}

test "a candidate's revert isn't dropped while it has an older ticket that nothing canceled has" {
  revert = each("Revert the change from #2 (#5)", "Revert #5; #2", `Revert "Add sync", as in #2`)
  done = promote(candidates([sync, "### Reverted\n- {revert}"]))
  expect section_of(done) == "1.5.0\n### Added\n{sync}\n### Reverted\n- {revert}"
  expect done.warnings == ["log:3: this would be refused if pending, so it's carried as it stands"]
  expect outcome(["{sync}\n  - It replaces #2", "- {revert}"]) == "xo none"
  expect outcome([sync, "- Revert #5 and #99, which broke #2"]) == "x. minor"
}

// The ways for a note to be joined by #41, and to have a ticket of its own too.
table Filing   | file: Str     | text: Str {
  in_name      | "41.added.md" | "WORDS (OWN)"
  listed       | "added.md"    | "feat: WORDS (#41, OWN)"
  last         | "added.md"    | "feat: WORDS (OWN) (#41)"
  name_first   | "41.added.md" | "WORDS (#41) (OWN)"
  name_second  | "41.added.md" | "WORDS (OWN, #41)"
  name_in_text | "41.added.md" | "WORDS, as #41 asks (OWN)"
  without_own  | "41.added.md" | "WORDS"
}

fn Filing.note(self, words: Str, own: Str) -> Note {
  note_of(@text.replace("WORDS", words).replace("OWN", own), @file)
}

fn with_candidate(text: Str, pending: [Note]) -> Text {
  saved_text(cut_notes(text, pending, :candidate(:rc)))
}

test "however parts were joined, only the ticket that joined them leaves them out" {
  parts = [
    each(Filing.all).note("Export", "#48"),
    each(Filing.all).note(each("Quote", "Export"), "#50"),
  ]
  text = with_candidate(stable, parts)
  ticket = each("#48", "#50", "#41", "#50 and #41")
  revert = each("Revert {ticket}", "Revert \"Gone ({ticket})\"")
  done = each(promote(text, [revert]), promote(with_candidate(text, [note_of(revert)])))

  if ticket.ends_with("#41") {
    expect done.plan.fates[0] is :reverted(_)
  } else {
    expect done.plan.fates == [Fate.included, :included] and done.plan.bump == :minor
  }
}

test "an entry with one part is left out by any of its tickets" {
  entry = "- Add sync {each("(#5, #6)", "(#6) (#5)")}"
  expect outcome([entry, "- Revert {each("#5", "#6")}"]) == "xo none"
}

test "an unclear revert isn't joined with anything if it may be about one part" {
  done = promote(candidates(["- Add A (#6); B (#5)", "### Fixed\n- revert A (#6)"]))
  expect done.warnings == ["log:3: this would be refused if pending, so it's carried as it stands"]
}

test "a candidate's line that only looks like a breaking heading gets a warning" {
  done =
    promote(candidates(["### Fixed\n- A\n\nRemoved APIs:\n\n- B", "Removed APIs:\n- Remove C"]))
  expect done.warnings.filter(each => each.contains("looks like a heading")) == [
    "log:8: \"Removed APIs:\" looks like a heading, but isn't read as one, so its list isn't breaking",
  ]
}
