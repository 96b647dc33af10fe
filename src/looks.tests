// Writes changelogs in several styles, for the drawn tests. It calls none of the code.

// `release` is an old release's heading, and `dated` is how one of 2027-01-06 should look.
pub table Marks | unreleased: Str        | release: Str                     | dated: Str                          | category: Str  | bullet: Str {
  keep          | "## [Unreleased]"      | "## [VERSION] - 2024-03-15"      | "## [VERSION] - 2027-01-06"         | "### NAME"     | "- "
  setext        | "Unreleased\n========" | "vVERSION (15 March 2024)\n====" | "vVERSION (6 January 2027)\nEQUALS" | "NAME\nDASHES" | "  * "
  plain         | "Unreleased"           | "Version VERSION, 2024/03/15"    | "Version VERSION, 2027/01/06"       | "NAME:"        | "+   "
  bold          | "# Next"               | "# VERSION"                      | "# VERSION - 2027-01-06"            | "**NAME**"     | "NUMBER. "
}

// An airy changelog has a blank line above each bullet.
pub data Look { marks: Marks, is_airy: Bool, has_cr: Bool }

// A category's heading and its bullets, which may have several lines.
pub data Group { title: Text, bullets: List<Text> }

pub fn Look.with_endings(self, text: Str) -> Text {
  text.replace("\n", if @has_cr { "\r\n" } else { "\n" })
}

pub fn Look.heading(self, title: Str) -> Text {
  @marks.category.replace("NAME", title).replace("DASHES", "-".repeat(title.size)) + "\n"
}

pub fn Look.bullet(self, text: Str, number: Int) -> Text {
  prefix = @marks.bullet.replace("NUMBER", "{number}")
  indent = " ".repeat(prefix.size)
  prefix + text.replace("\n", "\n{indent}").replace("\n{indent}\n", "\n\n") + "\n"
}

pub fn Look.section(self, heading: Str, version: Str, groups: [Group]) -> Text {
  line = heading.replace("VERSION", version)
  var text = line.replace("EQUALS", "=".repeat(line.cut('\n').0.size)) + "\n"
  for group in groups {
    text.add("\n{@heading(group.title)}")
    for at, bullet in group.bullets {
      text.add("{if @is_airy { "\n" } else { "" }}{@bullet(bullet, at + 1)}")
    }
  }

  text
}

// The file down to its typed entries.
pub fn Look.top(self) -> Text { "# Log\n\n{@marks.unreleased}\n\n" }

pub fn Look.old_releases(self) -> Text {
  newer = [Group { title: "Bug fixes", bullets: ["Old (#1)"] }]
  older = [
    Group { title: "Breaking", bullets: ["Ancient", "Antique"] },
    Group { title: "Added", bullets: ["Older (#2)"] },
  ]
  "{@section(@marks.release, "1.4.2", newer)}\n{@section(@marks.release, "1.4.0", older)}"
}
