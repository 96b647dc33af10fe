// The edge between the oldest release, which never changes, and the link definitions below it,
// which do.
import ./helpers { cut_with }

// How the oldest release ends. Each DECOY looks like a definition that would be rewritten.
table Ending | text: Str {
  nothing    | ""
  bullet     | "- Old\n"
  prose      | "The end.  \n"
  category   | "Fixed\n-----\n"
  in_bullet  | "- Old\n\n  DECOY\n"
  as_bullet  | "- DECOY\n"
  in_code    | "```\nDECOY\n```\n"
  in_comment | "- Old\n<!--\nDECOY\n-->\n"
  quoted     | "> DECOY\n"
  followed   | "DECOY\n\nThe end.\n"
  ruled_off  | "DECOY\n\n---\n"
  open_fence | "```\n"
}

pub table Foot | text: Str {
  unreleased   | "[Unreleased]: x/compare/v1.0.0...HEAD\n"
  last         | "[1.0.0]: x/tag/v1.0.0\n"
  ticket       | "[#1]: x/issues/1.0.0  \n"
  blank        | "\n"
  remark       | "<!-- The end. -->\n"
  retired      | "<!--\n[Unreleased]: y/compare/v0.1.0...HEAD\n[1.0.0]: y/1.0.0\n[1.0.1]: y\n-->\n"
}

// The foot once 1.0.1 is released. Of two definitions with one label, Markdown uses the first.
fn moved_on(foot: [Foot]) -> Text {
  var texts = foot.map(each => copy each.text)
  if foot.find(:unreleased) is some(at) {
    texts[at] = "[Unreleased]: x/compare/v1.0.1...HEAD\n[1.0.1]: x/compare/v1.0.0...v1.0.1\n"
  } else if foot.find(:last) is some(at) {
    texts.insert(at, "[1.0.1]: x/tag/v1.0.1\n")
  }

  texts.join("")
}

test "the links move on, however the oldest release ends" (foot: List<Foot>) {
  decoy = each("[Unreleased]: z/compare/v0.9.0...HEAD", "[1.0.0]: z/1.0.0")
  released = "## [1.0.0] - 2024-03-15\n{each(Ending.all).text.replace("DECOY", decoy)}"
  newline = each("\n", "\r\n")
  before = "## [Unreleased]\n\n{released}{foot.map(each => each.text).join("")}"
  done = cut_with(before.replace("\n", newline), ["fix: A"])
  made = done.release else panic("A survives")
  expect made.section.starts_with("## [1.0.1] - 2027-01-06")
  expect made.parts.joined()
    == "## [Unreleased]\n\nSECTION\n{released}{moved_on(foot)}"
      .replace("\n", newline)
      .replace("SECTION", made.section)
}
