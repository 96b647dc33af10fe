// A changelog in reStructuredText gives the release that it would in Markdown, whichever marks it
// underlines its levels with.
import ./helpers { cut_notes, note_of, saved_text }

fn after(name: Str, text: Str) -> Text {
  saved_text(cut_notes(text, [note_of("feat: New (#7)")], file: name))
}

// `marks` has the underline of each level.
fn underlined(markdown: Str, marks: Str) -> Text {
  markdown.split('\n')
    .map(line => {
      level = line.bytes.skip(0, "#")
      if level == 0 { return copy line }
      title = line[level + 1..]
      "{title}\n{marks[level - 1..level].repeat(title.char_count())}"
    })
    .join("\n")
}

test "any order of underlines is read as the levels that it stands for" {
  marks = each("=-~^", "=-^~", "=~^-", "=^~-", "=~-^", "=^-~", "~=-^", "^~=-")
  typed = each(
    "",
    "### Removed\n\n- A\n\n### Fixed\n\n- B\n\n",
    "### Build é\n\n- A\n\n### Fixed\n\n- B <!-- or:\n- C\n-->\n\n### Docs\n\n- D\n\n",
    "### Removed\n\n#### CLI\n\n- A\n\n#### Docs\n\n- B\n\n## Roadmap\n\n- C\n\n",
  )
  top = "# Log\n\n## {each("Unreleased", "1.5.0.dev0")}\n\n{typed}"
  markdown = "{top}## 1.4.0 (2024-03-15)\n\n### Bugfixes\n\n- Z\n\n## 1.3.0\n\n### New\n\n- Y\n"
  expect after("a.rst", underlined(markdown, marks)) == underlined(after("a.md", markdown), marks)
}

test "the first category heading is underlined too" {
  (old, mark) =
    each(("1.4.0\n-----\n\nBuild\n^^^^^\n", "^"), ("1.4.0\n~~~~~\n", "^"), ("1.4.0\n^^^^^\n", "~"))
  expect after("a.rst", "{old}\n- Z\n").contains("\n\nAdded\n{mark.repeat(5)}\n")
}

test "below a release's dashes, the first category gets ~ in reStructuredText alone" {
  old = each("1.4.0\n-----\n\n- Z\n", "Log\n===\n\n1.4.0\n-----\n", "Unreleased\n----------\n")
  expect after("a.rst", old).contains("---\n\nAdded\n~~~~~\n\n- New (#7)\n")
  expect after("a.md", old).contains("---\n\n### Added\n\n- New (#7)\n")
}

test "an overline stays with its release, and a transition hides nothing" {
  line = each("~", "^", "=", "-").repeat(5)
  released = "{line}\n1.4.0\n{line}\n\n- Z\n"
  top = "Unreleased\n{line}\n\n- Fix A\n\n{each("~~~~", "^^^^")}\n\nRemoved\n~~~~~~~\n\n- B\n\n"
  text = after("a.rst", top + released)
  expect text.contains("\n2.0.0 - 2027-01-06\n") and text.ends_with("- Fix A\n\n{released}")
}

test "in any other file, a line of ~ is a fence and one of ^ is text" {
  text = "## Unreleased\n- Fix A\n\nRemoved\n~~~\n- B\n~~~\n## 1.4.0\n### Fixed\nC\n^^^\n"
  expect after(each("a.md", "a.rst.txt", "rst"), text).contains("## 1.5.0 - ")
}
