// A list that its author headed as breaking gets a major version, or else the release is refused.
import ./helpers { cut_notes, note_of, step_of }
import ./mistake { Mistake }

// The step, or else where the refusal points. What's typed starts on line 2.
fn outcome(typed: Str, note: Str = "A") -> Text {
  text = "## Unreleased\n{typed}\n## 1.0.0\n"
  step_of(cut_notes(text, [note_of(note, "a.fixed.md")]) catch Mistake(e) { return e.origin })
}

fn dressed(title: Str) -> Text {
  each("### T", "###T", "**T**", "__T__", "T:", "**T:**", "**T**:", "T: <!-- c -->")
    .replace("T", title)
}

fn breaking_line() -> Text {
  dressed(each("Removed", "Removed from the public API", "Backwards incompatible changes"))
}

fn some_list() -> Text {
  each("\n- B", "\n\n1. B", "\n\nThese are gone.\n\n- None\n- B")
}

test "wherever such a line is typed, its list is breaking or the line is refused" {
  above = each("", "Fixed:\n\n- A\n\n", "### Fixed\n- A\n", "- Fix A <!-- c\nd -->\n<!-- e -->\n")
  found = outcome(above + breaking_line() + some_list())
  expect found == "major" or found == "log:{2 + above.count("\n")}"
}

test "so too if it's indented in an entry" {
  list = each(some_list().replace("\n", "\n  "), "\n\n- B")
  found = outcome("### Fixed\n- A\n\n  {breaking_line()}{list}")
  expect found is "major" | "log:5"
}

test "so too in a note" {
  expect outcome("", "A\n\n### Removed\n#### CLI\n- B") == "note"
  above = each("", "fixed: A\n", "A\n\n", "A\n\n- Z\n\n", "A\n```\nx\n```\n")
  expect outcome("", above + breaking_line() + some_list()) is "major" | "note"
}

// The lines are in a fix, which is either typed or in a note.
fn outcome_in_fix(lines: Str) -> Text {
  if each(false, true) { return outcome("", "A\n\n{lines}") }
  outcome("### Fixed\n- A\n\n  {lines.replace("\n", "\n  ")}")
}

test "a line is accepted if it's no heading, wouldn't be breaking, or has no list" {
  lines = each(
    "{dressed(each("In these cases", "Added APIs", "Non-breaking changes"))}\n- B",
    "{each("Removed APIs", "**Removed** old **files**", "#12 removed it", "- Removed APIs:")}\n- B",
    "{dressed("Removed APIs")}{each("", "\n\nThere were none.", "\n- None")}",
    each("```\n# Remove it\n- B\n```\n- C", "    remove_if:\n      - B\n\n- C"),
    "<!--\n### Removed\n-->\n- B",
  )
  expect outcome_in_fix(lines) == "patch"
}

test "a list below another heading, or the next entry below an example, isn't the line's" {
  expect outcome("Removed APIs:\n\n### Fixed\n- B") == "patch"
  expect outcome_in_fix("### Removed\n\nNone\n\n### Notes\n\n- B") == "patch"
  expect outcome("### Fixed\n- A, once it's\n  removed:\n  ```\n  x\n  ```\n- B") == "patch"
}

test "a line is accepted if its list is breaking already" {
  line = "Removed from the API:"
  typed = each(
    "### {each("Removed", "Breaking")}\n{line}\n- B\n- C",
    "### Fixed\n{line}\n- BREAKING: B\n- removed: C",
    "### Fixed\n- A (breaking)\n\n  {line}\n  - B\n- C",
    "{line}\n- Remove B\n\nAnd then\n\n- Fix C",
  )
  expect outcome(typed) == "major"
  expect outcome_in_fix("### Removed\n- B\n- BREAKING: C") == "major"
}

test "one breaking entry doesn't let off the rest of a list, since it may be reverted" {
  expect outcome("### Fixed\nRemoved APIs:\n- BREAKING: B (#5)\n- C", "Revert #5") == "log:3"
}

test "below a heading for reverts, such a line wouldn't make its list breaking" {
  expect outcome("- Add B (#5)\n### Reverted\n- Revert #5\n  It had removed:\n  - C") == "patch"
}
