// The five parts, with bars between them.
fn divided(text: Str) -> Text {
  parts = (read("log", text) catch e { return "{e.origin}: {e.message}" }).parts
  "{parts.preamble}|{parts.unreleased}|{parts.between}|{parts.released}|{parts.links}"
}

// The bars show where the parts should meet.
test "the parts are found" {
  expected = each(
    "# Log\n\n|## Unreleased\n\n- a\n\n||## 1.1.0\n- b\n## 1.0.0\n\n|[1.1.0]: x\n<!-- end -->\n",
    "# Changes\n|||1.0.0\r\n-----\r\n- b  |",
    "\u{feff}|## Unreleased\n### Docs\n## Fixed\n|## Roadmap\n- c\n|## 1.0.0\n|",
    "# Log\n|### Added\n- a\n||<a name=\"1.0.0\"></a>\n## 1.0.0\n|",
    "|## Unreleased\n- a\n||### 1.0.1\n## 1.0.0 (unreleased)\n|",
    "|## Unreleased\n- a\n||## 2024-03-15\n- b\n## 1.0.0\n|",
    "|## Unreleased\n- a\n||## Long ago\n- b\n|",
    "|## Unreleased\n- a\n|||[Unreleased]: x\n",
    "# Log\n```\n## 1.0.0\n```\n||||",
    "||||",
  )
  expect divided(expected.replace("|", "")) == expected
}

test "the versions come from the release headings alone" {
  found = read("log", "## Unreleased\n### Node 18.0.0\n## 1.1\n- Use 3.0.0\n## v1.0.2\n")
  expect found.versions().map(each => "{each}") == ["1.1.0", "1.0.2"]
}

test "a file whose pending entries can't be told apart is refused" {
  expect divided("## 1.0.0\n## Unreleased\n").starts_with("log:2: there can be only one")
  expect divided("## Unreleased\n\n## Unreleased\n").starts_with("log:3: there can be only one")
  expect divided("## Unreleased\n```\n## 1.0.0\n```\n").starts_with("log:2: this code")
  expect divided("## Unreleased\n{each("<!--", "<!--\n<!--")}\n## 1.0.0\n-->\n")
    .starts_with("log:2: this code or comment")
  expect divided("## Unreleased\n## Plans\n<!--\n## 1.0.0\n-->\n").starts_with("log:3: this code")
  expect divided("## 2024-03-15\n") == "log:1: no release has a version to count on from"
  expect divided("## 1.99999999999999999999\n").ends_with("too large")
}
