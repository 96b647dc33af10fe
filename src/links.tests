import ./helpers { cut_with, saved_text }

const next = Version { major: 1, minor: 3, patch: 0 }

fn after_release(definitions: Str, line: Str = "## [1.3.0] - 2027-01-06") -> Text {
  updated(
    definitions,
    Release { heading: line, version: next, last: Heading("## [1.2.0]", 2) },
    "\n",
  )
}

test "an address moves on to the next tag" {
  expect following("x/compare/v1.1.0...v1.2.0", "1.2.0", next) == "x/compare/v1.2.0...v1.3.0"
  expect following("x/tag/v1.2.0", "1.2.0", next) == "x/tag/v1.3.0"
  expect following("x/commit/abc", "1.2.0", next) is none
}

test "Unreleased's comparison is split at the new tag" {
  expect after_release("[unreleased]: x/compare/v1.2.0...HEAD\n[1.2.0]: y")
    == "[unreleased]: x/compare/v1.3.0...HEAD\n[1.3.0]: x/compare/v1.2.0...v1.3.0\n[1.2.0]: y"
}

test "without one, the last release's link is followed" {
  expect after_release("[#1]: y\n[1.2.0]: x/tag/1.2.0\n")
    == "[#1]: y\n[1.3.0]: x/tag/1.3.0\n[1.2.0]: x/tag/1.2.0\n"
}

test "a definition that's commented out is left alone" {
  comment = "<!--\n[Unreleased]: y/compare/v0.1.0...HEAD\n[1.3.0]: y\n-->\n"
  expect after_release("{comment}[1.2.0]: x/1.2.0\n")
    == "{comment}[1.3.0]: x/1.3.0\n[1.2.0]: x/1.2.0\n"
}

test "nothing is added for a heading that has no link, or has one already" {
  expect after_release("[1.2.0]: x/1.2.0\n", "## 1.3.0") == "[1.2.0]: x/1.2.0\n"
  expect after_release("[1.3.0]: y\n[1.2.0]: x/1.2.0\n") == "[1.3.0]: y\n[1.2.0]: x/1.2.0\n"
  expect after_release("") == ""
}

test "only a comparison that ends at the new version gets another start" {
  base = base_of(Heading("## 1.1.0", 2), "")
  expect compared_with(base, "x/compare/v1.2.0..v1.3.0", next) == "x/compare/v1.1.0..v1.3.0"
  address = each("x/tag/v1.3.0", "x/compare/v1.3.0", "x/compare/v1.3.0..v1.2.0")
  expect compared_with(base, address, next) == address
}

// The changelog after a release, whose comparisons have these dots.
fn released_with(dots: Str, text: Str, kind: version.Kind) -> Text {
  saved_text(cut_with(text.replace("DOTS", dots), ["fix: A"], kind))
}

test "two dots give the links that three would, and stay two" {
  site = each("https://x.org", "../..")
  path = "{site}/{each("compare", "diff")}"
  (newer, older) = ("{path}/v1.2.0DOTSv1.3.0-rc.1", "{path}/v1.1.0DOTSv1.2.0")
  unreleased = each("", "[Unreleased]: {path}/v1.3.0-rc.1DOTS{each("HEAD", "dev/next")}\n")
  text = each(
    "## [1.3.0-rc.1]({newer})\n## [1.2.0]({older})\n\n{unreleased}",
    "## [1.3.0-rc.1]\n## [1.2.0]\n\n{unreleased}[1.3.0-rc.1]: {newer}\n[1.2.0]: {older}\n",
  )
  kind = each(version.Kind.stable, :candidate(:rc), :promotion)
  expect released_with("..", text, kind) == released_with("...", text, kind).replace("...", "..")
}

test "the dots of a relative address aren't a comparison's" {
  expect following("../../tag/v1.2.0", "1.2.0", next) == "../../tag/v1.3.0"
  expect following("../compare/v1.1.0...v1.2.0", "1.2.0", next) == "../compare/v1.2.0...v1.3.0"
}
