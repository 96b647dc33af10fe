fn entries_of(section: Str) -> Entries {
  log = changelog.read("log", "## Unreleased\n{section}\n## 1.0.0\n- Old\n")
  read(log, log.unreleased)
}

fn listed(section: Str) -> List<Text> {
  entries_of(section).changes
    .map(each => "{each.heading else each.category.name} {each.bump.name}: {each.text}")
}

test "an entry has the category of the heading above it" {
  expect listed("- Fix A\n### Features\n* B\n\nC\n\n**Removed**\n1. D")
    == ["fixed patch: Fix A", "added minor: B", "added minor: C", "removed major: D"]
}

test "a heading of the author's own is kept" {
  expect listed("### Breaking API changes\n- A\n### Non-breaking changes\n- B\n### Build\n- C")
    == ["Breaking API changes major: A", "Non-breaking changes minor: B", "Build patch: C"]
  expect entries_of("### Build\n- C").warnings
    == [`log:3: "Build" isn't a category, so this counts as a patch`]
}

test "nested headings are combined, and a breaking one counts for all below it" {
  expect listed("### Added\n#### CLI\n- A\n### CLI\n#### Fixed\n- B\n### Breaking\n#### Fixed\n- C")
    == ["Added: CLI minor: A", "CLI: Fixed patch: B", "Breaking: Fixed major: C"]
  expect listed("### Changes\n#### Fixed\n- A") == ["fixed patch: A"]
}

test "an entry keeps what's nested in it, and the code below it" {
  [entry] = entries_of("*   A\n    and B\n    - C\n      - D\n\n```\ne\n```").changes
    else panic("there's one entry")
  expect entry.text == "A\nand B" and entry.details == ["- C", "  - D", "", "```", "e", "```"]
  expect listed("- Fixed:\n  - A") == ["fixed patch: Fixed:"]
}

test "placeholders and empty categories are dropped" {
  expect entries_of("### Added\n### Removed\n- None.\n-\n\n_Nothing yet_") == Entries {}
  expect listed("- 修复") == ["changed minor: 修复"]
}

test "prose and comments stay, unless the prose is plainly an entry" {
  found = entries_of("Add yours below.\n<!-- hi -->\n\nBREAKING: A\n\n- <!-- here -->\n### Ideas")
  expect found.kept.map(block => block.start + 1) == [2, 3, 7, 8]
  expect found.changes.map(each => each.text) == ["A"] and found.warnings.size == 2
}

test "a removal isn't lost under a lesser heading" {
  expect listed("### Removed\n#### Docs\n- A") == ["Removed: Docs major: A"]
}

expect listed("### Breaking Changes\n\nNo breaking changes.").is_empty()

test "saying that a category is empty is no entry, and other uses of the word are" {
  title = each("Breaking Changes", "Removals", "New features", "Deprecations", "Bug fixes")
  bullet = each("", "- ")
  sentence = "No {title.lower_ascii()}{each("", " yet", " in this release")}{each("", ".")}"
  expect listed("### {title}\n\n{bullet}{each(copy sentence, "_{sentence}_")}").is_empty()
  expect listed("### {title}\n\n{bullet}No {each("more tabs", "{title} are logged")}").size == 1
}
