import ./changelog
import ./helpers { release_day }

fn changes_of(texts: [Str]) -> List<Change> {
  texts.map(text => change.read(text.lines().map(line => copy line), change.Context { origin: "" }))
}

fn summary(texts: [Str]) -> Text {
  entry = joined(changes_of(texts), is_candidate: false)
  "{entry.category.name}: {([copy entry.text] + entry.details).join("\n")}"
}

test "a joined entry goes where its most serious change does, and names its ticket once" {
  expect summary(["fix: B (#1).", "feat: A (#1)"]) == "added: A; B (#1)"
  expect summary(["fix: A (#1).", "fix: B (#1, #2)"]) == "fixed: A; B (#1, #2)."
  expect summary(["fix: A (#1)", "security: B (#1)"]) == "security: B; A (#1)"
  expect summary(["feat: A (#1)", "fix!: B (#1)"]) == "breaking: B; A (#1)"
}

test "what's both typed and noted is said once, and no details are lost" {
  expect summary(["fix: A crash (#1)\n- x", "fix: a crash. (#1)\n- x", "fix: B (#1)\n- y"])
    == "fixed: A crash; B (#1)\n- x\n- y"
}

test "categories come in a fixed order, and their entries in the order given" {
  look = style.of(changelog.read("log", "# v1.0.0 (2024-03-15)\n## Bug fixes\n* Old"))
  entries = changes_of(["fix: B", "feat: C\nand D", "fix: A"]).map(each => List.filled(1, each))
  version = Version { major: 1, minor: 1, patch: 0 }
  expect lines(version, release_day, entries, look).join("\n")
    == "# v1.1.0 (2027-01-06)\n## Added\n* C\n  and D\n\n## Bug fixes\n* B\n* A"
}

test "only a candidate says the joining ticket again, and only where it would be misread" {
  parts =
    changes_of(["feat: A (#1)", "fix: B (#2, #1)"]).map(each => Change { ..each, tickets: ["#1"] })
  expect joined(parts, is_candidate: false).text == "A; B (#2, #1)"
  expect joined(parts, is_candidate: true).text == "A; B (#2, #1) (#1)"
  expect joined(changes_of(["feat: A (#1)", "fix: B (#1, #2)"]), is_candidate: true).text
    == "A; B (#1, #2)"
}
