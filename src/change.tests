fn typed(text: Str, under: Category? = none) -> Change {
  read(text.lines().map(line => "{line}"), Context { origin: "here", category: under })
}

fn summary(change: Change) -> Text { "{change.category.name} {change.bump.name}: {change.text}" }

fn target_of(text: Str, under: Category? = none) -> Text {
  change = typed(text, under)
  target = change.reverts else return "no revert"
  "{target.wording else "-"} | {target.tickets.join(" ")} | {change.tickets.join(" ")}"
}

test "a label gives the category, and is left out of the text" {
  expect summary(typed("feat: Themes")) == "added minor: Themes"
  expect summary(typed("**Fixed:** A crash")) == "fixed patch: A crash"
  expect summary(typed("fix(parser): A crash")) == "fixed patch: parser: A crash"
  expect summary(typed("fix!: Reject tabs")) == "breaking major: Reject tabs"
  expect summary(typed("Parser: is quicker")) == "changed minor: Parser: is quicker"
}

test "an entry stays under its heading, and the more serious of heading and label counts" {
  expect summary(typed("Fix: A crash", :fixed)) == "fixed patch: A crash"
  expect summary(typed("Removed: a flag", :fixed)) == "fixed major: Removed: a flag"
  expect summary(typed("Docs: drop Java 8", :breaking)) == "breaking major: Docs: drop Java 8"
  expect summary(typed("**Breaking:** tabs", :fixed)) == "fixed major: **Breaking:** tabs"
}

test "with neither, the first word decides" {
  expect typed("Fixed a crash").category == :fixed
  expect typed("Add themes").category == :added
  expect typed("Themes load sooner").category == :changed
}

test "details are kept apart, and can mark a breaking change" {
  change = typed("fix: Reject tabs\nin names (#3)\n\nBREAKING CHANGE: see #4")
  expect summary(change) == "fixed major: Reject tabs\nin names (#3)"
  expect change.details == ["", "BREAKING CHANGE: see #4"] and change.tickets == ["#3"]
}

test "a revert names tickets or a wording, and may have a ticket of its own" {
  expect target_of("revert: #12 and #13, which broke #7 (#20)") == "- | #12 #13 | #20"
  expect target_of("Reverted themes (#12)", :fixed) == "- | #12 | "
  expect target_of("Themes (#12)", :reverted) == "- | #12 | "
  expect target_of("revert: Add themes", :added) == "Add themes |  | "
  expect target_of(`Revert "Add themes (#12)" (#20)`) == "Add themes (#12) | #12 | #20"
  expect target_of("Revert “Add themes” (#12)") == "Add themes | #12 | "
  expect target_of(`Revert "Add a "dark" theme", as it was "slow"`) == `Add a "dark" theme |  | `
}

test "a revert doesn't aim at a ticket that it mentions in passing" {
  expect target_of("Reverted themes, which broke #7") == "themes, which broke #7 |  | "
  expect target_of("Revert APP-1, which broke #7") == "- | APP-1 | "
  expect target_of("Revert PR #12, which broke #7") == "- | #12 | "
  expect target_of(`Revert "Themes", which broke #7`) == "Themes |  | "
}

test "a revert of a revert doesn't aim at the first change" {
  expect target_of(`Revert "Revert "Add themes (#12)" (#20)" (#21)`)
    == `Revert "Add themes (#12)" (#20) | #20 | #21`
}

test "a feature that's called revert isn't one" {
  expect target_of("Revert button is red (#12)", :fixed) == "no revert"
  expect target_of("added: Revert button (#12)") == "no revert"
  expect target_of("Revertible edits (#12)") == "no revert"
}

test "a breaking mark counts on a later line, or after a type that isn't a category" {
  text = each(
    "Reject tabs\n\nBreaking: names change",
    "Reject tabs\n- Breaking: names change",
    "Read yes and no\nBREAKING CHANGE: they were text",
    "refactor!: reject tabs",
    "Reject tabs (#3, breaking)",
  )
  expect typed(text, :fixed).bump == :major
}
