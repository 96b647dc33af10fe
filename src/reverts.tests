fn changes_of(texts: [Str]) -> List<Change> {
  texts.map(text => change.read([copy text], change.Context { origin: "note" }))
}

fn matched(pending: [Str], shipped: [Str] = []) -> Matches {
  match_up(changes_of(pending), History.new(changes_of(shipped), shipped.join("\n")))
}

// Whether each change is reverted, and what the last one turned out to be.
fn outcome(pending: [Str], shipped: [Str] = []) -> Text {
  found = matched(pending, shipped).pending
  marks = found.map(each => if each.reverted_by.is_empty() { "." } else { "x" }).join("")
  last = found[found.size - 1]
  if last.role is :rollback { "{marks} rollback {last.bump.name}" } else { "{marks} canceled" }
}

test "a ticket names every pending entry about it, and a quotation just one" {
  expect outcome(["Add A (#1)", "Fix A (#1)", "Fix B (#11)", "Revert #1"]) == "xx.. canceled"
  expect outcome(["Add A (#1)", "Fix A (#1)", `Revert "fix a."`]) == ".x. canceled"
  expect outcome(["Fix A (#1)", "Fix A (#2)", `Revert "Fix A (#2)"`]) == ".x. canceled"
}

test "a quotation finds an entry that has several parentheses, and no other about its ticket" {
  expect outcome([
    "Add A (#4) (#1)",
    "Fix B (#1)",
    each(`Revert "Add A"`, `Revert "Add A (#1)"`, `Revert "Add A (#4)"`),
  ]) == "x.. canceled"
  expect outcome(["Fix C (#3)", `Revert "B (#1, #3)"`], ["Add A; B (#1, #2) (#1, #3)"])
    == ".. rollback major"
}

test "a quotation that fits nothing falls back on its ticket" {
  expect outcome(["Add A (#1)", `Revert "Implement A (#1)"`]) == "x. canceled"
}

test "a quotation that fits two tickets is refused" {
  expect matched(["Fix A (#1)", "Fix A (#2)", `Revert "Fix A"`]) fails Mistake { .. }
}

test "two reverts of one ticket don't undo each other" {
  expect outcome(["Add A (#1)", "Revert #1", "Reverted A (#1)"]) == "x.. canceled"
}

test "a revert is reverted by its own ticket, or by its words" {
  expect outcome(["Add A (#1)", "Revert #1 (#2)", "Revert #2"]) == "xx. canceled"
  expect outcome(["Add A (#1)", `Revert "Add A (#1)"`, `Revert "Revert "Add A (#1)""`])
    == "xx. canceled"
}

test "a revert in plain words doesn't name itself, or another that says the same" {
  expect outcome(["Add A", "revert: Add A"]) == "x. canceled"
  expect outcome(["Add A", "revert: Add A", `Revert "Add A"`]) == "x.. canceled"
  expect outcome(["Add A", "revert: Add A", `Revert "revert: Add A"`]) == "xx. canceled"
  expect outcome(["revert: Add A"], ["Add A"]) == ". rollback major"
}

test "a revert isn't about the ticket that it falls back on" {
  expect outcome(["Revert #1 (#2)", `Revert "Revert #1, all of it (#2)" (#2)`]) == "x. canceled"
}

test "reverting what has shipped is as serious as what it undoes" {
  expect outcome(["Revert #1"], ["Fix A (#1)"]) == ". rollback patch"
  expect outcome(["Revert #1"], ["Speed A up (#1)"]) == ". rollback minor"
  expect outcome(["Revert #1"], ["Fix A (#1)", "Add A (#1)"]) == ". rollback major"
  expect outcome(["Revert #1"], ["Fix A, BREAKING (#1)"]) == ". rollback major"
  expect outcome([`Revert "Fix B"`], ["Fix A; Fix B (#1)"]) == ". rollback patch"
}

test "a shipped entry is about the tickets in all of its closing parentheses" {
  entry = each("Add A (#2) (#1)", "Add A; B (#1, #2) (#1, #3)", "Add A (#2); B (#1)")
  expect outcome(["Revert #2"], [entry]) == ". rollback major"
}

test "a ticket that's both shipped and pending is canceled and rolled back" {
  expect outcome(["Fix A (#1)", "Revert #1"], ["Add A (#1)"]) == "x. rollback major"
  expect outcome(["Fix A (AB-1)", "Revert AB-1"], ["Fix B (#2), see AB-1"]) == "x. rollback minor"
  expect outcome(["Fix A (#1)", `Revert "Fix A (#1)"`], ["Add A (#1)"]) == "x. canceled"
}

test "a revert of something unknown is kept, with a warning" {
  expect outcome(["Add A (#1)", "Revert #1 and #2"]) == "x. rollback minor"
  expect matched([`Revert "Add A"`]).warnings
    == [`note: nothing matches "Add A", so its revert gets its own entry`]
}
