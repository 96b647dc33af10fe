// A scope says where a change is. Unless it's a breaking mark, it never says how serious that is.
import ./category { Category }
import ./drawn { Kind }
import ./helpers { cut_with }
import ./mistake { Mistake }

const stable = "## 1.4.0\n### Added\n- Themes (#1)\n"

// The versions of a candidate that has just this change, of its promotion, and of a later revert.
fn versions_of(entry: Str, is_typed: Bool) -> Text {
  first = if is_typed {
    cut_with("## Unreleased\n- {entry}\n{stable}", [], :candidate(:rc))
  } else {
    cut_with(stable, [entry], :candidate(:rc))
  }

  candidate = first.release else panic("the change survives")
  promoted = cut_with(candidate.parts.joined(), [], :promotion).release else panic("it's carried")
  reverted = cut_with(promoted.parts.joined(), ["Revert #5"]).release else panic("#5 has shipped")
  "{candidate.version} {promoted.version} {reverted.version}"
}

// Each of these could be read as a label, a verb or a mark at the start of an entry.
fn telling_scope() -> Text {
  category = each(Category.all.filter(each => each is not :breaking))
  each(copy category.name, copy category.title)
}

fn odd_scope() -> Str {
  each(
    "remove",
    "revert",
    "new feature",
    "incompatible changes",
    "`remove`",
    "**remove**",
    "remove(all)",
    "api!",
    "ui - breaking",
    "revert button",
    "reverted files",
  )
}

test "a scope changes no version, in a candidate, its promotion or a later revert" {
  (kind, is_typed) = (each(Kind.all), each(false, true))
  scope = if each(false, true) { telling_scope() } else { copy odd_scope() }
  (name, mark) = (kind.label.trim_suffix("!"), if kind.label.ends_with("!") { "!" } else { "" })
  expect versions_of("{name}({scope}){mark}: Handle it (#5)", is_typed)
    == versions_of("{kind.label}: Handle it (#5)", is_typed)
}

test "a scope that's a category's name is written in backticks, and any other as it is" {
  (scope, written) =
    each(("remove", "`remove`"), ("`new`", "`new`"), ("Docs", "`Docs`"), ("ui", "ui"))
  label = each("fix({scope}):", "**feat({scope}):**", "fix({scope})!:")
  expect cut_with(stable, ["{label} A"]).changes[0].text == "{written}: A"
}

test "a scope doesn't count in backticks, or in a line above a list" {
  expect cut_with("## Unreleased\n- `remove`: A\n{stable}", []).plan.bump == :minor
  expect cut_with(stable, ["fix(remove): Handle these:\n- A"]).plan.bump == :patch
  typed = "## Unreleased\n### Fixed\n`remove`: Handle these:\n- A\n"
  expect cut_with(typed + stable, []).plan.bump == :patch
}

test "the scope breaking is a breaking mark" {
  scope = each("breaking", "BREAKING", "breaking change")
  expect versions_of("fix({scope}): A (#5)", each(false, true)) == "2.0.0-rc.1 2.0.0 3.0.0"
  expect cut_with(stable, ["fix({scope}): A"]).changes[0].text == "{scope}: A"
}

test "the scope revert is refused if it could be about another entry, pending or shipped" {
  entry = "{each("feat", "fix", "docs")}({each("revert", "Reverted")}){each("", "!")}: "
    + each("A flag (#5)", "A flag (#1)", "#5", "Sync", `"Themes"`, "revert sync")
  top = "## Unreleased\n- feat: Sync (#5)\n"
  expect cut_with(top + stable, [entry]) fails Mistake { origin: "note", .. }
  expect cut_with("{top}### Changed\n- {entry}\n{stable}", []) fails Mistake { origin: "log:4", .. }
}

test "it's an ordinary entry if it matches nothing, or is in backticks already" {
  done = cut_with(stable, ["fix(revert): {each("A flag (#5)", "#5", `"A"`)}", "fix: B (#6)"])
  expect done.plan.bump == :patch and done.warnings.is_empty()
  expect cut_with(stable, ["fix: `revert`: A (#5)", "fix: B (#5)"]).plan.entries.size == 1
}

test "an entry with such a scope can be reverted, by its ticket or its words" {
  revert = each(
    "revert({each("remove", "revert")}): #5",
    `Revert "fix(remove): A (#5)"`,
    "Revert \"`remove`: A\"",
  )
  expect cut_with(stable, ["fix(remove): A (#5)", revert]).release is none
}

test "a scope doesn't turn a later ! into a label's" {
  expect cut_with(stable, ["fix{each("", "(login)")}: Yahoo!: it works again"]).plan.bump == :patch
}
