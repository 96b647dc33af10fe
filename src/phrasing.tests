// However a revert is worded, it takes back what it names and nothing else, or it's refused.
import time { Date }
import ./changelog
import ./release { Cut }

const pending = "- feat!: Sync (#5)\n- Add fonts (#6)\n- Fix login (#7)\n"
const released = "## 1.0.0\n### Added\n- Themes (#1)\n"

fn cut_with(typed: Str) -> Cut {
  log = changelog.read("log", "## Unreleased\n{pending}{typed}\n{released}")
  release.cut(log, [], Date { year: 2027, month: 1, day: 6 })
}

// An x for each change that's canceled, and then the step.
fn outcome(done: Cut) -> Text {
  marks = done.plan.fates.map(fate => if fate is :included { "." } else { "x" }).join("")
  "{marks} {done.plan.bump?.name else "none"}"
}

test "a revert counts whatever comes before its verb, or is around it" {
  heading = each("", "### Fixed\n", "### Changed\n")
  scope = each("", "fix(ui): ", "ui: ", "**ui:** ", "[ui] ", "⏪ ")
  verb =
    each("Revert", "reverted", "Reverts:", "**Reverted**", "**Revert:**", "[Revert]", "revert(ui):")
  opening = "{heading}- {scope}{verb}"
  expect outcome(cut_with("{opening} {each("#5", `"Sync"`)}")) == "x..x minor"
  expect outcome(cut_with("- Revert #5\n{opening} #1")) == "x..x. major"
}

test "an entry that's copied under a heading for reverts is taken back, whatever its label" {
  heading = each("Reverted", "Reverted features", "Reverted\n#### Added", "Added\n#### Reverted")
  label = each("", "feat: ", "feat!: ", "fix(ui)!: ", "**Breaking:** ")
  expect outcome(cut_with("### {heading}\n- {label}Sync (#5)")) == "x..x minor"
}

test "an entry about reverting isn't a revert" {
  text = each(
    "TODO: revert #5",
    "ui: Revert button is red",
    "**Revert** button is red",
    "Don't revert #5 twice",
  )
  expect outcome(cut_with("### Fixed\n- {text} (#5)")) == ".... major"
}
