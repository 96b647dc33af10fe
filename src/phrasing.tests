// However a revert is worded, it takes back what it names and nothing else, or it's refused.
import ./helpers { cut_with, fates_and_step }
import ./mistake { Mistake }
import ./release { Cut }

const pending = "- feat!: Sync (#5)\n- Add fonts (#6)\n- Fix login (#7)\n"
const released = "## 1.0.0\n### Added\n- Themes (#1)\n"

fn cut_typed(typed: Str) -> Cut { cut_with("## Unreleased\n{pending}{typed}\n{released}") }

test "a revert counts whatever comes before its verb, or is around it" {
  heading = each("", "### Fixed\n", "### Changed\n")
  scope = each("", "fix(ui): ", "ui: ", "**ui:** ", "[ui] ", "⏪ ")
  verb =
    each("Revert", "reverted", "Reverts:", "**Reverted**", "**Revert:**", "[Revert]", "revert(ui):")
  opening = "{heading}- {scope}{verb}"
  expect fates_and_step(cut_typed("{opening} {each("#5", `"Sync"`)}")) == "x..o minor"
  expect fates_and_step(cut_typed("- Revert #5\n{opening} #1")) == "x..o. major"
}

test "an entry that's copied under a heading for reverts is taken back, whatever its label" {
  heading = each("Reverted", "Reverted features", "Reverted\n#### Added", "Added\n#### Reverted")
  label = each("", "feat: ", "feat!: ", "fix(ui)!: ", "**Breaking:** ")
  expect fates_and_step(cut_typed("### {heading}\n- {label}Sync (#5)")) == "x..o minor"
}

test "an entry about reverting isn't a revert" {
  text = each(
    "TODO: revert #5 (#5)",
    "ui: Revert button is red (#9)",
    "**Revert** button is red (#9)",
    "Don't revert #5 twice (#5)",
  )
  expect fates_and_step(cut_typed("### Fixed\n- {text}")) == ".... major"
}

// The ways to name a change that has these words and this ticket.
fn naming(words: Str, ticket: Str) -> Text {
  each(
    copy ticket,
    "{ticket} (too slow)",
    "[{ticket}](x/pull)",
    "{words} ({ticket})",
    "\"{words}\"",
    "\"{words} ({ticket})\"",
  )
}

fn check_is_right_or_refused(revert: Str, expected: Str) {
  done = cut_typed("- Revert {revert}") catch Mistake(mistake) {
    expect mistake.origin == "log:5" and mistake.message.starts_with("it isn't clear what")
    return
  }

  expect fates_and_step(done) == expected
}

test "the second thing that a revert names is never overlooked" {
  first = naming("Sync", "#5") + each(" and ", ", and ", " & ", " / ", " as well as ")
  check_is_right_or_refused(first + naming("Add fonts", "#6"), "xx.o patch")
  check_is_right_or_refused(first + naming("Themes", "#1"), "x... major")
}

test "a ticket in a revert's reason is never taken back" {
  reason = each(", which broke ", " since it broke ", ". It broke ") + naming("Fix login", "#7")
  check_is_right_or_refused(naming("Sync", "#5") + reason, "x..o minor")
}

test "a revert of one thing is accepted, with a ticket of its own or a plain reason" {
  rest = each("", " (#9)", ", which broke #7", " and keep the old code")
  expect fates_and_step(cut_typed("- Revert {naming("Sync", "#5")}{rest}")) == "x..o minor"
}

test "an entry can be reverted by the ticket in any of its closing parentheses" {
  expect fates_and_step(cut_typed("- Fix A (#2) (#3)\n- Revert {each("#2", "#3", "A (#2) (#3)")}"))
    == "...xo major"
}

// Whether users are told of the change with this word, or none if the release is refused.
fn is_announced(word: Str, typed: Str) -> Bool? {
  done = cut_typed(typed) catch Mistake(mistake) {
    expect mistake.message.starts_with("the line") and mistake.origin == "log:5"
    return none
  }

  done.release is some(made) and made.section.contains(word)
}

test "a nested change is announced just when it isn't reverted, or else the release is refused" {
  parent = each("Added:", "CLI", "Add export (#20)")
  list = "- {parent}\n{each("  - ", "  1. ", "  - More\n    * ")}Zebra (#21)\n"
  expect is_announced("Zebra", list) == true
  expect is_announced("Zebra", "{list}- Revert #6") == true
  expect is_announced("Zebra", "{list}- Revert #21") != true
  expect is_announced("Zebra", "{list}- Revert {each("#20", "\"{parent}\"")}") != false
  expect is_announced("Zebra", "- Add export (#21)\n  - Zebra (#21)\n- Revert #21") == false
}

test "a revert on a later line of an entry is never overlooked" {
  entry = each("Fix export (#20)", "Revert #6")
  line =
    each("- Revert #5", "- Reverted sync (#5)", "* revert: #5", "Reverts #5", `- Revert "Sync"`)
  expect is_announced("Sync (#5)", "- {entry}\n{each("", "\n")}  {line}") != true
  expect is_announced("Sync (#5)", "- Revert{each(":", " #6")}\n  - {each("#5", "Old (#5)")}")
    != true
}

test "a revert may say again what it reverts" {
  revert = each("Revert #5", `Revert "Sync"`)
  expect fates_and_step(cut_typed("- {revert}\n\n  Reverts #5\n  - It broke #7")) == "x..o minor"
}

// The ways to say that only some of a change is taken back.
fn in_part() -> Str {
  each("part of", "in part", "partly", "Partially", "**PARTLY**")
}

test "a revert that says it's partial never cancels anything" {
  verb = each("Revert", "revert:", "Reverted")
  text = each(
    "{verb} {in_part()} sync (#5)",
    "{verb} {naming("Sync", "#5")} ({in_part()})",
    "{verb} #1 and #5, {in_part()}",
    "{verb} the 5\" panel {in_part()} (#5)",
  )
  expect cut_typed("- {text}\n{each("", "- Revert #5")}") fails Mistake { origin: "log:5", .. }
}

test "a partial revert that cancels nothing is accepted" {
  expect fates_and_step(cut_typed("- Revert {in_part()} themes (#1)")) == ".... major"
  expect fates_and_step(cut_typed("- Revert {in_part()} sync (#5) (#9)\n- Revert #9"))
    == "...xo major"
}

test "those words don't make a revert partial in a quotation, on a later line or in other words" {
  rest = each(
    "\"Sync {in_part()} a \"big\" file (#5)\"",
    "“Sync {in_part()}\n  a file” (#5)",
    "#5, which left files \"{in_part()}\" synced",
    "#5\n{each("", "\n")}  It was {in_part()} broken",
    "#5, {each("in particular", "a counterpart of #7", "within parts", "impartially")}",
  )
  expect fates_and_step(cut_typed("- Revert {rest}")) == "x..o minor"
}

// The ways for a revert of #5 to mention another ticket on its first line, without naming it.
fn mentioning(ticket: Str) -> Text {
  each(
    "Revert the change from {ticket} (#5)",
    "revert: #5{each(";", " +", ". Revert", ", which broke")} {ticket}",
    "Revert {each("#5", `"Sync (#5)"`)} ({ticket})",
    "Revert \"Sync\", {each("as in [{ticket}](x/pull)", "and so `{ticket}` too")}",
    "Revert \"What {ticket} did (#5)\"",
  )
}

test "a revert isn't dropped while its first line has a shipped ticket that nothing canceled has" {
  bystander = each("", "- Fix themes again (#1)", "- Fix B, see #1 (#8)\n- Revert #8")
  expect cut_typed("- {mentioning("#1")}\n{bystander}") fails Mistake { origin: "log:5", .. }
}

test "it's dropped if that ticket hasn't shipped, is on a later line, or is in what it cancels" {
  revert = each("Revert #5, which broke", "Revert #5\n {each("", "\n ")} It broke")
  ticket = if revert.has('\n') { "#1" } else { each("#7", "#99", "<!-- #1 -->") }
  expect fates_and_step(cut_typed("- {revert} {ticket}")) == "x..o minor"

  // Each of two reverts cancels the entry, though the report blames only one.
  entry = each("Fix A from #1 (#5)", "Fix A (#5, #1)", "Fix A (#5)\n\n  See #1")
  expect fates_and_step(cut_typed("- {entry}\n- Revert #5\n- Revert the fix for #1 (#5)"))
    == "x..xoo minor"
}

test "it's accepted if it gets its own entry, or is reverted itself" {
  expect fates_and_step(cut_typed("- Revert #5 and #99, which broke #1")) == "x... minor"
  expect fates_and_step(cut_typed("- Revert #5, which broke #1 (#9)\n- Revert #9")) == "...xo major"
}
