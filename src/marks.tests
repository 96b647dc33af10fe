// However and wherever a change is marked as breaking, it gets a major version.
import ./drawn { Kind }
import ./helpers { cut_notes, note_of }
import ./notes { Note }
import ./version { Bump }

fn bump_of(typed: Str, pending: [Note] = []) -> Bump? {
  cut_notes("## Unreleased\n{typed}\n## 1.0.0\n", pending).plan.bump
}

// The text is a fix, which is either typed or in a note.
fn bump_of_fix(text: Str) -> Bump? {
  if each(false, true) { return bump_of("### Fixed\n- {text.replace("\n", "\n  ")}") }
  bump_of("", [note_of(text, "a.fixed.md")])
}

test "a mark that opens a line counts, whatever is above it" {
  above = each("", "Mend A", "Mend A (#1)", "Mend A.", "Read yes and no", "Mend `a`")
  gap = if above.is_empty() { "" } else { each("\n", "\n\n", "\n- ", "\n  * ", "\n\n> ") }
  mark = each(
    "BREAKING",
    "BREAKING CHANGE:",
    "Breaking change:",
    "Breaking:",
    "Breaking -",
    "**Breaking:**",
    "[Breaking]",
    "⚠️ Breaking:",
    ":warning: Breaking:",
    "refactor!:",
    "build(deps)!:",
  )
  expect bump_of_fix("{above}{gap}{mark} drop B") == :major
}

test "a mark within a line counts too" {
  before = each("CLI:", "[cli]", "**CLI**", "Mend A (#1)", "Mend A.", "Mend A -")
  mark =
    each("BREAKING", "Breaking:", "breaking:", "(breaking)", "(#2, breaking)", "(breaking, #2)")
  expect bump_of_fix("{before} {mark} drop B") == :major
}

test "other uses of the word don't count, however the line is wrapped" {
  text = each(
    "Mend line breaking",
    "Mend line breaking: it was slow",
    "Mend line-breaking - it was slow",
    "Mend wrapping, breaking, and padding",
    "Keep spaces non-breaking: they were lost",
    "Keep spaces non‑breaking: they were lost",
    "This is not a breaking change",
  )
  words = text.split(' ').list()
  at = each(1..words.size)
  wrapped = words[..at].join(" ") + each(" ", "\n") + words[at..].join(" ")

  expect bump_of("### Fixed\n- {wrapped.replace("\n", "\n  ")}") == :patch
}

test "of two categories around a change, the more serious counts" {
  (outer, inner) = (each(Kind.all), each(Kind.all))
  expected = Bump.all[max(outer.level, inner.level)]
  name = "5.{outer.label}.{inner.label}.md"
  expect bump_of("", [note_of("A", name)]) == expected

  // "Changed" above other categories only stands for all of them.
  expect bump_of("### {outer.heading}\n#### {inner.heading}\n- A")
    == if outer is :change { Bump.all[inner.level] } else { expected }
}

test "a label in a nested list counts" {
  kind = each(Kind.all)
  expect bump_of_fix("Mend A\n{each("- ", "- B\n  * ", "\n1. ")}{kind.label}: C")
    == Bump.all[kind.level]
}

test "a denial doesn't count, however it's wrapped, and it hides no other mark" {
  denial = each("no", "not a", "without", "Without", "without any")
  words = "Upgrade A {denial} {each("breaking change", "BREAKING CHANGES")}".split(' ').list()

  // A capital at the start of a line doesn't go on from the line above.
  at = each(1..words.size)
  gap = if words[at] == "BREAKING" { " " } else { each(" ", "\n") }
  text = words[..at].join(" ") + gap + words[at..].join(" ")
  expect bump_of_fix(text) == :patch
  expect bump_of_fix("{text}. Dropping B is a breaking change") == :major
}

expect bump_of_fix("Mend A, {each("with", "with any")} breaking change") == :major
