// Words that may be a revert, or only about reverting, never decide what becomes of another entry.
import ./helpers { cut_notes, fates_of, note_of }
import ./mistake { Mistake }
import ./notes { Note }

const pending = "## Unreleased\n- feat: Sync (#5)\n- fix: Commas (#6)\n"
const released = "## 1.0.0\n### Added\n- Themes (#1)\n"

// The fates, or else the refusal. `place` is either what's typed above the entry,
// or the name of its note.
fn outcome(place: Str, entry: Str) -> Text {
  is_note = place.ends_with(".md")
  typed = if is_note { "" } else { "{place}- {entry.replace("\n", "\n  ")}\n" }
  named: List<Note> = if is_note { [note_of(entry, place)] } else { [] }
  done = cut_notes(pending + typed + released, named) catch Mistake(mistake) {
    expect mistake.origin == if is_note { "note" } else { "log:{4 + place.count("\n")}" }
    return mistake.message
  }

  fates_of(done)
}

// A place, and an entry's start, that leave a verb and plain words open to both readings.
fn unclear_opening() -> (Text, Text) {
  (place, before, after) = each(
    (each("### Added\n", "### Bug fixes\n", "### Fixed\n#### CLI\n", "a.fixed.md"), "", ""),
    (each("", "a.md"), each("fix: ", "feat: ", "**Added:** ", "fix!: ", "changed(ui): "), ""),
    (each("", "### Changed\n", "a.changed.md"), each("ui: ", "[ui] ", "**ui:** ", "⏪ "), ""),
    (each("", "### Changed\n", "a.security.md"), "", each("to ", "To\n")),
  )
  verb = each("Revert", "reverts", "Reverted", "Reverting", "**Reverted**")
  (place, "{before}{verb} {after}")
}

test "an unclear revert is refused if it could be about another entry, pending or shipped" {
  (place, opening) = unclear_opening()
  expect outcome(place, "{opening}old files ({each("#5", "#1", "#9, #6")})")
    .starts_with("it isn't clear whether")
}

test "an unclear revert can name an entry by its words, or by its note's name" {
  (place, entry) = each(
    ("### Fixed\n", "{each("Revert", "Reverted")} {each("sync", "themes")}"),
    ("{each("5", "1")}.fixed.md", "Revert old files"),
  )
  expect outcome(place, entry).starts_with("it isn't clear whether")
}

test "an unclear revert that could be about nothing else is included" {
  (place, opening) = unclear_opening()
  expect outcome(place, "{opening}old files{each("", " (#9)")}") == "..."
}

test "a label, a name, a heading, a ticket or a quotation makes a revert clear" {
  (place, entry) = each(
    (each("", "### Fixed\n", "a.md", "a.added.md"), "revert{each("", "(ui)")}: to polling (#5)"),
    (each("### Reverted\n", "a.revert.md"), "{each("", "ui: ")}Revert to polling (#5)"),
    ("### Fixed\n", "{each("", "ui: ")}Reverted {each("#5", `"Sync"`)}"),
    (each("", "### Changed\n", "a.md"), "{each("Revert", "Reverted")} today's sync (#5)"),
  )
  expect outcome(place, entry) == "x.o"
}
