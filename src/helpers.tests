// What the tests of whole releases share: how to cut one, and how to sum up what came of it.
import time { Date }
import ./changelog
import ./notes { Note }
import ./release { Cut }
import ./version { Kind, Named }

pub const release_day = Date { year: 2027, month: 1, day: 6 }

// Messages call it "note", whatever its name is.
pub fn note_of(text: Str, name: Str = "note") -> Note { Note { name, origin: "note", text } }

// `name` is what --as would give, and `file` is the changelog's name.
pub fn cut_notes(
  text: Str,
  pending: [Note],
  kind: Kind = :stable,
  name: Str? = none,
  file: Str = "log",
) -> Cut {
  named = name.map(written => Named.read(written) else panic("it's well formed"))
  release.cut(changelog.read(file, text), pending, release_day, kind, named)
}

// The same with a note for each of these texts.
pub fn cut_with(text: Str, texts: [Str] = [], kind: Kind = :stable, name: Str? = none) -> Cut {
  cut_notes(text, texts.map(each => note_of(each)), kind, name)
}

// The whole changelog after a release.
pub fn saved_text(done: Cut) -> Text {
  done.release?.parts.joined() else panic("something survives")
}

// A dot for each change that's included, an x for each that's reverted, and an o for each revert
// that's spent.
pub fn fates_of(done: Cut) -> Text {
  done.plan.fates
    .map(fate => match fate {
      :included => "."
      :reverted(_) => "x"
      :spent => "o"
    })
    .join("")
}

pub fn step_of(done: Cut) -> Text { done.plan.bump?.name else "none" }

pub fn fates_and_step(done: Cut) -> Text { "{fates_of(done)} {step_of(done)}" }
