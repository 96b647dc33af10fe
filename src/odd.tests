// Cuts releases from scrambled Markdown, which no model could read.
import ./changelog
import ./foot { Foot }
import ./helpers { cut_with }
import ./layout { Release }
import ./mistake { Mistake }

// Pieces of Markdown, with bars between them.
const fragments =
  "\n|\n|\n\n|\r\n| |  |\t|## |### |- |1. |**|---|```|<!--|-->|Unreleased|Added|1.2.0|"
    + "2024-03-15|May 1, 2024|-rc.1|[|]|](|(|)|:|!|fix: |Revert |#1|\"|“|é|İ|breaking|.|; |"
    + "]: x/compare/1.2.0...HEAD|\n[Unreleased]: x/compare/1.0.0...HEAD\n|\n[1.0.0]: x/1.0.0\n"

fn scramble(choices: [u8]) -> Text {
  pieces = fragments.split('|').list()
  choices.map(choice => pieces[Int(choice) % pieces.size]).join("")
}

const top = "## Unreleased\n"
const old_heading = "\n\n## [1.0.0] - 2024-03-15\n"

// The text under each of those headings, and after the start of a note.
data Odd { typed: Text, released: Text, note: Text }

// The odd note may be reverted, but the other can't be, so there's always a release.
fn Odd.cut(self) -> Release {
  text = top + @typed + old_heading + @released
  cut_with(text, ["fix: A{@note}", "fix: Z"]).release else panic("Z survives")
}

// `named_line` is the one whose number the refusal gives.
type Culprit = named_line | later_lines_of_note | anything_pending | released_text

// The culprit has to hold one of the causes, which have bars between them. A released category
// heading lends its title to the new section, so it can open code or a comment there too.
table Refusal    | words: Str                    | culprit: Culprit     | causes: Str {
  second_section | "only one unreleased section" | :named_line          | "Unreleased"
  hidden_release | "runs over a release's"       | :named_line          | "```|<!--"
  maybe_release  | "this may be a release"       | :named_line          | "2024-03-15|1|2024"
  wrapped        | "part of the entry above"     | :named_line          | "2024-03-15|1|2024"
  no_version     | "no release has a version"    | :named_line          | "2024-03-15|2024"
  second_change  | "more than one change"        | :later_lines_of_note | ":"
  unclear_quote  | "the revert's words fit"      | :anything_pending    | "Revert "
  unclear_revert | "isn't clear what this"       | :anything_pending    | "Revert "
  maybe_revert   | "isn't clear whether this"    | :anything_pending    | "Revert "
  nested_revert  | "an entry of its own"         | :anything_pending    | "Revert "
  circle         | "in a circle"                 | :anything_pending    | "Revert "
  lookalike      | "looks like a heading"        | :anything_pending    | "breaking"
  odd_entry      | "wouldn't read back"          | :anything_pending    | "1.2.0|2024-03-15|2024|```|<!--"
  odd_title      | "wouldn't read back"          | :released_text       | "```|<!--"
}

// Takes the refusal's causes out of the lines from `first` to `last`, counting from 0.
fn Refusal.mended(self, text: Str, first: Int, last: Int = Int.max_value()) -> Text {
  var lines = text.split('\n').map(line => copy line)
  for at in max(first, 0)..=min(last, lines.size - 1) {
    for cause in @causes.split('|') { lines[at] = lines[at].replace(cause, "") }
  }

  lines.join("\n")
}

// A line goes on to where a comment that opens on it is closed.
fn end_of_line(text: Str, first: Int) -> Int {
  lines = text.split('\n').list()
  var last = first
  while lines.get(last)?.cut_last_text("<!--").1 is some(comment) and not comment.contains("-->") {
    last += 1 + (lines[last + 1..].find_where(line => line.contains("-->")) else break)
  }

  last
}

// What the maintainer would do about a refusal. Returns none if there was no cause for it.
fn Odd.mended(self, mistake: Mistake) -> Odd? {
  Refusal.all
    .filter(refusal => mistake.message.contains(refusal.words))
    .map(refusal => @without_causes(refusal, mistake.origin))
    .first_where(mended => mended != self)
}

fn Odd.without_causes(self, refusal: Refusal, origin: Str) -> Odd {
  match refusal.culprit {
    :named_line => {
      in_typed = (origin.trim_prefix("log:").to_int() else return self) - 2
      in_released = in_typed - (@typed + old_heading).count("\n")
      Odd {
        ..self,
        typed: refusal.mended(@typed, in_typed, end_of_line(@typed, in_typed)),
        released: refusal.mended(@released, in_released, end_of_line(@released, in_released)),
      }
    }
    :released_text => Odd { ..self, released: refusal.mended(@released, 0) }
    :later_lines_of_note => Odd { ..self, note: refusal.mended(@note, 1) }
    :anything_pending => Odd {
      ..self,
      typed: refusal.mended(@typed, 0),
      note: refusal.mended(@note, 0),
    }
  }
}

// Splits the text after the last line that can't be a link definition or in a comment.
fn split_off_foot(text: Str) -> (Str, Str) {
  var end = 0, prose_end = 0
  for line in text.split_inclusive('\n') {
    may_be_comment = text[..end + line.size].contains("<!--") and text[end..].contains("-->")
    may_be_link = line.trim_start().starts_with("[") and line.contains("]:")
    end += line.size
    if not (line.is_blank() or may_be_comment or may_be_link) { prose_end = end }
  }

  (text[..prose_end], text[prose_end..])
}

// Whether the new foot is the old one, but for Unreleased's address and the new heading's line.
fn is_moved_on(before: Str, after: Str, heading: Str) -> Bool {
  (old_lines, lines) = (before.split_inclusive('\n').list(), after.split_inclusive('\n').list())
  is_same_but_for_unreleased(old_lines, lines) or any at, line in lines {
    line.starts_with("[")
      and line.cut_text("]: ") is (label, some(_))
      and heading.contains("{label}]")
      and is_same_but_for_unreleased(old_lines, lines[..at] + lines[at + 1..])
  }
}

fn is_same_but_for_unreleased(before: [Str], after: [Str]) -> Bool {
  before.size == after.size and every at, line in before {
    line == after[at] or [line, after[at]].all(each => each.starts_with("[Unreleased]:"))
  }
}

// Every run ends in a release, once the cause of each refusal has been taken out.
fn check_released_stays(take odd: Odd) {
  loop {
    made = odd.cut() catch Mistake(mistake) {
      odd = odd.mended(mistake) else fail mistake
      continue
    }

    (section, foot_before) = split_off_foot(odd.released)
    after = made.parts.joined()
    foot_after = after.cut_text(old_heading.trim_start()).1?.strip_prefix(section)
    expect foot_after is some(found) and is_moved_on(foot_before, found, made.section.cut('\n').0)
    return
  }
}

test "however odd the text is, what was released stays" (
  typed: List<u8>,
  released: List<u8>,
  ending: List<Foot>,
  note: List<u8>,
) {
  check_released_stays(Odd {
    typed: scramble(typed),
    released: scramble(released)
      + each("", "\n", "\n\nThe end.\n")
      + ending.map(each => each.text).join(""),
    note: scramble(note),
  })
}

test "each kind of refusal is lifted by taking out its cause" {
  (typed, released, note) = each(
    ("## Unreleased", "", ""),
    ("", "## Unreleased", ""),
    ("```", "```", ""),
    ("### 1.2.0 Added", "", ""),
    ("## 1. 2024-03-15", "", ""),
    ("## 2024-03-152024-03-151.2.0", "", ""),
    ("## <!--\n-->fix: 1. 1.2.0", "", ""),
    ("- A\n1.2.0", "", ""),
    ("## 2024-03-15\n<!--", "-->", ""),
    ("", "", "\nfix: B"),
    ("- A (#1)\n- A (#11)\n- Revert \"A\"", "", ""),
    ("- Revert A (#1) B (#11)", "", ""),
    ("- A (#1)\n- fix: Revert A (#1)", "", ""),
    ("- A\n  - Revert #1", "", ""),
    ("- Revert #1 (#11)\n- Revert #11 (#1)", "", ""),
    ("", "", "\n## 1.2.0 2024-03-15"),
    ("1.2.0 é é é é é é é\n\n1.2.0", "", ""),
    ("- 1.2.0 2024-03-15", "", ""),
    ("fix: A breaking:\n- A", "", ""),
    ("", "", " breaking:\n- A"),
    ("<!--", "", "\n-->"),
    ("", "Revert\n```\n:```fix:", ""),
  )
  odd = Odd { typed, released, note }
  expect odd.cut() fails Mistake { .. }
  check_released_stays(odd)
}

// Whatever the rest of the file allows to be released can be promoted too.
fn check_is_promoted(newer: Str, older: Str) {
  released = "## 9.0.0-rc.2\n{newer}\n\n## 9.0.0-rc.1\n{older}{old_heading}"
  log = changelog.read("log", released) catch Mistake(_) { return }
  _ = cut_with(released, ["fix: Z"]) catch Mistake(_) { return }

  // The scrambled text may have a stable release of its own that's higher.
  if log.versions().any(each => each.major >= 9 and not each.is_prerelease()) { return }
  done = cut_with(released, ["fix: Z"], :promotion) catch Mistake(mistake) {
    // A fence or a comment that a candidate left open may close one that's carried above it.
    expect mistake.message.contains("wouldn't read back")
    expect released.contains("```") or released.contains("<!--")
    (mended_newer, mended_older) =
      (Refusal.odd_title.mended(newer, 0), Refusal.odd_title.mended(older, 0))
    return check_is_promoted(mended_newer, mended_older)
  }

  expect done.release is some(made) and made.parts.joined().ends_with(released)
}

test "however odd the candidates are, they're promoted and stay as they are" (
  newer: List<u8>,
  older: List<u8>,
) {
  opening = each("", "### Fixed\n- A")
  check_is_promoted(opening + scramble(newer), opening + scramble(older))
}
