// Whatever a comment says, and wherever it is, the release is the one that there'd be without it.
import ./helpers { cut_with, fates_of, step_of }
import ./mistake { Mistake }
import ./release { Cut }
import ./report

// Each would change the release, if it weren't in a comment.
table Remark | text: Str {
  label      | "removed: B"
  mark       | "Say BREAKING if it is"
  ticket     | "like (#5)"
  revert     | "Revert #5"
  partial    | "partly"
  quotes     | "a \" and a `"
  list       | "\n- feat!: B (#5)\n  - Revert #6\n"
  section    | "Or:\n\n### Removed\n\n- B\n\n```\n"
}

// A comment may go at each @, and on a line of its own at each %.
table Sample | text: Str {
  plain      | "@fix: @Crash @on start@%"
  joined     | "@fix(ui): @Contrast @(#5)@.@%"
  repeated   | "@feat: @Sync@ (#5)@"
  detailed   | "fix: Crash%\nin é (#7)%\n\nMore@%\n- @Nested@%\n\n```\ncode\n```%"
  revert     | "@revert: @#6@, it was slow@%"
  quotation  | "@Revert @\"@Commas@\"@"
  rollback   | "@Reverted: @retries @(#1)@"
}

// Fills the places in turn, and leaves the rest empty.
fn with_comments(sample: Str, remarks: [Remark?]) -> Text {
  var text = "", place = 0
  for char in sample.chars {
    if char is not '@' | '%' {
      text.push_char(char)
      continue
    }

    if remarks.get(place) is some(some(remark)) {
      (before, after) = match (char, text.bytes.last()) {
        ('%', _) => ("\n", "")
        (_, none | ' ') => ("", " ")
        else => ("", "")
      }

      text.add("{before}<!-- {remark.text} -->{after}")
    }

    place += 1
  }

  text
}

const pending = "## Unreleased\n- feat: Sync (#5)\n- fix: Commas (#6)\n"
const released = "## 1.0.0\n### Fixed\n- Retry (#1)\n"

// The report and the new changelog.
fn after_note(note: Str) -> Text {
  done = cut_with(pending + released, [note]) catch Mistake(mistake) { return mistake.message }
  report.text(done) + (done.release?.parts.joined() else "")
}

test "a note's comments leave no trace" (sample: Sample, remarks: [Remark?; 8], top: Remark) {
  above = each("", "<!-- {top.text} -->{each("\n", "\n\n", " <!---->\r\n")}")
  below = each("", "\n\n<!-- {top.text} -->\n")
  expect after_note(above + with_comments(sample.text, remarks) + below)
    == after_note(with_comments(sample.text, []))
}

test "a note with nothing but comments is empty" {
  comment = "<!-- {each(Remark.all).text} -->"
  expect after_note("{each("", "- ")}{comment}{each("", "\n\n{comment}\n")}") == "the note is empty"
}

test "code that looks like a comment is kept, and counts" {
  code = each(
    " `<!-- BREAKING -->`",
    " `` ` <!-- BREAKING -->``",
    " `a\nb <!-- BREAKING -->`",
    " `<!--` BREAKING `-->`",
    " <!-- BREAKING",
    "\n\n{each("```html\n<!-- BREAKING -->\n```", "~~~\n\n<!-- BREAKING -->\n~~~")}",
    "\n\n    <!-- BREAKING -->",
  )
  after = after_note("fix: Keep{code}").cut_text("version 2.0.0").1 else panic("it's breaking")
  expect code.lines().all(line => after.contains(line))
}

fn bullet(text: Str) -> Text { "- {text.replace("\n", "\n  ")}\n" }

// What's canceled, what's joined and the step.
fn outcome(done: Cut) -> Text { "{fates_of(done)} {done.plan.entries} {step_of(done)}" }

test "a typed entry's comments change nothing, and are all kept" (
  sample: Sample,
  remarks: [Remark?; 8],
) {
  (entry, plain) = (with_comments(sample.text, remarks), with_comments(sample.text, []))
  top = pending + each("", "### Fixed\n")
  done = cut_with(top + bullet(entry) + released)
  expect outcome(done) == outcome(cut_with(top + bullet(plain) + released))

  section = done.release?.section else panic("sync survives")
  if done.plan.fates[2] is not :included { return }
  for remark in Remark.all {
    comment = squeezed("<!-- {remark.text} -->")
    expect squeezed(section).count(comment) == squeezed(entry).count(comment)
  }
}

fn squeezed(text: Str) -> Text { text.words().list().join(" ") }

test "a released entry's comments change nothing for a revert" (remarks: [Remark?; 8]) {
  entry = "@Retry @uploads@ (#1)@%"
  revert = each("Revert #1", "Revert #5", `Revert "Retry uploads"`)
  top = "{pending}- {revert}\n## 1.0.0\n### Fixed\n"
  expect outcome(cut_with(top + bullet(with_comments(entry, remarks))))
    == outcome(cut_with(top + bullet(with_comments(entry, []))))
}

test "a comment doesn't make an entry of a placeholder" (remarks: [Remark?; 3]) {
  typed = bullet(with_comments(each("@", "@None@.%"), remarks))
  expect cut_with("## Unreleased\n### Removed\n{typed}{released}").changes.is_empty()
}

test "a comment at the end of any line changes nothing, and no release is rewritten" {
  lines = """
    # Log
    ## Unreleased
    ### Fixed
    - Commas (#6)
    and quotes

    Sync slowly (#5)

    Security:
    - Revert #1
    ## 1.1.0
    ### Fixed
    - Retry (#1)
    ## 1.0.0 - 2024-03-15
    """.lines()
  remark = each(each(Remark.all).text, "unreleased", "9.0.0", "2027-06-01", "\n## Unreleased\n")
  at = each(0..lines.size)
  if lines[at].is_empty() { return }
  text = "{lines[..=at].join("\n")} <!-- {remark} -->\n{lines[at + 1..].join("\n")}"
  done = cut_with(text)
  expect outcome(done) == outcome(cut_with(lines.join("\n")))
  made = done.release else panic("the fixes survive")
  expect "{made.version}" == "1.1.1"
  expect made.parts.joined().ends_with(text.cut_text("## 1.1.0").1 else panic("it's there"))
}

test "a comment that runs over a release's heading is refused, unless it's been released" {
  start = each("- Fix A <!--", "- Fix A\n  <!--", "### Fixed <!--")
  hiding = "{start}\n## 9.0.0\n-->\n"
  expect cut_with("## Unreleased\n{hiding}{released}") fails Mistake { .. }
  expect cut_with("## 1.1.0\n{hiding}", ["fix: B"]).release?.version.major == 9
}

test "an opener that's only mentioned hides no other entry" {
  later = each("", " <!-- c -->", " --> C", " `-->`")
  done = cut_with("## Unreleased\n- Fix <!-- in titles\n- Remove B{later}\n## 1.0.0\n- Z{later}\n")
  expect outcome(done) == ".. [[0], [1]] major"
}
