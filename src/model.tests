// Compares whole releases with a plain model that's written from the spec, and calls none of the
// code.
import time { Date }
import ./changelog
import ./mistake
import ./notes { Note }
import ./release
import ./report

// `level` is 0 for a patch, 1 for a minor version and 2 for a major one.
table Kind | label: Str | heading: Str | level: Int {
  fix      | "fix"      | "Fixed"      | 0
  feature  | "feat"     | "Added"      | 1
  breaking | "fix!"     | "Breaking"   | 2
}

// `level` is that of reverting it, if it has shipped or can't be found.
table Ticket  | text: Str | has_shipped: Bool | level: Int {
  old_fix     | "#1"      | true              | 0
  old_feature | "#2"      | true              | 2
  fresh       | "#3"      | false             | 1
  keyed       | "AB-3"    | false             | 1
}

type Content = ordinary(Kind, Ticket?) | revert(Ticket) | revert_earlier(back: u8)
data Item { content: Content, is_typed: Bool }

table Look | unreleased: Str        | release: Str                     | category: Str | bullet: Str {
  keep     | "## [Unreleased]"      | "## [VERSION] - 2024-03-15"      | "### NAME"    | "- "
  setext   | "Unreleased\n========" | "vVERSION (15 March 2024)\n====" | "NAME\n----"  | "  * "
  plain    | "Unreleased"           | "Version VERSION, 2024/03/15"    | "NAME:"       | "+   "
  bold     | "# Next"               | "# VERSION"                      | "**NAME**"    | "1. "
}

fn positions(count: Size) -> List<Int> { List.filled_by(count, at => at) }

// Each item has a word of its own, so that it can be counted in the result.
fn word(at: Int) -> Text { "item{at}x" }

// A revert has a ticket of its own, by which a later one can name it.
fn own_ticket(at: Int) -> Text { "#{100 + at}" }

fn earlier_revert(items: [Item], at: Int, back: u8) -> Int? {
  candidates = positions(at).filter(each => items[each].content is not :ordinary(_, _))
  if candidates.is_empty() { none } else { candidates[Int(back) % candidates.size] }
}

fn sentence(items: [Item], at: Int) -> Text {
  match items[at].content {
    :ordinary(_, some(ticket)) => "{word(at)} ({ticket.text})"
    :ordinary(_, none) => word(at)
    :revert(ticket) => "Revert {ticket.text}, {word(at)} ({own_ticket(at)})"
    :revert_earlier(back) => {
      target = earlier_revert(items, at, back).map(each => own_ticket(each)) else "#99"
      "Revert {target}, {word(at)} ({own_ticket(at)})"
    }
  }
}

fn names(items: [Item], revert: Int, at: Int) -> Bool {
  match items[revert].content {
    :ordinary(_, _) => false
    :revert(ticket) => items[at].content is :ordinary(_, some(about)) and about == ticket
    :revert_earlier(back) => earlier_revert(items, revert, back) == at
  }
}

fn is_reverted(items: [Item], at: Int) -> Bool {
  positions(items.size).any(revert => names(items, revert, at) and not is_reverted(items, revert))
}

// Returns none if the item is canceled.
fn surviving_level(items: [Item], at: Int) -> Int? {
  if is_reverted(items, at) { return none }
  names_pending = positions(items.size).any(other => names(items, at, other))
  match items[at].content {
    :ordinary(kind, _) => kind.level
    :revert(ticket) => if ticket.has_shipped or not names_pending { ticket.level } else { none }
    :revert_earlier(_) => if names_pending { none } else { 1 }
  }
}

fn released_in(look: Look) -> Text {
  [("1.4.2", "Fixed", "Old (#1)"), ("1.4.0", "Added", "Older (#2)")]
    .map(
      ((
        version,
        name,
        text,
      )) => "{look.release.replace("VERSION", version)}\n\n{look.category.replace("NAME", name)}\n{look.bullet}{text}\n"
    )
    .join("\n")
}

test "a release matches the model" (items: List<Item>, look: Look, has_cr: Bool) {
  var typed = "", pending = List<Note>()
  for at, item in items {
    (label, heading) = match item.content {
      :ordinary(kind, _) => ("{kind.label}: ", kind.heading)
      :revert(_) | :revert_earlier(_) => ("", "Reverted")
    }

    if item.is_typed {
      typed.add("{look.category.replace("NAME", heading)}\n{look.bullet}{sentence(items, at)}\n\n")
    } else {
      pending.push(Note { name: "{at}.md", origin: "{at}.md", text: label + sentence(items, at) })
    }
  }

  newline = if has_cr { "\r\n" } else { "\n" }
  released = released_in(look).replace("\n", newline)
  before = "# Log\n\n{look.unreleased}\n\n{typed}".replace("\n", newline) + released
  done = release.cut(changelog.read("log", before), pending, Date { year: 2027, month: 1, day: 6 })
  after = done.release?.parts.joined() else released
  expect after.ends_with(released)

  levels = positions(items.size).map(at => surviving_level(items, at))
  expected_version =
    levels.filter_map(level => level).max().map(top => ["1.4.3", "1.5.0", "2.0.0"][top])
  expect done.release.map(made => "{made.version}") == expected_version.map(text => copy text)

  reported = report.text(done).lines().map(line => copy line)
  for at, item in items {
    verdict = if levels[at] is none { "canceled" } else { "included" }
    expect reported.filter(line => line.contains(word(at))).map(line => line.cut(' ').0)
      == [verdict]
    expect after.count(word(at)) == if levels[at] is none { 0 } else { 1 }

    // A survivor shares its bullet with just the others about its ticket.
    bullet = after.lines().first_where(line => line.contains(word(at))) else continue
    for other in 0..items.size {
      is_same_ticket = (item.content, items[other].content)
          is (:ordinary(_, some(first)), :ordinary(_, some(second)))
        and first == second
      expect bullet.contains(word(other)) == (other == at or is_same_ticket)
    }
  }
}

// Pieces of Markdown, with bars between them.
const fragments =
  "\n|\n|\n\n|\r\n| |  |\t|## |### |- |1. |**|---|```|<!--|-->|Unreleased|Added|1.2.0|"
    + "2024-03-15|May 1, 2024|-rc.1|[|]|](|(|)|:|!|fix: |Revert |#1|\"|“|é|İ|breaking|.|; |"
    + "]: x/compare/1.2.0...HEAD"

fn scramble(choices: [u8]) -> Text {
  pieces = fragments.split('|').list()
  choices.map(choice => pieces[Int(choice) % pieces.size]).join("")
}

test "however odd the text is, what was released stays" (
  typed: List<u8>,
  old_text: List<u8>,
  note: List<u8>,
) {
  released = "## 1.0.0 - 2024-03-15\n{scramble(old_text)}\n\nThe end.\n"
  before = "## Unreleased\n{scramble(typed)}\n\n{released}"

  // The odd note may be reverted, but the other can't be, so there's always a release.
  pending = ["fix: A{scramble(note)}", "fix: Z"].map(text => Note { name: "a", origin: "a", text })
  date = Date { year: 2027, month: 1, day: 6 }
  done = release.cut(changelog.read("log", before), pending, date) catch mistake.Mistake(_) {
    return
  }

  expect done.release?.parts.joined() is some(after) and after.ends_with(released)
}
