// Compares whole releases with a plain model that's written from the spec, and calls none of the
// code.
import time { Date }
import ./changelog
import ./drawn { Entry, Item, Kind, Place, Shape, Ticket }
import ./looks { Group, Look }
import ./notes { Note }
import ./release
import ./report

// A released bullet. `level` is that of reverting it.
data Shipped { sentences: List<Text>, about: List<Text>, level: Int }

// What has been released.
data Past { text: Text, version: (Int, Int, Int), bullets: List<Shipped> }

fn old_past(look: Look) -> Past {
  Past {
    text: look.old_releases(),
    version: (1, 4, 2),
    bullets: [
      Shipped { sentences: ["Old"], about: ["#1"], level: 0 },
      Shipped { sentences: ["Older"], about: ["#2"], level: 2 },
    ],
  }
}

// `pending` has the typed entries first.
data Model { past: Past, pending: List<Entry> }

// Two reverts that say the same don't undo each other.
fn is_quoted(revert: Entry, entry: Entry) -> Bool {
  revert.quotes == entry.sentence and entry.quotes != revert.quotes
}

fn Model.shipped_quoted(self, revert: Entry) -> List<Shipped> {
  @past.bullets.filter(old => old.sentences.any(sentence => revert.quotes == sentence))
}

fn Model.names(self, revert: Entry, entry: Entry) -> Bool {
  is_found = @pending.any(each => is_quoted(revert, each)) or not @shipped_quoted(revert).is_empty()
  if is_found {
    is_quoted(revert, entry)
  } else {
    revert.reverts.any(ticket => entry.about.has(ticket))
  }
}

// Whether the revert names the entry, and isn't reverted itself.
fn Model.undoes(self, revert: Entry, entry: Entry) -> Bool {
  @names(revert, entry) and not @is_reverted(revert)
}

fn Model.is_reverted(self, entry: Entry) -> Bool { @pending.any(revert => @undoes(revert, entry)) }

// Returns none if the revert only undoes pending entries.
fn Model.rollback_level(self, revert: Entry) -> Int? {
  if @shipped_quoted(revert).map(old => old.level).max() is some(level) { return level }
  if @pending.any(each => is_quoted(revert, each)) { return none }
  if revert.reverts.is_empty() { return 1 }
  revert.reverts
    .filter(
      ticket => @past.text.contains(ticket) or not @pending.any(each => each.about.has(ticket))
    )
    .map(
      ticket => @past.bullets.filter(old => old.about.has(ticket)).map(old => old.level).max()
        else 1
    )
    .max()
}

// Returns none if the entry is canceled.
fn Model.level(self, entry: Entry) -> Int? {
  if @is_reverted(entry) { return none }
  level = entry.kind?.level else try @rollback_level(entry)
  if entry.is_marked() { 2 } else { level }
}

// The survivors that make up each bullet, with the most serious of them first.
fn Model.bullets(self) -> List<List<Entry>> {
  var bullets = List<List<Entry>>()
  for entry in @pending.filter(each => @level(each) is not none) {
    if bullets.find_where(members => are_joined(members[0], entry)) is some(at) {
      bullets[at].push(entry)
    } else {
      bullets.push([entry])
    }
  }

  bullets.map(
    members => members.sorted_by(
      each => (
        -(@level(each) else 0),
        each.kind is not some(:security),
        each.kind.map(kind => Int(kind)) else 0,
      )
    )
  )
}

fn are_joined(first: Entry, second: Entry) -> Bool {
  first.kind is not none
    and second.kind is not none
    and not first.about.is_empty()
    and first.about.first() == second.about.first()
}

// The last parentheses move to the end. They're said once, and "(#1)" gives way to "(#1, #2)".
fn bullet_text(members: [Entry]) -> Text {
  references = Set.of(members.map(each => each.released().1)).keys()
  needed = references.filter(
    own => own.size != 1 or not references.any(other => other.size > 1 and other.has(own[0]))
  )
  members.map(each => each.released().0).join("; ")
    + needed.map(tickets => drawn.in_parentheses(tickets)).join("")
    + members.map(each => copy each.details).join("")
}

// A bullet is as serious to revert as its worst part. Taking back a feature is a removal, and
// taking back a revert changes behavior.
fn shipped(members: [Entry]) -> Shipped {
  levels = members.map(each => if each.is_marked() or each.kind is some(:feature) {
    2
  } else {
    each.kind?.level else 1
  })

  Shipped {
    sentences: members.map(each => copy each.sentence),
    about: members.flat_map(each => each.about),
    level: levels.max() else panic("a bullet has a member"),
  }
}

fn Model.groups(self) -> List<Group> {
  bullets = @bullets()
  kinds: List<Kind?> = Kind.all.map(kind => some(kind)) + [none]
  kinds
    .map(kind => Group {
      title: kind?.title else "Reverted",
      bullets: bullets
        .filter(members => members[0].kind == kind)
        .map(members => bullet_text(members)),
    })
    .filter(group => not group.bullets.is_empty())
}

// `origins` says where each pending entry was written. The report may name any revert that undid
// one.
fn Model.is_right_line(self, line: Str, at: Size, origins: [Text]) -> Bool {
  entry = @pending[at]
  subject = "{origins[at]}: {entry.text().replace("\n", " ")}"
  if @level(entry) is not none { return line == "included {subject}" }
  if not @is_reverted(entry) {
    return line == "canceled {subject} [what it reverts wasn't released]"
  }

  any by, revert in @pending {
    line == "canceled {subject} [reverted by {origins[by]}]" and @undoes(revert, entry)
  }
}

// Releases the entries, and expects the model's report and changelog, byte for byte.
fn check_release(look: Look, past: Past, entries: [Entry]) -> Past {
  model = Model { past, pending: entries.sorted_by(each => each.place is not :typed) }
  var top = look.top(), pending = List<Note>(), origins = List<Text>()
  for at, entry in model.pending {
    if entry.place is :typed {
      top.add(look.heading(entry.heading()))
      origins.push("log:{top.count("\n") + 1}")
      top.add("{look.bullet(entry.text() + entry.details, 1)}\n")
    } else {
      (name, text) = entry.note(at)
      origins.push(name)
      pending.push(Note { name, origin: name, text })
    }
  }

  log = changelog.read("log", look.with_endings(top + past.text))
  done = release.cut(log, pending, Date { year: 2027, month: 1, day: 6 })
  reported = report.text(done).lines().map(line => copy line)
  for at in 0..entries.size { expect model.is_right_line(reported[at], at, origins) }
  level = model.pending.filter_map(entry => model.level(entry)).max() else {
    expect done.release is none and reported.size == entries.size
    return past
  }

  (major, minor, patch) = past.version
  next = [(major, minor, patch + 1), (major, minor + 1, 0), (major + 1, 0, 0)][level]
  version = "{next.0}.{next.1}.{next.2}"
  expect reported[entries.size..] == ["version {version} ({["patch", "minor", "major"][level]})"]

  text = "{look.section(look.marks.dated, version, model.groups())}\n{past.text}"
  expect done.release?.parts.joined() == look.with_endings(look.top() + text)
  Past {
    text,
    version: next,
    bullets: past.bullets + model.bullets().map(members => shipped(members)),
  }
}

test "a release matches the model" (items: List<Item>, look: Look) {
  _ = check_release(look, old_past(look), drawn.entries_of(items))
}

test "the next release can revert what this one wrote" (
  first: List<Item>,
  second: List<Item>,
  look: Look,
) {
  entries = drawn.entries_of(first + second)
  past = check_release(look, old_past(look), entries[..first.size])
  _ = check_release(look, past, entries[first.size..])
}

// Drawn lists seldom join entries and then revert one of them, so here every run does.
test "any part of a joined entry can be reverted in the next release" (
  parts: [(Kind, Ticket?, Shape, Place); 3],
  revert: Item,
  look: Look,
) {
  joined = parts.map(((kind, second, shape, place)) => Item {
    content: :ordinary(kind, :fresh, second),
    shape,
    place,
  })

  bystander = Item { content: :ordinary(:fix, :fresh, none), shape: :plain, place: :labeled }
  entries = drawn.entries_of(joined + [revert, bystander])
  past = check_release(look, old_past(look), entries[..3])
  _ = check_release(look, past, entries[3..])
}
