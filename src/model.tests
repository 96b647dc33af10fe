// Compares whole releases with a plain model that's written from the spec, and calls none of the
// code.
import ./drawn { Entry, Item, Kind, Place, Shape, Ticket }
import ./helpers { cut_notes }
import ./looks { Group, Look }
import ./notes { Note }
import ./release
import ./report
import ./version

// A released bullet. `level` is that of reverting it.
data Shipped { sentences: List<Text>, about: List<Text>, level: Int }

// An open candidate's bullets in the order written, and the step from the stable version to it.
data Candidate { bullets: List<List<Entry>>, step: Int }

// What has been released. `version` is the last stable one, and `stable_text` ends at it.
data Past {
  text: Text,
  stable_text: Text,
  version: (Int, Int, Int),
  bullets: List<Shipped>,
  candidates: List<Candidate> = [],
}

fn Past.version_after(self, step: Int) -> (Int, Int, Int) {
  (major, minor, patch) = @version
  [(major, minor, patch + 1), (major, minor + 1, 0), (major + 1, 0, 0)][step]
}

fn Past.is_only_in_candidates(self, ticket: Str) -> Bool {
  @text.contains(ticket) and not @stable_text.contains(ticket)
}

const step_names: List<Text> = ["patch", "minor", "major"]

fn old_past(look: Look) -> Past {
  Past {
    text: look.old_releases(),
    stable_text: look.old_releases(),
    version: (1, 4, 2),
    bullets: [
      Shipped { sentences: ["Old"], about: ["#1"], level: 0 },
      Shipped { sentences: ["Older"], about: ["#2"], level: 2 },
    ],
  }
}

// `pending` has the typed entries first.
data Model { past: Past, pending: List<Entry> }

// Two reverts that say the same don't undo each other.
fn is_quoted(revert: Entry, entry: Entry) -> Bool {
  revert.quotes == entry.sentence and entry.quotes != revert.quotes
}

fn Model.shipped_quoted(self, revert: Entry) -> List<Shipped> {
  @past.bullets.filter(old => old.sentences.any(sentence => revert.quotes == sentence))
}

fn Model.names(self, revert: Entry, entry: Entry) -> Bool {
  is_found = @pending.any(each => is_quoted(revert, each)) or not @shipped_quoted(revert).is_empty()
  if is_found {
    is_quoted(revert, entry)
  } else {
    revert.reverts.any(ticket => entry.about.has(ticket))
  }
}

// Whether the revert names the entry, and isn't reverted itself.
fn Model.undoes(self, revert: Entry, entry: Entry) -> Bool {
  @names(revert, entry) and not @is_reverted(revert)
}

fn Model.is_reverted(self, entry: Entry) -> Bool { @pending.any(revert => @undoes(revert, entry)) }

// Returns none if the revert only undoes pending entries.
fn Model.rollback_level(self, revert: Entry) -> Int? {
  if @shipped_quoted(revert).map(old => old.level).max() is some(level) { return level }
  if @pending.any(each => is_quoted(revert, each)) { return none }
  if revert.reverts.is_empty() { return 1 }
  revert.reverts
    .filter(
      ticket => @past.text.contains(ticket) or not @pending.any(each => each.about.has(ticket))
    )
    .map(
      ticket => @past.bullets.filter(old => old.about.has(ticket)).map(old => old.level).max()
        else if @past.is_only_in_candidates(ticket) { 0 } else { 1 }
    )
    .max()
}

// Whether all that the revert takes back from users was only in the open candidates. Where there
// are any, the stable releases have nothing that's quoted.
fn Model.pulls(self, revert: Entry) -> Bool {
  if revert.kind is not none or @past.candidates.is_empty() { return false }
  if not @shipped_quoted(revert).is_empty() { return true }
  not revert.reverts.is_empty()
    and revert.reverts.all(
      ticket => @past.is_only_in_candidates(ticket)
        or (not @past.text.contains(ticket) and @pending.any(each => each.about.has(ticket)))
    )
}

// Pulling a change is a patch, unless the revert has a mark outside its quotation.
fn level_to_pull(revert: Entry) -> Int {
  quoted = if revert.sentence.has('"') { revert.quotes } else { none }
  sentence = if quoted is some(words) {
    revert.sentence.replace(words, "")
  } else {
    revert.sentence
  }

  if (Entry { ..revert, sentence }).is_marked() { 2 } else { 0 }
}

// Returns none if the entry is canceled.
fn Model.level(self, entry: Entry) -> Int? {
  if @is_reverted(entry) { return none }
  level = entry.kind?.level else try @rollback_level(entry)
  if @pulls(entry) { return level_to_pull(entry) }
  if entry.is_marked() { 2 } else { level }
}

// The survivors that make up each bullet, with the most serious of them first.
fn Model.bullets(self) -> List<List<Entry>> {
  var bullets = List<List<Entry>>()
  for entry in @pending.filter(each => @level(each) is not none) {
    if bullets.find_where(members => are_joined(members[0], entry)) is some(at) {
      bullets[at].push(entry)
    } else {
      bullets.push([entry])
    }
  }

  bullets.map(
    members => members.sorted_by(
      each => (
        -(@level(each) else 0),
        each.kind is not some(:security),
        each.kind.map(kind => Int(kind)) else 0,
      )
    )
  )
}

fn are_joined(first: Entry, second: Entry) -> Bool {
  first.kind is not none
    and second.kind is not none
    and not first.about.is_empty()
    and first.about.first() == second.about.first()
}

// The last parentheses move to the end. They're said once, and "(#1)" gives way to "(#1, #2)".
fn bullet_text(members: [Entry]) -> Text {
  references = Set.of(members.map(each => each.released().1)).keys()
  needed = references.filter(
    own => own.size != 1 or not references.any(other => other.size > 1 and other.has(own[0]))
  )
  members.map(each => each.released().0).join("; ")
    + needed.map(tickets => drawn.in_parentheses(tickets)).join("")
    + members.map(each => copy each.details).join("")
}

// A bullet is as serious to revert as its worst part. Taking back a feature is a removal, and
// taking back a revert changes behavior.
fn shipped(members: [Entry]) -> Shipped {
  levels = members.map(each => if each.is_marked() or each.kind is some(:feature) {
    2
  } else {
    each.kind?.level else 1
  })

  Shipped {
    sentences: members.map(each => copy each.sentence),
    about: members.flat_map(each => each.about),
    level: levels.max() else panic("a bullet has a member"),
  }
}

fn Model.groups(self) -> List<Group> {
  bullets = @bullets()
  kinds: List<Kind?> = Kind.all.map(kind => some(kind)) + [none]
  kinds
    .map(kind => Group {
      title: kind?.title else "Reverted",
      bullets: bullets
        .filter(members => members[0].kind == kind)
        .map(members => bullet_text(members)),
    })
    .filter(group => not group.bullets.is_empty())
}

// `origins` says where each pending entry was written. The report may name any revert that undid
// one.
fn Model.is_right_line(self, line: Str, at: Size, origins: [Text]) -> Bool {
  entry = @pending[at]
  subject = "{origins[at]}: {entry.text().replace("\n", " ")}"
  if @level(entry) is not none { return line == "included {subject}" }
  if not @is_reverted(entry) {
    return line == "canceled {subject} [what it reverts wasn't released]"
  }

  any by, revert in @pending {
    line == "canceled {subject} [reverted by {origins[by]}]" and @undoes(revert, entry)
  }
}

// Writes the pending entries and cuts the release. Also returns where each was written.
fn Model.cut(self, look: Look, kind: version.Kind) -> (release.Cut, List<Text>) {
  var top = look.top(), pending = List<Note>(), origins = List<Text>()
  for at, entry in @pending {
    if entry.place is :typed {
      top.add(look.heading(entry.heading()))
      origins.push("log:{top.count("\n") + 1}")
      top.add("{look.bullet(entry.text() + entry.details, 1)}\n")
    } else {
      (name, text) = entry.note(at)
      origins.push(name)
      pending.push(Note { name, origin: name, text })
    }
  }

  (cut_notes(look.with_endings(top + @past.text), pending, kind), origins)
}

// Releases the entries, and expects the model's report and changelog, byte for byte.
fn check_release(look: Look, past: Past, entries: [Entry], is_candidate: Bool = false) -> Past {
  model = Model { past, pending: entries.sorted_by(each => each.place is not :typed) }
  (done, origins) = model.cut(look, if is_candidate { :candidate(:rc) } else { :stable })
  reported = report.text(done).lines().map(line => copy line)
  for at in 0..entries.size { expect model.is_right_line(reported[at], at, origins) }
  level = model.pending.filter_map(entry => model.level(entry)).max() else {
    expect done.release is none and reported.size == entries.size
    return past
  }

  step = max(level, past.candidates.last()?.step else 0)
  next = past.version_after(step)
  label = "-rc.{past.candidates.count(each => each.step == step) + 1}"
  version = "{next.0}.{next.1}.{next.2}{if is_candidate { label } else { "" }}"
  expect reported[entries.size..] == ["version {version} ({step_names[level]})"]

  text = "{look.section(look.marks.dated, version, model.groups())}\n{past.text}"
  expect done.release?.parts.joined() == look.with_endings(look.top() + text)
  bullets = model.bullets().map(members => shipped(members))
  if not is_candidate {
    return Past { text, stable_text: text, version: next, bullets: past.bullets + bullets }
  }

  written =
    model.bullets().sorted_by(members => members[0].kind.map(kind => Int(kind)) else Kind.all.size)
  Past {
    ..past,
    text,
    bullets: past.bullets + bullets.map(each => Shipped { ..each, level: 0 }),
    candidates: past.candidates + [Candidate { bullets: written, step }],
  }
}

test "a release matches the model" (items: List<Item>, look: Look) {
  _ = check_release(look, old_past(look), drawn.entries_of(items))
}

test "the next release can revert what this one wrote" (
  first: List<Item>,
  second: List<Item>,
  look: Look,
) {
  entries = drawn.entries_of(first + second)
  past = check_release(look, old_past(look), entries[..first.size])
  _ = check_release(look, past, entries[first.size..])
}

// Drawn lists seldom join entries and then revert one of them, so here every run does.
test "any part of a joined entry can be reverted in the next release" (
  parts: [(Kind, Ticket?, Shape, Place); 3],
  revert: Item,
  look: Look,
) {
  joined = parts.map(((kind, second, shape, place)) => Item {
    content: :ordinary(kind, :fresh, second),
    shape,
    place,
  })

  bystander = Item { content: :ordinary(:fix, :fresh, none), shape: :plain, place: :labeled }
  entries = drawn.entries_of(joined + [revert, bystander])
  past = check_release(look, old_past(look), entries[..3])
  _ = check_release(look, past, entries[3..])
}

// A bullet of the candidate with this number, or else a pending entry.
data Row { members: List<Entry>, candidate: Int? }

// `rows` has the oldest candidate's first, and the pending entries last.
data Promotion { model: Model, rows: List<Row> }

fn Row.reaches(self, other: Row) -> Bool {
  own = @candidate else return true
  other.candidate is some(earlier) and earlier < own
}

fn Row.is_about(self, ticket: Str) -> Bool { @members.any(each => each.about.has(ticket)) }

// The rows that the revert quotes, in whole or in part.
fn Promotion.quoted(self, revert: Row) -> List<Row> {
  @rows.filter(
    row => revert.reaches(row) and row.members.any(each => is_quoted(revert.members[0], each))
  )
}

// Of a bullet with several parts, only the ticket that joined them names it all. A semicolon in one
// change can't be told from a join.
fn Row.is_all_about(self, ticket: Str) -> Bool {
  first = @members[0]
  has_parts = first.kind is not none and (@members.size > 1 or first.sentence.has(';'))
  if has_parts { first.about.first() == ticket } else { @is_about(ticket) }
}

fn Promotion.names(self, revert: Row, row: Row) -> Bool {
  if not revert.reaches(row) { return false }
  if @quoted(revert).is_empty() {
    return revert.members[0].reverts.any(ticket => row.is_all_about(ticket))
  }

  row.members is [only] and is_quoted(revert.members[0], only)
}

fn Promotion.is_reverted(self, row: Row) -> Bool {
  if row.candidate is none { return @model.is_reverted(row.members[0]) }
  @rows.any(revert => @names(revert, row) and not @is_reverted(revert))
}

// Returns none if the row is canceled.
fn Promotion.level(self, row: Row) -> Int? {
  entry = row.members[0]
  if row.candidate is none { return @model.level(entry) }
  if @is_reverted(row) { return none }
  if entry.kind is some(kind) {
    return if entry.is_marked() { 2 } else { kind.level }
  }

  quoted = @quoted(row)
  if not quoted.is_empty() {
    return if quoted.all(each => each.members.size == 1) { none } else { level_to_pull(entry) }
  }

  // #1 was a stable release's fix, and #2 its feature.
  levels = entry.reverts.filter_map(ticket => match ticket {
    "#1" => 0
    "#2" => 2
    _ if @rows.any(each => row.reaches(each) and each.is_about(ticket)) => none
    else => 1
  })

  names_part = @rows.any(
    each => row.reaches(each)
      and entry.reverts.any(ticket => each.is_about(ticket))
      and not @names(row, each)
  )
  if names_part and levels.is_empty() { return level_to_pull(entry) }
  level = if entry.reverts.is_empty() { 1 } else { try levels.max() }
  if entry.is_marked() { 2 } else { level }
}

fn check_promotion(look: Look, past: Past, entries: [Entry]) {
  model = Model { past, pending: entries.sorted_by(each => each.place is not :typed) }
  var rows = List<Row>()
  for number, each in past.candidates {
    rows.extend(each.bullets.map(members => Row { members, candidate: number }))
  }

  count = rows.size
  rows.extend(model.pending.map(entry => Row { members: [entry], candidate: none }))
  promotion = Promotion { model, rows }
  (done, origins) = model.cut(look, :promotion)
  reported = report.text(done).lines().map(line => copy line)
  for at, row in rows[..count] {
    text = bullet_text(row.members.map(each => Entry { ..each, details: "" })).replace("\n", " ")
    (opening, ending) = if promotion.level(row) is not none {
      ("carried", "")
    } else if promotion.is_reverted(row) {
      ("canceled", " [reverted by ")
    } else {
      ("canceled", " [what it reverts was only in a candidate]")
    }

    expect reported[at].starts_with("{opening} log:") and reported[at].contains(": {text}{ending}")
  }

  for at in 0..entries.size {
    expect model.is_right_line(reported[count + at], at, origins)
  }

  level = rows.filter_map(row => promotion.level(row)).max() else {
    expect done.release is none
    return
  }

  next = past.version_after(max(level, past.candidates.last()?.step else 0))
  expect reported[rows.size..] == ["version {next.0}.{next.1}.{next.2} ({step_names[level]})"]
  made = done.release else panic("it has a version")
  expect made.parts.joined().ends_with(look.with_endings(past.text))

  // Each entry has a word of its own, and is announced just as often as its survivors say it.
  said = rows
    .filter(row => promotion.level(row) is not none)
    .flat_map(row => row.members.map(each => each.sentence + each.details))
    .join(" ")
  for number in 0..done.changes.size + rows.sum(row => row.members.size) {
    expect made.section.count("item{number}x") == said.count("item{number}x")
  }
}

test "several candidates and their promotion match the model" (
  rounds: [List<Item>; 4],
  look: Look,
) {
  opening = Item { content: :ordinary(:fix, none, none), shape: :plain, place: :labeled }
  entries = drawn.entries_of([opening] + rounds[0] + rounds[1] + rounds[2] + rounds[3])
  var past = check_release(look, old_past(look), entries[..1], is_candidate: true), start = 1
  for round in rounds[..3] {
    past = check_release(look, past, entries[start..start + round.size], is_candidate: true)
    start += round.size
  }

  check_promotion(look, past, entries[start..])
}
