// Finds the lines that look like a heading for breaking changes, such as "Removed APIs:", but are
// read as text. The list below one would ship under whatever heading is above it.
import ./change { Change }
import ./changelog { Changelog }
import ./code_blocks { Fences, Indentation }
import ./comments
import ./entries
import ./heading { Heading, bare_level }
import ./labels
import ./mistake { Mistake }
import ./outline { Block }

type Role = item | prose | code

// A line that isn't blank, without its indentation, bullet and comments.
data Row {
  text: Text,
  role: Role,
  indent: Int,
  at: Int,            // its position in the file
  is_breaking: Bool,  // It's part of a breaking change.
}

fn rows_of(written: Str, start: Size, is_breaking: Bool) -> List<Row> {
  (shown, asides) = comments.split(written)
  var rows = List<Row>(), at: Int = start, offset = 0, next_aside = 0
  var fences = Fences(:lookalikes), indentation = Indentation()
  for line in shown.split('\n') {
    while asides.get(next_aside) is some(aside) and aside.at <= offset {
      (at, next_aside) = (at + aside.text.count("\n"), next_aside + 1)
    }

    (prefix, indent) = (outline.bullet_prefix(line), outline.indent_of(line))
    text = line[prefix?.size else 0..].trim()

    // A fence that opens after a bullet is still one of its list's items.
    may_be_fenced = fences.is_open or prefix is none
    is_fenced = fences.next_is_code(line) and may_be_fenced
    is_code = indentation.next_is_code(line, is_blank: line.is_blank()) or is_fenced
    role: Role = if is_code { :code } else if prefix is none { :prose } else { :item }
    if not line.is_blank() { rows.push(Row { text, role, indent, at, is_breaking }) }
    if not is_code { indentation.follow_list(line) }
    (at, offset) = (at + 1, offset + line.size + 1)
  }

  rows
}

fn is_all_bold(text: Str) -> Bool {
  ["**", "__"].any(
    mark => text.strip_prefix(mark)?.strip_suffix(mark) is some(inner) and not inner.contains(mark)
  )
}

// The level that its # marks or its bold type would give it as a heading. "#12" is a ticket.
fn Row.marked_level(self) -> Int? {
  if @role is not :prose { return none }
  hashes = @text.bytes.skip(0, "#")
  if hashes > 0 and @text.get(hashes) is not '0'..='9' { return min(hashes, bare_level) }
  if is_all_bold(@text) { bare_level } else { none }
}

fn Row.as_heading(self) -> Heading? {
  has_colon = @role is :prose and @text.trim_end_chars(ascii_set("*_")).ends_with(":")
  level = @marked_level() else if has_colon { bare_level } else { return none }
  Heading(labels.without_scope(@text), level) catch heading.TooLarge(_) { none }
}

// The first list that the row would head. In an entry, that's not the next entry, unless nothing
// comes between them.
fn list_below(row: Row, level: Int, below: [Row]) -> [Row] {
  start = below.find_where(
    each => each.role is :item or (each.marked_level() is some(own) and own <= level)
  ) else return []
  first = below[start]
  if first.role is not :item or (start > 0 and first.indent < row.indent) { return [] }
  size = below[start..].find_where(
    each => each.indent < first.indent or (each.indent == first.indent and each.role is :prose)
  )
  below[start..start + (size else below.size - start)]
}

// `open` has the headings that the rows are under.
fn find(rows: [Row], open: [Heading]) -> List<Row> {
  var found = List<Row>()
  for at, row in rows {
    own = row.as_heading() else continue
    nested = open.filter(outer => outer.level < own.level) + [copy own]
    categories = nested.filter_map(each => entries.category_in(each.title()))
    if entries.chosen_of(categories).bump is not :major { continue }
    is_missed = list_below(row, own.level, rows[at + 1..]).any(
      each => each.role is :item and not each.is_breaking and not entries.is_placeholder(each.text)
    )
    if is_missed { found.push(row) }
  }

  found
}

// `changes` are the entries of these blocks.
fn find_typed(log: Changelog, blocks: [Block], changes: [Change]) -> List<Row> {
  breaking = Set.of(changes.filter(each => each.bump is :major).map(each => copy each.origin))
  var found = List<Row>(), rows = List<Row>(), open = List<Heading>()
  for block in blocks {
    if block.kind is :heading(next) {
      found.append(find(rows, open))
      rows.clear()
      open.retain(outer => outer.level < next.level)
      if next.meaning() is :release | :unreleased { open.clear() } else { open.push(next) }
    } else if block.kind is :bullet(_) | :paragraph | :code {
      // Most sections have only one-line bullets, and nothing that could head them.
      if rows.is_empty() and block.kind is :bullet(_) and block.end == block.start + 1 { continue }
      written = log.lines[block.start..block.end].join("\n")
      rows.append(rows_of(written, block.start, breaking.has(log.origin(block))))
    }
  }

  found + find(rows, open)
}

fn Row.mistake(self, origin: Str) -> Mistake {
  Mistake {
    origin,
    message: "\"{@text}\" looks like a heading for breaking changes, but isn't read as one, so file its list under Removed or Breaking, or else reword it",
  }
}

pub fn check_note(written: Str, read: Change) {
  rows = rows_of(written, 0, read.bump is :major)
  if find(rows, []).first() is some(row) { fail row.mistake(read.origin) }
}

pub fn check_unreleased(log: Changelog, typed: [Change]) {
  if find_typed(log, log.unreleased, typed).first() is some(row) {
    fail row.mistake("{log.name}:{row.at + 1}")
  }
}

// A candidate can't be mended, so it isn't refused.
pub fn warnings_of(log: Changelog, candidates: [Block], carried: [Change]) -> List<Text> {
  find_typed(log, candidates, carried).map(
    row => "{log.name}:{row.at + 1}: \"{row.text}\" looks like a heading, but isn't read as one, so its list isn't breaking"
  )
}
