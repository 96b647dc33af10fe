// Reads the entries that are typed into a changelog, whether they're released or not.
import ./category { Category }
import ./change { Change, Context }
import ./changelog { Changelog }
import ./comments { Comment }
import ./heading { Heading }
import ./labels
import ./outline { Block }
import ./verbs

pub data Entries {
  changes: List<Change> = [],
  kept: List<Block> = [],  // what's no part of an entry, and stays where it is
  warnings: List<Text> = [],
}

// A heading that the blocks being read are under.
data Open { at: Size, heading: Heading }

// The most serious category that any word of a heading names, as in "Removed APIs".
pub fn category_in(title: Str) -> Category? {
  if category.named(title) is some(named) { return named }
  words = category.plain_words(title)
  if words.first() == "reverted" { return :reverted }
  if not words.has("non") and (words.has("breaking") or words.has("incompatible")) {
    return :breaking
  }

  words
    .filter(word => word != "breaking")
    .filter_map(word => category.named(word))
    .max_by(each => Int(each.bump))
}

// The one that counts, of the categories that nested headings give.
pub fn chosen_of(categories: [Category]) -> Category {
  // "Changes" above other categories only stands for all of them.
  is_wrapped = categories.size > 1 and categories[0] is :changed
  category.leading(categories[if is_wrapped { 1 } else { 0 }..]) else :other
}

// Headings of the author's own are kept, and nested ones become one, as in "Added: Compiler".
fn context_under(open: [Open], origin: Str) -> Context {
  if open.is_empty() { return Context { origin } }
  titles = open.map(each => each.heading.title())
  categories = titles.filter_map(title => category_in(title))
  chosen = chosen_of(categories)
  is_standard = titles.all(title => category.named(title) is not none)
    and categories.last() == chosen
    and (titles.size == 1 or chosen is not :breaking)
  Context { origin, category: chosen, heading: if is_standard { none } else { titles.join(": ") } }
}

fn unindented(line: Str, columns: Int) -> Str {
  var start = 0
  while line.get(start) is ' ' | '\t' and outline.indent_of(line[..start]) < columns { start += 1 }
  line[start..]
}

// The lines of a bullet or a paragraph, without the bullet and its indentation.
fn text_lines(log: Changelog, block: Block) -> List<Text> {
  first = log.lines[block.start]
  prefix = if block.kind is :bullet(marker) {
    marker[..]
  } else {
    first[..first.size - first.trim_start().size]
  }

  columns = prefix.char_count() + 3 * prefix.count("\t")
  var lines: List<Text> = [first[prefix.size..]]
  for line in log.lines[block.start + 1..block.end] { lines.push(unindented(line, columns)) }
  lines[lines.find_where(line => not line.is_empty()) else 0..]
}

const emphasis = ascii_set(" *_.()")

// "- None" under Removed mustn't force a major version.
pub fn is_placeholder(shown: Str) -> Bool {
  line = shown.trim_end()
  if line.has('\n') { return false }
  text = line.trim_chars(emphasis).lower_ascii()
  words = text.trim_suffix(" yet").trim_suffix(" in this release")
  words is "" | "n/a" | "none" | "nothing" | "tbd"
    or (words.strip_prefix("no ") is some(name) and category.named(name) is not none)
}

// Prose under no category is usually an instruction to contributors, unless it says otherwise.
fn is_prose_entry(lines: [Text], context: Context) -> Bool {
  context.category is not none
    or labels.of(lines[0]) is not none
    or verbs.after_revert_verb(lines[0], none) is not none
    or category.says_breaking(lines.join("\n"))
}

fn read_entry(lines: [Text], asides: [Comment], context: Context) -> Change {
  var found = change.read(lines, context)

  // A bullet that's only a label, above a nested list, has to keep its label.
  if found.text.is_blank() { found.text = lines[0] }
  if asides.is_empty() { return found }
  (before, after) = (lines.join("\n"), found.whole())
  found.comments = asides.map(comment => comment.moved(before, after))
  found
}

pub fn read(log: Changelog, blocks: [Block]) -> Entries {
  var found = Entries {}, open = List<Open>(), taken = Set<Size>(), last_entry: Size? = none
  for at, block in blocks {
    origin = log.origin(block)
    match block.kind {
      :heading(next) if next.meaning() is :release | :unreleased => {
        open.clear()
        taken.add(at)
      }
      :heading(next) => {
        open.retain(outer => outer.heading.level < next.level)
        open.push(Open { at, heading: next })
        if next.meaning() is :category(_) { taken.add(at) }
      }
      :code if last_entry == at - 1 => {
        edit previous = found.changes[found.changes.size - 1]
        previous.details.push("")
        previous.details.extend(log.lines[block.start..block.end])
        taken.add(at)
        last_entry = at
      }
      :bullet(_) | :paragraph => {
        (shown, asides) = comments.split(text_lines(log, block).join("\n"))
        lines = shown.split('\n').map(line => copy line)
        context = context_under(open, origin)
        if block.kind is :paragraph and not is_prose_entry(lines, context) { continue }
        if is_placeholder(shown) {
          if asides.is_empty() { taken.add(at) }
          continue
        }

        taken.add(at)
        var entry = read_entry(lines, asides, context)
        entry.candidate = block.candidate
        if entry.category is :other and entry.bump is :patch and entry.heading is some(title) {
          found.warnings.push("{origin}: \"{title}\" isn't a category, so this counts as a patch")
        }

        found.changes.push(entry)
        for outer in open { taken.add(outer.at) }
        last_entry = at
      }
      :code | :comment | :link | :rule => {}
    }
  }

  for at, block in blocks {
    if taken.has(at) { continue }
    found.kept.push(block)
    if block.kind is :paragraph | :code | :heading(_) {
      fate = if block.candidate is none { "stays unreleased" } else { "isn't carried" }
      found.warnings.push("{log.origin(block)}: this isn't an entry, so it {fate}")
    }
  }

  found
}
