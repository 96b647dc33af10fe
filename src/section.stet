// Writes the section for a new release.
import time { Date }
import ./category { Category }
import ./change { Change }
import ./comments
import ./style { Style }
import ./tickets
import ./version { Version }

// The most serious change leads its entry. A security fix isn't hidden among the ordinary ones.
fn rank(each: Change) -> (Int, Bool, Int) {
  (-Int(each.bump), each.category is not :security, Int(each.category))
}

// "(#12)" adds nothing beside "(#12, #13)".
fn is_covered(reference: Str, references: [Str]) -> Bool {
  references.any(
    other => other != reference
      and tickets.mentions(other).any(each => "({each.ticket})" == reference)
  )
}

// Makes one change of several about the same ticket: "Add themes; Fix their contrast (#12)". Its
// comments are back in its text, and any that lose their place go at the end.
fn joined(members: [Change]) -> Change {
  require not members.is_empty()

  if members is [only] {
    (text, details) = only.written()
    return Change { ..only, text, details, comments: [] }
  }

  ordered = members.sorted_by(each => rank(each))
  var sentences = List<Text>(), references = List<Str>(), details = List<Text>(), asides = ""
  var seen_wordings = Set<Text>(), seen_details = Set<Text>()
  for each in ordered {
    (sentence, reference) = tickets.split_reference(each.text)
    is_new = seen_wordings.add(change.wording(each.text))
    inner = each.comments.filter(comment => is_new and comment.at <= sentence.size)
    if is_new { sentences.push(comments.restored(sentence, inner)) }
    for comment in each.comments[inner.size..].filter(comment => comment.at <= each.text.size) {
      asides.add(if comment.text[0] == '\n' { comment.text } else { " {comment.text.trim()}" })
    }

    if not reference.is_empty() { references.push_unique(reference) }
    own_details = each.written().1
    if seen_details.add(own_details.join("\n")) { details.extend(own_details) }
  }

  var text = sentences.join("; ")
  for reference in references {
    if not is_covered(reference, references) { text.add(" {reference}") }
  }

  if ordered[0].text.ends_with(".") and not text.ends_with(".") { text.add(".") }
  Change { ..ordered[0], text: text + asides, details, comments: [] }
}

// The entries that go under one heading.
data Group { category: Category, title: Text, is_own: Bool, entries: List<Change> = [] }

fn groups_of(entries: [List<Change>], look: Style) -> List<Group> {
  var groups = Map<(Category, Text?), Group>()
  for members in entries {
    entry = joined(members)
    edit group = groups.get_or_insert_by((entry.category, entry.heading), () => Group {
      category: entry.category,
      title: entry.heading else look.title(entry.category),
      is_own: entry.heading is not none,
    })

    group.entries.push(entry)
  }

  groups.values().sorted_by(group => (Int(group.category), group.is_own))
}

// Each of `entries` becomes one bullet.
pub fn lines(version: Version, date: Date, entries: [List<Change>], look: Style) -> List<Text> {
  var written = look.release_heading(version, date)
  spacing = look.spacing
  for at, group in groups_of(entries, look) {
    written.grow_by(if at == 0 { spacing.below_release } else { spacing.above_category }, "")
    written.append(look.category_heading(group.title))
    for index, entry in group.entries {
      written.grow_by(if index == 0 { spacing.below_category } else { spacing.between_bullets }, "")
      paragraph = entry.text.lines().map(line => copy line)
      written.append(look.bulleted(paragraph + entry.details, index + 1))
    }
  }

  written
}
