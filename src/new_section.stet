// Writes the section for a new release.
import time { Date }
import ./category { Category }
import ./change { Change }
import ./comments
import ./heading
import ./links { Base }
import ./outline
import ./quotation
import ./style { Style }
import ./tickets { Ticket }
import ./version { Version }

// The most serious change leads its entry. A security fix isn't hidden among the ordinary ones.
fn rank(each: Change) -> (Int, Bool, Int) {
  (-Int(each.bump), each.category is not :security, Int(each.category))
}

// "(#12)" adds nothing beside "(#12, #13)".
fn is_covered(reference: Str, references: [Str]) -> Bool {
  references.any(
    other => other != reference
      and tickets.mentions(other).any(each => "({each.ticket})" == reference)
  )
}

// Whether a promotion would take another ticket for one that all the parts share. It would in
// "A; B (#50, #41)", if it was a note's name that put #41 first.
fn hides_joining_ticket(text: Str, ticket: Ticket) -> Bool {
  shown = comments.without(text)
  about = tickets.subjects(shown)
  about.any(other => other != ticket)
    and (about[0] != ticket or not quotation.words_of(shown).may_be_joined())
}

// Makes one change of several about the same ticket: "Add themes; Fix their contrast (#12)". Its
// comments are back in its text, and any that lose their place go at the end.
fn joined(members: [Change], is_candidate: Bool) -> Change {
  require not members.is_empty()

  if members is [only] {
    (text, details) = only.written()
    return Change { ..only, text, details, comments: [] }
  }

  ordered = members.sorted_by(each => rank(each))
  var sentences = List<Text>(), references = List<Str>(), details = List<Text>(), asides = ""
  var seen_wordings = Set<Text>(), seen_details = Set<Text>()
  for each in ordered {
    (sentence, reference) = tickets.split_reference(each.text)
    is_new = seen_wordings.add(quotation.wording(each.text))
    inner = each.comments.filter(comment => is_new and comment.at <= sentence.size)
    if is_new { sentences.push(comments.restored(sentence, inner)) }
    for comment in each.comments[inner.size..].filter(comment => comment.at <= each.text.size) {
      asides.add(if comment.text[0] == '\n' { comment.text } else { " {comment.text.trim()}" })
    }

    if not reference.is_empty() { references.push_unique(reference) }
    own_details = each.written().1
    if seen_details.add(own_details.join("\n")) { details.extend(own_details) }
  }

  var text = sentences.join("; ")
  for reference in references {
    if not is_covered(reference, references) { text.add(" {reference}") }
  }

  // It takes two if the parts have the same words, and none has the ticket in its parentheses.
  ticket = ordered[0].tickets.first() else panic("a ticket joined them")
  for _ in 0..2 {
    if is_candidate and hides_joining_ticket(text, ticket) { text.add(" ({ticket})") }
  }

  if ordered[0].text.ends_with(".") and not text.ends_with(".") { text.add(".") }
  Change { ..ordered[0], text: text + asides, details, comments: [] }
}

// reStructuredText has all of Markdown's underlines, so this goes for either.
fn may_pass_for_release(lines: [Text]) -> Bool {
  shown = lines.map(line => line[..])
  outline.has_release_heading(shown, :rst) catch heading.TooLarge(_) { true }
}

fn paragraph_of(entry: Change) -> List<Text> { entry.text.lines().map(line => copy line) }

// A candidate can't be reworded, so what would be misread in its new place is made harmless: lines
// are indented further, and a heading of the author's own gives way to its category's.
fn made_harmless(take entry: Change, look: Style) -> Change {
  if entry.heading is some(title)
      and (may_pass_for_release(look.category_heading(title))
        or ["```", "~~~", "<!--"].any(opener => title.contains(opener))) {
    entry.heading = none
  }

  if may_pass_for_release(look.bulleted(paragraph_of(entry) + entry.details, 1)[1..]) {
    entry.text = entry.text.replace("\n", "\n  ")
    entry.details = entry.details.map(line => if line.is_empty() { "" } else { "  {line}" })
  }

  entry
}

// The entries that go under one heading.
data Group { category: Category, title: Text, is_own: Bool, entries: List<Change> = [] }

fn groups_of(entries: [List<Change>], look: Style, is_candidate: Bool) -> List<Group> {
  var groups = Map<(Category, Text?), Group>()
  for members in entries {
    var entry = joined(members, is_candidate)
    if members.any(each => each.candidate is not none) { entry = made_harmless(entry, look) }
    edit group = groups.get_or_insert_by((entry.category, entry.heading), () => Group {
      category: entry.category,
      title: entry.heading else look.title(entry.category),
      is_own: entry.heading is not none,
    })

    group.entries.push(entry)
  }

  groups.values().sorted_by(group => (Int(group.category), group.is_own))
}

// Each of `entries` becomes one bullet.
pub fn lines(
  version: Version,
  date: Date,
  entries: [List<Change>],
  look: Style,
  base: Base? = none,
) -> List<Text> {
  var written = look.release_heading(version, date, base)
  spacing = look.spacing
  for at, group in groups_of(entries, look, version.is_prerelease()) {
    written.grow_by(if at == 0 { spacing.below_release } else { spacing.above_category }, "")
    written.append(look.category_heading(group.title))
    for index, entry in group.entries {
      written.grow_by(if index == 0 { spacing.below_category } else { spacing.between_bullets }, "")
      written.append(look.bulleted(paragraph_of(entry) + entry.details, index + 1))
    }
  }

  written
}
