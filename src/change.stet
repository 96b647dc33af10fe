// One change, read from what its author wrote in a note or in the changelog.
import ./category { Category }
import ./comments { Comment }
import ./labels { Label }
import ./nesting
import ./quote_marks
import ./targets { Target }
import ./tickets { Ticket }
import ./verbs
import ./version { Bump }

// What a change's surroundings say about it: the heading above it, or the name of its file.
pub data Context {
  origin: Text,
  category: Category? = none,
  heading: Text? = none,  // a heading of the author's own, which the entry stays under
  ticket: Ticket? = none,
}

pub data Change {
  origin: Text,
  category: Category,
  heading: Text? = none,
  bump: Bump,                    // A breaking change is one whose bump is major.
  text: Text,                    // the first paragraph, with its line breaks
  details: List<Text> = [],      // the lines after that, such as a nested list
  comments: List<Comment> = [],  // They're taken out of those two, so no rule reads them.
  tickets: List<Ticket> = [],
  reverts: Target? = none,
  has_vague_target: Bool = false,  // It's a revert that may name more than that, or something else.
  is_partial: Bool = false,  // It's a revert that says it takes back only some of its target.
  unclear_revert: Target? = none,  // what it would undo, if it may or may not be a revert at all
  is_marked: Bool = false,  // It's a revert that's called breaking, not just in what it quotes.
  candidate: Size? = none,  // the line of the heading of the open candidate that it's in
} where unclear_revert is none or reverts is none or reverts == unclear_revert

// The text and the details as one, which is what the comments have their places in.
pub fn Change.whole(self) -> Text { @text + @details.map(line => "\n{line}").join("") }

pub fn Change.mentions(self, ticket: Ticket) -> Bool {
  tickets.mentions(@whole()).any(mention => mention.ticket == ticket)
}

// All that its first line mentions, whether or not it's about them.
pub fn Change.opening_tickets(self) -> List<Ticket> {
  tickets.mentions(@text.cut('\n').0).map(mention => copy mention.ticket)
}

// Returns the text and the details, with their comments put back.
pub fn Change.written(self) -> (Text, List<Text>) {
  whole = comments.restored(@whole(), @comments)
  text_size =
    @text.size + @comments.filter(each => each.at <= @text.size).sum(each => each.text.size)
  (whole[..text_size], whole[text_size..].split('\n').map(line => copy line)[1..])
}

// An entry's first paragraph as it's released, and the category that's stated for it, if any.
data Filing { text: Text, stated: Category? }

// `under` is the category of its heading or its note's name. An ordinary label that differs from
// that stays in the text, and any other is taken out.
fn filing_of(written: Str, opening_label: Label?, under: Category?) -> Filing {
  label = opening_label else return Filing { text: written, stated: under }

  // Under a Reverted heading, the label is that of the entry that's taken back.
  if label.is_breaking and under is not some(:reverted) {
    Filing { text: label.unlabeled(), stated: :breaking }
  } else if label.category is :reverted {
    Filing { text: label.unlabeled(), stated: under }
  } else if under is none or under == label.category {
    Filing { text: label.unlabeled(), stated: label.category }
  } else {
    Filing { text: written, stated: under }
  }
}

// For an entry with no label and no heading.
fn guess_category(text: Str) -> Category {
  first_word = text.words().first() else return :changed
  if first_word.ends_with("`:") { return :changed }  // It's a scope.
  match category.named(first_word) {
    some(:added) => :added
    some(:deprecated) => :deprecated
    some(:removed) => :removed
    some(:fixed) => :fixed
    else => :changed
  }
}

// If the entry is a revert, the words that say what it undoes. One that's filed as a revert needs
// no verb.
fn Filing.undone(self) -> Str? {
  verbs.after_revert_verb(@text, @stated)
    else if @stated is some(:reverted) { @text[..] } else { none }
}

// The same if nothing settles whether it's a revert or only about reverting.
fn unclear_words(text: Str, label: Label?, under: Category?) -> Text? {
  given = [under, label?.category]
  if given.has(:reverted) { return none }
  if verbs.after_unclear_verb(text, given.has(:added) or given.has(:fixed)) is some(words) {
    return words
  }

  // The verb may be the scope, as in "feat(revert): text".
  scoped = try label
  try verbs.after_plain_verb("{try scoped.scope}: {scoped.words}", none)
}

// The tickets of an entry that's no revert. One in its note's name comes first.
fn tickets_of(text: Str, from_name: [Ticket]) -> List<Ticket> {
  if from_name.is_empty() { return tickets.subjects(text) }
  from_name + tickets.in_parentheses(text).filter(ticket => not from_name.has(ticket))
}

// The ticket in a note's name is added to its text, unless that has it already.
fn with_ticket(take text: Text, from_name: Ticket?) -> Text {
  ticket = from_name else return text
  if tickets.mentions(text).any(each => each.ticket == ticket) { text } else { "{text} ({ticket})" }
}

// The most serious of its category, its labels and any breaking mark.
fn bump_of(lines: [Text], label: Label?, chosen: Category) -> Bump {
  if category.says_breaking(lines.join("\n")) { return :major }
  chosen.bump.max(label?.bump() else :patch).max(nesting.bump_of_items(lines))
}

// The mark in `Revert "Drop the flag (breaking)"` is that of the entry that's taken back.
fn has_own_mark(lines: [Text], chosen: Category) -> Bool {
  own_words = quote_marks.without_quotations(lines.join("\n"))
  chosen.bump.max(nesting.bump_of_items(lines)) is :major
    or category.says_breaking(own_words)
    or (labels.of(own_words) is some(label) and (label.is_breaking or label.category is :breaking))
}

// Reads an entry's lines, which come without their bullet, indentation and comments.
pub fn read(lines: [Text], context: Context) -> Change {
  require not lines.is_empty()

  size = nesting.paragraph_size(lines)
  written = lines[..size].join("\n")
  label = labels.of(written)
  filing = filing_of(written, label, context.category)
  from_name: List<Ticket> = if context.ticket is some(ticket) { [ticket] } else { [] }
  undone = filing.undone()
  revert = undone.map(words => targets.read_revert(words, from_name))
  is_revert = revert is not none
  chosen = filing.stated else if is_revert { :reverted } else { guess_category(filing.text) }
  Change {
    origin: context.origin,
    category: chosen,
    heading: if filing.stated == context.category { context.heading } else { none },
    bump: bump_of(lines, label, chosen),
    details: lines[size..],
    tickets: revert?.own_tickets else tickets_of(filing.text, from_name),
    reverts: revert?.target,
    has_vague_target: undone is some(words) and targets.is_vague(words),
    is_partial: is_revert and targets.says_partial(filing.text),
    is_marked: is_revert and has_own_mark(lines, chosen),
    unclear_revert: unclear_words(filing.text, label, context.category)
      .map(words => revert?.target else targets.read_revert(words, from_name).target),
    text: with_ticket(filing.text, context.ticket),
  }
}
