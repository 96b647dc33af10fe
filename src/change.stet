// One change, read from what its author wrote in a note or in the changelog.
import unicode
import ./category { Category }
import ./comments { Comment }
import ./outline
import ./quote_marks
import ./targets { Target }
import ./tickets { Ticket }
import ./verbs
import ./version { Bump }

// What a change's surroundings say about it: the heading above it, or the name of its file.
pub data Context {
  origin: Text,
  category: Category? = none,
  heading: Text? = none,  // a heading of the author's own, which the entry stays under
  ticket: Ticket? = none,
}

pub data Change {
  origin: Text,
  category: Category,
  heading: Text? = none,
  bump: Bump,                    // A breaking change is one whose bump is major.
  text: Text,                    // the first paragraph, with its line breaks
  details: List<Text> = [],      // the lines after that, such as a nested list
  comments: List<Comment> = [],  // They're taken out of those two, so no rule reads them.
  tickets: List<Ticket> = [],
  reverts: Target? = none,
  has_vague_target: Bool = false,  // It's a revert that may name more than that, or something else.
  is_partial: Bool = false,  // It's a revert that says it takes back only some of its target.
  unclear_revert: Target? = none,  // what it would undo, if it may or may not be a revert at all
  is_marked: Bool = false,  // It's a revert that's called breaking, not just in what it quotes.
  candidate: Size? = none,  // the line of the heading of the open candidate that it's in
} where unclear_revert is none or reverts is none or reverts == unclear_revert

// The text and the details as one, which is what the comments have their places in.
pub fn Change.whole(self) -> Text { @text + @details.map(line => "\n{line}").join("") }

pub fn Change.mentions(self, ticket: Ticket) -> Bool {
  tickets.mentions(@whole()).any(mention => mention.ticket == ticket)
}

// All that its first line mentions, whether or not it's about them.
pub fn Change.opening_tickets(self) -> List<Ticket> {
  tickets.mentions(@text.cut('\n').0).map(mention => copy mention.ticket)
}

// Returns the text and the details, with their comments put back.
pub fn Change.written(self) -> (Text, List<Text>) {
  whole = comments.restored(@whole(), @comments)
  text_size =
    @text.size + @comments.filter(each => each.at <= @text.size).sum(each => each.text.size)
  (whole[..text_size], whole[text_size..].split('\n').map(line => copy line)[1..])
}

// The start of "fix(parser)!: text", or of "**Fixed:** text".
pub data Label {
  category: Category,
  is_breaking: Bool,
  rest: Text,     // the text without the label, but with its scope
  undone: Text?,  // what follows the verb, if the scope is one, as in "feat(revert): text"
}

fn Label.bump(self) -> Bump {
  if @is_breaking { :major } else { @category.bump }
}

pub fn label_of(text: Str) -> Label? {
  (head, some(tail)) = text.cut(':') else return none
  is_bold_open = head.starts_with("**") and not head.ends_with("**")
  rest = if is_bold_open { try tail.strip_prefix("**") } else { tail }
  if rest.get(0) is not none | ' ' | '\n' { return none }

  marked = head.trim_chars("*")
  (name, scope) = marked.trim_suffix("!").cut('(')
  if not name.bytes.all(byte => byte.is_letter() or byte == ' ') { return none }
  label = Label {
    category: try category.named(name),
    is_breaking: marked.ends_with("!"),
    rest: rest.trim_start(),
    undone: none,
  }

  inside = try (scope else return label).strip_suffix(")")
  Label {
    ..label,
    rest: "{written_scope(inside)}: {label.rest}",
    undone: verbs.after_plain_verb("{inside}: {label.rest}", none),
  }
}

// A scope opens its entry once the label is gone. Backticks keep it from being read there as a
// label, a verb or a mark, unless it was a breaking mark already.
fn written_scope(scope: Str) -> Text {
  opening = "{scope}: "
  would_count = category.named(scope.cut('(').0) is not none
    or verbs.after_plain_verb(opening, none) is not none
    or category.says_breaking(opening)
  if not would_count or category.says_breaking("({scope})") { return scope }
  "`{scope.trim_chars("`")}`"
}

// Leaves out the scope of "fix(remove): text" or "`remove`: text".
pub fn without_scope(text: Str) -> Text {
  (head, some(tail)) = text.cut(':') else return text
  if tail.is_blank() { return text }
  if head.starts_with("`") and head.ends_with("`") { return tail.trim_start() }
  (name, some(_)) = head.cut('(') else return text
  if name.ends_with(" ") { text } else { "{name}:{tail}" }
}

// For an entry with no label and no heading.
fn guess_category(text: Str) -> Category {
  first_word = text.words().first() else return :changed
  if first_word.ends_with("`:") { return :changed }  // It's a scope.
  match category.named(first_word) {
    some(:added) => :added
    some(:deprecated) => :deprecated
    some(:removed) => :removed
    some(:fixed) => :fixed
    else => :changed
  }
}

// Whether this line starts something other than more of the first paragraph.
fn starts_details(line: Str) -> Bool {
  text = line.trim_start()
  text.is_empty()
    or ["- ", "* ", "+ ", "1. ", "```", "~~~", ">", "|"].any(mark => text.starts_with(mark))
}

// A line of an entry, without its indentation, or its bullet if it's an item of a nested list.
pub data Line { text: Text, is_item: Bool }

// Leaves out code and blank lines.
pub fn prose_lines(lines: [Text]) -> List<Line> {
  var found = List<Line>(), is_in_code = false
  for line in lines {
    prefix = outline.bullet_prefix(line)
    text = line[prefix?.size else 0..].trim_start()
    if text.starts_with("```") or text.starts_with("~~~") {
      is_in_code = not is_in_code
    } else if not is_in_code and not text.is_empty() {
      found.push(Line { text, is_item: prefix is not none })
    }
  }

  found
}

// That of an entry's category, or of a more serious label in its nested list.
fn bump_of(lines: [Text], chosen: Category) -> Bump {
  var bump = chosen.bump
  for line in prose_lines(lines[1..]) {
    if line.is_item and label_of(line.text) is some(label) { bump = bump.max(label.bump()) }
  }

  bump
}

// The mark in `Revert "Drop the flag (breaking)"` is that of the entry that's taken back.
fn has_own_mark(lines: [Text], chosen: Category) -> Bool {
  own_words = quote_marks.without_quotations(lines.join("\n"))
  bump_of(lines, chosen) is :major
    or category.says_breaking(own_words)
    or (label_of(own_words) is some(label) and (label.is_breaking or label.category is :breaking))
}

// Reads an entry's lines, which come without their bullet, indentation and comments.
pub fn read(lines: [Text], context: Context) -> Change {
  require not lines.is_empty()

  paragraph_size = 1 + (lines[1..].find_where(line => starts_details(line)) else lines.size - 1)
  written = lines[..paragraph_size].join("\n")
  var text = copy written, stated = context.category, bump = Bump.patch
  opening_label = label_of(written)
  if opening_label is some(label) {
    // Under a Reverted heading, the label is that of the entry that's taken back.
    is_marked = label.is_breaking and stated is not some(:reverted)
    bump = label.bump()
    if label.category is :reverted {
      text = verbs.as_revert(label.rest)
    } else if stated is none or stated == label.category or is_marked {
      (text, stated) = (label.rest, label.category)
    }

    if is_marked { stated = :breaking }
  }

  from_name: List<Ticket> = if context.ticket is some(ticket) { [ticket] } else { [] }
  from_text = if from_name.is_empty() {
    tickets.subjects(text)
  } else {
    tickets.in_parentheses(text)
  }

  var about = from_name + from_text.filter(ticket => not from_name.has(ticket))
  var reverts: Target? = none, has_vague_target = false
  undone = verbs.after_revert_verb(text, stated)
  if undone is not none or stated is some(:reverted) {
    (target, own) = targets.read_revert(undone else text, from_name)
    (reverts, about, has_vague_target) = (target, own, targets.is_vague(undone else text))
  }

  is_partial = reverts is not none and targets.says_partial(text)
  var unclear_revert: Target? = none
  given = [context.category, opening_label?.category]
  unclear_words = verbs.after_unclear_verb(text, given.has(:added) or given.has(:fixed))
    else opening_label?.undone
  if not given.has(:reverted) and unclear_words is some(words) {
    unclear_revert = reverts else targets.read_revert(words, from_name).0
  }

  chosen = stated else if reverts is none { guess_category(text) } else { :reverted }
  bump = bump.max(bump_of(lines, chosen))
  if category.says_breaking(lines.join("\n")) { bump = :major }

  if context.ticket is some(ticket) and not tickets.mentions(text).any(m => m.ticket == ticket) {
    text.add(" ({ticket})")
  }

  Change {
    origin: context.origin,
    category: chosen,
    heading: if stated == context.category { context.heading } else { none },
    bump,
    text,
    details: lines[paragraph_size..],
    tickets: about,
    reverts,
    has_vague_target,
    is_partial,
    unclear_revert,
    is_marked: reverts is not none and has_own_mark(lines, chosen),
  }
}

// What's left of a text without its label, case, spacing, final period and final "(#12)". A revert
// keeps its verb, or it would read just like what it undoes.
pub fn wording(text: Str) -> Text {
  unlabeled = match label_of(text) {
    some(label) => if label.category is :reverted {
      verbs.as_revert(label.rest)
    } else {
      label.rest
    }
    none => copy text
  }

  sentence = tickets.split_reference(unlabeled).0.words().list().join(" ")
  quote_marks.with_straight_quotes(unicode.lower(sentence))
}
