// One change, read from what its author wrote in a note or in the changelog.
import unicode
import ./category { Category }
import ./comments { Comment }
import ./outline
import ./tickets { Ticket }
import ./version { Bump }

// What a revert undoes: the entry with this wording if there is one, and otherwise all the entries
// about these tickets.
pub data Target { wording: Text?, tickets: List<Ticket> }
  where wording is not none or not tickets.is_empty()

// What a change's surroundings say about it: the heading above it, or the name of its file.
pub data Context {
  origin: Text,
  category: Category? = none,
  heading: Text? = none,  // a heading of the author's own, which the entry stays under
  ticket: Ticket? = none,
}

pub data Change {
  origin: Text,
  category: Category,
  heading: Text? = none,
  bump: Bump,                    // A breaking change is one whose bump is major.
  text: Text,                    // the first paragraph, with its line breaks
  details: List<Text> = [],      // the lines after that, such as a nested list
  comments: List<Comment> = [],  // They're taken out of those two, so no rule reads them.
  tickets: List<Ticket> = [],
  reverts: Target? = none,
  has_vague_target: Bool = false,  // It's a revert that may name more than that, or something else.
  is_partial: Bool = false,  // It's a revert that says it takes back only some of its target.
  unclear_revert: Target? = none,  // what it would undo, if it may or may not be a revert at all
  is_marked: Bool = false,  // It's a revert that's called breaking, not just in what it quotes.
  candidate: Size? = none,  // the line of the heading of the open candidate that it's in
} where unclear_revert is none or reverts is none or reverts == unclear_revert

// The text and the details as one, which is what the comments have their places in.
pub fn Change.whole(self) -> Text { @text + @details.map(line => "\n{line}").join("") }

pub fn Change.mentions(self, ticket: Ticket) -> Bool {
  tickets.mentions(@whole()).any(mention => mention.ticket == ticket)
}

// All that its first line mentions, whether or not it's about them.
pub fn Change.opening_tickets(self) -> List<Ticket> {
  tickets.mentions(@text.cut('\n').0).map(mention => copy mention.ticket)
}

// Returns the text and the details, with their comments put back.
pub fn Change.written(self) -> (Text, List<Text>) {
  whole = comments.restored(@whole(), @comments)
  text_size =
    @text.size + @comments.filter(each => each.at <= @text.size).sum(each => each.text.size)
  (whole[..text_size], whole[text_size..].split('\n').map(line => copy line)[1..])
}

// The start of "fix(parser)!: text", or of "**Fixed:** text".
pub data Label {
  category: Category,
  is_breaking: Bool,
  rest: Text,     // the text without the label, but with its scope
  undone: Text?,  // what follows the verb, if the scope is one, as in "feat(revert): text"
}

fn Label.bump(self) -> Bump {
  if @is_breaking { :major } else { @category.bump }
}

pub fn label_of(text: Str) -> Label? {
  (head, some(tail)) = text.cut(':') else return none
  is_bold_open = head.starts_with("**") and not head.ends_with("**")
  rest = if is_bold_open { try tail.strip_prefix("**") } else { tail }
  if rest.get(0) is not none | ' ' | '\n' { return none }

  marked = head.trim_chars("*")
  (name, scope) = marked.trim_suffix("!").cut('(')
  if not name.bytes.all(byte => byte.is_letter() or byte == ' ') { return none }
  label = Label {
    category: try category.named(name),
    is_breaking: marked.ends_with("!"),
    rest: rest.trim_start(),
    undone: none,
  }

  inside = try (scope else return label).strip_suffix(")")
  Label {
    ..label,
    rest: "{written_scope(inside)}: {label.rest}",
    undone: after_plain_verb("{inside}: {label.rest}", none),
  }
}

// A scope opens its entry once the label is gone. Backticks keep it from being read there as a
// label, a verb or a mark, unless it was a breaking mark already.
fn written_scope(scope: Str) -> Text {
  opening = "{scope}: "
  would_count = category.named(scope.cut('(').0) is not none
    or after_plain_verb(opening, none) is not none
    or category.says_breaking(opening)
  if not would_count or category.says_breaking("({scope})") { return scope }
  "`{scope.trim_chars("`")}`"
}

// Leaves out the scope of "fix(remove): text" or "`remove`: text".
pub fn without_scope(text: Str) -> Text {
  (head, some(tail)) = text.cut(':') else return text
  if tail.is_blank() { return text }
  if head.starts_with("`") and head.ends_with("`") { return tail.trim_start() }
  (name, some(_)) = head.cut('(') else return text
  if name.ends_with(" ") { text } else { "{name}:{tail}" }
}

// For an entry with no label and no heading.
fn guess_category(text: Str) -> Category {
  first_word = text.words().first() else return :changed
  if first_word.ends_with("`:") { return :changed }  // It's a scope.
  match category.named(first_word) {
    some(:added) => :added
    some(:deprecated) => :deprecated
    some(:removed) => :removed
    some(:fixed) => :fixed
    else => :changed
  }
}

// If the text is a revert, returns what follows its verb. "Revert button is red" under Fixed isn't.
pub fn after_revert_verb(text: Str, stated: Category?) -> Str? {
  after_dressed_verb(text) else after_plain_verb(text, stated)
}

fn after_plain_verb(text: Str, stated: Category?) -> Str? {
  verb_size = text.bytes.find_where(byte => not byte.is_letter()) else return none
  if text[verb_size] is not ' ' | ':' | '\n' { return none }
  rest = text[verb_size..].trim_prefix(":").trim_start()
  is_explicit = text[verb_size] == ':' or opens_with_target(rest)
  match text[..verb_size].lower_ascii() {
    "reverted" => rest
    "revert" | "reverts" if is_explicit or stated is not some(:added | :fixed) => rest
    else => none
  }
}

const spaces = ascii_set(" \n")
const around_verb = ascii_set("*_[]:!")

// Returns the first word, and what follows it.
fn split_word(text: Str) -> (Str, Str) {
  end = text.bytes.find_in(spaces) else text.size
  (text[..end], text[end..].trim_start())
}

// "ui:", "[ui]" or an emoji. "TODO:" is about what hasn't happened yet.
fn is_scope(word: Str) -> Bool {
  if word.trim_chars(around_verb).lower_ascii() is "" | "todo" | "fixme" | "note" { return false }
  word.trim_chars("*").ends_with(":")
    or (word.starts_with("[") and word.ends_with("]"))
    or (word[0] >= 0x80 and category.plain_words(word).is_empty())
}

// The word without any emphasis or scope, in lower case.
fn undressed(word: Str) -> Text { word.trim_chars(around_verb).cut('(').0.lower_ascii() }

// With a scope or emphasis, as in "fix(ui): revert #5" or "**Reverted** #5", it takes a ticket or a
// quotation right after the verb to make a revert.
fn after_dressed_verb(text: Str) -> Str? {
  var rest = text, has_verb = false
  while not (has_verb and opens_with_target(rest)) {
    (word, after) = split_word(rest)
    if undressed(word) is "revert" | "reverts" | "reverted" {
      if has_verb { return none }
      has_verb = true
    } else if not is_scope(word) {
      return none
    }

    rest = after
  }

  rest
}

// "fix: revert sync" reads just like "fix: Revert button is red", and "Revert to polling" like
// "Revert to defaults on error". If the text is such a one, returns what follows its verb.
fn after_unclear_verb(text: Str, is_added_or_fixed: Bool) -> Str? {
  var rest = text, has_scope = false
  while undressed(split_word(rest).0) is not "revert" | "reverts" | "reverted" | "reverting" {
    (word, after) = split_word(rest)
    if not is_scope(word) { return none }
    (rest, has_scope) = (after, true)
  }

  (verb, words) = split_word(rest)
  is_labeled = verb.has(':') and after_plain_verb(text, none) is not none
  has_target = opens_with_target(words) or after_dressed_verb(text) is not none
  if is_labeled or has_target or words.is_empty() { return none }
  is_open = is_added_or_fixed or has_scope or split_word(words).0.lower_ascii() == "to"
  if is_open { words } else { none }
}

fn opens_with_target(text: Str) -> Bool {
  split_quote(text) is not none or not tickets.leading(text).is_empty()
}

fn with_straight_quotes(text: Str) -> Text { text.replace("“", "\"").replace("”", "\"") }

// Whether the quotation mark at this position is an opening one.
fn opens_quote(text: Str, at: Size) -> Bool { text.get(at - 1) is none | ' ' | '\n' | '(' }

// Splits `"Add a "dark" theme" (#20)` into the quotation and what follows it.
fn split_quote(text: Str) -> (Text, Text)? {
  straight = with_straight_quotes(text)
  if not straight.starts_with("\"") { return none }
  var depth = 0
  for at, byte in straight.bytes {
    if byte != '"' { continue }
    depth += if opens_quote(straight, at) { 1 } else { -1 }
    if depth == 0 { return (straight[1..at], straight[at + 1..]) }
  }

  none
}

// Returns what a revert undoes, and the tickets of the revert itself. A ticket in passing, as in
// "Reverted themes, which broke #7", is neither.
fn read_revert(text: Str, from_name: List<Ticket>) -> (Target, List<Ticket>) {
  if split_quote(text) is some((quoted, after)) {
    // In git's `Revert "Add themes (#12)" (#20)`, the second ticket is the revert's own.
    inner = tickets.subjects(quoted)
    outer = from_name + tickets.in_parentheses(after)
    if after_revert_verb(quoted, none) is some(undone) {
      // The tickets in a quoted revert are mostly what that one undid, and are no target of this.
      named = read_revert(undone, []).1
      return (Target { wording: quoted, tickets: named }, outer.filter(each => not named.has(each)))
    }

    if inner.is_empty() { return (Target { wording: quoted, tickets: outer }, []) }
    return (Target { wording: quoted, tickets: inner }, outer.filter(each => not inner.has(each)))
  }

  named = [named_in(text), from_name].first_where(list => not list.is_empty())
    else return (Target { wording: text, tickets: [] }, [])
  own = (from_name + tickets.in_parentheses(text)).filter(ticket => not named.has(ticket))
  (Target { wording: none, tickets: named }, own)
}

// The tickets right after a revert's verb, or else those in its first parentheses.
fn named_in(text: Str) -> List<Ticket> {
  opening = tickets.leading(text)
  if opening.is_empty() { tickets.groups(text).first()?.tickets else [] } else { opening }
}

// `text` follows a revert's verb. In "sync (#5), which broke login (#7)" either could be the
// target, and `"Sync" and "Themes"` has more targets than were read.
fn is_vague(text: Str) -> Bool {
  if split_quote(text) is some((_, after)) { return goes_on_to_target(after) }
  last = named_in(text).last() else return false
  if tickets.leading(text).is_empty() and tickets.groups(text)[1..].any(each => not each.adjoins) {
    return true
  }

  mention = tickets.mentions(text).first_where(each => each.ticket == last)
    else panic("the text names that ticket")
  goes_on_to_target(text[mention.end..])
}

const closing = ascii_set(" \n])")

// Whether what follows a target, and any asides, adds a ticket or a quotation to it.
fn goes_on_to_target(text: Str) -> Bool {
  var rest = text.trim_start_chars(closing)
  while rest.starts_with("(") and rest.cut(')').1 is some(after) {
    rest = after.trim_start_chars(closing)
  }

  next = rest.trim_prefix(",").trim_start()
  if rest.starts_with(",") and opens_with_target(next) { return true }
  added = ["and", "as well as", "plus"]
      .filter_map(word => next.strip_prefix(word))
      .first_where(after => after.get(0) is ' ' | '\n')
    else next.strip_prefix("&")
    else next.strip_prefix("/")
    else return false
  not tickets.mentions(added).is_empty() or added.has('"') or added.contains("“")
}

// Leaves only the marks and line breaks of each quotation. One that's never closed stays.
fn without_quotations(text: Str) -> Text {
  straight = with_straight_quotes(text)
  var outside = "", copied = 0, start = 0, depth = 0
  for at, byte in straight.bytes {
    if byte != '"' { continue }
    if depth == 0 { start = at + 1 }
    if opens_quote(straight, at) {
      depth += 1
    } else if depth > 0 {
      depth -= 1
      if depth > 0 { continue }
      outside.add(straight[copied..start] + "\n".repeat(straight[start..at].count("\n")))
      copied = at
    }
  }

  outside + straight[copied..]
}

const partial_phrases: List<Text> = ["part of", "in part", "partly", "partially"]

fn says_partial(text: Str) -> Bool {
  line = without_quotations(text).cut('\n').0.words().list().join(" ").lower_ascii()
  partial_phrases.any(phrase => any at in 0..line.size {
    line.bytes[at..].starts_with(phrase)
      and [line.get(at - 1), line.get(at + phrase.size)].all(byte => byte is not 'a'..='z')
  })
}

// Whether this line starts something other than more of the first paragraph.
fn starts_details(line: Str) -> Bool {
  text = line.trim_start()
  text.is_empty()
    or ["- ", "* ", "+ ", "1. ", "```", "~~~", ">", "|"].any(mark => text.starts_with(mark))
}

// A line of an entry, without its indentation, or its bullet if it's an item of a nested list.
pub data Line { text: Text, is_item: Bool }

// Leaves out code and blank lines.
pub fn prose_lines(lines: [Text]) -> List<Line> {
  var found = List<Line>(), is_in_code = false
  for line in lines {
    prefix = outline.bullet_prefix(line)
    text = line[prefix?.size else 0..].trim_start()
    if text.starts_with("```") or text.starts_with("~~~") {
      is_in_code = not is_in_code
    } else if not is_in_code and not text.is_empty() {
      found.push(Line { text, is_item: prefix is not none })
    }
  }

  found
}

// That of an entry's category, or of a more serious label in its nested list.
fn bump_of(lines: [Text], chosen: Category) -> Bump {
  var bump = chosen.bump
  for line in prose_lines(lines[1..]) {
    if line.is_item and label_of(line.text) is some(label) { bump = bump.max(label.bump()) }
  }

  bump
}

// The mark in `Revert "Drop the flag (breaking)"` is that of the entry that's taken back.
fn has_own_mark(lines: [Text], chosen: Category) -> Bool {
  own_words = without_quotations(lines.join("\n"))
  bump_of(lines, chosen) is :major
    or category.says_breaking(own_words)
    or (label_of(own_words) is some(label) and (label.is_breaking or label.category is :breaking))
}

// Reads an entry's lines, which come without their bullet, indentation and comments.
pub fn read(lines: [Text], context: Context) -> Change {
  require not lines.is_empty()

  paragraph_size = 1 + (lines[1..].find_where(line => starts_details(line)) else lines.size - 1)
  written = lines[..paragraph_size].join("\n")
  var text = copy written, stated = context.category, bump = Bump.patch
  opening_label = label_of(written)
  if opening_label is some(label) {
    // Under a Reverted heading, the label is that of the entry that's taken back.
    is_marked = label.is_breaking and stated is not some(:reverted)
    bump = label.bump()
    if label.category is :reverted {
      text = as_revert(label.rest)
    } else if stated is none or stated == label.category or is_marked {
      (text, stated) = (label.rest, label.category)
    }

    if is_marked { stated = :breaking }
  }

  from_name: List<Ticket> = if context.ticket is some(ticket) { [ticket] } else { [] }
  from_text = if from_name.is_empty() {
    tickets.subjects(text)
  } else {
    tickets.in_parentheses(text)
  }

  var about = from_name + from_text.filter(ticket => not from_name.has(ticket))
  var reverts: Target? = none, has_vague_target = false
  undone = after_revert_verb(text, stated)
  if undone is not none or stated is some(:reverted) {
    (target, own) = read_revert(undone else text, from_name)
    (reverts, about, has_vague_target) = (target, own, is_vague(undone else text))
  }

  is_partial = reverts is not none and says_partial(text)
  var unclear_revert: Target? = none
  given = [context.category, opening_label?.category]
  unclear_words =
    after_unclear_verb(text, given.has(:added) or given.has(:fixed)) else opening_label?.undone
  if not given.has(:reverted) and unclear_words is some(words) {
    unclear_revert = reverts else read_revert(words, from_name).0
  }

  chosen = stated else if reverts is none { guess_category(text) } else { :reverted }
  bump = bump.max(bump_of(lines, chosen))
  if category.says_breaking(lines.join("\n")) { bump = :major }

  if context.ticket is some(ticket) and not tickets.mentions(text).any(m => m.ticket == ticket) {
    text.add(" ({ticket})")
  }

  Change {
    origin: context.origin,
    category: chosen,
    heading: if stated == context.category { context.heading } else { none },
    bump,
    text,
    details: lines[paragraph_size..],
    tickets: about,
    reverts,
    has_vague_target,
    is_partial,
    unclear_revert,
    is_marked: reverts is not none and has_own_mark(lines, chosen),
  }
}

// Words what follows a "revert:" label so that it reads as a revert under any heading.
fn as_revert(text: Str) -> Text {
  if opens_with_target(text) { "Revert {text}" } else { "Revert: {text}" }
}

// What's left of a text without its label, case, spacing, final period and final "(#12)". A revert
// keeps its verb, or it would read just like what it undoes.
pub fn wording(text: Str) -> Text {
  unlabeled = match label_of(text) {
    some(label) => if label.category is :reverted { as_revert(label.rest) } else { label.rest }
    none => copy text
  }

  sentence = tickets.split_reference(unlabeled).0.words().list().join(" ")
  with_straight_quotes(unicode.lower(sentence))
}
