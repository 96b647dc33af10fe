// Finds the tickets that a text names, such as #12 or APP-12.

pub type Ticket = Text

// `text[start..end]` is the ticket.
pub data Mention { ticket: Ticket, start: Size, end: Size, is_in_code: Bool }

const digits = ascii_set("0123456789")
const key_bytes = ascii_set_where(c => c is 'A'..='Z' | '0'..='9')
const word_bytes = ascii_set_where(c => c is 'a'..='z' | 'A'..='Z' | '0'..='9' | '_')

// Names such as UTF-8 have the shape of a ticket.
const standards: List<Text> = ["AES", "CWE", "HTTP", "IEEE", "ISO", "PEP", "RFC", "SHA", "UTF"]

// Returns the end of the ticket that starts at `start`, if one does.
fn ticket_end(text: Str, start: Size) -> Size? {
  first = try text.get(start)
  var number_start = start + 1
  if first is 'A'..='Z' {
    key_end = text.bytes.skip(start, key_bytes)
    if key_end - start < 2 or text.get(key_end) != '-' { return none }
    if standards.any(name => name == text[start..key_end]) { return none }
    number_start = key_end + 1
  } else if first != '#' {
    return none
  }

  end = text.bytes.skip(number_start, digits)
  if end == number_start { return none }
  if text.get(end) is some(next) and word_bytes.has(next) { return none }

  // This is only the start of a longer name, as in CVE-2024-1234 or TLS-1.3.
  is_cut_short = text.get(end) is '-' | '.' and text.get(end + 1) is '0'..='9'
  if is_cut_short and first != '#' { return none }
  end
}

pub fn is_ticket(text: Str) -> Bool { ticket_end(text, 0) == text.size }

// Everything in the text that could be a ticket.
pub fn mentions(text: Str) -> List<Mention> {
  var found = List<Mention>(), is_in_code = false
  for start, byte in text.bytes {
    if byte == '`' { is_in_code = not is_in_code }

    // This leaves out other/repo#12, a URL's /#12 and HTML's &#12;.
    if text.get(start - 1) is some(before) and (word_bytes.has(before) or before is '/' | '&') {
      continue
    }

    if ticket_end(text, start) is some(end) {
      found.push(Mention { ticket: text[start..end], start, end, is_in_code })
    }
  }

  found
}

pub fn mentioned_in(text: Str) -> Set<Ticket> {
  Set.of(mentions(text).map(mention => mention.ticket))
}

// Whether this text is all that stands between two tickets of one list, as in "#1, #2 and #3" or
// "[#1](url), [#2](url)".
fn is_separator(between: Str) -> Bool {
  after_link = if between.starts_with("](") { between.cut(')').1 else between } else { between }
  punctuation = ascii_set(" \n,&[]")
  after_link.trim_chars(punctuation) is "" | "and"
}

// The tickets of the list that begins with the first of these mentions.
fn list_from(text: Str, found: [Mention]) -> List<Ticket> {
  var listed = List<Ticket>()
  for at, mention in found {
    if at > 0 and not is_separator(text[found[at - 1].end..mention.start]) { break }
    listed.push_unique(mention.ticket)
  }

  listed
}

// The tickets that the text opens with, as in "#12 and #13, which were slow" or "PR #12".
pub fn leading(text: Str) -> List<Ticket> {
  found = mentions(text)
  first = found.first() else return []
  is_leading =
    text[..first.start].lower_ascii() is "" | "[" | "(" | "([" | "issue " | "pr " | "ticket "
  if is_leading { list_from(text, found) } else { [] }
}

fn mentions_in_prose(text: Str) -> List<Mention> {
  mentions(text).filter(mention => not mention.is_in_code)
}

// Parentheses that open with a ticket. Those of "(#12)" in "Themes (#40) (#12)" adjoin the first.
pub data Group { tickets: List<Ticket>, adjoins: Bool }

pub fn groups(text: Str) -> List<Group> {
  found = mentions_in_prose(text)
  var groups = List<Group>()
  for at, mention in found {
    if not opens_group(text[..mention.start]) { continue }
    adjoins = groups.last() is some(previous)
      and previous.tickets.has(found[at - 1].ticket)
      and text[found[at - 1].end..mention.start].words().count() <= 2
    groups.push(Group { tickets: list_from(text, found[at..]), adjoins })
  }

  groups
}

// The tickets in the last parentheses that open with one, and then in any just before them.
pub fn in_parentheses(text: Str) -> List<Ticket> {
  var listed = List<Ticket>()
  for group in reverse groups(text) {
    for ticket in group.tickets { listed.push_unique(ticket) }
    if not group.adjoins { break }
  }

  listed
}

// The tickets that an entry is about, leaving out those that it only refers to. They're the ones in
// its last parentheses, or else those that it opens with, or else its first #12. A name like GPT-4
// in the middle of a sentence isn't taken for a ticket.
pub fn subjects(text: Str) -> List<Ticket> {
  grouped = in_parentheses(text)
  if not grouped.is_empty() { return grouped }

  found = mentions_in_prose(text)
  if found.find_last_where(mention => opens_worded_group(text[..mention.start])) is some(at) {
    return list_from(text, found[at..])
  }

  first = found.first() else return []
  if text[..first.start] == "[" or (first.start == 0 and text.get(first.end) is none | ':') {
    return list_from(text, found)
  }

  at = found.find_where(mention => mention.ticket.starts_with("#") or is_bracketed(text, mention))
    else return []
  list_from(text, found[at..])
}

fn opens_group(before: Str) -> Bool { before.ends_with("(") or before.ends_with("([") }

// As in "(closes #12)". A revert doesn't name a ticket this way, since it may be what it mends.
fn opens_worded_group(before: Str) -> Bool {
  word = before.cut_last('(').1 else return false
  word.trim_end_chars(ascii_set(" \n:[")).lower_ascii() is "closes" | "fixes" | "resolves" | "issue"
    | "pr"
}

fn is_bracketed(text: Str, mention: Mention) -> Bool {
  text.get(mention.start - 1) == '[' and text.get(mention.end) == ']'
}

// Splits "Add a theme (#12)." into "Add a theme" and "(#12)". The second part is empty unless the
// text ends with parentheses that open with a ticket.
pub fn split_reference(text: Str) -> (Str, Str) {
  sentence = without_period(text)
  if not sentence.ends_with(")") { return (sentence, "") }
  var depth = 0
  for at, byte in reverse sentence.bytes {
    if byte == ')' { depth += 1 }
    if byte == '(' { depth -= 1 }
    if depth > 0 { continue }
    if leading(sentence[at..]).is_empty() or sentence.get(at - 1) is not ' ' | '\n' { break }
    return (without_period(sentence[..at]), sentence[at..])
  }

  (sentence, "")
}

fn without_period(text: Str) -> Str {
  trimmed = text.trim_end()
  if trimmed.ends_with("..") { trimmed } else { trimmed.trim_suffix(".") }
}
