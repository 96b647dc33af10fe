// Reads what a revert names, from the words that follow its verb.
import ./quote_marks
import ./tickets { Ticket }
import ./verbs

// What a revert undoes: the entry with this wording if there is one, and otherwise all the entries
// about these tickets.
pub data Target { wording: Text?, tickets: List<Ticket> }
  where wording is not none or not tickets.is_empty()

pub fn opens_with_target(text: Str) -> Bool {
  quote_marks.split_quote(text) is not none or not tickets.leading(text).is_empty()
}

// What a revert undoes, and the tickets of the revert itself. A ticket in passing, as in
// "Reverted themes, which broke #7", is neither.
pub data Revert { target: Target, own_tickets: List<Ticket> = [] }

// Those of the revert's tickets that aren't its target's are its own.
fn revert_of(take target: Target, given: [Ticket]) -> Revert {
  Revert { own_tickets: given.filter(ticket => not target.tickets.has(ticket)), target }
}

// `from_name` has any ticket in its note's name.
pub fn read_revert(text: Str, from_name: List<Ticket>) -> Revert {
  if quote_marks.split_quote(text) is some((quoted, after)) {
    return read_quotation(quoted, from_name + tickets.in_parentheses(after))
  }

  named = [named_in(text), from_name].first_where(list => not list.is_empty())
    else return Revert { target: Target { wording: text, tickets: [] } }
  revert_of(Target { wording: none, tickets: named }, from_name + tickets.in_parentheses(text))
}

// In git's `Revert "Add themes (#12)" (#20)`, the `outer` ticket is the revert's own.
fn read_quotation(quoted: Str, outer: List<Ticket>) -> Revert {
  if verbs.after_revert_verb(quoted, none) is some(undone) {
    // The tickets in a quoted revert are mostly what that one undid, and are no target of this.
    return revert_of(
      Target { wording: quoted, tickets: read_revert(undone, []).own_tickets },
      outer,
    )
  }

  inner = tickets.subjects(quoted)
  revert_of(
    Target { wording: quoted, tickets: if inner.is_empty() { outer } else { inner } },
    outer,
  )
}

// The tickets right after a revert's verb, or else those in its first parentheses.
fn named_in(text: Str) -> List<Ticket> {
  opening = tickets.leading(text)
  if opening.is_empty() { tickets.groups(text).first()?.tickets else [] } else { opening }
}

// `text` follows a revert's verb. In "sync (#5), which broke login (#7)" either could be the
// target, and `"Sync" and "Themes"` has more targets than were read.
pub fn is_vague(text: Str) -> Bool {
  if quote_marks.split_quote(text) is some((_, after)) { return goes_on_to_target(after) }
  last = named_in(text).last() else return false
  if tickets.leading(text).is_empty() and tickets.groups(text)[1..].any(each => not each.adjoins) {
    return true
  }

  mention = tickets.mentions(text).first_where(each => each.ticket == last)
    else panic("the text names that ticket")
  goes_on_to_target(text[mention.end..])
}

const closing = ascii_set(" \n])")

// Whether what follows a target, and any asides, adds a ticket or a quotation to it.
fn goes_on_to_target(text: Str) -> Bool {
  var rest = text.trim_start_chars(closing)
  while rest.starts_with("(") and rest.cut(')').1 is some(after) {
    rest = after.trim_start_chars(closing)
  }

  next = rest.trim_prefix(",").trim_start()
  if rest.starts_with(",") and opens_with_target(next) { return true }
  added = ["and", "as well as", "plus"]
      .filter_map(word => next.strip_prefix(word))
      .first_where(after => after.get(0) is ' ' | '\n')
    else next.strip_prefix("&")
    else next.strip_prefix("/")
    else return false
  not tickets.mentions(added).is_empty() or added.has('"') or added.contains("“")
}

const partial_phrases: List<Text> = ["part of", "in part", "partly", "partially"]

pub fn says_partial(text: Str) -> Bool {
  line = quote_marks.without_quotations(text).cut('\n').0.words().list().join(" ").lower_ascii()
  partial_phrases.any(phrase => any at in 0..line.size {
    line.bytes[at..].starts_with(phrase)
      and [line.get(at - 1), line.get(at + phrase.size)].all(byte => byte is not 'a'..='z')
  })
}
