// Tells whether a revert's quotation is of an entry.
import unicode
import ./change { Change }
import ./labels
import ./quote_marks
import ./tickets { Ticket }

// A text as it's compared: the wording between its semicolons, and the tickets in the parentheses
// that end those clauses. A joined entry has its parts' clauses, and all their tickets.
pub data Words { clauses: List<Text>, tickets: List<Ticket> } where not clauses.is_empty()

// There may be several, as in "Themes (#40) (#12)", since a note's name adds one and so does a
// join.
fn without_references(text: Str, edit found: List<Ticket>) -> Str {
  var rest = text
  loop {
    (sentence, reference) = tickets.split_reference(rest)
    if reference.is_empty() { return sentence }
    found.append(tickets.subjects(reference))
    rest = sentence
  }
}

// What's left of a text without its label, case, spacing, final period and final "(#12)".
pub fn wording(text: Str) -> Text {
  unlabeled = labels.of(text)?.unlabeled() else copy text
  sentence = tickets.split_reference(unlabeled).0.words().list().join(" ")
  quote_marks.with_straight_quotes(unicode.lower(sentence))
}

pub fn words_of(text: Str) -> Words {
  var clauses = List<Text>(), found = List<Ticket>()
  for clause in without_references(text, edit found).replace(";\n", "; ").split_text("; ") {
    clauses.push(wording(without_references(clause.trim_start(), edit found)))
  }

  Words { clauses, tickets: found }
}

// A joined entry has several clauses. If its parts had the same words, it repeats their ticket.
pub fn Words.may_be_joined(self) -> Bool {
  @clauses.size > 1 or (@tickets.first() is some(first) and @tickets[1..].has(first))
}

// Either may leave tickets out, so "Fix a typo (#1)" is of a plain "Fix a typo" too. It isn't of
// "Fix a typo (#2)".
pub fn Words.is_of(self, entry: Words) -> Bool {
  @clauses == entry.clauses
    and (@tickets.all(each => entry.tickets.has(each))
      or entry.tickets.all(each => @tickets.has(each)))
}

// A released entry may have been joined, and it doesn't show which part had which tickets.
pub fn Words.is_of_part(self, entry: Words) -> Bool {
  may_be_about_same =
    @tickets.is_empty() or entry.tickets.is_empty() or @tickets.any(each => entry.tickets.has(each))
  may_be_about_same and any start in 0..=entry.clauses.size - @clauses.size {
    entry.clauses[start..start + @clauses.size] == @clauses
  }
}

// Under a Reverted heading, "Add themes" is just the words of the entry that it undoes.
pub fn only_repeats_target(each: Change) -> Bool {
  each.reverts?.wording is some(quoted) and words_of(quoted).clauses == words_of(each.text).clauses
}

pub fn is_whole_quotation(quoted: Str, each: Change) -> Bool {
  words_of(quoted).is_of(words_of(each.text))
}

// Whether a quotation names this pending change.
pub spec fn quotes(quoted: Str, each: Change) -> Bool {
  words_of(quoted).is_of(words_of(each.text)) and not only_repeats_target(each)
}

// The same for an entry that may have been joined, of which one part will do.
pub spec fn quotes_part(quoted: Str, entry: Change) -> Bool {
  words_of(quoted).is_of_part(words_of(entry.text))
}
