// The pending changes that the drawn tests use: what each one means, and how its author writes it.
// It calls none of the code.

// These are in a section's order. `title` is the name in a changelog of looks.tests, and `level` is
// 0 for a patch, 1 for a minor version and 2 for a major one.
pub table Kind | label: Str | heading: Str | title: Str  | level: Int {
  breaking     | "fix!"     | "Breaking"   | "Breaking"  | 2
  feature      | "feat"     | "Added"      | "Added"     | 1
  change       | "changed"  | "Changed"    | "Changed"   | 1
  removal      | "removed"  | "Removed"    | "Removed"   | 2
  fix          | "fix"      | "Fixed"      | "Bug fixes" | 0
  security     | "security" | "Security"   | "Security"  | 0
}

pub table Ticket | text: Str {
  old_fix        | "#1"
  old_feature    | "#2"
  fresh          | "#3"
  keyed          | "AB-3"
}

// What an entry has around its own WORD, and the lines below its first paragraph.
pub table Shape | sentence: Str                   | details: Str {
  plain         | "WORD"                          | ""
  wrapped       | "WORD\ngoes on"                 | ""
  nested        | "WORD"                          | "\n- WORD has a list\n  - inside"
  clauses       | "WORD; more of WORD"            | ""
  harmless      | "WORD is not a breaking change" | ""
  loud          | "**BREAKING** WORD"             | ""
  aside         | "WORD (breaking)"               | ""
  footer        | "WORD"                          | "\n\nBREAKING CHANGE: mind WORD"
}

// It's typed into the changelog, or else it's a note with a label or with a telling name.
pub type Place = typed | labeled | kind_in_name | ticket_in_name

pub type Content =
  | ordinary(Kind, Ticket?, Ticket?)
  | revert(Ticket, Ticket?)  // Revert #1 and #2
  | reverted(Ticket)         // Reverted something (#1)
  | revert_earlier(back: u8)
  | quote(back: u8, cited: u8)  // Revert "an earlier entry", with or without one of its tickets
  | repeat(back: u8)  // an earlier entry's words, as a revert's label or heading introduces them
  | misquote(Ticket)  // Revert "words that no entry has (#1)"

pub data Item { content: Content, shape: Shape, place: Place }

// An item, with all that it says spelled out.
pub data Entry {
  place: Place,
  kind: Kind? = none,  // none for a revert
  sentence: Text,
  reference: List<Text> = [],  // the tickets after its sentence
  details: Text,
  about: List<Text> = [],
  quotes: Text? = none,      // the sentence that it reverts
  reverts: List<Text> = [],  // the tickets that it reverts, unless it quotes something that's found
}

pub fn entries_of(items: [Item]) -> List<Entry> {
  var entries = List<Entry>()
  for item in items { entries.push(entry_after(entries, item)) }
  entries
}

fn entry_after(earlier: [Entry], item: Item) -> Entry {
  // Each entry has a word of its own, so that it can't be taken for another.
  word = "item{earlier.size}x"
  base = Entry {
    place: item.place,
    sentence: item.shape.sentence.replace("WORD", word),
    details: item.shape.details.replace("WORD", word),
  }

  own = "#{500 + earlier.size}"
  match item.content {
    :ordinary(kind, first, second) => {
      about = texts_of([first, second])
      Entry { ..base, kind, about, reference: about }
    }
    :revert(first, second) => revert_of(texts_of([first, second]), base, own)
    :reverted(ticket) => Entry {
      ..base,
      sentence: "Reverted {base.sentence}",
      reference: [ticket.text],
      reverts: [ticket.text],
    }
    :revert_earlier(back) => {
      named = earlier.filter(each => each.kind is none and not each.about.is_empty())
      revert_of(pick(named, back)?.about else ["#99"], base, own)
    }
    :quote(back, cited) => {
      quoted = pick(earlier, back) else return quotation_of("Unheard of", [], base, own)
      at = Int(cited) % (quoted.about.size + 1)
      quotation_of(quoted.sentence, quoted.about[max(at - 1, 0)..at], base, own)
    }
    :repeat(back) => {
      words = pick(earlier.filter(each => each.kind is not none), back)?.sentence else "Unheard of"
      sentence = if item.place is :labeled { "Revert: {words}" } else { copy words }
      Entry { ..base, sentence, quotes: words }
    }
    :misquote(ticket) => quotation_of("Unheard of", [ticket.text], base, own)
  }
}

// This revert has a ticket of its own, by which a later one can name it.
fn revert_of(reverts: List<Text>, base: Entry, own: Str) -> Entry {
  sentence = "Revert {reverts.join(" and ")}, {base.sentence}"
  Entry { ..base, sentence, reference: [own], about: [own], reverts }
}

// A ticket after the quotation would be taken for that of what's quoted, unless that's a revert or
// has a ticket already.
fn quotation_of(words: Str, cited: [Text], base: Entry, own: Str) -> Entry {
  about: List<Text> = if cited.is_empty() and not words.starts_with("Revert") { [] } else { [own] }
  sentence = "Revert \"{words}{in_parentheses(cited)}\", {base.sentence}"
  Entry { ..base, sentence, reference: about, about, quotes: words, reverts: cited }
}

fn texts_of(tickets: [Ticket?]) -> List<Text> {
  Set.of(tickets.filter_map(ticket => ticket.map(each => copy each.text))).keys()
}

fn pick(entries: [Entry], choice: u8) -> Entry? {
  if entries.is_empty() { none } else { entries[Int(choice) % entries.size] }
}

pub fn in_parentheses(tickets: [Text]) -> Text {
  if tickets.is_empty() { "" } else { " ({tickets.join(", ")})" }
}

// How its first paragraph should be released: its start, and the tickets in its last parentheses.
// The ticket in a note's name comes last.
pub fn Entry.released(self) -> (Text, List<Text>) {
  if @place is not :ticket_in_name or @reference.is_empty() { return (@sentence, @reference) }
  (@sentence + in_parentheses(@reference[1..]), [@reference[0]])
}

pub fn Entry.text(self) -> Text { @released().0 + in_parentheses(@released().1) }

// A revert can get its breaking mark from the words that it quotes.
pub fn Entry.is_marked(self) -> Bool {
  ["BREAKING", "(breaking)"].any(mark => (@sentence + @details).contains(mark))
}

pub fn Entry.heading(self) -> Str { @kind?.heading else "Reverted" }

// The name and the contents of its note, which is the one with this number.
pub fn Entry.note(self, number: Int) -> (Text, Text) {
  ending = "{@heading().lower_ascii()}.{number}.md"
  if @place is :labeled {
    label = if @kind is some(kind) { "{kind.label}: " } else { "" }
    ("{number}.md", label + @text() + @details)
  } else if @place is :ticket_in_name and @reference.first() is some(ticket) {
    ("{ticket.trim_prefix("#")}.{ending}", @released().0 + @details)
  } else {
    ("note.{ending}", @text() + @details)
  }
}
