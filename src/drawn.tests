// The pending changes that the drawn tests use: what each one means, and how its author writes it.
// It calls none of the code.

// These are in a section's order. `title` is the name in a changelog of looks.tests, and `level` is
// 0 for a patch, 1 for a minor version and 2 for a major one.
pub table Kind | label: Str | heading: Str | title: Str  | level: Int {
  breaking     | "fix!"     | "Breaking"   | "Breaking"  | 2
  feature      | "feat"     | "Added"      | "Added"     | 1
  fix          | "fix"      | "Fixed"      | "Bug fixes" | 0
}

pub table Ticket | text: Str {
  old_fix        | "#1"
  old_feature    | "#2"
  fresh          | "#3"
  keyed          | "AB-3"
}

pub type Content = ordinary(Kind, Ticket?) | revert(Ticket) | revert_earlier(back: u8)
pub data Item { content: Content, is_typed: Bool }

// An item, with all that it says spelled out.
pub data Entry {
  item: Item,
  kind: Kind? = none,  // none for a revert
  sentence: Text,
  about: List<Text>,  // the tickets that it's about
  reverts: List<Text> = [],
}

pub fn entries_of(items: [Item]) -> List<Entry> {
  var entries = List<Entry>()
  for item in items { entries.push(entry_after(entries, item)) }
  entries
}

fn entry_after(earlier: [Entry], item: Item) -> Entry {
  word = "item{earlier.size}x"

  // A revert has a ticket of its own, by which a later one can name it.
  own: List<Text> = ["#{500 + earlier.size}"]
  target = match item.content {
    :ordinary(kind, ticket) => {
      about: List<Text> = if ticket is some(one) { [one.text] } else { [] }
      return Entry { item, kind, sentence: word, about }
    }
    :revert(ticket) => copy ticket.text
    :revert_earlier(back) =>
      pick(earlier.filter(each => each.kind is none), back)?.about[0] else "#99"
  }

  Entry { item, sentence: "Revert {target}, {word}", about: own, reverts: [target] }
}

fn pick(entries: [Entry], choice: u8) -> Entry? {
  if entries.is_empty() { none } else { entries[Int(choice) % entries.size] }
}

pub fn in_parentheses(tickets: [Text]) -> Text {
  if tickets.is_empty() { "" } else { " ({tickets.join(", ")})" }
}

// Its first paragraph, as it should be released.
pub fn Entry.text(self) -> Text { @sentence + in_parentheses(@about) }

// The name and the contents of its note, which is the one with this number.
pub fn Entry.note(self, number: Int) -> (Text, Text) {
  ("{number}.md", if @kind is some(kind) { "{kind.label}: {@text()}" } else { @text() })
}
