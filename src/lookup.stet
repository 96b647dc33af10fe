// Looks changes up by what a revert could call them: a ticket, or a quotation.
import ./change { Change }
import ./quotation { Words }
import ./tickets { Ticket }

// Whether `positions` has, for each key, just the positions of the lists that have it.
spec fn indexes(positions: Map<Text, List<Size>>, lists: [List<Text>]) -> Bool {
  (every key, found in positions {
    every at in found { at < lists.size and lists[at].has(key) }
  })
    and every at, keys in lists {
      every key in keys { positions.get(key) is some(found) and found.has(at) }
    }
}

fn positions_by_key(lists: [List<Text>]) -> Map<Text, List<Size>> {
  claim indexes(result, lists)

  var positions = Map<Text, List<Size>>()
  for at, keys in lists {
    for key in keys { positions.get_or_insert(key, []).push(at) }
  }

  positions
}

// The positions of some changes, by what a revert could call them.
pub type Index {
  words: List<Words>,
  by_ticket: Map<Ticket, List<Size>>,
  by_clause: Map<Text, List<Size>>,
}

// `about` has each change's tickets.
pub fn Index.new(take words: List<Words>, about: [List<Ticket>]) -> Index {
  Index {
    by_ticket: positions_by_key(about),
    by_clause: positions_by_key(words.map(each => each.clauses)),
    words,
  }
}

pub fn words_of(changes: [Change]) -> List<Words> {
  List.filled_by(changes.size, at => quotation.words_of(changes[at].text))
}

spec fn Index.has_words_of(self, changes: [Change]) -> Bool {
  @words.size == changes.size
    and (every at, each in changes { @words[at] == quotation.words_of(each.text) })
    and indexes(@by_clause, @words.map(each => each.clauses))
}

// Whether it's the index of these pending changes. Each is about just its own tickets, and is only
// quoted whole.
pub spec fn Index.is_of(self, changes: [Change]) -> Bool {
  @has_words_of(changes) and indexes(@by_ticket, changes.map(each => each.tickets))
}

// The pending changes that are about a ticket.
pub fn Index.about(self, ticket: Ticket, changes: [Change]) -> List<Size> {
  proved require @is_of(changes)
  claim every at in result { at < changes.size }
  claim every at, each in changes { result.has(at) == each.tickets.has(ticket) }

  @by_ticket.get(ticket) else []
}

// The pending changes that a quotation is of.
pub fn Index.quoted(self, quoted: Str, changes: [Change]) -> List<Size> {
  proved require @is_of(changes)
  claim every at in result { at < changes.size }
  claim every at, each in changes { result.has(at) == quotation.quotes(quoted, each) }

  wanted = quotation.words_of(quoted)
  candidates = @by_clause.get(wanted.clauses[0]) else return []
  candidates.filter(
    at => wanted.is_of(@words[at]) and not quotation.only_repeats_target(changes[at])
  )
}

// A join or a note's name leaves tickets in earlier parentheses too. A revert's may be its targets.
pub spec fn was_about(entry: Change, ticket: Ticket) -> Bool {
  entry.tickets.has(ticket)
    or (entry.reverts is none and quotation.words_of(entry.text).tickets.has(ticket))
}

// Entries that may have been joined, so that a revert can name just one part of one. They're the
// shipped ones, or all that a promotion has.
pub type Catalog { pub readonly entries: List<Change>, index: Index }
  claim @index.has_words_of(@entries)
  claim every ticket, found in @index.by_ticket {
    every at in found { at < @entries.size and was_about(@entries[at], ticket) }
  }
  claim every at, entry in @entries {
    every ticket: Ticket {
      if was_about(entry, ticket) {
        @index.by_ticket.get(ticket) is some(found) and found.has(at)
      }
    }
  }

pub fn Catalog.new(take entries: List<Change>) -> Catalog {
  claim result.entries == old entries

  words = words_of(entries)
  about = List.filled_by(entries.size, at => if entries[at].reverts is none {
    entries[at].tickets + words[at].tickets
  } else {
    entries[at].tickets
  })

  Catalog { index: Index.new(words, about), entries }
}

// The entries that a quotation is of, in whole or in part.
pub fn Catalog.quoted(self, quoted: Str) -> List<Size> {
  claim every at in result { at < @entries.size }
  claim every at, entry in @entries { result.has(at) == quotation.quotes_part(quoted, entry) }

  wanted = quotation.words_of(quoted)
  candidates = @index.by_clause.get(wanted.clauses[0]) else return []
  candidates.filter(at => wanted.is_of_part(@index.words[at]))
}

// The entries that are about a ticket, in any of their parts.
pub fn Catalog.about(self, ticket: Ticket) -> List<Size> {
  claim every at in result { at < @entries.size }
  claim every at, entry in @entries { result.has(at) == was_about(entry, ticket) }

  @index.by_ticket.get(ticket) else []
}

// Whether this entry has parts, and none of these tickets is the one that joined them.
pub fn Catalog.has_other_parts(self, at: Size, cited: [Ticket]) -> Bool {
  entry = @entries[at]
  entry.reverts is none
    and @index.words[at].may_be_joined()
    and not cited.any(ticket => entry.tickets.first() == ticket)
}
