// Matches each revert with the pending and the shipped changes that it names.
import ./change { Change, Target }
import ./mistake { Mistake }
import ./plan { Pending }
import ./quotation { Words }
import ./tickets { Ticket }
import ./version { Bump }

// With nothing to say how serious a revert is, it counts as a change in behavior.
const unknown_bump = Bump.minor

// A revert is as serious as what it undoes, except that taking a feature away is a removal.
fn bump_to_undo(shipped: Change) -> Bump {
  match shipped.category {
    :added => :major
    :reverted => shipped.bump.max(unknown_bump)
    else => shipped.bump
  }
}

// Whether `positions` has, for each key, just the positions of the lists that have it.
spec fn indexes(positions: Map<Text, List<Size>>, lists: [List<Text>]) -> Bool {
  (every key, found in positions {
    every at in found { at < lists.size and lists[at].has(key) }
  })
    and every at, keys in lists {
      every key in keys { positions.get(key) is some(found) and found.has(at) }
    }
}

fn positions_by_key(lists: [List<Text>]) -> Map<Text, List<Size>> {
  claim indexes(result, lists)

  var positions = Map<Text, List<Size>>()
  for at, keys in lists {
    for key in keys { positions.get_or_insert(key, []).push(at) }
  }

  positions
}

// The positions of some changes, by what a revert could call them.
type Index {
  words: List<Words>,
  by_ticket: Map<Ticket, List<Size>>,
  by_clause: Map<Text, List<Size>>,
}

// `about` has each change's tickets.
fn Index.new(take words: List<Words>, about: [List<Ticket>]) -> Index {
  Index {
    by_ticket: positions_by_key(about),
    by_clause: positions_by_key(words.map(each => each.clauses)),
    words,
  }
}

fn words_of(changes: [Change]) -> List<Words> { changes.map(each => quotation.words_of(each.text)) }

spec fn Index.is_of(self, changes: [Change]) -> Bool {
  @words.size == changes.size
    and (every at, each in changes { @words[at] == quotation.words_of(each.text) })
    and indexes(@by_ticket, changes.map(each => each.tickets))
    and indexes(@by_clause, @words.map(each => each.clauses))
}

// Under a Reverted heading, "Add themes" is just the words of the entry that it undoes.
fn only_repeats_target(each: Change) -> Bool {
  each.reverts?.wording is some(quoted)
    and quotation.words_of(quoted).clauses == quotation.words_of(each.text).clauses
}

spec fn quotes(quoted: Str, each: Change) -> Bool {
  quotation.words_of(quoted).is_of(quotation.words_of(each.text)) and not only_repeats_target(each)
}

// The pending changes that a quotation is of.
fn Index.quoted(self, quoted: Str, changes: [Change]) -> List<Size> {
  proved require @is_of(changes)
  claim every at, each in changes { result.has(at) == quotes(quoted, each) }

  wanted = quotation.words_of(quoted)
  candidates = @by_clause.get(wanted.clauses[0]) else return []
  candidates.filter(at => wanted.is_of(@words[at]) and not only_repeats_target(changes[at]))
}

// What the released sections hold.
pub type History {
  index: Index,
  bumps_to_undo: List<Bump>,
  pub readonly mentioned: Set<Ticket>,  // anywhere, even in passing or outside an entry
}

pub fn History.new(shipped: [Change], released_text: Str) -> History {
  words = words_of(shipped)

  // A join or a note's name leaves tickets in earlier parentheses too. A revert's may be its
  // targets.
  about = List.filled_by(shipped.size, at => if shipped[at].reverts is none {
    shipped[at].tickets + words[at].tickets
  } else {
    shipped[at].tickets
  })

  History {
    index: Index.new(words, about),
    bumps_to_undo: shipped.map(each => bump_to_undo(each)),
    mentioned: Set.of(tickets.mentions(released_text).map(mention => mention.ticket)),
  }
}

// The shipped entries that a quotation is of, in whole or in part.
fn History.quoted(self, quoted: Str) -> List<Size> {
  wanted = quotation.words_of(quoted)
  candidates = @index.by_clause.get(wanted.clauses[0]) else return []
  candidates.filter(at => wanted.is_of_part(@index.words[at]))
}

fn History.bump_to_undo(self, positions: [Size]) -> Bump {
  positions.map(at => @bumps_to_undo[at]).max_by(bump => Int(bump)) else unknown_bump
}

// What one revert turned out to name.
data Findings {
  pending: List<Size> = [],
  rollback: Bump? = none,  // how serious it is, if it goes beyond pending changes
  unmatched: List<Text> = [],
}

// Whether a revert of this target names the pending change. It goes by its quotation if that fits
// any entry, and otherwise by its tickets.
spec fn names(target: Target, each: Change, changes: [Change], history: History) -> Bool {
  opaque
  if target.wording is some(quoted)
      and (not history.quoted(quoted).is_empty()
        or any other in changes { quotes(quoted, other) }) {
    quotes(quoted, each)
  } else {
    any ticket in target.tickets { each.tickets.has(ticket) }
  }
}

fn find_tickets(named: [Ticket], pending: Index, history: History) -> Findings {
  claim every at: Size {
    result.pending.has(at) == any ticket in named {
      pending.by_ticket.get(ticket) is some(found) and found.has(at)
    }
  }

  claim if named.any(ticket => history.mentioned.has(ticket)) { result.rollback is not none }

  var found = Findings {}
  for ticket in named {
    positions = pending.by_ticket.get(ticket) else []
    found.pending.extend(positions)
    is_shipped = history.mentioned.has(ticket)
    if not is_shipped and not positions.is_empty() { continue }

    // What can't be found may have shipped under other words, so that revert is kept too.
    if not is_shipped { found.unmatched.push(ticket) }
    bump = history.bump_to_undo(history.index.by_ticket.get(ticket) else [])
    found.rollback = bump.max(found.rollback else :patch)
  }

  found
}

fn find(target: Target, changes: [Change], pending: Index, history: History) -> Findings {
  proved require pending.is_of(changes)
  claim every at, each in changes {
    result.pending.has(at) == names(target, each, changes, history)
  }

  claim if target.wording is none and target.tickets.any(ticket => history.mentioned.has(ticket)) {
    result.rollback is not none
  }

  quoted = target.wording else return find_tickets(target.tickets, pending, history)
  (in_pending, in_history) = (pending.quoted(quoted, changes), history.quoted(quoted))
  if not in_history.is_empty() {
    Findings { pending: in_pending, rollback: history.bump_to_undo(in_history) }
  } else if not in_pending.is_empty() {
    Findings { pending: in_pending }
  } else if not target.tickets.is_empty() {
    find_tickets(target.tickets, pending, history)
  } else {
    Findings { rollback: unknown_bump, unmatched: ["\"{quoted}\""] }
  }
}

// A quotation is of one change, so it mustn't cancel others that happen to be worded the same.
fn is_ambiguous(target: Target, changes: [Change], index: Index) -> Bool {
  proved require index.is_of(changes)

  quoted = target.wording else return false
  Set.of(index.quoted(quoted, changes).filter_map(at => changes[at].tickets.first())).size > 1
}

fn add_to_each(edit lists: List<List<Size>>, positions: [Size], added: Size) {
  claim lists.size == old lists.size
  claim every at, list in lists {
    every item: Size {
      list.has(item) == ((old lists)[at].has(item) or (item == added and positions.has(at)))
    }
  }

  for at in positions { lists[at].push(added) }
}

pub data Matches { pending: List<Pending>, warnings: List<Text> }

// Whether the change reverts a ticket that a released section mentions.
pub spec fn reverts_shipped_ticket(each: Change, history: History) -> Bool {
  each.reverts is some(target)
    and target.wording is none
    and target.tickets.any(ticket => history.mentioned.has(ticket))
}

// Whether the first change is a revert that names the second.
pub spec fn undoes(revert: Change, each: Change, changes: [Change], history: History) -> Bool {
  revert.reverts is some(target) and names(target, each, changes, history)
}

// What's known of a change that goes to the planner.
pub spec fn stands_for(pending: Pending, each: Change, history: History) -> Bool {
  not each.bump.is_above(pending.bump)
    and (pending.role is :ordinary(_)) == (each.reverts is none)
    and (pending.role is :rollback or not reverts_shipped_ticket(each, history))
}

pub fn match_up(changes: [Change], history: History) -> Matches {
  claim if succeeds {
    result.pending.size == changes.size
      and every at, each in changes { stands_for(result.pending[at], each, history) }
  }

  claim if succeeds {
    every at, each in changes {
      every by, revert in changes {
        result.pending[at].reverted_by.has(by) == undoes(revert, each, changes, history)
      }
    }
  }

  index = Index.new(words_of(changes), changes.map(each => each.tickets))
  var reverted_by = List.filled(changes.size, List<Size>()), warnings = List<Text>()
  var pending = List<Pending>()
  for next, each in changes {
    invariant pending.size == next and reverted_by.size == changes.size
    invariant every at, named in changes {
      every by, revert in changes {
        reverted_by[at].has(by) == (by < next and undoes(revert, named, changes, history))
      }
    }

    target = each.reverts else {
      pending.push(Pending { role: :ordinary(each.tickets.first()), bump: each.bump })
      continue
    }

    if is_ambiguous(target, changes, index) {
      fail Mistake {
        origin: each.origin,
        message: "the revert's words fit entries about different tickets, so name the ticket",
      }
    }

    found = find(target, changes, index, history)
    add_to_each(edit reverted_by, found.pending, next)
    pending.push(match found.rollback {
      some(bump) => Pending { role: :rollback, bump: each.bump.max(bump) }
      none => Pending { role: :cancellation, bump: each.bump }
    })

    for name in found.unmatched {
      warnings.push("{each.origin}: nothing matches {name}, so its revert gets its own entry")
    }
  }

  Matches {
    pending: List.filled_by(changes.size, at => Pending {
      ..pending[at],
      reverted_by: reverted_by[at],
    }),
    warnings,
  }
}
