// Matches each revert with the pending and the shipped changes that it names.
import ./change { Change, Target }
import ./mistake { Mistake }
import ./plan { Pending }
import ./tickets { Ticket }
import ./version { Bump }

// With nothing to say how serious a revert is, it counts as a change in behavior.
const unknown_bump = Bump.minor

// A revert is as serious as what it undoes, except that taking a feature away is a removal.
fn bump_to_undo(shipped: Change) -> Bump {
  match shipped.category {
    :added => :major
    :reverted => shipped.bump.max(unknown_bump)
    else => shipped.bump
  }
}

// An entry as a quotation finds it. `reference` has the tickets in its final parentheses.
data Quotable { at: Size, reference: List<Ticket> }

fn reference_of(text: Str) -> List<Ticket> { tickets.subjects(tickets.split_reference(text).1) }

// The positions of some changes, by what a revert could call them.
type Index { by_ticket: Map<Ticket, List<Size>>, by_wording: Map<Text, List<Quotable>> }

// Under a Reverted heading, "Add themes" is just the words of the entry that it undoes.
fn only_repeats_target(each: Change) -> Bool {
  each.reverts?.wording is some(quotation)
    and change.wording(quotation) == change.wording(each.text)
}

fn Index.new(changes: [Change], are_shipped: Bool) -> Index {
  var index = Index { by_ticket: Map(), by_wording: Map() }
  for at, each in changes {
    for ticket in each.tickets { index.by_ticket.get_or_insert(ticket, []).push(at) }
    if not are_shipped and only_repeats_target(each) { continue }
    quotable = Quotable { at, reference: reference_of(each.text) }
    whole = change.wording(each.text)
    index.by_wording.get_or_insert(whole, []).push(quotable)
    if are_shipped and whole.contains("; ") {
      for part in whole.split_text("; ") { index.by_wording.get_or_insert(part, []).push(quotable) }
    }
  }

  index
}

// "Fix a typo (#1)" finds that entry and a plain "Fix a typo", but not "Fix a typo (#2)".
fn Index.quoted(self, quotation: Str) -> List<Size> {
  wanted = reference_of(quotation)
  candidates = @by_wording.get(change.wording(quotation)) else return []
  candidates
    .filter(
      each => wanted.is_empty()
        or each.reference.is_empty()
        or each.reference.any(t => wanted.has(t))
    )
    .map(each => each.at)
}

// What the released sections hold.
pub type History {
  index: Index,
  bumps_to_undo: List<Bump>,
  pub readonly mentioned: Set<Ticket>,  // anywhere, even in passing or outside an entry
}

pub fn History.new(shipped: [Change], released_text: Str) -> History {
  History {
    index: Index.new(shipped, are_shipped: true),
    bumps_to_undo: shipped.map(each => bump_to_undo(each)),
    mentioned: Set.of(tickets.mentions(released_text).map(mention => mention.ticket)),
  }
}

fn History.bump_to_undo(self, positions: [Size]) -> Bump {
  positions.map(at => @bumps_to_undo[at]).max_by(bump => Int(bump)) else unknown_bump
}

// What one revert turned out to name.
data Findings {
  pending: List<Size> = [],
  rollback: Bump? = none,  // how serious it is, if it goes beyond pending changes
  unmatched: List<Text> = [],
}

fn find_tickets(named: [Ticket], pending: Index, history: History) -> Findings {
  claim if named.any(ticket => history.mentioned.has(ticket)) { result.rollback is not none }

  var found = Findings {}
  for ticket in named {
    positions = pending.by_ticket.get(ticket) else []
    found.pending.extend(positions)
    is_shipped = history.mentioned.has(ticket)
    if not is_shipped and not positions.is_empty() { continue }

    // What can't be found may have shipped under other words, so that revert is kept too.
    if not is_shipped { found.unmatched.push(ticket) }
    bump = history.bump_to_undo(history.index.by_ticket.get(ticket) else [])
    found.rollback = bump.max(found.rollback else :patch)
  }

  found
}

fn find(target: Target, pending: Index, history: History) -> Findings {
  claim if target.wording is none and target.tickets.any(ticket => history.mentioned.has(ticket)) {
    result.rollback is not none
  }

  quotation = target.wording else return find_tickets(target.tickets, pending, history)
  (in_pending, in_history) = (pending.quoted(quotation), history.index.quoted(quotation))
  if not in_history.is_empty() {
    Findings { pending: in_pending, rollback: history.bump_to_undo(in_history) }
  } else if not in_pending.is_empty() {
    Findings { pending: in_pending }
  } else if not target.tickets.is_empty() {
    find_tickets(target.tickets, pending, history)
  } else {
    Findings { rollback: unknown_bump, unmatched: ["\"{quotation}\""] }
  }
}

// A quotation is of one change, so it mustn't cancel others that happen to be worded the same.
fn is_ambiguous(target: Target, changes: [Change], index: Index) -> Bool {
  quotation = target.wording else return false
  Set.of(index.quoted(quotation).filter_map(at => changes[at].tickets.first())).size > 1
}

pub data Matches { pending: List<Pending>, warnings: List<Text> }

// Whether the change reverts a ticket that a released section mentions.
pub spec fn reverts_shipped_ticket(each: Change, history: History) -> Bool {
  each.reverts is some(target)
    and target.wording is none
    and target.tickets.any(ticket => history.mentioned.has(ticket))
}

// What's known of a change that goes to the planner.
pub spec fn stands_for(pending: Pending, each: Change, history: History) -> Bool {
  not each.bump.is_above(pending.bump)
    and (pending.role is :ordinary(_)) == (each.reverts is none)
    and (pending.role is :rollback or not reverts_shipped_ticket(each, history))
}

pub fn match_up(changes: [Change], history: History) -> Matches {
  claim if succeeds {
    result.pending.size == changes.size
      and every at, each in changes { stands_for(result.pending[at], each, history) }
  }

  index = Index.new(changes, are_shipped: false)
  var reverted_by = List.filled(changes.size, List<Size>()), warnings = List<Text>()
  var pending = List<Pending>()
  for next, each in changes {
    invariant pending.size == next

    target = each.reverts else {
      pending.push(Pending { role: :ordinary(each.tickets.first()), bump: each.bump })
      continue
    }

    if is_ambiguous(target, changes, index) {
      fail Mistake {
        origin: each.origin,
        message: "the revert's words fit entries about different tickets, so name the ticket",
      }
    }

    found = find(target, index, history)
    for at in found.pending { reverted_by[at].push(next) }
    pending.push(match found.rollback {
      some(bump) => Pending { role: :rollback, bump: each.bump.max(bump) }
      none => Pending { role: :cancellation, bump: each.bump }
    })

    for name in found.unmatched {
      warnings.push("{each.origin}: nothing matches {name}, so its revert gets its own entry")
    }
  }

  Matches {
    pending: List.filled_by(changes.size, at => Pending {
      ..pending[at],
      reverted_by: reverted_by[at],
    }),
    warnings,
  }
}
