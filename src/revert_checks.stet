// Refuses a release in which a revert might take back too much or too little. A canceled change
// leaves no trace in the changelog, so a wrong guess would go unnoticed.
import ./change { Change, Context }
import ./mistake { Mistake }
import ./nesting { Line }
import ./plan { Fate, Pending }
import ./tickets { Ticket }

// Whether this later line of an entry is a revert, and doesn't just say again what the entry
// reverts.
fn is_further_revert(line: Line, entry: Change) -> Bool {
  if not line.is_item and line.text[0] is 'a'..='z' { return false }
  inner = change.read([copy line.text], Context { origin: entry.origin, category: :fixed })
  target = inner.reverts else return false
  if target.tickets.is_empty() { return line.text.has('"') or line.text.contains("“") }
  own = entry.reverts else return true

  // GitHub writes "Reverts #5" below a quotation.
  explains_quotation = own.wording is not none and target.wording is none and not line.is_item
  not explains_quotation and not target.tickets.all(ticket => own.tickets.has(ticket))
}

// A nested item shares its entry's fate. Returns whether its own tickets call for another.
fn needs_own_fate(line: Line, entry: Change, fate: Fate, reverted: Set<Ticket>) -> Bool {
  about = tickets.leading(line.text) + tickets.in_parentheses(line.text)
  known = entry.tickets + (entry.reverts?.tickets else [])
  if not line.is_item or about.all(ticket => known.has(ticket)) { return false }
  entry.reverts is not none or about.any(ticket => reverted.has(ticket)) == (fate is :included)
}

fn later_lines(each: Change) -> List<Line> {
  lines = each.text.lines().map(line => copy line) + each.details
  nesting.prose_lines(lines[min(1, lines.size)..])
}

// Whether a nested item is about another ticket, which calls for another fate than its entry's.
pub fn has_split_fate(each: Change, fate: Fate, reverted: Set<Ticket>) -> Bool {
  later_lines(each).any(line => needs_own_fate(line, each, fate, reverted))
}

// Whether `check_wording` would refuse the change, even if nothing were reverted.
pub fn has_refused_wording(each: Change) -> Bool {
  each.has_vague_target
    or later_lines(each).any(line => is_further_revert(line, each))
    or has_split_fate(each, :included, Set())
}

pub fn check_wording(changes: [Change], fates: [Fate]) {
  require fates.size == changes.size

  var reverted = Set<Ticket>()
  for at, each in changes {
    if fates[at] is not :reverted(_) and each.reverts is some(target) {
      reverted.extend(target.tickets)
    }
  }

  for at, each in changes {
    if each.has_vague_target {
      fail Mistake {
        origin: each.origin,
        message: "it isn't clear what this reverts, so list just those tickets right after its verb, or write a revert for each",
      }
    }

    for line in later_lines(each) {
      if is_further_revert(line, each) or needs_own_fate(line, each, fates[at], reverted) {
        fail Mistake {
          origin: each.origin,
          message: "the line \"{line.text}\" has to be an entry of its own, or a revert would go wrong",
        }
      }
    }
  }
}

// Whether the revert cites a shipped ticket, and the entry is about none of those that it cites.
pub fn is_bystander(entry: Change, revert: Change, shipped: Set<Ticket>) -> Bool {
  revert.reverts is some(target)
    and target.tickets.any(ticket => shipped.has(ticket))
    and not target.tickets.any(ticket => entry.tickets.has(ticket))
}

pub fn bystander_mistake(entry: Change, revert: Change) -> Mistake {
  Mistake {
    origin: revert.origin,
    message: "the revert's words fit {entry.origin}, but its ticket has shipped, so give just one of them",
  }
}

// A pending "Update the docs" may have nothing to do with a quoted "Update the docs (#2)".
pub fn check_bystanders(changes: [Change], fates: [Fate], shipped: Set<Ticket>) {
  require fates.size == changes.size
  claim if succeeds {
    every at, each in changes {
      if fates[at] is :reverted(by) { not is_bystander(each, changes[by], shipped) }
    }
  }

  for at, each in changes {
    if fates[at] is :reverted(by) and is_bystander(each, changes[by], shipped) {
      fail bystander_mistake(each, changes[by])
    }
  }
}

// A shipped ticket on a revert's first line that none of the changes it names mentions. It may be
// taking that back too, as "Revert the change from #30 (#60)" is.
pub fn loose_ticket(
  revert: Change,
  named: [Size],
  changes: [Change],
  is_shipped: fn(Ticket) -> Bool,
) -> Ticket? {
  revert.opening_tickets()
    .first_where(ticket => is_shipped(ticket) and not named.any(at => changes[at].mentions(ticket)))
}

// `named` has the changes that each one reverts.
pub fn check_dropped(changes: [Change], named: [List<Size>], fates: [Fate], shipped: Set<Ticket>) {
  require fates.size == changes.size and named.size == changes.size
  proved require every positions in named {
    every at in positions { at < changes.size }
  }

  claim if succeeds {
    every by, revert in changes {
      every ticket in revert.opening_tickets() {
        if fates[by] is :spent and shipped.has(ticket) {
          any at in named[by] { changes[at].mentions(ticket) }
        }
      }
    }
  }

  for by, revert in changes {
    if fates[by] is not :spent { continue }
    if loose_ticket(revert, named[by], changes, each => shipped.has(each)) is some(ticket) {
      fail Mistake {
        origin: revert.origin,
        message: "this revert would be dropped as unreleased, but {ticket} has shipped, so put that right after its verb if it's reverted, or else take it off the first line",
      }
    }
  }
}

// A change is canceled whole, so what a partial revert leaves of it would ship unannounced.
pub fn check_partial(changes: [Change], pending: [Pending], fates: [Fate]) {
  require fates.size == changes.size
  claim if succeeds {
    every each in pending {
      every by, revert in changes {
        if revert.is_partial and each.reverted_by.has(by) { fates[by] is :reverted(_) }
      }
    }
  }

  for at, each in pending {
    for by in each.reverted_by {
      if changes[by].is_partial and fates[by] is not :reverted(_) {
        fail Mistake {
          origin: changes[by].origin,
          message: "a partial revert would cancel all of {changes[at].origin}, so reword that entry to say what's left and drop this one, or else quote just the entry that's reverted",
        }
      }
    }
  }
}
