// Decides what a release holds: which pending changes are canceled, which share an entry, and how
// serious the survivors are. A change is known here by its position among the pending ones.
import ./tickets { Ticket }
import ./version { Bump }

pub type Role =
  | ordinary(ticket: Ticket?)
  | cancellation  // a revert of pending changes only, which users needn't hear of
  | rollback      // a revert of something that users have, or may have

pub data Pending { role: Role, bump: Bump, reverted_by: List<Size> = [] }

pub type Fate =
  | included
  | reverted(by: Size)
  | spent  // a cancellation that has done its work

// Reverts name each other in a circle, and this change's fate hangs on them.
pub data Circular { at: Size }

pub data Plan {
  fates: List<Fate>,
  entries: List<List<Size>>,  // the changes that make up each bullet
  bump: Bump?,                // none if nothing survives
}

// A revert takes effect unless it's reverted in its turn.
pub spec fn is_right_fate(pending: Pending, fate: Fate, fates: [Fate]) -> Bool {
  if fate is :reverted(by) {
    pending.reverted_by.has(by) and by < fates.size and fates[by] is not :reverted(_)
  } else {
    (fate is :spent) == (pending.role is :cancellation)
      and every by in pending.reverted_by { by < fates.size and fates[by] is :reverted(_) }
  }
}

// The same for fates that are only partly known.
spec fn is_right_so_far(pending: Pending, fate: Fate, known: [Fate?]) -> Bool {
  if fate is :reverted(by) {
    pending.reverted_by.has(by) and by < known.size and known[by] is some(:included | :spent)
  } else {
    (fate is :spent) == (pending.role is :cancellation)
      and every by in pending.reverted_by { by < known.size and known[by] is some(:reverted(_)) }
  }
}

// Returns none while it depends on a revert whose own fate isn't known.
fn fate_of(pending: Pending, known: [Fate?]) -> Fate? {
  claim if result is some(fate) { is_right_so_far(pending, fate, known) }

  if pending.reverted_by.first_where(by => known[by] is some(:included | :spent)) is some(by) {
    return :reverted(by)
  }

  if pending.reverted_by.any(by => known[by] is none) { return none }
  if pending.role is :cancellation { :spent } else { :included }
}

// Notes have no order that survives a checkout, so the fates don't depend on one.
fn settle(pending: [Pending]) -> List<Fate> {
  claim if succeeds {
    result.size == pending.size
      and every at, fate in result { is_right_fate(pending[at], fate, result) }
  }

  var known = List<Fate?>.filled(pending.size, none)
  while known.find_where(fate => fate is none) is some(first_unknown) {
    var has_progressed = false
    for next, change in pending {
      invariant every at, each in known {
        if each is some(fate) { is_right_so_far(pending[at], fate, known) }
      }

      if known[next] is none and fate_of(change, known) is some(fate) {
        known[next] = fate
        has_progressed = true
      }
    }

    if not has_progressed { fail Circular { at: first_unknown } }
  }

  known.map(fate => fate else panic("the loop ends when every fate is known"))
}

// How many times a change appears in the entries.
pub spec fn times_listed(entries: [List<Size>], at: Int) -> Int {
  entries.sum(entry => entry.count(member => member == at))
}

// Whether these changes may share a bullet: it's just one, or they're all about the same ticket.
pub spec fn belong_together(pending: [Pending], entry: [Size]) -> Bool {
  entry.size > 0
    and (every member in entry { member < pending.size })
    and (entry.size == 1
      or (pending[entry[0]].role is :ordinary(some(_))
        and every member in entry { pending[member].role == pending[entry[0]].role }))
}

// Whether no ticket has two bullets.
pub spec fn is_fully_joined(pending: [Pending], entries: [List<Size>]) -> Bool {
  every at, entry in entries {
    every later in at + 1..entries.size {
      if pending[entry[0]].role is :ordinary(some(_)) {
        pending[entries[later][0]].role != pending[entry[0]].role
      }
    }
  }
}

pub fn join(pending: [Pending], fates: [Fate]) -> List<List<Size>> {
  require fates.size == pending.size
  claim every at, fate in fates {
    times_listed(result, at) == if fate is :included { 1 } else { 0 }
  }

  claim every entry in result { belong_together(pending, entry) }
  claim is_fully_joined(pending, result)

  var entries = List<List<Size>>(), entry_of = Map<Ticket, Size>()
  for next, change in pending {
    invariant every at, fate in fates {
      times_listed(entries, at) == if at < next and fate is :included { 1 } else { 0 }
    }

    invariant every ticket, at in entry_of {
      at < entries.size and pending[entries[at][0]].role == :ordinary(ticket)
    }

    invariant every at, entry in entries {
      if pending[entry[0]].role is :ordinary(some(ticket)) { entry_of.get(ticket) == at }
    }

    if fates[next] is not :included { continue }
    if change.role is :ordinary(some(ticket)) {
      if entry_of.get(ticket) is some(at) {
        entries[at].push(next)
        continue
      }

      entry_of[ticket] = entries.size
    }

    entries.push([next])
  }

  entries
}

pub fn most_serious(pending: [Pending], fates: [Fate]) -> Bump? {
  require fates.size == pending.size
  claim every at, fate in fates {
    if fate is :included { result is some(bump) and not pending[at].bump.is_above(bump) }
  }

  claim if result is some(bump) {
    any at, fate in fates { fate is :included and pending[at].bump == bump }
  }

  var highest: Bump? = none
  for at, fate in fates {
    if fate is :included { highest = pending[at].bump.max(highest else :patch) }
  }

  highest
}

pub fn make(pending: [Pending]) -> Plan {
  // A change is canceled just when a revert that takes effect names it, or it's such a revert and
  // names nothing else.
  claim if succeeds {
    result.fates.size == pending.size
      and every at, fate in result.fates { is_right_fate(pending[at], fate, result.fates) }
  }

  // Each change is listed once, or else canceled and not listed.
  claim if succeeds {
    every at, fate in result.fates {
      times_listed(result.entries, at) == if fate is :included { 1 } else { 0 }
    }
  }

  // A bullet never mixes tickets, and a revert never shares one.
  claim if succeeds {
    every entry in result.entries { belong_together(pending, entry) }
  }

  claim if succeeds { is_fully_joined(pending, result.entries) }

  // What nobody reverted is never lost, and that goes for a rollback too.
  claim if succeeds {
    every at, change in pending {
      if change.reverted_by.is_empty() and change.role is not :cancellation {
        times_listed(result.entries, at) == 1
      }
    }
  }

  // The bump is that of the most serious survivor.
  claim if succeeds {
    every at, fate in result.fates {
      if fate is :included {
        result.bump is some(bump) and not pending[at].bump.is_above(bump)
      }
    }
  }

  claim if succeeds and result.bump is some(bump) {
    any at, fate in result.fates { fate is :included and pending[at].bump == bump }
  }

  fates = settle(pending)
  Plan { entries: join(pending, fates), bump: most_serious(pending, fates), fates }
}
