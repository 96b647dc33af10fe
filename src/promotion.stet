// Carries the open candidates' entries into a stable release. A change is known here by its
// position: those entries come first, from the oldest candidate, and then the pending changes.
import ./change { Change, Target }
import ./plan { Fate, Pending, Plan }
import ./reverts { History }
import ./tickets { Ticket }
import ./version { Bump }

// What a release holds.
pub data Outcome { changes: List<Change>, plan: Plan }

// The fate of a pending change, once this many entries have been put before it.
pub fn shifted(fate: Fate, count: Size) -> Fate {
  if fate is :reverted(by) { :reverted(by + count) } else { fate }
}

// A revert in a candidate reaches only earlier candidates, and a pending one reaches every change.
fn reaches(changes: [Change], by: Size, at: Size) -> Bool {
  changes[by].candidate is none or (at < by and changes[at].candidate != changes[by].candidate)
}

// What one revert turned out to name.
data Findings {
  named: List<Size> = [],    // the changes that it names whole
  names_part: Bool = false,  // It quotes just one part of a candidate's joined entry.
  rollback: Bump? = none,    // how serious it is, if it names something older, or nothing
  unmatched: List<Text> = [],
}

fn older(positions: [Size], history: History) -> List<Size> {
  positions.filter(at => history.shipped[at].candidate is none)
}

fn find_tickets(
  cited: [Ticket],
  index: History,
  history: History,
  is_in_reach: fn(Size) -> Bool,
) -> Findings {
  var found = Findings {}
  for ticket in cited {
    positions = index.about(ticket).filter(at => is_in_reach(at))
    found.named.extend(positions)
    is_older = history.has_older(ticket)
    if not is_older and not positions.is_empty() { continue }
    if not is_older { found.unmatched.push(ticket) }
    bump = history.bump_to_undo(older(history.about(ticket), history))
    found.rollback = bump.max(found.rollback else :patch)
  }

  found
}

// `index` holds the release's changes. Like a pending revert, it goes by its quotation if that fits
// any entry, and otherwise by its tickets.
fn find(
  target: Target,
  index: History,
  history: History,
  is_in_reach: fn(Size) -> Bool,
) -> Findings {
  quoted = target.wording else return find_tickets(target.tickets, index, history, is_in_reach)
  var found = Findings {}
  for at in index.quoted(quoted) {
    each = index.shipped[at]
    if not is_in_reach(at) or reverts.only_repeats_target(each) { continue }
    if reverts.is_whole_quotation(quoted, each) {
      found.named.push(at)
    } else if each.candidate is not none {
      found.names_part = true
    }
  }

  in_older = older(history.quoted(quoted), history)
  if not in_older.is_empty() {
    Findings { ..found, rollback: history.bump_to_undo(in_older) }
  } else if found.names_part or not found.named.is_empty() {
    found
  } else if not target.tickets.is_empty() {
    find_tickets(target.tickets, index, history, is_in_reach)
  } else {
    Findings { rollback: reverts.unknown_bump, unmatched: ["\"{quoted}\""] }
  }
}

fn findings_of(by: Size, index: History, history: History) -> Findings {
  target = index.shipped[by].reverts else return Findings {}
  find(target, index, history, at => reaches(index.shipped, by, at))
}

// Whether the change may leave a candidate's entry out.
fn may_cancel(each: Change) -> Bool { each.reverts is not none and not each.is_partial }

// For each of the first `count` changes, the reverts that would leave it out.
fn reverts_of(changes: [Change], count: Size, findings: [Findings]) -> List<List<Size>> {
  var reverted_by = List.filled(count, List<Size>())
  for by, found in findings {
    if not may_cancel(changes[by]) { continue }
    for at in found.named {
      if at < count { reverted_by[at].push(by) }
    }
  }

  reverted_by
}

// A revert is later than what it reaches, so going back from the newest entry settles every fate.
fn settle(reverted_by: [List<Size>], edit fates: List<Fate>) {
  for at, named_by in reverse reverted_by {
    if named_by.first_where(by => fates[by] is not :reverted(_)) is some(by) {
      fates[at] = :reverted(by)
    }
  }
}

// Whether a candidate's revert has left out all that it names, so that users needn't hear of it.
fn is_spent(revert: Change, found: Findings, fates: [Fate]) -> Bool {
  may_cancel(revert)
    and found.rollback is none
    and not found.names_part
    and found.named.all(at => fates[at] is :reverted(_))
}

fn weigh(each: Change, found: Findings) -> Pending {
  if each.reverts is none {
    return Pending { role: :ordinary(each.tickets.first()), bump: each.bump }
  }

  bump = if found.rollback is some(bump) { each.bump.max(bump) } else { reverts.bump_to_pull(each) }
  Pending { role: :rollback, bump }
}

fn higher(first: Bump?, second: Bump?) -> Bump? {
  if first is some(bump) { bump.max(second else :patch) } else { second }
}

// The pending changes keep the fates and the step that they'd have in any other release.
pub fn carry(
  carried: [Change],
  pending: Outcome,
  history: History,
  edit warnings: List<Text>,
) -> Outcome {
  count = carried.size
  changes = carried + pending.changes
  index = History(changes, "")
  findings = List.filled_by(changes.size, by => findings_of(by, index, history))
  var fates =
    List.filled(count, Fate.included) + pending.plan.fates.map(fate => shifted(fate, count))
  settle(reverts_of(changes, count, findings), edit fates)
  for at, each in carried {
    if fates[at] is not :included { continue }
    if is_spent(each, findings[at], fates) { fates[at] = :spent }
    warnings.extend(findings[at].unmatched.map(name => reverts.warning_of(each, name)))
  }

  weighed = List.filled_by(changes.size, at => weigh(changes[at], findings[at]))
  bump = higher(plan.most_serious(weighed[..count], fates[..count]), pending.plan.bump)
  Outcome { plan: Plan { entries: plan.join(weighed, fates), bump, fates }, changes }
}
