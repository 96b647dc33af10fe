// Carries the open candidates' entries into a stable release. A change is known here by its
// position: those entries come first, from the oldest candidate, and then the pending changes.
import ./change { Change }
import ./history { History, unknown_bump }
import ./lookup { Catalog }
import ./mistake { Mistake }
import ./outcome { Outcome, has_own_entry, is_joined_by_ticket }
import ./plan { Fate, Pending, Plan }
import ./quotation
import ./revert_checks
import ./reverts
import ./targets { Target }
import ./tickets { Ticket }
import ./version { Bump }

// The fate of a pending change, once this many entries have been put before it.
fn shifted(fate: Fate, count: Size) -> Fate {
  if fate is :reverted(by) { :reverted(by + count) } else { fate }
}

// A revert in a candidate reaches only earlier candidates, and a pending one reaches every change.
fn can_reach(changes: [Change], by: Size, at: Size) -> Bool {
  changes[by].candidate is none or (at < by and changes[at].candidate != changes[by].candidate)
}

// A joined entry has several clauses, and what its parts share is the first of its tickets.
spec fn is_all_about(each: Change, ticket: Ticket) -> Bool {
  has_parts = each.reverts is none and quotation.words_of(each.text).clauses.size > 1
  lookup.was_about(each, ticket) and (not has_parts or each.tickets.first() == ticket)
}

// Whether the target has a ticket that all of the entry is about, or quotes all of its words.
spec fn fits(target: Target, each: Change) -> Bool {
  opaque
  (any ticket in target.tickets { is_all_about(each, ticket) })
    or (target.wording is some(quoted) and quotation.is_whole_quotation(quoted, each))
}

// Whether one change is a revert that fits the other, and reaches it.
spec fn covers(changes: [Change], by: Size, at: Size) -> Bool {
  by < changes.size
    and at < changes.size
    and can_reach(changes, by, at)
    and changes[by].reverts is some(target)
    and fits(target, changes[at])
}

// How much of the promotion's changes a revert covers, whether it's a candidate's or pending.
// Unlike reverts.Effect, it doesn't count the candidates as shipped. So it has to tell a whole
// entry from one part of a joined one, and leave out what the revert can't reach.
data Coverage {
  whole: List<Size> = [],     // the changes that it names whole
  is_by_words: Bool = false,  // It names them by its quotation.
  names_part: Bool = false,   // It names just one part of a candidate's joined entry.
  rollback: Bump? = none,     // how serious it is, if it names something older, or nothing
  unmatched: List<Text> = [],
}

fn before_candidates(positions: [Size], history: History) -> List<Size> {
  positions.filter(at => history.shipped.entries[at].candidate is none)
}

fn coverage_of_tickets(
  cited: [Ticket],
  listed: Catalog,
  history: History,
  is_in_reach: fn(Size) -> Bool,
) -> Coverage {
  claim every at in result.whole {
    at < listed.entries.size
      and is_in_reach(at)
      and any ticket in cited { is_all_about(listed.entries[at], ticket) }
  }

  claim if result.rollback is none {
    (cited.is_empty() or result.names_part or not result.whole.is_empty())
      and every ticket in cited { not history.has_older(ticket) }
  }

  var coverage = Coverage {}
  for ticket in cited {
    positions = listed.about(ticket).filter(at => is_in_reach(at))
    for at in positions {
      if listed.has_other_parts(at, cited) {
        coverage.names_part = true
      } else {
        coverage.whole.push(at)
      }
    }

    is_older = history.has_older(ticket)
    if not is_older and not positions.is_empty() { continue }
    if not is_older { coverage.unmatched.push(ticket) }
    bump = history.bump_to_undo_all(before_candidates(history.shipped.about(ticket), history))
    coverage.rollback = bump.max(coverage.rollback else :patch)
  }

  coverage
}

// `listed` has the promotion's changes. Like a pending revert, it goes by its quotation if that
// fits any entry, and otherwise by its tickets.
fn coverage_of_target(
  target: Target,
  listed: Catalog,
  history: History,
  is_in_reach: fn(Size) -> Bool,
) -> Coverage {
  claim every at in result.whole {
    at < listed.entries.size and is_in_reach(at) and fits(target, listed.entries[at])
  }

  claim if result.rollback is none { result.names_part or not result.whole.is_empty() }
  claim if result.rollback is none and target.wording is none {
    every ticket in target.tickets { not history.has_older(ticket) }
  }

  quoted =
    target.wording else return coverage_of_tickets(target.tickets, listed, history, is_in_reach)
  var coverage = Coverage { is_by_words: true }
  for at in listed.quoted(quoted) {
    each = listed.entries[at]
    if not is_in_reach(at) or quotation.only_repeats_target(each) { continue }
    if quotation.is_whole_quotation(quoted, each) {
      coverage.whole.push(at)
    } else if each.candidate is not none {
      coverage.names_part = true
    }
  }

  in_older = before_candidates(history.shipped.quoted(quoted), history)
  if not in_older.is_empty() {
    Coverage { ..coverage, rollback: history.bump_to_undo_all(in_older) }
  } else if coverage.names_part or not coverage.whole.is_empty() {
    coverage
  } else if not target.tickets.is_empty() {
    coverage_of_tickets(target.tickets, listed, history, is_in_reach)
  } else {
    Coverage { rollback: unknown_bump, unmatched: ["\"{quoted}\""] }
  }
}

// Whether the change cites no ticket that's older than the candidates, unless it goes by its words.
spec fn spares_older(each: Change, history: History) -> Bool {
  opaque
  if each.reverts is some(target) and target.wording is none {
    every ticket in target.tickets { not history.has_older(ticket) }
  }
}

spec fn Coverage.is_of(self, by: Size, changes: [Change], history: History) -> Bool {
  (every at in @whole { covers(changes, by, at) })
    and if changes[by].reverts is not none and @rollback is none {
      (@names_part or not @whole.is_empty()) and spares_older(changes[by], history)
    }
}

fn coverage_of(by: Size, listed: Catalog, history: History) -> Coverage {
  claim result.is_of(by, listed.entries, history)

  target = listed.entries[by].reverts else return Coverage {}
  coverage_of_target(target, listed, history, at => can_reach(listed.entries, by, at))
}

// Whether the entry may or may not be a revert, and as one would match any other.
fn is_unclear_match(at: Size, listed: Catalog, history: History) -> Bool {
  target = listed.entries[at].unclear_revert else return false
  coverage = coverage_of_target(target, listed, history, other => other != at)
  coverage.is_by_words
    or coverage.names_part
    or not coverage.whole.is_empty()
    or target.tickets.any(ticket => history.has_older(ticket))
}

// The refusal of a quotation that fits more than it may have been meant to.
fn misquotation(
  revert: Change,
  coverage: Coverage,
  changes: [Change],
  history: History,
) -> Mistake? {
  if not coverage.is_by_words or revert.is_partial { return none }
  if reverts.are_about_several(coverage.whole, changes) { return reverts.ambiguity_mistake(revert) }

  // A candidate's revert mentions its own tickets, so those alone don't show that they've shipped.
  shipped = Set.of((revert.reverts?.tickets else []).filter(ticket => if revert.candidate is none {
    history.mentioned.has(ticket)
  } else {
    history.has_older(ticket)
  }))

  at = try coverage.whole.first_where(
    at => revert_checks.is_bystander(changes[at], revert, shipped)
  )
  revert_checks.bystander_mistake(changes[at], revert)
}

// A pending revert can be reworded, so it's refused as in any other release.
fn check_quotations(pending: Outcome, coverages: [Coverage], changes: [Change], history: History) {
  for at, each in pending.changes {
    if pending.plan.fates[at] is not :reverted(_)
        and misquotation(each, coverages[at], changes, history) is some(mistake) {
      fail mistake
    }
  }
}

// Whether the revert would be left out with what it names, though it may be about something older.
fn may_hide_older(revert: Change, coverage: Coverage, changes: [Change], history: History) -> Bool {
  coverage.rollback is none
    and not coverage.names_part
    and may_cancel(revert, is_verbatim: false)
    and revert_checks.loose_ticket(revert, coverage.whole, changes, each => history.has_older(each))
      is not none
}

// The candidates' entries that are carried as they stand, since they'd be refused if they were
// pending, whatever is reverted.
fn find_verbatim(
  count: Size,
  coverages: [Coverage],
  listed: Catalog,
  history: History,
) -> Set<Size> {
  claim every at in result { at < count }

  var verbatim = Set<Size>()
  for at, each in listed.entries[..count] {
    if revert_checks.has_refused_wording(each)
        or is_unclear_match(at, listed, history)
        or may_hide_older(each, coverages[at], listed.entries, history)
        or misquotation(each, coverages[at], listed.entries, history) is not none {
      verbatim.add(at)
    }
  }

  verbatim
}

// Whether the change may leave a candidate's entry out.
fn may_cancel(each: Change, is_verbatim: Bool) -> Bool {
  each.reverts is not none
    and each.unclear_revert is none
    and not each.is_partial
    and not is_verbatim
}

// For each of the first `count` changes, the reverts that would leave it out.
fn reverts_of(count: Size, coverages: [Coverage], cancels: [Bool]) -> List<List<Size>> {
  claim result.size == count
  claim every at, named_by in result {
    every by in named_by {
      at < by and by < coverages.size and cancels[by] and coverages[by].whole.has(at)
    }
  }

  var reverted_by = List.filled(count, List<Size>())
  for by, coverage in coverages {
    if not cancels[by] { continue }
    for at in coverage.whole {
      if at < count and at < by { reverted_by[at].push(by) }
    }
  }

  reverted_by
}

// A revert is later than what it reaches, so going back from the newest entry settles every fate.
// Returns the entries that have to stay because a nested item would have another fate.
fn settle(
  changes: [Change],
  reverted_by: [List<Size>],
  cancels: [Bool],
  edit fates: List<Fate>,
) -> List<Size> {
  proved require reverted_by.size <= fates.size
  proved require every at, named_by in reverted_by {
    every by in named_by { at < by and by < fates.size }
  }

  claim every at in result { at < reverted_by.size }
  claim fates.size == old fates.size
  claim every at in reverted_by.size..fates.size { fates[at] == (old fates)[at] }
  claim every at, named_by in reverted_by {
    fates[at] is not :spent
      and if fates[at] is :reverted(by) { named_by.has(by) and fates[by] is not :reverted(_) }
  }

  var split = List<Size>(), reverted = Set<Ticket>(), section_end = changes.size
  for at, named_by in reverse reverted_by {
    each = changes[at]
    if changes.get(at + 1)?.candidate != each.candidate {
      for by in at + 1..section_end {
        if cancels[by] and fates[by] is not :reverted(_) {
          reverted.extend(changes[by].reverts?.tickets else [])
        }
      }

      section_end = at + 1
    }

    standing = named_by.first_where(by => fates[by] is not :reverted(_))
    fate: Fate = if standing is some(by) { :reverted(by) } else { :included }
    if each.reverts is none and revert_checks.has_split_fate(each, fate, reverted) {
      split.push(at)
      fates[at] = :included
    } else {
      fates[at] = fate
    }
  }

  split
}

// Whether a candidate's revert has left out all that it names, so that users needn't hear of it.
fn is_spent(coverage: Coverage, fates: [Fate]) -> Bool {
  coverage.rollback is none
    and not coverage.names_part
    and coverage.whole.all(at => fates[at] is :reverted(_))
}

// `coverages` are those of the candidates' entries.
fn with_spent(fates: [Fate], coverages: [Coverage], cancels: [Bool]) -> List<Fate> {
  claim result.size == fates.size
  claim every at, fate in fates {
    result[at] == fate
      or (result[at] is :spent
        and fate is :included
        and at < coverages.size
        and cancels[at]
        and is_spent(coverages[at], fates))
  }

  List.filled_by(fates.size, at => {
    is_done = fates[at] is :included
      and cancels[at]
      and coverages.get(at) is some(coverage)
      and is_spent(coverage, fates)
    if is_done { Fate.spent } else { fates[at] }
  })
}

// A verbatim entry stays as it stands, so it isn't joined, or taken for a revert that it may not
// be.
fn weigh(each: Change, coverage: Coverage, is_verbatim: Bool) -> Pending {
  if each.reverts is none or (is_verbatim and each.unclear_revert is not none) {
    ticket = if is_verbatim { none } else { each.tickets.first() }
    return Pending { role: :ordinary(ticket), bump: each.bump }
  }

  bump = if coverage.rollback is some(bump) {
    each.bump.max(bump)
  } else {
    reverts.bump_to_pull(each)
  }

  Pending { role: :rollback, bump }
}

fn higher(first: Bump?, second: Bump?) -> Bump? {
  if first is some(bump) { bump.max(second else :patch) } else { second }
}

pub spec fn keeps_fates(fates: [Fate], pending: [Fate], count: Int) -> Bool {
  0 <= count and fates.size == count + pending.size and every at, fate in pending {
    if fate is :reverted(by) {
      fates[count + at] is :reverted(later) and later == count + by
    } else {
      fates[count + at] == fate
    }
  }
}

// A candidate's entry is left out only by a clear revert of all of it, which stands. Or else it's a
// revert, and something that it names is left out too.
pub spec fn has_fair_fate(at: Size, changes: [Change], fates: [Fate], history: History) -> Bool {
  opaque
  match fates[at] {
    :included => true
    :reverted(by) => at < by
      and covers(changes, by, at)
      and fates[by] is not :reverted(_)
      and changes[by].unclear_revert is none
      and not changes[by].is_partial
    :spent => spares_older(changes[at], history) and any other in 0..changes.size {
      covers(changes, at, other) and fates[other] is :reverted(_)
    }
  }
}

// Whether a carried entry calls for at least this step by itself, whatever it may revert.
pub spec fn calls_for(each: Change, step: Bump) -> Bool {
  step is :patch
    or (each.reverts is none and version.reaches(each.bump, step))
    or (each.is_marked and each.bump is :major)
}

// The step is that of the pending changes, unless a carried entry raises it.
pub spec fn adds_to_step(decided: Plan, pending: Bump?, changes: [Change], count: Int) -> Bool {
  every step: Bump {
    if version.reaches(decided.bump, step) {
      version.reaches(pending, step) or any at in 0..count {
        decided.fates[at] is :included
          and (calls_for(changes[at], step) or changes[at].reverts is not none)
      }
    } else {
      not version.reaches(pending, step) and every at in 0..count {
        not (decided.fates[at] is :included and calls_for(changes[at], step))
      }
    }
  }
}

// The pending changes keep the fates and the step that they'd have in any other release.
pub fn carry(
  carried: [Change],
  pending: Outcome,
  history: History,
  edit warnings: List<Text>,
) -> Outcome {
  proved require pending.plan.fates.size == pending.changes.size
  claim if succeeds { result.changes == carried + pending.changes }
  claim if succeeds {
    keeps_fates(result.plan.fates, pending.plan.fates, carried.size)
  }

  claim if succeeds {
    every at in 0..carried.size {
      has_fair_fate(at, result.changes, result.plan.fates, history)
    }
  }

  claim if succeeds {
    every at, fate in result.plan.fates {
      plan.times_listed(result.plan.entries, at) == if fate is :included { 1 } else { 0 }
    }
  }

  claim if succeeds {
    is_joined_by_ticket(result.plan.entries, result.changes, result.verbatim)
  }

  claim if succeeds {
    every at in result.verbatim { at < carried.size }
  }

  claim if succeeds {
    every at, each in result.changes {
      if each.reverts is not none and result.plan.fates[at] is :included {
        has_own_entry(result.plan, at)
      }
    }
  }

  claim if succeeds {
    adds_to_step(result.plan, pending.plan.bump, result.changes, carried.size)
  }

  count = carried.size
  changes = carried + pending.changes
  listed = Catalog(changes)
  coverages = List.filled_by(changes.size, by => coverage_of(by, listed, history))
  check_quotations(pending, coverages[count..], changes, history)
  var verbatim = find_verbatim(count, coverages, listed, history)
  cancels = List.filled_by(changes.size, by => may_cancel(changes[by], verbatim.has(by)))
  var fates =
    List.filled(count, Fate.included) + pending.plan.fates.map(fate => shifted(fate, count))
  verbatim.extend(settle(changes, reverts_of(count, coverages, cancels), cancels, edit fates))
  fates = with_spent(fates, coverages[..count], cancels)
  prove every at in 0..count { has_fair_fate(at, changes, fates, history) }
  for at, each in carried {
    if fates[at] is not :included { continue }
    if verbatim.has(at) {
      warnings.push("{each.origin}: this would be refused if pending, so it's carried as it stands")
    } else {
      warnings.extend(coverages[at].unmatched.map(name => reverts.warning_of(each, name)))
    }
  }

  weighed = List.filled_by(changes.size, at => weigh(changes[at], coverages[at], verbatim.has(at)))
  bump = higher(plan.most_serious(weighed[..count], fates[..count]), pending.plan.bump)
  Outcome { plan: Plan { entries: plan.join(weighed, fates), bump, fates }, changes, verbatim }
}
