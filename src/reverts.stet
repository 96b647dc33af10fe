// Matches each pending revert with the pending and the shipped changes that it names.
import ./change { Change }
import ./history { History, bump_to_undo, unknown_bump }
import ./lookup { Index, was_about }
import ./mistake { Mistake }
import ./plan { Pending, Role }
import ./quotation { quotes, quotes_part }
import ./targets { Target }
import ./tickets { Ticket }
import ./version { Bump, reaches }

// What a pending revert does. To it, the open candidates have shipped like any other release.
data Effect {
  pending: List<Size> = [],            // the pending changes that it names
  rollback: Bump? = none,              // how serious it is, if it goes beyond pending changes
  goes_past_candidates: Bool = false,  // It names something older than them, or unknown.
  unmatched: List<Text> = [],
}

spec fn was_shipped(quoted: Str, history: History) -> Bool {
  any entry in history.shipped.entries { quotes_part(quoted, entry) }
}

spec fn is_pending(quoted: Str, changes: [Change]) -> Bool {
  any each in changes { quotes(quoted, each) }
}

// Whether a revert of this target names the pending change. It goes by its quotation if that fits
// any entry, and otherwise by its tickets.
spec fn names(target: Target, each: Change, changes: [Change], history: History) -> Bool {
  opaque
  if target.wording is some(quoted)
      and (was_shipped(quoted, history) or is_pending(quoted, changes)) {
    quotes(quoted, each)
  } else {
    any ticket in target.tickets { each.tickets.has(ticket) }
  }
}

// Whether the ticket is known from the pending changes alone.
spec fn is_only_pending(ticket: Ticket, changes: [Change], history: History) -> Bool {
  not history.mentioned.has(ticket) and any each in changes { each.tickets.has(ticket) }
}

// Whether all that a revert of this target names is pending, and none of it was ever shipped.
spec fn names_only_pending(target: Target, changes: [Change], history: History) -> Bool {
  opaque
  if target.wording is some(quoted) {
    if was_shipped(quoted, history) { return false }
    if is_pending(quoted, changes) { return true }
  }

  not target.tickets.is_empty()
    and every ticket in target.tickets { is_only_pending(ticket, changes, history) }
}

// Whether taking back what was shipped about this ticket calls for at least this step.
spec fn ticket_calls_for(ticket: Ticket, step: Bump, history: History) -> Bool {
  opaque
  if history.only_in_candidates.has(ticket) {
    step is :patch
  } else if any entry in history.shipped.entries { was_about(entry, ticket) } {
    any entry in history.shipped.entries {
      was_about(entry, ticket) and reaches(bump_to_undo(entry), step)
    }
  } else {
    reaches(unknown_bump, step)
  }
}

// The same for all that a revert of this target names. What's only pending calls for nothing.
spec fn target_calls_for(target: Target, step: Bump, changes: [Change], history: History) -> Bool {
  opaque
  if target.wording is some(quoted) {
    if was_shipped(quoted, history) {
      return any entry in history.shipped.entries {
        quotes_part(quoted, entry) and reaches(bump_to_undo(entry), step)
      }
    }

    if is_pending(quoted, changes) { return false }
    if target.tickets.is_empty() { return reaches(unknown_bump, step) }
  }

  any ticket in target.tickets {
    not is_only_pending(ticket, changes, history) and ticket_calls_for(ticket, step, history)
  }
}

// Whether a revert of this target names something that's neither just pending nor just a
// candidate's.
spec fn goes_past_candidates(target: Target, changes: [Change], history: History) -> Bool {
  opaque
  if target.wording is some(quoted) {
    if was_shipped(quoted, history) {
      return any entry in history.shipped.entries {
        quotes_part(quoted, entry) and entry.candidate is none
      }
    }

    if is_pending(quoted, changes) { return false }
    if target.tickets.is_empty() { return true }
  }

  any ticket in target.tickets {
    not is_only_pending(ticket, changes, history) and not history.only_in_candidates.has(ticket)
  }
}

fn effect_of_tickets(named: [Ticket], changes: [Change], index: Index, history: History) -> Effect {
  proved require index.is_of(changes)
  claim every at in result.pending { at < changes.size }
  claim every at, each in changes {
    result.pending.has(at) == any ticket in named { each.tickets.has(ticket) }
  }

  claim (result.rollback is none)
    == every ticket in named { is_only_pending(ticket, changes, history) }

  claim every step: Bump {
    reaches(result.rollback, step) == any ticket in named {
      not is_only_pending(ticket, changes, history) and ticket_calls_for(ticket, step, history)
    }
  }

  claim result.goes_past_candidates == any ticket in named {
    not is_only_pending(ticket, changes, history) and not history.only_in_candidates.has(ticket)
  }

  var effect = Effect {}
  for next, ticket in named {
    invariant every at in effect.pending { at < changes.size }
    invariant every at, each in changes {
      effect.pending.has(at) == any done in named[..next] { each.tickets.has(done) }
    }

    invariant (effect.rollback is none)
      == every done in named[..next] { is_only_pending(done, changes, history) }

    invariant every step: Bump {
      reaches(effect.rollback, step) == any done in named[..next] {
        not is_only_pending(done, changes, history) and ticket_calls_for(done, step, history)
      }
    }

    invariant effect.goes_past_candidates == any done in named[..next] {
      not is_only_pending(done, changes, history) and not history.only_in_candidates.has(done)
    }

    positions = index.about(ticket, changes)
    effect.pending.extend(positions)
    is_shipped = history.mentioned.has(ticket)
    if not is_shipped and not positions.is_empty() { continue }

    // What can't be found may have shipped under other words, so that revert is kept too.
    if not is_shipped { effect.unmatched.push(ticket) }
    is_pulled = history.only_in_candidates.has(ticket)
    if not is_pulled { effect.goes_past_candidates = true }
    bump = if is_pulled {
      Bump.patch
    } else {
      history.bump_to_undo_all(history.shipped.about(ticket))
    }

    prove every step: Bump {
      reaches(bump, step) == ticket_calls_for(ticket, step, history)
    }

    effect.rollback = bump.max(effect.rollback else :patch)
  }

  effect
}

fn effect_of_target(target: Target, changes: [Change], index: Index, history: History) -> Effect {
  proved require index.is_of(changes)
  claim every at in result.pending { at < changes.size }
  claim every at, each in changes {
    result.pending.has(at) == names(target, each, changes, history)
  }

  claim (result.rollback is none) == names_only_pending(target, changes, history)
  claim result.goes_past_candidates == goes_past_candidates(target, changes, history)
  claim every step: Bump {
    reaches(result.rollback, step) == target_calls_for(target, step, changes, history)
  }

  quoted = target.wording else return effect_of_tickets(target.tickets, changes, index, history)
  (in_pending, in_history) = (index.quoted(quoted, changes), history.shipped.quoted(quoted))
  if not in_history.is_empty() {
    Effect {
      pending: in_pending,
      rollback: history.bump_to_undo_all(in_history),
      goes_past_candidates: in_history.any(at => history.shipped.entries[at].candidate is none),
    }
  } else if not in_pending.is_empty() {
    Effect { pending: in_pending }
  } else if not target.tickets.is_empty() {
    effect_of_tickets(target.tickets, changes, index, history)
  } else {
    Effect { rollback: unknown_bump, goes_past_candidates: true, unmatched: ["\"{quoted}\""] }
  }
}

// A quotation is of one change, so it mustn't cancel others that happen to be worded the same.
fn is_ambiguous(each: Change, changes: [Change], index: Index) -> Bool {
  proved require index.is_of(changes)

  quoted = each.reverts?.wording else return false
  are_about_several(index.quoted(quoted, changes), changes)
}

// Whether the changes at these positions are filed under different tickets.
pub fn are_about_several(positions: [Size], changes: [Change]) -> Bool {
  Set.of(positions.filter_map(at => changes[at].tickets.first())).size > 1
}

pub fn ambiguity_mistake(revert: Change) -> Mistake {
  Mistake {
    origin: revert.origin,
    message: "the revert's words fit entries about different tickets, so name the ticket",
  }
}

// Whether a revert of this target names a shipped entry, or a pending change other than this one.
spec fn names_another(target: Target, own: Size, changes: [Change], history: History) -> Bool {
  (any at, each in changes { at != own and names(target, each, changes, history) })
    or (target.wording is some(quoted) and was_shipped(quoted, history))
    or any ticket in target.tickets { history.mentioned.has(ticket) }
}

// Whether it makes no difference to any other entry how the unclear reverts are read.
pub spec fn has_no_unclear_match(changes: [Change], history: History) -> Bool {
  opaque
  every at, each in changes {
    if each.unclear_revert is some(target) { not names_another(target, at, changes, history) }
  }
}

// Whether a revert of this target would match anything but the change at this position.
fn matches_another(
  target: Target,
  own: Size,
  changes: [Change],
  index: Index,
  history: History,
) -> Bool {
  proved require index.is_of(changes)
  claim result == names_another(target, own, changes, history)

  named = effect_of_target(target, changes, index, history).pending
  if named.first_where(at => at != own) is some(other) {
    prove named.has(other) and names(target, changes[other], changes, history)
    return true
  }

  (target.wording is some(quoted) and not history.shipped.quoted(quoted).is_empty())
    or target.tickets.any(ticket => history.mentioned.has(ticket))
}

fn check_unclear(changes: [Change], index: Index, history: History) {
  proved require index.is_of(changes)
  claim succeeds == has_no_unclear_match(changes, history)

  for at, each in changes {
    if each.unclear_revert is some(target)
        and matches_another(target, at, changes, index, history) {
      fail Mistake {
        origin: each.origin,
        message: "it isn't clear whether this is a revert, so start it with \"revert:\" if it is, or else with another word",
      }
    }
  }
}

fn add_to_each(edit lists: List<List<Size>>, positions: [Size], added: Size) {
  claim lists.size == old lists.size
  claim every at, list in lists {
    every item: Size {
      list.has(item) == ((old lists)[at].has(item) or (item == added and positions.has(at)))
    }
  }

  for at in positions { lists[at].push(added) }
}

// For each change, the reverts that name it.
fn reverts_naming(effects: [Effect]) -> List<List<Size>> {
  claim result.size == effects.size
  claim every at, named_by in result {
    every by, effect in effects { named_by.has(by) == effect.pending.has(at) }
  }

  var reverted_by = List.filled(effects.size, List<Size>())
  for next, each in effects {
    invariant every at, named_by in reverted_by {
      every by, effect in effects { named_by.has(by) == (by < next and effect.pending.has(at)) }
    }

    add_to_each(edit reverted_by, each.pending, next)
  }

  reverted_by
}

pub data Matches {
  pending: List<Pending>,
  named: List<List<Size>>,  // for each change, the pending ones that it reverts
  warnings: List<Text>,
}

// Whether the change reverts a shipped entry by its words, or a ticket that a released section
// mentions. A quotation of a pending change is only about that one, whatever its ticket.
pub spec fn reverts_shipped(each: Change, changes: [Change], history: History) -> Bool {
  target = each.reverts else return false
  if target.wording is some(quoted) {
    if was_shipped(quoted, history) { return true }
    if is_pending(quoted, changes) { return false }
  }

  any ticket in target.tickets { history.mentioned.has(ticket) }
}

// Whether the first change is a revert that names the second.
pub spec fn undoes(revert: Change, each: Change, changes: [Change], history: History) -> Bool {
  revert.reverts is some(target) and names(target, each, changes, history)
}

// Whether the change is a revert of pending changes only, which users needn't hear of.
pub spec fn only_cancels(each: Change, changes: [Change], history: History) -> Bool {
  each.reverts is some(target) and names_only_pending(target, changes, history)
}

// Whether the change is a revert of something that only open candidates shipped.
pub spec fn pulls(each: Change, changes: [Change], history: History) -> Bool {
  each.reverts is some(target)
    and not names_only_pending(target, changes, history)
    and not goes_past_candidates(target, changes, history)
}

// Whether the change is breaking in itself. One that pulls another needs a mark of its own for
// that.
pub spec fn is_breaking(each: Change, changes: [Change], history: History) -> Bool {
  each.bump is :major and (each.is_marked or not pulls(each, changes, history))
}

// Whether the change calls for at least this step, by its own category or by what it takes back.
pub spec fn calls_for(each: Change, step: Bump, changes: [Change], history: History) -> Bool {
  opaque
  if pulls(each, changes, history) { return step is :patch or is_breaking(each, changes, history) }
  reaches(each.bump, step)
    or (each.reverts is some(target) and target_calls_for(target, step, changes, history))
}

// How serious it is to pull a change from an open candidate with this revert.
pub fn bump_to_pull(revert: Change) -> Bump {
  if revert.is_marked and revert.bump is :major { :major } else { :patch }
}

fn Effect.bump_for(self, each: Change) -> Bump {
  rollback = @rollback else return each.bump
  if @goes_past_candidates { each.bump.max(rollback) } else { bump_to_pull(each) }
}

fn effect_of(each: Change, changes: [Change], index: Index, history: History) -> Effect {
  proved require index.is_of(changes)
  claim every at in result.pending {
    at < changes.size and undoes(each, changes[at], changes, history)
  }

  claim every at, other in changes {
    result.pending.has(at) == undoes(each, other, changes, history)
  }

  claim (each.reverts is not none and result.rollback is none)
    == only_cancels(each, changes, history)
  claim if each.reverts is none { result.rollback is none }
  claim every step: Bump {
    reaches(result.bump_for(each), step) == calls_for(each, step, changes, history)
  }

  target = each.reverts else return Effect {}
  effect_of_target(target, changes, index, history)
}

fn pending_of(each: Change, effect: Effect, take reverted_by: List<Size>) -> Pending {
  role: Role = if each.reverts is none {
    :ordinary(each.tickets.first())
  } else if effect.rollback is none {
    :cancellation
  } else {
    :rollback
  }

  Pending { role, bump: effect.bump_for(each), reverted_by }
}

pub fn warning_of(revert: Change, unmatched: Str) -> Text {
  "{revert.origin}: nothing matches {unmatched}, so its revert gets its own entry"
}

fn warnings_of(changes: [Change], effects: [Effect]) -> List<Text> {
  var warnings = List<Text>()
  for by, effect in effects {
    for name in effect.unmatched { warnings.push(warning_of(changes[by], name)) }
  }

  warnings
}

pub fn match_up(changes: [Change], history: History) -> Matches {
  claim if succeeds { result.pending.size == changes.size }
  claim if succeeds { has_no_unclear_match(changes, history) }
  claim if succeeds {
    every at, each in changes {
      (result.pending[at].role is :ordinary(_)) == (each.reverts is none)
        and (each.reverts is not none or result.pending[at].role == :ordinary(each.tickets.first()))
        and (result.pending[at].role is :cancellation) == only_cancels(each, changes, history)
    }
  }

  claim if succeeds {
    every at, each in changes {
      every step: Bump {
        reaches(result.pending[at].bump, step) == calls_for(each, step, changes, history)
      }
    }
  }

  claim if succeeds {
    every at, each in changes {
      every by, revert in changes {
        result.pending[at].reverted_by.has(by) == undoes(revert, each, changes, history)
      }
    }
  }

  claim if succeeds { result.named.size == changes.size }
  claim if succeeds {
    every by, positions in result.named {
      every at in positions {
        at < changes.size and undoes(changes[by], changes[at], changes, history)
      }
    }
  }

  index = Index(lookup.words_of(changes), changes.map(each => each.tickets))
  check_unclear(changes, index, history)
  if changes.first_where(each => is_ambiguous(each, changes, index)) is some(revert) {
    fail ambiguity_mistake(revert)
  }

  effects = changes.map(each => effect_of(each, changes, index, history))
  reverted_by = reverts_naming(effects)
  Matches {
    pending: List.filled_by(
      changes.size,
      at => pending_of(changes[at], effects[at], reverted_by[at]),
    ),
    named: List.filled_by(changes.size, by => effects[by].pending),
    warnings: warnings_of(changes, effects),
  }
}
