// Matches each revert with the pending and the shipped changes that it names.
import ./change { Change, Target }
import ./mistake { Mistake }
import ./plan { Pending, Role }
import ./quotation { Words }
import ./tickets { Ticket }
import ./version { Bump, reaches }

// With nothing to say how serious a revert is, it counts as a change in behavior.
pub const unknown_bump = Bump.minor

// A revert is as serious as what it undoes, except that taking a feature away is a removal, and
// pulling anything from an open candidate is a patch.
fn bump_to_undo(shipped: Change) -> Bump {
  claim (result is :major)
    == (shipped.candidate is none and (shipped.bump is :major or shipped.category is :added))
  claim (result is :patch)
    == (shipped.candidate is not none
      or (shipped.bump is :patch and shipped.category is not :added | :reverted))

  if shipped.candidate is not none { return :patch }
  match shipped.category {
    :added => :major
    :reverted => shipped.bump.max(unknown_bump)
    else => shipped.bump
  }
}

// Whether `positions` has, for each key, just the positions of the lists that have it.
spec fn indexes(positions: Map<Text, List<Size>>, lists: [List<Text>]) -> Bool {
  (every key, found in positions {
    every at in found { at < lists.size and lists[at].has(key) }
  })
    and every at, keys in lists {
      every key in keys { positions.get(key) is some(found) and found.has(at) }
    }
}

fn positions_by_key(lists: [List<Text>]) -> Map<Text, List<Size>> {
  claim indexes(result, lists)

  var positions = Map<Text, List<Size>>()
  for at, keys in lists {
    for key in keys { positions.get_or_insert(key, []).push(at) }
  }

  positions
}

// The positions of some changes, by what a revert could call them.
type Index {
  words: List<Words>,
  by_ticket: Map<Ticket, List<Size>>,
  by_clause: Map<Text, List<Size>>,
}

// `about` has each change's tickets.
fn Index.new(take words: List<Words>, about: [List<Ticket>]) -> Index {
  Index {
    by_ticket: positions_by_key(about),
    by_clause: positions_by_key(words.map(each => each.clauses)),
    words,
  }
}

fn words_of(changes: [Change]) -> List<Words> {
  List.filled_by(changes.size, at => quotation.words_of(changes[at].text))
}

spec fn Index.has_words_of(self, changes: [Change]) -> Bool {
  @words.size == changes.size
    and (every at, each in changes { @words[at] == quotation.words_of(each.text) })
    and indexes(@by_clause, @words.map(each => each.clauses))
}

spec fn Index.is_of(self, changes: [Change]) -> Bool {
  @has_words_of(changes) and indexes(@by_ticket, changes.map(each => each.tickets))
}

// The pending changes that are about a ticket.
fn Index.about(self, ticket: Ticket, changes: [Change]) -> List<Size> {
  proved require @is_of(changes)
  claim every at in result { at < changes.size }
  claim every at, each in changes { result.has(at) == each.tickets.has(ticket) }

  @by_ticket.get(ticket) else []
}

// Under a Reverted heading, "Add themes" is just the words of the entry that it undoes.
pub fn only_repeats_target(each: Change) -> Bool {
  each.reverts?.wording is some(quoted)
    and quotation.words_of(quoted).clauses == quotation.words_of(each.text).clauses
}

pub fn is_whole_quotation(quoted: Str, each: Change) -> Bool {
  quotation.words_of(quoted).is_of(quotation.words_of(each.text))
}

spec fn quotes(quoted: Str, each: Change) -> Bool {
  quotation.words_of(quoted).is_of(quotation.words_of(each.text)) and not only_repeats_target(each)
}

// The pending changes that a quotation is of.
fn Index.quoted(self, quoted: Str, changes: [Change]) -> List<Size> {
  proved require @is_of(changes)
  claim every at in result { at < changes.size }
  claim every at, each in changes { result.has(at) == quotes(quoted, each) }

  wanted = quotation.words_of(quoted)
  candidates = @by_clause.get(wanted.clauses[0]) else return []
  candidates.filter(at => wanted.is_of(@words[at]) and not only_repeats_target(changes[at]))
}

// A join or a note's name leaves tickets in earlier parentheses too. A revert's may be its targets.
pub spec fn was_about(entry: Change, ticket: Ticket) -> Bool {
  entry.tickets.has(ticket)
    or (entry.reverts is none and quotation.words_of(entry.text).tickets.has(ticket))
}

// What the released sections hold.
pub type History {
  pub readonly shipped: List<Change>,
  index: Index,
  pub readonly mentioned: Set<Ticket>,           // anywhere, even in passing or outside an entry
  pub readonly only_in_candidates: Set<Ticket>,  // those that only open candidates mention
}
  claim @index.has_words_of(@shipped)
  claim every ticket, found in @index.by_ticket {
    every at in found { at < @shipped.size and was_about(@shipped[at], ticket) }
  }
  claim every at, entry in @shipped {
    every ticket: Ticket {
      if was_about(entry, ticket) {
        @index.by_ticket.get(ticket) is some(found) and found.has(at)
      }
    }
  }

pub fn History.new(
  take shipped: List<Change>,
  released_text: Str,
  take only_in_candidates: Set<Ticket> = Set(),
) -> History {
  claim result.shipped == old shipped and result.only_in_candidates == old only_in_candidates
  claim every ticket: Ticket {
    result.mentioned.has(ticket) == tickets.mentions(released_text).any(m => m.ticket == ticket)
  }

  words = words_of(shipped)
  about = List.filled_by(shipped.size, at => if shipped[at].reverts is none {
    shipped[at].tickets + words[at].tickets
  } else {
    shipped[at].tickets
  })

  History {
    index: Index.new(words, about),
    shipped,
    mentioned: tickets.mentioned_in(released_text),
    only_in_candidates,
  }
}

spec fn quotes_shipped(quoted: Str, entry: Change) -> Bool {
  quotation.words_of(quoted).is_of_part(quotation.words_of(entry.text))
}

// The shipped entries that a quotation is of, in whole or in part.
pub fn History.quoted(self, quoted: Str) -> List<Size> {
  claim every at in result { at < @shipped.size }
  claim every at, entry in @shipped { result.has(at) == quotes_shipped(quoted, entry) }

  wanted = quotation.words_of(quoted)
  candidates = @index.by_clause.get(wanted.clauses[0]) else return []
  candidates.filter(at => wanted.is_of_part(@index.words[at]))
}

// The shipped entries that are about a ticket.
pub fn History.about(self, ticket: Ticket) -> List<Size> {
  claim every at in result { at < @shipped.size }
  claim every at, entry in @shipped { result.has(at) == was_about(entry, ticket) }

  @index.by_ticket.get(ticket) else []
}

// Whether this shipped entry has parts, and none of these tickets is the one that joined them.
pub fn History.has_other_parts(self, at: Size, cited: [Ticket]) -> Bool {
  entry = @shipped[at]
  entry.reverts is none
    and @index.words[at].may_be_joined()
    and not cited.any(ticket => entry.tickets.first() == ticket)
}

// Whether a released section that isn't an open candidate's mentions the ticket.
pub fn History.has_older(self, ticket: Ticket) -> Bool {
  @mentioned.has(ticket) and not @only_in_candidates.has(ticket)
}

pub fn History.bump_to_undo(self, positions: [Size]) -> Bump {
  proved require every at in positions { at < @shipped.size }
  claim if positions.is_empty() {
    result == unknown_bump
  } else {
    (any at in positions { result == bump_to_undo(@shipped[at]) })
      and every at in positions { reaches(result, bump_to_undo(@shipped[at])) }
  }

  positions.map(at => bump_to_undo(@shipped[at])).max_by(bump => Int(bump)) else unknown_bump
}

// What one revert turned out to name.
data Findings {
  pending: List<Size> = [],
  rollback: Bump? = none,              // how serious it is, if it goes beyond pending changes
  goes_past_candidates: Bool = false,  // It names something older than them, or unknown.
  unmatched: List<Text> = [],
}

spec fn was_shipped(quoted: Str, history: History) -> Bool {
  any entry in history.shipped { quotes_shipped(quoted, entry) }
}

spec fn is_pending(quoted: Str, changes: [Change]) -> Bool {
  any each in changes { quotes(quoted, each) }
}

// Whether a revert of this target names the pending change. It goes by its quotation if that fits
// any entry, and otherwise by its tickets.
spec fn names(target: Target, each: Change, changes: [Change], history: History) -> Bool {
  opaque
  if target.wording is some(quoted)
      and (was_shipped(quoted, history) or is_pending(quoted, changes)) {
    quotes(quoted, each)
  } else {
    any ticket in target.tickets { each.tickets.has(ticket) }
  }
}

// Whether the ticket is known from the pending changes alone.
spec fn is_only_pending(ticket: Ticket, changes: [Change], history: History) -> Bool {
  not history.mentioned.has(ticket) and any each in changes { each.tickets.has(ticket) }
}

// Whether all that a revert of this target names is pending, and none of it was ever shipped.
spec fn names_only_pending(target: Target, changes: [Change], history: History) -> Bool {
  opaque
  if target.wording is some(quoted) {
    if was_shipped(quoted, history) { return false }
    if is_pending(quoted, changes) { return true }
  }

  not target.tickets.is_empty()
    and every ticket in target.tickets { is_only_pending(ticket, changes, history) }
}

// Whether taking back what was shipped about this ticket calls for at least this step.
spec fn ticket_calls_for(ticket: Ticket, step: Bump, history: History) -> Bool {
  opaque
  if history.only_in_candidates.has(ticket) {
    step is :patch
  } else if any entry in history.shipped { was_about(entry, ticket) } {
    any entry in history.shipped {
      was_about(entry, ticket) and reaches(bump_to_undo(entry), step)
    }
  } else {
    reaches(unknown_bump, step)
  }
}

// The same for all that a revert of this target names. What's only pending calls for nothing.
spec fn target_calls_for(target: Target, step: Bump, changes: [Change], history: History) -> Bool {
  opaque
  if target.wording is some(quoted) {
    if was_shipped(quoted, history) {
      return any entry in history.shipped {
        quotes_shipped(quoted, entry) and reaches(bump_to_undo(entry), step)
      }
    }

    if is_pending(quoted, changes) { return false }
    if target.tickets.is_empty() { return reaches(unknown_bump, step) }
  }

  any ticket in target.tickets {
    not is_only_pending(ticket, changes, history) and ticket_calls_for(ticket, step, history)
  }
}

// Whether a revert of this target names something that's neither just pending nor just a
// candidate's.
spec fn goes_past_candidates(target: Target, changes: [Change], history: History) -> Bool {
  opaque
  if target.wording is some(quoted) {
    if was_shipped(quoted, history) {
      return any entry in history.shipped {
        quotes_shipped(quoted, entry) and entry.candidate is none
      }
    }

    if is_pending(quoted, changes) { return false }
    if target.tickets.is_empty() { return true }
  }

  any ticket in target.tickets {
    not is_only_pending(ticket, changes, history) and not history.only_in_candidates.has(ticket)
  }
}

fn find_tickets(named: [Ticket], changes: [Change], pending: Index, history: History) -> Findings {
  proved require pending.is_of(changes)
  claim every at in result.pending { at < changes.size }
  claim every at, each in changes {
    result.pending.has(at) == any ticket in named { each.tickets.has(ticket) }
  }

  claim (result.rollback is none)
    == every ticket in named { is_only_pending(ticket, changes, history) }

  claim every step: Bump {
    reaches(result.rollback, step) == any ticket in named {
      not is_only_pending(ticket, changes, history) and ticket_calls_for(ticket, step, history)
    }
  }

  claim result.goes_past_candidates == any ticket in named {
    not is_only_pending(ticket, changes, history) and not history.only_in_candidates.has(ticket)
  }

  var found = Findings {}
  for next, ticket in named {
    invariant every at in found.pending { at < changes.size }
    invariant every at, each in changes {
      found.pending.has(at) == any done in named[..next] { each.tickets.has(done) }
    }

    invariant (found.rollback is none)
      == every done in named[..next] { is_only_pending(done, changes, history) }

    invariant every step: Bump {
      reaches(found.rollback, step) == any done in named[..next] {
        not is_only_pending(done, changes, history) and ticket_calls_for(done, step, history)
      }
    }

    invariant found.goes_past_candidates == any done in named[..next] {
      not is_only_pending(done, changes, history) and not history.only_in_candidates.has(done)
    }

    positions = pending.about(ticket, changes)
    found.pending.extend(positions)
    is_shipped = history.mentioned.has(ticket)
    if not is_shipped and not positions.is_empty() { continue }

    // What can't be found may have shipped under other words, so that revert is kept too.
    if not is_shipped { found.unmatched.push(ticket) }
    is_pulled = history.only_in_candidates.has(ticket)
    if not is_pulled { found.goes_past_candidates = true }
    bump = if is_pulled { Bump.patch } else { history.bump_to_undo(history.about(ticket)) }
    prove every step: Bump {
      reaches(bump, step) == ticket_calls_for(ticket, step, history)
    }

    found.rollback = bump.max(found.rollback else :patch)
  }

  found
}

fn find(target: Target, changes: [Change], pending: Index, history: History) -> Findings {
  proved require pending.is_of(changes)
  claim every at in result.pending { at < changes.size }
  claim every at, each in changes {
    result.pending.has(at) == names(target, each, changes, history)
  }

  claim (result.rollback is none) == names_only_pending(target, changes, history)
  claim result.goes_past_candidates == goes_past_candidates(target, changes, history)
  claim every step: Bump {
    reaches(result.rollback, step) == target_calls_for(target, step, changes, history)
  }

  quoted = target.wording else return find_tickets(target.tickets, changes, pending, history)
  (in_pending, in_history) = (pending.quoted(quoted, changes), history.quoted(quoted))
  if not in_history.is_empty() {
    Findings {
      pending: in_pending,
      rollback: history.bump_to_undo(in_history),
      goes_past_candidates: in_history.any(at => history.shipped[at].candidate is none),
    }
  } else if not in_pending.is_empty() {
    Findings { pending: in_pending }
  } else if not target.tickets.is_empty() {
    find_tickets(target.tickets, changes, pending, history)
  } else {
    Findings { rollback: unknown_bump, goes_past_candidates: true, unmatched: ["\"{quoted}\""] }
  }
}

// A quotation is of one change, so it mustn't cancel others that happen to be worded the same.
fn is_ambiguous(each: Change, changes: [Change], index: Index) -> Bool {
  proved require index.is_of(changes)

  quoted = each.reverts?.wording else return false
  are_about_several(index.quoted(quoted, changes), changes)
}

// Whether the changes at these positions are filed under different tickets.
pub fn are_about_several(positions: [Size], changes: [Change]) -> Bool {
  Set.of(positions.filter_map(at => changes[at].tickets.first())).size > 1
}

pub fn ambiguity_mistake(revert: Change) -> Mistake {
  Mistake {
    origin: revert.origin,
    message: "the revert's words fit entries about different tickets, so name the ticket",
  }
}

// Whether a revert of this target names a shipped entry, or a pending change other than this one.
spec fn names_another(target: Target, own: Size, changes: [Change], history: History) -> Bool {
  (any at, each in changes { at != own and names(target, each, changes, history) })
    or (target.wording is some(quoted) and was_shipped(quoted, history))
    or any ticket in target.tickets { history.mentioned.has(ticket) }
}

// Whether it makes no difference to any other entry how the unclear reverts are read.
pub spec fn is_free_of_doubt(changes: [Change], history: History) -> Bool {
  opaque
  every at, each in changes {
    if each.may_revert is some(target) { not names_another(target, at, changes, history) }
  }
}

// Whether a revert of this target would match anything but the change at this position.
fn matches_another(
  target: Target,
  own: Size,
  changes: [Change],
  index: Index,
  history: History,
) -> Bool {
  proved require index.is_of(changes)
  claim result == names_another(target, own, changes, history)

  named = find(target, changes, index, history).pending
  if named.first_where(at => at != own) is some(other) {
    prove named.has(other) and names(target, changes[other], changes, history)
    return true
  }

  (target.wording is some(quoted) and not history.quoted(quoted).is_empty())
    or target.tickets.any(ticket => history.mentioned.has(ticket))
}

fn check_unclear(changes: [Change], index: Index, history: History) {
  proved require index.is_of(changes)
  claim succeeds == is_free_of_doubt(changes, history)

  for at, each in changes {
    if each.may_revert is some(target) and matches_another(target, at, changes, index, history) {
      fail Mistake {
        origin: each.origin,
        message: "it isn't clear whether this is a revert, so start it with \"revert:\" if it is, or else with another word",
      }
    }
  }
}

fn add_to_each(edit lists: List<List<Size>>, positions: [Size], added: Size) {
  claim lists.size == old lists.size
  claim every at, list in lists {
    every item: Size {
      list.has(item) == ((old lists)[at].has(item) or (item == added and positions.has(at)))
    }
  }

  for at in positions { lists[at].push(added) }
}

pub data Matches {
  pending: List<Pending>,
  named: List<List<Size>>,  // for each change, the pending ones that it reverts
  warnings: List<Text>,
}

// Whether the change reverts a shipped entry by its words, or a ticket that a released section
// mentions. A quotation of a pending change is only about that one, whatever its ticket.
pub spec fn reverts_shipped(each: Change, changes: [Change], history: History) -> Bool {
  target = each.reverts else return false
  if target.wording is some(quoted) {
    if was_shipped(quoted, history) { return true }
    if is_pending(quoted, changes) { return false }
  }

  any ticket in target.tickets { history.mentioned.has(ticket) }
}

// Whether the first change is a revert that names the second.
pub spec fn undoes(revert: Change, each: Change, changes: [Change], history: History) -> Bool {
  revert.reverts is some(target) and names(target, each, changes, history)
}

// Whether the change is a revert of pending changes only, which users needn't hear of.
pub spec fn only_cancels(each: Change, changes: [Change], history: History) -> Bool {
  each.reverts is some(target) and names_only_pending(target, changes, history)
}

// Whether the change is a revert of something that only open candidates shipped.
pub spec fn pulls(each: Change, changes: [Change], history: History) -> Bool {
  each.reverts is some(target)
    and not names_only_pending(target, changes, history)
    and not goes_past_candidates(target, changes, history)
}

// Whether the change is breaking in itself. One that pulls another needs a mark of its own for
// that.
pub spec fn is_breaking(each: Change, changes: [Change], history: History) -> Bool {
  each.bump is :major and (each.is_marked or not pulls(each, changes, history))
}

// Whether the change calls for at least this step, by its own category or by what it takes back.
pub spec fn calls_for(each: Change, step: Bump, changes: [Change], history: History) -> Bool {
  opaque
  if pulls(each, changes, history) { return step is :patch or is_breaking(each, changes, history) }
  reaches(each.bump, step)
    or (each.reverts is some(target) and target_calls_for(target, step, changes, history))
}

// How serious it is to pull a change from an open candidate with this revert.
pub fn bump_to_pull(revert: Change) -> Bump {
  if revert.is_marked and revert.bump is :major { :major } else { :patch }
}

fn Findings.bump_for(self, each: Change) -> Bump {
  rollback = @rollback else return each.bump
  if @goes_past_candidates { each.bump.max(rollback) } else { bump_to_pull(each) }
}

fn findings_of(each: Change, changes: [Change], index: Index, history: History) -> Findings {
  proved require index.is_of(changes)
  claim every at in result.pending {
    at < changes.size and undoes(each, changes[at], changes, history)
  }

  claim every at, other in changes {
    result.pending.has(at) == undoes(each, other, changes, history)
  }

  claim (each.reverts is not none and result.rollback is none)
    == only_cancels(each, changes, history)
  claim if each.reverts is none { result.rollback is none }
  claim every step: Bump {
    reaches(result.bump_for(each), step) == calls_for(each, step, changes, history)
  }

  target = each.reverts else return Findings {}
  find(target, changes, index, history)
}

fn pending_of(each: Change, found: Findings, take reverted_by: List<Size>) -> Pending {
  role: Role = if each.reverts is none {
    :ordinary(each.tickets.first())
  } else if found.rollback is none {
    :cancellation
  } else {
    :rollback
  }

  Pending { role, bump: found.bump_for(each), reverted_by }
}

pub fn warning_of(revert: Change, unmatched: Str) -> Text {
  "{revert.origin}: nothing matches {unmatched}, so its revert gets its own entry"
}

pub fn match_up(changes: [Change], history: History) -> Matches {
  claim if succeeds { result.pending.size == changes.size }
  claim if succeeds { is_free_of_doubt(changes, history) }
  claim if succeeds {
    every at, each in changes {
      (result.pending[at].role is :ordinary(_)) == (each.reverts is none)
        and (each.reverts is not none or result.pending[at].role == :ordinary(each.tickets.first()))
        and (result.pending[at].role is :cancellation) == only_cancels(each, changes, history)
    }
  }

  claim if succeeds {
    every at, each in changes {
      every step: Bump {
        reaches(result.pending[at].bump, step) == calls_for(each, step, changes, history)
      }
    }
  }

  claim if succeeds {
    every at, each in changes {
      every by, revert in changes {
        result.pending[at].reverted_by.has(by) == undoes(revert, each, changes, history)
      }
    }
  }

  claim if succeeds { result.named.size == changes.size }
  claim if succeeds {
    every by, positions in result.named {
      every at in positions {
        at < changes.size and undoes(changes[by], changes[at], changes, history)
      }
    }
  }

  index = Index.new(words_of(changes), changes.map(each => each.tickets))
  check_unclear(changes, index, history)
  if changes.first_where(each => is_ambiguous(each, changes, index)) is some(revert) {
    fail ambiguity_mistake(revert)
  }

  findings = changes.map(each => findings_of(each, changes, index, history))
  var reverted_by = List.filled(changes.size, List<Size>()), warnings = List<Text>()
  for next, found in findings {
    invariant every at, named in changes {
      every by, revert in changes {
        reverted_by[at].has(by) == (by < next and undoes(revert, named, changes, history))
      }
    }

    add_to_each(edit reverted_by, found.pending, next)
    for name in found.unmatched { warnings.push(warning_of(changes[next], name)) }
  }

  Matches {
    pending: List.filled_by(
      changes.size,
      at => pending_of(changes[at], findings[at], reverted_by[at]),
    ),
    named: findings.map(found => found.pending),
    warnings,
  }
}
