// Works out a release from a changelog and the pending notes. It uses no ports.
import time { Date }
import ./change { Change }
import ./changelog { Changelog, Parts }
import ./revert_checks
import ./entries
import ./heading { Heading }
import ./history { History }
import ./links
import ./lookalikes
import ./mistake { Mistake }
import ./notes { Note }
import ./outcome { Outcome, has_own_entry, is_joined_by_ticket }
import ./outline { Block }
import ./plan { Plan }
import ./promotion
import ./quotation
import ./reverts
import ./new_section
import ./style { Style }
import ./tickets { Ticket }
import ./version { Bump, Named, Stage, Version }

pub type Kind = stable | candidate(Stage) | promotion

pub data Release {
  version: Version,
  section: Text,
  parts: Parts,  // the whole new changelog
}

pub data Cut {
  changes: List<Change>,        // any that are carried, then the typed entries, and then the notes
  pending: ProofOnly<Outcome>,  // the release that the last two would make by themselves
  verbatim: ProofOnly<Set<Size>>,
  history: ProofOnly<History>,
  plan: Plan,
  release: Release?,  // none if nothing survives
  is_named: Bool,     // The maintainer chose its three numbers.
  warnings: List<Text>,
}

spec fn Cut.carried_count(self) -> Int { @changes.size - @pending.changes.size }

// Whether the change at this position was reverted, by a revert that took effect.
spec fn is_reverted(decided: Plan, at: Int) -> Bool { decided.fates[at] is :reverted(_) }

// A change is canceled just when a revert that stands names it, or when it's a revert of pending
// changes only. The revert that the report blames is such a one.
spec fn has_right_fate(decided: Plan, at: Size, changes: [Change], history: History) -> Bool {
  opaque
  fate = decided.fates[at]
  if fate is :reverted(by) {
    by < changes.size
      and reverts.undoes(changes[by], changes[at], changes, history)
      and not is_reverted(decided, by)
  } else {
    (fate is :spent) == reverts.only_cancels(changes[at], changes, history)
      and every by, revert in changes {
        if reverts.undoes(revert, changes[at], changes, history) { is_reverted(decided, by) }
      }
  }
}

// The bump is that of the most serious survivor, and there's none if nothing survives.
spec fn has_right_bump(decided: Plan, changes: [Change], history: History) -> Bool {
  opaque
  every step: Bump {
    version.reaches(decided.bump, step) == any at, each in changes {
      decided.fates[at] is :included and reverts.calls_for(each, step, changes, history)
    }
  }
}

// A fix or a feature never vanishes unless a revert has one of its tickets or quotes it.
spec fn loses_nothing_unnamed(decided: Plan, changes: [Change]) -> Bool {
  opaque
  every at, each in changes {
    if each.reverts is none and decided.fates[at] is not :included {
      any other in changes {
        other.reverts is some(target)
          and (target.tickets.any(ticket => each.tickets.has(ticket))
            or (target.wording is some(quoted)
              and quotation.words_of(quoted).clauses == quotation.words_of(each.text).clauses))
      }
    }
  }
}

// Whatever a revert was taken to name, it isn't dropped while its first line has a shipped ticket
// that nothing it cancels has.
spec fn hides_nothing_shipped(decided: Plan, changes: [Change], history: History) -> Bool {
  opaque
  every at, revert in changes {
    every ticket in revert.opening_tickets() {
      if decided.fates[at] is :spent and history.mentioned.has(ticket) {
        any each in changes {
          reverts.undoes(revert, each, changes, history) and each.mentions(ticket)
        }
      }
    }
  }
}

fn decide(changes: [Change], history: History, edit warnings: List<Text>) -> Plan {
  claim if succeeds { result.fates.size == changes.size }
  claim if succeeds {
    every at, fate in result.fates {
      plan.times_listed(result.entries, at) == if fate is :included { 1 } else { 0 }
    }
  }

  claim if succeeds {
    every at in 0..changes.size { has_right_fate(result, at, changes, history) }
  }

  claim if succeeds { is_joined_by_ticket(result.entries, changes, Set()) }
  claim if succeeds { has_right_bump(result, changes, history) }
  claim if succeeds {
    every at, each in changes {
      if result.fates[at] is :included and reverts.is_breaking(each, changes, history) {
        result.bump is some(:major)
      }
    }
  }

  claim if succeeds {
    every at, each in changes {
      if reverts.reverts_shipped(each, changes, history) and not is_reverted(result, at) {
        result.fates[at] is :included and has_own_entry(result, at)
      }
    }
  }

  claim if succeeds { reverts.has_no_unclear_match(changes, history) }
  claim if succeeds {
    every fate in result.fates {
      if fate is :reverted(by) {
        changes[by].unclear_revert is none and not changes[by].is_partial
      }
    }
  }

  claim if succeeds { loses_nothing_unnamed(result, changes) }
  claim if succeeds { hides_nothing_shipped(result, changes, history) }
  claim if succeeds {
    every at, each in changes {
      if result.fates[at] is :reverted(by) {
        not revert_checks.is_bystander(each, changes[by], history.mentioned)
      }
    }
  }

  matches = reverts.match_up(changes, history)
  warnings.extend(matches.warnings)
  decided = plan.make(matches.pending) catch plan.Circular(circle) {
    fail Mistake {
      origin: changes[circle.at].origin,
      message: "the reverts of this change undo each other in a circle",
    }
  }

  revert_checks.check_partial(changes, matches.pending, decided.fates)
  revert_checks.check_wording(changes, decided.fates)
  revert_checks.check_bystanders(changes, decided.fates, history.mentioned)
  revert_checks.check_dropped(changes, matches.named, decided.fates, history.mentioned)
  decided
}

fn text_of(lines: [Text], newline: Str) -> Text { lines.map(line => "{line}{newline}").join("") }

// What's left of the unreleased section: its heading, and whatever wasn't an entry.
fn emptied(log: Changelog, kept: [Block]) -> Text {
  var lines = List<Text>()
  if log.unreleased.first() is some(block)
      and block.kind is :heading(found)
      and found.meaning() is :unreleased {
    // A version that was penciled in, as in "1.3.0 (Unreleased)", is out of date now.
    lines = if found.number is none {
      log.lines[block.start..block.end]
    } else {
      style.underlined("{found.marks().0}Unreleased{found.marks().1}", found.underline)
    }

    lines.push("")
  }

  for at, block in kept {
    lines.extend(log.lines[block.start..block.end])
    if kept.get(at + 1)?.start != block.end { lines.push("") }
  }

  text_of(lines, log.newline)
}

// What has to follow this text for a heading to start after a blank line.
fn padding_after(text: Str, newline: Str) -> Text {
  if text.trim_prefix("\u{feff}").is_empty() { return "" }
  newline.repeat(max(2 - text[text.trim_end().size..].count("\n"), 0))
}

// The lines between the new section and what follows it.
fn divider(parts: Parts, look: Style) -> List<Text> {
  if parts.released.is_empty() {
    return List.filled(if parts.links.is_empty() { 0 } else { 1 }, "")
  }

  if look.rule is some(rule) { ["", rule, ""] } else { List.filled(look.spacing.above_release, "") }
}

// A promotion lists all that came after the highest stable release, so its link starts there.
fn base_for(kind: Kind, log: Changelog) -> links.Base? {
  if kind is not :promotion { return none }
  links.base_of(try log.highest_stable(), log.parts.links)
}

fn write(
  log: Changelog,
  kept: [Block],
  next: Version,
  date: Date,
  bullets: [List<Change>],
  kind: Kind,
) -> Release {
  claim result.version == next
  claim result.parts.preamble == log.parts.preamble
  claim result.parts.between.starts_with(log.parts.between)
  claim result.parts.released.starts_with(result.section)
  claim result.parts.released.ends_with(log.parts.released)

  look = style.of(log)
  base = base_for(kind, log)
  lines = new_section.lines(next, date, bullets, look, base)
  written = text_of(lines, log.newline)
  unreleased = emptied(log, kept)
  above = log.parts.preamble + unreleased + log.parts.between
  linked = links.Release { heading: lines[0], version: next, last: log.releases().first(), base }
  parts = Parts {
    preamble: log.parts.preamble,
    unreleased,
    between: log.parts.between + padding_after(above, log.newline),
    released: written + text_of(divider(log.parts, look), log.newline) + log.parts.released,
    links: links.updated(log.parts.links, linked, log.newline),
  }

  Release { version: next, section: written, parts }
}

// A note is free text, and could pass for a release's heading or hide one. The next run has to find
// just one more release, and nothing pending.
fn reads_back(log: Changelog, release: Release) -> Bool {
  // This mistake would name a line of a file that the maintainer never sees.
  again = changelog.read(log.name, release.parts.joined()) catch Mistake(_) { return false }
  again.versions() == [release.version] + log.versions()
    and entries.read(again, again.unreleased).changes.is_empty()
}

fn check_reads_back(log: Changelog, release: Release) {
  if not reads_back(log, release) {
    fail Mistake {
      origin: log.name,
      message: "the new section wouldn't read back as one release, so look for a heading or an open comment in the entries",
    }
  }
}

// The typed entries, and then a change for each note.
fn gather(typed: [Change], pending_notes: [Note]) -> List<Change> {
  claim if succeeds {
    result.size == typed.size + pending_notes.size
      and (every at, entry in typed { result[at] == entry })
      and every at, note in pending_notes {
        (notes.read(note) == result[typed.size + at]) catch _ { false }
      }
  }

  var changes = copy typed
  for note in pending_notes { changes.push(notes.read(note)) }

  changes
}

spec fn has_right_label(chosen: Version, released: [Version], kind: Kind) -> Bool {
  match kind {
    :candidate(stage) => version.is_next_candidate(chosen, released, stage)
    else => chosen.label is none
  }
}

// Whether the version is the next of this step, or for a candidate, the next that leads up to that.
spec fn is_right_version(chosen: Version, released: [Version], step: Bump, kind: Kind) -> Bool {
  version.is_next(Version { ..chosen, label: none }, released, step)
    and has_right_label(chosen, released, kind)
}

fn in_the_way_of(chosen: Version, log: Changelog) -> List<Heading> {
  log.releases()
    .filter(found => found.number is some(number) and not number.version.is_before(chosen))
}

fn refusal_of(candidate: Version, log: Changelog) -> Mistake {
  in_the_way =
    in_the_way_of(candidate, log).filter_map(found => found.version_text().map(text => copy text))
  Mistake {
    origin: log.name,
    message: "{candidate} wouldn't come after {in_the_way.join(" or ")}, so give a later label or cut the stable release",
  }
}

fn choose_version(log: Changelog, step: Bump, kind: Kind) -> Version {
  claim if succeeds { is_right_version(result, log.versions(), step, kind) }
  claim if succeeds and step is :major { version.is_new_major(result, log.versions()) }
  claim if succeeds {
    every earlier in log.versions() { earlier.is_before(result) }
  }

  released = log.versions()
  stable = version.next(released, step)
  :candidate(stage) = kind else return stable
  candidate = version.candidate_for(stable, released, stage)
  if not released.all(earlier => earlier.is_before(candidate)) { fail refusal_of(candidate, log) }
  candidate
}

fn refusal_below(chosen: Version, log: Changelog) -> Mistake {
  highest =
    changelog.highest_of(in_the_way_of(chosen, log))?.version_text() else panic("one is in the way")
  Mistake {
    origin: log.name,
    message: "{chosen} wouldn't come after {highest}, the highest version here, so name a higher one",
  }
}

// A name stands in for the step, except that users are still warned of a breaking change.
fn name_version(log: Changelog, named: Named, step: Bump, kind: Kind) -> Version {
  claim if succeeds {
    named.is_of(result) and has_right_label(result, log.versions(), kind)
  }

  claim if succeeds and step is :major { version.is_new_major(result, log.versions()) }
  claim if succeeds {
    every earlier in log.versions() { earlier.is_before(result) }
  }

  // Nothing else stands in a stable name's way.
  claim if fails Mistake { .. } and kind is not :candidate(_) {
    (any earlier in log.versions() { not earlier.is_before(named.version()) })
      or (step is :major and not version.is_new_major(named.version(), log.versions()))
  }

  released = log.versions()
  chosen = if kind is :candidate(stage) {
    version.candidate_for(named.version(), released, stage)
  } else {
    named.version()
  }

  if not released.all(earlier => earlier.is_before(chosen)) { fail refusal_below(chosen, log) }
  if step is :major and not chosen.opens_major(released) {
    fail Mistake {
      origin: log.name,
      message: "a breaking change survives, so name a new major version such as {version.next(released, step)}, and not {named}",
    }
  }

  chosen
}

// The open candidates' entries, from the oldest candidate.
fn read_candidates(log: Changelog, edit warnings: List<Text>) -> List<Change> {
  claim if succeeds { result == entries.read(log, log.candidates()).changes }

  blocks = log.candidates()
  if blocks.is_empty() {
    fail Mistake {
      origin: log.name,
      message: "there's no candidate to promote, since no pre-release is above every stable version",
    }
  }

  found = entries.read(log, blocks)
  warnings.extend(found.warnings)
  warnings.append(lookalikes.warnings_of(log, blocks, found.changes))
  for block in log.after_candidates() {
    warnings.push("{log.origin(block)}: this ends a candidate's section, so it isn't carried")
  }

  found.changes
}

// What a release holds, whatever its version is.
data Contents {
  whole: Outcome,
  pending: ProofOnly<Outcome>,
  history: ProofOnly<History>,
  kept: List<Block>,
  warnings: List<Text>,
}

fn contents_of(log: Changelog, pending_notes: [Note], kind: Kind) -> Contents {
  typed = entries.read(log, log.unreleased)
  lookalikes.check_unreleased(log, typed.changes)
  changes = gather(typed.changes, pending_notes)
  var warnings = copy typed.warnings
  if log.stray_bullet is some(block) {
    warnings.push(
      "{log.origin(block)}: this list isn't in an unreleased section, so it's left alone"
    )
  }

  shipped = entries.read(log, log.released).changes
  history = History(shipped, log.released_text(), log.candidates_tickets())
  decided = decide(changes, history, edit warnings)
  pending = Outcome { changes, plan: decided }
  spec unpromoted = pending
  whole = if kind is :promotion {
    carried = read_candidates(log, edit warnings)
    promotion.carry(carried, pending, history, edit warnings)
  } else {
    pending
  }

  Contents {
    whole,
    pending: proof_only(unpromoted),
    history: proof_only(history),
    kept: typed.kept,
    warnings,
  }
}

pub fn cut(
  log: Changelog,
  pending_notes: [Note],
  date: Date,
  kind: Kind = :stable,
  named: Named? = none,
) -> Cut {
  // What was released stays as it is, byte for byte, and so does the top of the file.
  claim if succeeds and result.release is some(made) {
    made.parts.released.ends_with(log.parts.released) and made.parts.preamble == log.parts.preamble
  }

  // So does any other section above the releases, such as a roadmap.
  claim if succeeds and result.release is some(made) {
    made.parts.between.starts_with(log.parts.between)
  }

  // The pending changes are the typed entries and then the notes, each once, and nothing else.
  claim if succeeds {
    entered = entries.read(log, log.unreleased).changes
    result.pending.changes.size == entered.size + pending_notes.size
      and (every at, entry in entered { result.pending.changes[at] == entry })
      and every at, note in pending_notes {
        (notes.read(note) == result.pending.changes[entered.size + at]) catch _ { false }
      }
  }

  // The changes, their fates and their bullets are settled with no regard to a name.
  claim if succeeds {
    {
      unnamed = contents_of(log, pending_notes, kind).whole
      result.changes == unnamed.changes and result.plan == unnamed.plan
    } catch _ {
      false
    }
  }

  // Each change is listed once, or else canceled and not listed.
  claim if succeeds {
    result.plan.fates.size == result.changes.size and every at, fate in result.plan.fates {
      plan.times_listed(result.plan.entries, at) == if fate is :included { 1 } else { 0 }
    }
  }

  claim if succeeds {
    is_joined_by_ticket(result.plan.entries, result.changes, result.verbatim)
  }

  // A promotion starts with the open candidates' entries, each once. Nothing else carries any.
  claim if succeeds {
    if kind is :promotion {
      result.changes == entries.read(log, log.candidates()).changes + result.pending.changes
    } else {
      result.changes == result.pending.changes and result.plan == result.pending.plan
    }
  }

  // Only those are ever kept from being joined, and they don't change what becomes of the rest.
  claim if succeeds {
    (every at in result.verbatim { at < result.carried_count() })
      and promotion.keeps_fates(
        result.plan.fates,
        result.pending.plan.fates,
        result.carried_count(),
      )
  }

  // One is left out only by a later revert of it that stands, or as a revert that has done its
  // work.
  claim if succeeds {
    every at in 0..result.carried_count() {
      promotion.has_fair_fate(at, result.changes, result.plan.fates, result.history)
    }
  }

  // Reverts are judged by the released part's entries, and by every ticket that it mentions
  // outside a comment.
  claim if succeeds {
    result.history.shipped.entries == entries.read(log, log.released).changes
      and every ticket: Ticket {
        result.history.mentioned.has(ticket)
          == tickets.mentions(log.released_text()).any(mention => mention.ticket == ticket)
      }
  }

  // A pending change is canceled just when it's reverted.
  claim if succeeds {
    every at in 0..result.pending.changes.size {
      has_right_fate(result.pending.plan, at, result.pending.changes, result.history)
    }
  }

  claim if succeeds {
    loses_nothing_unnamed(result.pending.plan, result.pending.changes)
  }

  // A revert that cites a shipped ticket never cancels a change that's about none of its tickets.
  claim if succeeds {
    every at, each in result.pending.changes {
      if result.pending.plan.fates[at] is :reverted(by)
          and result.pending.changes[by].reverts is some(target)
          and target.tickets.any(ticket => result.history.mentioned.has(ticket)) {
        target.tickets.any(ticket => each.tickets.has(ticket))
      }
    }
  }

  claim if succeeds {
    hides_nothing_shipped(result.pending.plan, result.pending.changes, result.history)
  }

  // An entry that may or may not be a revert would name nothing else if it were one.
  claim if succeeds {
    reverts.has_no_unclear_match(result.pending.changes, result.history)
  }

  // Nothing is canceled on the word of such an entry, or by a revert that says it's partial.
  claim if succeeds {
    every fate in result.pending.plan.fates {
      if fate is :reverted(by) {
        result.pending.changes[by].unclear_revert is none
          and not result.pending.changes[by].is_partial
      }
    }
  }

  // A revert of something shipped gets a bullet to itself, unless it's reverted in its turn.
  claim if succeeds {
    every at, each in result.pending.changes {
      if reverts.reverts_shipped(each, result.pending.changes, result.history)
          and not is_reverted(result.pending.plan, at) {
        result.release is not none and has_own_entry(result.plan, result.carried_count() + at)
      }
    }
  }

  // Unless it's named, the version takes one step, which is that of the most serious survivor.
  claim if succeeds {
    has_right_bump(result.pending.plan, result.pending.changes, result.history)
      and promotion.adds_to_step(
        result.plan,
        result.pending.plan.bump,
        result.changes,
        result.carried_count(),
      )
  }

  claim if succeeds {
    match result.plan.bump {
      some(step) => result.release is some(made)
        and (named is not none or is_right_version(made.version, log.versions(), step, kind))
      none => result.release is none
    }
  }

  // A named release has just those numbers, and a candidate's label follows as usual.
  claim if succeeds and result.release is some(made) and named is some(numbers) {
    numbers.is_of(made.version) and has_right_label(made.version, log.versions(), kind)
  }

  // Fixes alone never call for more than a patch, whatever was canceled beside them.
  claim if succeeds and version.reaches(result.pending.plan.bump, :minor) {
    any at, each in result.pending.changes {
      result.pending.plan.fates[at] is :included
        and (each.bump is not :patch or each.reverts is not none)
    }
  }

  // A surviving breaking change forces a major version that no stable release has had.
  claim if succeeds {
    every at, each in result.pending.changes {
      if result.pending.plan.fates[at] is :included
          and reverts.is_breaking(each, result.pending.changes, result.history) {
        result.release is some(made) and version.is_new_major(made.version, log.versions())
      }
    }
  }

  claim if succeeds {
    every at in 0..result.carried_count() {
      if result.plan.fates[at] is :included and promotion.calls_for(result.changes[at], :major) {
        result.release is some(made) and version.is_new_major(made.version, log.versions())
      }
    }
  }

  claim if succeeds and result.release is some(made) {
    every earlier in log.versions() { earlier.is_before(made.version) }
  }

  contents = contents_of(log, pending_notes, kind)
  whole = contents.whole
  var made: Release? = none
  if whole.plan.bump is some(bump) {
    bullets = whole.plan.entries.map(members => members.map(at => whole.changes[at]))
    next = match named {
      some(numbers) => name_version(log, numbers, bump, kind)
      none => choose_version(log, bump, kind)
    }

    written = write(log, contents.kept, next, date, bullets, kind)
    check_reads_back(log, written)
    made = written
  }

  Cut {
    changes: whole.changes,
    pending: contents.pending,
    verbatim: proof_only(whole.verbatim),
    history: contents.history,
    plan: whole.plan,
    release: made,
    is_named: named is not none,
    warnings: contents.warnings,
  }
}
