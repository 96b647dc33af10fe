// Works out a release from a changelog and the pending notes. It uses no ports.
import time { Date }
import ./change { Change }
import ./changelog { Changelog }
import ./decision
import ./entries
import ./history { History }
import ./layout { Release }
import ./lookalikes
import ./mistake { Mistake }
import ./notes { Note }
import ./numbering
import ./outcome { Outcome, has_own_entry, is_joined_by_ticket }
import ./outline { Block }
import ./plan { Plan }
import ./promotion
import ./reverts
import ./tickets { Ticket }
import ./version { Kind, Named }

pub data Cut {
  changes: List<Change>,        // any that are carried, then the typed entries, and then the notes
  pending: ProofOnly<Outcome>,  // the release that the last two would make by themselves
  verbatim: ProofOnly<Set<Size>>,
  history: ProofOnly<History>,
  plan: Plan,
  release: Release?,  // none if nothing survives
  is_named: Bool,     // The maintainer chose its three numbers.
  warnings: List<Text>,
}

spec fn Cut.carried_count(self) -> Int { @changes.size - @pending.changes.size }

// The typed entries, and then a change for each note.
fn gather(typed: [Change], pending_notes: [Note]) -> List<Change> {
  claim if succeeds {
    result.size == typed.size + pending_notes.size
      and (every at, entry in typed { result[at] == entry })
      and every at, note in pending_notes {
        (notes.read(note) == result[typed.size + at]) catch _ { false }
      }
  }

  var changes = copy typed
  for note in pending_notes { changes.push(notes.read(note)) }

  changes
}

// The open candidates' entries, from the oldest candidate.
fn read_candidates(log: Changelog, edit warnings: List<Text>) -> List<Change> {
  claim if succeeds { result == entries.read(log, log.candidates()).changes }

  blocks = log.candidates()
  if blocks.is_empty() {
    fail Mistake {
      origin: log.name,
      message: "there's no candidate to promote, since no pre-release is above every stable version",
    }
  }

  found = entries.read(log, blocks)
  warnings.extend(found.warnings)
  warnings.append(lookalikes.warnings_of(log, blocks, found.changes))
  for block in log.after_candidates() {
    warnings.push("{log.origin(block)}: this ends a candidate's section, so it isn't carried")
  }

  found.changes
}

// What a release holds, whatever its version is.
data Contents {
  whole: Outcome,
  pending: ProofOnly<Outcome>,
  history: ProofOnly<History>,
  kept: List<Block>,
  warnings: List<Text>,
}

fn contents_of(log: Changelog, pending_notes: [Note], kind: Kind) -> Contents {
  typed = entries.read(log, log.unreleased)
  lookalikes.check_unreleased(log, typed.changes)
  changes = gather(typed.changes, pending_notes)
  var warnings = copy typed.warnings
  if log.stray_bullet is some(block) {
    warnings.push(
      "{log.origin(block)}: this list isn't in an unreleased section, so it's left alone"
    )
  }

  shipped = entries.read(log, log.released).changes
  history = History(shipped, log.released_text(), log.candidates_tickets())
  decided = decision.decide(changes, history, edit warnings)
  pending = Outcome { changes, plan: decided }
  spec unpromoted = pending
  whole = if kind is :promotion {
    carried = read_candidates(log, edit warnings)
    promotion.carry(carried, pending, history, edit warnings)
  } else {
    pending
  }

  Contents {
    whole,
    pending: proof_only(unpromoted),
    history: proof_only(history),
    kept: typed.kept,
    warnings,
  }
}

// The claims are in the order of NOTES.md's rules, and each names those that it keeps. Rule 7 is
// claimed in main.stet, and rule 4's saving in saving.stet. Rules 9 and 15 are about reading, so
// they're only tested, in commented.tests and scopes.tests.
pub fn cut(
  log: Changelog,
  pending_notes: [Note],
  date: Date,
  kind: Kind = :stable,
  named: Named? = none,
) -> Cut {
  // What the rules are about: the pending changes are the typed entries and then the notes, each
  // once, and nothing else.
  claim if succeeds {
    entered = entries.read(log, log.unreleased).changes
    result.pending.changes.size == entered.size + pending_notes.size
      and (every at, entry in entered { result.pending.changes[at] == entry })
      and every at, note in pending_notes {
        (notes.read(note) == result.pending.changes[entered.size + at]) catch _ { false }
      }
  }

  // Reverts are judged by the released part's entries, and by every ticket that it mentions outside
  // a comment.
  claim if succeeds {
    result.history.shipped.entries == entries.read(log, log.released).changes
      and every ticket: Ticket {
        result.history.mentioned.has(ticket)
          == tickets.mentions(log.released_text()).any(mention => mention.ticket == ticket)
      }
  }

  // Rule 1: what was released stays as it is, byte for byte, and so does the top of the file.
  claim if succeeds and result.release is some(made) {
    made.parts.released.ends_with(log.parts.released) and made.parts.preamble == log.parts.preamble
  }

  // Rule 1: so does any other section above the releases, such as a roadmap.
  claim if succeeds and result.release is some(made) {
    made.parts.between.starts_with(log.parts.between)
  }

  // Rule 2: a surviving breaking change forces a major version that no stable release has had.
  claim if succeeds {
    every at, each in result.pending.changes {
      if result.pending.plan.fates[at] is :included
          and reverts.is_breaking(each, result.pending.changes, result.history) {
        result.release is some(made) and version.is_new_major(made.version, log.versions())
      }
    }
  }

  // Rule 2: so does one that's carried.
  claim if succeeds {
    every at in 0..result.carried_count() {
      if result.plan.fates[at] is :included and promotion.calls_for(result.changes[at], :major) {
        result.release is some(made) and version.is_new_major(made.version, log.versions())
      }
    }
  }

  // Rule 3: a revert of something shipped gets a bullet to itself, unless it's reverted in its
  // turn.
  claim if succeeds {
    every at, each in result.pending.changes {
      if reverts.reverts_shipped(each, result.pending.changes, result.history)
          and not decision.is_reverted(result.pending.plan, at) {
        result.release is not none and has_own_entry(result.plan, result.carried_count() + at)
      }
    }
  }

  // Rules 4 and 10: each change is listed once, or else canceled and not listed.
  claim if succeeds {
    result.plan.fates.size == result.changes.size and every at, fate in result.plan.fates {
      plan.times_listed(result.plan.entries, at) == if fate is :included { 1 } else { 0 }
    }
  }

  // Rule 5: a pending change is canceled just when it's reverted.
  claim if succeeds {
    every at in 0..result.pending.changes.size {
      decision.has_right_fate(result.pending.plan, at, result.pending.changes, result.history)
    }
  }

  // Rule 5: however reverts are matched, nothing vanishes unless one has its ticket or its words.
  claim if succeeds {
    decision.loses_nothing_unnamed(result.pending.plan, result.pending.changes)
  }

  // Rule 5: a revert that cites a shipped ticket never cancels a change that's about none of its
  // tickets.
  claim if succeeds {
    every at, each in result.pending.changes {
      if result.pending.plan.fates[at] is :reverted(by)
          and result.pending.changes[by].reverts is some(target)
          and target.tickets.any(ticket => result.history.mentioned.has(ticket)) {
        target.tickets.any(ticket => each.tickets.has(ticket))
      }
    }
  }

  // Rule 5: fixes alone never call for more than a patch, whatever was canceled beside them.
  claim if succeeds and version.reaches(result.pending.plan.bump, :minor) {
    any at, each in result.pending.changes {
      result.pending.plan.fates[at] is :included
        and (each.bump is not :patch or each.reverts is not none)
    }
  }

  // Rule 6: the new version is above every other.
  claim if succeeds and result.release is some(made) {
    every earlier in log.versions() { earlier.is_before(made.version) }
  }

  // Rule 8: an unclear revert would name nothing else if it were a revert.
  claim if succeeds {
    reverts.has_no_unclear_match(result.pending.changes, result.history)
  }

  // Rule 8: nothing is canceled on the word of one, or by a revert that says it's partial.
  claim if succeeds {
    every fate in result.pending.plan.fates {
      if fate is :reverted(by) {
        result.pending.changes[by].unclear_revert is none
          and not result.pending.changes[by].is_partial
      }
    }
  }

  // Rule 10: a promotion starts with the open candidates' entries, each once. Nothing else carries
  // any.
  claim if succeeds {
    if kind is :promotion {
      result.changes == entries.read(log, log.candidates()).changes + result.pending.changes
    } else {
      result.changes == result.pending.changes and result.plan == result.pending.plan
    }
  }

  // Rule 11: a named release has just those numbers, and a candidate's label follows as usual.
  claim if succeeds and result.release is some(made) and named is some(numbers) {
    numbers.is_of(made.version) and numbering.has_right_label(made.version, log.versions(), kind)
  }

  // Rule 12: the changes, their fates and their bullets are settled with no regard to a name.
  claim if succeeds {
    {
      unnamed = contents_of(log, pending_notes, kind).whole
      result.changes == unnamed.changes and result.plan == unnamed.plan
    } catch _ {
      false
    }
  }

  // Rule 13: no pending revert is dropped while it mentions a shipped ticket that may be its
  // target.
  claim if succeeds {
    decision.hides_nothing_shipped(result.pending.plan, result.pending.changes, result.history)
  }

  // Rules 5, 8, 10 and 14: a candidate's entry is left out only by a later, clear revert of all of
  // it that stands, or as a revert that has done its work.
  claim if succeeds {
    every at in 0..result.carried_count() {
      promotion.has_fair_fate(at, result.changes, result.plan.fates, result.history)
    }
  }

  // The rest keep what SPEC.md and README.md promise. Entries about one ticket share a bullet.
  claim if succeeds {
    is_joined_by_ticket(result.plan.entries, result.changes, result.verbatim)
  }

  // Only carried entries are ever kept from being joined, and they don't change what becomes of the
  // others.
  claim if succeeds {
    (every at in result.verbatim { at < result.carried_count() })
      and promotion.keeps_fates(
        result.plan.fates,
        result.pending.plan.fates,
        result.carried_count(),
      )
  }

  // The step is that of the most serious survivor.
  claim if succeeds {
    decision.has_right_bump(result.pending.plan, result.pending.changes, result.history)
      and promotion.adds_to_step(
        result.plan,
        result.pending.plan.bump,
        result.changes,
        result.carried_count(),
      )
  }

  // There's a release just when something survives. Unless it's named, it takes that one step.
  claim if succeeds {
    match result.plan.bump {
      some(step) => result.release is some(made)
        and (named is not none
          or numbering.is_right_version(made.version, log.versions(), step, kind))
      none => result.release is none
    }
  }

  contents = contents_of(log, pending_notes, kind)
  whole = contents.whole
  var made: Release? = none
  if whole.plan.bump is some(bump) {
    bullets = whole.plan.entries.map(members => members.map(at => whole.changes[at]))
    next = match named {
      some(numbers) => numbering.name_version(log, numbers, bump, kind)
      none => numbering.choose_version(log, bump, kind)
    }

    written = layout.write(log, contents.kept, next, date, bullets, kind)
    layout.check_reads_back(log, written)
    made = written
  }

  Cut {
    changes: whole.changes,
    pending: contents.pending,
    verbatim: proof_only(whole.verbatim),
    history: contents.history,
    plan: whole.plan,
    release: made,
    is_named: named is not none,
    warnings: contents.warnings,
  }
}
