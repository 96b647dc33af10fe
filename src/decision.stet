// Decides the fates of the pending changes, and refuses those that can't be settled safely.
import ./change { Change }
import ./history { History }
import ./mistake { Mistake }
import ./outcome { has_own_entry, is_joined_by_ticket }
import ./plan { Plan }
import ./quotation
import ./revert_checks
import ./reverts
import ./version

// Whether the change at this position was reverted, by a revert that took effect.
pub spec fn is_reverted(decided: Plan, at: Int) -> Bool { decided.fates[at] is :reverted(_) }

// A change is canceled just when a revert that stands names it, or when it's a revert of pending
// changes only. The revert that the report blames is such a one.
pub spec fn has_right_fate(decided: Plan, at: Size, changes: [Change], history: History) -> Bool {
  opaque
  fate = decided.fates[at]
  if fate is :reverted(by) {
    by < changes.size
      and reverts.undoes(changes[by], changes[at], changes, history)
      and not is_reverted(decided, by)
  } else {
    (fate is :spent) == reverts.only_cancels(changes[at], changes, history)
      and every by, revert in changes {
        if reverts.undoes(revert, changes[at], changes, history) { is_reverted(decided, by) }
      }
  }
}

// The bump is that of the most serious survivor, and there's none if nothing survives.
pub spec fn has_right_bump(decided: Plan, changes: [Change], history: History) -> Bool {
  opaque
  every step: version.Bump {
    version.reaches(decided.bump, step) == any at, each in changes {
      decided.fates[at] is :included and reverts.calls_for(each, step, changes, history)
    }
  }
}

// A fix or a feature never vanishes unless a revert has one of its tickets or quotes it.
pub spec fn loses_nothing_unnamed(decided: Plan, changes: [Change]) -> Bool {
  opaque
  every at, each in changes {
    if each.reverts is none and decided.fates[at] is not :included {
      any other in changes {
        other.reverts is some(target)
          and (target.tickets.any(ticket => each.tickets.has(ticket))
            or (target.wording is some(quoted)
              and quotation.words_of(quoted).clauses == quotation.words_of(each.text).clauses))
      }
    }
  }
}

// Whatever a revert was taken to name, it isn't dropped while its first line has a shipped ticket
// that nothing it cancels has.
pub spec fn hides_nothing_shipped(decided: Plan, changes: [Change], history: History) -> Bool {
  opaque
  every at, revert in changes {
    every ticket in revert.opening_tickets() {
      if decided.fates[at] is :spent and history.mentioned.has(ticket) {
        any each in changes {
          reverts.undoes(revert, each, changes, history) and each.mentions(ticket)
        }
      }
    }
  }
}

pub fn decide(changes: [Change], history: History, edit warnings: List<Text>) -> Plan {
  claim if succeeds { result.fates.size == changes.size }
  claim if succeeds {
    every at, fate in result.fates {
      plan.times_listed(result.entries, at) == if fate is :included { 1 } else { 0 }
    }
  }

  claim if succeeds {
    every at in 0..changes.size { has_right_fate(result, at, changes, history) }
  }

  claim if succeeds { is_joined_by_ticket(result.entries, changes, Set()) }
  claim if succeeds { has_right_bump(result, changes, history) }
  claim if succeeds {
    every at, each in changes {
      if result.fates[at] is :included and reverts.is_breaking(each, changes, history) {
        result.bump is some(:major)
      }
    }
  }

  claim if succeeds {
    every at, each in changes {
      if reverts.reverts_shipped(each, changes, history) and not is_reverted(result, at) {
        result.fates[at] is :included and has_own_entry(result, at)
      }
    }
  }

  claim if succeeds { reverts.has_no_unclear_match(changes, history) }
  claim if succeeds {
    every fate in result.fates {
      if fate is :reverted(by) {
        changes[by].unclear_revert is none and not changes[by].is_partial
      }
    }
  }

  claim if succeeds { loses_nothing_unnamed(result, changes) }
  claim if succeeds { hides_nothing_shipped(result, changes, history) }
  claim if succeeds {
    every at, each in changes {
      if result.fates[at] is :reverted(by) {
        not revert_checks.is_bystander(each, changes[by], history.mentioned)
      }
    }
  }

  matches = reverts.match_up(changes, history)
  warnings.extend(matches.warnings)
  decided = plan.make(matches.pending) catch plan.Circular(circle) {
    fail Mistake {
      origin: changes[circle.at].origin,
      message: "the reverts of this change undo each other in a circle",
    }
  }

  revert_checks.check_partial(changes, matches.pending, decided.fates)
  revert_checks.check_wording(changes, decided.fates)
  revert_checks.check_bystanders(changes, decided.fates, history.mentioned)
  revert_checks.check_dropped(changes, matches.named, decided.fates, history.mentioned)
  decided
}
