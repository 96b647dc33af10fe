// Carries the open candidates' entries into a stable release. A change is known here by its
// position: those entries come first, from the oldest candidate, and then the pending changes.
import ./change { Change }
import ./plan { Fate, Pending, Plan, Role }
import ./version { Bump }

// What a release holds.
pub data Outcome { changes: List<Change>, plan: Plan }

// The fate of a pending change, once this many entries have been put before it.
pub fn shifted(fate: Fate, count: Size) -> Fate {
  if fate is :reverted(by) { :reverted(by + count) } else { fate }
}

fn role_of(each: Change) -> Role {
  if each.reverts is none { :ordinary(each.tickets.first()) } else { :rollback }
}

fn higher(first: Bump?, second: Bump?) -> Bump? {
  if first is some(bump) { bump.max(second else :patch) } else { second }
}

pub fn carry(carried: [Change], pending: Outcome) -> Outcome {
  count = carried.size
  changes = carried + pending.changes
  fates = List.filled(count, Fate.included) + pending.plan.fates.map(fate => shifted(fate, count))
  weighed = changes.map(each => Pending { role: role_of(each), bump: each.bump })
  bump = higher(plan.most_serious(weighed[..count], fates[..count]), pending.plan.bump)
  Outcome { plan: Plan { entries: plan.join(weighed, fates), bump, fates }, changes }
}
