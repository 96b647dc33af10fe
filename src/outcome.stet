// What a release holds, and the terms that the claims about its bullets use.
import ./change { Change }
import ./plan { Plan }

pub data Outcome {
  changes: List<Change>,
  plan: Plan,
  verbatim: Set<Size> = Set(),  // the candidates' entries that are carried as they stand
}

// A change that isn't a revert is filed under the first of its tickets.
spec fn are_filed_together(first: Change, second: Change) -> Bool {
  first.reverts is none
    and second.reverts is none
    and not first.tickets.is_empty()
    and first.tickets.first() == second.tickets.first()
}

spec fn are_joined(first: Size, second: Size, changes: [Change], apart: Set<Size>) -> Bool {
  are_filed_together(changes[first], changes[second])
    and not apart.has(first)
    and not apart.has(second)
}

// The changes in a bullet are filed under one ticket, and no other bullet is about that one. Those
// that are kept apart have a bullet each.
pub spec fn is_joined_by_ticket(
  bullets: [List<Size>],
  changes: [Change],
  apart: Set<Size>,
) -> Bool {
  opaque
  (every bullet in bullets {
    bullet.size > 0 and every member in bullet {
      member < changes.size and (bullet.size == 1 or are_joined(bullet[0], member, changes, apart))
    }
  })
    and every at, bullet in bullets {
      every later in at + 1..bullets.size {
        not are_joined(bullet[0], bullets[later][0], changes, apart)
      }
    }
}

pub spec fn has_own_entry(decided: Plan, at: Int) -> Bool {
  any entry in decided.entries { entry.size == 1 and entry[0] == at }
}
