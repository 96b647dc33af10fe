// What the released sections hold, the open candidates' too, and how serious it is to take it back.
import ./change { Change }
import ./lookup { Catalog }
import ./tickets { Ticket }
import ./version { Bump, reaches }

// With nothing to say how serious a revert is, it counts as a change in behavior.
pub const unknown_bump = Bump.minor

// A revert is as serious as what it undoes, except that taking a feature away is a removal, and
// pulling anything from an open candidate is a patch.
pub fn bump_to_undo(shipped: Change) -> Bump {
  claim (result is :major)
    == (shipped.candidate is none and (shipped.bump is :major or shipped.category is :added))
  claim (result is :patch)
    == (shipped.candidate is not none
      or (shipped.bump is :patch and shipped.category is not :added | :reverted))

  if shipped.candidate is not none { return :patch }
  match shipped.category {
    :added => :major
    :reverted => shipped.bump.max(unknown_bump)
    else => shipped.bump
  }
}

pub type History {
  pub readonly shipped: Catalog,
  pub readonly mentioned: Set<Ticket>,           // anywhere, even in passing or outside an entry
  pub readonly only_in_candidates: Set<Ticket>,  // those that only open candidates mention
}

pub fn History.new(
  take shipped: List<Change>,
  released_text: Str,
  take only_in_candidates: Set<Ticket> = Set(),
) -> History {
  claim result.shipped.entries == old shipped
    and result.only_in_candidates == old only_in_candidates
  claim every ticket: Ticket {
    result.mentioned.has(ticket) == tickets.mentions(released_text).any(m => m.ticket == ticket)
  }

  History {
    shipped: Catalog(shipped),
    mentioned: tickets.mentioned_in(released_text),
    only_in_candidates,
  }
}

// Whether a released section that isn't an open candidate's mentions the ticket.
pub fn History.has_older(self, ticket: Ticket) -> Bool {
  @mentioned.has(ticket) and not @only_in_candidates.has(ticket)
}

pub fn History.bump_to_undo_all(self, positions: [Size]) -> Bump {
  proved require every at in positions { at < @shipped.entries.size }
  claim if positions.is_empty() {
    result == unknown_bump
  } else {
    (any at in positions { result == bump_to_undo(@shipped.entries[at]) })
      and every at in positions { reaches(result, bump_to_undo(@shipped.entries[at])) }
  }

  positions.map(at => bump_to_undo(@shipped.entries[at])).max_by(bump => Int(bump))
    else unknown_bump
}
