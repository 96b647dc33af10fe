fn about(ticket: Text?, bump: Bump = :patch, reverted_by: List<Size> = []) -> Pending {
  Pending { role: :ordinary(ticket), bump, reverted_by }
}

fn revert(role: Role, reverted_by: List<Size> = []) -> Pending {
  Pending { role, bump: :patch, reverted_by }
}

test "changes about the same ticket share an entry" {
  plan = make([about("#1"), about(none), about("#2", :minor), about("#1"), about(none)])
  expect plan.entries == [[0, 3], [1], [2], [4]] and plan.bump == Bump.minor
}

test "a reverted change and its revert are canceled, and don't raise the version" {
  plan = make([revert(:cancellation), about("#1", :major, [0]), about("#2")])
  expect plan == Plan { fates: [:spent, :reverted(0), :included], entries: [[2]], bump: :patch }
}

test "a rollback stays, even if it cancels pending changes too" {
  expect make([about("#1", :major, [1]), revert(:rollback)]).entries == [[1]]
}

test "a chain of reverts alternates" (length: u8) {
  last = Int(length)
  var chain: List<Pending> = [about("#1", :major, if last > 0 { [1] } else { [] })]
  for at in 1..=last {
    chain.push(revert(:cancellation, if at < last { [at + 1] } else { [] }))
  }

  expect make(chain).bump == if last % 2 == 0 { Bump.major } else { none }
}

test "reverts that undo each other are refused" {
  expect make([
    about("#1"),
    revert(:cancellation, [2]),
    revert(:cancellation, [1]),
  ]) fails Circular { at: 1 }
}
