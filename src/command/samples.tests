// The changelogs and notes that the command's tests share.
import server/scenarios { CommandResult }
import ../main { run_with }

pub const shipped_log =
  "## 1.4.0 - 2026-11-02\n\n### Added\n\n- Dark theme (#21)\n\n### Fixed\n\n- Retry uploads (#30)\n"

pub const retry_log = "## 1.4.0 - 2026-11-02\n\n### Fixed\n\n- Retry failed uploads (#30)\n"

pub const pending_sync = "## Unreleased\n\n### Added\n\n- Live sync (#5)\n\n"

pub const sync_log = "## Unreleased\n\n### Added\n\n- Live sync (#44)\n\n{shipped_log}"

pub const first_candidate =
  "## 1.5.0-rc.1 - 2026-12-01\n\n### Added\n\n- Live sync (#5)\n- Export to CSV (#41)\n\n"

pub const candidates_log = """
  ## 1.5.0-rc.2 - 2026-12-09

  ### Fixed

  - Stop a crash on start (#47)

  ## 1.5.0-rc.1 - 2026-12-02

  ### Added

  - Export to CSV (#41)

  {retry_log}
  """

pub const title_note: (Str, Str) = ("title.md", "fixed: Trim long titles (#52)\n")

pub const libfoo_note: (Str, Str) =
  ("libfoo.md", "fixed: Upgrade libfoo without breaking changes (#52)\n")

// Runs a command on these notes, and a changelog that has `top` above `shipped_log`.
pub fn run_on(top: Str, options: Str, named_notes: [(Str, Str)] = []) -> CommandResult {
  run_with(top + shipped_log, options, named_notes)
}

// A dry run on these notes, and a changelog that has `top` above `shipped_log`.
pub fn dry_run(top: Str, named_notes: [(Str, Str)] = []) -> CommandResult {
  run_on(top, "--dry-run", named_notes)
}
