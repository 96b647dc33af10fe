// Runs the real main on a simulated machine. The tests that do so are in command/, by subject.
import server/scenarios { CommandResult, read_file, run_command, write_file }

// The scene starts with these files on the disk.
pub fn with_files(files: [(Str, Str)], scene: fn()) {
  scenarios.run(main, autostart: false, files: files.map(file => (file.0, file.1.bytes)), scene)
}

// Runs a command on this changelog and these notes. A dry run or a refusal has to leave them as
// they were.
pub fn run_with(log: Str, options: Str, named_notes: [(Str, Str)] = []) -> CommandResult {
  var result = CommandResult {}
  with_files([("CHANGELOG.md", log)], () => {
    for (name, text) in named_notes { write_file("changelog.d/{name}", text) }
    result = run_command("--date 2027-01-07 {options}")
    if result.exit_code != 0 or options.contains("--dry-run") {
      expect read_file("CHANGELOG.md") == log
      for (name, text) in named_notes { expect read_file("changelog.d/{name}") == text }
    }
  })

  result
}

pub fn refusal(exit_code: Int, message: Str) -> CommandResult {
  CommandResult { exit_code, stderr: "cut-release: {message}\n" }
}

pub fn has_journal() -> Bool { read_file("changelog.d/.cut-release.json") is not none }
