// The command: it reads the options and the files, and prints what the release holds.
import cli
import io
import system
import time { Date }
import zone
import ./changelog
import ./folder
import ./mistake { Mistake }
import ./notes { Note }
import ./release { Cut }
import ./report

// Folds the pending notes and the unreleased entries into a new section of the changelog.
data Options {
  changelog: cli.File?,  // the changelog (default: CHANGELOG.md)
  notes: cli.File?,      // the folder of pending notes (default: changelog.d)
  date: Date?,           // the date of the release (default: today)
}

Options is cli.Cli {
  changelog as "--changelog FILE", notes as "--notes FOLDER", date as "--date YYYY-MM-DD"
}

const exit_mistake: u8 = 1
const exit_trouble: u8 = 2
const exit_nothing_to_release: u8 = 3

fn say(message: Str) {
  _ = io.report(0, "cut-release: {system.unquoted_line(message)}")
}

fn today() -> Date { zone.local(system.time_zone()).to_local(Clock.now()).date }

fn work_out(path: Path, contents: [u8], pending: [Note], date: Date) -> Cut {
  text = contents.utf8()
    else fail Mistake { origin: path.display(), message: "the changelog isn't UTF-8 text" }
  done = release.cut(changelog.read(path.display(), text), pending, date)
  for warning in done.warnings { say("warning: {warning}") }
  done
}

fn run(options: Options) -> u8 {
  path: Path = options.changelog?.path() else "CHANGELOG.md"
  notes_path: Path = options.notes?.path() else "changelog.d"
  date = options.date else today()

  // git keeps no empty folder, so the usual one may be missing. One that was named may not.
  has_notes = options.notes is not none or io.exists(notes_path)
  pending = if has_notes { folder.read_notes(notes_path) } else { [] }
  done = work_out(path, io.read(path), pending, date)
  io.write_stdout(report.text(done))
  made = done.release else {
    say("there's nothing to release")
    return exit_nothing_to_release
  }

  io.write_stdout("\n{made.section}")
  0
}

fn main() -> u8 {
  options = cli.read<Options>("cut-release") catch e { return cli.report(e) }
  run(options) catch failure {
    (code, message) = match failure {
      Mistake(found) => (exit_mistake, "{found.origin}: {found.message}")
      io.Error(e) => (exit_trouble, e.unquoted())
      zone.UnknownZone(e) => (exit_trouble, "{e}")
    }

    say(message)
    code
  }
}
