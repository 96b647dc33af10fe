// The command: it reads the options and the files, reports what the release holds, and saves it.
import cli
import file_changes
import io
import system
import time { Date }
import zone
import ./changelog
import ./folder
import ./mistake { Mistake }
import ./notes { Note }
import ./release { Cut }
import ./report
import ./saving { Places }
import ./version { Kind, Named, Stage }

// Only the saving module changes files.
claim never uses files except [
  files.read,
  io.lock,
  saving.save,
  saving.finish,
  saving.remove_journal,
]

// Folds the pending notes and the unreleased entries into a new section of the changelog.
data Options {
  changelog: cli.File?,  // the changelog (default: CHANGELOG.md)
  notes: cli.File?,      // the folder of pending notes (default: changelog.d)
  date: Date?,           // the date of the release (default: today)
  named: Named?,         // the version's three numbers (default: picked from the changes)
  pre: Stage?,           // cut a candidate, such as 2.0.0-rc.1
  promote: Bool,         // cut the stable release, with the open candidates' entries
  dry_run: Bool,         // show the new section, and change nothing
} where pre is none or not promote, "--pre and --promote can't be used together"

Options is cli.Cli {
  changelog as "--changelog FILE",
  notes as "--notes FOLDER",
  date as "--date YYYY-MM-DD",
  named as "--as VERSION",
  pre as "--pre LABEL",
  dry_run as "-n --dry-run"
}

fn Options.kind(self) -> Kind {
  if @pre is some(stage) { :candidate(stage) } else if @promote { :promotion } else { :stable }
}

const exit_mistake: u8 = 1
const exit_trouble: u8 = 2
const exit_nothing_to_release: u8 = 3

fn say(message: Str) {
  _ = io.report(0, "cut-release: {system.unquoted_line(message)}")
}

fn today() -> Date { zone.local(system.time_zone()).to_local(Clock.now()).date }

fn work_out(
  path: Path,
  contents: [u8],
  pending: [Note],
  date: Date,
  kind: Kind,
  named: Named?,
) -> Cut {
  claim if succeeds and result.release is some(made) {
    contents.utf8() is some(text)
      and made.parts.released.ends_with(changelog.read(path.display(), text).parts.released)
  }

  claim if succeeds and result.release is some(made) and named is some(numbers) {
    numbers.is_of(made.version)
  }

  text = contents.utf8()
    else fail Mistake { origin: path.display(), message: "the changelog isn't UTF-8 text" }
  done = release.cut(changelog.read(path.display(), text), pending, date, kind, named)
  for warning in done.warnings { say("warning: {warning}") }
  done
}

fn warn_of_edits(names: [Text]) {
  for name in names {
    say("warning: the note {name} was edited meanwhile, so it's still pending")
  }
}

fn cut_release(
  places: Places,
  has_notes: Bool,
  date: Date,
  kind: Kind,
  named: Named?,
  is_dry_run: Bool,
) -> u8 {
  // Rule 7 of NOTES.md: a dry run changes nothing.
  claim if is_dry_run {
    saving.save never called and saving.finish never called and saving.remove_journal never called
  }

  // Rule 4: a canceled change leaves no other trace, so nothing is saved unless the report got out.
  claim before saving.save(_, _, _, _, _) { io.write_stdout returned _ }

  // What's saved is the release that was cut from this file, and from the notes that are removed.
  claim before saving.save(_, snapshot, made, used, _) {
    any work_out(_, read, pending, _, _, _) returned done {
      snapshot.bytes is some(bytes) and bytes == read and pending == used and done.release == made
    }
  }

  seen = file_changes.snapshot(places.changelog)
  contents = seen.bytes else fail io.error(places.changelog, :missing)
  if saving.find_unfinished(places, contents) is some(journal) {
    say("this release was interrupted, and only its notes are left to remove")
    io.write_stdout(journal.report)
    if not is_dry_run { warn_of_edits(saving.finish(places, seen, journal)) }
    return 0
  }

  // A journal may be left from a run that saved nothing. Even one that's gone may come back after a
  // power cut, if its removal wasn't synced.
  if has_notes and not is_dry_run { saving.remove_journal(places) }

  pending = if has_notes { folder.read_notes(places.notes) } else { [] }
  done = work_out(places.changelog, contents, pending, date, kind, named)
  summary = report.text(done)
  io.write_stdout(summary)
  made = done.release else {
    say("there's nothing to release")
    return exit_nothing_to_release
  }

  if is_dry_run {
    io.write_stdout(report.preview(made))
  } else {
    warn_of_edits(saving.save(places, seen, made, pending, summary))
  }

  0
}

fn run(options: Options) -> u8 {
  // Rule 7: a dry run changes nothing.
  claim if options.dry_run {
    saving.save never called and saving.finish never called and saving.remove_journal never called
  }

  // Rule 11: a release that's saved with --as has just the three numbers that were named.
  claim before saving.save(_, _, made, _, _) {
    if options.named is some(numbers) { numbers.is_of(made.version) }
  }

  // Rule 7: a refused release leaves the changelog and the notes as they were.
  claim if fails Mistake { .. } or (succeeds and result != 0) {
    saving.save never called and saving.finish never called
  }

  places = Places {
    changelog: options.changelog?.path() else "CHANGELOG.md",
    notes: options.notes?.path() else "changelog.d",
  }

  (date, kind) = (options.date else today(), options.kind())

  // git keeps no empty folder, so the usual one may be missing. One that was named may not.
  if options.notes is none and not io.exists(places.notes) {
    return cut_release(
      places,
      has_notes: false,
      date: date,
      kind: kind,
      named: options.named,
      is_dry_run: options.dry_run,
    )
  }

  _lock = io.lock("{places.notes}/", shared: options.dry_run)
  if io.is_within(places.changelog, places.notes) {
    return cli.report(cli.invalid("cut-release", "the changelog can't be in the notes' folder"))
  }

  cut_release(
    places,
    has_notes: true,
    date: date,
    kind: kind,
    named: options.named,
    is_dry_run: options.dry_run,
  )
}

fn main() -> u8 {
  options = cli.read<Options>("cut-release") catch e { return cli.report(e) }
  run(options) catch failure {
    (code, message) = match failure {
      Mistake(found) => (exit_mistake, "{found.origin}: {found.message}")
      io.Error(e) => (exit_trouble, e.unquoted())
      zone.UnknownZone(e) => (exit_trouble, "{e}")
    }

    say(message)
    code
  }
}
