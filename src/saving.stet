// Saves a release: the changelog is replaced in one step, and then its notes are removed. A journal
// in the notes' folder lets the next run finish the job, instead of including those notes again.
import codec
import file_changes { Snapshot }
import io
import json { Json }
import sha256
import ./layout { Release }
import ./mistake { Mistake }
import ./notes { Note }

data UsedNote { name: Text, digest: Text }

pub type Journal {
  pub readonly report: Text,
  old_changelog_digest: Text,
  section: Text,
  notes: List<UsedNote>,
}

Journal is Json { is_saved = true }

pub data Places { changelog: Path, notes: Path }

fn Places.journal(self) -> Path { "{@notes}/.cut-release.json" }

fn digest_of(contents: [u8]) -> Text { codec.hex(sha256.sha256(contents)) }

// Returns the journal of a run that stopped after it had replaced the changelog.
pub fn find_unfinished(places: Places, changelog: [u8]) -> Journal? {
  saved = io.read(places.journal()) catch io.Error { reason: :missing, .. } { return none }
  origin = places.journal().display()
  journal = json.decode_saved<Journal>(saved) catch _ {
    fail Mistake { origin, message: "the record of an interrupted release can't be read" }
  }

  if digest_of(changelog) == journal.old_changelog_digest { return none }
  if changelog.contains(journal.section) { return journal }
  fail Mistake {
    origin,
    message: "a release was interrupted, and the changelog has been edited since. "
      + "Remove any notes that it already includes, and then this file",
  }
}

pub fn remove_journal(places: Places) { io.remove(places.journal()) }

// Returns the names of the notes that have been edited since they were read. Those stay.
fn remove_notes(places: Places, used: [UsedNote]) -> List<Text> {
  var edited = List<Text>()
  for note in used {
    path: Path = "{places.notes}/{note.name}"
    contents = io.read(path) catch io.Error { reason: :missing, .. } { continue }
    if digest_of(contents) == note.digest {
      io.remove(path, durable: false)
    } else {
      edited.push(note.name)
    }
  }

  // The notes have to be gone for good before the journal is.
  io.sync(places.notes)
  remove_journal(places)
  edited
}

// Returns the names of the notes that were edited meanwhile.
pub fn save(
  places: Places,
  seen: Snapshot,
  made: Release,
  used: [Note],
  report: Str,
) -> List<Text> {
  // Rule 4 of NOTES.md: no note is removed until the changelog that includes it has been saved.
  claim before remove_notes(_, _) { Snapshot.replace_if_unchanged returned _ }
  claim never uses io.remove except [
    remove_notes,
    remove_journal,
    Snapshot.replace_if_unchanged,
    io.save,
  ]
  claim before Snapshot.replace_if_unchanged(_, _, bytes, _) { bytes == made.parts.joined().bytes }

  journal = Journal {
    report,
    old_changelog_digest: digest_of(seen.bytes else panic("the changelog was read")),
    section: made.section,
    notes: used.map(note => UsedNote { name: note.name, digest: digest_of(note.text) }),
  }

  if not used.is_empty() { io.save(places.journal(), json.encode(journal)) }
  seen.replace_if_unchanged(places.changelog, made.parts.joined()) catch e {
    // After any other failure, the new changelog may be in place.
    if e.reason is :changed and not used.is_empty() { remove_journal(places) }
    fail e
  }

  if used.is_empty() { [] } else { remove_notes(places, journal.notes) }
}

// Finishes an interrupted release. Returns the names of the notes that were edited meanwhile.
pub fn finish(places: Places, seen: Snapshot, journal: Journal) -> List<Text> {
  claim before remove_notes(_, _) { Snapshot.replace_if_unchanged returned _ }
  claim never uses io.remove except [remove_notes, Snapshot.replace_if_unchanged]
  claim before Snapshot.replace_if_unchanged(_, _, bytes, _) {
    seen.bytes is some(read) and bytes == read
  }

  // The run may have stopped before its changelog reached the disk, so that's saved again.
  seen.replace_if_unchanged(places.changelog, seen.bytes else panic("the changelog was read"))
  remove_notes(places, journal.notes)
}
