// Reads the folder of pending notes.
import io
import ./mistake { Mistake }
import ./notes { Note }

const digits = ascii_set("0123456789")

// Puts 9.fixed.md before 10.fixed.md.
fn sort_key(name: Str) -> (Str, Int, Str) {
  start = name.bytes.find_in(digits) else name.size
  (name[..start], name.bytes.skip(start, digits) - start, name)
}

pub fn read_notes(folder: Path) -> List<Note> {
  var found = List<Note>()
  for name in io.list_names(folder).sorted_by(name => sort_key(name)) {
    if not notes.is_note_name(name) { continue }
    origin = "{folder.display().trim_suffix("/")}/{name}"

    // Skipping a subfolder would leave out the notes in it, and nobody would know.
    if io.stat_no_follow("{folder}/{name}")?.kind is not some(:file) {
      fail Mistake { origin, message: "a note has to be a plain file" }
    }

    text = io.read("{folder}/{name}").into_text()
      else fail Mistake { origin, message: "the note isn't UTF-8 text" }
    found.push(Note { name, origin, text })
  }

  found
}
