// The files in the folder of pending notes. Each holds one change.
import ./category { Category }
import ./change { Change, Context }
import ./code_blocks { Fences }
import ./comments
import ./labels
import ./lookalikes
import ./mistake { Mistake }
import ./tickets
import ./verbs

// `origin` is the file's path, for messages.
pub data Note { name: Text, origin: Text, text: Text }

// Hidden files, a README and editors' backups aren't notes.
pub fn is_note_name(name: Str) -> Bool {
  not name.starts_with(".")
    and name.lower_ascii() is not "readme" | "readme.md" | "readme.rst" | "readme.txt"
    and not ["~", ".bak", ".orig", ".rej"].any(ending => name.ends_with(ending))
}

fn category_of(part: Str) -> Category? {
  named = try category.named(part)
  if part.ends_with("!") and named is not :reverted { :breaking } else { named }
}

// A name such as 12.fixed.md gives a ticket and a category, and themes.added.md just a category. A
// number by itself isn't taken for a ticket, since it may be a date or a counter.
fn context_of(note: Note) -> Context {
  parts = note.name.split('.').list()
  kind = category.leading(parts[1..].filter_map(part => category_of(part)))
    else return Context { origin: note.origin }
  ticket = [copy parts[0], "#{parts[0]}"].first_where(text => tickets.is_ticket(text))
  Context { origin: note.origin, category: kind, ticket }
}

fn after_bullet(line: Str) -> Str? { line.strip_prefix("- ") else line.strip_prefix("* ") }

// A second label or a second bullet starts a second change, which would go under the wrong heading.
// "BREAKING CHANGE: …" at the foot of a note only describes the first.
fn starts_second_change(line: Str, is_list: Bool) -> Bool {
  if is_list and after_bullet(line) is not none { return true }
  labels.of(line) is some(label) and label.category is not :breaking
}

pub fn read(note: Note) -> Change {
  whole = note.text.trim_prefix("\u{feff}").trim().lines().map(line => line.trim_end()).join("\n")
  shown = comments.without(whole)
  written = shown.trim().lines()
  first = written.first() else fail Mistake { origin: note.origin, message: "the note is empty" }
  is_list = after_bullet(first) is not none
  var lines: List<Text> = [(after_bullet(first) else first).trim_start()]
  var fences = Fences(:second_change)
  for line in written[1..] {
    if not fences.next_is_code(line) and starts_second_change(line, is_list) {
      fail Mistake {
        origin: note.origin,
        message: "the note holds more than one change, so give each its own file",
      }
    }

    lines.push(if is_list { line.trim_prefix("  ") } else { line })
  }

  context = context_of(note)
  label = labels.of(lines[0])
  if context.category is none
      and label is none
      and verbs.after_revert_verb(lines[0], none) is none {
    fail Mistake {
      origin: note.origin,
      message: "the note has no category, so start it with a label such as \"fixed:\" or \"added:\"",
    }
  }

  found = change.read(lines, context)
  is_only_label = lines.size == 1 and label is some(own) and own.scope is none and own.words == ""
  if found.text.is_blank() or is_only_label {
    fail Mistake { origin: note.origin, message: "the note has no text after its label" }
  }

  lookalikes.check_note(whole, found)
  found
}
