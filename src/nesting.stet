// The lines of an entry below its first, such as a nested list.
import ./code_blocks { Fences }
import ./labels
import ./outline
import ./version { Bump }

// Whether this line starts something other than more of the first paragraph.
fn starts_details(line: Str) -> Bool {
  text = line.trim_start()
  text.is_empty()
    or code_blocks.starts_with_marks(text)
    or ["- ", "* ", "+ ", "1. ", ">", "|"].any(mark => text.starts_with(mark))
}

// How many of an entry's lines are its first paragraph.
pub fn paragraph_size(lines: [Text]) -> Size {
  require not lines.is_empty()

  1 + (lines[1..].find_where(line => starts_details(line)) else lines.size - 1)
}

// A line of an entry, without its indentation, or its bullet if it's an item of a nested list.
pub data Line { text: Text, is_item: Bool }

// Leaves out code and blank lines.
pub fn prose_lines(lines: [Text]) -> List<Line> {
  var found = List<Line>(), fences = Fences(:nesting)
  for line in lines {
    if fences.next_is_code(line) { continue }
    prefix = outline.bullet_prefix(line)
    text = line[prefix?.size else 0..].trim_start()
    if not text.is_empty() { found.push(Line { text, is_item: prefix is not none }) }
  }

  found
}

// That of the most serious label in an entry's nested list.
pub fn bump_of_items(lines: [Text]) -> Bump {
  var bump = Bump.patch
  for line in prose_lines(lines[1..]) {
    if line.is_item and labels.of(line.text) is some(label) { bump = bump.max(label.bump()) }
  }

  bump
}
