// Tells whether a line is in a block of code. Six readers ask, and they differ. Making them agree
// would change some releases, so code_blocks.tests has an example of each difference.
//
// - Four go line by line, with `Fences`. `Reader` says what each of them takes for a fence.
// - The outline, with `end_of_block`, and the comments, with `end_in_text`, look ahead. To them a
//   fence only counts if the same marks close it. They allow for reStructuredText's `~~~` first.
// - The comments and the lookalikes also know indented code, with `Indentation`.
import ./outline

pub fn starts_with_marks(text: Str) -> Bool { text.starts_with("```") or text.starts_with("~~~") }

// The marks that the text starts with, unless they come again as in ```this```.
fn fence_of(text: Str) -> Str? {
  if not starts_with_marks(text) { return none }
  fence = text[..text.bytes.find_where(byte => byte != text[0]) else text.size]
  if text[fence.size..].contains(text[..1]) { none } else { fence }
}

fn after_bullet(line: Str) -> Str {
  line[outline.bullet_prefix(line)?.size else 0..].trim_start()
}

// What may come before a fence on its line.
type Lead =
  | nothing
  | list_marks  // any spaces, `-`, `*`, `+` and `>`
  | bullet      // any indentation, and one bullet or number

// A reader that knows `~~~` takes it for a fence, and one that knows ```this``` doesn't.
pub table Reader | lead: Lead  | knows_tildes: Bool | knows_inline_code: Bool {
  second_change  | :nothing    | false              | false
  marked_type    | :list_marks | false              | false
  nesting        | :bullet     | true               | false
  lookalikes     | :bullet     | true               | true
}

pub const list_marks = ascii_set(" -*+>")

fn Reader.is_fence(self, line: Str) -> Bool {
  text = match @lead {
    :nothing => line
    :list_marks => line.trim_start_chars(list_marks)
    :bullet => after_bullet(line)
  }

  has_marks = if @knows_inline_code { fence_of(text) is not none } else { starts_with_marks(text) }
  has_marks and (@knows_tildes or text[0] == '`')
}

// Any fence closes any other here, and a block that's never closed runs to the end.
pub type Fences { reader: Reader, pub readonly is_open: Bool = false }

pub fn Fences.new(reader: Reader) -> Fences { Fences { reader } }

// Takes the next line, and returns whether it's a fence or is between two.
pub fn Fences.next_is_code(edit self, line: Str) -> Bool {
  if not @reader.is_fence(line) { return @is_open }
  @is_open = not @is_open
  true
}

fn closes(line: Str, fence: Str) -> Bool { line.trim_start().starts_with(fence) }

// If a fence opens on this line and is closed, returns the position of the line after its last. It
// may be indented, but can't follow a bullet.
pub fn end_of_block(lines: [Str], at: Size) -> Size? {
  fence = try fence_of(lines[at].trim_start())
  at + (try lines[at + 1..].find_where(line => closes(line, fence))) + 2
}

// The same for the line that starts at this byte, returning the end of its last line. Here a fence
// may follow a bullet, but then it can't go on past that item.
pub fn end_in_text(text: Str, start: Size) -> Size? {
  line = text[start..].cut('\n').0
  fence = try fence_of(after_bullet(line))
  has_bullet = outline.bullet_prefix(line) is not none
  var end = start + line.size
  while end < text.size {
    next = text[end + 1..].cut('\n').0
    end += 1 + next.size
    if closes(next, fence) { return end }
    is_outside = not next.is_empty() and outline.indent_of(next) <= outline.indent_of(line)
    if has_bullet and is_outside { break }
  }

  none
}

// Indented code is below a blank line, and four columns further in than its list.
pub type Indentation {
  margin: Int = 0,  // where the text of the latest bullet starts
  may_be_code: Bool = false,
}

pub fn Indentation.new() -> Indentation { Indentation {} }

// Takes the next line, and returns whether it's blank or is such code. To the comments only an
// empty line is blank, and to the lookalikes so is one of spaces, which a comment may leave.
pub fn Indentation.next_is_code(edit self, line: Str, is_blank: Bool) -> Bool {
  @may_be_code = is_blank or (@may_be_code and outline.indent_of(line) >= @margin + 4)
  @may_be_code
}

// Only a line that isn't code can open or end a list.
pub fn Indentation.follow_list(edit self, line: Str) {
  @margin = outline.bullet_prefix(line)?.size
    else if outline.indent_of(line) == 0 { 0 } else { @margin }
}
