// Finds the comments in a text, such as "<!-- Give the ticket -->". Its lines have to end in LF,
// with no spaces before that.
import ./code_blocks { Indentation }
import ./outline { Markup }

const opener = "<!--"
const closer = "-->"
const blanks = ascii_set(" \t")

// `text[start..end]` is a comment, or several with only spaces between them.
pub data Span { start: Size, end: Size }

// A quick test, which spares most texts the search.
pub fn may_be_in(text: Str) -> Bool { text.contains(opener) }

fn line_from(text: Str, start: Size) -> Str { text[start..].cut('\n').0 }

// Returns where the line starts, if it has only indentation and a bullet before this position.
fn bare_line_start(text: Str, at: Size) -> Size? {
  var before = text[..at].trim_end_chars(blanks)
  if before.bytes.last() is '-' | '*' | '+' {
    before = before[..before.size - 1].trim_end_chars(blanks)
  }

  if before.is_empty() or before.ends_with("\n") { before.size } else { none }
}

fn ends_paragraph(line: Str) -> Bool {
  line.is_empty()
    or outline.bullet_prefix(line) is not none
    or code_blocks.starts_with_marks(line.trim_start())
    or ["# ", "##", opener].any(mark => line.trim_start().starts_with(mark))
}

// Passes over the backticks here, and the code that they open if their paragraph closes it.
fn after_backticks(text: Str, start: Size) -> Size {
  opened = text.bytes.skip(start, "`")
  var at = opened
  while text.bytes[at..].find_in(ascii_set("`\n")) is some(offset) {
    at += offset
    if text[at] == '\n' {
      at += 1
      if ends_paragraph(line_from(text, at)) { break }
    } else {
      run = text.bytes.skip(at, "`") - at
      at += run
      if run == opened - start { return at }
    }
  }

  opened
}

// An opener in the middle of a line is only a word, if a later line has another before it's closed.
fn is_stray(text: Str, comment: Span) -> Bool {
  bare_line_start(text, comment.start) is none
    and text[comment.start..comment.end].cut('\n').1 is some(later)
    and later.contains(opener)
}

// What's in backticks or a code block is no comment, and nor is one that's never closed.
fn spans(text: Str, markup: Markup = :markdown) -> List<Span> {
  var found = List<Span>(), at: Size = 0, close: Size = 0
  if not may_be_in(text) { return found }

  var indentation = Indentation()
  while at < text.size {
    if text.get(at - 1) is none | '\n' {
      line = line_from(text, at)
      if indentation.next_is_code(line, is_blank: line.is_empty()) {
        at += line.size + 1
        continue
      }

      indentation.follow_list(line)
      if not markup.is_underline(line) and code_blocks.end_in_text(text, at) is some(end) {
        at = end
        continue
      }
    }

    if text[at] == '`' {
      at = after_backticks(text, at)
      continue
    }

    if text.bytes[at..].starts_with(opener) {
      if close <= at {
        close = at + closer.size + (text.bytes[at..].find_bytes(closer) else break)
      }

      if not is_stray(text, Span { start: at, end: close }) {
        if found.last() is some(last) and text.bytes.skip(last.end, blanks) == at {
          found[found.size - 1].end = close
        } else {
          found.push(Span { start: at, end: close })
        }

        at = close
        continue
      }
    }

    at += 1
  }

  found
}

// The comments in a whole changelog. One entry may mention an opener and a later one have an arrow,
// so a comment of several lines has to open at the start of a line, or close at either end of one.
pub fn spans_in_file(text: Str, markup: Markup) -> List<Span> {
  spans(text, markup).filter(
    span => not text[span.start..span.end].has('\n')
      or bare_line_start(text, span.start) is not none
      or bare_line_start(text, span.end - closer.size) is not none
      or text.get(span.end) is none | '\n'
  )
}

// Adds the spaces that a comment would leave over, or its whole line if it has one to itself.
// `is_first` says that there are only comments before it.
fn with_spacing(text: Str, comment: Span, is_first: Bool) -> Span {
  after = text.bytes.skip(comment.end, blanks)
  ends_line = text.get(after) is none | '\n'
  line_start = bare_line_start(text, comment.start) else {
    if after == comment.end and not ends_line { return comment }
    return Span { ..comment, start: text[..comment.start].trim_end_chars(blanks).size }
  }

  if not ends_line { return Span { ..comment, end: after } }
  if is_first {
    return Span { start: 0, end: text.size - text[after..].trim_start().size }
  }

  Span { start: line_start - 1, end: after }
}

// A comment with its spacing, and where it goes in the text that it was taken out of.
pub data Comment { at: Size, text: Text }

// Returns the text as it would be if it had no comments, and the comments.
pub fn split(text: Str) -> (Text, List<Comment>) {
  var shown = "", found = List<Comment>(), copied: Size = 0
  for span in spans(text) {
    is_first = shown.is_empty() and (bare_line_start(text, span.start) else text.size) <= copied
    var removed = with_spacing(text, span, is_first)
    removed.start = max(removed.start, copied)
    shown.add(text[copied..removed.start])

    // Of the blank lines around a comment, one is enough.
    if shown.ends_with("\n") and text[removed.end..].starts_with("\n\n") { removed.end += 1 }
    found.push(Comment { at: shown.size, text: text[removed.start..removed.end] })
    copied = removed.end
  }

  (shown + text[copied..], found)
}

pub fn without(text: Str) -> Text { split(text).0 }

// The opposite of `split`.
pub fn restored(shown: Str, found: [Comment]) -> Text {
  var text = "", copied: Size = 0
  for comment in found {
    text.add(shown[copied..comment.at] + comment.text)
    copied = comment.at
  }

  text + shown[copied..]
}

// Where a comment goes once the start of its text has been reworded. If it was in that part, it
// goes first.
pub fn Comment.moved(self, before: Str, after: Str) -> Comment {
  if after.strip_suffix(before[@at..]) is some(start) {
    Comment { ..self, at: start.size }
  } else {
    Comment { at: 0, text: "{@text.trim()} " }
  }
}
