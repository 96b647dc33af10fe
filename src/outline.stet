// Divides a text into the blocks that matter in a changelog. Every line that isn't blank is in
// exactly one of them.
import ./category
import ./code_blocks
import ./comments
import ./heading { Heading }

pub type Kind =
  | heading(Heading)
  | bullet(prefix: Text)  // what comes before its text, such as "  * "
  | paragraph
  | code
  | comment  // or an HTML anchor, which readers don't see either
  | link     // a definition, such as "[1.2.0]: address"
  | rule

// It covers `lines[start..end]`.
pub data Block {
  kind: Kind,
  start: Size,
  end: Size,
  candidate: Size? = none,  // the line of its release's heading, if that's an open candidate
}

// In reStructuredText, more marks can underline a heading.
pub table Markup | underlines: Str {
  markdown       | "=-"
  rst            | "=-~^"
}

pub fn Markup.of_file(name: Str) -> Markup {
  if name.ends_with(".rst") { :rst } else { :markdown }
}

pub fn Markup.is_underline(self, line: Str) -> Bool {
  line.size >= 3 and @underlines.has(line[0]) and line.bytes.all(byte => byte == line[0])
}

const blanks = ascii_set(" \t")
const digits = ascii_set("0123456789")

// A tab counts as four columns.
pub fn indent_of(line: Str) -> Int {
  line.bytes[..line.bytes.skip(0, blanks)].sum(byte => if byte == '\t' { 4 } else { 1 })
}

fn is_rule(line: Str) -> Bool {
  marks = line.replace(" ", "")
  marks.size >= 3 and marks[0] is '-' | '*' | '_' and marks.bytes.all(byte => byte == marks[0])
}

pub fn bullet_prefix(line: Str) -> Str? {
  start = line.bytes.skip(0, blanks)
  number_end = line.bytes.skip(start, digits)
  end = match line.get(start) {
    '-' | '*' | '+' => start + 1
    '0'..='9' if line.get(number_end) is '.' | ')' => number_end + 1
    _ if line[start..].starts_with("•") => start + "•".size
    else => return none
  }

  if line.get(end) is not none | ' ' | '\t' { return none }
  line[..line.bytes.skip(end, blanks)]
}

// A line with no marks has to say clearly that it's a heading.
fn is_bare_heading(bare: Heading) -> Bool {
  if bare.meaning() is :release { return true }
  is_bold = bare.line.starts_with("**") and bare.line.trim_suffix(":").ends_with("**")
  if bare.meaning() is :unknown {
    return is_bold and not bare.title().has(':') and category.plain_words(bare.line).size <= 3
  }

  // The last word of a wrapped sentence isn't one.
  is_bold or bare.line.ends_with(":") or not (bare.line[0] is 'a'..='z' or bare.line.ends_with("."))
}

fn underlined_heading(line: Str, mark: u8) -> Heading {
  Heading(line, if mark == '=' { 1 } else { 2 }, mark)
}

// Returns the heading that starts on this line, and how many lines it has.
fn heading_at(lines: [Str], at: Size, markup: Markup) -> (Heading, Int)? {
  line = lines[at]
  text = line.trim_start()
  hashes = text.bytes.skip(0, "#")
  if 1 <= hashes <= 6 and text.get(hashes) is ' ' | '\t' {
    // An indented heading is part of a bullet, unless it's plainly a release.
    found = Heading(text, hashes)
    is_dated_release = found.date is not none and found.number is not none
    return if indent_of(line) <= if is_dated_release { 3 } else { 1 } { (found, 1) } else { none }
  }

  if indent_of(line) > 0 or code_blocks.starts_with_marks(text) { return none }
  below = lines.get(at + 1) else ""
  if markup.is_underline(below) { return (underlined_heading(line, below[0]), 2) }

  bare = try heading.bare(line)
  if is_bare_heading(bare) { (bare, 1) } else { none }
}

// Returns the block that starts on this line, but with only the first line of a bullet, and none
// for a line of prose. A comment or a fence that's never closed is prose.
fn opening_at(lines: [Str], at: Size, markup: Markup) -> Block? {
  line = lines[at]
  text = line.trim_start()
  if markup is :rst and markup.is_underline(line) {
    // An overline is part of its heading, so a new section mustn't come between them.
    if lines.get(at + 2) == line and 0 < lines[at + 1].char_count() <= line.size {
      title = underlined_heading(lines[at + 1].trim_start(), line[0])
      return Block { kind: :heading(title), start: at, end: at + 3 }
    }

    // As a fence, a transition would be closed by the next underline.
    if line.size > 3 and line[0] is '~' | '^' {
      return Block { kind: :rule, start: at, end: at + 1 }
    }
  }

  if is_rule(line) { return Block { kind: :rule, start: at, end: at + 1 } }
  if bullet_prefix(line) is some(prefix) {
    return Block { kind: :bullet(prefix), start: at, end: at + 1 }
  }

  if text.starts_with("<!--") {
    end = at + (try lines[at..].find_where(each => each.contains("-->"))) + 1
    return Block { kind: :comment, start: at, end }
  }

  if code_blocks.starts_with_marks(text) {
    return Block { kind: :code, start: at, end: try code_blocks.end_of_block(lines, at) }
  }

  if text.starts_with("<a ") and text.ends_with("></a>") {
    return Block { kind: :comment, start: at, end: at + 1 }
  }

  if definition_of(text) is not none { return Block { kind: :link, start: at, end: at + 1 } }
  (found, size) = try heading_at(lines, at, markup)
  Block { kind: :heading(found), start: at, end: at + size }
}

// Returns the label and the address of "[label]: address".
pub fn definition_of(line: Str) -> (Str, Str)? {
  (label, some(rest)) = (try line.strip_prefix("[")).cut_text("]:") else return none
  address = rest.trim()
  if label.has(']') or (address.has(' ') and not address.ends_with("\"")) { return none }
  (label, address)
}

// A bullet goes on over what's indented below it, and like a paragraph, over prose that follows
// with no blank line between. `indent` is none for a paragraph.
fn end_of_text(lines: [Str], start: Size, indent: Int?, markup: Markup) -> Size {
  var end = start + 1
  for at in start + 1..lines.size {
    line = lines[at]
    if line.is_empty() { continue }
    is_inside = if indent is some(own) and indent_of(line) >= own + 2 {
      heading_at(lines, at, markup) is none
    } else {
      at == end and opening_at(lines, at, markup) is none
    }

    if not is_inside { break }
    end = at + 1
  }

  end
}

// Empties the comments, so that what they say makes no block, and joins the lines that each runs
// over. One that would hide a release stays. Also returns the old position of each line, and of the
// end.
fn with_empty_comments(lines: [Str], markup: Markup) -> (Text, List<Size>) {
  text = lines.map(line => "{line}\n").join("")
  var emptied = "", copied: Size = 0, positions: List<Size> = [0], line: Size = 0
  for span in comments.spans_in_file(text, markup) {
    inside = text[span.start..span.end].lines()[1..]
    if has_release_heading(inside, markup) { continue }
    for _ in 0..text[copied..span.start].count("\n") {
      line += 1
      positions.push(line)
    }

    emptied.add("{text[copied..span.start]}<!---->")
    (copied, line) = (span.end, line + inside.size)
  }

  for later in line + 1..=lines.size { positions.push(later) }
  (emptied + text[copied..], positions)
}

// In reStructuredText, a mark's level comes from where it's first used. So each new one below the
// first section's heading is a level deeper.
fn rank_underlines(edit blocks: List<Block>) {
  var levels = Map<u8, Int>(), deepest: Int? = none
  for edit block in blocks {
    if edit block.kind is :heading(found) and found.underline is some(mark) {
      if not levels.has(mark) { deepest = deepest.map(level => level + 1) }
      found.level = levels.get_or_insert(mark, deepest else found.level)
      if deepest is none and found.meaning() is :release | :unreleased { deepest = found.level }
    }
  }
}

// `lines` have no spaces at their ends.
pub fn blocks_of(lines: [Str], markup: Markup = :markdown) -> List<Block> {
  var blocks = if lines.any(line => comments.may_be_in(line)) {
    (text, positions) = with_empty_comments(lines, markup)
    divide(text.lines(), markup)
      .map(block => Block { ..block, start: positions[block.start], end: positions[block.end] })
  } else {
    divide(lines, markup)
  }

  if blocks.any(block => block.kind is :heading(found) and found.has_rst_underline()) {
    rank_underlines(edit blocks)
  }

  blocks
}

fn divide(lines: [Str], markup: Markup) -> List<Block> {
  var blocks = List<Block>(), at = 0
  while at < lines.size {
    if lines[at].is_empty() {
      at += 1
      continue
    }

    var block = opening_at(lines, at, markup)
      else Block { kind: :paragraph, start: at, end: end_of_text(lines, at, none, markup) }
    if block.kind is :bullet(_) {
      block.end = end_of_text(lines, at, indent_of(lines[at]), markup)
    }

    at = block.end
    blocks.push(block)
  }

  blocks
}

pub fn Block.heading(self) -> Heading? {
  if @kind is :heading(found) { found } else { none }
}

pub fn Block.meaning(self) -> heading.Meaning? {
  if @kind is :heading(found) { found.meaning() } else { none }
}

pub fn Block.is_release(self) -> Bool { @meaning() is some(:release) }

// Its heading, or else a paragraph's first line as if it were one.
pub fn Block.as_heading(self, first_line: Str) -> Heading? {
  match @kind {
    :heading(found) => found
    :paragraph => heading.bare(first_line)
    :bullet(_) | :code | :comment | :link | :rule => none
  }
}

// Whether any line looks like a release's heading, even in code or a comment.
pub fn has_release_heading(lines: [Str], markup: Markup) -> Bool {
  for at, line in lines {
    if line.is_empty() { continue }
    if opening_at(lines, at, markup) is some(block) and block.is_release() { return true }
  }

  false
}
