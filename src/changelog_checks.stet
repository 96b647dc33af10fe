// Refuses a changelog in which the pending entries can't be told from the released ones.
import ./changelog { Changelog }
import ./comments
import ./heading
import ./mistake { Mistake }
import ./outline { Block, Markup }
import ./wrapped

// `blocks` are the whole file's, and the first `preamble_size` of them are its preamble.
pub fn check(log: Changelog, blocks: [Block], preamble_size: Size) {
  refuse_any(
    log,
    line_with_lone_cr(log, blocks),
    "a line ends in CR alone, so save the file with LF or CR LF endings",
  )
  refuse_any(
    log,
    wrapped.find_refused(blocks, log.released, not log.unreleased.is_empty())?.start,
    "this version may be part of the entry above, so indent it if it is, or else put a blank line above it",
  )
  refuse_any(
    log,
    second_unreleased(log)?.start,
    "there can be only one unreleased section, and it has to be above the releases",
  )
  refuse_any(
    log,
    line_hiding_release(log, blocks[preamble_size..]),
    "this code or comment runs over a release's heading, so close it sooner",
  )
  refuse_any(
    log,
    (missed_release(log, blocks) else release_among_entries(log, blocks))?.start,
    "this may be a release, so write it like \"## 1.2.0 - 2024-03-15\" if it is, or else reword it",
  )
  refuse_any(log, release_without_versions(log)?.start, "no release has a version to count on from")
}

// Fails if a line was found.
fn refuse_any(log: Changelog, found: Size?, message: Str) {
  if found is some(at) { fail Mistake { origin: "{log.name}:{at + 1}", message } }
}

// Such a line can hide a release's heading. Below the first one, it does no harm.
fn line_with_lone_cr(log: Changelog, blocks: [Block]) -> Size? {
  top_size = blocks.first_where(block => block.is_release())?.end else log.lines.size
  log.lines[..top_size].find_where(line => line.has('\r'))
}

// Among the releases, "## 0.9.0 (unreleased)" is history, and "### Pending" is part of a section.
fn second_unreleased(log: Changelog) -> Block? {
  if log.unreleased.filter(block => block.meaning() is some(:unreleased)).get(1) is some(block) {
    return block
  }

  :heading(newest) =
    (try log.released.first_where(block => block.kind is :heading(_))).kind else return none
  log.released.first_where(
    block => block.kind is :heading(found)
      and found.meaning() is :unreleased
      and found.number is none
      and found.level <= newest.level
  )
}

// If a fence or a comment was left open, it's closed by one in a released section.
fn hides_release(log: Changelog, block: Block) -> Bool {
  if block.kind is not :code | :comment { return false }
  inside = log.lines[block.start + 1..block.end].map(line => line[..])
  outline.has_release_heading(inside, Markup.of_file(log.name))
}

// The line of a comment that opens in an entry or a heading, and closes among the releases.
fn comment_over_release(log: Changelog) -> Size? {
  if not comments.may_be_in(log.parts.unreleased + log.parts.between) { return none }
  (first, boundary) = (try log.unreleased.first()?.start, try log.released.first()?.start)
  text = log.lines[first..].join("\n")
  offset = log.lines[first..boundary].sum(line => line.size + 1)
  comment = try comments.spans_in_file(text, Markup.of_file(log.name))
    .first_where(span => span.start < offset < span.end)
  first + text[..comment.start].count("\n")
}

// The line of any code or comment that runs from above the releases into them.
fn line_hiding_release(log: Changelog, below_preamble: [Block]) -> Size? {
  size = below_preamble.find_where(block => block.is_release()) else below_preamble.size
  below_preamble[..size].first_where(block => hides_release(log, block))?.start
    else comment_over_release(log)
}

// A release that was missed would be folded into the new one, or get a higher version than it.
fn missed_release(log: Changelog, blocks: [Block]) -> Block? {
  known = log.releases()
  start = blocks.find_where(block => block.meaning() is some(:unreleased)) else 0
  for block in blocks[start..] {
    found = block.as_heading(log.lines[block.start]) else continue
    if known.first() == found { break }
    if found.may_be_release(known) { return block }
  }

  none
}

// The same for a paragraph or a bullet that would be released again, with the entries below it.
fn release_among_entries(log: Changelog, blocks: [Block]) -> Block? {
  (first, last) = (try log.unreleased.first(), try log.unreleased.last())
  next = log.released.first_where(block => block.is_release())?.heading()
  has_marks = next is some(found) and not found.is_bare()

  // Entries that have only a category's heading may belong to a paragraph above it.
  start = if first.meaning() is some(:unreleased) { first.start } else { 0 }
  for block in blocks {
    if not (start <= block.start <= last.start) { continue }
    line = comments.without(log.lines[block.start..block.end].join("\n")).cut('\n').0
    may_be_release = match block.kind {
      :paragraph => not has_marks and heading.opens_with_version(line)
      :bullet(prefix) =>
        block.start >= first.start and heading.is_version_and_date(line.trim_prefix(prefix))
      else => false
    }

    if may_be_release { return block }
  }

  none
}

// The newest release's heading, if all of them have only a date.
fn release_without_versions(log: Changelog) -> Block? {
  dated = try log.released.first_where(block => block.is_release())
  if log.releases().is_empty() { dated } else { none }
}
