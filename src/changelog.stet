// Finds the parts of a changelog, whose newest release comes first.
import ./changelog_checks
import ./comments
import ./heading { Heading }
import ./mistake { Mistake }
import ./outline { Block, Markup }
import ./release_blocks
import ./tickets { Ticket }
import ./version { Version }
import ./wrapped

// The file is these five texts, one after the other. Any of them may be empty.
pub data Parts {
  preamble: Text,
  unreleased: Text,
  between: Text,  // some other section, such as a roadmap, above the releases
  released: Text,
  links: Text,  // the link definitions at the foot of the file
}

pub fn Parts.joined(self) -> Text { @preamble + @unreleased + @between + @released + @links }

pub data Changelog {
  name: Text,
  parts: Parts,
  lines: List<Text>,  // without their endings and trailing spaces
  newline: Text,
  unreleased: List<Block>,
  released: List<Block>,
  stray_bullet: Block?,  // one above the releases that may have been meant as an entry
}

pub fn Changelog.origin(self, block: Block) -> Text { "{@name}:{block.start + 1}" }

// The headings of the released sections that have a version.
pub fn Changelog.releases(self) -> List<Heading> { releases_in(@released) }

fn releases_in(blocks: [Block]) -> List<Heading> {
  blocks
    .filter_map(block => if block.kind is :heading(found) { found } else { none })
    .filter(found => found.number is not none and found.meaning() is :release | :unreleased)
}

pub fn Changelog.versions(self) -> List<Version> {
  @releases().filter_map(release => release.number?.version)
}

// Of several that are as high, it's the first in the file.
pub fn highest_of(releases: [Heading]) -> Heading? {
  var highest: Heading? = none
  for found in releases {
    own = found.number?.version else continue
    if highest?.number?.version.is_before(own) != false { highest = found }
  }

  highest
}

pub fn Changelog.highest_stable(self) -> Heading? {
  highest_of(@releases().filter(found => not found.is_prerelease()))
}

// All that the released sections say outside their comments.
pub fn Changelog.released_text(self) -> Text {
  if not comments.may_be_in(@parts.released) { return @parts.released }
  @text_of(@released)
}

fn Changelog.text_of(self, blocks: [Block]) -> Text {
  blocks.map(block => comments.without(@lines[block.start..block.end].join("\n"))).join("\n")
}

// The blocks of the open candidates, from the one that's lowest in the file.
pub fn Changelog.candidates(self) -> List<Block> {
  @released
    .filter(block => block.candidate is not none)
    .sorted_by(block => -(block.candidate else 0))
}

// The headings that cut an open candidate's section short, and aren't a release's.
pub fn Changelog.after_candidates(self) -> List<Block> {
  var found = List<Block>()
  for at in 1..@released.size {
    (above, block) = (@released[at - 1], @released[at])
    if above.candidate is not none
        and block.candidate is none
        and block.meaning() is some(:unknown) {
      found.push(block)
    }
  }

  found
}

// The tickets that the open candidates mention, and no other released section does.
pub fn Changelog.candidates_tickets(self) -> Set<Ticket> {
  own = tickets.mentioned_in(@text_of(@candidates()))
  if own.is_empty() { return own }
  own.difference(tickets.mentioned_in(@text_of(@released.filter(block => block.candidate is none))))
}

// Where the parts after the preamble start, as positions among the blocks.
data Bounds { unreleased: Size, between: Size, released: Size, links: Size }

// With no Unreleased heading, entries may have been typed under category headings alone. The
// file's title isn't one of those, even if it's "Changes".
fn find_unreleased(blocks: [Block]) -> Size? {
  if blocks.find_where(block => block.meaning() is some(:unreleased)) is some(at) { return at }
  for at, block in blocks {
    :heading(found) = block.kind else continue
    has_entries = blocks.get(at + 1)?.kind is some(:bullet(_))
    if found.meaning() is :category(_) and found.level > 1 and has_entries { return at }
  }

  none
}

// A heading such as "1.5.0-dev" opens the unreleased section, unless there's another, or it's below
// anything that may be a release.
fn mark_development_heading(edit blocks: List<Block>, lines: [Str]) {
  first_release = blocks.find_where(block => block.is_release())
  top = blocks.first_items((first_release else blocks.size) + 1)
  if top.any(block => block.meaning() is some(:unreleased)) { return }
  at = top.find_where(block => block.kind is :heading(found) and found.is_development()) else return
  known = releases_in(blocks)
  is_below_release = top[..at].any(
    block => block.as_heading(lines[block.start]) is some(found) and found.may_be_release(known)
  )
  if is_below_release or find_unreleased(top[..at]) is not none { return }
  if edit blocks[at].kind is :heading(found) { found.is_pending = true }
}

fn ends_section(block: Block, opening: Block) -> Bool {
  (:heading(found), :heading(first)) = (block.kind, opening.kind) else return false
  first.meaning() is :unreleased
    and not first.is_bare()
    and found.level <= first.level
    and found.meaning() is :unknown
}

fn bounds_of(blocks: [Block], lines: [Str]) -> Bounds {
  links = (blocks.find_last_where(block => block.kind is not :link | :comment) else -1) + 1
  first_link =
    links + (blocks[links..].find_where(block => block.kind is :link) else blocks.size - links)
  first_release = blocks.find_where(block => block.is_release())
  var released = first_release else first_link

  // An anchor just above a release's heading belongs to that release.
  if first_release is not none
      and blocks.get(released - 1) is some(above)
      and lines[above.start].starts_with("<a ") {
    released -= 1
  }

  unreleased = find_unreleased(blocks[..released])
    else return Bounds { unreleased: released, between: released, released, links: first_link }
  between = unreleased
    + (blocks[unreleased..released].find_where(block => ends_section(block, blocks[unreleased]))
      else released - unreleased)

  // The first release goes right below the unreleased section, and above whatever else there is.
  Bounds {
    unreleased,
    between,
    released: if first_release is none { between } else { released },
    links: first_link,
  }
}

fn split(text: Str, starts: [Int]) -> Parts {
  require starts.size == 4
  require 0 <= starts[0] <= starts[1] <= starts[2] <= starts[3] <= text.size
  claim result.preamble + result.unreleased + result.between + result.released + result.links
    == text

  Parts {
    preamble: text[..starts[0]],
    unreleased: text[starts[0]..starts[1]],
    between: text[starts[1]..starts[2]],
    released: text[starts[2]..starts[3]],
    links: text[starts[3]..],
  }
}

fn read_blocks(lines: [Str], markup: Markup) -> List<Block> {
  var blocks = outline.blocks_of(lines, markup)
  mark_development_heading(edit blocks, lines)
  reworded = wrapped.lines_as_prose(lines, blocks) else return blocks
  blocks = outline.blocks_of(reworded.map(line => line[..]), markup)
  mark_development_heading(edit blocks, lines)
  blocks
}

fn read_parts(name: Str, text: Str) -> Changelog {
  claim if succeeds { result.parts.joined() == text }

  body = text.trim_prefix("\u{feff}")
  var lines = List<Str>(), offsets: List<Size> = [text.size - body.size]
  for line in body.split_inclusive('\n') {
    offsets.push(offsets[lines.size] + line.size)
    lines.push(line.trim_end())
  }

  var blocks = read_blocks(lines, Markup.of_file(name))
  bounds = bounds_of(blocks, lines)
  release_blocks.mark_candidates(edit blocks[bounds.released..bounds.links])
  starts = [bounds.unreleased, bounds.between, bounds.released, bounds.links].map(
    at => if blocks.get(at) is some(block) { offsets[block.start] } else { text.size }
  )
  outside = if bounds.unreleased == bounds.between { 0 } else { bounds.between }
  found = Changelog {
    name,
    parts: split(text, starts),
    lines: lines.map(line => copy line),
    newline: if body.cut('\n').0.ends_with("\r") { "\r\n" } else { "\n" },
    unreleased: blocks[bounds.unreleased..bounds.between],
    released: blocks[bounds.released..bounds.links],
    stray_bullet: blocks[outside..bounds.released].first_where(block => block.kind is :bullet(_)),
  }

  changelog_checks.check(found, blocks, bounds.unreleased)
  found
}

// `name` is the file's path, for messages.
pub fn read(name: Str, text: Str) -> Changelog {
  claim if succeeds { result.parts.joined() == text }

  read_parts(name, text) catch heading.TooLarge(_) {
    fail Mistake { origin: name, message: "a heading has a version number that's too large" }
  }
}
