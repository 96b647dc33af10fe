// A version that has wrapped onto a line of its own, as below "- Update libfoo to", reads just like
// a release's bare heading. In a released entry it's read as part of that entry, since a released
// section can't be mended, and a promotion has to carry all of a candidate's. Where the maintainer
// can mend it, it's refused.
import ./heading { Heading }
import ./outline { Block }
import ./release_blocks
import ./version { Version }

// Whether the block is a version alone, with no blank line above it.
fn is_adjoining_version(blocks: [Block], at: Size) -> Bool {
  blocks[at].kind is :heading(found)
    and blocks.get(at - 1)?.end == blocks[at].start
    and found.is_lone_version()
}

// Whether it may also be the end of a sentence above it.
fn may_be_wrapped(blocks: [Block], at: Size) -> Bool {
  is_adjoining_version(blocks, at) and blocks[at - 1].kind is :bullet(_) | :paragraph | :code
}

fn has_any(blocks: [Block]) -> Bool {
  any at in 0..blocks.size { may_be_wrapped(blocks, at) }
}

// The lines on which a version only ends a released entry.
fn lines_in_releases(blocks: [Block]) -> List<Size> {
  var lines = List<Size>(), undecided = List<Size>(), release: Heading? = none
  if not has_any(blocks) { return lines }
  first_release = blocks.find_where(block => block.is_release()) else blocks.size
  category_level = release_blocks.category_level_of(blocks[first_release..])
  for at, block in blocks {
    :heading(found) = block.kind else continue
    if may_be_wrapped(blocks, at) {
      if release is not none { undecided.push(block.start) }
    } else if release_blocks.opens_release(found) {
      has_marks = not found.is_bare()
      if has_marks { lines.extend(undecided) }
      undecided.clear()

      // Above the first release, "1.5.0 (Unreleased)" is still pending.
      release = if has_marks and (at >= first_release or found.is_prerelease()) {
        found
      } else {
        none
      }
    } else if release is some(open)
        and not open.is_prerelease()
        and release_blocks.ends_release(found, open, category_level) {
      // A roadmap can be mended, and below "Long ago" a version may head an older release.
      release = none
    }
  }

  lines + undecided
}

// If the released entries have any, returns the file's lines with a word before each. That makes
// it prose, so when these lines are divided into blocks, its entry goes on below it. They're only
// good for that, since the file's own lines are the ones to quote or save.
pub fn lines_as_prose(lines: [Str], blocks: [Block]) -> List<Text>? {
  positions = lines_in_releases(blocks)
  if positions.is_empty() { return none }
  var reworded = lines.map(line => copy line)
  for at in positions { reworded[at] = "to {lines[at]}" }
  reworded
}

// The newest release's heading, if it's more likely the end of an entry above the releases. Later
// entries may have wrapped too, so such lines don't show how the releases are headed.
fn find_above_releases(blocks: [Block], released: [Block], has_unreleased: Bool) -> Block? {
  first = try released.first()
  top_size = try blocks.find_where(block => block.start == first.start)
  if not may_be_wrapped(blocks, top_size) { return none }
  is_introduction = not has_unreleased
    and blocks[top_size - 1].kind is not :bullet(_)
    and not blocks[..top_size].any(block => block.kind is :heading(found) and found.level > 1)
  if is_introduction { return none }

  for at in 1..released.size {
    :heading(found) = released[at].kind else continue
    if found.meaning() is not :release or is_adjoining_version(released, at) { continue }
    return if found.is_bare() { none } else { first }
  }

  none
}

// The same in a roadmap below a release. A lower version there may head an older release.
fn find_in_later_roadmap(released: [Block]) -> Block? {
  if not has_any(released) { return none }
  var last: Version? = none
  owners = release_blocks.releases_of(released)
  for at, block in released {
    own = block.heading()?.number?.version else continue
    if owners[at] != at { continue }
    is_higher = last is some(above) and above.is_before(own)
    if is_higher and may_be_wrapped(released, at) and owners[at - 1] is none { return block }
    last = own
  }

  none
}

// The first that has to be refused. `blocks` are the whole file's.
pub fn find_refused(blocks: [Block], released: [Block], has_unreleased: Bool) -> Block? {
  find_above_releases(blocks, released, has_unreleased) else find_in_later_roadmap(released)
}
