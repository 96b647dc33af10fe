// Tells which release each block belongs to.
import ./heading { Heading }
import ./outline { Block }
import ./version { Version }

// Whether the block may be the end of a sentence above it, such as "- Update libfoo to".
pub fn may_be_wrapped(blocks: [Block], at: Size) -> Bool {
  blocks[at].kind is :heading(found)
    and blocks.get(at - 1) is some(above)
    and above.end == blocks[at].start
    and above.kind is :bullet(_) | :paragraph | :code
    and found.is_lone_version()
}

fn opens_release(found: Heading) -> Bool {
  found.meaning() is :release or (found.number is not none and found.meaning() is :unreleased)
}

// "## License" is no part of the release above it, unless the categories are at that level too.
fn ends_release(found: Heading, release: Heading, category_level: Int?) -> Bool {
  is_like_category = found.is_bare() or (category_level is some(level) and level <= found.level)
  found.level <= release.level
    and found.meaning() is :unknown
    and (not is_like_category or found.may_be_release([copy release]))
}

fn category_level_of(blocks: [Block]) -> Int? {
  blocks
    .filter_map(block => block.heading())
    .filter(found => found.meaning() is :category(_))
    .map(found => found.level)
    .min()
}

// For each block, the position of its release's heading, or none if it's in some other section.
pub fn releases_of(blocks: [Block]) -> List<Size?> {
  claim result.size == blocks.size

  category_level = category_level_of(blocks)
  var positions = List<Size?>(), current: Size? = none
  for at, block in blocks {
    if block.kind is :heading(found) {
      if opens_release(found) {
        current = at
      } else if current is some(start)
          and blocks[start].kind is :heading(release)
          and ends_release(found, release, category_level) {
        current = none
      }
    }

    positions.push(current)
  }

  positions
}

fn version_of(block: Block) -> Version? {
  if block.kind is :heading(found) { found.number?.version } else { none }
}

fn has_prerelease(blocks: [Block]) -> Bool {
  blocks.any(block => block.kind is :heading(found) and found.is_prerelease())
}

// The lines on which a version only ends a released entry. They'd be refused if they were pending,
// but a released section can't be mended, and a promotion has to carry all of a candidate's.
pub fn wrapped_in_releases(blocks: [Block]) -> List<Size> {
  var lines = List<Size>(), undecided = List<Size>(), release: Heading? = none
  if not (any at in 0..blocks.size { may_be_wrapped(blocks, at) }) { return lines }
  first_release = blocks.find_where(block => block.meaning() is some(:release)) else blocks.size
  category_level = category_level_of(blocks[first_release..])
  for at, block in blocks {
    :heading(found) = block.kind else continue
    if may_be_wrapped(blocks, at) {
      if release is not none { undecided.push(block.start) }
    } else if opens_release(found) {
      has_marks = not found.is_bare()
      if has_marks { lines.extend(undecided) }
      undecided.clear()

      // Above the first release, "1.5.0 (Unreleased)" is still pending.
      release = if has_marks and (at >= first_release or found.is_prerelease()) {
        found
      } else {
        none
      }
    } else if release is some(open)
        and not open.is_prerelease()
        and ends_release(found, open, category_level) {
      // A roadmap can be mended, and below "Long ago" a version may head an older release.
      release = none
    }
  }

  lines + undecided
}

// An open candidate is a pre-release that's higher than every stable version.
pub fn mark_candidates(edit blocks: [Block]) {
  if not has_prerelease(blocks) { return }
  owners = releases_of(blocks)
  var highest: Version? = none
  for at, block in blocks {
    if owners[at] == at and version_of(block) is some(own) and not own.is_prerelease() {
      if highest?.is_before(own) != false { highest = own }
    }
  }

  for at, owner in owners {
    start = owner else continue
    own = version_of(blocks[start]) else continue
    is_open = own.is_prerelease() and highest?.is_before(own) != false
    if is_open { blocks[at].candidate = blocks[start].start }
  }
}
