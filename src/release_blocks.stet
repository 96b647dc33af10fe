// Tells which release each block belongs to.
import ./heading { Heading }
import ./outline { Block }
import ./version { Version }

pub fn opens_release(found: Heading) -> Bool {
  found.meaning() is :release or (found.number is not none and found.meaning() is :unreleased)
}

// "## License" is no part of the release above it, unless the categories are at that level too.
pub fn ends_release(found: Heading, release: Heading, category_level: Int?) -> Bool {
  is_like_category = found.is_bare() or (category_level is some(level) and level <= found.level)
  found.level <= release.level
    and found.meaning() is :unknown
    and (not is_like_category or found.may_be_release([copy release]))
}

pub fn category_level_of(blocks: [Block]) -> Int? {
  blocks
    .filter_map(block => block.heading())
    .filter(found => found.meaning() is :category(_))
    .map(found => found.level)
    .min()
}

// For each block, the position of its release's heading, or none if it's in some other section.
pub fn releases_of(blocks: [Block]) -> List<Size?> {
  claim result.size == blocks.size

  category_level = category_level_of(blocks)
  var positions = List<Size?>(), current: Size? = none
  for at, block in blocks {
    if block.kind is :heading(found) {
      if opens_release(found) {
        current = at
      } else if current is some(start)
          and blocks[start].kind is :heading(release)
          and ends_release(found, release, category_level) {
        current = none
      }
    }

    positions.push(current)
  }

  positions
}

fn version_of(block: Block) -> Version? {
  if block.kind is :heading(found) { found.number?.version } else { none }
}

fn has_prerelease(blocks: [Block]) -> Bool {
  blocks.any(block => block.kind is :heading(found) and found.is_prerelease())
}

// An open candidate is a pre-release that's higher than every stable version.
pub fn mark_candidates(edit blocks: [Block]) {
  if not has_prerelease(blocks) { return }
  owners = releases_of(blocks)
  var highest: Version? = none
  for at, block in blocks {
    if owners[at] == at and version_of(block) is some(own) and not own.is_prerelease() {
      if highest?.is_before(own) != false { highest = own }
    }
  }

  for at, owner in owners {
    start = owner else continue
    own = version_of(blocks[start]) else continue
    is_open = own.is_prerelease() and highest?.is_before(own) != false
    if is_open { blocks[at].candidate = blocks[start].start }
  }
}
