// The links from release headings to their tags or comparisons.
import ./heading { Heading }
import ./outline
import ./version { Version }

// Splits a comparison into what's before its two or three dots, the dots, and what's after them.
fn cut_at_dots(address: Str) -> (Str, Str, Str)? {
  for start in 0..address.size {
    // The dots of "../" only lead up a folder.
    if address.bytes[start..].starts_with("..") and address.get(start + 2) != '/' {
      end = address.bytes.skip(start, ".")
      return (address[..start], address[start..end], address[end..])
    }
  }

  none
}

// Makes the address for a new release from the address of the last one, whose version is `last`.
pub fn following(address: Str, last: Str, next: Version) -> Text? {
  if cut_at_dots(address) is some((before, dots, last_tag)) and last_tag.contains(last) {
    (site, some(_)) = before.cut_last_text("/compare/") else return none
    return "{site}/compare/{last_tag}{dots}{last_tag.replace(last, "{next}")}"
  }

  (before, some(after)) = address.cut_last_text(last) else return none
  "{before}{next}{after}"
}

// The stable release that a promotion is compared with. Its own link may show its tag.
pub type Base { version_text: Text, tag: Text? }

pub fn base_of(stable: Heading, definitions: Str) -> Base? {
  address = stable.address else defined_address(stable, definitions)
  Base {
    version_text: try stable.version_text(),
    tag: if address is some(own) { tag_in(own, try stable.number?.version) } else { none },
  }
}

fn defined_address(release: Heading, definitions: Str) -> Text? {
  lines = definitions.split_inclusive('\n').map(line => copy line)
  (try find_definition(lines, try label_in(release.line))).1
}

// The "v1.2.0" of ".../compare/v1.1.0...v1.2.0" or ".../tag/v1.2.0", if it's that version's.
fn tag_in(address: Str, version: Version) -> Text? {
  tag = try (cut_at_dots(address)?.2 else address.cut_last_text("/tag/").1)
  number = try (heading.find_version(tag) catch heading.TooLarge(_) { none })
  if number.version == version { tag[..number.end] } else { none }
}

// If the address of `next` is a comparison, and there's a base, it starts from that.
pub fn compared_with(base: Base?, address: Str, next: Version) -> Text {
  stable = base else return address
  (site, some(range)) = address.cut_last_text("/compare/") else return address
  (_, dots, tag) = cut_at_dots(range) else return address
  (prefix, some(_)) = tag.cut_last_text("{next}") else return address
  "{site}/compare/{stable.tag else "{prefix}{stable.version_text}"}{dots}{tag}"
}

// The "1.2.0" of "## [1.2.0] - 2024-03-15".
fn label_in(line: Str) -> Str? {
  (label, some(_)) = (try line.cut('[').1).cut(']') else return none
  label
}

// One that's commented out doesn't count.
fn find_definition(lines: [Text], label: Str) -> (Size, Text)? {
  var is_in_comment = false
  for at, line in lines {
    if is_in_comment or line.trim_start().starts_with("<!--") {
      is_in_comment = not line.contains("-->")
    } else if outline.definition_of(line) is some((name, address))
        and name.equals_no_case_ascii(label) {
      return (at, address)
    }
  }

  none
}

// Returns the addresses that follow ".../compare/v1.2.0...HEAD": the release's, and Unreleased's.
fn split_comparison(address: Str, next: Version) -> (Text, Text)? {
  (before, dots, branch) = try cut_at_dots(address)
  (site, some(last_tag)) = before.cut_last_text("/compare/") else return none
  number = try (heading.find_version(last_tag) catch heading.TooLarge(_) { none })
  tag = "{last_tag[..number.start]}{next}"
  ("{before}{dots}{tag}", "{site}/compare/{tag}{dots}{branch}")
}

pub data Release { heading: Text, version: Version, last: Heading?, base: Base? = none }

// Adds the new heading's definition to those at the foot of the file, and moves Unreleased's on to
// the new tag. No other definition is touched.
pub fn updated(definitions: Str, release: Release, newline: Str) -> Text {
  var lines = definitions.split_inclusive('\n').map(line => copy line)
  if new_definition(edit lines, release, newline) is some((at, address))
      and label_in(release.heading) is some(label)
      and find_definition(lines, label) is none {
    lines.insert(at, "[{label}]: {compared_with(release.base, address, release.version)}{newline}")
  }

  lines.join("")
}

// Returns where the new definition goes, and its address.
fn new_definition(edit lines: List<Text>, release: Release, newline: Str) -> (Size, Text)? {
  if find_definition(lines, "unreleased") is some((at, address))
      and split_comparison(address, release.version) is some((own, moved)) {
    lines[at] = "{lines[at].cut(':').0}: {moved}{newline}"
    return (at + 1, own)
  }

  last = try release.last
  (at, address) = try find_definition(lines, try label_in(last.line))
  (at, try following(address, try last.version_text(), release.version))
}
