// Lays out the new changelog: the emptied unreleased section, the new one, and the links.
import time { Date }
import ./change { Change }
import ./changelog { Changelog, Parts }
import ./entries
import ./links
import ./mistake { Mistake }
import ./new_section
import ./outline { Block }
import ./style { Style }
import ./version { Kind, Version }

pub data Release {
  version: Version,
  section: Text,
  parts: Parts,  // the whole new changelog
}

fn text_of(lines: [Text], newline: Str) -> Text { lines.map(line => "{line}{newline}").join("") }

// What's left of the unreleased section: its heading, and whatever wasn't an entry.
fn emptied(log: Changelog, kept: [Block]) -> Text {
  var lines = List<Text>()
  if log.unreleased.first() is some(block)
      and block.kind is :heading(found)
      and found.meaning() is :unreleased {
    // A version that was penciled in, as in "1.3.0 (Unreleased)", is out of date now.
    lines = if found.number is none {
      log.lines[block.start..block.end]
    } else {
      style.underlined("{found.marks().0}Unreleased{found.marks().1}", found.underline)
    }

    lines.push("")
  }

  for at, block in kept {
    lines.extend(log.lines[block.start..block.end])
    if kept.get(at + 1)?.start != block.end { lines.push("") }
  }

  text_of(lines, log.newline)
}

// What has to follow this text for a heading to start after a blank line.
fn padding_after(text: Str, newline: Str) -> Text {
  if text.trim_prefix("\u{feff}").is_empty() { return "" }
  newline.repeat(max(2 - text[text.trim_end().size..].count("\n"), 0))
}

// The lines between the new section and what follows it.
fn divider(parts: Parts, look: Style) -> List<Text> {
  if parts.released.is_empty() {
    return List.filled(if parts.links.is_empty() { 0 } else { 1 }, "")
  }

  if look.rule is some(rule) { ["", rule, ""] } else { List.filled(look.spacing.above_release, "") }
}

// A promotion lists all that came after the highest stable release, so its link starts there.
fn base_for(kind: Kind, log: Changelog) -> links.Base? {
  if kind is not :promotion { return none }
  links.base_of(try log.highest_stable(), log.parts.links)
}

pub fn write(
  log: Changelog,
  kept: [Block],
  next: Version,
  date: Date,
  bullets: [List<Change>],
  kind: Kind,
) -> Release {
  claim result.version == next
  claim result.parts.preamble == log.parts.preamble
  claim result.parts.between.starts_with(log.parts.between)
  claim result.parts.released.starts_with(result.section)
  claim result.parts.released.ends_with(log.parts.released)

  look = style.of(log)
  base = base_for(kind, log)
  lines = new_section.lines(next, date, bullets, look, base)
  written = text_of(lines, log.newline)
  unreleased = emptied(log, kept)
  above = log.parts.preamble + unreleased + log.parts.between
  linked = links.Release { heading: lines[0], version: next, last: log.releases().first(), base }
  parts = Parts {
    preamble: log.parts.preamble,
    unreleased,
    between: log.parts.between + padding_after(above, log.newline),
    released: written + text_of(divider(log.parts, look), log.newline) + log.parts.released,
    links: links.updated(log.parts.links, linked, log.newline),
  }

  Release { version: next, section: written, parts }
}

// A note is free text, and could pass for a release's heading or hide one. The next run has to find
// just one more release, and nothing pending.
fn reads_back(log: Changelog, release: Release) -> Bool {
  // This mistake would name a line of a file that the maintainer never sees.
  again = changelog.read(log.name, release.parts.joined()) catch Mistake(_) { return false }
  again.versions() == [release.version] + log.versions()
    and entries.read(again, again.unreleased).changes.is_empty()
}

pub fn check_reads_back(log: Changelog, release: Release) {
  if not reads_back(log, release) {
    fail Mistake {
      origin: log.name,
      message: "the new section wouldn't read back as one release, so look for a heading or an open comment in the entries",
    }
  }
}
