// Tells the maintainer what became of each change.
import printf
import ./change { Change }
import ./layout { Release }
import ./plan { Fate }
import ./release { Cut }

fn line_for(each: Change, fate: Fate, changes: [Change]) -> Text {
  text = each.written().0.replace("\n", " ")
  printf.replace_control_chars(match fate {
    :included if each.candidate is not none => "carried {each.origin}: {text}"
    :included => "included {each.origin}: {text}"
    :reverted(by) => "canceled {each.origin}: {text} [reverted by {changes[by].origin}]"
    :spent if each.candidate is not none =>
      "canceled {each.origin}: {text} [what it reverts was only in a candidate]"
    :spent => "canceled {each.origin}: {text} [what it reverts wasn't released]"
  })
}

// A line for each change, and then one with the version.
pub fn text(done: Cut) -> Text {
  var written = ""
  for at, each in done.changes {
    written.add("{line_for(each, done.plan.fates[at], done.changes)}\n")
  }

  if (done.release, done.plan.bump) is (some(made), some(bump)) {
    written.add("version {made.version} ({if done.is_named { "named" } else { bump.name }})\n")
  }

  written
}

// The new section, made safe to show on a terminal.
pub fn preview(made: Release) -> Text {
  lines = made.section.lines().map(line => printf.replace_control_chars(line.replace("\t", "    ")))
  "\n{lines.join("\n")}\n"
}
