# Notes

## Rules that must always hold

1. A section that I've already released, a candidate's too, never changes by a single byte.
2. If a breaking change survives, I get a new major version, even if I name it. That's any whose first number
   is above 0 and above every stable release's, so 1.0.0 is one after 0.4.2, and 2.1.0 is one after 1.4.0.
3. Reverting something that I've shipped always gets its own entry, unless that revert is reverted too. Then the
   two are canceled. A promotion doesn't repeat a candidate's revert of what only candidates shipped.
4. Each of my pending notes and entries is included once, or reported as canceled, even if the
   command is interrupted and I run it again.
5. Nothing is canceled unless it was reverted, or is the revert that did it. Nothing that stays
   reverted is announced, or raises the version, unless a promotion has to carry it as it stands.
6. The new version is higher than every version in my changelog, candidates included.
7. A dry run or a refused release leaves my changelog and notes as they were.
8. Nothing is canceled, or announced though reverted, on the word of an unclear revert. One in a
   candidate can't be mended, so a promotion lists both it and what it may revert.
9. What a comment says never changes my version, or what's joined or canceled.
10. A promotion announces each entry of my open candidates exactly once, unless a revert cancels it and
    the report says so.
11. A release that's cut with `--as` has exactly the three numbers that I named.
12. Naming a version never changes which entries are included, carried, joined or canceled.
13. No revert is dropped as unreleased while its first line mentions a shipped ticket that what it cancels
    doesn't. A candidate's "Revert #44, which broke #30" is carried with a warning, and #44 is listed too.
14. Reverting one part's own ticket never takes the other parts out of a promotion.
15. A scope never changes my version, in a candidate or its promotion, unless it's a breaking mark. Then it
    counts, as `(breaking)`, `(breaking change)` and `(ui, breaking)` do. `(incompatible changes)` is no mark.

## Other rules

These are the ones that neither SPEC.md nor README.md gives.

Versions:

- With no release in the file, the version counts on from 0.0.0.
- A number has to be below 2^63 - 1, in a heading or in `--as`. The `v` in `--as` is in lower case.
- A candidate's label counts only as `-alpha.N`, `-beta.N` or `-rc.N`, in lower case, with no zero before N.
  Anything else is another form. A `+build` after a label, `.postN`, `.Final` or `.RELEASE` is ignored.
- In a heading that has another date and no other version, 1.2.2024 or 2024.3.15 is the version.
  By itself, that's refused in the newest release's heading, and so is a lone number such as v2.

Candidates:

- Any pre-release can be an open candidate, whatever its label, and even if it's yanked. With no stable
  version, they all are.
- A candidate's section ends at the next release, or at a heading such as "License" at its own level or
  above. Where categories are at that level too, only a heading that may be a release's ends it.
- What isn't an entry, such as a candidate's introduction, isn't carried, and gets a warning.
- Something is older than the candidates if any other released section has it, even a backport above them.
  For rule 13, only such a ticket has shipped before a candidate's revert.
- A candidate's entry also counts as joined if it repeats its ticket, as in "A (#41, #48) (#41, #50)". Where the
  ticket that joined it would be misread, a candidate says that again at the end: "A; B (#50, #41) (#41)".
- A clear revert can leave out an entry that would be carried as it stands, unless that would take a nested item
  about another ticket with it. Then both are listed.
- A carried entry's further lines are indented more if one could pass for a release's heading. A heading of
  the author's own that could, or that opens code or a comment, gives way to its category's. The promotion is
  refused if a fence or a comment that a candidate left open would hide a released heading.
- A candidate's revert that's carried is as serious as a pending one. One that may not be a revert counts
  by its heading, if it could be about another entry.
- A promotion's link starts at the first in the file of two stable releases with the same numbers, such as
  2.0.0.post1 and 2.0.0. That release's tag is the one in its own link, or else is written like the new tag.

Notes:

- Hidden files, a README and backups (`~`, `.bak`, `.orig`, `.rej`) aren't notes, and stay.
- A subfolder, a link, or a note that's empty, has no category or holds two changes stops the release.
- The usual folder may be missing. One that's named may not, and the changelog can't be inside it.
- A note that's edited during a release, or after an interrupted one, stays pending.
- A run that finishes an interrupted release does only that, whatever version it names. If the changelog has
  been edited and doesn't have that release's section word for word, it refuses, and says what to do.

Categories and marks:

- With no heading or label, a typed entry's first word, such as Add, Fix, Deprecate or Remove, gives the category.
  Otherwise it's Changed.
- An entry stays under its heading unless its label has a `!`. The most serious of its heading, its label and the
  labels in its nested list counts toward the version.
- Of several categories in headings or in a note's name, Reverted counts, or else the most serious.
  "Changed" above another category doesn't count.
- A heading of the author's own is kept. If no word of it names a category, its entries are patches,
  with a warning. Nested headings are combined, as in "Added: CLI".
- A line that opens like `refactor!:` marks its entry as breaking, whatever its type.
- A scope also gets backticks if it would otherwise be read as a verb or a mark, as `(revert button)` and `(api!)`
  would.
- Comments, link definitions and prose under no category stay under Unreleased. Empty category headings and
  placeholders such as "- None" or "No breaking changes" are dropped, but a placeholder that has a comment stays.
- The list below a line that only looks like a heading is the first one before the next heading, even past prose.
  For a line that's indented in an entry, it's a nested list, or else a bullet directly below. It's breaking
  already if each of its entries is, apart from placeholders.

Comments:

- A `<!--` that's never closed is plain text. So is one in the middle of a line, if a later line has
  another before the `-->`.
- A comment that opens in the middle of a line goes on past its entry or heading only if its `-->` starts
  or ends a line. It never hides a release's heading.
- A code block, which has no comments, is fenced, or else indented by four more columns than its list, below a
  blank line.
- A comment in a heading isn't copied to the new section. One in or before a label that's dropped goes at the start
  of its entry. When entries are joined, one that was in or after the tickets, or in repeated wording, goes at
  the end.

Tickets:

- An entry is about the ticket in its note's name, those in its last parentheses, and any just before
  them, as in "Themes (#40) (#12)". With none of these, it's about the ticket in a "(closes #12)", or
  the one that it opens with, or else its first `#12`. It's joined by the first of them, and a revert of
  any of them cancels it.
- A joined entry goes under the heading of its most serious part. Repeated wording is said once.
- Once a joined entry is released, a quotation can name any of its parts, and it's about the tickets of them all,
  except when a promotion leaves it out.
- A nested list is part of its entry, even under "- Added:", so its items aren't joined by ticket. The release is
  refused if a later line of an entry is a revert, or if a revert would treat an entry and an item with another
  ticket differently.
- Any mention of a ticket in a released section, outside a comment, counts as shipped.

Reverts:

- A revert names the tickets right after its verb, or else those in its first parentheses or its note's
  name, or else the entry with its words. A further ticket in parentheses is the revert's own. A revert never names
  itself, or another that says the same.
- A revert is refused if it goes on to another ticket or quotation, as in `Revert "A" and "B"`, unless
  they're a plain list of tickets after its verb. So is "Revert A (#5), which broke B (#7)", and so are reverts
  that undo each other in a circle.
- A quotation may leave out an entry's tickets or give more, but not give others. One that fits no entry falls back
  on its ticket. A pending one is refused if it fits entries about different tickets, or cites a shipped ticket
  but fits an entry without it. That goes for pending entries, and in a promotion for the candidates' too.
- Notes have no order, so a revert of a ticket cancels all its pending entries, even later ones, and even if it gets
  its own entry for shipped ones. To land the change again, revert the revert, or delete its note.
- Each shipped entry that a revert undoes counts by itself. So if both a candidate and a stable release shipped its
  ticket, it's as serious as undoing the stable one. A revert whose seriousness can't be told is minor.
- A revert's own breaking mark is one outside its quotation, or its filing under Breaking or Removed. A revert of
  pending changes only is dropped even if it has one.
- For rule 13, a canceled entry may mention the ticket on any line. The ticket in a note's name counts as the
  end of its first paragraph.
- A `fix!:` label calls its entry a fix, so "fix!: revert sync (#5)" is unclear. So is an entry whose scope opens
  with "revert", "reverts" or "reverted", until that's in backticks. "Reverting" can make an entry unclear, but never
  makes it a revert.
- An unclear revert that matches nothing is an ordinary entry if its verb is in emphasis, follows a
  scope, or is "Revert" or "Reverts" under Added or Fixed. Otherwise it's a revert, with a warning.

The changelog:

- The newest release comes first. An Unreleased section below a release is refused, as is a second
  one, or code or a comment in it that hides a release's heading.
- Lines end in LF or CR LF. A CR alone above the newest release is refused.
- A heading is unreleased if it says so, even with a date, or if it has a version with a remark such as
  "in development" or a blank date such as 2027-XX-XX. That version is dropped.
- With no Unreleased heading, entries under a category's heading are pending, and count as an Unreleased section.
  A paragraph above them that opens with a version is then refused like a pending one.
- A development version counts as dated if its heading has a year, three numbers besides the version,
  or the word "yanked". One in the file's title, as in "# Changelog of 1.5.0-dev", is passed over.
- A wrapped version, which may be written as "v7.2.1" or "version 7.2.1", is refused below any list, prose or code
  above the releases, apart from the prose and code of the file's introduction. In a roadmap below a stable release,
  it's refused if it's higher than that release. Under a development version, or in a roadmap directly below a
  pre-release, it's part of its entry. In looking for the next release's heading, other versions with no blank line
  above them are passed over, since they may have wrapped too.
- A line above the releases that has a new version, but doesn't read as a release's heading, is refused
  if it starts like the newest release's or is at its level, or if no release was found. Above
  "## 1.2.0", "### 1.3.0 Otter" is and "### Node 18.0.0" isn't. A date and `#` marks make it a release.
- A bullet is just a version and a date if its first line would be a dated release's heading without the bullet,
  as "1.4.0, released on 2026-11-02" and "1.4.0 (November 2026)" would.
- The new heading always has a date, which is today's in the local time zone unless it's given. If the
  old dates don't show whether the day or the month comes first, it's written as 2027-01-06.
- In a `.rst` file that uses `~` or `^`, each new underline below the first section's heading is a level
  deeper. Four or more of those marks under no text are a rule. With no heading to follow, categories
  get `^` below a release's `~`, and `~` below its `^`.
- The link definitions at the foot of the file belong to no section. The new version's is added there. One that's
  commented out is left alone, and a link that's no comparison doesn't become one.
