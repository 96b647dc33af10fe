# cut-release

cut-release is a command for a maintainer who keeps a changelog by hand. On release day, it folds a folder of short
change notes, and the entries typed under "Unreleased", into a new dated section. It joins entries about the same
ticket, cancels what was reverted before release, and picks the next version from what's left. The new section
follows the file's own headings, dates, bullets and spacing, and the sections that you've released never change.

The next two sections are enough to start. Before you rely on it, look over the
[known misreadings](#known-misreadings). The [rules and their limits](#rules-and-their-limits) are there to be
looked up.

## Cutting a release

Build it with `stet release -o out/cut-release`, and put out/ on your PATH. Then run this in an empty folder. It
writes a changelog and three notes, and previews their release.

```sh
mkdir changelog.d
cat > CHANGELOG.md <<'END'
## Unreleased

- Add export to CSV (#41)
- Add live sync (#44)

## v1.4.0 (2026-11-02)

### Bug fixes

* Retry failed uploads (#30)
END
echo 'fixed: quote commas in its cells (#41)' > changelog.d/csv.md
echo 'revert: #44' > changelog.d/sync.md
echo 'revert: #30, which sent files twice' > changelog.d/uploads.md
cut-release --date 2027-01-06 --dry-run
```

```text
included CHANGELOG.md:3: Add export to CSV (#41)
canceled CHANGELOG.md:4: Add live sync (#44) [reverted by changelog.d/sync.md]
included changelog.d/csv.md: quote commas in its cells (#41)
canceled changelog.d/sync.md: Revert #44 [what it reverts wasn't released]
included changelog.d/uploads.md: Revert #30, which sent files twice
version 1.5.0 (minor)

## v1.5.0 (2027-01-06)

### Added

* Add export to CSV; quote commas in its cells (#41)

### Reverted

* Revert #30, which sent files twice
```

The report says what became of each change. The fix was joined with its feature, since both are about #41. Live sync
never shipped, so it's canceled along with its revert. #30 did ship, so its revert is announced.

Without `--dry-run`, the command prints the report, saves the section and **removes the notes**, canceled ones too.
If it's interrupted, run it again. The date is today's unless you give one, and `--changelog FILE` and
`--notes FOLDER` name other places. You can also [cut candidates](#candidates) such as 1.5.0-rc.1 and *promote* them
to a stable release, or [name the version](#naming-the-version) yourself with `--as`.

It exits with 0 for a release, 1 for a mistake in a note or the changelog or a version that's refused, 2 for
a bad option or a file that it can't use, and 3 if nothing survives. After 1 or 3, the changelog and notes are
as they were.

## What's proved and what's tested

Stet's compiler proves some rules for every input. The proofs start from what the program has read, and stop at what
it decides. In short, it's proved that released sections never change, that each change is listed once or canceled,
that a revert of something shipped gets its own entry, and that a surviving breaking change forces a major version.

**Reading and writing text are only tested.** That covers finding the notes, sections, candidates and entries, and
reading the options, the versions and each entry's category, marks, tickets and revert. It also covers telling whether
a quotation fits, and writing the section, links and report. So a misread line can still give a wrong release, and
it's worth looking over a dry run.

These are proved of every release that's cut. An *unclear* revert is an entry that may or may not be one, and a
*partial* revert says that it takes back only some of a change.

- The released sections are kept byte for byte. So is whatever is above them, apart from Unreleased.
- Each note and typed entry is in exactly one bullet, or else canceled and in none. In a promotion, so is each
  entry of the open candidates. Nothing else gets a bullet.
- Entries share a bullet just when they have the same first ticket. A revert never shares one, and nor does a
  candidate's entry that's carried as it stands. Telling which entries those are is only tested.
- A pending entry is canceled just when a pending revert names it, by a ticket or its words, and isn't reverted
  itself. A revert of pending entries alone is canceled with them.
- A pending revert of something shipped gets its own bullet, unless it's reverted itself. One that quotes only
  a pending entry just cancels it, even if other work on its ticket has shipped.
- A candidate's entry is left out only if a later revert, which isn't unclear, partial or reverted itself, has one
  of its tickets or quotes all of it. For a joined entry with semicolons between its parts, only its first ticket
  will do. That this is the ticket that joined them is only tested. A candidate's revert is left out by any of its
  own tickets or a quotation, or along with an entry that it names. That a promotion leaves out all that's
  reverted, and carries each revert that it should, is only tested.
- There's a release just when something survives. It's major, minor or patch by the most serious survivor,
  counting what a pending revert takes back. Weighing a carried revert is only tested.
- Unless you name it, the version is the lowest that's above all those in the file, and is at least that large a
  step from every stable one. So a breaking change forces a new major version. One in a candidate counts only
  in a promotion, and a revert of what only candidates shipped is a patch unless it's marked as breaking itself.
- A candidate's number is one more than the highest with its label and three numbers, or else 1.
- With `--as`, the release has exactly those three numbers. The same entries are included, carried, joined and
  canceled as without it.

These are proved of the command:

- The changelog that's saved is the release that was worked out, and no note is removed until it's saved. That
  the notes and the options other than `--as` reach that release, and which notes are removed, are only tested.
  So is a rerun's decision that an interrupted release was saved, and has only its notes left to remove.
- A dry run never saves or removes anything. A release that's refused for a mistake, or because
  nothing survives, saves nothing and removes no note.

These are checked on every run, and the release is refused otherwise:

- A candidate or a named version is higher than every version in the file. After a breaking change, a named
  version is a new major one.
- A pending entry that's an unclear revert would match no other entry, pending or shipped.
- A partial revert cancels no pending entry.
- A revert that cites a shipped ticket cancels no pending entry that's about none of its tickets.
- A pending revert isn't dropped while its first line mentions a shipped ticket that nothing it cancels mentions.
- The new file reads back with exactly one more release, which has the new version, and no pending entries.

The rest is only tested:

- Good input is accepted, and the new section follows the file's style. Generated releases in four styles are
  compared with a plain model, byte for byte. So is a second release that reverts what the first one wrote, and so is
  a run of candidates. Their promotion is compared by its report, its version and the entries that it announces.
- A good name is accepted. Generated releases, candidates and promotions with a name are compared with the
  same ones without, byte for byte. A promotion's link is tested by examples.
- A candidate's wording doesn't stop its promotion. That's tried with scrambled Markdown and each kind of refusal.
- A heading, a breaking mark or a revert is read rightly or refused, in thousands of wordings. So is a release's long
  title, and a line that looks like a breaking heading.
- A promotion doesn't drop a revert that mentions an older ticket.
- A scope that's no breaking mark changes no version, in a candidate, its promotion or a later revert.
- Two dots give the links that three would, and 2.0.0.post1 is followed as 2.0.0 would be.
- What a comment says changes nothing, in a note, an entry or a heading, and a typed entry keeps
  its comments. Generated releases with comments are compared with the same ones without.
- A development version gives the release that "Unreleased" would, and reStructuredText gives the one
  that Markdown would. A wrapped version is refused, or is part of its entry if that's released.
- Scrambled Markdown is refused only if it has something that could cause that refusal. The oldest release
  stays as it is while the links below it move on.
- Each note is included once despite a kill, a power cut, a failing disk or a second run at the same time.

Releasing 10,000 notes on a changelog of 100,000 entries takes about a second, and promoting that many about two.

## Writing changes

A note is a file with one change. Its category is a label, as in `fixed: …`, or part of its name, as
in `41.fixed.md` or `csv.fixed.md`. A typed entry takes the heading above it. Common synonyms such as
`feat` and `Bug Fixes` work too.

| Version | Categories |
|-|-|
| major | breaking, removed, and anything marked as in `fixed!:`, `BREAKING`, `**Breaking:**` or `(breaking)` |
| minor | added, changed, deprecated |
| patch | fixed, security, performance, documentation, other |

A ticket looks like `(#41)` or `(APP-41)`, and entries about the same one share a bullet. A revert is written like
any other change.

| Write | To revert |
|-|-|
| `revert: #44`, `Reverted live sync (#44)` | every entry about that ticket |
| `Revert "Add live sync"` | just the entry with those words |
| `Revert "Revert #44"` | that revert, which brings the change back |

A revert of something shipped gets its own entry. It's as serious as what it undoes, except that
taking back a stable release's feature is a removal. A revert that matches nothing is kept too, with a warning.
One that could be read in two ways stops the release, and so does a heading that may be a release's.

## Candidates

`--pre alpha`, `--pre beta` or `--pre rc` cuts the usual release as a numbered candidate, and `--promote` cuts
the stable one. In an empty folder:

```sh
mkdir changelog.d
printf '## 1.4.0 - 2026-11-02\n\n### Fixed\n\n- Retry failed uploads (#30)\n' > CHANGELOG.md
echo 'added: Export to CSV (#41)' > changelog.d/csv.md
echo 'added: Live sync (#44)' > changelog.d/sync.md
cut-release --date 2027-01-07 --pre rc    # version 1.5.0-rc.1 (minor)

echo 'fixed: quote commas (#41)' > changelog.d/csv.md
echo 'revert: #44' > changelog.d/sync.md
cut-release --date 2027-01-14 --pre rc    # version 1.5.0-rc.2 (patch)

echo 'fixed: Stop a crash on start (#47)' > changelog.d/crash.md
cut-release --date 2027-01-21 --promote --dry-run
```

The second candidate lists only the fix and the revert. The promotion has all that's new since 1.4.0:

```text
carried CHANGELOG.md:15: Export to CSV (#41)
canceled CHANGELOG.md:16: Live sync (#44) [reverted by CHANGELOG.md:9]
carried CHANGELOG.md:5: quote commas (#41)
canceled CHANGELOG.md:9: Revert #44 [what it reverts was only in a candidate]
included changelog.d/crash.md: Stop a crash on start (#47)
version 1.5.0 (minor)

## 1.5.0 - 2027-01-21

### Added

- Export to CSV; quote commas (#41)

### Fixed

- Stop a crash on start (#47)
```

## Naming the version

`--as VERSION` gives the release your three numbers, whether they're higher or lower than the ones that would
be picked. In an empty folder:

```sh
mkdir changelog.d
printf '## v0.9.3 - 2026-11-02\n\n### Fixed\n\n- Retry failed uploads (#30)\n' > CHANGELOG.md
echo 'added: Export to CSV (#41)' > changelog.d/csv.md
cut-release --date 2027-01-07 --as 1.0.0 --dry-run
```

```text
included changelog.d/csv.md: Export to CSV (#41)
version 1.0.0 (named)

## v1.0.0 - 2027-01-07

### Added

- Export to CSV (#41)
```

## Known misreadings

Most of these give no warning, so look over a dry run. The versions here are for a changelog whose last release is
1.4.0.

**The version can come out too high.**

- Another project's version in a released section can be counted on from, and `--as` can't go below it. That happens
  with a subheading such as `#### 3.12` or `### Bundled libfoo 7.2.1 (2026-10-01)`, with a quoted `> ## 7.2.1 - …`,
  and with a dated heading in a bullet's block of code.
- So can a version that has wrapped onto its own line, if a date follows it, if it has `---` below it, or if the line
  above is a version and a comma. Any wrapped version can, if the releases' headings have no `#` marks or underline.
  Then the pending entries below it are left out too.
- So can a roadmap's `### 2.0.0`, or a title such as `# Vue 3.0.0 bindings`. If that's at the top of the file, the new
  section goes above it. Below such a title, the entries under Unreleased are left out.
- "Nothing here yet", "None so far", "(empty)" and "TODO" under Removed give a major version. So do
  "Breaking changes: none", an unticked "- [ ] Breaking change", and BREAKING in a block of code.
- In a note's `~~~` block, a line `refactor!: example` gives a major version, and `removed: true` is refused as a
  second change. Between backticks, neither counts.
- Once a fix has shipped joined with a feature, as in "Export (#48); Quote commas (#50) (#41)", reverting just the fix
  gives 2.0.0.

**The version can come out too low.**

- "### Major Changes" is only minor, and "(backwards incompatible)" isn't a breaking mark.
- Two labeled lines with no bullets are one entry, of the first's kind. So "removed: …" directly below "fixed: …"
  ships as a patch.
- A revert of a pending change is dropped along with any "BREAKING CHANGE: …" of its own, and the report doesn't show
  that line.
- Reverting a shipped feature is only minor if it was a nested item, or if only its note's name made the ticket its
  own, as when `41.added.md` says "Live sync, as asked in #41 (#52)". A promotion then lists both it and its revert.
- `fix(ui, breaking): …` is cut as 2.0.0-rc.1, but the line that's written is no longer a breaking mark. Its promotion
  reports "2.0.0 (patch)".
- If you forget `--promote`, the stable release is cut without the candidates' entries, and their breaking changes
  don't count. Nothing is open after that, so they can't be promoted later.

**A change can be lost.**

- A wrapped line that's just a category's name becomes a heading. So "Documentation" is lost from the end of its
  entry, and "Remove" makes the entries below it breaking.
- Notes on one ticket that differ only in letter case or label are said once, though both are reported as included.
  So "The `-v` flag (#5)" hides "The `-V` flag (#5)", and an addition hides a deprecation with the same words.
- A mention in passing can be an entry's ticket. So `revert: #44` also cancels "Fix a crash that #44 exposed", and two
  entries that mention the color #333 are joined.
- A revert cancels more than you may mean. `revert: #44` drops all of "CSV export (#41) and live sync (#44)", and git's
  `Reapply "Sync (#44)"` too. A quotation cancels every entry that has its words and no ticket, in any letter case.
  The [limits of reverts](#reverts) have more such wordings.
- Joining keeps only one heading. An added "`--color` (#5)" and a removed "`--colour` (#5)" are both listed under
  Removed, and a security fix that's joined with a feature is only under Added.
- A heading of your own at the section's level ends it, with one warning. So the entries below `## Internal` stay out of
  the release, and a candidate's entries under GitHub's `## What's Changed` aren't carried.
- "## 1.5.0 (not released yet)" is taken for a release, so 1.5.1 follows without its entries. The same goes for
  "(not released)", "(to be released)", "(under development)", "(in progress)" and "- WIP".

**The wrong thing can be released.**

- A reverted change can stay announced. `revert: #44-#46` and `revert: #44; #46` cancel only #44, and "Undo sync (#5)"
  cancels nothing. "APP-44 Add sync" has no ticket, and an entry that ends with a link to `(#2-setup)` is about #2.
- With no Unreleased heading, a roadmap's "### Removals" or a "## Security" policy is moved into the release.
- An undated 1.5.0-dev that was published has its entries released again.
- A `TEMPLATE.md` or an editor's `#note.md#` is a note if it has a label. Under a category, a merge's `<<<<<<< HEAD`,
  a `<details>` tag and a footnote's definition each become a bullet.
- `--changelog pkg/CHANGELOG.md` still takes the current folder's notes, and removes them. Give `--notes` too.

**The new section can be misplaced, or have a broken heading or link.**

- A `date:` in front matter is taken for a release, so the section is saved inside the front matter. A changelog with
  its oldest release first gets the new one on top.
- HTML, a leading `[YANKED]`, strikethrough, a `:bug:` emoji or a reST label can be copied wrongly into a new heading.
- A new link can be wrong after an address in angle brackets, a tag such as `foo%401.4.0` or `v1.4.0-cli`, a heading
  of two numbers, an address that has the version twice, a comparison in another form, or a backport's link.

## Rules and their limits

This part is for looking things up. NOTES.md has the rules that must always hold, and some finer ones.

### Marks, scopes and comments

The words "breaking change" are a mark too, but not right after "no", "non", "not", "not a", "without" or
"without any". Other denials, such as "without a breaking change" and "Breaking changes: none", still give a major
version. In a heading, only "non" is a denial.

A line with no bullet is refused if it isn't read as a heading, but has `#` marks, is all bold or ends in a colon,
and as a heading would make the list below it breaking. That goes for "Removed APIs:" below "Fixed:", and for
"### Removed" in a fix's note. It's accepted if that whole list is breaking already. The limits:

- It goes by single words, so "Handle removed files in these cases:" above a list is refused too. Reword it.
- A line with a bullet, as in "- Removed APIs:", or with none of those marks, isn't refused, and doesn't make its
  list breaking. Nor does "### Major Changes".
- In a candidate, such a line only gets a warning when it's promoted, and doesn't raise the version.

A scope is kept, and doesn't count: `fix(ui): …` is written as "ui: …". One that's a category's name gets backticks,
as in `` `remove`: … ``. There are two exceptions. A scope that's a breaking mark counts, as `(breaking)` and
`(breaking change)` do. And `(revert)` makes its entry an unclear revert, as described below. The limits:

- A label that differs from the heading above it, or from its note's name, stays as it was written.
- A bare "remove: …" is a label. So it still counts in a candidate that was cut before scopes got backticks.

Nothing in a `<!-- comment -->` counts. A note's comments are left out of the report and the changelog,
and a note with nothing else is empty. A typed entry keeps its comments. Text in backticks or a code block isn't
a comment.

### Reverts

A revert that would be dropped as unreleased is refused if its first line mentions a shipped ticket that none of
the entries it cancels mentions. So "Revert the change from #30" in `60.reverted.md` doesn't just cancel #60. Put
#30 right after the verb if it's reverted. The limits:

- A harmless mention is refused too, as in "Revert #44, which broke #30". Move it to a later line. In a candidate,
  where it can't be moved, a promotion carries that revert with a warning, and lists #44 too.
- A ticket on a later line isn't looked at, and nor are words. If that note says only "Retry failed uploads", it
  cancels #60 and is dropped.
- A revert that also names something shipped or unknown gets its own entry, so it isn't checked.

"fix: revert sync (#5)" reads just like "fix: Revert button is red (#5)". Such an entry is *unclear*:
no label, name or heading calls it a revert, it opens with a form of "revert" and then plain words, and
it's under Added or Fixed, has a scope such as `ui:`, or goes on with "to". An entry whose scope is
`(revert)` is unclear too, whatever its words. It's refused if, as a revert,
it would match another entry, pending or shipped. Start it with `revert:`, or with another word. The limits:

- Anywhere else, as under Changed, "Reverted files keep their mode (#5)" is a revert, and cancels #5.
- An unclear entry that matches nothing is included. So "fix: revert sync", with no ticket, leaves
  "Live sync" announced.
- Only the first word counts, after any scope of one word. "Undo sync" and "We reverted sync" aren't reverts.

A revert cancels an entry whole. So one that would cancel something is refused if its first line says
"part of", "in part", "partly" or "partially" outside double quotes. Other wordings, such as "Revert half
of sync (#5)", and those words on a later line, still cancel all of it.

### Open candidates and promotion

A candidate is *open* while it's higher than every stable version. Its entries count as shipped, so a pending
revert of one gets its own entry. That's a patch, unless it has a breaking mark of its own or is filed as a
removal. `--pre` exits with 1 if the same three numbers already have a later label, or a pre-release in another
form, such as 1.5.0rc1. `--promote` exits with 1 if no candidate is open. Without it, nothing is carried.

An open candidate's numbers stand if they're already a large enough step from the highest stable version. After
1.4.0, a removal keeps 2.1.0-rc.1 at 2.1.0, and takes 1.5.0-rc.1 to 2.0.0. A feature keeps 1.5.1-rc.1 at 1.5.1.

A promotion copies the open candidates' entries, and leaves their sections as they are. If its link is a
comparison, that starts at the highest stable release, if there is one. The entries are joined and count toward
the version as if they were pending, but the version never goes back. Reverts differ:

- One in a candidate reaches only the candidates below it in the file. It's left out with their entries if
  that's all it names, and otherwise it's carried.
- A pending one leaves a candidate's entry out, and still gets its own.
- One that's partial, or quotes just one part of a joined entry, leaves nothing out. Both are listed.
- One that names tickets leaves out a joined entry only if it has the ticket that joined it. For
  "Export (#48); Quote commas (#50) (#41)", that's #41. A revert of #48 or #50 is listed beside the entry.
- An entry that would be refused over a revert if it were pending is carried as it stands, with a warning, and
  cancels nothing.

The limits:

- Any entry with a semicolon and a space is taken for a joined one, and the first ticket in its last parentheses
  for the one that joined it. So if you write "Export (#48); Quote commas (#50)" by hand, reverting #50 leaves
  out both. An older version of this command could write "A; B (#50, #41)" for parts that #41 had joined.
- A joined entry stays even if each part's own ticket is reverted, and all of it counts toward the version.
- A code fence or a comment that a candidate never closed can, rarely, stop its promotion.

### Names

A name is three whole numbers with no leading zeros, with or without a `v`. Anything else, such as `2.0` or
`2.0.0-rc.1`, exits with 2. The heading and links have a `v` if the file's do. `--as 2.0.0 --pre rc` cuts
2.0.0-rc.1 the first time, and `--as 2.0.0 --promote` carries the open candidates as usual.

If nothing survives, it exits with 3, whatever the name. Otherwise it exits with 1 in two more cases:

- The result isn't higher than every version in the changelog. The message names the highest.
- **A breaking change survives, and the name isn't a new major version.** Its first number has to be above 0,
  and above every stable release's. After 1.4.0, both 2.0.0 and 3.1.0 will do, and 1.5.0 won't.

The name isn't remembered. So if you cut a tweak under Changed as 1.4.1-rc.1, give `--as 1.4.1` again when you
promote it, or you'll get 1.5.0.

### The changelog

An undated heading above every release, whose version ends in `-dev`, `-wip`, `-SNAPSHOT` or `.dev0`, is
the Unreleased section. Its version is dropped, and the heading becomes "Unreleased". The limits:

- Only those four endings count, in just that letter case. `-rc.1`, `-dev.3` and `-snapshot` are releases.
- With a date, or below an Unreleased section or a release, it's a release, and its entries stay.
- So if you published a 1.5.0-dev, give its heading a date, or its entries will be released again.

A version alone on an unindented line, directly below an unreleased entry or a roadmap's item, is refused
if the next release's heading has `#` marks or an underline. Indent it, or put a blank line above it if it's
a release. In a released entry, stable or not, it's part of that entry, unless that section's heading or the
next has no such marks.

Unless the next release's heading has `#` marks or an underline, a pending paragraph is refused if it opens with a
version, or with "Version" and one, since it may be a release's long title. A pending bullet is always refused if
its line is just a version and a date, like `* **1.4.0** (2026-11-02)`. The limits:

- A long title is still released again as an entry if the next heading has marks, if it opens with another word
  such as "Release", or if it's indented in an entry or has no blank line between it and one.
- So is a nested bullet, or one that has a title as well, or no date.

Three numbers followed by `.postN`, `.Final` or `.RELEASE` are a stable release with those numbers, and the new
heading doesn't copy the ending. Only those three count, in just that letter case. `2.0.post1`, `2.0.0-Final` and
`2.0.0.GA` are pre-releases of 2.0.0.

A link such as `compare/v1.3.0...v1.4.0` moves on to the new version, and keeps its three dots or its two. So does
Unreleased's, but only at the foot of the file. A comparison with no `/compare/` in its address gets no new link.

In a changelog whose name ends in `.rst`, a line of `~` or `^` directly below a heading's text is its
underline, like one of `-` or `=`. New headings get the same underline, as long as their text. The limits:

- It goes by the name alone. In any other file, `~~~` opens a block of code.
- An underline has at least three marks, and other marks, such as `*` or `"`, aren't underlines.
- An overline stays with its heading, but isn't copied to new ones.
- With no category heading to follow, one below a release's `-` is underlined with `~`.
- The rest is read as Markdown, so `..` doesn't start a comment.

## Working on the code

`stet test` runs the tests, and `stet prove` proves the claims. Start at `cut` in src/release.stet, which works out a
whole release. Its claims are in the order of NOTES.md's rules.

| To change how it | Look in src/ at |
|-|-|
| reads the changelog | changelog, changelog_checks, outline, heading, release_blocks, wrapped |
| reads a note or an entry | notes, entries, change, labels, nesting, lookalikes |
| reads a revert | verbs, targets, quote_marks |
| passes over comments and code | comments, code_blocks |
| decides what's canceled and joined | decision, reverts, revert_checks, plan, promotion, history, lookup, quotation |
| chooses the version | numbering, version |
| writes the release | layout, new_section, style, links, report |
| reads and saves files | main, folder, saving |

The tests in src/command/ run the whole command on a simulated machine, and the scripts in test/ run the built one.
