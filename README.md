# cut-release

Folds a folder of pending change notes, and the entries typed under "Unreleased", into a new dated
section of a hand-written changelog. It joins entries about the same ticket, cancels what was
reverted before release, and picks the version from what's left. The section follows the file's own
headings, dates, bullets and spacing.

Build it with `stet release -o out/cut-release`, and put out/ on your PATH.

## A release

```sh
mkdir changelog.d
cat > CHANGELOG.md <<'END'
## Unreleased

- Add export to CSV (#41)
- Add live sync (#44)

## v1.4.0 (2026-11-02)

### Bug fixes

* Retry failed uploads (#30)
END
echo 'fixed: quote commas in its cells (#41)' > changelog.d/csv.md
echo 'revert: #44' > changelog.d/sync.md
echo 'revert: #30, which sent files twice' > changelog.d/uploads.md
cut-release --date 2027-01-06 --dry-run
```

```text
included CHANGELOG.md:3: Add export to CSV (#41)
canceled CHANGELOG.md:4: Add live sync (#44) [reverted by changelog.d/sync.md]
included changelog.d/csv.md: quote commas in its cells (#41)
canceled changelog.d/sync.md: Revert #44 [what it reverts wasn't released]
included changelog.d/uploads.md: Revert #30, which sent files twice
version 1.5.0 (minor)

## v1.5.0 (2027-01-06)

### Added

* Add export to CSV; quote commas in its cells (#41)

### Reverted

* Revert #30, which sent files twice
```

Without `--dry-run`, it prints the report, saves the section and **removes the notes**, canceled ones
too. If it's interrupted, run it again. `--changelog FILE` and `--notes FOLDER` name other places.

It exits with 0 for a release, 1 for a mistake in a note or the changelog or a version that's refused, 2 for
a bad option or a file that it can't use, and 3 if nothing survives. After 1 or 3, the changelog and notes are
as they were.

## Candidates

`--pre alpha`, `--pre beta` or `--pre rc` cuts the usual release as a numbered candidate, and `--promote` cuts
the stable one. In an empty folder:

```sh
mkdir changelog.d
printf '## 1.4.0 - 2026-11-02\n\n### Fixed\n\n- Retry failed uploads (#30)\n' > CHANGELOG.md
echo 'added: Export to CSV (#41)' > changelog.d/csv.md
echo 'added: Live sync (#44)' > changelog.d/sync.md
cut-release --date 2027-01-07 --pre rc    # version 1.5.0-rc.1 (minor)

echo 'fixed: quote commas (#41)' > changelog.d/csv.md
echo 'revert: #44' > changelog.d/sync.md
cut-release --date 2027-01-14 --pre rc    # version 1.5.0-rc.2 (patch)

echo 'fixed: Stop a crash on start (#47)' > changelog.d/crash.md
cut-release --date 2027-01-21 --promote --dry-run
```

The second candidate lists only the fix and the revert. The promotion has all that's new since 1.4.0:

```text
carried CHANGELOG.md:15: Export to CSV (#41)
canceled CHANGELOG.md:16: Live sync (#44) [reverted by CHANGELOG.md:9]
carried CHANGELOG.md:5: quote commas (#41)
canceled CHANGELOG.md:9: Revert #44 [what it reverts was only in a candidate]
included changelog.d/crash.md: Stop a crash on start (#47)
version 1.5.0 (minor)

## 1.5.0 - 2027-01-21

### Added

- Export to CSV; quote commas (#41)

### Fixed

- Stop a crash on start (#47)
```

A candidate is *open* while it's higher than every stable version. Its entries count as shipped, so a pending
revert of one gets its own entry. That's a patch, unless it has a breaking mark of its own or is filed as a
removal. `--pre` exits with 1 if the same three numbers already have a later label, or a pre-release in another
form, such as 1.5.0rc1. `--promote` exits with 1 if no candidate is open. Without it, nothing is carried.

A promotion copies the open candidates' entries, and leaves their sections as they are. If its link is a
comparison, that starts at the highest stable release, if there is one. The entries are joined and count toward
the version as if they were pending, but the version never goes back. Reverts differ:

- One in a candidate reaches only the candidates below it in the file. It's left out with their entries if
  that's all it names, and otherwise it's carried.
- A pending one leaves a candidate's entry out, and still gets its own.
- One that's partial, or quotes just one part of a joined entry, leaves nothing out. Both are listed.
- An entry that would be refused if it were pending is carried as it stands, with a warning, and cancels nothing.

There's one limit. A code fence or a comment that a candidate never closed can, rarely, stop its promotion.

## Naming the version

`--as VERSION` gives the release your three numbers, whether they're higher or lower than the ones that would
be picked. In an empty folder:

```sh
mkdir changelog.d
printf '## v0.9.3 - 2026-11-02\n\n### Fixed\n\n- Retry failed uploads (#30)\n' > CHANGELOG.md
echo 'added: Export to CSV (#41)' > changelog.d/csv.md
cut-release --date 2027-01-07 --as 1.0.0 --dry-run
```

```text
included changelog.d/csv.md: Export to CSV (#41)
version 1.0.0 (named)

## v1.0.0 - 2027-01-07

### Added

- Export to CSV (#41)
```

A name is three whole numbers with no leading zeros, with or without a `v`. Anything else, such as `2.0` or
`2.0.0-rc.1`, exits with 2. The heading and links have a `v` if the file's do. `--as 2.0.0 --pre rc` cuts
2.0.0-rc.1 the first time, and `--as 2.0.0 --promote` carries the open candidates as usual.

If nothing survives, it exits with 3, whatever the name. Otherwise it exits with 1 in two more cases:

- The result isn't higher than every version in the changelog. The message names the highest.
- **A breaking change survives, and the name isn't a new major version.** Its first number has to be above 0,
  and above every stable release's. After 1.4.0, both 2.0.0 and 3.1.0 will do, and 1.5.0 won't.

The name isn't remembered. So if you cut a tweak under Changed as 1.4.1-rc.1, give `--as 1.4.1` again when you
promote it, or you'll get 1.5.0.

## Writing changes

A note is a file with one change. Its category is a label, as in `fixed: …`, or part of its name, as
in `41.fixed.md` or `csv.fixed.md`. A typed entry takes the heading above it. Common synonyms such as
`feat` and `Bug Fixes` work too.

| Version | Categories |
|-|-|
| major | breaking, removed, and anything marked as in `fixed!:`, `BREAKING`, `**Breaking:**` or `(breaking)` |
| minor | added, changed, deprecated |
| patch | fixed, security, performance, documentation, other |

Nothing in a `<!-- comment -->` counts. A note's comments are left out of the report and the changelog,
and a note with nothing else is empty. A typed entry keeps its comments. Text in backticks or a code block isn't a comment.

A ticket looks like `(#41)` or `(APP-41)`.

| Write | To revert |
|-|-|
| `revert: #44`, `Reverted live sync (#44)` | every entry about that ticket |
| `Revert "Add live sync"` | just the entry with those words |
| `Revert "Revert #44"` | that revert, which brings the change back |

A revert of something shipped gets its own entry. It's as serious as what it undoes, except that
taking back a stable release's feature is a removal. A revert that matches nothing is kept too, with a warning.
One that could be read in two ways stops the release, and so does a heading that may be a release's.

"fix: revert sync (#5)" reads just like "fix: Revert button is red (#5)". Such an entry is *unclear*:
no label, name or heading calls it a revert, it opens with a form of "revert" and then plain words, and
it's under Added or Fixed, has a scope such as `ui:`, or goes on with "to". It's refused if, as a revert,
it would match another entry, pending or shipped. Start it with `revert:`, or with another word. The limits:

- Anywhere else, as under Changed, "Reverted files keep their mode (#5)" is a revert, and cancels #5.
- An unclear entry that matches nothing is included. So "fix: revert sync", with no ticket, leaves
  "Live sync" announced.
- Only the first word counts, after any scope of one word. "Undo sync" and "We reverted sync" aren't reverts.

A revert cancels an entry whole. So one that would cancel something is refused if its first line says
"part of", "in part", "partly" or "partially" outside double quotes. Other wordings, such as "Revert half
of sync (#5)", and those words on a later line, still cancel all of it.

NOTES.md has the finer rules.

## The changelog

An undated heading above every release, whose version ends in `-dev`, `-wip`, `-SNAPSHOT` or `.dev0`, is
the Unreleased section. Its version is dropped, and the heading becomes "Unreleased". The limits:

- Only those four endings count, in just that letter case. `-rc.1`, `-dev.3` and `-snapshot` are releases.
- With a date, or below an Unreleased section or a release, it's a release, and its entries stay.
- So if you published a 1.5.0-dev, give its heading a date, or its entries will be released again.

A version alone on an unindented line, directly below an unreleased entry or a roadmap's item, is refused
if the next release's heading has `#` marks or an underline. Indent it, or put a blank line above it if it's
a release. In a released entry, stable or not, it's part of that entry, unless that section's heading or the
next has no such marks.

In a changelog whose name ends in `.rst`, a line of `~` or `^` directly below a heading's text is its
underline, like one of `-` or `=`. New headings get the same underline, as long as their text. The limits:

- It goes by the name alone. In any other file, `~~~` opens a block of code.
- An underline has at least three marks, and other marks, such as `*` or `"`, aren't underlines.
- An overline stays with its heading, but isn't copied to new ones.
- With no category heading to follow, one below a release's `-` is underlined with `~`.
- The rest is read as Markdown, so `..` doesn't start a comment.

## How sure it is

Proved of every release that's cut, with where each proof stops:

- The part of the file that was found to be released is carried over byte for byte, and so are the
  title and any other section above it, apart from Unreleased. Finding those parts, and updating the
  link definitions below them, are only tested.
- Each note and each typed entry that was found becomes one change. So does each entry that was found in
  the open candidates, in a promotion alone, and there are no others. Listing the notes, finding the open
  candidates and the entries, and reading a change's category, marks, tickets and revert are only tested.
- Each change is put in exactly one bullet, or else canceled and put in none. Changes share a bullet
  just when they have the same first ticket and aren't reverts, apart from a candidate's entries that are
  carried as they stand. Telling which those are, and writing the bullets and the report, are only tested.
- A pending change is canceled just when a pending revert that still stands names it, by a ticket or by its
  words, or when it's a revert of pending changes only. A revert that cites a shipped ticket never cancels a
  pending change that's about none of its tickets. Whether a quotation's words fit an entry is only tested.
- A candidate's entry is canceled only if a revert that still stands, and is pending or in a later
  candidate, has one of its tickets or quotes all of it. Or else it's a revert itself, and an entry that it
  names is canceled too. That all that's reverted is left out, and that a revert is carried when it should
  be, are only tested, and so is putting the candidates in order.
- An entry that was read as an unclear revert cancels nothing. If it's pending, then as a revert it would
  match no other entry, pending or shipped. A revert that was read as partial cancels nothing. Telling which
  entries are unclear or partial is only tested.
- A pending revert gets a bullet to itself if it names a ticket that a released section mentions outside a comment,
  or quotes a released entry, unless it's reverted in its turn. One that quotes only a pending entry just
  cancels it, even if other work on its ticket has shipped. Finding the released entries and tickets is only
  tested.
- There's a release just when something survives. Its step is that of the most serious survivor, counting
  what a pending revert takes back. Unless they're named, its three numbers are the lowest of that step above
  all the versions that were found in the file. So a surviving change that was read as breaking forces a new
  major version, unless it only pulls something from a candidate and has no mark of its own. Then it's a patch.
  Reading the headings' versions, and the step of a revert that's carried, are only tested.
- The new version is higher than all those, candidates included. A candidate's number is one more than the
  highest with its label and three numbers, or else 1. That no later label or other form is in its way is
  checked on every run. So is that a named version is higher, and a new major one after a breaking change.
- A named release has exactly the three numbers that were read from `--as`. Its changes, what becomes of each
  and which share a bullet are the same as without a name. Reading the option, writing the numbers into the
  links, and which version a refusal names are only tested.

Proved of the command:

- The changelog that's saved is the release that was cut from the file and the notes that were read.
  No note is removed before it's saved. Which notes are removed is only tested.
- A dry run never saves or removes anything. A release that's refused for a mistake, or because
  nothing survives, saves nothing and removes no note.

Checked on every run, before saving: the new file reads back with exactly one more release, which has the
new version, and no pending entries.

Only tested:

- That good input is accepted, and the new section follows the file's style. Drawn releases in four
  styles are compared with a plain model, byte for byte, and so is a second release that reverts what
  the first one wrote, and a run of candidates. Their promotion is compared by its report, its version and
  the entries that it announces.
- That a good name is accepted. Drawn releases, candidates and promotions with a name are compared with the
  same ones without, byte for byte. A promotion's link is tested by examples.
- That a candidate's wording doesn't stop its promotion, with scrambled Markdown and each kind of refusal.
- That a heading, a breaking mark or a revert is read rightly or refused, in thousands of wordings.
  Other wordings can still be misread, so look over a dry run's report.
- That what a comment says changes nothing, in a note, an entry or a heading, and that a typed entry keeps
  its comments. Drawn releases with comments are compared with the same ones without.
- That a development version gives the release that "Unreleased" would, that reStructuredText gives the one
  that Markdown would, and that a wrapped version is refused, or is part of its entry if that's released.
- That scrambled Markdown is refused only if it has something that could cause that refusal, and that
  the oldest release stays as it is while the links below it move on.
- That each note is included once despite a kill, a power cut, a failing disk or a second run at the
  same time.

10,000 notes on a changelog of 100,000 entries take about a second, and so does promoting that many.
