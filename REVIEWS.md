# Reviews

## 2027-01-07, at 546c80e

Tried on the built program: the edges of `--as`, runs of candidates and their promotion, wordings of a revert,
wrapped lines, styles of heading and link, and text that resembles a release. The bugs below came from those.

Nothing went wrong with a linked changelog or folder, an empty or cut-off changelog, a failed save, a full
disk under the report, or the report appended to the changelog. On 20,000 scrambled changelogs, there was no
panic and no released byte changed. Seven large runs, with 100,000 entries and up to 10,000 notes, each took
about a second or less.

### Bugs, worst first

Unless a case says otherwise, the only note is `fixed: Trim titles (#52)`, the run exits with 0 and no
warning, and the changelog ends in this:

```markdown
## 1.4.0 - 2026-11-02

### Fixed

- Retry uploads (#30)
```

**1. A promotion drops a feature that nobody reverted.**

- Input: add the notes `41.added.md`, "Export to CSV (#48)", and `41.fixed.md`, "Quote commas (#50)". Run
  `--pre rc`. Add a note `revert: #50`, and run `--pre rc` and then `--promote`.
- Right: 1.5.0 announces Export to CSV, by rule 5 in NOTES.md. Only the fix was reverted. The feature does stay
  if all three notes are pending, and if the revert quotes one part of the joined entry, both are listed.
- Seen: "Export to CSV (#48); Quote commas (#50) (#41)" is canceled whole, and 1.5.0 lists only Trim titles.
  The feature is dropped too if the revert is still pending, or the tickets are `(#41)` and `(#41, #50)`.

**2. A revert of something shipped vanishes if it's the second that a note names.**

- Input: "- Add live sync (#44)" under Unreleased, and a further note `revert: #44; #30`. So too with
  `revert: #44 + #30` and `Revert #44. Revert #30.`
- Right: the revert of #30 gets its own entry, as SPEC.md says. Or it's refused, as NOTES.md says of a revert
  that goes on to another ticket, and as `revert: #44/#30` is.
- Seen: it's canceled with "what it reverts wasn't released", the note is removed, and 1.4.1 doesn't mention
  #30. With three pending entries, `revert: #44-#46` cancels just #44 and announces the other two.

**3. A breaking change is released under the number that has already shipped.**

- Input: the newest release is `## 2.0.0.Final - 2026-11-02`, and the note is `removed: Old API`. So too with
  `2.0.0.RELEASE` and `2.0.0.post1`, where no plain 2.0.0 is in the file.
- Right: 3.0.0, or a refusal, by rules 2 and 6. Those endings mark a stable release in Java and Python.
- Seen: `version 2.0.0 (major)`. A fix after 2.0.0.RELEASE gets 2.0.0 as well.

**4. A word that has wrapped is lost from its entry, and can force a major version.**

- Input, under Unreleased and `### Fixed`, with no note: `- Repair the link to our⏎Documentation`. Or else
  `- Mend the button labeled⏎Remove⏎- Trim titles`.
- Right: 1.4.1 with the whole entries, as Markdown shows them, or a refusal like a wrapped version's.
- Seen: the first is saved as "Repair the link to our", and its last word is gone from the file. The second
  gives 2.0.0, with Trim titles under `### Remove`. A promotion does the same to a candidate's entry.

**5. The release is written into the file's front matter.**

- Input: the file opens with `---⏎title: Changelog⏎date: 2026-11-02⏎---⏎⏎# Changelog`.
- Right: the section goes above 1.4.0, as it does if there's no `date:` line.
- Seen: it's saved between the `title:` and `date:` lines. With an Unreleased section below the title, it
  exits with 1, saying that Unreleased "has to be above the releases", which it is.

**6. Another project's version in a released section still sets the next version.**

- Input: end 1.4.0's section with one of these.

  | Text | Seen |
  |-|-|
  | `- Support libfoo⏎7.2.1,⏎7.3.0` | 7.3.1 |
  | `- Update libfoo to⏎7.2.1 (2026-10-01)`, or `(October 2026)` | 7.2.2 |
  | `- Update libfoo to⏎7.2.1⏎---` | 7.2.2 |
  | a quotation, `> ## 7.2.1 - 2026-01-01` | 7.2.2 |
  | a bullet with an indented, fenced example of `## 9.0.0 - 2024-01-01` | 9.0.1 |
  | a subheading, `#### 3.12` | 3.12.1 |

- Right: 1.4.1. The ticket says that a version that has wrapped in a stable release's entry is part of that
  entry, and the last three aren't releases either. `--as 1.4.1` can't be higher than what's misread.

**7. A new heading is broken, or says that the release was yanked.** SPEC.md has it follow the file's style.

| The newest heading | Seen | Right |
|-|-|-|
| `## <a name="1.4.0"></a>1.4.0 (2026-11-02)` | `## <a name="1.4.1 - 2027-01-07` | a closed tag, and a version that shows |
| `## [YANKED] 1.4.0 - 2026-11-02` | `## [YANKED] 1.4.1 - 2027-01-07` | no `[YANKED]` |
| `## ~~1.4.0~~ - 2026-11-02`, with `--as 2.0.0` | `## ~~2.0.0~~ - 2027-01-07` | not struck out |
| `## <small>1.4.0 (2026-11-02)</small>`, with `--as 2.0.0` | `## <small>2.0.0 (2027-01-07)` | a closed tag |

**8. A new link is wrong.** Each should compare v1.4.0 with v1.4.1, in the file's form.

| The file has | Seen |
|-|-|
| `…/compare/v1.3.0..v1.4.0`, in the heading or at the foot | `…/compare/v1.3.0..v1.4.1`, and `[Unreleased]: …/v1.4.0..HEAD` isn't moved on |
| `[Unreleased]: <https://x.org/compare/v1.4.0...HEAD>` | `[1.4.1]: <https://x.org/compare/v1.4.0...v1.4.1`, with no `>` |
| `## [1.4](…/compare/v1.3.0...v1.4.0)` | `…/compare/v1.4.0...v1.4.1.0` |

### For the owner to decide

README.md or NOTES.md allows each of these. I tried them, and each could hurt.

- **A wrapped version where headings have no `#` or underline.** A released one still makes the next version
  7.2.2. A pending one gave 7.3.0, cut its entry short, and left out the "Remove old API" below it.
- **A dated subheading**, such as `### Bundled libfoo 7.2.1 (2026-10-01)`, is a release, so 7.2.2 follows.
- **A mention in passing is an entry's ticket.** `revert: #44` also cancels "Fix a crash in uploads that #44
  exposed". Two entries that mention the color #333 are joined.
- **Wordings that cancel too much.** "Revert half of sync (#5)" cancels all of #5. So does "Reverted files keep
  their mode (#5)" under Changed. A quotation cancels every entry with those words and no ticket.
- **Wordings that cancel nothing.** "Undo sync (#5)" gives "Add sync; Undo sync (#5)". "fix: revert sync" leaves
  "Add live sync" announced. Neither gets a warning.
- **A shipped entry's tickets aren't those that it had when pending.** If `41.added.md` says "Live sync, as asked
  in #41 (#52)", a later `revert: #41` is minor, not major, and a promotion announces the feature, with a warning.
  And if bug 1's joined entry is in a stable release, reverting just its fix gives 2.0.0.
- **"Upgrade libfoo without breaking changes" gives 2.0.0**, and `--as` can't lower that.
- **Without `--promote`, a candidate's breaking change doesn't count.** After 1.4.0 and a hand-written 1.5.0-rc.1
  or 1.5.0-dev.3 with a removal, a fix gives 1.5.0.
- **A name isn't remembered.** `--as 1.4.1 --pre rc` with a Changed entry is promoted to 1.5.0, and
  `--as 2.1.0 --pre rc` with a removal to 3.0.0.
- **A run that finishes an interrupted release ignores `--as`**, and exits with 0. It does say so.
- **A heading of the author's own can end a section.** With `## Internal` and then `## Removed` in Unreleased, the
  removal is left behind and the release is minor. A candidate's entries under GitHub's `## What's Changed` aren't
  carried. Each gets one warning.
- **An undated, published 1.5.0-dev** has its entries released again.
- **Only a link at the foot moves on.** `## [Unreleased](…/compare/v1.4.0...HEAD)` stays at v1.4.0.

## 2027-01-07, at 6f8cd36

A second look at the same code, where the review above didn't go: scopes, notes' names, repeated wording, other
ways to head a category, roadmaps and titles, and other forms of tag. Its bugs still stand, so the numbers go on.

Nothing went wrong in 40 runs that were sent a real kill and then run again twice at once. Three of the kills left a
journal. 20,000 runs with scrambled notes, through two candidates and a promotion, gave no panic and changed no
released byte. 5,000 notes on one ticket, 5,000 candidates, 20,000 releases and an entry with 20,000 tickets each
took about a second or less. Empty paths and an impossible date are refused, and the changelog keeps its mode.

### Bugs, worst first

As above, there's also the note `fixed: Trim titles (#52)`, the run exits with 0 and no warning, and the changelog
ends in 1.4.0 with "Retry uploads (#30)" under Fixed, unless a case says otherwise.

**9. A revert of something shipped vanishes, and takes the feature that replaced it along.**

- Input: the notes `60.reverted.md`, "Revert the change from #30", and `60.added.md`, "Resume uploads by hand". So
  too if the first says just "Retry uploads", and with `revert: the retries from #30 (#60)` beside
  `added: Resume uploads by hand (#60)`.
- Right: 1.5.0 with both, as when the first says "Revert #30", or a refusal. #30 has shipped, and nobody reverted
  the feature. NOTES.md's way of finding a target allows this reading, but SPEC.md and rules 3 and 5 rule it out.
- Seen: both are canceled, with "what it reverts wasn't released", and removed. 1.4.1 lists only Trim titles.

**10. A scope that's also a category's name cancels changes, or forces a major version.**

- Input: the notes `feat(revert): Add a --force flag (#5)` and `docs: Explain --force (#5)`, for a tool with a
  `revert` command. Or else `fix(remove): Handle missing files (#5)`, with `--pre rc` and then `--promote`.
- Right: 1.5.0 with both notes, or a refusal as for an unclear revert. The fix is promoted to 1.4.1.
- Seen: both notes are canceled and removed, even with `fix(revert)!:`. The fix is cut as 1.4.1-rc.1 and promoted to
  2.0.0, and `--as 1.4.1` is refused. `fix(add):` is promoted to 1.5.0, and `feat(new):` loses its scope.

**11. A breaking change ships without a major version.** Each should give 2.0.0 by rule 2, or be refused.

| Input | Seen |
|-|-|
| Unreleased has `Fixed:⏎⏎- Mend links⏎⏎Removed APIs:⏎⏎- The v1 client` | 1.4.1, with "Removed APIs:" and the client as bullets under Fixed |
| the same with `Backwards incompatible changes:` or `**Removed from the public API**` | the same |
| Unreleased has `fixed: Mend links⏎removed: The v1 client`, with no bullets | 1.4.1, as one fix |
| a note, `fixed: Mend links⏎⏎### Removed⏎⏎- The v1 client` | 1.4.1, with the removal inside the fix |
| Unreleased has `### Major Changes⏎⏎- Drop Node 16`, as Changesets heads it | 1.5.0 |

**12. A note that's reported as included is in no bullet.**

- Input: the notes ``added: The `-v` flag (#5)`` and ``added: The `-V` flag (#5)``. Or else
  ``added: The `sync` command (#5)`` and ``deprecated: The `sync` command (#5)``.
- Right: both flags are announced, and so is the deprecation, by rule 4. They aren't one change said twice.
- Seen: both are "included" and removed, but the section has only `-v`, or only the addition. With no tickets,
  ``Revert "The `-V` flag"`` cancels `-v` too.

**13. A release that isn't recognized is rewritten, and released again.**

- Input: in a changelog with no `#` marks, Unreleased has `Fixed:⏎⏎- Mend links`. Below it is
  `Version 1.4.0 - The one where we finally mended all the uploads⏎⏎Removed:⏎⏎- The v1 client`, and then
  `Version 1.3.0`. Or else the releases are a list: `## Unreleased⏎⏎* **1.4.0** (2026-11-02)⏎  - Retry uploads`.
- Right: 1.4.1 with 1.4.0 left alone, by rules 1 and 6, or the refusal that a shorter title gets.
- Seen: 1.4.0's heading becomes a bullet under Fixed, and its removal is released again in 2.0.0. The list gives
  0.1.0, with "**1.4.0** (2026-11-02)" as one of its changes.

**14. A roadmap, a title or a pending section is taken for something else.** Each is at the top of the file, with no
other Unreleased heading.

| Input | Right | Seen |
|-|-|-|
| `## Roadmap⏎⏎### Removals⏎⏎- The v1 API, in 2028` | 1.4.1, and the roadmap stays | 2.0.0 announces the removal, which is gone from the roadmap |
| `## Security⏎⏎- Report holes to security@x.org` | it stays | it's moved into 1.4.1 as a security fix |
| `## Roadmap⏎⏎### 2.0.0⏎⏎- Plugins` | 1.4.1 | `### 2.0.1`, inside the roadmap |
| `# Vue 3.0.0 bindings⏎⏎## Unreleased⏎⏎### Removed⏎⏎- The v1 client` | 2.0.0, with the removal | `# Vue 3.0.1` above the title, without it |
| `## 1.5.0 (not released yet)⏎⏎### Removed⏎⏎- Old API` | 2.0.0, as with "(not yet released)" | 1.5.1, without the removal |

The last goes for "(not released)", "(to be released)", "(under development)", "(in progress)" and "- WIP" too, though
NOTES.md has a heading unreleased "if it says so". The third goes for a roadmap at the foot of the file.

**15. An entry's ticket is misread, so a reverted feature is announced.**

- Input: `- APP-44 Add live sync` under Added in Unreleased, and a note `revert: APP-44`. Or else
  `- Live sync (#44), see [setup](#2-setup)`, and `revert: #44`.
- Right: it's canceled, and the version is 1.4.1. NOTES.md gives an entry the ticket "that it opens with", and a
  link's anchor is no ticket.
- Seen: 1.5.0 lists the feature and its revert, with a warning that nothing matches. Two entries about #41 and #44
  that both have that link are joined, with no warning.

**16. A new heading or link is broken.** These are other forms than those of bugs 7 and 8.

| The file has | Seen | Right |
|-|-|-|
| in a `.rst` file, the label `.. _v1.4.0:` above 1.4.0's underlined heading | `.. _v1.4.1 - 2027-01-07` as the heading | an underlined heading |
| `### :bug: Bug Fixes`, and there's a note `added: Export` | `### :Added` | `### Added` |
| `[Unreleased]: …/compare/foo%401.4.0...HEAD`, for the tag foo@1.4.0 | `foo%1.4.1` in both links | `foo%401.4.1` |
| `[Unreleased]: …/compare/v1.4.0-cli...HEAD` | `v1.4.1` in both links | `v1.4.1-cli` |
| `[1.4.0]: …/download/v1.4.0/foo-1.4.0.tar.gz` | `…/v1.4.0/foo-1.4.1.tar.gz` | `…/v1.4.1/…` |
| `[1.4.0]: …/compare/v1.4.0%0Dv1.3.0`, or Azure's `baseVersion=GTv1.3.0` | 1.4.1 is compared with 1.3.0 | with 1.4.0 |
| a backport, `## [1.3.1](…/compare/v1.3.0...v1.3.1)`, above 1.4.0 | `…/compare/v1.3.1...v1.4.1` | `v1.4.0...v1.4.1` |

### For the owner to decide

README.md or NOTES.md allows each of these, or is silent. I tried them, and each could hurt.

- **A revert's own breaking change is dropped with it.** If #44 is pending, `revert: #44` with "BREAKING CHANGE: the
  old --watch flag is gone too" below it gives 1.4.1. The report shows only "Revert #44", and the note is removed.
- **A change that's landed again is canceled.** git's `Reapply "Sync (#44)"` goes with `Revert #44`, even when it's
  typed below it.
- **One of two tickets cancels the whole entry.** `revert: #44` drops "CSV export (#41) and live sync (#44)".
- **Joining can say the opposite.** ``added: `--color` (#5)`` and ``removed: `--colour` (#5)`` give
  "`--colour`; `--color`" under Removed. A security fix that's joined with a feature is listed only under Added.
- **Reverting a shipped feature is minor** if it was a nested item, as in `- CLI:⏎  - Live sync (#30)` under Added.
- **More things force 2.0.0.** Under Removed, "Nothing here yet", "None so far", "(empty)" and "TODO" do. So does a
  note with "Breaking changes: none", an unticked "- [ ] Breaking change", or BREAKING in a block of code. But
  "(backwards incompatible)" doesn't.
- **Forgetting `--promote` can't be made up for.** A plain run after 1.5.0-rc.1 cuts 1.5.0 without the candidate's
  entries, with no warning, and then nothing is open. And while 1.5.0-rc.1 is open, a 1.4.1 can't be cut.
- **`--changelog pkg/CHANGELOG.md` takes the current folder's notes**, and removes them, though pkg/ has its own.
- **Stray text is released.** A `TEMPLATE.md` or Emacs's `#note.md#` with a label is a note. Under a category, a merge's
  `<<<<<<< HEAD`, a `<details>` tag and a footnote's definition each become a bullet.
- **A changelog with its oldest release first** gets the new one on top, with no warning.
- **The same words twice, with no ticket,** give two bullets.

## Since those reviews

Bugs 1, 3, 10 and 13 are fixed, within the limits that README.md gives. These are fixed in part:

- 2 and 9, where the revert's first line has the shipped ticket.
- 8, for two dots.
- 11, where a line looks like a heading.

The owner has also settled "without breaking changes", and that 2.1.0-rc.1 is promoted to 2.1.0. The rest stand.
