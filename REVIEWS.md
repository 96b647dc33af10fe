# Reviews

## 2027-01-07, at 546c80e

Tried on the built program: the edges of `--as`, runs of candidates and their promotion, wordings of a revert,
wrapped lines, styles of heading and link, and text that resembles a release. The bugs below came from those.

Nothing went wrong with a linked changelog or folder, an empty or cut-off changelog, a failed save, a full
disk under the report, or the report appended to the changelog. On 20,000 scrambled changelogs, there was no
panic and no released byte changed. Seven large runs, with 100,000 entries and up to 10,000 notes, each took
about a second or less.

### Bugs, worst first

Unless a case says otherwise, the only note is `fixed: Trim titles (#52)`, the run exits with 0 and no
warning, and the changelog ends in this:

```markdown
## 1.4.0 - 2026-11-02

### Fixed

- Retry uploads (#30)
```

**1. A promotion drops a feature that nobody reverted.**

- Input: add the notes `41.added.md`, "Export to CSV (#48)", and `41.fixed.md`, "Quote commas (#50)". Run
  `--pre rc`. Add a note `revert: #50`, and run `--pre rc` and then `--promote`.
- Right: 1.5.0 announces Export to CSV, by rule 5 in NOTES.md. Only the fix was reverted. The feature does stay
  if all three notes are pending, and if the revert quotes one part of the joined entry, both are listed.
- Seen: "Export to CSV (#48); Quote commas (#50) (#41)" is canceled whole, and 1.5.0 lists only Trim titles.
  The feature is dropped too if the revert is still pending, or the tickets are `(#41)` and `(#41, #50)`.

**2. A revert of something shipped vanishes if it's the second that a note names.**

- Input: "- Add live sync (#44)" under Unreleased, and a further note `revert: #44; #30`. So too with
  `revert: #44 + #30` and `Revert #44. Revert #30.`
- Right: the revert of #30 gets its own entry, as SPEC.md says. Or it's refused, as NOTES.md says of a revert
  that goes on to another ticket, and as `revert: #44/#30` is.
- Seen: it's canceled with "what it reverts wasn't released", the note is removed, and 1.4.1 doesn't mention
  #30. With three pending entries, `revert: #44-#46` cancels just #44 and announces the other two.

**3. A breaking change is released under the number that has already shipped.**

- Input: the newest release is `## 2.0.0.Final - 2026-11-02`, and the note is `removed: Old API`. So too with
  `2.0.0.RELEASE` and `2.0.0.post1`, where no plain 2.0.0 is in the file.
- Right: 3.0.0, or a refusal, by rules 2 and 6. Those endings mark a stable release in Java and Python.
- Seen: `version 2.0.0 (major)`. A fix after 2.0.0.RELEASE gets 2.0.0 as well.

**4. A word that has wrapped is lost from its entry, and can force a major version.**

- Input, under Unreleased and `### Fixed`, with no note: `- Repair the link to our⏎Documentation`. Or else
  `- Mend the button labeled⏎Remove⏎- Trim titles`.
- Right: 1.4.1 with the whole entries, as Markdown shows them, or a refusal like a wrapped version's.
- Seen: the first is saved as "Repair the link to our", and its last word is gone from the file. The second
  gives 2.0.0, with Trim titles under `### Remove`. A promotion does the same to a candidate's entry.

**5. The release is written into the file's front matter.**

- Input: the file opens with `---⏎title: Changelog⏎date: 2026-11-02⏎---⏎⏎# Changelog`.
- Right: the section goes above 1.4.0, as it does if there's no `date:` line.
- Seen: it's saved between the `title:` and `date:` lines. With an Unreleased section below the title, it
  exits with 1, saying that Unreleased "has to be above the releases", which it is.

**6. Another project's version in a released section still sets the next version.**

- Input: end 1.4.0's section with one of these.

  | Text | Seen |
  |-|-|
  | `- Support libfoo⏎7.2.1,⏎7.3.0` | 7.3.1 |
  | `- Update libfoo to⏎7.2.1 (2026-10-01)`, or `(October 2026)` | 7.2.2 |
  | `- Update libfoo to⏎7.2.1⏎---` | 7.2.2 |
  | a quotation, `> ## 7.2.1 - 2026-01-01` | 7.2.2 |
  | a bullet with an indented, fenced example of `## 9.0.0 - 2024-01-01` | 9.0.1 |
  | a subheading, `#### 3.12` | 3.12.1 |

- Right: 1.4.1. The ticket says that a version that has wrapped in a stable release's entry is part of that
  entry, and the last three aren't releases either. `--as 1.4.1` can't be higher than what's misread.

**7. A new heading is broken, or says that the release was yanked.** SPEC.md has it follow the file's style.

| The newest heading | Seen | Right |
|-|-|-|
| `## <a name="1.4.0"></a>1.4.0 (2026-11-02)` | `## <a name="1.4.1 - 2027-01-07` | a closed tag, and a version that shows |
| `## [YANKED] 1.4.0 - 2026-11-02` | `## [YANKED] 1.4.1 - 2027-01-07` | no `[YANKED]` |
| `## ~~1.4.0~~ - 2026-11-02`, with `--as 2.0.0` | `## ~~2.0.0~~ - 2027-01-07` | not struck out |
| `## <small>1.4.0 (2026-11-02)</small>`, with `--as 2.0.0` | `## <small>2.0.0 (2027-01-07)` | a closed tag |

**8. A new link is wrong.** Each should compare v1.4.0 with v1.4.1, in the file's form.

| The file has | Seen |
|-|-|
| `…/compare/v1.3.0..v1.4.0`, in the heading or at the foot | `…/compare/v1.3.0..v1.4.1`, and `[Unreleased]: …/v1.4.0..HEAD` isn't moved on |
| `[Unreleased]: <https://x.org/compare/v1.4.0...HEAD>` | `[1.4.1]: <https://x.org/compare/v1.4.0...v1.4.1`, with no `>` |
| `## [1.4](…/compare/v1.3.0...v1.4.0)` | `…/compare/v1.4.0...v1.4.1.0` |

### For the owner to decide

README.md or NOTES.md allows each of these. I tried them, and each could hurt.

- **A wrapped version where headings have no `#` or underline.** A released one still makes the next version
  7.2.2. A pending one gave 7.3.0, cut its entry short, and left out the "Remove old API" below it.
- **A dated subheading**, such as `### Bundled libfoo 7.2.1 (2026-10-01)`, is a release, so 7.2.2 follows.
- **A mention in passing is an entry's ticket.** `revert: #44` also cancels "Fix a crash in uploads that #44
  exposed". Two entries that mention the color #333 are joined.
- **Wordings that cancel too much.** "Revert half of sync (#5)" cancels all of #5. So does "Reverted files keep
  their mode (#5)" under Changed. A quotation cancels every entry with those words and no ticket.
- **Wordings that cancel nothing.** "Undo sync (#5)" gives "Add sync; Undo sync (#5)". "fix: revert sync" leaves
  "Add live sync" announced. Neither gets a warning.
- **A shipped entry's tickets aren't those that it had when pending.** If `41.added.md` says "Live sync, as asked
  in #41 (#52)", a later `revert: #41` is minor, not major, and a promotion announces the feature, with a warning.
  And if bug 1's joined entry is in a stable release, reverting just its fix gives 2.0.0.
- **"Upgrade libfoo without breaking changes" gives 2.0.0**, and `--as` can't lower that.
- **Without `--promote`, a candidate's breaking change doesn't count.** After 1.4.0 and a hand-written 1.5.0-rc.1
  or 1.5.0-dev.3 with a removal, a fix gives 1.5.0.
- **A name isn't remembered.** `--as 1.4.1 --pre rc` with a Changed entry is promoted to 1.5.0, and
  `--as 2.1.0 --pre rc` with a removal to 3.0.0.
- **A run that finishes an interrupted release ignores `--as`**, and exits with 0. It does say so.
- **A heading of the author's own can end a section.** With `## Internal` and then `## Removed` in Unreleased, the
  removal is left behind and the release is minor. A candidate's entries under GitHub's `## What's Changed` aren't
  carried. Each gets one warning.
- **An undated, published 1.5.0-dev** has its entries released again.
- **Only a link at the foot moves on.** `## [Unreleased](…/compare/v1.4.0...HEAD)` stays at v1.4.0.
