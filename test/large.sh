#!/bin/sh
# Releases 10,000 notes on top of 5,000 releases that have 100,000 entries. A few of those end in a
# version that has wrapped.
set -eu

awk 'BEGIN {
  for (release = 5000; release > 0; release--) {
    printf "## 1.%d.0 - 2024-03-15\n\n### Fixed\n\n", release
    for (entry = 0; entry < 20; entry++) printf "- Mend an old thing (#%d)\n", release * 20 + entry
    if (release % 100 == 0) print "with libfoo\n7.2.1"
    print ""
  }
}' > released
{ printf '# Log\n\n## Unreleased\n\n'; cat released; } > CHANGELOG.md

# Of every five notes, two are joined, two cancel out and one reverts something shipped.
mkdir changelog.d
awk 'function note(name, text) { file = "changelog.d/" name; print text > file; close(file) }
BEGIN {
  for (n = 1; n <= 2000; n++) {
    note("NEW-" n ".added.md", "Add a thing")
    note("NEW-" n ".fixed.md", "Mend it")
    note("BAD-" n ".removed.md", "Drop a thing")
    note("undo-bad-" n ".md", "revert: BAD-" n)
    note("undo-old-" n ".md", "revert: #" n * 20)
  }
}'

"$PROGRAM" --as 3.0.0 --dry-run > named
"$PROGRAM" > report
grep -qx 'version 3.0.0 (named)' named
head -n 10000 report > fates
head -n 10000 named | cmp - fates
test "$(tail -n 1 report)" = 'version 1.5001.0 (minor)'
test "$(grep -c '^included ' report)" = 6000
test "$(grep -c '^canceled ' report)" = 4000
test "$(grep -c '^- Add a thing; Mend it (NEW-' CHANGELOG.md)" = 2000
test "$(grep -c '^- Revert #' CHANGELOG.md)" = 2000
test "$(grep -c 'BAD-' CHANGELOG.md)" = 0
test -z "$(ls -A changelog.d)"
tail -c "$(wc -c < released)" CHANGELOG.md | cmp - released
