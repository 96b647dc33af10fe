#!/bin/sh
# Promotes 5,000 candidates that have 100,000 entries, with 10,000 notes pending.
set -eu

# Each candidate has 19 fixes, and reverts one of those in the candidate before it.
awk 'BEGIN {
  for (rc = 5000; rc > 0; rc--) {
    printf "## 1.5.0-rc.%d - 2024-03-15\n\n### Fixed\n\n", rc
    for (entry = 1; entry < 20; entry++) printf "- Mend a thing (#%d)\n", rc * 20 + entry
    printf "\n### Reverted\n\n- Revert #%d\n\n", (rc - 1) * 20 + 1
  }
  print "## 1.4.0 - 2024-01-15\n\n### Fixed\n\n- Mend an old thing (#1)"
}' > released
cp released CHANGELOG.md

# For each candidate, one note is joined with an entry, and one reverts another.
mkdir changelog.d
awk 'function note(name, text) { file = "changelog.d/" name; print text > file; close(file) }
BEGIN {
  for (rc = 1; rc <= 5000; rc++) {
    note(rc * 20 + 2 ".fixed.md", "and again")
    note("undo-" rc ".md", "revert: #" rc * 20 + 3)
  }
}'

"$PROGRAM" --pre rc --dry-run | grep -x 'version 1.5.0-rc.5001 (patch)' > /dev/null
"$PROGRAM" --promote --as 2.0.0 --dry-run > named
"$PROGRAM" --promote > report
grep -qx 'version 2.0.0 (named)' named
head -n 110000 report > fates
head -n 110000 named | cmp - fates
test "$(tail -n 1 report)" = 'version 1.5.0 (patch)'
test "$(grep -c '^carried ' report)" = 85002
test "$(grep -c '^included ' report)" = 10000
test "$(grep -c 'reverted by' report)" = 9999
test "$(grep -c 'only in a candidate' report)" = 4999
test "$(grep -c '^- Mend a thing; and again (#' CHANGELOG.md)" = 5000
test -z "$(ls -A changelog.d)"
tail -c "$(wc -c < released)" CHANGELOG.md | cmp - released
