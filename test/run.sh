#!/bin/sh
# Runs the built program, $PROGRAM, on real files in an empty folder.
set -eu

mkdir -p docs/notes
printf '# Log\n\n## v1.0.0 (2024-03-15)\n\n* Old\n' > docs/log.md
chmod 640 docs/log.md
echo 'added: Themes' > docs/notes/themes.md

# Of several runs at once, one makes the release and the others find nothing left.
for run in 1 2 3 4; do
  (
    code=0
    "$PROGRAM" --changelog docs/log.md --notes docs/notes --date 2027-01-06 > "out$run" 2>&1 || code=$?
    echo "$code" > "code$run"
  ) &
done
wait
test "$(sort code? | tr -d '\n')" = 0333

printf '# Log\n\n## v1.1.0 (2027-01-06)\n\n### Added\n\n* Themes\n\n## v1.0.0 (2024-03-15)\n\n* Old\n' |
  diff - docs/log.md
test -z "$(ls -A docs/notes)"
ls -l docs/log.md | grep -q '^-rw-r-----'

# With no notes' folder and no date, typed entries are released today, by the local clock.
export TZ=EAST-14
printf '## Unreleased\n- Fix a crash\n' > CHANGELOG.md
day_before=$(date +%F)
"$PROGRAM" > out
grep -qx -e "## 0.0.1 - $day_before" -e "## 0.0.1 - $(date +%F)" CHANGELOG.md
