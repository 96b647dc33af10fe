#!/bin/sh
# Runs the built program, $PROGRAM, in an empty folder.
set -eu

mkdir changelog.d
echo '## 1.0.0 - 2024-03-15' > CHANGELOG.md
echo 'added: Themes' > changelog.d/themes.md
"$PROGRAM" > out
grep -qx 'version 1.1.0 (minor)' out
