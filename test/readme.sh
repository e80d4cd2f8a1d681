#!/bin/bash
# Runs the example in README.md, and compares its replies with those that are shown there.
set -euo pipefail

# The example is the text of the bash blocks. This build and port stand in for its own.
sed -n '/^```bash$/,/^```$/p' "$(dirname "$0")/../README.md" |
  sed "/^\`\`\`/d; /^stet build$/d; s/7400/$PORT/" > example
mkdir tmp
ln -s "$PROGRAM" tmp/main

without_times() { sed -E 's/ [0-9-]+T[0-9:.]+Z / /'; }

sed -n 's/.*  # //p' example | without_times > shown
TMPDIR=$PWD timeout 60 bash example | without_times > replies
[ -s shown ]
diff shown replies
