#!/bin/sh
# Runs README.md's commands as they're shown, and checks that each of its other indented lines is
# in one of the sample files or in what those commands print.
set -eu

project=$(cd "$(dirname "$0")/.." && pwd)
cp -R "$project/example" .
mkdir tmp
ln -s "$PROGRAM" tmp/pistachios

sed -n 's/^    //p' "$project/README.md" | grep -v '^stet ' > shown
command='^tmp/pistachios \|^  --'
grep "$command" shown > commands
sh -e commands > printed

cat printed example/small/* > known
if grep -v "$command" shown | grep -vxF -f known; then
  echo "README.md shows those lines, but they aren't in a sample or a report"
  exit 1
fi
