#!/bin/sh
# Runs the commands that README.md shows after a $, and checks that they print what it shows.
set -eu

project=$(dirname "$0")/..
mkdir out
ln -s "$PROGRAM" out/fieldbook
cp -R "$project/examples" examples

# A transcript is indented, and runs from its first command to the next prose.
awk '/^    \$ / { on = 1 } /^[^ ]/ { on = 0 } on && NF { print substr($0, 5) }' \
  "$project/README.md" > shown
[ -s shown ]

sed -n 's/^\$ //p' shown | while read -r command; do
  echo "\$ $command"
  sh -c "$command" 2>&1 || echo "exit code $?"
done | grep . | diff shown -
