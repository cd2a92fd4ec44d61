#!/bin/sh
# Runs README.md's first picture as a reader would. It has to give just what the page shows.
set -eu
project=$(dirname "$0")/..

# Prints what's in the page's blocks of this kind.
blocks() {
  sed -n "/^\`\`\`$1\$/,/^\`\`\`\$/p" "$project/README.md" | grep -v '^```'
}

mkdir tmp
ln -s "$PROGRAM" tmp/main
blocks yard > dusk.yard
blocks console > shown

# The page doesn't show exit codes, and one of its commands is meant to be refused.
sed -n 's/^\$ //p' shown | while read -r command; do
  echo "\$ $command"
  sh -c "$command" < /dev/null 2>&1 || true
done > printed

diff shown printed
cmp "$project/docs/dusk.svg" dusk.svg
