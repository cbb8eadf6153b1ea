#!/bin/sh
# Runs the commands in README.md's examples, and checks that they print what it shows. It runs in an
# empty folder.
set -eu

project=$(cd "$(dirname "$0")/.." && pwd)
mkdir examples tmp
cp "$project"/examples/*.json examples/
ln -s "$PROGRAM" tmp/main

sed -n '/^```console$/,/^```$/p' "$project/README.md" | grep -v '^```' > shown
grep '^\$ ' shown > commands
while read -r prompt command; do
  printf '%s %s\n' "$prompt" "$command"
  sh -c "$command" < /dev/null
done < commands > printed

diff shown printed
