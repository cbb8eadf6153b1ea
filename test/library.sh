#!/bin/sh
# Adds the library to another project, and runs README.md's example there. It runs in an empty
# folder.
set -eu

project=$(cd "$(dirname "$0")/.." && pwd)
stet new caller tool empty
cd caller
stet add "$project" mine/hoist
mkdir examples
cp "$project/examples/morning.json" examples/
sed -n '/^```stet$/,/^```$/p' "$project/README.md" | grep -v '^```' > src/main.stet
stet needs --fix
stet run src/main.stet > out

diff - out <<END
pump crew goes down at 09:00
Oak School goes down at 09:15
salt tour goes down at 09:45
concert goes down at 11:00
city tour: not enough seats down at the requested time
  try 11:30
city tour is added
salt tour is cancelled
END
