#!/bin/sh
# Runs the program in README.md, in a new project that imports the package.
set -eu

package=$PWD
program=$(mktemp -d)
trap 'rm -rf "$program"' EXIT
cd "$program"

stet new . tool empty
stet add "$package" you/pagevec
sed -n '/^```stet$/,/^```$/p' "$package/README.md" | grep -v '^```' > src/main.stet
printed=$(stet run src/main.stet)
test "$printed" = cat
