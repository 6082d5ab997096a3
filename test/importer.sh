#!/bin/sh
# Proves the claims of proved.stet in a new program that imports the package. An importer doesn't
# get proofs/, so it has to find every proof that it depends on within the ordinary search.
set -eu

package=$PWD
program=$(mktemp -d)
trap 'rm -rf "$program"' EXIT
cd "$program"

stet new . tool empty
stet add "$package" you/pagevec
sed 's|^import \./pagevec|import you/pagevec|' "$package/proved.stet" > src/main.stet
cat >> src/main.stet <<'END'

fn main() { Console.print("{first_record("ant ") is not none}") }
END

stet prove --fresh
