#!/usr/bin/env bash
# Runs the demo's `show` into real pipes, with more words than a pipe holds.
set -eu
trap 'echo "line $LINENO failed: $BASH_COMMAND" >&2' ERR

folder=$(mktemp -d)
trap 'rm -rf "$folder"' EXIT
stet build demo/main.stet --dev -o "$folder/words"
cd "$folder"

seq -f 'old%07.0f' 50000 > old
./words create first
for start in {0..40000..10000}; do
  ./words insert first "$start" $(tail -n "+$((start + 1))" old | head -n 10000)
done

cp first f
timeout 30 cmp <(./words show f) <(./words show f)
./words show f | timeout 30 xargs ./words insert f 0

# Starts `show`, and reads only its first line.
begin_show() {
  ./words show f > pipe 2> said &
  exec 3< pipe
  read -r line <&3
  echo "$line" > shown
}

finish_show() {
  cat <&3 >> shown
  code=0
  wait $! || code=$?
}

damage_a_leaf() {
  at=$(grep -abo old0045000 f | cut -d: -f1)
  printf X | dd of=f bs=1 seek="$at" conv=notrunc status=none
}

mkfifo pipe

# These edits reuse the pages that it has yet to read.
cp first f
begin_show
timeout 30 ./words cut f 0 50000
for batch in {0..9}; do timeout 30 ./words insert f 0 $(seq -f "new$batch%06.0f" 5000); done
finish_show
test "$code" = 1
grep -q 'the list changed' said
head -n "$(wc -l < shown)" old | cmp - shown

# These don't.
cp first f
begin_show
for word in red green blue; do timeout 30 ./words insert f 0 "$word"; done
finish_show
test "$code" = 0
cmp old shown

# With no edit, a damaged leaf is still called that.
cp first f
begin_show
damage_a_leaf
finish_show
test "$code" = 1
grep -q 'is damaged' said

# After any edit, it's taken for a change, and only the next `show` reports it.
cp first f
damage_a_leaf
begin_show
timeout 30 ./words insert f 0 red
finish_show
test "$code" = 1
grep -q 'the list changed' said
head -n "$(wc -l < shown)" old | cmp - shown

begin_show
finish_show
test "$code" = 1
grep -q 'is damaged' said
