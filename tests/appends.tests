// How many pages appending takes, and which of them it loads and changes.

import pagevec { Vector }
import random
import ./audit { Audit, audit }
import ./stored { Stored }

// Each letter stands for a record that's filled with it.
fn records(letters: Str) -> List<u8> { letters.bytes.flat_map(letter => List.filled(20, letter)) }

// A leaf holds three records, and a branch holds three pages.
fn empty() -> Stored { Stored([], record_size: 20, page_size: 72) }

fn append_each(edit stored: Stored, letters: Str) {
  for record in records(letters).chunks(20) { stored.run((edit v) => v.append(record)) }
}

// Commits and reopens a vector, which has to have these records.
fn saved(edit stored: Stored, expected: [u8]) -> Audit {
  _ = stored.commit()
  found = audit(stored.storage, stored.root.to_bytes())
  expect found.records == expected and stored.read_all() == expected
  found
}

fn pages_after(batches: List<Int>) -> Int {
  var stored = Stored { ..empty(), vector: Vector.new(20, 72) }
  var list = List<u8>(), rng = random.new(1)
  for count in batches {
    added = rng.bytes(count * 20)
    stored.run((edit v) => v.append(added))
    list.extend(added)
  }

  saved(edit stored, list).spans.size
}

test pages_after {
  List.filled(9, 1)  => 4
  List.filled(27, 1) => 13
  [4, 1, 7, 2, 13]   => 13
  List.filled(9, 2)  => 9
}

test "appends go on filling pages after a commit and a reopening" {
  var stored = empty(), letters = ""
  for (more, pages) in [("abcdefghi", 4), ("jklmnopqr", 9), ("stuvwxyz!", 13)] {
    append_each(edit stored, more)
    letters.add(more)
    expect saved(edit stored, records(letters)).spans.size == pages
  }

  expect stored.vector.append([]) == :done(()) and stored.vector.changed_pages() == 0

  var loads = 0
  stored.vector.run(
    number => {
      loads += 1
      stored.storage[number]
    },
    (edit v) => v.append(records(letters)),
  )
  expect loads <= 9
  expect saved(edit stored, records(letters + letters)).spans.size == 27
}

fn leaves_of(found: Audit) -> Text {
  letters = found.records.chunks(20).map(record => record[0])
  leaves = found.spans.values().filter(span => span.level == 0).sorted_by(span => span.start)
  leaves.map(leaf => letters[leaf.start..leaf.end].utf8_lossy()).join(" ")
}

test "an insertion in the middle still splits a page evenly" {
  var stored = empty()
  append_each(edit stored, "abcdefghi")
  stored.run((edit v) => v.insert(4, records("X")))
  found = saved(edit stored, records("abcdXefghi"))
  expect leaves_of(found) == "abc dX ef ghi" and found.spans.size == 7
}

test "an insertion at the end is an append, and one just before it isn't" {
  var stored = empty(), letters = "abcde"
  append_each(edit stored, letters)
  (position, leaves) = each((5, "abc deX"), (4, "ab cd Xe"))
  stored.run((edit v) => v.insert(position, records("X")))
  letters.insert(position, "X")
  expect leaves_of(saved(edit stored, records(letters))) == leaves
}
