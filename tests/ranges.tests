// What each range edit gives, and when it's refused.

import pagevec { Commit, Outcome, Problem, Vector }
import /test/helpers/memory_storage { Storage, Stored, commit_to, read_all }
import /test/helpers/sample_records { first_letters, records }

// It has seven pages on three levels.
fn a_to_j() -> Stored {
  Stored(records("abcdefghij"), record_size: 20, page_size: 72)
}

// Returns the letters, which have to be the same after a commit and a reopening.
fn letters_of(edit stored: Stored) -> Text {
  found = stored.read_all()
  _ = stored.commit()
  expect stored.read_all() == found
  letters = first_letters(found)
  expect records(letters) == found
  letters
}

fn after_cut(position: Int, count: Int) -> Text {
  var stored = a_to_j()
  stored.run((edit v) => v.cut(position, count))
  letters_of(edit stored)
}

test after_cut {
  2, 5  => "abhij"
  0, 10 => ""
}

test "cutting everything frees every page, and leaves an ordinary empty vector" {
  var stored = a_to_j()
  stored.run((edit v) => v.cut(0, 10))
  expect stored.vector.size() == 0
  expect stored.commit().freed == [0, 1, 2, 3, 4, 5, 6]
  stored.run((edit v) => v.append(records("X")))
  expect letters_of(edit stored) == "X"
}

test "changed pages that are cut no longer count, and aren't written" {
  var vector = Vector.new(record_size: 20, page_size: 72)
  expect vector.append(records("a".repeat(1000))) == :done(())
  expect vector.cut(1, 998) == :done(()) and vector.changed_pages() == 1
  expect vector.commit() is :done(next) and next.pages.size == 1
}

test "a damaged leaf can be cut out exactly" {
  var stored = a_to_j()
  stored.storage[1][20] ^= 1
  expect stored.run((edit v) => v.get(3)) fails :damaged(1)
  stored.run((edit v) => v.cut(3, 3))
  expect letters_of(edit stored) == "abcghij"
}

test "a damaged branch inside a cut is reported, since its leaves would never be freed" {
  var stored = a_to_j()
  stored.storage[2][20] ^= 1
  expect stored.run((edit v) => v.cut(0, 10)) fails :damaged(2)
  expect stored.vector.size() == 10 and stored.vector.changed_pages() == 0
}

fn after_replace(position: Int, count: Int, letters: Str) -> Text {
  var stored = a_to_j()
  stored.run((edit v) => v.replace(position, count, records(letters)))
  letters_of(edit stored)
}

test after_replace {
  1, 3, "XY"  => "aXYefghij"
  8, 2, "XYZ" => "abcdefghXYZ"
  10, 0, "X"  => "abcdefghijX"
  0, 10, "X"  => "X"
}

test "putting a record back changes its page, and the older root lasts until that's reused" {
  var vector = Vector.new(record_size: 20, page_size: 72), storage: Storage = Map()
  expect vector.append(records("a")) == :done(())
  first = commit_to(edit vector, edit storage)

  vector = Vector.open(first.root)
  vector.run(number => storage[number], (edit v) => v.replace(0, 1, records("a")))
  expect vector.changed_pages() == 1
  second = commit_to(edit vector, edit storage)
  expect second.pages.map(page => page.number) == [1, 2] and second.freed == [0]
  vector = Vector.open(first.root)
  expect read_all(edit vector, storage) == records("a")

  vector = Vector.open(second.root)
  vector.run(number => storage[number], (edit v) => v.set(0, records("b")))
  third = commit_to(edit vector, edit storage)
  expect third.pages.map(page => page.number) == [0, 3] and third.freed == [1, 2]
  vector = Vector.open(first.root)
  expect vector.run(number => storage[number], (edit v) => v.get(0)) fails :damaged(0)
}

fn after_move(position: Int, count: Int, to: Int) -> Text {
  var stored = a_to_j()
  stored.run((edit v) => v.move(position, count, to))
  letters_of(edit stored)
}

test after_move {
  1, 3, 5 => "aefghbcdij"
  7, 3, 0 => "hijabcdefg"
  0, 6, 1 => "gabcdefhij"
}

test "range edits follow other edits with no commit between them" {
  var stored = a_to_j()
  stored.run((edit v) => v.insert(5, records("XYZ")))
  stored.run((edit v) => v.move(4, 5, 0))
  stored.run((edit v) => v.cut(2, 6))
  expect letters_of(edit stored) == "eXdghij"
}

type Call =
  | cut(position: Int, count: Int)
  | replace(position: Int, count: Int, bytes: Size)
  | move(position: Int, count: Int, to: Int)

fn Call.make(self, edit vector: Vector) -> Outcome<()> fails Problem {
  match self {
    :cut(position, count) => vector.cut(position, count)
    :replace(position, count, bytes) => vector.replace(position, count, "X".repeat(bytes))
    :move(position, count, to) => vector.move(position, count, to)
  }
}

// Returns none if the call is done. It mustn't need or change a page, or get past a pending commit.
fn refusal(call: Call) -> Problem? {
  var vector = Vector.open(a_to_j().root), found: Problem? = none
  {
    outcome = call.make(edit vector)
    expect outcome == :done(())
  } catch problem {
    found = problem
  }

  expect vector.size() == 10 and vector.changed_pages() == 0
  expect vector.commit() is :done(Commit { pages: [], freed: [], .. })
  expect call.make(edit vector) fails :commit_pending
  found
}

test refusal {
  :cut(8, 3)                   => :out_of_range
  :cut(11, 0)                  => :out_of_range
  :cut(-1, 1)                  => :out_of_range
  :cut(0, -1)                  => :out_of_range
  :cut(1, Int.max_value())     => :out_of_range
  :cut(10, 0)                  => none
  :replace(8, 3, 21)           => :out_of_range
  :replace(0, 5, 21)           => :wrong_record_size
  :replace(4, 0, 1)            => :wrong_record_size
  :replace(4, 0, 0)            => none
  :move(1, 3, 8)               => :out_of_range
  :move(1, 3, -1)              => :out_of_range
  :move(8, 3, 0)               => :out_of_range
  :move(8, 3, 8)               => :out_of_range
  :move(3, 0, 11)              => :out_of_range
  :move(1, 3, Int.max_value()) => :out_of_range
  :move(1, 3, Int.min_value()) => :out_of_range
  :move(2, 4, 2)               => none
  :move(3, 0, 10)              => none
}
