// Claims about several calls in a row. They show that real calls meet what each method's claims
// suppose.

import ./pagevec { Vector }

// A record that's added to a new vector is the one that's read back after a commit.
fn first_record(record: [u8]) -> List<u8>? {
  require record.size == 4
  claim succeeds
  claim if succeeds and result is some(found) { found == record }

  var vector = Vector.new(4)
  :done(_) = vector.append(record) else return none
  :done(commit) = (vector.commit() catch :too_large { return none }) else return none
  vector.confirm(commit.root)
  [page] = commit.pages else return none
  vector.supply(page.number, page.bytes) catch _ { return none }
  :done(found) = vector.get(0) else return none
  found
}

expect first_record("ant ") == copy "ant ".bytes

// A record that's set is the one that's read back.
fn set_and_get(edit vector: Vector, position: Int, record: [u8]) -> List<u8>? {
  claim if (old vector).is_sound() and succeeds and result is some(found) { found == record }

  :done(_) = vector.set(position, record) else return none
  :done(found) = vector.get(position) else return none
  found
}

// Removing a record undoes inserting it.
fn insert_and_remove(edit vector: Vector, position: Int, record: [u8]) -> List<u8>? {
  require record.size == vector.record_size()
  claim if (old vector).is_sound() and succeeds and result is some(found) {
    found == record and vector.records() == (old vector).records()
  }

  :done(_) = vector.insert(position, record) else return none
  :done(found) = vector.remove(position) else return none
  found
}

// The records that replace a range are the ones that are read back.
fn replace_and_read(edit vector: Vector, position: Int, count: Int, records: [u8]) -> List<u8>? {
  require records.size % vector.record_size() == 0
  claim if (old vector).is_sound() and succeeds and result is some(found) { found == records }

  :done(_) = vector.replace(position, count, records) else return none
  :done(found) = vector.read(position, records.size / vector.record_size()) else return none
  found
}

// Wherever a block is moved, cutting it there leaves all the other records, in their order.
fn move_and_cut(edit vector: Vector, position: Int, count: Int, to: Int) -> Bool {
  claim if (old vector).is_sound() and succeeds and result {
    vector.is_edit_of(old vector, position, count, [])
  }

  vector.move(position, count, to) is :done(_) and vector.cut(to, count) is :done(_)
}

// Whatever edits a vector has, committing them changes none of what's read.
fn read_after_commit(edit vector: Vector, position: Int, count: Int) -> List<u8>? {
  claim if (old vector).is_sound() and succeeds and result is some(found) {
    (old vector).has_at(position, count, found)
  }

  :done(commit) = vector.commit() else return none
  vector.confirm(commit.root)
  :done(found) = vector.read(position, count) else return none
  found
}

// A vector that has only been appended to has the fewest pages after a commit and another append.
fn commit_and_append(edit vector: Vector, records: [u8]) -> Bool {
  claim if (old vector).is_packed() { vector.is_packed() and vector.has_fewest_pages() }

  :done(commit) = vector.commit() else return false
  vector.confirm(commit.root)
  vector.append(records) is :done(_)
}

// Inside a run, an append that follows a read is never made.
fn read_and_append(edit vector: Vector, records: [u8]) -> Bool {
  claim if (old vector).is_in_run() {
    (fails or not result) and vector.records() == (old vector).records()
  }

  vector.read(0, 0) is :done(_) and vector.append(records) is :done(_)
}

test "those calls finish on a vector that has all of its pages" {
  var vector = Vector.new(4)
  expect vector.append("ant bee ") == :done(())
  expect set_and_get(edit vector, 1, "cat ") == copy "cat ".bytes
  expect insert_and_remove(edit vector, 1, "dog ") == copy "dog ".bytes
  expect replace_and_read(edit vector, 0, 1, "eel fox ") == copy "eel fox ".bytes
  expect move_and_cut(edit vector, 0, 2, 1)
  expect read_and_append(edit vector, "gnu ")
  expect read_after_commit(edit vector, 1, 0) == List<u8>()
  expect commit_and_append(edit vector, [])
}
