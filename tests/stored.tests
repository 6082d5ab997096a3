// A vector over a storage in memory, which is opened again after each commit, with no cache.

import pagevec { Commit, Outcome, Problem, Root, Vector }
import ./audit { Storage }

pub data Stored { vector: Vector, storage: Storage, root: Root }

// The records are appended in one call.
pub fn Stored.new(records: [u8], record_size: Int, page_size: Int) -> Stored {
  var vector = Vector.new(record_size, page_size)
  expect vector.append(records) == :done(())
  :done(first) = vector.commit() else panic("a new vector has no pages to ask for")
  Stored {
    vector: Vector.open(first.root, cache_bytes: 0),
    storage: Map.of(first.pages, page => (page.number, page.bytes)),
    root: first.root,
  }
}

pub fn Stored.run<T: Owned>(
  edit self,
  operation: fn(edit Vector) -> Outcome<T> fails Problem,
) -> T {
  @vector.run(number => @storage[number], operation)
}

pub fn Stored.read_all(edit self) -> List<u8> { @run((edit v) => v.read(0, v.size())) }

// The freed pages are discarded.
pub fn Stored.commit(edit self) -> Commit {
  next = @run((edit v) => v.commit())
  for page in next.pages { @storage[page.number] = page.bytes }
  for number in next.freed { @storage.swap_remove(number) }
  @root = next.root
  @vector = Vector.open(@root, cache_bytes: 0)
  next
}
