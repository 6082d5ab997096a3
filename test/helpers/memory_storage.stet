// A storage in memory, and the ways in which tests commit to it and load from it.

import pagevec { Commit, Outcome, Problem, Root, Vector }

pub type Storage = Map<Int, List<u8>>

// What a test's loader fails with when its storage can't be reached.
pub data Offline {}

pub fn store_pages(edit storage: Storage, commit: Commit) {
  for page in commit.pages { storage[page.number] = page.bytes }
}

pub fn discard_freed(edit storage: Storage, commit: Commit) {
  for number in commit.freed { storage.swap_remove(number) }
}

// Makes a commit, stores it and confirms it. The storage keeps what the freed pages hold.
pub fn commit_to(edit vector: Vector, edit storage: Storage) -> Commit {
  commit = vector.run(number => storage[number], (edit v) => v.commit())
  store_pages(edit storage, commit)
  vector.confirm(commit.root)
  commit
}

pub fn read_all(edit vector: Vector, storage: Storage) -> List<u8> {
  vector.run(number => storage[number], (edit v) => v.read(0, v.size()))
}

pub data Cost { tries: Int = 1, loaded: List<Int> = [] }

// Makes an edit without `run`, in a vector that has no changes yet, and returns what that took.
pub fn measure_edit(
  edit vector: Vector,
  storage: Storage,
  operation: fn(edit Vector) -> Outcome<()> fails Problem,
) -> Cost {
  size = vector.size()
  var cost = Cost {}
  while operation(edit vector) is :needs(numbers) {
    if vector.changed_pages() != 0 or vector.size() != size {
      panic("an edit changed the vector, and then asked for pages")
    }

    for number in numbers { vector.supply(number, storage[number]) }
    cost.loaded.extend(numbers)
    cost.tries += 1
  }

  cost
}

// A vector and its storage. After each commit it's opened again, with no cache.
pub data Stored { vector: Vector, storage: Storage, root: Root }

// The records are appended in one call.
pub fn Stored.new(records: [u8], record_size: Int, page_size: Int = 4096) -> Stored {
  var vector = Vector.new(record_size, page_size)
  :done(_) = vector.append(records) else panic("a new vector has no pages to ask for")
  Stored.first_commit(vector)
}

// Stores a vector that has never been committed.
pub fn Stored.first_commit(take vector: Vector) -> Stored {
  var storage: Storage = Map()
  root = commit_to(edit vector, edit storage).root
  Stored { vector: Vector.open(root, cache_bytes: 0), storage, root }
}

pub fn Stored.run<T: Owned>(
  edit self,
  operation: fn(edit Vector) -> Outcome<T> fails Problem,
) -> T {
  @vector.run(number => @storage[number], operation)
}

pub fn Stored.read_all(edit self) -> List<u8> { read_all(edit @vector, @storage) }

// The freed pages are discarded.
pub fn Stored.commit(edit self) -> Commit {
  commit = commit_to(edit @vector, edit @storage)
  discard_freed(edit @storage, commit)
  @root = commit.root
  @vector = Vector.open(@root, cache_bytes: 0)
  commit
}
