// Cuts and moves millions of ten million records, over storage that's good, offline or damaged.

import pagevec { Outcome, Problem, Root, Vector }
import ./helpers/sample_records { counting }
import ./helpers/memory_storage {
  Offline, Storage, commit_to, discard_freed, measure_edit, read_all,
}

const size = 10_000_000
const allowance = 60  // The tree has three levels.

fn main() {
  var vector = Vector.new(record_size: 8), storage: Storage = Map()
  _ = vector.append(counting(0, size))
  root = commit_to(edit vector, edit storage).root
  ensure(storage.size == 19_608 + 97 + 1, "the tree has the shape that the cases suppose")

  cuts_half(root, copy storage)
  moves_a_block(root, storage)
  outlasts_each_failed_load(root, storage)
  passes_over_a_damaged_leaf(root, storage)
  moves_changed_pages_without_copying()
}

fn cut(edit vector: Vector) -> Outcome<()> fails Problem { vector.cut(2_000_000, 5_000_000) }

fn after_cut() -> List<u8> { counting(0, 2_000_000) + counting(7_000_000, size) }

fn move(edit vector: Vector) -> Outcome<()> fails Problem {
  vector.move(1_000_000, 4_000_000, 5_000_000)
}

fn after_move() -> List<u8> {
  counting(0, 1_000_000)
    + counting(5_000_000, 9_000_000)
    + counting(1_000_000, 5_000_000)
    + counting(9_000_000, size)
}

fn cuts_half(root: Root, take storage: Storage) {
  var vector = Vector.open(root)
  loads = count_loads(edit vector, storage, cut)
  ensure(loads <= allowance + 47, "a cut loads only its ends and the 47 branches inside it")
  ensure(read_all(edit vector, storage) == after_cut(), "a cut leaves the other records")

  first = commit_to(edit vector, edit storage)
  discard_freed(edit storage, first)
  more = counting(0, 4_000_000)
  vector.run(number => storage[number], (edit v) => v.append(more))
  second = commit_to(edit vector, edit storage)
  ensure(second.root.page_count == first.root.page_count, "the pages that were cut are reused")
}

fn moves_a_block(root: Root, storage: Storage) {
  var vector = Vector.open(root)
  ensure(count_loads(edit vector, storage, move) <= allowance, "a move loads only its ends")
  ensure(read_all(edit vector, storage) == after_move(), "a move puts the block in its new place")
}

fn outlasts_each_failed_load(root: Root, storage: Storage) {
  var vector = Vector.open(root)
  unmoved = counting(0, size)
  for failing in 1..=count_loads(edit vector, storage, move) {
    vector = Vector.open(root)
    var loads = 0, has_failed = false
    vector.run(number => {
      loads += 1
      if loads == failing { fail Offline {} }
      storage[number]
    }, move) catch Offline(_) {
      has_failed = true
    }

    ensure(has_failed and vector.changed_pages() == 0, "a failed load ends the run, with no change")
    ensure(read_all(edit vector, storage) == unmoved, "a failed move moves no record")
  }
}

fn passes_over_a_damaged_leaf(root: Root, take storage: Storage) {
  leaf = storage.keys().first_where(number => is_leaf_with(storage[number], 3_000_000))
    else panic("some leaf has each record")
  storage[leaf][100] ^= 1

  var vector = Vector.open(root), reported: Problem? = none
  vector.run(number => storage[number], move)
  _ = vector.run(number => storage[number], (edit v) => v.get(7_000_000)) catch problem {
    reported = problem
  }

  ensure(reported == :damaged(leaf), "a damaged leaf that was moved is reported when it's read")

  vector = Vector.open(root)
  vector.run(number => storage[number], cut)
  commit = commit_to(edit vector, edit storage)
  discard_freed(edit storage, commit)
  ensure(commit.freed.has(leaf), "a damaged leaf that was cut is freed")
  ensure(read_all(edit vector, storage) == after_cut(), "a damaged leaf that was cut does no harm")
}

// This would take minutes if each move copied the 80 MB of changed pages.
fn moves_changed_pages_without_copying() {
  var vector = Vector.new(record_size: 8)
  _ = vector.append(counting(0, size))
  start = Clock.monotonic()
  for _ in 0..10_000 { _ = vector.move(0, 4_999_000, size - 4_999_000) }
  ensure(Clock.monotonic() - start < 20s, "a move's time follows its ends")
  ensure(read_all(edit vector, Map()) == counting(0, size), "those moves come full circle")
}

// Runs an edit, and checks its tries and its changed pages.
fn count_loads(
  edit vector: Vector,
  storage: Storage,
  operation: fn(edit Vector) -> Outcome<()> fails Problem,
) -> Int {
  cost = measure_edit(edit vector, storage, operation)
  ensure(cost.tries <= allowance, "an edit's tries are within its allowance")
  ensure(vector.changed_pages() <= allowance, "an edit's changed pages are within its allowance")
  cost.loaded.size
}

fn is_leaf_with(page: [u8], value: Int) -> Bool {
  page.load_le32(4) == 0 and 0 <= value - Int(page.load_le64(12)) < Int(page.load_le32(8))
}

fn ensure(holds: Bool, rule: Str) {
  if not holds { panic("it isn't so that {rule}") }
}
