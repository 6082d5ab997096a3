// Makes range edits on a vector that has no page in memory, and counts what they cost. One that
// opened a page without asking for it first would panic here.

import pagevec { Outcome, Problem, Vector }
import random
import ./audit { Audit, audit }
import /test/helpers/memory_storage { Cost, Stored, measure_edit }

// A leaf holds from 1 to 6 records, and a branch from 3 to 6 children.
type LeafCapacity = Int where 1 <= it <= 6
type BranchCapacity = Int where 3 <= it <= 6

fn sample(size: Int, leaf: LeafCapacity, branch: BranchCapacity) -> Stored {
  record_size = branch * 20 / leaf
  var rng = random.new(1)
  Stored(rng.bytes(size * record_size), record_size, page_size: 12 + branch * 20)
}

fn audit_of(stored: Stored) -> Audit { audit(stored.storage, stored.root.to_bytes()) }

// Runs an edit that drops the records from `start` up to `end`, and whose new records need
// `new_pages`. It commits that, and returns the records that are then stored.
fn within_allowance(
  edit stored: Stored,
  before: Audit,
  operation: fn(edit Vector) -> Outcome<()> fails Problem,
  start: Int = 0,
  end: Int = 0,
  new_pages: Int = 0,
) -> List<u8> {
  Cost { tries, loaded } = measure_edit(edit stored.vector, stored.storage, operation)
  allowance = 20 * before.levels
  inside = loaded
    .map(number => before.spans[number])
    .filter(span => start <= span.start and span.end <= end)
  expect tries <= allowance
  expect loaded.size - inside.size <= allowance and Set.of(loaded).size == loaded.size
  expect before.levels == 1 or inside.all(span => span.level > 0)
  expect stored.vector.changed_pages() <= allowance + new_pages

  freed = stored.commit().freed
  after = audit_of(stored)
  expect freed == before.reachable.difference(after.reachable).keys().sorted()
  after.records
}

fn check_replace(edit stored: Stored, position: Int, count: Int, added: Int) {
  (before, width) = (audit_of(stored), stored.vector.record_size())
  var rng = random.new(u64(added))
  records = rng.bytes(added * width)
  found = within_allowance(
    edit stored,
    before,
    (edit v) => v.replace(position, count, records),
    start: position,
    end: position + count,
    new_pages: if added == 0 {
      0
    } else {
      Stored(records, width, stored.vector.page_size()).storage.size
    },
  )
  expect found
    == before.records[..position * width] + records + before.records[(position + count) * width..]
}

fn check_move(edit stored: Stored, position: Int, count: Int, to: Int) {
  (before, width) = (audit_of(stored), stored.vector.record_size())
  (start, end) = (position * width, (position + count) * width)
  rest = before.records[..start] + before.records[end..]
  found = within_allowance(edit stored, before, (edit v) => v.move(position, count, to))
  expect found == rest[..to * width] + before.records[start..end] + rest[to * width..]
}

test "every range edit of a small tree is right, and within its allowance" {
  (size, leaf, branch) = (14, each(1, 2, 3), each(3, 4))
  for count in 0..=size {
    for position in 0..=size - count {
      for added in [0, 1, 2, 7] {
        var stored = sample(size, leaf, branch)
        check_replace(edit stored, position, count, added)
      }

      for to in 0..=size - count {
        var stored = sample(size, leaf, branch)
        check_move(edit stored, position, count, to)
      }
    }
  }
}

test "range edits of a deep tree are right, and within their allowance" (
  leaf: LeafCapacity,
  branch: BranchCapacity,
  seed: u64,
) {
  var stored = sample(600, leaf, branch), rng = random.new(seed)

  // Scattered removals leave many pages just half full.
  for _ in 0..rng.below(400) {
    position = rng.below(stored.vector.size())
    _ = stored.run((edit v) => v.remove(position))
  }

  _ = stored.commit()
  for _ in 0..12 {
    size = stored.vector.size()
    count = rng.below(size + 1) >> rng.below(6)
    position = rng.below(size - count + 1)
    if rng.below(3) == 0 {
      check_replace(edit stored, position, count, rng.below(200) >> rng.below(12))
    } else {
      check_move(edit stored, position, count, rng.below(size - count + 1))
    }
  }
}
