// How many pages appending takes, and which of them it loads and changes.

import pagevec { Vector }
import random
import ./audit { Audit, Span, audit }
import /test/helpers/memory_storage { Stored, measure_edit }
import /test/helpers/sample_records { counting, first_letters, records }

// A leaf holds three records, and a branch holds three pages.
fn empty() -> Stored { Stored([], record_size: 20, page_size: 72) }

fn append_each(edit stored: Stored, letters: Str) {
  for record in records(letters).chunks(20) { stored.run((edit v) => v.append(record)) }
}

// Commits and reopens a vector, which has to have these records.
fn saved(edit stored: Stored, expected: [u8]) -> Audit {
  _ = stored.commit()
  audited(edit stored, expected)
}

fn audited(edit stored: Stored, expected: [u8]) -> Audit {
  found = audit(stored.storage, stored.root.to_bytes())
  expect found.records == expected and stored.read_all() == expected
  found
}

// There's no commit until the last batch is in.
fn pages_after(batches: List<Int>) -> Int {
  var vector = Vector.new(20, 72), list = List<u8>(), rng = random.new(1)
  for count in batches {
    added = rng.bytes(count * 20)
    expect vector.append(added) == :done(())
    list.extend(added)
  }

  var stored = Stored.first_commit(vector)
  audited(edit stored, list).spans.size
}

test pages_after {
  List.filled(9, 1)  => 4
  List.filled(27, 1) => 13
  [4, 1, 7, 2, 13]   => 13
  List.filled(9, 2)  => 9
}

test "appends go on filling pages after a commit and a reopening" {
  var stored = empty(), letters = ""
  for (more, pages) in [("abcdefghi", 4), ("jklmnopqr", 9), ("stuvwxyz!", 13)] {
    append_each(edit stored, more)
    letters.add(more)
    expect saved(edit stored, records(letters)).spans.size == pages
  }

  expect stored.vector.append([]) == :done(()) and stored.vector.changed_pages() == 0
  expect loads_to_append(edit stored, records(letters)) <= 9
  expect saved(edit stored, records(letters + letters)).spans.size == 27
}

fn leaf_spans(found: Audit) -> List<Span> {
  found.spans.values().filter(span => span.level == 0).sorted_by(span => span.start)
}

fn leaves_of(found: Audit) -> Text {
  letters = first_letters(found.records)
  leaf_spans(found).map(leaf => letters[leaf.start..leaf.end]).join(" ")
}

test "an insertion in the middle still splits a page evenly" {
  var stored = empty()
  append_each(edit stored, "abcdefghi")
  stored.run((edit v) => v.insert(4, records("X")))
  found = saved(edit stored, records("abcdXefghi"))
  expect leaves_of(found) == "abc dX ef ghi" and found.spans.size == 7
}

test "an insertion at the end is an append, and one just before it isn't" {
  var stored = empty(), letters = "abcde"
  append_each(edit stored, letters)
  (position, leaves) = each((5, "abc deX"), (4, "ab cd Xe"))
  stored.run((edit v) => v.insert(position, records("X")))
  letters.insert(position, "X")
  expect leaves_of(saved(edit stored, records(letters))) == leaves
}

test "a replacement at the end splits a page evenly, where an append leaves it full" {
  var stored = Stored(counting(0, 510), record_size: 8)
  (appends, sizes) = each((true, [510, 300]), (false, [405, 405]))
  added = counting(510, 810)
  stored.run((edit v) => if appends { v.append(added) } else { v.replace(510, 0, added) })
  leaves = leaf_spans(saved(edit stored, counting(0, 810)))
  expect leaves.map(leaf => leaf.end - leaf.start) == sizes
}

test "appends fill their own pages, and leave an earlier split as it is" {
  var rng = random.new(1)
  list = rng.bytes((1 + 1020 + 5100) * 8)
  var stored = Stored(list[8..1021 * 8], record_size: 8, page_size: 4096)
  stored.run((edit v) => v.insert(0, list[..8]))
  expect pages_by_level(saved(edit stored, list[..1021 * 8])) == [3, 1]

  for record in list[1021 * 8..].chunks(8) { stored.run((edit v) => v.append(record)) }
  expect pages_by_level(saved(edit stored, list)) == [13, 1]
}

// It has ten full leaves. Page 8 is the second-last, and page 10 is the top one.
fn log_of_5100() -> Vector {
  var vector = Vector.new(record_size: 8), rng = random.new(1)
  expect vector.append(rng.bytes(5100 * 8)) == :done(())
  vector
}

test "a damaged leaf that's full doesn't stop appends" {
  var stored = Stored.first_commit(log_of_5100())
  stored.storage[8][100] ^= 1
  for number in [10, 9] {
    expect stored.vector.append("aaaaaaaa") == :needs([number])
    stored.vector.supply(number, stored.storage[number])
  }

  expect stored.vector.append("aaaaaaaa") == :done(())
  expect stored.vector.size() == 5101
  for _ in 0..5000 { stored.run((edit v) => v.append("aaaaaaaa")) }
  expect stored.commit().root.size == 10_101
  expect stored.run((edit v) => v.get(4080)) fails :damaged(8)
}

test "a damaged leaf that an append would fill stops it" {
  var vector = log_of_5100()
  expect vector.remove(4080) is :done(_)
  var stored = Stored.first_commit(vector)
  stored.storage[8][100] ^= 1
  expect stored.run((edit v) => v.append("aaaaaaaa")) fails :damaged(8)
  expect stored.vector.size() == 5099
}

test "a damaged branch on the left stops an append, even though it's full" {
  var stored = Stored(records("abcdefghijklmnopqr"), record_size: 20, page_size: 72)
  stored.storage[3][20] ^= 1
  var loads = List<Int>()
  expect stored.vector.run(
    number => {
      loads.push(number)
      stored.storage[number]
    },
    (edit v) => v.append(records("s")),
  ) fails :damaged(3)
  expect loads == [8, 7, 6, 3]
  expect stored.vector.size() == 18 and stored.vector.changed_pages() == 0
}

// A leaf holds from 1 to 7 records, and a branch from 3 to 6 children.
type LeafCapacity = Int where 1 <= it <= 7
type BranchCapacity = Int where 3 <= it <= 6

fn pages_by_level(found: Audit) -> List<Int> {
  List.filled_by(found.levels, level => found.spans.count((_, span) => span.level == level))
}

fn fewest_by_level(size: Int, leaf: LeafCapacity, branch: BranchCapacity) -> List<Int> {
  var pages = max(size.ceil_div(leaf), 1)
  var levels: List<Int> = [pages]
  while pages > 1 {
    pages = pages.ceil_div(branch)
    levels.push(pages)
  }

  levels
}

// Most are of a record or two, and some add several levels at once.
fn batch_size(edit rng: random.Rng) -> Int { 1 + (rng.below(300) >> rng.below(20)) }

test "appending alone takes the fewest pages at every level" (
  leaf: LeafCapacity,
  branch: BranchCapacity,
  seed: u64,
) {
  width = branch * 20 / leaf
  var stored = Stored([], width, 12 + branch * 20), list = List<u8>(), rng = random.new(seed)
  for _ in 0..20 {
    for _ in 0..rng.below(5) {
      added = rng.bytes(batch_size(edit rng) * width)
      stored.run((edit v) => v.append(added))
      list.extend(added)
    }

    expect pages_by_level(saved(edit stored, list))
      == fewest_by_level(list.size / width, leaf, branch)
  }
}

test "after any edits, appends add no more leaves than they need, and keep within their allowance" (
  leaf: LeafCapacity,
  branch: BranchCapacity,
  seed: u64,
) {
  width = branch * 20 / leaf
  var stored = Stored([], width, 12 + branch * 20), rng = random.new(seed)
  for _ in 0..rng.below(60) { edit_at_random(edit stored, edit rng) }
  var list = stored.read_all(), total = 0
  var found = saved(edit stored, list)
  first_leaves = pages_by_level(found)[0]
  for _ in 0..20 {
    count = batch_size(edit rng)
    added = rng.bytes(count * width)
    allowance = 3 * found.levels
    expect loads_to_append(edit stored, added) <= allowance
    expect stored.vector.changed_pages() <= allowance + fewest_by_level(count, leaf, branch).sum()

    list.extend(added)
    total += count
    found = saved(edit stored, list)
    expect pages_by_level(found)[0] - first_leaves <= total.ceil_div(leaf)
  }
}

test "after any edits, an append loads only the leaves that it changes" (
  leaf: LeafCapacity,
  branch: BranchCapacity,
  seed: u64,
) {
  width = branch * 20 / leaf
  var stored = Stored([], width, 12 + branch * 20), rng = random.new(seed)
  for _ in 0..rng.below(30) { edit_at_random(edit stored, edit rng) }
  _ = stored.commit()
  for _ in 0..20 {
    before = audit(stored.storage, stored.root.to_bytes())
    added = rng.bytes(batch_size(edit rng) * width)
    var leaves = List<Size>()
    stored.vector.run(
      number => {
        if before.spans[number].level == 0 { leaves.push(number) }
        stored.storage[number]
      },
      (edit v) => v.append(added),
    )
    freed = stored.commit().freed
    expect leaves.all(number => freed.has(number))
  }
}

fn edit_at_random(edit stored: Stored, edit rng: random.Rng) {
  size = stored.vector.size()
  position = rng.below(size + 1)
  count = rng.below(size - position + 1)
  added = rng.bytes(rng.below(20) * stored.vector.record_size())
  match rng.below(4) {
    0 => stored.run((edit v) => v.replace(position, count / 4, added))
    1 => stored.run((edit v) => v.move(position, count, size - count))
    else => stored.run((edit v) => v.insert(position, added))
  }
}

fn loads_to_append(edit stored: Stored, added: [u8]) -> Int {
  measure_edit(edit stored.vector, stored.storage, (edit v) => v.append(added)).loaded.size
}
