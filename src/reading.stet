// Reads a range of records from a tree.

import ./cache { Cache }
import ./layout { Level }
import ./node { Link, PageNumber }
import ./problem { Missing, Problem }
import ./storage { child_is_in_place, is_range, size_is_right }
import ./tree { Tree }

// Returns the records from `start` up to `end`. If pages are missing, it fails with all of those
// that it can name so far, so any range takes at most one try for each level, and one more.
pub fn read_range(tree: Tree, cache: Cache, start: Size, end: Size) -> List<u8>
    fails Missing | Problem {
  require start <= end <= tree.size
  claim if succeeds and cache.is_unforged() and tree.is_sound(cache.storage) {
    is_range(
      result,
      tree.records(cache.storage),
      start * cache.layout.record_size,
      end * cache.layout.record_size,
    )
  }

  claim if cache.is_unforged() and tree.is_sound(cache.storage) and fails Missing(missing) {
    cache.lacks(missing.pages, tree.numbers(cache.storage))
  }

  claim if cache.is_current() and tree.is_sound(cache.storage) { never fails Problem }

  proof if tree.is_sound(cache.storage) {
    size_is_right(cache.storage, cache.storage.node(tree.top))
  }

  var reading = Reading {}
  if start < end {
    reading.add(cache, tree.top, tree.level, tree.size, start, end)
  }

  if not reading.missing.is_empty() { fail Missing { pages: reading.missing } }
  reading.join((end - start) * cache.layout.record_size)
}

// It only borrows each leaf's records, since a try that finds a page missing would waste a copy.
// The last leaf's are kept apart, so that a read of one leaf allocates nothing but its result.
type Reading { earlier: List<[u8]> = [], last: [u8] = [], missing: List<PageNumber> = [] }

fn Reading.join(self, bytes: Size) -> List<u8> {
  claim result == @records()

  var records = List<u8>()
  records.reserve_exact(bytes)
  for part in @earlier { records.extend(part) }

  records.extend(@last)
  records
}

fn Reading.add(
  edit self,
  cache: Cache,
  link: Link,
  level: Level,
  size: Size,
  start: Size,
  end: Size,
) fails Problem {
  from cache, link

  spec storage = cache.storage
  spec is_range_readable = cache.is_unforged()
    and storage.leads_to(link, level, size)
    and storage.is_sound(storage.node(link))
    and start <= end <= size
  spec record_size = cache.layout.record_size

  decreases level
  claim (old @missing).is_empty() or not @missing.is_empty()
  claim if is_range_readable and succeeds and @missing.is_empty() {
    end * record_size <= storage.records_at(link).size
      and @records()
        == (old self).records() + storage.records_at(link)[start * record_size..end * record_size]
  }

  claim if is_range_readable { @only_adds_missing(old self, cache, link) }
  claim if is_range_readable and cache.is_current() { succeeds }

  proof if is_range_readable { size_is_right(storage, storage.node(link)) }
  node = cache.follow(link, level, size) catch Missing(missing) {
    return @missing.extend(missing.pages)
  }

  match node {
    :leaf(records) => if @missing.is_empty() {
      width = cache.layout.record_size
      if not @last.is_empty() { @earlier.push(@last) }
      @last = records[start * width..end * width]
    }
    :branch(branch) => {
      var (index, offset) = branch.locate(start), left = end - start
      while left > 0 {
        invariant if is_range_readable { @only_adds_missing(old self, cache, link) }
        invariant (old @missing).is_empty() or not @missing.is_empty()
        invariant if is_range_readable {
          0 <= left <= end - start
            and (left == 0
              or index < branch.ends.size
                and branch.start(index) + offset == end - left
                and end - left <= branch.ends[index])
        }

        invariant if is_range_readable and @missing.is_empty() {
          @records()
            == (old self).records()
              + storage.records_at(link)[start * record_size..(end - left) * record_size]
        }

        proof if is_range_readable { child_is_in_place(storage, branch, index) }
        child_size = branch.child_size(index)
        count = min(left, child_size - offset)
        @add(cache, branch.links[index], level - 1, child_size, offset, offset + count)
        (index, offset, left) = (index + 1, 0, left - count)
      }
    }
  }
}

spec fn Reading.records(self) -> [u8] { joined_end_to_end(@earlier) + @last }

// Each page that it has found missing since then is one that the link reaches, and the cache lacks.
spec fn Reading.only_adds_missing(self, before: Reading, cache: Cache, link: Link) -> Bool {
  every number in @missing {
    before.missing.has(number)
      or (cache.storage.numbers_at(link).has(number) and not cache.has(number))
  }
}
