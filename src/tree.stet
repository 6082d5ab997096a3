// A B+ tree that's searched by position. Its leaves hold the records, and are all at one depth.

import ./cache { Cache }
import ./layout { Level }
import ./node { Link, PageNumber }
import ./problem { Missing, Problem }
import ./root { Root }

pub type Tree { pub readonly size: Size, level: Level, top: Link }

pub fn Tree.of(root: Root) -> Tree {
  Tree { size: root.size, level: root.level, top: :stored(root.top) }
}

// Returns the records from `start` up to `end`. If pages are missing, it fails with all of those
// that it can name so far, so any range takes at most one try for each level, and one more.
pub fn Tree.read(self, cache: Cache, start: Size, end: Size) -> List<u8> fails Missing | Problem {
  require start <= end <= @size

  var reading = Reading {}
  if start < end { reading.add(cache, @top, @level, @size, start, end) }
  if not reading.missing.is_empty() { fail Missing { pages: reading.missing } }
  reading.records
}

type Reading { records: List<u8> = [], missing: List<PageNumber> = [] }

fn Reading.add(
  edit self,
  cache: Cache,
  link: Link,
  level: Level,
  size: Size,
  start: Size,
  end: Size,
) fails Problem {
  decreases level

  node = cache.follow(link, level, size) catch Missing(missing) {
    return @missing.extend(missing.pages)
  }

  match node {
    :leaf(records) => if @missing.is_empty() {
      width = cache.layout.record_size
      @records.extend(records[start * width..end * width])
    }
    :branch(branch) => {
      var (index, offset) = branch.locate(start), left = end - start
      while left > 0 {
        child_size = branch.child_size(index)
        count = min(left, child_size - offset)
        @add(cache, branch.links[index], level - 1, child_size, offset, offset + count)
        (index, offset, left) = (index + 1, 0, left - count)
      }
    }
  }
}
