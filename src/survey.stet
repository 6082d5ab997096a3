// The first half of a range edit, which fails unless every page that pieces.stet may open is at
// hand.

import ./balance { Side }
import ./cache { Cache }
import ./layout { Level }
import ./node { Link, PageNumber }
import ./problem { Missing, Problem }
import ./storage { child_is_in_place }

// Checks the pages on the way to a record that will be next to a seam, and the neighbor of each on
// the side away from that seam. A neighbor may be under another parent, so this returns the lowest
// level that still lacks one.
pub fn check_seam(
  cache: Cache,
  link: Link,
  level: Level,
  size: Size,
  position: Size,
  side: Side,
) -> Level fails Missing | Problem {
  decreases level
  spec is_ready = cache.is_unforged()
    and cache.storage.leads_to(link, level, size)
    and cache.storage.is_sound_at(link)
  claim if is_ready and fails Missing(missing) {
    cache.lacks(missing.pages, cache.storage.numbers_at(link))
  }

  claim if is_ready and cache.is_current() { never fails Problem }

  :branch(branch) = cache.follow(link, level, size) else return 0
  (index, offset) = branch.locate(position)
  proof if is_ready { child_is_in_place(cache.storage, branch, index) }
  lowest = check_seam(cache, branch.links[index], level - 1, branch.child_size(index), offset, side)
  next = if side is :left { index - 1 } else { index + 1 }
  if not 0 <= next < branch.links.size { return lowest }
  proof if is_ready { child_is_in_place(cache.storage, branch, next) }
  check_neighbors(cache, branch.links[next], level - 1, branch.child_size(next), side, lowest)
  level
}

// Checks a page that's on one side of a seam, and the nearest below it at each level down to
// `lowest`.
fn check_neighbors(cache: Cache, link: Link, level: Level, size: Size, side: Side, lowest: Level)
    fails Missing | Problem {
  decreases level
  spec is_ready = cache.is_unforged()
    and cache.storage.leads_to(link, level, size)
    and cache.storage.is_sound_at(link)
  claim if is_ready and fails Missing(missing) {
    cache.lacks(missing.pages, cache.storage.numbers_at(link))
  }

  claim if is_ready and cache.is_current() { never fails Problem }

  if cache.follow(link, level, size) is :branch(branch) and level > lowest {
    index = if side is :left { branch.links.size - 1 } else { 0 }
    proof if is_ready { child_is_in_place(cache.storage, branch, index) }
    check_neighbors(cache, branch.links[index], level - 1, branch.child_size(index), side, lowest)
  }
}

// Checks each branch that has any of the records from `start` up to `end`, and no leaf. It fails
// with all the missing ones that it can name so far, so it takes one try for each level.
pub fn check_branches(cache: Cache, link: Link, level: Level, size: Size, start: Int, end: Int)
    fails Missing | Problem {
  decreases level
  spec is_ready = cache.is_unforged()
    and cache.storage.leads_to(link, level, size)
    and cache.storage.is_sound_at(link)
  claim if is_ready and fails Missing(missing) {
    cache.lacks(missing.pages, cache.storage.numbers_at(link))
  }

  claim if is_ready and cache.is_current() { never fails Problem }

  if level == 0 or end <= 0 or size <= start { return }
  :branch(branch) = cache.follow(link, level, size) else panic("a leaf is at level 0")
  var pages = List<PageNumber>()
  for index, child in branch.links {
    invariant if is_ready {
      pages.is_empty() or cache.lacks(pages, cache.storage.numbers_at(link))
    }

    proof if is_ready { child_is_in_place(cache.storage, branch, index) }
    before = branch.start(index)
    check_branches(
      cache,
      child,
      level - 1,
      branch.child_size(index),
      start - before,
      end - before,
    ) catch Missing(missing) {
      pages.extend(missing.pages)
    }
  }

  if not pages.is_empty() { fail Missing { pages } }
}
