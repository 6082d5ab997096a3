// The first half of each edit, which changes nothing. It fails unless every page that the second
// half may open is at hand, and is as its parent describes it.

import ./balance { Repair, Side, choose_repair, is_underfull }
import ./cache { Cache }
import ./changes { has_path }
import ./changes/append { can_grow, entries_after, has_end, is_full_leaf }
import ./changes/remove { entries_left, entries_of, has_child, is_planned, plan_grows }
import ./layout { Level }
import ./node { Branch, Link, PageNumber }
import ./problem { Missing, Problem }
import ./storage { child_is_in_place }

// Fails unless every page on the way to a position is at hand.
pub fn check_path(cache: Cache, link: Link, level: Level, size: Size, position: Size)
    fails Missing | Problem {
  decreases level
  spec is_subtree_sound = leads_to_sound_page(cache, link, level, size)
  claim if succeeds and is_subtree_sound { has_path(cache, link, position) }
  claim if is_subtree_sound and fails Missing(missing) {
    cache.lacks(missing.pages, cache.storage.numbers_at(link))
  }

  claim if is_subtree_sound and cache.is_current() { never fails Problem }

  if cache.follow(link, level, size) is :branch(branch) {
    (index, offset) = branch.locate(position)
    proof if is_subtree_sound { child_is_in_place(cache.storage, branch, index) }
    check_path(cache, branch.links[index], level - 1, branch.child_size(index), offset)
  }
}

// Fails unless every page that appending `count` records needs is at hand. It returns how many
// entries this page will then have, before it's split.
pub fn check_append(cache: Cache, link: Link, level: Level, size: Size, count: Size) -> Size
    fails Missing | Problem {
  decreases level
  spec storage = cache.storage
  spec can_page_grow = cache.is_unforged()
    and storage.leads_to(link, level, size)
    and can_grow(storage, storage.node(link))
  claim if can_page_grow and succeeds {
    has_end(cache, link, count) and result == entries_after(storage, link, count)
  }

  claim if can_page_grow and fails Missing(missing) {
    cache.lacks(missing.pages, storage.numbers_at(link))
  }

  claim if can_page_grow and cache.is_current() { never fails Problem }

  :branch(branch) = cache.follow(link, level, size) else return size + count
  last = branch.links.size - 1
  proof if can_page_grow { child_is_in_place(storage, branch, last) }
  entries = check_append(cache, branch.links[last], level - 1, branch.child_size(last), count)
  capacity = cache.layout.capacity(level - 1)
  if entries <= capacity { return branch.links.size }

  proof if can_page_grow { child_is_in_place(storage, branch, last - 1) }
  neighbor_entries = if is_full_leaf(cache.layout, branch, last - 1) {
    capacity
  } else {
    cache.follow(branch.links[last - 1], level - 1, branch.child_size(last - 1))
      .entries(cache.layout)
  }

  last - 1 + (neighbor_entries + entries).ceil_div(capacity)
}

// Adds the repairs that a removal calls for below this page, and fails unless every page that they
// touch is at hand. If this page will lose an entry, it returns how many are left.
pub fn plan_removal(
  cache: Cache,
  link: Link,
  level: Level,
  size: Size,
  position: Size,
  edit repairs: List<Repair>,
) -> Size? fails Missing | Problem {
  decreases level
  spec can_plan = leads_to_sound_page(cache, link, level, size) and (old repairs).is_empty()
  claim if succeeds and can_plan { is_planned(cache, link, position, repairs) }
  claim if succeeds and can_plan {
    entries_left(cache, link, repairs)
        == (result else cache.storage.node(link).entries(cache.layout))
      and repairs.size <= level
      and (result is none or repairs.size == level)
  }

  claim if can_plan and fails Missing(missing) {
    cache.lacks(missing.pages, cache.storage.numbers_at(link))
  }

  claim if cache.is_current() and can_plan { never fails Problem }

  :branch(branch) = cache.follow(link, level, size) else return size - 1
  (index, offset) = branch.locate(position)
  proof if can_plan { child_is_in_place(cache.storage, branch, index) }
  entries = try plan_removal(
    cache,
    branch.links[index],
    level - 1,
    branch.child_size(index),
    offset,
    edit repairs,
  )
  capacity = cache.layout.capacity(level - 1)
  if not is_underfull(entries, capacity) { return none }

  proof if can_plan {
    if index > 0 { child_is_in_place(cache.storage, branch, index - 1) }
    if index + 1 < branch.links.size { child_is_in_place(cache.storage, branch, index + 1) }
  }

  cache.need_all(branch.links[max(index - 1, 0)..min(index + 2, branch.links.size)])
  (left, right) = (child_entries(cache, branch, index - 1), child_entries(cache, branch, index + 1))
  repair = choose_repair(entries, left, right, capacity)
  proof if can_plan {
    plan_grows(cache, branch.links[index], offset, repairs, repair)
  }

  repairs.push(repair)
  if repair is :merge(_) { branch.links.size - 1 } else { none }
}

// Returns none if the branch has no such child.
fn child_entries(cache: Cache, branch: Branch, index: Int) -> Size? fails Missing | Problem {
  spec is_page_sound = cache.is_unforged() and cache.storage.is_sound(:branch(branch))
  claim if succeeds and is_page_sound {
    result == entries_of(cache, branch, index) and has_child(cache, branch, index)
  }

  claim if is_page_sound and fails Missing(missing) {
    cache.lacks(missing.pages, cache.storage.numbers(:branch(branch)))
  }

  claim if cache.is_current() and is_page_sound { never fails Problem }

  link = try branch.links.get(index)
  cache.follow(link, branch.level - 1, branch.child_size(index)).entries(cache.layout)
}

// Fails unless the pages just before `start`, and those just after `end`, are at hand.
pub fn check_ends(cache: Cache, link: Link, level: Level, size: Size, start: Size, end: Size)
    fails Missing | Problem {
  spec is_subtree_sound = leads_to_sound_page(cache, link, level, size)
  claim if is_subtree_sound and fails Missing(missing) {
    cache.lacks(missing.pages, cache.storage.numbers_at(link))
  }

  claim if is_subtree_sound and cache.is_current() { never fails Problem }

  if start > 0 { _ = check_seam(cache, link, level, size, start - 1, :left) }
  if end < size { _ = check_seam(cache, link, level, size, end, :right) }
}

// Checks the pages on the way to a record that will be next to a seam, and the neighbor of each on
// the side away from that seam. A neighbor may be under another parent, so this returns the lowest
// level that still lacks one.
fn check_seam(
  cache: Cache,
  link: Link,
  level: Level,
  size: Size,
  position: Size,
  side: Side,
) -> Level fails Missing | Problem {
  decreases level
  spec is_subtree_sound = leads_to_sound_page(cache, link, level, size)
  claim if is_subtree_sound and fails Missing(missing) {
    cache.lacks(missing.pages, cache.storage.numbers_at(link))
  }

  claim if is_subtree_sound and cache.is_current() { never fails Problem }

  :branch(branch) = cache.follow(link, level, size) else return 0
  (index, offset) = branch.locate(position)
  proof if is_subtree_sound { child_is_in_place(cache.storage, branch, index) }
  lowest = check_seam(cache, branch.links[index], level - 1, branch.child_size(index), offset, side)
  next = if side is :left { index - 1 } else { index + 1 }
  if not 0 <= next < branch.links.size { return lowest }
  proof if is_subtree_sound { child_is_in_place(cache.storage, branch, next) }
  check_neighbors(cache, branch.links[next], level - 1, branch.child_size(next), side, lowest)
  level
}

// Checks a page that's on one side of a seam, and the nearest below it at each level down to
// `lowest`.
fn check_neighbors(cache: Cache, link: Link, level: Level, size: Size, side: Side, lowest: Level)
    fails Missing | Problem {
  decreases level
  spec is_subtree_sound = leads_to_sound_page(cache, link, level, size)
  claim if is_subtree_sound and fails Missing(missing) {
    cache.lacks(missing.pages, cache.storage.numbers_at(link))
  }

  claim if is_subtree_sound and cache.is_current() { never fails Problem }

  if cache.follow(link, level, size) is :branch(branch) and level > lowest {
    index = if side is :left { branch.links.size - 1 } else { 0 }
    proof if is_subtree_sound { child_is_in_place(cache.storage, branch, index) }
    check_neighbors(cache, branch.links[index], level - 1, branch.child_size(index), side, lowest)
  }
}

// Checks each branch that has any of the records from `start` up to `end`, and no leaf. It fails
// with all the missing ones that it can name so far, so it takes one try for each level.
pub fn check_branches(cache: Cache, link: Link, level: Level, size: Size, start: Int, end: Int)
    fails Missing | Problem {
  decreases level
  spec is_subtree_sound = leads_to_sound_page(cache, link, level, size)
  claim if is_subtree_sound and fails Missing(missing) {
    cache.lacks(missing.pages, cache.storage.numbers_at(link))
  }

  claim if is_subtree_sound and cache.is_current() { never fails Problem }

  if level == 0 or end <= 0 or size <= start { return }
  :branch(branch) = cache.follow(link, level, size) else panic("a leaf is at level 0")
  var pages = List<PageNumber>()
  for index, child in branch.links {
    invariant if is_subtree_sound {
      pages.is_empty() or cache.lacks(pages, cache.storage.numbers_at(link))
    }

    proof if is_subtree_sound { child_is_in_place(cache.storage, branch, index) }
    before = branch.start(index)
    check_branches(
      cache,
      child,
      level - 1,
      branch.child_size(index),
      start - before,
      end - before,
    ) catch Missing(missing) {
      pages.extend(missing.pages)
    }
  }

  if not pages.is_empty() { fail Missing { pages } }
}

// Whether a link leads to a sound page that has this level and this size, and no page in the cache
// is a forgery.
spec fn leads_to_sound_page(cache: Cache, link: Link, level: Level, size: Size) -> Bool {
  cache.is_unforged()
    and cache.storage.leads_to(link, level, size)
    and cache.storage.is_sound_at(link)
}
