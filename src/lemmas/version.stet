// Why a commit keeps the last version intact, and makes another.

part of version

// A version depends only on the pages that its root leads to.
pub proof fn version_is_kept(last: Version, storage: Storage) {
  require last.is_intact(), follows(storage, last.storage, last.reachable(), [])

  spec now = Version { storage, root: last.root }
  claim now.is_intact() and now.records() == last.records() and now.reachable() == last.reachable()

  if last.root is some(root) {
    tree_is_kept(storage, last.storage, :stored(root.top))
    chain_is_found(storage, root.free_list, last.free_list(), root.page_count)
  }
}

proof fn list_is_kept(after: Storage, before: Storage, list: [ListPage]) {
  require are_stored(list, before), follows(after, before, own_numbers(list), [])
  claim are_stored(list, after)
}

// The part of the last free list that a commit leaves as it is.
spec fn untouched(last: Version, taken: [ListPage]) -> [ListPage] {
  last.free_list()[min(taken.size, last.free_list().size)..]
}

// Each number has one place in the next version.
pub proof fn numbers_add_up(last: Version, tree: Tree, space: Space, allocation: Allocation) {
  require last.is_base_of(tree, space), space.is_source_of(allocation, tree.changes.replaced)

  spec taken = space.taken_by(allocation, tree.changes.replaced)
  spec rest = untouched(last, taken)
  spec kept = last.storage.numbers_at(tree.top) + own_numbers(rest)
  claim is_chain(allocation.rest_of_list, rest, none) and are_stored(rest, last.storage)
  claim is_permutation(kept + allocation.freed, last.reachable())
  claim is_permutation(
    last.reachable() + allocation.numbers + allocation.left_over() + listed_in(rest),
    numbers_between(0, allocation.page_count),
  )

  chain_splits(last.storage, last.root?.free_list, last.free_list(), taken, allocation.rest_of_list)
  prove listed_in(last.free_list()) == listed_in(taken) + listed_in(rest)
  prove own_numbers(last.free_list()) == own_numbers(taken) + own_numbers(rest)
  prove is_permutation(
    last.reachable() + listed_in(last.free_list()),
    numbers_between(0, last.page_count()),
  )
  prove is_permutation(
    numbers_between(0, allocation.page_count),
    numbers_between(0, last.page_count())
      + numbers_between(last.page_count(), allocation.page_count),
  )
}

pub proof fn overwrites_nothing(
  last: Version,
  tree: Tree,
  space: Space,
  allocation: Allocation,
  pages: [Page],
) {
  require last.is_base_of(tree, space), space.is_source_of(allocation, tree.changes.replaced)
  require numbers_of(pages) == allocation.numbers
  claim last.has_room_for(pages)

  numbers_add_up(last, tree, space, allocation)
  prove every number: PageNumber {
    last.reachable().count_of(number) + allocation.numbers.count_of(number) <= 1
  }
}

pub proof fn makes_a_version(
  last: Version,
  tree: Tree,
  space: Space,
  allocation: Allocation,
  next: Root,
  tree_pages: [Page],
  list_pages: [Page],
  list: [ListPage],
) {
  spec pages = tree_pages + list_pages

  require last.is_base_of(tree, space), space.is_source_of(allocation, tree.changes.replaced)
  require numbers_of(pages) == allocation.numbers
  require next.layout == last.storage.layout,
    next.size == tree.size,
    next.level == tree.level,
    next.page_count == allocation.page_count
  require is_saved(last.storage, tree.top, next.top, tree_pages)
  require hold_list(list_pages, list, next.layout),
    is_chain(next.free_list, list, allocation.rest_of_list)
  require is_permutation(listed_in(list), allocation.to_list)

  claim last.leads_to(
    next,
    pages,
    allocation.freed,
    tree.records(last.storage),
    tree.is_packed(last.storage),
  )

  rest = untouched(last, space.taken_by(allocation, tree.changes.replaced))
  kept = last.storage.numbers_at(tree.top) + own_numbers(rest)
  numbers_add_up(last, tree, space, allocation)
  chains_join(next.free_list, list, allocation.rest_of_list, rest)
  is_not_freed(last, kept, allocation.freed)
  regroups(
    kept,
    allocation.freed,
    last.reachable(),
    numbers_of(pages),
    allocation.left_over(),
    listed_in(list),
    listed_in(rest),
    numbers_between(0, next.page_count),
  )
  prove is_permutation(
    kept + numbers_of(pages) + listed_in(list) + listed_in(rest),
    numbers_between(0, next.page_count),
  )
  prove every storage: Storage {
    if follows(storage, last.storage, last.reachable_but(allocation.freed), pages) {
      Version { storage, root: next }.is_next_after(
        last,
        pages,
        allocation.freed,
        tree.records(last.storage),
        tree.is_packed(last.storage),
      )
    }
  } by {
    version_is_stored(storage, last.storage, tree, next, tree_pages, list_pages, list, rest)
  }
}

// The freed pages move from those that are in use to those that are listed.
proof fn regroups(
  kept: [PageNumber],
  freed: [PageNumber],
  in_use: [PageNumber],
  written: [PageNumber],
  left_over: [PageNumber],
  listed: [PageNumber],
  rest: [PageNumber],
  all: [PageNumber],
) {
  require is_permutation(kept + freed, in_use), is_permutation(listed, left_over + freed)
  require is_permutation(in_use + written + left_over + rest, all)
  claim is_permutation(kept + written + listed + rest, all)
}

proof fn is_not_freed(last: Version, kept: [PageNumber], freed: [PageNumber]) {
  require is_permutation(kept + freed, last.reachable())
  require every number: PageNumber { last.reachable().count_of(number) <= 1 }
  claim every number in kept { last.reachable_but(freed).has(number) }
}

proof fn version_is_stored(
  storage: Storage,
  before: Storage,
  tree: Tree,
  next: Root,
  tree_pages: [Page],
  list_pages: [Page],
  list: [ListPage],
  rest: [ListPage],
) {
  spec kept = before.numbers_at(tree.top) + own_numbers(rest)
  spec in_use = kept + numbers_of(tree_pages + list_pages)
  spec version = Version { storage, root: next }

  require tree.is_sound(before), follows(storage, before, kept, tree_pages + list_pages)
  require next.layout == before.layout, next.size == tree.size, next.level == tree.level
  require is_saved(before, tree.top, next.top, tree_pages)
  require hold_list(list_pages, list, next.layout),
    are_stored(rest, before),
    is_chain(next.free_list, list + rest, none)
  require is_permutation(
    in_use + listed_in(list) + listed_in(rest),
    numbers_between(0, next.page_count),
  )

  claim version.is_intact() and version.records() == tree.records(before)
  claim is_permutation(version.reachable(), in_use)
  claim if tree.is_packed(before) { version.is_packed() }

  prove follows(storage, before, before.numbers_at(tree.top), tree_pages)
  prove is_copy(storage, next.top, before, tree.top, tree_pages)
  prove Tree.of(next).is_sound(storage)
  list_is_kept(storage, before, rest)
  prove every page in list_pages { storage.holds(page.number, page.bytes) }
  prove are_stored(list, storage)
  prove numbers_of(tree_pages + list_pages) == numbers_of(tree_pages) + numbers_of(list_pages)
  permutation_size(own_numbers(list), numbers_of(list_pages))
  permutation_size(in_use + listed_in(list) + listed_in(rest), numbers_between(0, next.page_count))
  chain_is_found(storage, next.free_list, list + rest, next.page_count)
  prove listed_in(version.free_list()) == listed_in(list) + listed_in(rest)
  prove own_numbers(version.free_list()) == own_numbers(list) + own_numbers(rest)
  prove is_permutation(version.reachable(), in_use)
  prove is_permutation(
    version.reachable() + listed_in(version.free_list()),
    numbers_between(0, next.page_count),
  ) by {
    reorders(
      version.reachable(),
      in_use,
      listed_in(list),
      listed_in(rest),
      listed_in(version.free_list()),
      numbers_between(0, next.page_count),
    )
  }
}

// The pages that are in use still add up with the listed ones, in whatever order they're reached.
proof fn reorders(
  reached: [PageNumber],
  in_use: [PageNumber],
  listed: [PageNumber],
  rest: [PageNumber],
  free: [PageNumber],
  all: [PageNumber],
) {
  require is_permutation(reached, in_use), free == listed + rest
  require is_permutation(in_use + listed + rest, all)
  claim is_permutation(reached + free, all)
}

// The last version outlasts a commit that's cut short, whichever of that commit's pages were
// stored, torn or lost.
pub proof fn outlasts_a_crash(last: Version, pages: [Page]) {
  require last.is_intact(), last.has_room_for(pages)
  claim last.outlasts(pages)

  prove every storage: Storage {
    now = Version { storage, root: last.root }
    if storage.differs_only_at(last.storage, numbers_of(pages)) {
      now.is_intact() and now.records() == last.records()
    }
  } by {
    version_is_kept(last, storage)
  }
}

pub proof fn storing_is_enough(
  last: Version,
  next: Root,
  pages: [Page],
  freed: [PageNumber],
  records: [u8],
  is_packed: Bool,
) {
  spec now = Version { storage: last.storage.with_pages(pages), root: next }

  require last.has_room_for(pages), last.leads_to(next, pages, freed, records, is_packed)

  claim now.is_intact() and now.records() == records and (now.is_packed() or not is_packed)
  claim now.storage.differs_only_at(last.storage, numbers_of(pages))

  pages_are_stored(last.storage, pages)
  prove follows(now.storage, last.storage, last.reachable_but(freed), pages)
}

proof fn pages_are_stored(storage: Storage, pages: [Page]) {
  require every number in numbers_of(pages) { numbers_of(pages).count_of(number) == 1 }
  decreases pages.size
  claim storage.with_pages(pages).differs_only_at(storage, numbers_of(pages))
  claim every page in pages { storage.with_pages(pages).holds(page.number, page.bytes) }

  if pages.last() is some(last) {
    rest = pages[..pages.size - 1]
    pages_are_stored(storage, rest)
  }
}

// The page of the free list that a commit would ask for is there.
pub proof fn next_is_stored(last: Version, space: Space) {
  require last.is_intact(), space.is_of(last.root), space.is_from(last.storage)
  claim if space.next() is some(next) {
    last.storage.at(next) is not none
      and last.free_list().get(space.loaded_pages().size)?.address == next
  }

  claim space.loaded_pages().size <= last.free_list().size

  chain_splits(
    last.storage,
    last.root?.free_list,
    last.free_list(),
    space.loaded_pages(),
    space.next(),
  )
}

// A page of the free list is nowhere else in a version, and lists only numbers before its end.
pub proof fn list_page_is_apart(last: Version, index: Int) {
  spec own = own_numbers(last.free_list())

  require last.is_intact(), 0 <= index < last.free_list().size

  claim not last.tree_pages().has(own[index]) and not own[index + 1..].has(own[index])
  claim last.free_list()[index].contents.numbers.all(number => number < last.page_count())

  prove own == own[..index] + [own[index]] + own[index + 1..]
  prove last.tree_pages().count_of(own[index]) + own.count_of(own[index]) <= 1
  prove every number in last.free_list()[index].contents.numbers {
    listed_in(last.free_list()).has(number)
      and numbers_between(0, last.page_count()).count_of(number) > 0
  }
}
