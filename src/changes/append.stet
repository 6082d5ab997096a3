// The second half of an append, which fills the pages that it has before it takes a new one.
//
// A new last page has to start half full, so it may leave room in the one before it. That room is
// filled when the last page next overflows. So appending leaves only the last two pages of a level
// short of full, and those two would never fit in one. They also have the same parent, since every
// branch has at least two children.

import ../cache { Cache }
import ../changes { Changes, is_usable, open }
import ../layout { Layout }
import ../node { Branch, Link, Node, resizes_child }
import ../packed { are_full, full_then_packed, is_packed }
import ../storage { Storage, children_join, last_child, size_grows }

// A leaf's parent counts its records, so a full one needn't be loaded to see that it has no room.
pub fn is_full_leaf(layout: Layout, parent: Branch, index: Size) -> Bool {
  parent.level == 1 and parent.child_size(index) == layout.capacity(0)
}

// Returns whether the page is now overfull, in which case its parent has to make room.
pub fn append(edit changes: Changes, cache: Cache, edit link: Link, added: [u8]) -> Bool {
  spec storage = cache.storage
  spec was = storage.node(old link)
  spec count = added.size / cache.layout.record_size
  spec is_append_checked = cache.is_unforged()
    and storage.has(old link)
    and has_end(cache, old link, count)
    and added.size % cache.layout.record_size == 0

  claim if is_append_checked {
    can_grow(storage, storage.node(link)) and storage.node(link).level() == was.level()
  }

  claim if is_append_checked { storage.records_at(link) == storage.records(was) + added }
  claim if is_append_checked {
    storage.node(link).entries(cache.layout) == entries_after(storage, old link, count)
      and storage.node(link).entries(cache.layout) >= was.entries(cache.layout)
  }

  claim if is_append_checked {
    is_permutation(changes.numbers(storage, link), (old changes).numbers(storage, old link))
  }

  claim if is_append_checked and is_packed(storage, was) { is_packed(storage, storage.node(link)) }
  claim link is :changed(_) and result == storage.node(link).is_overfull(cache.layout)

  edit node = open(edit link, cache, edit changes)
  match edit node {
    :leaf(records) => records.extend(added)
    // allow(may-not-terminate): each call is one level further down the tree.
    :branch(branch) => append_below(edit changes, cache, edit branch, added)
  }

  node.is_overfull(cache.layout)
}

fn append_below(edit changes: Changes, cache: Cache, edit branch: Branch, added: [u8]) {
  spec storage = cache.storage
  spec was = Node.branch(old branch)
  spec count = added.size / cache.layout.record_size
  spec is_append_checked = cache.is_unforged()
    and has_end_below(cache, old branch, count)
    and added.size % cache.layout.record_size == 0

  claim if is_append_checked {
    can_grow(storage, :branch(branch)) and branch.level == old branch.level
  }

  claim if is_append_checked {
    storage.records(:branch(branch)) == storage.records(was) + added
  }

  claim if is_append_checked {
    branch.links.size == children_after(storage, old branch, count)
  }

  claim if is_append_checked {
    is_permutation(
      storage.numbers(:branch(branch)) + changes.replaced,
      storage.numbers(was) + old changes.replaced,
    )
  }

  claim if is_append_checked { branch.links.size >= old branch.links.size }
  claim if is_append_checked and is_packed(storage, was) { is_packed(storage, :branch(branch)) }

  last = branch.links.size - 1
  proof if is_append_checked {
    prove storage.is_sound_child(branch.level, branch.children()[last])
    prove storage.is_sound_child(branch.level, branch.children()[last - 1])
    last_child(storage, branch)
  }

  branch.resize_child(last, added.size / cache.layout.record_size)

  // allow(may-not-terminate): each call is one level further down the tree.
  is_overfull = append(edit changes, cache, edit branch.links[last], added)
  proof if is_append_checked {
    resizes_child(old branch, branch, last, count)
    prove identical(branch.children()[..last], (old branch).children()[..last])
    prove identical(branch.links[last - 1], (old branch).links[last - 1])
    prove if is_overfull { can_pack(cache, branch) }
    last_child(storage, branch)
    size_grows(
      storage,
      storage.node(branch.links[last]),
      storage.node((old branch).links[last]),
      added,
    )
    prove storage.records(:branch(branch)) == storage.records(was) + added
    prove is_permutation(
      storage.numbers(:branch(branch)) + changes.replaced,
      storage.numbers(was) + old changes.replaced,
    )
    prove identical(branch.children()[..last - 1], (old branch).children()[..last - 1])
    prove if is_packed(storage, was) { is_packed(storage, :branch(branch)) }
  }

  if is_overfull { pack_end(edit changes, cache, edit branch) }
}

// Splits an overfull last child, together with its neighbor if that has room. A full neighbor is
// left alone, so it needn't be written again.
fn pack_end(edit changes: Changes, cache: Cache, edit branch: Branch) {
  spec storage = cache.storage
  spec was = Node.branch(old branch)
  spec is_packable = can_pack(cache, old branch)

  claim if is_packable {
    can_grow(storage, :branch(branch)) and branch.level == old branch.level
  }

  claim if is_packable { storage.records(:branch(branch)) == storage.records(was) }
  claim if is_packable {
    entries = storage.node((old branch).links[old branch.links.size - 1]).entries(cache.layout)
    branch.links.size == children_packed(storage, old branch, entries)
  }

  claim if is_packable {
    is_permutation(
      storage.numbers(:branch(branch)) + changes.replaced,
      storage.numbers(was) + old changes.replaced,
    )
  }

  spec packs = is_packable and is_packed(storage, was)
  claim if is_packable { branch.links.size >= old branch.links.size }
  claim if packs { is_packed(storage, :branch(branch)) }

  var page = pop_child(edit changes, cache, edit branch)
  spec capacity = cache.layout.capacity(page.level())
  spec overflow = page.entries(cache.layout)
  prove (capacity + overflow).ceil_div(capacity) == 1 + overflow.ceil_div(capacity)
  proof if is_packable {
    prove storage.is_sound_child(branch.level, (old branch).children()[branch.links.size - 1])
    prove identical(branch.links[branch.links.size - 1], (old branch).links[branch.links.size - 1])
  }

  left = branch.links.size - 1
  if not is_full_leaf(cache.layout, branch, left)
      and cache.checked(branch.links[left]).entries(cache.layout)
        < cache.layout.capacity(page.level()) {
    prove if is_packable { is_usable(cache, branch.links[left], branch.level - 1) }
    neighbor = pop_child(edit changes, cache, edit branch)
    proof if packs and page.level() > 0 {
      full_then_packed(storage, page.level(), neighbor.children(), page.children())
    }

    page = changes.join(cache, neighbor, page)
  }

  prove if is_packable {
    is_permutation(
      storage.numbers(:branch(branch)) + storage.numbers(page) + changes.replaced,
      storage.numbers(was) + old changes.replaced,
    )
  }

  prove if packs { is_packed(storage, page) }
  prove if packs { are_full(storage, branch.level, branch.children()) }
  pieces = changes.split(cache, :changed(Box.of(page)), :packed)
  proof children_join(storage, branch.level, branch.children(), pieces)
  proof if packs {
    full_then_packed(storage, branch.level, branch.children(), pieces)
  }

  branch.append(pieces)
}

fn pop_child(edit changes: Changes, cache: Cache, edit branch: Branch) -> Node {
  spec storage = cache.storage
  spec was = Node.branch(old branch)
  spec last = old branch.links.size - 1
  spec is_last_child_usable = (old branch).is_counted()
    and last >= 0
    and is_usable(cache, (old branch).links[last], old branch.level - 1)

  claim if is_last_child_usable {
    identical(result, storage.node((old branch).links[last]))
      and branch.level == old branch.level
      and branch.is_counted()
      and identical(branch.children(), was.children()[..last])
      and storage.records(:branch(branch)) + storage.records(result) == storage.records(was)
      and is_permutation(
        storage.numbers(:branch(branch)) + storage.numbers(result) + changes.replaced,
        storage.numbers(was) + old changes.replaced,
      )
  }

  proof if is_last_child_usable { last_child(storage, branch) }
  changes.take_node(cache, branch.pop_link())
}

// Whether a page is sound, and its last child, if it has children, has a neighbor.
pub spec fn can_grow(storage: Storage, node: Node) -> Bool {
  storage.is_sound(node) and (node.level() == 0 or node.entries(storage.layout) >= 2)
}

// How many entries a page has once `count` records are appended to it or below it.
pub spec fn entries_after(storage: Storage, link: Link, count: Int) -> Int {
  decreases (storage.node(link).level(), 1)

  node = storage.node(link)
  :branch(branch) = node else return node.entries(storage.layout) + count
  children_after(storage, branch, count)
}

spec fn children_after(storage: Storage, branch: Branch, count: Int) -> Int {
  decreases (branch.level, 0)

  if not can_grow(storage, :branch(branch)) { return 0 }
  entries = entries_after(storage, branch.children()[branch.links.size - 1].link, count)
  if entries <= storage.layout.capacity(branch.level - 1) { return branch.links.size }
  children_packed(storage, branch, entries)
}

// How many children a branch has once its last, with this many entries, is packed with its
// neighbor.
spec fn children_packed(storage: Storage, branch: Branch, entries: Int) -> Int {
  require branch.level > 0, branch.links.size >= 2

  kept = branch.links.size - 2
  both = storage.node(branch.links[kept]).entries(storage.layout) + entries
  kept + both.ceil_div(storage.layout.capacity(branch.level - 1))
}

// Whether the last page of each level is in memory, and the neighbor of each that would overflow,
// unless that's a full leaf.
pub spec fn has_end(cache: Cache, link: Link, count: Int) -> Bool {
  decreases (cache.storage.node(link).level(), 1)

  node = cache.storage.node(link)
  cache.is_at_hand(link)
    and can_grow(cache.storage, node)
    and if node is :branch(branch) { has_end_below(cache, branch, count) } else { true }
}

spec fn has_end_below(cache: Cache, branch: Branch, count: Int) -> Bool {
  decreases (branch.level, 0)

  if not can_grow(cache.storage, :branch(branch)) { return false }
  last = branch.children()[branch.links.size - 1].link
  has_end(cache, last, count)
    and (entries_after(cache.storage, last, count) <= cache.layout.capacity(branch.level - 1)
      or is_neighbor_known(cache, branch.links[branch.links.size - 2]))
}

spec fn is_neighbor_known(cache: Cache, link: Link) -> Bool {
  node = cache.storage.node(link)
  cache.is_at_hand(link)
    or (node.level() == 0 and node.entries(cache.layout) == cache.layout.capacity(0))
}

// Whether a branch is sound but for an overfull last child, whose neighbor is in memory or is a
// full leaf.
spec fn can_pack(cache: Cache, branch: Branch) -> Bool {
  last = branch.links.size - 1
  branch.level > 0
    and last > 0
    and branch.is_counted()
    and is_usable(cache, branch.links[last], branch.level - 1)
    and is_neighbor_known(cache, branch.links[last - 1])
    and every child in branch.children()[..last] {
      cache.storage.is_sound_child(branch.level, child)
    }
}
