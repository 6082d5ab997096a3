// What it means, for claims, that a tree has the fewest pages that can hold its records, and the
// shape by which appending keeps it so.

part lemmas/packed

import ./layout { Level }
import ./node { Child, Node, are_packed_pieces, are_pieces }
import ./storage { Storage }

// Whether, at each level below this page, one page fewer couldn't hold what that level has to.
pub spec fn has_fewest_pages(storage: Storage, top: Node) -> Bool {
  opaque

  every level in 0..top.level() {
    (count_at(storage, top, level) - 1) * storage.layout.capacity(level)
      < count_at(storage, top, level - 1)
  }
}

// How many pages of a level there are, from this one down. Level -1 counts the leaves' records.
spec fn count_at(storage: Storage, node: Node, level: Int) -> Int {
  decreases (node.level(), 2)

  if node.level() <= level { return 1 }
  :branch(branch) = node else return node.entries(storage.layout)
  count_below(storage, branch.level, branch.children(), level)
}

spec fn count_below(storage: Storage, parent: Level, children: [Child], level: Int) -> Int {
  decreases (parent, 1)

  children.sum(child => child_count(storage, parent, child, level))
}

spec fn child_count(storage: Storage, parent: Level, child: Child, level: Int) -> Int {
  decreases (parent, 0)

  node = storage.node(child.link)
  if node.level() < parent { count_at(storage, node, level) } else { 0 }
}

// Whether, at each level below this page, only the last two pages have any room, and those two
// wouldn't fit in one.
pub spec fn is_packed(storage: Storage, node: Node) -> Bool {
  decreases (node.level(), 1)

  node.level() == 0 or are_packed(storage, node.level(), node.children())
}

pub spec fn are_packed(storage: Storage, parent: Level, children: [Child]) -> Bool {
  decreases (parent, 0)

  full = children.size - 2
  if full < 0 { return false }
  (left, last) = (storage.node(children[full].link), storage.node(children[full + 1].link))
  last.level() < parent
    and are_full(storage, parent, children[..full])
    and are_full(storage, left.level(), left.children())
    and left.entries(storage.layout) + last.entries(storage.layout)
      > storage.layout.capacity(parent - 1)
    and is_packed(storage, last)
}

// Whether these pages are full, and so are all those below them.
pub spec fn are_full(storage: Storage, parent: Level, children: [Child]) -> Bool {
  decreases (parent, 1)

  every child in children { is_full(storage, parent, child) }
}

spec fn is_full(storage: Storage, parent: Level, child: Child) -> Bool {
  decreases (parent, 0)

  node = storage.node(child.link)
  node.level() < parent
    and node.entries(storage.layout) == storage.layout.capacity(node.level())
    and are_full(storage, node.level(), node.children())
}

// Whether a copy of a page has as many entries, and all that's below it is as full and as packed.
pub spec fn is_as_packed(after: Storage, copied: Node, before: Storage, node: Node) -> Bool {
  opaque

  copied.level() == node.level()
    and copied.entries(after.layout) == node.entries(before.layout)
    and (is_packed(after, copied) or not is_packed(before, node))
    and (are_full(after, copied.level(), copied.children())
      or not are_full(before, node.level(), node.children()))
}

pub spec fn are_as_packed(
  after: Storage,
  copies: [Child],
  before: Storage,
  children: [Child],
) -> Bool {
  opaque

  copies.size == children.size and every index in 0..children.size {
    is_as_packed(after, after.node(copies[index].link), before, before.node(children[index].link))
  }
}
