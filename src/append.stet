// Both halves of an append, which fills the pages that it has before it takes a new one.
//
// A new last page has to start half full, so it may leave room in the one before it. That room is
// filled when the last page next overflows. So appending leaves only the last two pages of a level
// short of full, and those two would never fit in one. They also have the same parent, since every
// branch has at least two children.

import ./cache { Cache }
import ./changes { Changes, open }
import ./layout { Level }
import ./node { Branch, Link }
import ./pieces { join }
import ./problem { Missing, Problem }

// Fails unless every page that appending `count` records needs is at hand. It returns how many
// entries this page will then have, before it's split.
pub fn check_append(cache: Cache, link: Link, level: Level, size: Size, count: Size) -> Size
    fails Missing | Problem {
  decreases level

  :branch(branch) = cache.follow(link, level, size) else return size + count
  last = branch.links.size - 1
  entries = check_append(cache, branch.links[last], level - 1, branch.child_size(last), count)
  capacity = cache.layout.capacity(level - 1)
  if entries <= capacity { return branch.links.size }

  neighbor = cache.follow(branch.links[last - 1], level - 1, branch.child_size(last - 1))
  last - 1 + (neighbor.entries(cache.layout) + entries).ceil_div(capacity)
}

// Returns whether the page is now overfull, in which case its parent has to make room.
pub fn append(edit changes: Changes, cache: Cache, edit link: Link, added: [u8]) -> Bool {
  edit node = open(edit link, cache, edit changes)
  match edit node {
    :leaf(records) => records.extend(added)
    :branch(branch) => {
      last = branch.links.size - 1
      branch.resize_child(last, added.size / cache.layout.record_size)

      // allow(may-not-terminate): each call is one level further down the tree.
      if append(edit changes, cache, edit branch.links[last], added) {
        pack_end(edit changes, cache, edit branch)
      }
    }
  }

  node.is_overfull(cache.layout)
}

// Splits an overfull last child, together with its neighbor if that has room. A full neighbor is
// left alone, so it needn't be written again.
fn pack_end(edit changes: Changes, cache: Cache, edit branch: Branch) {
  var page = changes.take_node(cache, branch.pop_link())
  if cache.entries(branch.links[branch.links.size - 1]) < cache.layout.capacity(page.level()) {
    page = join(cache, changes.take_node(cache, branch.pop_link()), page)
    changes.page_count -= 1
  }

  branch.append(changes.split(cache, :changed(Box.of(page)), :packed))
}
