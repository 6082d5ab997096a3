// The second half of an insertion before the end, which splits an overfull page evenly.

import ../cache { Cache }
import ../changes { Changes, can_edit, open }
import ../node { Branch, Link, resizes_child }
import ../storage { child_is_in_place, edits_child, one_child }

// Returns whether the page is now overfull, in which case its parent has to split it.
pub fn insert(
  edit changes: Changes,
  cache: Cache,
  edit link: Link,
  position: Size,
  added: [u8],
) -> Bool {
  spec storage = cache.storage
  spec was = storage.node(old link)
  spec is_insertion_checked = can_edit(cache, old link, position)
    and position <= was.size(cache.layout)
    and added.size % cache.layout.record_size == 0

  claim if is_insertion_checked { storage.is_edit(storage.node(link), was, position, 0, added) }
  claim if is_insertion_checked {
    storage.node(link).entries(cache.layout) >= was.entries(cache.layout)
  }

  claim if is_insertion_checked {
    is_permutation(changes.numbers(storage, link), (old changes).numbers(storage, old link))
  }

  claim link is :changed(_) and result == storage.node(link).is_overfull(cache.layout)

  layout = cache.layout
  edit node = open(edit link, cache, edit changes)
  match edit node {
    :leaf(records) => splice(edit records, position * layout.record_size, added)
    :branch(branch) => {
      spec before = branch
      (index, offset) = branch.locate(position)
      proof if is_insertion_checked { child_is_in_place(storage, branch, index) }
      spec opened = changes.replaced
      prove if is_insertion_checked {
        is_permutation(
          storage.numbers(:branch(before)) + opened,
          (old changes).numbers(storage, old link),
        )
      }

      branch.resize_child(index, added.size / layout.record_size)

      // allow(may-not-terminate): each call is one level further down the tree.
      is_overfull = insert(edit changes, cache, edit branch.links[index], offset, added)
      spec child = branch.children()[index]
      proof if is_insertion_checked {
        resizes_child(before, branch, index, added.size / layout.record_size)
      }

      if is_overfull { split_child(edit changes, cache, edit branch, index) }
      proof if is_insertion_checked {
        pieces = if is_overfull {
          branch.children()[index..index + 1 + branch.links.size - before.links.size]
        } else {
          [child]
        }

        one_child(storage, branch.level, child)
        edits_child(storage, before, branch, index, pieces, child.node(), offset, 0, added)
        prove is_permutation(
          storage.numbers(child.node()) + changes.replaced,
          storage.numbers_at(before.links[index]) + opened,
        )
        prove is_permutation(
          storage.numbers(:branch(branch)) + changes.replaced,
          storage.numbers(:branch(before)) + opened,
        )
      }
    }
  }

  node.is_overfull(layout)
}

fn split_child(edit changes: Changes, cache: Cache, edit branch: Branch, index: Size) {
  spec before = (old branch).children()
  claim if (old branch).is_counted()
      and before.get(index) is some(child)
      and child.link is :changed(_)
      and cache.storage.is_sound(child.node())
      and child.node().level() == old branch.level - 1 {
    end = index + 1 + branch.links.size - before.size
    branch.level == old branch.level
      and branch.is_counted()
      and changes.replaced == old changes.replaced
      and index < end
      and identical(
        branch.children(),
        before[..index] + branch.children()[index..end] + before[index + 1..],
      )
      and cache.storage.stand_for(branch.children()[index..end], branch.level, child.node())
  }

  branch.edit_children((edit children) => {
    pieces = changes.split(cache, children.remove(index).link, :even)
    children.replace_range(index, index, pieces)
  })
}

fn splice(edit bytes: List<u8>, at: Size, added: [u8]) {
  require at <= bytes.size
  claim bytes == (old bytes)[..at] + added + (old bytes)[at..]

  moved = bytes.size - at
  bytes.grow_by(added.size, 0)
  bytes.copy_items(at, at + added.size, moved)
  bytes[at..at + added.size].copy_from(added)
}
