// The second half of `set`, which changes one record and no page's size.

import ../cache { Cache }
import ../changes { Changes, can_edit, open }
import ../node { Link }
import ../storage { child_is_in_place, edits_child, one_child }

pub fn set(edit changes: Changes, cache: Cache, edit link: Link, position: Size, record: [u8]) {
  spec storage = cache.storage
  spec was = storage.node(old link)
  spec is_set_checked = can_edit(cache, old link, position)
    and position < was.size(cache.layout)
    and record.size == cache.layout.record_size

  claim if is_set_checked {
    storage.is_edit(storage.node(link), was, position, 1, record)
  }

  claim if is_set_checked {
    storage.node(link).entries(cache.layout) == was.entries(cache.layout)
  }

  claim if is_set_checked {
    is_permutation(changes.numbers(storage, link), (old changes).numbers(storage, old link))
  }

  claim link is :changed(_)

  match edit open(edit link, cache, edit changes) {
    :leaf(records) => records.chunk(position, record.size).copy_from(record)
    :branch(branch) => {
      spec before = branch
      (index, offset) = branch.locate(position)
      proof if is_set_checked { child_is_in_place(storage, branch, index) }

      // allow(may-not-terminate): each call is one level further down the tree.
      set(edit changes, cache, edit branch.links[index], offset, record)
      proof if is_set_checked {
        child = branch.children()[index]
        one_child(storage, branch.level, child)
        edits_child(storage, before, branch, index, [child], child.node(), offset, 1, record)
      }
    }
  }
}
