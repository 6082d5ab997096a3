// The second half of each edit, which changes the tree. Nothing here can fail or ask for a page,
// since tree.stet has already seen every page that the edit will touch.

import ./balance { Repair }
import ./cache { Cache }
import ./layout { max_level }
import ./node { Branch, Child, Link, Node, PageNumber, resizes }
import ./storage { Storage, child_is_in_place, edits_child, pieces_join, single }

// What has happened to the tree since its last commit.
pub data Changes {
  page_count: Size = 0,             // How many changed pages it has.
  replaced: List<PageNumber> = [],  // The stored pages that it no longer reaches.
}

pub fn Changes.set(edit self, cache: Cache, edit link: Link, position: Size, record: [u8]) {
  spec storage = cache.storage
  spec was = storage.node(old link)
  spec is_ready = can_edit(cache, old link, position)
    and position < was.size(cache.layout)
    and record.size == cache.layout.record_size

  claim if is_ready {
    storage.is_edit(storage.node(link), was, position, 1, record)
  }

  claim if is_ready {
    storage.node(link).entries(cache.layout) == was.entries(cache.layout)
  }

  claim if is_ready {
    is_permutation(@numbers(storage, link), (old self).numbers(storage, old link))
  }

  claim link is :changed(_)

  match edit open(edit link, cache, edit self) {
    :leaf(records) => records.chunk(position, record.size).copy_from(record)
    :branch(branch) => {
      spec before = branch
      (index, offset) = branch.locate(position)
      proof if is_ready { child_is_in_place(storage, branch, index) }

      // allow(may-not-terminate): each call is one level further down the tree.
      @set(cache, edit branch.links[index], offset, record)
      proof if is_ready {
        child = branch.children()[index]
        single(storage, branch.level, child)
        edits_child(storage, before, branch, index, [child], child.node(), offset, 1, record)
      }
    }
  }
}

// Returns whether the page is now overfull, in which case its parent has to split it.
pub fn Changes.insert(
  edit self,
  cache: Cache,
  edit link: Link,
  position: Size,
  added: [u8],
) -> Bool {
  spec storage = cache.storage
  spec was = storage.node(old link)
  spec is_ready = can_edit(cache, old link, position)
    and position <= was.size(cache.layout)
    and added.size % cache.layout.record_size == 0

  claim if is_ready { storage.is_edit(storage.node(link), was, position, 0, added) }
  claim if is_ready {
    storage.node(link).entries(cache.layout) >= was.entries(cache.layout)
  }

  claim if is_ready {
    is_permutation(@numbers(storage, link), (old self).numbers(storage, old link))
  }

  claim link is :changed(_) and result == storage.node(link).is_overfull(cache.layout)

  layout = cache.layout
  edit node = open(edit link, cache, edit self)
  match edit node {
    :leaf(records) => splice(edit records, position * layout.record_size, added)
    :branch(branch) => {
      spec before = branch
      (index, offset) = branch.locate(position)
      proof if is_ready { child_is_in_place(storage, branch, index) }
      spec opened = @replaced
      prove if is_ready {
        is_permutation(
          storage.numbers(:branch(before)) + opened,
          (old self).numbers(storage, old link),
        )
      }

      branch.resize_child(index, added.size / layout.record_size)

      // allow(may-not-terminate): each call is one level further down the tree.
      is_overfull = @insert(cache, edit branch.links[index], offset, added)
      spec child = branch.children()[index]
      proof if is_ready {
        resizes(before, branch, index, added.size / layout.record_size)
      }

      if is_overfull { @split_child(cache, edit branch, index) }
      proof if is_ready {
        pieces = if is_overfull {
          branch.children()[index..index + 1 + branch.links.size - before.links.size]
        } else {
          [child]
        }

        single(storage, branch.level, child)
        edits_child(storage, before, branch, index, pieces, child.node(), offset, 0, added)
        prove is_permutation(
          storage.numbers(child.node()) + @replaced,
          storage.numbers_at(before.links[index]) + opened,
        )
        prove is_permutation(
          storage.numbers(:branch(branch)) + @replaced,
          storage.numbers(:branch(before)) + opened,
        )
      }
    }
  }

  node.is_overfull(layout)
}

fn Changes.split_child(edit self, cache: Cache, edit branch: Branch, index: Size) {
  spec before = (old branch).children()
  claim if (old branch).is_counted()
      and before.get(index) is some(child)
      and child.link is :changed(_)
      and cache.storage.is_sound(child.node())
      and child.node().level() == old branch.level - 1 {
    end = index + 1 + branch.links.size - before.size
    branch.level == old branch.level
      and branch.is_counted()
      and @replaced == old @replaced
      and index < end
      and identical(
        branch.children(),
        before[..index] + branch.children()[index..end] + before[index + 1..],
      )
      and cache.storage.stand_for(branch.children()[index..end], branch.level, child.node())
  }

  branch.edit_children((edit children) => {
    pieces = @split(cache, children.remove(index).link)
    children.replace_range(index, index, pieces)
  })
}

// Returns the pages that take the place of an overfull one.
pub fn Changes.split(edit self, cache: Cache, take link: Link) -> List<Child> {
  spec node = cache.storage.node(old link)
  spec is_ready =
    old link is :changed(_) and cache.storage.is_sound(node) and node.level() < max_level
  claim if is_ready {
    result.size >= 2
      and cache.storage.stand_for(result, node.level() + 1, node)
      and @replaced == old @replaced
  }

  pieces = @take_node(cache, link).split(cache.layout)
  proof if is_ready { pieces_join(cache.storage, node.level() + 1, pieces) }
  @page_count += pieces.size - 1
  pieces
}

// Removes a record and returns it. `repairs` has one for each level, from the leaf's up, at which
// that leaves a page underfull.
pub fn Changes.remove(
  edit self,
  cache: Cache,
  edit link: Link,
  position: Size,
  repairs: [Repair],
) -> List<u8> {
  match edit open(edit link, cache, edit self) {
    :leaf(records) => {
      width = cache.layout.record_size
      record = copy records.chunk(position, width)
      records.remove_range(position * width, (position + 1) * width)
      record
    }
    :branch(branch) => {
      (index, offset) = branch.locate(position)
      branch.resize_child(index, -1)

      // allow(may-not-terminate): each call is one level further down the tree.
      record = @remove(cache, edit branch.links[index], offset, repairs)
      if repairs.get(branch.level - 1) is some(repair) {
        branch.edit_children((edit children) => @repair(cache, edit children, index, repair))
      }

      record
    }
  }
}

fn Changes.repair(
  edit self,
  cache: Cache,
  edit children: List<Child>,
  underfull: Size,
  repair: Repair,
) {
  layout = cache.layout
  first = if repair is :borrow(:left, _) | :merge(:left) { underfull - 1 } else { underfull }
  var left = @take_node(cache, children.remove(first).link)
  var right = @take_node(cache, children.remove(first).link)
  gained = match repair {
    :borrow(:left, count) => -count
    :borrow(:right, count) => count
    :merge(_) => right.entries(layout)
  }

  left.share_with(edit right, left.entries(layout) + gained, layout)
  children.insert(first, Child.of(left, layout))
  if repair is :merge(_) {
    @page_count -= 1
  } else {
    children.insert(first + 1, Child.of(right, layout))
  }
}

// Returns a link's page for editing. A stored page is first replaced by a copy that has no number.
fn open(edit link: Link, cache: Cache, edit changes: Changes) -> edit Node {
  if link is :stored(address) {
    link = :changed(Box.of(changes.take_node(cache, :stored(address))))
  }

  :changed(node) = edit link else panic("the link was just replaced")
  node.value
}

// Returns a link's page as a changed one, which the caller has to put back in the tree.
fn Changes.take_node(edit self, cache: Cache, take link: Link) -> Node {
  spec is_ready = cache.is_unforged() and cache.is_at_hand(old link) and cache.storage.has(old link)
  claim if is_ready { identical(result, cache.storage.node(link)) }
  claim if is_ready {
    is_permutation(
      cache.storage.numbers(result) + @replaced,
      cache.storage.numbers_at(link) + old @replaced,
    )
  }

  match take link {
    :changed(node) => take node.value
    :stored(address) => {
      @replaced.push(address.number)
      @page_count += 1
      cache.copy_of(address)
    }
  }
}

fn splice(edit bytes: List<u8>, at: Size, added: [u8]) {
  require at <= bytes.size
  claim bytes == (old bytes)[..at] + added + (old bytes)[at..]

  moved = bytes.size - at
  bytes.grow_by(added.size, 0)
  bytes.copy_items(at, at + added.size, moved)
  bytes[at..at + added.size].copy_from(added)
}

// The stored pages that a link still reaches, and those that edits have replaced. No edit changes
// which these are, so at the top they're just the pages of the tree that was last committed.
pub spec fn Changes.numbers(self, storage: Storage, link: Link) -> [PageNumber] {
  storage.numbers_at(link) + @replaced
}

// Whether every page on the way to a position is in memory.
pub spec fn has_path(cache: Cache, link: Link, position: Size) -> Bool {
  decreases cache.storage.node(link).level()

  if not cache.is_at_hand(link) { return false }
  :branch(branch) = cache.storage.node(link) else return true
  if not cache.storage.is_sound(:branch(branch)) { return false }
  (index, offset) = branch.locate(position)
  has_path(cache, branch.children()[index].link, offset)
}

pub spec fn can_edit(cache: Cache, link: Link, position: Size) -> Bool {
  cache.is_unforged() and cache.storage.is_sound_at(link) and has_path(cache, link, position)
}
