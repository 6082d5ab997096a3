// The second half of each edit, which changes the tree. Nothing here can fail or ask for a page,
// since checks.stet has already seen every page that the edit will touch.

part lemmas/changes

import ./balance { Repair, Split, choose_repair, is_underfull }
import ./cache { Cache }
import ./layout { Level, max_level }
import ./node { Branch, Child, Link, Node, PageNumber, resizes_child }
import ./packed { are_packed, is_packed, pieces_are_packed }
import ./storage {
  Storage, child_is_in_place, edits_child, edits_pair, is_range, two_children, pair_joins,
  pieces_join, one_child,
}

// What has happened to the tree since its last commit.
pub data Changes {
  page_count: Size = 0,             // How many changed pages it has.
  replaced: List<PageNumber> = [],  // The stored pages that it no longer reaches.
}

pub fn Changes.set(edit self, cache: Cache, edit link: Link, position: Size, record: [u8]) {
  spec storage = cache.storage
  spec was = storage.node(old link)
  spec is_ready = can_edit(cache, old link, position)
    and position < was.size(cache.layout)
    and record.size == cache.layout.record_size

  claim if is_ready {
    storage.is_edit(storage.node(link), was, position, 1, record)
  }

  claim if is_ready {
    storage.node(link).entries(cache.layout) == was.entries(cache.layout)
  }

  claim if is_ready {
    is_permutation(@numbers(storage, link), (old self).numbers(storage, old link))
  }

  claim link is :changed(_)

  match edit open(edit link, cache, edit self) {
    :leaf(records) => records.chunk(position, record.size).copy_from(record)
    :branch(branch) => {
      spec before = branch
      (index, offset) = branch.locate(position)
      proof if is_ready { child_is_in_place(storage, branch, index) }

      // allow(may-not-terminate): each call is one level further down the tree.
      @set(cache, edit branch.links[index], offset, record)
      proof if is_ready {
        child = branch.children()[index]
        one_child(storage, branch.level, child)
        edits_child(storage, before, branch, index, [child], child.node(), offset, 1, record)
      }
    }
  }
}

// Returns whether the page is now overfull, in which case its parent has to split it.
pub fn Changes.insert(
  edit self,
  cache: Cache,
  edit link: Link,
  position: Size,
  added: [u8],
) -> Bool {
  spec storage = cache.storage
  spec was = storage.node(old link)
  spec is_ready = can_edit(cache, old link, position)
    and position <= was.size(cache.layout)
    and added.size % cache.layout.record_size == 0

  claim if is_ready { storage.is_edit(storage.node(link), was, position, 0, added) }
  claim if is_ready {
    storage.node(link).entries(cache.layout) >= was.entries(cache.layout)
  }

  claim if is_ready {
    is_permutation(@numbers(storage, link), (old self).numbers(storage, old link))
  }

  claim link is :changed(_) and result == storage.node(link).is_overfull(cache.layout)

  layout = cache.layout
  edit node = open(edit link, cache, edit self)
  match edit node {
    :leaf(records) => splice(edit records, position * layout.record_size, added)
    :branch(branch) => {
      spec before = branch
      (index, offset) = branch.locate(position)
      proof if is_ready { child_is_in_place(storage, branch, index) }
      spec opened = @replaced
      prove if is_ready {
        is_permutation(
          storage.numbers(:branch(before)) + opened,
          (old self).numbers(storage, old link),
        )
      }

      branch.resize_child(index, added.size / layout.record_size)

      // allow(may-not-terminate): each call is one level further down the tree.
      is_overfull = @insert(cache, edit branch.links[index], offset, added)
      spec child = branch.children()[index]
      proof if is_ready {
        resizes_child(before, branch, index, added.size / layout.record_size)
      }

      if is_overfull { @split_child(cache, edit branch, index) }
      proof if is_ready {
        pieces = if is_overfull {
          branch.children()[index..index + 1 + branch.links.size - before.links.size]
        } else {
          [child]
        }

        one_child(storage, branch.level, child)
        edits_child(storage, before, branch, index, pieces, child.node(), offset, 0, added)
        prove is_permutation(
          storage.numbers(child.node()) + @replaced,
          storage.numbers_at(before.links[index]) + opened,
        )
        prove is_permutation(
          storage.numbers(:branch(branch)) + @replaced,
          storage.numbers(:branch(before)) + opened,
        )
      }
    }
  }

  node.is_overfull(layout)
}

fn Changes.split_child(edit self, cache: Cache, edit branch: Branch, index: Size) {
  spec before = (old branch).children()
  claim if (old branch).is_counted()
      and before.get(index) is some(child)
      and child.link is :changed(_)
      and cache.storage.is_sound(child.node())
      and child.node().level() == old branch.level - 1 {
    end = index + 1 + branch.links.size - before.size
    branch.level == old branch.level
      and branch.is_counted()
      and @replaced == old @replaced
      and index < end
      and identical(
        branch.children(),
        before[..index] + branch.children()[index..end] + before[index + 1..],
      )
      and cache.storage.stand_for(branch.children()[index..end], branch.level, child.node())
  }

  branch.edit_children((edit children) => {
    pieces = @split(cache, children.remove(index).link, :even)
    children.replace_range(index, index, pieces)
  })
}

// Returns the pages that take the place of an overfull one.
pub fn Changes.split(edit self, cache: Cache, take link: Link, split: Split) -> List<Child> {
  spec node = cache.storage.node(old link)
  spec is_ready =
    old link is :changed(_) and cache.storage.is_sound(node) and node.level() < max_level
  claim if is_ready {
    result.size >= 2
      and cache.storage.stand_for(result, node.level() + 1, node)
      and @replaced == old @replaced
  }

  claim if is_ready {
    result.size == node.entries(cache.layout).ceil_div(cache.layout.capacity(node.level()))
  }

  spec packs = is_ready and split is :packed and is_packed(cache.storage, node)
  claim if packs { are_packed(cache.storage, node.level() + 1, result) }

  pieces = @take_node(cache, link).split(cache.layout, split)
  proof if packs {
    pieces_are_packed(cache.storage, node.level() + 1, node, pieces)
  }

  proof if is_ready { pieces_join(cache.storage, node.level() + 1, pieces) }
  @page_count += pieces.size - 1
  pieces
}

// Removes a record and returns it. `repairs` has one for each level, from the leaf's up, at which
// that leaves a page underfull.
pub fn Changes.remove(
  edit self,
  cache: Cache,
  edit link: Link,
  position: Size,
  repairs: [Repair],
) -> List<u8> {
  spec storage = cache.storage
  spec was = storage.node(old link)
  spec record_size = cache.layout.record_size
  spec is_ready = cache.is_unforged()
    and storage.is_sound_at(old link)
    and position < was.size(cache.layout)
    and is_planned(cache, old link, position, repairs)

  claim if is_ready {
    is_range(result, storage.records(was), position * record_size, (position + 1) * record_size)
  }

  claim if is_ready { storage.is_edit(storage.node(link), was, position, 1, []) }
  claim if is_ready {
    storage.node(link).entries(cache.layout) == entries_left(cache, old link, repairs)
  }

  claim if is_ready {
    is_permutation(@numbers(storage, link), (old self).numbers(storage, old link))
  }

  claim link is :changed(_)

  match edit open(edit link, cache, edit self) {
    :leaf(records) => {
      width = cache.layout.record_size
      record = copy records.chunk(position, width)
      records.remove_range(position * width, (position + 1) * width)
      record
    }
    // allow(may-not-terminate): each call is one level further down the tree.
    :branch(branch) => @remove_below(cache, edit branch, position, repairs)
  }
}

fn Changes.remove_below(
  edit self,
  cache: Cache,
  edit branch: Branch,
  position: Size,
  repairs: [Repair],
) -> List<u8> {
  spec storage = cache.storage
  spec was = Node.branch(old branch)
  spec record_size = cache.layout.record_size
  spec is_ready = cache.is_unforged()
    and position < was.size(cache.layout)
    and is_planned_below(cache, old branch, position, repairs)

  claim if is_ready {
    is_range(result, storage.records(was), position * record_size, (position + 1) * record_size)
  }

  claim if is_ready { storage.is_edit(:branch(branch), was, position, 1, []) }
  claim if is_ready { branch.links.size == children_left(old branch, repairs) }
  claim if is_ready {
    is_permutation(
      storage.numbers(:branch(branch)) + @replaced,
      storage.numbers(was) + old @replaced,
    )
  }

  (index, offset) = branch.locate(position)
  proof if is_ready { child_is_in_place(storage, branch, index) }
  branch.resize_child(index, -1)

  // allow(may-not-terminate): each call is one level further down the tree.
  record = @remove(cache, edit branch.links[index], offset, repairs)
  spec child = branch.children()[index]
  proof if is_ready {
    resizes_child(old branch, branch, index, -1)
    prove identical(branch.children(), (old branch).children().with_item_at(index, child))
    prove storage.is_edit(child.node(), storage.node((old branch).links[index]), offset, 1, [])
    prove is_range(
      record,
      storage.records(was),
      position * record_size,
      (position + 1) * record_size,
    )
    call_is_right(cache, old branch, index, child, repairs.get(branch.level - 1))
  }

  if repairs.get(branch.level - 1) is some(repair) {
    spec first = first_of_pair(index, repair)
    prove if is_ready {
      can_repair(cache, branch.level, branch.children(), index, repair)
    }

    spec replaced = @replaced
    level: ProofOnly<Level> = proof_only(branch.level)
    branch.edit_children((edit children) => @repair(cache, level, edit children, index, repair))
    proof if is_ready {
      pieces = branch.children()[first..first + pages_left(repair)]
      both = (old branch).children().with_item_at(index, child)[first..first + 2]
      prove every piece in pieces { storage.is_sound_child(level, piece) }
      edits_pair(storage, old branch, branch, index, first, pieces, child, offset)
      prove is_permutation(
        storage.numbers_at(child.link) + replaced,
        storage.numbers_at((old branch).links[index]) + old @replaced,
      )
      prove is_permutation(
        storage.numbers_below(level, pieces) + @replaced,
        storage.numbers_below(level, both) + replaced,
      )
    }
  } else {
    proof if is_ready {
      one_child(storage, branch.level, child)
      edits_child(storage, old branch, branch, index, [child], child.node(), offset, 1, [])
    }
  }

  record
}

fn Changes.repair(
  edit self,
  cache: Cache,
  level: ProofOnly<Level>,
  edit children: List<Child>,
  underfull: Size,
  repair: Repair,
) {
  spec storage = cache.storage
  spec start = first_of_pair(underfull, repair)
  spec end = start + pages_left(repair)
  spec is_ready = can_repair(cache, level, old children, underfull, repair)

  // The two pages become one or two that are at least half full, and have all that they had.
  claim if is_ready {
    end <= children.size
      and identical(
        children,
        (old children)[..start] + children[start..end] + (old children)[start + 2..],
      )
  }

  claim if is_ready {
    (both, pieces) = ((old children)[start..start + 2], children[start..end])
    (every piece in pieces { storage.is_sound_child(level, piece) })
      and storage.records_below(level, pieces) == storage.records_below(level, both)
      and is_permutation(
        storage.numbers_below(level, pieces) + @replaced,
        storage.numbers_below(level, both) + old @replaced,
      )
  }

  proof if is_ready { two_children(storage, level, children[start..start + 2]) }
  layout = cache.layout
  first = if repair is :borrow(:left, _) | :merge(:left) { underfull - 1 } else { underfull }
  var left = @take_node(cache, children.remove(first).link)
  var right = @take_node(cache, children.remove(first).link)
  gained = match repair {
    :borrow(:left, count) => -count
    :borrow(:right, count) => count
    :merge(_) => right.entries(layout)
  }

  proof if is_ready {
    pair_joins(storage, left, right)
    prove every child in left.children() + right.children() {
      storage.is_sound_child(level - 1, child)
    }
  }

  left.share_with(edit right, left.entries(layout) + gained, layout)
  proof if is_ready {
    pair_joins(storage, left, right)
    prove storage.is_sound(left) and (repair is :merge(_) or storage.is_sound(right))
    prove if repair is :merge(_) {
      storage.records(right).size == 0 and storage.numbers(right).size == 0
    }
  }

  children.insert(first, Child.of(left, layout))
  if repair is :merge(_) {
    @page_count -= 1
  } else {
    children.insert(first + 1, Child.of(right, layout))
  }

  proof if is_ready {
    if repair is :merge(_) {
      prove identical(children[start..end], [children[start]])
      one_child(storage, level, children[start])
    } else {
      two_children(storage, level, children[start..end])
    }
  }
}

// Returns a link's page for editing. A stored page is first replaced by a copy that has no number.
pub fn open(edit link: Link, cache: Cache, edit changes: Changes) -> edit Node {
  if link is :stored(address) {
    link = :changed(Box.of(changes.take_node(cache, :stored(address))))
  }

  :changed(node) = edit link else panic("the link was just replaced")
  node.value
}

// Returns a link's page as a changed one, which the caller has to put back in the tree.
pub fn Changes.take_node(edit self, cache: Cache, take link: Link) -> Node {
  spec is_ready = cache.is_unforged() and cache.storage.has(old link)
  claim if is_ready { identical(result, cache.storage.node(link)) }
  claim if is_ready {
    is_permutation(
      cache.storage.numbers(result) + @replaced,
      cache.storage.numbers_at(link) + old @replaced,
    )
  }

  match take link {
    :changed(node) => take node.value
    :stored(address) => {
      @replaced.push(address.number)
      @page_count += 1
      cache.checked(:stored(address))
    }
  }
}

fn splice(edit bytes: List<u8>, at: Size, added: [u8]) {
  require at <= bytes.size
  claim bytes == (old bytes)[..at] + added + (old bytes)[at..]

  moved = bytes.size - at
  bytes.grow_by(added.size, 0)
  bytes.copy_items(at, at + added.size, moved)
  bytes[at..at + added.size].copy_from(added)
}

// The stored pages that a link still reaches, and those that edits have replaced. No edit changes
// which these are, so at the top they're just the pages of the tree that was last committed.
pub spec fn Changes.numbers(self, storage: Storage, link: Link) -> [PageNumber] {
  storage.numbers_at(link) + @replaced
}

// Whether every page on the way to a position is in memory.
pub spec fn has_path(cache: Cache, link: Link, position: Size) -> Bool {
  decreases cache.storage.node(link).level()

  if not cache.is_at_hand(link) { return false }
  :branch(branch) = cache.storage.node(link) else return true
  if not cache.storage.is_sound(:branch(branch)) { return false }
  (index, offset) = branch.locate(position)
  has_path(cache, branch.children()[index].link, offset)
}

pub spec fn can_edit(cache: Cache, link: Link, position: Size) -> Bool {
  cache.is_unforged() and cache.storage.is_sound_at(link) and has_path(cache, link, position)
}

// Whether `repairs` are just those that a removal calls for, and their pages are in memory.
pub spec fn is_planned(cache: Cache, link: Link, position: Size, repairs: [Repair]) -> Bool {
  decreases (cache.storage.node(link).level(), 1)

  :branch(branch) = cache.storage.node(link) else return cache.is_at_hand(link)
  cache.is_at_hand(link) and is_planned_below(cache, branch, position, repairs)
}

pub spec fn is_planned_below(
  cache: Cache,
  branch: Branch,
  position: Size,
  repairs: [Repair],
) -> Bool {
  decreases (branch.level, 0)

  if not cache.storage.is_sound(:branch(branch)) { return false }
  (index, offset) = branch.locate(position)
  child = branch.children()[index].link
  is_planned(cache, child, offset, repairs)
    and is_called_for(
      cache,
      branch,
      index,
      entries_left(cache, child, repairs),
      repairs.get(branch.level - 1),
    )
}

// A child that's left with this many entries is repaired only if it's underfull, and then as
// `choose_repair` says, given both of its neighbors.
pub spec fn is_called_for(
  cache: Cache,
  branch: Branch,
  index: Size,
  entries: Int,
  repair: Repair?,
) -> Bool {
  require branch.level > 0

  capacity = cache.layout.capacity(branch.level - 1)
  if 2 * entries >= capacity { return repair is none }
  (left, right) = (entries_of(cache, branch, index - 1), entries_of(cache, branch, index + 1))
  entries >= 0
    and (left is not none or right is not none)
    and repair == choose_repair(entries, left, right, capacity)
    and has_child(cache, branch, index - 1)
    and has_child(cache, branch, index + 1)
}

// Returns none if the branch has no such child.
pub spec fn entries_of(cache: Cache, branch: Branch, index: Int) -> Size? {
  if 0 <= index < branch.links.size {
    cache.storage.node(branch.links[index]).entries(cache.layout)
  } else {
    none
  }
}

// Whether a child is in memory, if there is such a child.
pub spec fn has_child(cache: Cache, branch: Branch, index: Int) -> Bool {
  not 0 <= index < branch.links.size or cache.is_at_hand(branch.links[index])
}

// How many entries a page has once a record in it or below it is removed.
pub spec fn entries_left(cache: Cache, link: Link, repairs: [Repair]) -> Int {
  node = cache.storage.node(link)
  if node is :branch(branch) {
    children_left(branch, repairs)
  } else {
    node.entries(cache.layout) - 1
  }
}

pub spec fn children_left(branch: Branch, repairs: [Repair]) -> Int {
  branch.links.size - if repairs.get(branch.level - 1) is some(:merge(_)) { 1 } else { 0 }
}

spec fn first_of_pair(underfull: Int, repair: Repair) -> Int {
  if repair is :borrow(:left, _) | :merge(:left) { underfull - 1 } else { underfull }
}

spec fn pages_left(repair: Repair) -> Int {
  if repair is :merge(_) { 1 } else { 2 }
}

// Whether a repair's two pages are sound and in memory, and it would leave none underfull or
// overfull.
spec fn can_repair(
  cache: Cache,
  level: Level,
  children: [Child],
  underfull: Int,
  repair: Repair,
) -> Bool {
  first = first_of_pair(underfull, repair)
  if level == 0 or not 0 <= first < children.size - 1 { return false }
  (left, right) = (children[first].link, children[first + 1].link)
  (on_left, on_right) = (
    cache.storage.node(left).entries(cache.layout),
    cache.storage.node(right).entries(cache.layout),
  )
  capacity = cache.layout.capacity(level - 1)
  can_take(cache, left, level - 1) and can_take(cache, right, level - 1) and match repair {
    :borrow(:left, count) => fits(on_left - count, capacity) and fits(on_right + count, capacity)
    :borrow(:right, count) => fits(on_left + count, capacity) and fits(on_right - count, capacity)
    :merge(_) => fits(on_left + on_right, capacity)
  }
}

pub spec fn can_take(cache: Cache, link: Link, level: Int) -> Bool {
  cache.is_unforged()
    and cache.is_at_hand(link)
    and cache.storage.is_sound_at(link)
    and cache.storage.node(link).level() == level
}

spec fn fits(entries: Int, capacity: Int) -> Bool { entries <= capacity <= 2 * entries }
