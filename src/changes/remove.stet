// The second half of a removal, which makes the repairs that `plan_removal` chose.

part lemmas/remove

import ../balance { Repair, choose_repair }
import ../cache { Cache }
import ../changes { Changes, is_usable, open }
import ../layout { Level }
import ../node { Branch, Child, Link, Node, resizes_child }
import ../storage {
  child_is_in_place, edits_child, edits_pair, is_range, one_child, pair_joins, two_children,
}

// Removes a record and returns it. `repairs` has one for each level, from the leaf's up, at which
// that leaves a page underfull.
pub fn remove(
  edit changes: Changes,
  cache: Cache,
  edit link: Link,
  position: Size,
  repairs: [Repair],
) -> List<u8> {
  spec storage = cache.storage
  spec was = storage.node(old link)
  spec record_size = cache.layout.record_size
  spec is_removal_planned = cache.is_unforged()
    and storage.is_sound_at(old link)
    and position < was.size(cache.layout)
    and is_planned(cache, old link, position, repairs)

  claim if is_removal_planned {
    is_range(result, storage.records(was), position * record_size, (position + 1) * record_size)
  }

  claim if is_removal_planned { storage.is_edit(storage.node(link), was, position, 1, []) }
  claim if is_removal_planned {
    storage.node(link).entries(cache.layout) == entries_left(cache, old link, repairs)
  }

  claim if is_removal_planned {
    is_permutation(changes.numbers(storage, link), (old changes).numbers(storage, old link))
  }

  claim link is :changed(_)

  match edit open(edit link, cache, edit changes) {
    :leaf(records) => {
      width = cache.layout.record_size
      record = copy records.chunk(position, width)
      records.remove_range(position * width, (position + 1) * width)
      record
    }
    // allow(may-not-terminate): each call is one level further down the tree.
    :branch(branch) => remove_below(edit changes, cache, edit branch, position, repairs)
  }
}

fn remove_below(
  edit changes: Changes,
  cache: Cache,
  edit branch: Branch,
  position: Size,
  repairs: [Repair],
) -> List<u8> {
  spec storage = cache.storage
  spec was = Node.branch(old branch)
  spec record_size = cache.layout.record_size
  spec is_removal_planned = cache.is_unforged()
    and position < was.size(cache.layout)
    and is_planned_below(cache, old branch, position, repairs)

  claim if is_removal_planned {
    is_range(result, storage.records(was), position * record_size, (position + 1) * record_size)
  }

  claim if is_removal_planned { storage.is_edit(:branch(branch), was, position, 1, []) }
  claim if is_removal_planned { branch.links.size == children_left(old branch, repairs) }
  claim if is_removal_planned {
    is_permutation(
      storage.numbers(:branch(branch)) + changes.replaced,
      storage.numbers(was) + old changes.replaced,
    )
  }

  (index, offset) = branch.locate(position)
  proof if is_removal_planned { child_is_in_place(storage, branch, index) }
  branch.resize_child(index, -1)

  // allow(may-not-terminate): each call is one level further down the tree.
  record = remove(edit changes, cache, edit branch.links[index], offset, repairs)
  spec child = branch.children()[index]
  proof if is_removal_planned {
    resizes_child(old branch, branch, index, -1)
    prove identical(branch.children(), (old branch).children().with_item_at(index, child))
    prove storage.is_edit(child.node(), storage.node((old branch).links[index]), offset, 1, [])
    prove is_range(
      record,
      storage.records(was),
      position * record_size,
      (position + 1) * record_size,
    )
    call_is_right(cache, old branch, index, child, repairs.get(branch.level - 1))
  }

  if repairs.get(branch.level - 1) is some(repair) {
    spec first = first_of_pair(index, repair)
    prove if is_removal_planned {
      can_repair(cache, branch.level, branch.children(), index, repair)
    }

    spec replaced = changes.replaced
    level: ProofOnly<Level> = proof_only(branch.level)
    branch.edit_children(
      (edit children) => make_repair(edit changes, cache, level, edit children, index, repair)
    )
    proof if is_removal_planned {
      pieces = branch.children()[first..first + pages_left(repair)]
      both = (old branch).children().with_item_at(index, child)[first..first + 2]
      prove every piece in pieces { storage.is_sound_child(level, piece) }
      edits_pair(storage, old branch, branch, index, first, pieces, child, offset)
      prove is_permutation(
        storage.numbers_at(child.link) + replaced,
        storage.numbers_at((old branch).links[index]) + old changes.replaced,
      )
      prove is_permutation(
        storage.numbers_below(level, pieces) + changes.replaced,
        storage.numbers_below(level, both) + replaced,
      )
    }
  } else {
    proof if is_removal_planned {
      one_child(storage, branch.level, child)
      edits_child(storage, old branch, branch, index, [child], child.node(), offset, 1, [])
    }
  }

  record
}

fn make_repair(
  edit changes: Changes,
  cache: Cache,
  level: ProofOnly<Level>,
  edit children: List<Child>,
  underfull: Size,
  repair: Repair,
) {
  spec storage = cache.storage
  spec start = first_of_pair(underfull, repair)
  spec end = start + pages_left(repair)
  spec is_repair_valid = can_repair(cache, level, old children, underfull, repair)

  // The two pages become one or two that are at least half full, and have all that they had.
  claim if is_repair_valid {
    end <= children.size
      and identical(
        children,
        (old children)[..start] + children[start..end] + (old children)[start + 2..],
      )
  }

  claim if is_repair_valid {
    (both, pieces) = ((old children)[start..start + 2], children[start..end])
    (every piece in pieces { storage.is_sound_child(level, piece) })
      and storage.records_below(level, pieces) == storage.records_below(level, both)
      and is_permutation(
        storage.numbers_below(level, pieces) + changes.replaced,
        storage.numbers_below(level, both) + old changes.replaced,
      )
  }

  proof if is_repair_valid { two_children(storage, level, children[start..start + 2]) }
  layout = cache.layout
  first = if repair is :borrow(:left, _) | :merge(:left) { underfull - 1 } else { underfull }
  var left = changes.take_node(cache, children.remove(first).link)
  var right = changes.take_node(cache, children.remove(first).link)
  match repair {
    :merge(_) => children.insert(first, Child.of(changes.join(cache, left, right), layout))
    :borrow(side, count) => {
      proof if is_repair_valid {
        pair_joins(storage, left, right)
        prove every child in left.children() + right.children() {
          storage.is_sound_child(level - 1, child)
        }
      }

      gained = if side is :left { -count } else { count }
      left.share_with(edit right, left.entries(layout) + gained, layout)
      proof if is_repair_valid {
        pair_joins(storage, left, right)
        prove storage.is_sound(left) and storage.is_sound(right)
      }

      children.insert(first, Child.of(left, layout))
      children.insert(first + 1, Child.of(right, layout))
    }
  }

  proof if is_repair_valid {
    if repair is :merge(_) {
      prove identical(children[start..end], [children[start]])
      one_child(storage, level, children[start])
    } else {
      two_children(storage, level, children[start..end])
    }
  }
}

// Whether `repairs` are just those that a removal calls for, and their pages are in memory.
pub spec fn is_planned(cache: Cache, link: Link, position: Size, repairs: [Repair]) -> Bool {
  decreases (cache.storage.node(link).level(), 1)

  :branch(branch) = cache.storage.node(link) else return cache.is_at_hand(link)
  cache.is_at_hand(link) and is_planned_below(cache, branch, position, repairs)
}

pub spec fn is_planned_below(
  cache: Cache,
  branch: Branch,
  position: Size,
  repairs: [Repair],
) -> Bool {
  decreases (branch.level, 0)

  if not cache.storage.is_sound(:branch(branch)) { return false }
  (index, offset) = branch.locate(position)
  child = branch.children()[index].link
  is_planned(cache, child, offset, repairs)
    and is_called_for(
      cache,
      branch,
      index,
      entries_left(cache, child, repairs),
      repairs.get(branch.level - 1),
    )
}

// A child that's left with this many entries is repaired only if it's underfull, and then as
// `choose_repair` says, given both of its neighbors.
pub spec fn is_called_for(
  cache: Cache,
  branch: Branch,
  index: Size,
  entries: Int,
  repair: Repair?,
) -> Bool {
  require branch.level > 0

  capacity = cache.layout.capacity(branch.level - 1)
  if 2 * entries >= capacity { return repair is none }
  (left, right) = (entries_of(cache, branch, index - 1), entries_of(cache, branch, index + 1))
  entries >= 0
    and (left is not none or right is not none)
    and repair == choose_repair(entries, left, right, capacity)
    and has_child(cache, branch, index - 1)
    and has_child(cache, branch, index + 1)
}

// Returns none if the branch has no such child.
pub spec fn entries_of(cache: Cache, branch: Branch, index: Int) -> Size? {
  if 0 <= index < branch.links.size {
    cache.storage.node(branch.links[index]).entries(cache.layout)
  } else {
    none
  }
}

// Whether a child is in memory, if there is such a child.
pub spec fn has_child(cache: Cache, branch: Branch, index: Int) -> Bool {
  not 0 <= index < branch.links.size or cache.is_at_hand(branch.links[index])
}

// How many entries a page has once a record in it or below it is removed.
pub spec fn entries_left(cache: Cache, link: Link, repairs: [Repair]) -> Int {
  node = cache.storage.node(link)
  if node is :branch(branch) {
    children_left(branch, repairs)
  } else {
    node.entries(cache.layout) - 1
  }
}

pub spec fn children_left(branch: Branch, repairs: [Repair]) -> Int {
  branch.links.size - if repairs.get(branch.level - 1) is some(:merge(_)) { 1 } else { 0 }
}

spec fn first_of_pair(underfull: Int, repair: Repair) -> Int {
  if repair is :borrow(:left, _) | :merge(:left) { underfull - 1 } else { underfull }
}

spec fn pages_left(repair: Repair) -> Int {
  if repair is :merge(_) { 1 } else { 2 }
}

// Whether a repair's two pages are sound and in memory, and it would leave none underfull or
// overfull.
spec fn can_repair(
  cache: Cache,
  level: Level,
  children: [Child],
  underfull: Int,
  repair: Repair,
) -> Bool {
  first = first_of_pair(underfull, repair)
  if level == 0 or not 0 <= first < children.size - 1 { return false }
  (left, right) = (children[first].link, children[first + 1].link)
  (on_left, on_right) = (
    cache.storage.node(left).entries(cache.layout),
    cache.storage.node(right).entries(cache.layout),
  )
  capacity = cache.layout.capacity(level - 1)
  is_usable(cache, left, level - 1) and is_usable(cache, right, level - 1) and match repair {
    :borrow(:left, count) => fits(on_left - count, capacity) and fits(on_right + count, capacity)
    :borrow(:right, count) => fits(on_left + count, capacity) and fits(on_right - count, capacity)
    :merge(_) => fits(on_left + on_right, capacity)
  }
}

spec fn fits(entries: Int, capacity: Int) -> Bool { entries <= capacity <= 2 * entries }
