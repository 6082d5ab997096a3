// How the records and the pages below a branch follow from those of its children.

part of storage

// A sound page's count of its records is right.
pub proof fn size_is_right(storage: Storage, node: Node) {
  require storage.is_sound(node)
  decreases (node.level(), 1, 0)
  claim storage.records(node).size == node.size(storage.layout) * storage.layout.record_size

  if node is :branch(branch) {
    sizes_are_right(storage, branch.level, branch.children())
    starts_are_sums(branch, branch.links.size)
  }
}

pub proof fn sizes_are_right(storage: Storage, level: Level, children: [Child]) {
  require every child in children { storage.is_sound_child(level, child) }
  decreases (level, 0, children.size)
  claim storage.records_below(level, children).size
    == total_size(children) * storage.layout.record_size

  if children.last() is some(last) {
    sizes_are_right(storage, level, children[..children.size - 1])
    size_is_right(storage, storage.node(last.link))
  }
}

// A child's records are the part of its parent's that the running totals give.
pub proof fn child_is_in_place(storage: Storage, branch: Branch, index: Size) {
  require storage.is_sound(:branch(branch)), index < branch.links.size

  spec width = storage.layout.record_size
  spec all = storage.records(:branch(branch))
  claim storage.is_sound_child(branch.level, branch.children()[index])
  claim every number in storage.numbers_at(branch.links[index]) {
    storage.numbers(:branch(branch)).has(number)
  }

  claim branch.start(index) * width <= branch.ends[index] * width <= all.size
    and storage.records_at(branch.links[index])
      == all[branch.start(index) * width..branch.ends[index] * width]

  children = branch.children()
  prove identical(children, children[..index] + [children[index]] + children[index + 1..])
  children_join(storage, branch.level, children[..index], [children[index]])
  children_join(storage, branch.level, children[..index] + [children[index]], children[index + 1..])
  sizes_are_right(storage, branch.level, children[..index])
  size_is_right(storage, storage.node(branch.links[index]))
  starts_are_sums(branch, index)
}

pub proof fn children_join(storage: Storage, level: Level, left: [Child], right: [Child]) {
  claim storage.numbers_below(level, left + right)
    == storage.numbers_below(level, left) + storage.numbers_below(level, right)
  claim storage.records_below(level, left + right)
    == storage.records_below(level, left) + storage.records_below(level, right)
}

// Putting other pages in place of some children changes just that part of their parent.
pub proof fn replaces_children(
  storage: Storage,
  before: Branch,
  after: Branch,
  start: Size,
  end: Size,
  pieces: [Child],
) {
  spec level = before.level
  spec children = before.children()
  spec width = storage.layout.record_size

  require storage.is_sound(:branch(before)), start < end <= before.links.size
  require after.level == level, after.is_counted(), pieces.size > 0
  require identical(after.children(), children[..start] + pieces + children[end..])
  require every piece in pieces { storage.is_sound_child(level, piece) }

  claim storage.is_sound(:branch(after))
  claim is_spliced(
    storage.records(:branch(after)),
    storage.records(:branch(before)),
    before.start(start) * width,
    before.start(end) * width,
    storage.records_below(level, pieces),
  )
  claim is_spliced(
    storage.records(:branch(before)),
    storage.records(:branch(before)),
    before.start(start) * width,
    before.start(end) * width,
    storage.records_below(level, children[start..end]),
  )
  claim is_permutation(
    storage.numbers(:branch(after)) + storage.numbers_below(level, children[start..end]),
    storage.numbers(:branch(before)) + storage.numbers_below(level, pieces),
  )

  prove identical(children, children[..start] + children[start..end] + children[end..])
  children_join(storage, level, children[..start], children[start..end])
  children_join(storage, level, children[..start] + children[start..end], children[end..])
  children_join(storage, level, children[..start], pieces)
  children_join(storage, level, children[..start] + pieces, children[end..])
  sizes_are_right(storage, level, children[..start])
  sizes_are_right(storage, level, children[..start] + children[start..end])
  starts_are_sums(before, start)
  starts_are_sums(before, end)
}

// An edit of a child is an edit of its parent, whatever pieces the child ends up in.
pub proof fn edits_child(
  storage: Storage,
  before: Branch,
  after: Branch,
  index: Size,
  pieces: [Child],
  edited: Node,
  offset: Size,
  count: Size,
  added: [u8],
) {
  spec children = before.children()

  require storage.is_sound(:branch(before)), index < before.links.size
  require after.level == before.level, after.is_counted(), pieces.size > 0
  require identical(after.children(), children[..index] + pieces + children[index + 1..])
  require storage.stand_for(pieces, before.level, edited)
  require storage.is_edit(edited, storage.node(before.links[index]), offset, count, added)

  claim storage.is_edit(:branch(after), :branch(before), before.start(index) + offset, count, added)
  claim is_permutation(
    storage.numbers(:branch(after)) + storage.numbers_at(before.links[index]),
    storage.numbers(:branch(before)) + storage.numbers(edited),
  )

  replaces_children(storage, before, after, index, index + 1, pieces)
  one_child(storage, before.level, children[index])
  size_is_right(storage, :branch(before))
}

pub proof fn one_child(storage: Storage, level: Level, child: Child) {
  require storage.node(child.link).level() < level
  claim storage.records_below(level, [child]) == storage.records_at(child.link)
  claim storage.numbers_below(level, [child]) == storage.numbers_at(child.link)
}

// A branch has what its earlier children have, and then what its last one does.
pub proof fn last_child(storage: Storage, branch: Branch) {
  spec last = branch.links.size - 1

  require last >= 0, storage.node(branch.links[last]).level() < branch.level

  claim storage.records(:branch(branch))
    == storage.records_below(branch.level, branch.children()[..last])
      + storage.records_at(branch.links[last])
  claim storage.numbers(:branch(branch))
    == storage.numbers_below(branch.level, branch.children()[..last])
      + storage.numbers_at(branch.links[last])
}

pub proof fn size_grows(storage: Storage, after: Node, before: Node, added: [u8]) {
  require storage.is_sound(after), storage.is_sound(before)
  require storage.records(after) == storage.records(before) + added
  claim after.size(storage.layout)
    == before.size(storage.layout) + added.size / storage.layout.record_size

  size_is_right(storage, after)   // Each size is the number of bytes over the size of a record,
  size_is_right(storage, before)  // and the bytes differ by those that were added.
}

pub proof fn pieces_join(storage: Storage, level: Level, pieces: [Child]) {
  spec bytes = pieces.flat_map(piece => piece.node().bytes())
  spec children = pieces.flat_map(piece => piece.node().children())

  require level > 0, are_pieces(pieces, level - 1, storage.layout)
  require every child in children { storage.is_sound_child(level - 1, child) }
  decreases pieces.size

  claim every piece in pieces { storage.is_sound_child(level, piece) }
  claim storage.records_below(level, pieces)
    == if level == 1 { bytes } else { storage.records_below(level - 1, children) }
  claim storage.numbers_below(level, pieces) == storage.numbers_below(level - 1, children)

  if pieces.last() is some(last) {
    rest = pieces[..pieces.size - 1]
    earlier = rest.flat_map(piece => piece.node().children())
    prove identical(pieces, rest + [last])
    pieces_join(storage, level, rest)
    children_join(storage, level - 1, earlier, last.node().children())
    one_child(storage, level, last)
  }
}

// What two neighbors hold depends only on their entries, and not on which of them has each.
pub proof fn pair_joins(storage: Storage, left: Node, right: Node) {
  spec children = left.children() + right.children()

  require left.is_whole(storage.layout),
    right.is_whole(storage.layout),
    left.level() == right.level()

  claim storage.records(left) + storage.records(right)
    == left.bytes() + right.bytes() + storage.records_below(left.level(), children)
  claim storage.numbers(left) + storage.numbers(right)
    == storage.numbers_below(left.level(), children)
}

pub proof fn two_children(storage: Storage, level: Level, children: [Child]) {
  require children.size == 2, every child in children { storage.node(child.link).level() < level }
  claim storage.records_below(level, children)
    == storage.records_at(children[0].link) + storage.records_at(children[1].link)
  claim storage.numbers_below(level, children)
    == storage.numbers_at(children[0].link) + storage.numbers_at(children[1].link)

  prove identical(children, [children[0]] + [children[1]])
}

// A removal from a child is a removal from its parent, even if that child then shares its entries
// with a neighbor. `first` is the left one of those two.
pub proof fn edits_pair(
  storage: Storage,
  before: Branch,
  after: Branch,
  index: Size,
  first: Size,
  pieces: [Child],
  edited: Child,
  offset: Size,
) {
  spec level = before.level
  spec children = before.children()
  spec both = children.with_item_at(index, edited)[first..first + 2]

  require storage.is_sound(:branch(before)), first <= index <= first + 1 < before.links.size
  require after.level == level, after.is_counted(), pieces.size > 0
  require identical(after.children(), children[..first] + pieces + children[first + 2..])
  require every piece in pieces { storage.is_sound_child(level, piece) }
  require storage.records_below(level, pieces) == storage.records_below(level, both)
  require storage.is_edit(
    storage.node(edited.link),
    storage.node(before.links[index]),
    offset,
    1,
    [],
  )

  claim storage.is_edit(:branch(after), :branch(before), before.start(index) + offset, 1, [])
  claim is_permutation(
    storage.numbers(:branch(after))
      + storage.numbers_at(before.links[index])
      + storage.numbers_below(level, both),
    storage.numbers(:branch(before))
      + storage.numbers_at(edited.link)
      + storage.numbers_below(level, pieces),
  )

  replaces_children(storage, before, after, first, first + 2, pieces)
  two_children(storage, level, children[first..first + 2])
  two_children(storage, level, both)
  child_is_in_place(storage, before, first)
  size_is_right(storage, :branch(before))
}

// Each number that a sound tree reaches has an intact page.
pub proof fn page_is_intact(storage: Storage, link: Link, number: PageNumber) {
  require storage.is_sound_at(link), storage.numbers_at(link).has(number)
  decreases (storage.node(link).level(), 1, 0)
  claim storage.pages.get(number) is some(bytes)
    and page.decode(storage.layout, number, bytes) is not none

  if link is :stored(address) and address.number == number {
    // It's the link's own page, which `at` finds only if it decodes.
    unfold storage.at(address)
  } else if storage.node(link) is :branch(branch) {
    page_below_is_intact(storage, branch.level, branch.children(), number)
  }
}

proof fn page_below_is_intact(
  storage: Storage,
  level: Level,
  children: [Child],
  number: PageNumber,
) {
  require every child in children { storage.is_sound_child(level, child) }
  require storage.numbers_below(level, children).has(number)
  decreases (level, 0, children.size)
  claim storage.pages.get(number) is some(bytes)
    and page.decode(storage.layout, number, bytes) is not none

  if children.last() is some(last) {
    rest = children[..children.size - 1]
    if storage.numbers_below(level, rest).has(number) {
      page_below_is_intact(storage, level, rest, number)
    } else {
      page_is_intact(storage, last.link, number)
    }
  }
}
