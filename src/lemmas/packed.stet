// Why a packed tree stays packed as it's split or stored, and has the fewest pages.

part of packed

pub proof fn full_then_packed(storage: Storage, parent: Level, front: [Child], back: [Child]) {
  require are_full(storage, parent, front), are_packed(storage, parent, back)
  claim are_packed(storage, parent, front + back)
}

proof fn packed_parts(storage: Storage, parent: Level, front: [Child], back: [Child]) {
  require are_packed(storage, parent, front + back), back.size >= 2
  claim are_full(storage, parent, front) and are_packed(storage, parent, back)
}

proof fn full_parts(storage: Storage, level: Level, pieces: [Child]) {
  require are_full(storage, level, pieces.flat_map(piece => piece.node().children()))
  decreases pieces.size
  claim every piece in pieces { are_full(storage, level, piece.node().children()) }

  // An importer's search doesn't find this induction by itself.
  if pieces.last() is some(last) {
    rest = pieces[..pieces.size - 1]
    full_joins(
      storage,
      level,
      rest.flat_map(piece => piece.node().children()),
      last.node().children(),
    )
    full_parts(storage, level, rest)
  }
}

proof fn full_joins(storage: Storage, parent: Level, front: [Child], back: [Child]) {
  claim are_full(storage, parent, front + back)
    == (are_full(storage, parent, front) and are_full(storage, parent, back))
}

// The last piece has at least two children, so it gets both of those that may have room.
pub proof fn pieces_are_packed(storage: Storage, parent: Level, node: Node, pieces: [Child]) {
  require is_packed(storage, node), parent == node.level() + 1
  require are_pieces(pieces, node.level(), storage.layout),
    are_packed_pieces(pieces, node.level(), storage.layout)
  require identical(pieces.flat_map(piece => piece.node().children()), node.children())
  claim are_packed(storage, parent, pieces)

  (rest, last) = (pieces[..pieces.size - 1], pieces[pieces.size - 1])
  earlier = rest.flat_map(piece => piece.node().children())
  if node.level() > 0 {
    packed_parts(storage, node.level(), earlier, last.node().children())
  }

  full_parts(storage, node.level(), rest)
  prove every index in 0..pieces.size - 2 { is_full(storage, parent, pieces[index]) }
}

pub proof fn child_is_as_packed(
  after: Storage,
  copies: [Child],
  copied: Child,
  before: Storage,
  children: [Child],
  child: Child,
) {
  require are_as_packed(after, copies, before, children)
  require is_as_packed(after, after.node(copied.link), before, before.node(child.link))
  claim are_as_packed(after, copies + [copied], before, children + [child])
}

pub proof fn page_is_as_packed(after: Storage, copied: Node, before: Storage, node: Node) {
  require after.layout == before.layout, copied.level() == node.level()
  require copied.entries(after.layout) == node.entries(before.layout)
  require are_as_packed(after, copied.children(), before, node.children())
  claim is_as_packed(after, copied, before, node)

  (level, copies, children) = (node.level(), copied.children(), node.children())
  prove every index in 0..children.size {
    is_full(after, level, copies[index]) or not is_full(before, level, children[index])
  }

  if are_packed(before, level, children) { prove are_full(after, level, copies[..copies.size - 2]) }
}

pub proof fn packed_is_fewest(storage: Storage, top: Node) {
  require storage.is_sound(top), is_packed(storage, top)
  claim has_fewest_pages(storage, top)

  prove every level in 0..top.level() {
    room_at(storage, top, level) < storage.layout.capacity(level)
  } by {
    packed_has_little_room(storage, top, level)
  }
}

// How many more entries the pages of a level could take, from this one down.
spec fn room_at(storage: Storage, node: Node, level: Level) -> Int {
  count_at(storage, node, level) * storage.layout.capacity(level)
    - count_at(storage, node, level - 1)
}

spec fn room_below(storage: Storage, parent: Level, children: [Child], level: Level) -> Int {
  count_below(storage, parent, children, level) * storage.layout.capacity(level)
    - count_below(storage, parent, children, level - 1)
}

proof fn room_adds_up(storage: Storage, parent: Level, children: [Child], level: Level) {
  spec last = children.size - 1

  require last >= 0, storage.node(children[last].link).level() < parent

  claim room_below(storage, parent, children, level)
    == room_below(storage, parent, children[..last], level)
      + room_at(storage, storage.node(children[last].link), level)
}

proof fn own_room(storage: Storage, node: Node) {
  require storage.is_sound(node)
  claim room_at(storage, node, node.level())
    == storage.layout.capacity(node.level()) - node.entries(storage.layout)

  if node is :branch(branch) {
    children_count_once(storage, branch.level, branch.children())
  }
}

proof fn children_count_once(storage: Storage, parent: Level, children: [Child]) {
  require every child in children { storage.is_sound_child(parent, child) }
  decreases children.size
  claim count_below(storage, parent, children, parent - 1) == children.size

  if children.size > 0 {
    children_count_once(storage, parent, children[..children.size - 1])
  }
}

proof fn full_has_no_room(storage: Storage, parent: Level, children: [Child], level: Level) {
  require every child in children { storage.is_sound_child(parent, child) }
  require are_full(storage, parent, children), level < parent
  decreases (parent, children.size)
  claim room_below(storage, parent, children, level) == 0

  if children.last() is some(last) {
    node = storage.node(last.link)
    prove storage.is_sound_child(parent, last) and is_full(storage, parent, last)
    full_has_no_room(storage, parent, children[..children.size - 1], level)
    if level == node.level() {
      own_room(storage, node)
    } else {
      full_has_no_room(storage, node.level(), node.children(), level)
    }
  }
}

proof fn packed_has_little_room(storage: Storage, node: Node, level: Level) {
  require storage.is_sound(node), is_packed(storage, node), level < node.level()
  decreases node.level()
  claim room_at(storage, node, level) < storage.layout.capacity(level)

  (parent, children) = (node.level(), node.children())
  full = children.size - 2
  (left, last) = (storage.node(children[full].link), storage.node(children[full + 1].link))
  prove storage.is_sound_child(parent, children[full])
    and storage.is_sound_child(parent, children[full + 1])
  room_adds_up(storage, parent, children, level)
  room_adds_up(storage, parent, children[..full + 1], level)
  full_has_no_room(storage, parent, children[..full], level)
  prove identical(children[..full + 1][..full], children[..full])
  prove room_at(storage, node, level)
    == room_at(storage, left, level) + room_at(storage, last, level)
  if level == parent - 1 {
    own_room(storage, left)
    own_room(storage, last)
  } else {
    full_has_no_room(storage, left.level(), left.children(), level)
    packed_has_little_room(storage, last, level)
  }
}
