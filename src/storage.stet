// What the caller's storage holds, and what that means as a tree. It's only for claims, so none of
// it is built, and it can look at pages that were never loaded.

import ./layout { Layout, Level }
import ./node {
  Address, Branch, Child, Link, Node, PageNumber, are_pieces, starts_are_sums, total_size,
}
import ./page { Contents }

// The bytes that are stored under each number.
pub type StoredPages = SpecMap<PageNumber, List<u8>>

pub fn no_pages() -> ProofOnly<StoredPages> { proof_only(SpecMap<PageNumber, List<u8>>()) }

pub spec data Storage { layout: Layout, pages: StoredPages }

// Returns none unless there's an intact page with that number and that checksum.
pub spec fn Storage.at(self, address: Address) -> Contents? {
  opaque

  bytes = try @pages.get(address.number)
  if bytes.le32(0) == address.checksum { page.decode(@layout, address.number, bytes) } else { none }
}

pub spec fn Storage.holds(self, number: PageNumber, bytes: [u8]) -> Bool {
  @pages.get(number) is some(stored) and stored == bytes
}

// Whether these bytes would pass for the stored page, though they're another one.
pub spec fn Storage.is_forgery(self, number: PageNumber, bytes: [u8]) -> Bool {
  @pages.get(number) is some(stored)
    and stored != bytes
    and stored.le32(0) == bytes.le32(0)
    and page.decode(@layout, number, bytes) is not none
}

// Whether a link leads to a page of a tree.
pub spec fn Storage.has(self, link: Link) -> Bool {
  if link is :stored(address) { @at(address) is some(:node(_)) } else { true }
}

// The page that a link leads to, or else an empty leaf.
pub spec fn Storage.node(self, link: Link) -> Node {
  match link {
    :changed(node) => node.value
    :stored(address) => if @at(address) is some(:node(node)) { node } else { :leaf([]) }
  }
}

// The records in a page or below it, end to end.
pub spec fn Storage.records(self, node: Node) -> [u8] {
  decreases (node.level(), 2)

  match node {
    :leaf(records) => records
    :branch(branch) => @records_below(branch.level, branch.children())
  }
}

pub spec fn Storage.records_below(self, level: Level, children: [Child]) -> [u8] {
  decreases (level, 1)

  children.flat_map(child => @child_records(level, child))
}

// Stored links could lead in a circle, so only those that lead down from `level` count.
pub spec fn Storage.child_records(self, level: Level, child: Child) -> [u8] {
  decreases (level, 0)

  if @node(child.link).level() < level { @records(@node(child.link)) } else { [] }
}

pub spec fn Storage.records_at(self, link: Link) -> [u8] { @records(@node(link)) }

// The numbers of the stored pages below a page.
pub spec fn Storage.numbers(self, node: Node) -> [PageNumber] {
  decreases (node.level(), 2)

  if node is :branch(branch) { @numbers_below(branch.level, branch.children()) } else { [] }
}

pub spec fn Storage.numbers_below(self, level: Level, children: [Child]) -> [PageNumber] {
  decreases (level, 1)

  children.flat_map(child => @child_numbers(level, child))
}

pub spec fn Storage.child_numbers(self, level: Level, child: Child) -> [PageNumber] {
  decreases (level, 0)

  if @node(child.link).level() < level { @numbers_at(child.link) } else { [] }
}

// Every stored page that a link reaches, once for each way to reach it.
pub spec fn Storage.numbers_at(self, link: Link) -> [PageNumber] {
  decreases (@node(link).level(), 3)

  if link is :stored(address) {
    @numbers(@node(link)) + [address.number]
  } else {
    @numbers(@node(link))
  }
}

pub spec fn Storage.is_sound_at(self, link: Link) -> Bool { @has(link) and @is_sound(@node(link)) }

// Whether these children of a branch at `level` are sound, and have all that a page had.
pub spec fn Storage.stand_for(self, pieces: [Child], level: Level, node: Node) -> Bool {
  (every piece in pieces { @is_sound_child(level, piece) })
    and @records_below(level, pieces) == @records(node)
    and @numbers_below(level, pieces) == @numbers(node)
}

// Whether `after` is a sound page that has the records of `before`, with `added` in place of
// `count` of them from a position on.
pub spec fn Storage.is_edit(
  self,
  after: Node,
  before: Node,
  position: Int,
  count: Int,
  added: [u8],
) -> Bool {
  width = @layout.record_size
  @is_sound(after)
    and after.level() == before.level()
    and after.size(@layout) == before.size(@layout) - count + added.size / width
    and is_spliced(
      @records(after),
      @records(before),
      position * width,
      (position + count) * width,
      added,
    )
}

// Whether `after` is `before`, with `added` in place of `before[start..end]`.
pub spec fn is_spliced(after: [u8], before: [u8], start: Int, end: Int, added: [u8]) -> Bool {
  0 <= start <= end <= before.size and after == before[..start] + added + before[end..]
}

// Whether all that's below a page is in order. The page itself may be underfull or overfull.
pub spec fn Storage.is_sound(self, node: Node) -> Bool {
  decreases (node.level(), 1)

  match node {
    :leaf(records) => records.size % @layout.record_size == 0
    :branch(branch) => branch.level > 0
      and branch.links.size > 0
      and branch.is_counted()
      and every child in branch.children() { @is_sound_child(branch.level, child) }
  }
}

// A child is as its parent describes it, and is between half full and full.
pub spec fn Storage.is_sound_child(self, level: Level, child: Child) -> Bool {
  decreases (level, 0)

  node = @node(child.link)
  @leads_to(child.link, level - 1, child.size) and node.is_balanced(@layout) and @is_sound(node)
}

// Whether a link leads to a page that has this level and this number of records.
pub spec fn Storage.leads_to(self, link: Link, level: Int, size: Int) -> Bool {
  @has(link) and @node(link).level() == level and @node(link).size(@layout) == size
}

// A sound page's count of its records is right.
pub proof fn size_is_right(storage: Storage, node: Node) {
  require storage.is_sound(node)
  decreases (node.level(), 1, 0)
  claim storage.records(node).size == node.size(storage.layout) * storage.layout.record_size

  if node is :branch(branch) {
    sizes_are_right(storage, branch.level, branch.children())
    starts_are_sums(branch, branch.links.size)
  }
}

pub proof fn sizes_are_right(storage: Storage, level: Level, children: [Child]) {
  require every child in children { storage.is_sound_child(level, child) }
  decreases (level, 0, children.size)
  claim storage.records_below(level, children).size
    == total_size(children) * storage.layout.record_size

  if children.last() is some(last) {
    sizes_are_right(storage, level, children[..children.size - 1])
    size_is_right(storage, storage.node(last.link))
  }
}

// A child's records are the part of its parent's that the running totals give.
pub proof fn child_is_in_place(storage: Storage, branch: Branch, index: Size) {
  require storage.is_sound(:branch(branch)), index < branch.links.size

  spec width = storage.layout.record_size
  spec all = storage.records(:branch(branch))
  claim storage.is_sound_child(branch.level, branch.children()[index])
  claim branch.start(index) * width <= branch.ends[index] * width <= all.size
    and storage.records_at(branch.links[index])
      == all[branch.start(index) * width..branch.ends[index] * width]

  children = branch.children()
  prove identical(children, children[..index] + [children[index]] + children[index + 1..])
  joins(storage, branch.level, children[..index], [children[index]])
  joins(storage, branch.level, children[..index] + [children[index]], children[index + 1..])
  sizes_are_right(storage, branch.level, children[..index])
  size_is_right(storage, storage.node(branch.links[index]))
  starts_are_sums(branch, index)
}

pub proof fn joins(storage: Storage, level: Level, left: [Child], right: [Child]) {
  claim storage.numbers_below(level, left + right)
    == storage.numbers_below(level, left) + storage.numbers_below(level, right)
  claim storage.records_below(level, left + right)
    == storage.records_below(level, left) + storage.records_below(level, right)
}

// Putting other pages in place of some children changes just that part of their parent.
pub proof fn replaces(
  storage: Storage,
  before: Branch,
  after: Branch,
  start: Size,
  end: Size,
  pieces: [Child],
) {
  spec level = before.level
  spec children = before.children()
  spec width = storage.layout.record_size

  require storage.is_sound(:branch(before)), start < end <= before.links.size
  require after.level == level, after.is_counted(), pieces.size > 0
  require identical(after.children(), children[..start] + pieces + children[end..])
  require every piece in pieces { storage.is_sound_child(level, piece) }

  claim storage.is_sound(:branch(after))
  claim is_spliced(
    storage.records(:branch(after)),
    storage.records(:branch(before)),
    before.start(start) * width,
    before.start(end) * width,
    storage.records_below(level, pieces),
  )
  claim is_spliced(
    storage.records(:branch(before)),
    storage.records(:branch(before)),
    before.start(start) * width,
    before.start(end) * width,
    storage.records_below(level, children[start..end]),
  )
  claim is_permutation(
    storage.numbers(:branch(after)) + storage.numbers_below(level, children[start..end]),
    storage.numbers(:branch(before)) + storage.numbers_below(level, pieces),
  )

  prove identical(children, children[..start] + children[start..end] + children[end..])
  joins(storage, level, children[..start], children[start..end])
  joins(storage, level, children[..start] + children[start..end], children[end..])
  joins(storage, level, children[..start], pieces)
  joins(storage, level, children[..start] + pieces, children[end..])
  sizes_are_right(storage, level, children[..start])
  sizes_are_right(storage, level, children[..start] + children[start..end])
  starts_are_sums(before, start)
  starts_are_sums(before, end)
}

// An edit of a child is an edit of its parent, whatever pieces the child ends up in.
pub proof fn edits_child(
  storage: Storage,
  before: Branch,
  after: Branch,
  index: Size,
  pieces: [Child],
  edited: Node,
  offset: Size,
  count: Size,
  added: [u8],
) {
  spec children = before.children()

  require storage.is_sound(:branch(before)), index < before.links.size
  require after.level == before.level, after.is_counted(), pieces.size > 0
  require identical(after.children(), children[..index] + pieces + children[index + 1..])
  require storage.stand_for(pieces, before.level, edited)
  require storage.is_edit(edited, storage.node(before.links[index]), offset, count, added)

  claim storage.is_edit(:branch(after), :branch(before), before.start(index) + offset, count, added)
  claim is_permutation(
    storage.numbers(:branch(after)) + storage.numbers_at(before.links[index]),
    storage.numbers(:branch(before)) + storage.numbers(edited),
  )

  replaces(storage, before, after, index, index + 1, pieces)
  prove identical(children[index..index + 1], [children[index]])
  single(storage, before.level, children[index])
  size_is_right(storage, :branch(before))
  size_is_right(storage, :branch(after))
}

pub proof fn single(storage: Storage, level: Level, child: Child) {
  require storage.node(child.link).level() < level
  claim storage.records_below(level, [child]) == storage.records_at(child.link)
  claim storage.numbers_below(level, [child]) == storage.numbers_at(child.link)
}

pub proof fn pieces_join(storage: Storage, level: Level, pieces: [Child]) {
  spec bytes = pieces.flat_map(piece => piece.node().bytes())
  spec children = pieces.flat_map(piece => piece.node().children())

  require level > 0, are_pieces(pieces, level - 1, storage.layout)
  require every child in children { storage.is_sound_child(level - 1, child) }
  decreases pieces.size

  claim every piece in pieces { storage.is_sound_child(level, piece) }
  claim storage.records_below(level, pieces)
    == if level == 1 { bytes } else { storage.records_below(level - 1, children) }
  claim storage.numbers_below(level, pieces) == storage.numbers_below(level - 1, children)

  if pieces.last() is some(last) {
    rest = pieces[..pieces.size - 1]
    earlier = rest.flat_map(piece => piece.node().children())
    prove identical(pieces, rest + [last])
    prove identical(children, earlier + last.node().children())
    pieces_join(storage, level, rest)
    joins(storage, level, rest, [last])
    joins(storage, level - 1, earlier, last.node().children())
    single(storage, level, last)
  }
}

// What two neighbors hold depends only on their entries, and not on which of them has each.
pub proof fn pair_joins(storage: Storage, left: Node, right: Node) {
  spec children = left.children() + right.children()

  require left.is_whole(storage.layout),
    right.is_whole(storage.layout),
    left.level() == right.level()

  claim storage.records(left) + storage.records(right)
    == left.bytes() + right.bytes() + storage.records_below(left.level(), children)
  claim storage.numbers(left) + storage.numbers(right)
    == storage.numbers_below(left.level(), children)

  joins(storage, left.level(), left.children(), right.children())
}

pub proof fn pair(storage: Storage, level: Level, children: [Child]) {
  require children.size == 2, every child in children { storage.node(child.link).level() < level }
  claim storage.records_below(level, children)
    == storage.records_at(children[0].link) + storage.records_at(children[1].link)
  claim storage.numbers_below(level, children)
    == storage.numbers_at(children[0].link) + storage.numbers_at(children[1].link)

  prove identical(children, [children[0]] + [children[1]])

  joins(storage, level, [children[0]], [children[1]])
  single(storage, level, children[0])
  single(storage, level, children[1])
}

// A removal from a child is a removal from its parent, even if that child then shares its entries
// with a neighbor. `first` is the left one of those two.
pub proof fn edits_pair(
  storage: Storage,
  before: Branch,
  after: Branch,
  index: Size,
  first: Size,
  pieces: [Child],
  edited: Child,
  offset: Size,
) {
  spec level = before.level
  spec children = before.children()
  spec both = children.with_item_at(index, edited)[first..first + 2]

  require storage.is_sound(:branch(before)), first <= index <= first + 1 < before.links.size
  require after.level == level, after.is_counted(), pieces.size > 0
  require identical(after.children(), children[..first] + pieces + children[first + 2..])
  require every piece in pieces { storage.is_sound_child(level, piece) }
  require storage.records_below(level, pieces) == storage.records_below(level, both)
  require storage.is_edit(
    storage.node(edited.link),
    storage.node(before.links[index]),
    offset,
    1,
    [],
  )

  claim storage.is_edit(:branch(after), :branch(before), before.start(index) + offset, 1, [])
  claim is_permutation(
    storage.numbers(:branch(after))
      + storage.numbers_at(before.links[index])
      + storage.numbers_below(level, both),
    storage.numbers(:branch(before))
      + storage.numbers_at(edited.link)
      + storage.numbers_below(level, pieces),
  )

  replaces(storage, before, after, first, first + 2, pieces)
  pair(storage, level, children[first..first + 2])
  pair(storage, level, both)
  child_is_in_place(storage, before, first)
  size_is_right(storage, :branch(before))
  size_is_right(storage, :branch(after))
}

// Whether `part` is `all[start..end]`.
pub spec fn is_range(part: [u8], all: [u8], start: Int, end: Int) -> Bool {
  0 <= start <= end <= all.size and part == all[start..end]
}
