// What the caller's storage holds, and what that means as a tree. It's only for claims, so none of
// it is built, and it can look at pages that were never loaded.

part lemmas/storage

import ./layout { Layout, Level }
import ./node {
  Address, Branch, Child, Link, Node, PageNumber, are_pieces, starts_are_sums, total_size,
}
import ./page { Contents, Page }

// The bytes that are stored under each number.
pub type StoredPages = SpecMap<PageNumber, List<u8>>

pub fn no_pages() -> ProofOnly<StoredPages> { proof_only(SpecMap<PageNumber, List<u8>>()) }

pub spec data Storage { layout: Layout, pages: StoredPages }

// Returns none unless there's an intact page with that number and that checksum.
pub spec fn Storage.at(self, address: Address) -> Contents? {
  opaque

  bytes = try @pages.get(address.number)
  if bytes.le32(0) == address.checksum { page.decode(@layout, address.number, bytes) } else { none }
}

pub spec fn Storage.holds(self, number: PageNumber, bytes: [u8]) -> Bool {
  @pages.get(number) is some(stored) and stored == bytes
}

// The storage once these pages have been written to it.
pub spec fn Storage.with_pages(self, written: [Page]) -> Storage {
  decreases written.size
  claim result.layout == @layout

  last = written.last() else return self
  Storage {
    layout: @layout,
    pages: @with_pages(written[..written.size - 1]).pages.with_entry(last.number, last.bytes),
  }
}

pub spec fn Storage.differs_only_at(self, other: Storage, numbers: [PageNumber]) -> Bool {
  @layout == other.layout and every number: PageNumber {
    numbers.has(number) or @pages.get(number) == other.pages.get(number)
  }
}

// Whether these bytes would pass for the stored page, though they're another one.
pub spec fn Storage.is_forgery(self, number: PageNumber, bytes: [u8]) -> Bool {
  @pages.get(number) is some(stored)
    and stored != bytes
    and stored.le32(0) == bytes.le32(0)
    and page.decode(@layout, number, bytes) is not none
}

// Whether a link leads to a page of a tree.
pub spec fn Storage.has(self, link: Link) -> Bool {
  if link is :stored(address) { @at(address) is some(:node(_)) } else { true }
}

// The page that a link leads to, or else an empty leaf.
pub spec fn Storage.node(self, link: Link) -> Node {
  match link {
    :changed(node) => node.value
    :stored(address) => if @at(address) is some(:node(node)) { node } else { :leaf([]) }
  }
}

// The records in a page or below it, end to end.
pub spec fn Storage.records(self, node: Node) -> [u8] {
  decreases (node.level(), 2)

  match node {
    :leaf(records) => records
    :branch(branch) => @records_below(branch.level, branch.children())
  }
}

pub spec fn Storage.records_below(self, level: Level, children: [Child]) -> [u8] {
  decreases (level, 1)

  children.flat_map(child => @child_records(level, child))
}

// Stored links could lead in a circle, so only those that lead down from `level` count.
pub spec fn Storage.child_records(self, level: Level, child: Child) -> [u8] {
  decreases (level, 0)

  if @node(child.link).level() < level { @records(@node(child.link)) } else { [] }
}

pub spec fn Storage.records_at(self, link: Link) -> [u8] { @records(@node(link)) }

// The numbers of the stored pages below a page.
pub spec fn Storage.numbers(self, node: Node) -> [PageNumber] {
  decreases (node.level(), 2)

  if node is :branch(branch) { @numbers_below(branch.level, branch.children()) } else { [] }
}

pub spec fn Storage.numbers_below(self, level: Level, children: [Child]) -> [PageNumber] {
  decreases (level, 1)

  children.flat_map(child => @child_numbers(level, child))
}

pub spec fn Storage.child_numbers(self, level: Level, child: Child) -> [PageNumber] {
  decreases (level, 0)

  if @node(child.link).level() < level { @numbers_at(child.link) } else { [] }
}

// Every stored page that a link reaches, once for each way to reach it.
pub spec fn Storage.numbers_at(self, link: Link) -> [PageNumber] {
  decreases (@node(link).level(), 3)

  if link is :stored(address) {
    @numbers(@node(link)) + [address.number]
  } else {
    @numbers(@node(link))
  }
}

pub spec fn Storage.is_sound_at(self, link: Link) -> Bool { @has(link) and @is_sound(@node(link)) }

// Whether these children of a branch at `level` are sound, and have all that a page had.
pub spec fn Storage.stand_for(self, pieces: [Child], level: Level, node: Node) -> Bool {
  (every piece in pieces { @is_sound_child(level, piece) })
    and @records_below(level, pieces) == @records(node)
    and @numbers_below(level, pieces) == @numbers(node)
}

// Whether `after` is a sound page that has the records of `before`, with `added` in place of
// `count` of them from a position on.
pub spec fn Storage.is_edit(
  self,
  after: Node,
  before: Node,
  position: Int,
  count: Int,
  added: [u8],
) -> Bool {
  width = @layout.record_size
  @is_sound(after)
    and after.level() == before.level()
    and after.size(@layout) == before.size(@layout) - count + added.size / width
    and is_spliced(
      @records(after),
      @records(before),
      position * width,
      (position + count) * width,
      added,
    )
}

// Whether `after` is `before`, with `added` in place of `before[start..end]`.
pub spec fn is_spliced(after: [u8], before: [u8], start: Int, end: Int, added: [u8]) -> Bool {
  0 <= start <= end <= before.size and after == before[..start] + added + before[end..]
}

// Whether `after` is `before`, with the two parts that meet at `middle` in each other's place.
pub spec fn is_rotated(after: [u8], before: [u8], start: Int, middle: Int, end: Int) -> Bool {
  0 <= start <= middle <= end <= before.size
    and after == before[..start] + before[middle..end] + before[start..middle] + before[end..]
}

// Whether `after` is `before`, with `before[start..end]` taken out, and put back at `to`.
pub spec fn is_moved(after: [u8], before: [u8], start: Int, end: Int, to: Int) -> Bool {
  0 <= start <= end <= before.size
    and is_spliced(after, before[..start] + before[end..], to, to, before[start..end])
}

// Whether all that's below a page is in order. The page itself may be underfull or overfull.
pub spec fn Storage.is_sound(self, node: Node) -> Bool {
  decreases (node.level(), 1)

  match node {
    :leaf(records) => records.size % @layout.record_size == 0
    :branch(branch) => branch.level > 0
      and branch.links.size > 0
      and branch.is_counted()
      and every child in branch.children() { @is_sound_child(branch.level, child) }
  }
}

// A child is as its parent describes it, and is between half full and full.
pub spec fn Storage.is_sound_child(self, level: Level, child: Child) -> Bool {
  decreases (level, 0)

  node = @node(child.link)
  @leads_to(child.link, level - 1, child.size) and node.is_balanced(@layout) and @is_sound(node)
}

// Whether a link leads to a page that has this level and this number of records.
pub spec fn Storage.leads_to(self, link: Link, level: Int, size: Int) -> Bool {
  @has(link) and @node(link).level() == level and @node(link).size(@layout) == size
}

// Whether `part` is `all[start..end]`.
pub spec fn is_range(part: [u8], all: [u8], start: Int, end: Int) -> Bool {
  0 <= start <= end <= all.size and part == all[start..end]
}
