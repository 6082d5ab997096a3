// The tree's pages, as they are in memory.

part lemmas/node

import ./balance { Split, cut, move_boundary, split_shares }
import ./layout { Layout, Level }

pub type PageNumber = Size

// Where a stored page is. The checksum tells it from any other page that has had that number.
pub data Address { number: PageNumber, checksum: u32 }

// A changed page has no number until it's committed, so an edit has nothing that it could
// overwrite.
pub type Link = stored(Address) | changed(Box<Node>)

// A page, and the number of records in it or below it.
pub data Child { size: Size, link: Link }

// A leaf has its records end to end.
pub type Node = leaf(List<u8>) | branch(Branch)

// `ends[i]` counts the records below the children up to and including `links[i]`. Running totals
// let a lookup use binary search.
pub data Branch { level: Level, ends: List<Size>, links: List<Link> }

pub fn Node.level(self) -> Level {
  match self {
    :leaf(_) => 0
    :branch(branch) => branch.level
  }
}

// The number of records in a leaf, or of children in a branch.
pub fn Node.entries(self, layout: Layout) -> Size {
  match self {
    :leaf(records) => records.size / layout.record_size
    :branch(branch) => branch.links.size
  }
}

// The number of records in this page or below it.
pub fn Node.size(self, layout: Layout) -> Size {
  match self {
    :leaf(records) => records.size / layout.record_size
    :branch(branch) => branch.start(branch.ends.size)
  }
}

// The number of records below the children that come before this one.
pub fn Branch.start(self, index: Size) -> Size {
  if index == 0 { 0 } else { @ends[index - 1] }
}

pub fn Branch.child_size(self, index: Size) -> Size { @ends[index] - @start(index) }

// Returns the child that has a position, and the position within that child. The position just
// past the end belongs to the last child.
pub fn Branch.locate(self, position: Size) -> (Size, Size) {
  claim result.0 < @ends.size and @start(result.0) + result.1 == position
  claim result.0 == @ends.size - 1 or position < @ends[result.0]

  index = @ends[..@ends.size - 1].partition_point(end => end <= position)
  (index, position - @start(index))
}

pub fn Node.is_overfull(self, layout: Layout) -> Bool {
  @entries(layout) > layout.capacity(@level())
}

// Divides an overfull page among as few pages as will hold it.
pub fn Node.split(take self, layout: Layout, split: Split) -> List<Child> {
  claim if @is_whole(layout) {
    result.size >= 2
      and are_pieces(result, @level(), layout)
      and result.flat_map(piece => piece.node().bytes()) == @bytes()
      and identical(result.flat_map(piece => piece.node().children()), @children())
  }

  claim result.size == @entries(layout).ceil_div(layout.capacity(@level()))
  claim if @is_whole(layout) and split is :packed { are_packed_pieces(result, @level(), layout) }

  shares = split_shares(@entries(layout), layout.capacity(@level()), split)
  var children = List<Child>()
  match take self {
    :leaf(records) => {
      pieces = cut(records, shares, layout.record_size)
      spec all = pieces
      for done, piece in take pieces {
        invariant children.size == done and are_pieces(children, 0, layout)
        invariant children.flat_map(child => child.node().bytes())
          == all[..done].flat_map(part => part)
        invariant children.flat_map(child => child.node().children()).size == 0
        invariant every index, child in children { child.node().entries(layout) == shares[index] }

        children.push(Child.of(:leaf(piece), layout))
      }
    }
    :branch(branch) => {
      level = branch.level
      pieces = cut(branch.into_children(), shares, 1)
      spec all = pieces
      for done, piece in take pieces {
        invariant children.size == done and (level == 0 or are_pieces(children, level, layout))
        invariant identical(
          children.flat_map(child => child.node().children()),
          all[..done].flat_map(part => part),
        )
        invariant children.flat_map(child => child.node().bytes()).size == 0
        invariant every index, child in children { child.node().entries(layout) == shares[index] }

        children.push(Child.of(:branch(Branch.of(level, piece)), layout))
      }
    }
  }

  children
}

// Moves entries between a page and its right neighbor, until the page has this many.
pub fn Node.share_with(edit self, edit neighbor: Node, entries: Size, layout: Layout) {
  claim if (old self).is_whole(layout) and (old neighbor).is_whole(layout) {
    @is_whole(layout)
      and neighbor.is_whole(layout)
      and @level() == (old self).level()
      and neighbor.level() == (old neighbor).level()
      and @entries(layout) == entries
      and entries + neighbor.entries(layout)
        == (old self).entries(layout) + (old neighbor).entries(layout)
      and @bytes() + neighbor.bytes() == (old self).bytes() + (old neighbor).bytes()
      and identical(
        @children() + neighbor.children(),
        (old self).children() + (old neighbor).children(),
      )
  }

  match (edit self, edit neighbor) {
    (:leaf(left), :leaf(right)) =>
      move_boundary(edit left, edit right, entries * layout.record_size)
    (:branch(left), :branch(right)) => left.edit_children((edit left_children) => {
      right.edit_children(
        (edit right_children) => move_boundary(edit left_children, edit right_children, entries)
      )
    })
    else => panic("neighbors are at the same level")
  }
}

pub fn Child.of(take node: Node, layout: Layout) -> Child {
  Child { size: node.size(layout), link: :changed(Box.of(node)) }
}

pub fn Branch.of(level: Level, take children: List<Child>) -> Branch {
  claim result.level == level and result.is_counted() and identical(result.children(), children)

  var branch = Branch { level, ends: [], links: [] }
  branch.append(children)
  branch
}

pub fn Branch.into_children(take self) -> List<Child> {
  claim if @is_counted() { identical(result, @children()) }

  Branch { ends, links, .. } = take self
  var children = List<Child>(), start: Size = 0
  for index, link in take links {
    invariant if (old self).is_counted() {
      start == (old self).start(index) and identical(children, (old self).children()[..index])
    }

    children.push(Child { size: ends[index] - start, link })
    start = ends[index]
  }

  children
}

// Notes that a child has gained or lost records.
pub fn Branch.resize_child(edit self, index: Size, change: Int) {
  claim @level == old @level and identical(@links, old @links) and @ends.size == old @ends.size
  claim every at, end in @ends {
    end == (old @ends)[at] + if at < index { 0 } else { change }
  }

  for edit end in @ends[index..] { end += change }
}

// Lets `change` add, remove and resize children, and then works out the running totals again.
pub fn Branch.edit_children(edit self, change: fn(edit List<Child>)) {
  var children = replace(edit self, Branch { level: @level, ends: [], links: [] }).into_children()
  change(edit children)
  self = Branch.of(@level, children)
}

// Removes the last child. Unlike `edit_children`, this and `append` don't visit the others.
pub fn Branch.pop_link(edit self) -> Link {
  claim @level == old @level and identical(@links + [result], old @links)
  claim if (old self).is_counted() {
    @is_counted() and identical(@children(), (old self).children()[..@links.size])
  }

  last = @links.size - 1
  @ends.truncate(last)
  @links.remove(last)
}

pub fn Branch.append(edit self, take children: List<Child>) {
  claim @level == old @level
  claim if (old self).is_counted() {
    @is_counted() and identical(@children(), (old self).children() + old children)
  }

  @ends.reserve(children.size)
  @links.reserve(children.size)
  var end = @start(@ends.size)
  for done, child in take children {
    invariant end == @start(@ends.size)
    invariant if (old self).is_counted() {
      @is_counted() and identical(@children(), (old self).children() + (old children)[..done])
    }

    end += child.size
    @ends.push(end)
    @links.push(take child.link)
  }
}

// Whether a page is between half full and full.
pub spec fn Node.is_balanced(self, layout: Layout) -> Bool {
  @entries(layout) <= layout.capacity(@level()) <= 2 * @entries(layout)
}

// Whether each child has a running total, and those never fall.
pub spec fn Branch.is_counted(self) -> Bool {
  @ends.size == @links.size and every index in 0..@ends.size { @start(index) <= @ends[index] }
}

// A branch's children, each with its own size.
pub spec fn Branch.children(self) -> [Child] {
  opaque

  claim result.size == @links.size
  claim every index, child in result { identical(child.link, @links[index]) }
  claim if @is_counted() {
    every index, child in result { child.size == @ends[index] - @start(index) }
  }

  range_list(0, @links.size).map(index => Child {
    size: Size.of((@ends.get(index) else 0) - (@ends.get(index - 1) else 0)) else 0,
    link: @links[index],
  })
}

// A page's own entries. A branch has no bytes, and a leaf has no children.
pub spec fn Node.bytes(self) -> [u8] {
  if self is :leaf(records) { records } else { [] }
}

pub spec fn Node.children(self) -> [Child] {
  if self is :branch(branch) { branch.children() } else { [] }
}

// Whether a page makes sense by itself, whatever is below it.
pub spec fn Node.is_whole(self, layout: Layout) -> Bool {
  match self {
    :leaf(records) => records.size % layout.record_size == 0
    :branch(branch) => branch.level > 0 and branch.is_counted()
  }
}

// A changed child's page, or else an empty leaf.
pub spec fn Child.node(self) -> Node {
  if @link is :changed(node) { node.value } else { :leaf([]) }
}

// Whether each of these is a changed page of this level, between half full and full.
pub spec fn are_pieces(pieces: [Child], level: Level, layout: Layout) -> Bool {
  every piece in pieces {
    node = piece.node()
    piece.link is :changed(_)
      and piece.size == node.size(layout)
      and node.level() == level
      and node.is_whole(layout)
      and node.is_balanced(layout)
  }
}

// Whether only the last two of these have any room, and they wouldn't fit in one page.
pub spec fn are_packed_pieces(pieces: [Child], level: Level, layout: Layout) -> Bool {
  (full, capacity) = (pieces.size - 2, layout.capacity(level))
  full >= 0
    and pieces[full].node().entries(layout) + pieces[full + 1].node().entries(layout) > capacity
    and every index in 0..full { pieces[index].node().entries(layout) == capacity }
}

pub spec fn total_size(children: [Child]) -> Int { children.sum(child => child.size) }
