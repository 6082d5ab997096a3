// The tree's pages, as they are in memory.

import ./balance { cut, move_boundary, split_shares }
import ./layout { Layout, Level }

pub type PageNumber = Size

// Where a stored page is. The checksum tells it from any other page that has had that number.
pub data Address { number: PageNumber, checksum: u32 }

// A changed page has no number until it's committed, so an edit has nothing that it could
// overwrite.
pub type Link = stored(Address) | changed(Box<Node>)

// A page, and the number of records in it or below it.
pub data Child { size: Size, link: Link }

// A leaf has its records end to end.
pub type Node = leaf(List<u8>) | branch(Branch)

// `ends[i]` counts the records below the children up to and including `links[i]`. Running totals
// let a lookup use binary search.
pub data Branch { level: Level, ends: List<Size>, links: List<Link> }

pub fn Node.level(self) -> Level {
  match self {
    :leaf(_) => 0
    :branch(branch) => branch.level
  }
}

// The number of records in a leaf, or of children in a branch.
pub fn Node.entries(self, layout: Layout) -> Size {
  match self {
    :leaf(records) => records.size / layout.record_size
    :branch(branch) => branch.links.size
  }
}

// The number of records in this page or below it.
pub fn Node.size(self, layout: Layout) -> Size {
  match self {
    :leaf(records) => records.size / layout.record_size
    :branch(branch) => branch.start(branch.ends.size)
  }
}

// The number of records below the children that come before this one.
pub fn Branch.start(self, index: Size) -> Size {
  if index == 0 { 0 } else { @ends[index - 1] }
}

pub fn Branch.child_size(self, index: Size) -> Size { @ends[index] - @start(index) }

// Returns the child that has a position, and the position within that child. The position just
// past the end belongs to the last child.
pub fn Branch.locate(self, position: Size) -> (Size, Size) {
  claim result.0 < @ends.size and @start(result.0) + result.1 == position
  claim result.0 == @ends.size - 1 or position < @ends[result.0]

  index = @ends[..@ends.size - 1].partition_point(end => end <= position)
  (index, position - @start(index))
}

pub fn Node.is_overfull(self, layout: Layout) -> Bool {
  @entries(layout) > layout.capacity(@level())
}

// Divides an overfull page evenly among as few pages as will hold it.
pub fn Node.split(take self, layout: Layout) -> List<Child> {
  shares = split_shares(@entries(layout), layout.capacity(@level()))
  var children = List<Child>()
  match take self {
    :leaf(records) => for piece in take cut(records, shares, layout.record_size) {
      children.push(Child.of(:leaf(piece), layout))
    }
    :branch(branch) => {
      level = branch.level
      for piece in take cut(branch.into_children(), shares, 1) {
        children.push(Child.of(:branch(Branch.of(level, piece)), layout))
      }
    }
  }

  children
}

// Moves entries between a page and its right neighbor, until the page has this many.
pub fn Node.share_with(edit self, edit neighbor: Node, entries: Size, layout: Layout) {
  match (edit self, edit neighbor) {
    (:leaf(left), :leaf(right)) =>
      move_boundary(edit left, edit right, entries * layout.record_size)
    (:branch(left), :branch(right)) => left.edit_children((edit left_children) => {
      right.edit_children(
        (edit right_children) => move_boundary(edit left_children, edit right_children, entries)
      )
    })
    else => panic("neighbors are at the same level")
  }
}

pub fn Child.of(take node: Node, layout: Layout) -> Child {
  Child { size: node.size(layout), link: :changed(Box.of(node)) }
}

pub fn Branch.of(level: Level, take children: List<Child>) -> Branch {
  var branch = Branch { level, ends: [], links: [] }, end: Size = 0
  for child in take children {
    end += child.size
    branch.ends.push(end)
    branch.links.push(take child.link)
  }

  branch
}

pub fn Branch.into_children(take self) -> List<Child> {
  Branch { ends, links, .. } = take self
  var children = List<Child>(), start: Size = 0
  for index, link in take links {
    children.push(Child { size: ends[index] - start, link })
    start = ends[index]
  }

  children
}

// Notes that a child has gained or lost records.
pub fn Branch.resize_child(edit self, index: Size, change: Int) {
  for edit end in @ends[index..] { end += change }
}

// Lets `change` add, remove and resize children, and then works out the running totals again.
pub fn Branch.edit_children(edit self, change: fn(edit List<Child>)) {
  var children = replace(edit self, Branch { level: @level, ends: [], links: [] }).into_children()
  change(edit children)
  self = Branch.of(@level, children)
}

// Whether a page is between half full and full.
pub spec fn Node.is_balanced(self, layout: Layout) -> Bool {
  @entries(layout) <= layout.capacity(@level()) <= 2 * @entries(layout)
}

// Whether each child has a running total, and those never fall.
pub spec fn Branch.is_counted(self) -> Bool {
  @ends.size == @links.size and every index in 0..@ends.size { @start(index) <= @ends[index] }
}

// A branch's children, each with its own size.
pub spec fn Branch.children(self) -> [Child] {
  opaque

  claim result.size == @links.size
  claim every index, child in result { identical(child.link, @links[index]) }
  claim if @is_counted() {
    every index, child in result { child.size == @ends[index] - @start(index) }
  }

  range_list(0, @links.size).map(index => Child {
    size: Size.of((@ends.get(index) else 0) - (@ends.get(index - 1) else 0)) else 0,
    link: @links[index],
  })
}

pub spec fn total_size(children: [Child]) -> Int { children.sum(child => child.size) }

pub proof fn starts_are_sums(branch: Branch, index: Size) {
  require branch.is_counted(), index <= branch.links.size
  claim branch.start(index) == total_size(branch.children()[..index])

  if index > 0 { starts_are_sums(branch, index - 1) }
}
