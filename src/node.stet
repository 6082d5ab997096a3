// The tree's pages, as they are in memory.

import ./layout { Layout, Level }

pub type PageNumber = Size

// Where a stored page is. The checksum tells it from any other page that has had that number.
pub data Address { number: PageNumber, checksum: u32 }

// A changed page has no number until it's committed, so an edit has nothing that it could
// overwrite.
pub type Link = stored(Address) | changed(Box<Node>)

// A page, and the number of records in it or below it.
pub data Child { size: Size, link: Link }

// A leaf has its records end to end.
pub type Node = leaf(List<u8>) | branch(Branch)

// `ends[i]` counts the records below the children up to and including `links[i]`. Running totals
// let a lookup use binary search.
pub data Branch { level: Level, ends: List<Size>, links: List<Link> }

pub fn Node.level(self) -> Level {
  match self {
    :leaf(_) => 0
    :branch(branch) => branch.level
  }
}

// The number of records in a leaf, or of children in a branch.
pub fn Node.entries(self, layout: Layout) -> Size {
  match self {
    :leaf(records) => records.size / layout.record_size
    :branch(branch) => branch.links.size
  }
}

// The number of records in this page or below it.
pub fn Node.size(self, layout: Layout) -> Size {
  match self {
    :leaf(records) => records.size / layout.record_size
    :branch(branch) => branch.start(branch.ends.size)
  }
}

// The number of records below the children that come before this one.
pub fn Branch.start(self, index: Size) -> Size {
  if index == 0 { 0 } else { @ends[index - 1] }
}

pub fn Branch.child_size(self, index: Size) -> Size { @ends[index] - @start(index) }

// Returns the child that has a position, and the position within that child. The position just
// past the end belongs to the last child.
pub fn Branch.locate(self, position: Size) -> (Size, Size) {
  index = @ends[..@ends.size - 1].partition_point(end => end <= position)
  (index, position - @start(index))
}
