// The sizes that a vector is made with, and how much a page then holds. page.stet has the format.

import ./balance { Capacity }

pub const header_size = 12
pub const address_size = 12
pub const child_size = 8 + address_size

// With room for three children, a branch that's half full still has two, so each has a neighbor.
pub const min_page_size = header_size + 3 * child_size

// Sizes are stored in 32 bits.
pub const max_page_size = 0xffff_ffff

// A leaf is at level 0, and a branch is one above its children. A page at level n has at least 2^n
// records below it, so no vector gets beyond this.
pub const max_level = 56

pub type Level = Int where 0 <= it <= max_level
pub type PageSize = Int where min_page_size <= it <= max_page_size
pub type RecordSize = Int where 1 <= it <= max_page_size - header_size

pub data Layout { page_size: PageSize, record_size: RecordSize }
  where record_size <= page_size - header_size

// Returns none if the page size is out of range, or a record wouldn't fit in a page.
pub fn Layout.of(page_size: Int, record_size: Int) -> Layout? {
  if not min_page_size <= page_size <= max_page_size { return none }
  if not 1 <= record_size <= page_size - header_size { return none }
  Layout { page_size, record_size }
}

// How many records a leaf holds, or how many children a branch does.
pub fn Layout.capacity(self, level: Level) -> Capacity {
  (@page_size - header_size) / if level == 0 { @record_size } else { child_size }
}

// How many page numbers a page of the free list holds.
pub fn Layout.free_capacity(self) -> Capacity { (@page_size - header_size - address_size) / 8 }
