// The record that names one committed version of a vector. Numbers are little-endian.
//
//   8 bytes    "pagevec", and the format's version, which is 1
//   4 bytes    the page size
//   4 bytes    the record size
//   8 bytes    the generation
//   8 bytes    the number of records
//   8 bytes    the number of pages
//   4 bytes    the level of the tree's top page
//   12 bytes   that page's address
//   12 bytes   the address of the free list's first page, or all ones if it's empty
//   4 bytes    the CRC-32C of all of the above

import crc
import ./layout { Layout, Level }
import ./node { Address }
import ./page { address_at, optional_address_at, put_address, put_optional_address, size_at }

pub const root_size = 72

const magic = "pagevec\u{1}"

pub type Root {
  pub readonly generation: Size,  // How many commits there have been, counting this one.
  pub readonly size: Size,        // The number of records.
  pub readonly page_count: Size,  // Every page that's in use or free has a number below this.
  internal layout: Layout,
  internal level: Level,
  internal top: Address,
  internal free_list: Address?,
}

pub Root is Equal

internal fn Root.new(
  generation: Size,
  size: Size,
  page_count: Size,
  layout: Layout,
  level: Level,
  top: Address,
  free_list: Address?,
) -> Root {
  Root { generation, size, page_count, layout, level, top, free_list }
}

// The size of each page that it leads to, in bytes.
pub fn Root.page_size(self) -> Size { @layout.page_size }

pub fn Root.to_bytes(self) -> List<u8> {
  claim result.size == root_size
  claim Root.from_bytes(result) == self

  var bytes = copy magic.bytes
  bytes.put_le32(u32(@layout.page_size))
  bytes.put_le32(u32(@layout.record_size))
  bytes.put_le64(u64(@generation))
  bytes.put_le64(u64(@size))
  bytes.put_le64(u64(@page_count))
  bytes.put_le32(u32(@level))
  put_address(edit bytes, @top)
  put_optional_address(edit bytes, @free_list)
  bytes.put_le32(crc.crc32c(0, bytes))
  bytes
}

// Returns none unless the bytes are an intact root, so one that was only partly written is noticed.
pub fn Root.from_bytes(bytes: [u8]) -> Root? {
  claim never panics

  if bytes.size != root_size or not bytes.starts_with(magic) { return none }
  if bytes.load_le32(root_size - 4) != crc.crc32c(0, bytes[..root_size - 4]) { return none }

  Root {
    layout: try Layout.of(bytes.load_le32(8), bytes.load_le32(12)),
    generation: try size_at(bytes, 16),
    size: try size_at(bytes, 24),
    page_count: try size_at(bytes, 32),
    level: try Level.of(bytes.load_le32(40)),
    top: try address_at(bytes, 44),
    free_list: try optional_address_at(bytes, 56),
  }
}
