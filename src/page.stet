// The format of a stored page. Numbers are little-endian.
//
//   4 bytes   the CRC-32C of the page's number, as 8 bytes, and then of the rest of the page
//   4 bytes   its kind, which is its level in the tree
//   4 bytes   how many entries follow
//   the rest  the entries, and then zeros
//
// A leaf's entry is a record. A branch's entry is the number of records below one child (8 bytes),
// and that child's address, which is its page number (8 bytes) and its checksum (4 bytes).

import crc
import ./layout { Layout, Level, child_size, header_size }
import ./node { Address, Branch, Link, Node, PageNumber }

// A page as the caller stores it.
pub data Page { number: PageNumber, bytes: List<u8> }

// A stored page, as its parent describes it.
pub data StoredChild { size: Size, address: Address }

internal fn Page.address(self) -> Address {
  Address { number: @number, checksum: @bytes.load_le32(0) }
}

pub fn encode_leaf(layout: Layout, number: PageNumber, records: [u8]) -> Page {
  var bytes = begin(layout, 0, records.size / layout.record_size)
  bytes.extend(records)
  finish(layout, number, bytes)
}

pub fn encode_branch(
  layout: Layout,
  number: PageNumber,
  level: Level,
  children: [StoredChild],
) -> Page {
  var bytes = begin(layout, u32(level), children.size)
  for child in children {
    bytes.put_le64(u64(child.size))
    put_address(edit bytes, child.address)
  }

  finish(layout, number, bytes)
}

fn begin(layout: Layout, kind: u32, entries: Size) -> List<u8> {
  var bytes = List<u8>()
  bytes.reserve_exact(layout.page_size)
  bytes.put_le32(0)
  bytes.put_le32(kind)
  bytes.put_le32(u32(entries))
  bytes
}

fn finish(layout: Layout, number: PageNumber, take bytes: List<u8>) -> Page {
  require 4 <= bytes.size <= layout.page_size
  claim result.number == number and result.bytes.size == layout.page_size

  bytes.grow_to(layout.page_size, 0)
  bytes.store_le32(0, checksum(number, bytes[4..]))
  Page { number, bytes }
}

// The page's number is included, so that a page that's read from the wrong place is noticed.
fn checksum(number: PageNumber, body: [u8]) -> u32 {
  crc.crc32c(crc.crc32c(0, u64(number).le_bytes()), body)
}

// Returns none unless the bytes are an intact page with this number.
pub fn decode(layout: Layout, number: PageNumber, bytes: [u8]) -> Node? {
  claim never panics
  claim if result is not none {
    bytes.size == layout.page_size and bytes.le32(0) == checksum(number, bytes[4..])
  }

  if bytes.size != layout.page_size { return none }
  if bytes.load_le32(0) != checksum(number, bytes[4..]) { return none }

  level = try Level.of(bytes.load_le32(4))
  (entries, body) = (Int(bytes.load_le32(8)), bytes[header_size..])
  if entries > layout.capacity(level) { return none }
  if level == 0 { return :leaf(copy body[..entries * layout.record_size]) }
  :branch(try decode_branch(level, entries, body))
}

// The tree relies on every child having a record and a neighbor.
fn decode_branch(level: Level, entries: Size, body: [u8]) -> Branch? {
  if entries < 2 { return none }
  var branch = Branch { level, ends: [], links: [] }, end: Size = 0
  branch.ends.reserve_exact(entries)
  branch.links.reserve_exact(entries)
  for index in 0..entries {
    size = try size_at(body, index * child_size)
    if size == 0 { return none }
    end = try Size.of(end + size)
    branch.ends.push(end)
    branch.links.push(Link.stored(try address_at(body, index * child_size + 8)))
  }

  branch
}

pub fn put_address(edit bytes: List<u8>, address: Address) {
  bytes.put_le64(u64(address.number))
  bytes.put_le32(address.checksum)
}

pub fn address_at(bytes: [u8], at: Int) -> Address? {
  Address { number: try size_at(bytes, at), checksum: try bytes.le32(at + 8) }
}

pub fn size_at(bytes: [u8], at: Int) -> Size? { Size.of(try bytes.le_i64(at)) }
