// The format of a stored page. Numbers are little-endian.
//
//   4 bytes   the low half of the XXH64 of the rest of the page, with the page's number as the seed
//   4 bytes   its kind, which is its level in the tree, or all ones for a page of the free list
//   4 bytes   how many entries follow
//   the rest  the entries, and then zeros
//
// A leaf's entry is a record. A branch's entry is the number of records below one child (8 bytes),
// and that child's address, which is its page number (8 bytes) and its checksum (4 bytes).
//
// A page of the free list has the address of the next one before its entries, or all ones if it's
// the last. Its entries are page numbers (8 bytes).

import crc
import xxh
import ./layout { Layout, Level, address_size, child_size, header_size }
import ./node { Address, Branch, Link, Node, PageNumber }

const free_kind: u32 = 0xffff_ffff
const no_address = [u8(0xff); address_size]

// A page as the caller stores it.
pub data Page { number: PageNumber, bytes: List<u8> }

// A stored page, as its parent describes it.
pub data StoredChild { size: Size, address: Address }

pub data FreePage { next: Address?, numbers: List<PageNumber> }

pub type Contents = node(Node) | free(FreePage)

internal fn Page.address(self) -> Address {
  Address { number: @number, checksum: @bytes.load_le32(0) }
}

pub fn encode_leaf(layout: Layout, number: PageNumber, records: [u8]) -> Page {
  require records.size <= layout.page_size - header_size
  claim result.number == number
  claim if records.size % layout.record_size == 0 {
    contents_of(result, layout) is some(:node(:leaf(found))) and found == records
  }

  var bytes = begin(layout, 0, records.size / layout.record_size)
  bytes.extend(records)
  finish(layout, number, bytes)
}

pub fn encode_branch(
  layout: Layout,
  number: PageNumber,
  level: Level,
  children: [StoredChild],
) -> Page {
  claim result.number == number
  claim if level > 0
      and children.size >= 2
      and children.all(child => child.size > 0)
      and children.sum(child => child.size) <= 1 << 56 {
    contents_of(result, layout) is some(:node(:branch(found)))
      and found.level == level
      and has_children(found, children)
  }

  var bytes = begin(layout, u32(level), children.size)
  for done, child in children {
    invariant has_header(bytes, u32(level), children.size)
      and bytes.size == header_size + done * child_size
    invariant lists_children(bytes[header_size..], children[..done])

    bytes.put_le64(u64(child.size))
    put_address(edit bytes, child.address)
  }

  finish(layout, number, bytes)
}

pub fn encode_free(
  layout: Layout,
  number: PageNumber,
  next: Address?,
  numbers: [PageNumber],
) -> Page {
  claim result.number == number
  claim if numbers.size > 0 {
    contents_of(result, layout) is some(:free(found))
      and found.next == next
      and found.numbers == numbers
  }

  var bytes = begin(layout, free_kind, numbers.size)
  put_optional_address(edit bytes, next)
  for done, free in numbers {
    invariant has_header(bytes, free_kind, numbers.size)
      and bytes.size == header_size + address_size + done * 8
    invariant lists_free(bytes[header_size..], next, numbers[..done])

    bytes.put_le64(u64(free))
  }

  finish(layout, number, bytes)
}

fn begin(layout: Layout, kind: u32, entries: Size) -> List<u8> {
  claim result.size == header_size and has_header(result, kind, entries)

  var bytes = List<u8>()
  bytes.reserve_exact(layout.page_size)
  bytes.put_le32(0)
  bytes.put_le32(kind)
  bytes.put_le32(u32(entries))
  bytes
}

fn finish(layout: Layout, number: PageNumber, take bytes: List<u8>) -> Page {
  require 4 <= bytes.size <= layout.page_size
  claim result.number == number and result.bytes.size == layout.page_size
  claim result.bytes[4..bytes.size] == bytes[4..]
  claim result.bytes.le32(0) == checksum(number, result.bytes[4..])

  bytes.grow_to(layout.page_size, 0)
  bytes.store_le32(0, checksum(number, bytes[4..]))
  Page { number, bytes }
}

// The page's number is included, so that a page that's read from the wrong place is noticed.
//
// A CRC won't do. A record that ends with its own CRC adds the same to its page's whatever it
// holds, so an outdated page of such records would pass for the right one.
fn checksum(number: PageNumber, body: [u8]) -> u32 { u32.wrap(xxh.xxh64(body, u64(number))) }

// Pages that were stored with this checksum are still read, but none is written with it.
fn legacy_checksum(number: PageNumber, body: [u8]) -> u32 {
  crc.crc32c(crc.crc32c(0, u64(number).le_bytes()), body)
}

// Returns none unless the bytes are an intact page with this number.
pub fn decode(layout: Layout, number: PageNumber, bytes: [u8]) -> Contents? {
  claim never panics
  claim if result is not none {
    bytes.size == layout.page_size
      and (bytes.le32(0) == checksum(number, bytes[4..])
        or bytes.le32(0) == legacy_checksum(number, bytes[4..]))
  }

  if bytes.size != layout.page_size { return none }
  (stated, rest) = (bytes.load_le32(0), bytes[4..])
  if stated != checksum(number, rest) and stated != legacy_checksum(number, rest) { return none }

  (kind, entries, body) = (bytes.load_le32(4), Int(bytes.load_le32(8)), bytes[header_size..])
  if kind == free_kind { return :free(try decode_free(entries, body)) }

  level = try Level.of(kind)
  if entries > layout.capacity(level) { return none }
  if level == 0 {
    return :node(:leaf(copy body[..entries * layout.record_size]))
  }

  :node(:branch(try decode_branch(level, entries, body)))
}

// A commit would never get to the end of a chain of empty pages that led back to itself.
fn decode_free(entries: Size, body: [u8]) -> FreePage? {
  claim if result is some(found) {
    found.numbers.size == entries and lists_free(body, found.next, found.numbers)
  }

  claim (result is not none)
    == (entries > 0
      and optional_address_at(body, 0) is not none
      and every index in 0..entries { size_at(body, address_size + index * 8) is not none })

  if entries == 0 { return none }
  var numbers = List<PageNumber>()
  for index in 0..entries { numbers.push(try size_at(body, address_size + index * 8)) }
  FreePage { next: try optional_address_at(body, 0), numbers }
}

// The tree relies on every child having a record and a neighbor.
fn decode_branch(level: Level, entries: Size, body: [u8]) -> Branch? {
  claim every children: List<StoredChild> {
    if lists_children(body, children)
        and children.size == entries
        and entries >= 2
        and children.all(child => child.size > 0)
        and children.sum(child => child.size) <= 1 << 56 {
      result is some(found) and found.level == level and has_children(found, children)
    }
  }

  if entries < 2 { return none }
  var branch = Branch { level, ends: [], links: [] }, end: Size = 0
  branch.ends.reserve_exact(entries)
  branch.links.reserve_exact(entries)
  for index in 0..entries {
    invariant every children: List<StoredChild> {
      if lists_children(body, children) and children.size == entries {
        has_children(branch, children[..index])
          and end == children[..index].sum(child => child.size)
      }
    }

    size = try size_at(body, index * child_size)
    if size == 0 { return none }
    end = try Size.of(end + size)
    branch.ends.push(end)
    branch.links.push(Link.stored(try address_at(body, index * child_size + 8)))
  }

  branch
}

pub fn put_address(edit bytes: List<u8>, address: Address) {
  bytes.put_le64(u64(address.number))
  bytes.put_le32(address.checksum)
}

pub fn address_at(bytes: [u8], at: Int) -> Address? {
  Address { number: try size_at(bytes, at), checksum: try bytes.le32(at + 8) }
}

pub fn put_optional_address(edit bytes: List<u8>, address: Address?) {
  if address is some(present) { put_address(edit bytes, present) } else { bytes.extend(no_address) }
}

// The outer optional is none if the bytes are impossible.
pub fn optional_address_at(bytes: [u8], at: Int) -> (Address?)? {
  if (try bytes.slice(at, at + address_size)) == no_address { return some(none) }
  some(some(try address_at(bytes, at)))
}

pub fn size_at(bytes: [u8], at: Int) -> Size? { Size.of(try bytes.le_i64(at)) }

// What a page reads back as.
pub spec fn contents_of(page: Page, layout: Layout) -> Contents? {
  decode(layout, page.number, page.bytes)
}

// Whether a branch has just these children.
pub spec fn has_children(branch: Branch, children: [StoredChild]) -> Bool {
  branch.links.size == children.size
    and branch.ends.size == children.size
    and every index, child in children {
      branch.links[index] is :stored(address)
        and address == child.address
        and branch.ends[index] == children[..index + 1].sum(each_child => each_child.size)
    }
}

spec fn has_header(bytes: [u8], kind: u32, entries: Int) -> Bool {
  bytes.le32(4) == kind and bytes.le32(8) is some(count) and count == entries
}

spec fn lists_children(body: [u8], children: [StoredChild]) -> Bool {
  every index, child in children {
    size_at(body, index * child_size) == child.size
      and address_at(body, index * child_size + 8) == child.address
  }
}

spec fn lists_free(body: [u8], next: Address?, numbers: [PageNumber]) -> Bool {
  optional_address_at(body, 0) == some(next)
    and every index, number in numbers { size_at(body, address_size + index * 8) == number }
}
