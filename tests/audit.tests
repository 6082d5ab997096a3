// Reads a whole stored vector straight from its bytes. It's written from the description of the
// format, and calls none of the package's code, so that the two can't share a mistake.

import /test/helpers/memory_storage { Storage }

pub data Audit {
  records: List<u8> = [],
  reachable: Set<Int> = Set(),  // Every page that the root leads to.
  free: Set<Int> = Set(),
  levels: Int = 0,
  spans: Map<Int, Span> = Map(),  // Where each page of the tree is.
}

// The records from `start` up to `end` are in this page or below it.
pub data Span { level: Int, start: Int, end: Int }

// Fails the test unless the root leads to a sound tree, and every other page is on its free list.
pub fn audit(storage: Storage, root: [u8]) -> Audit {
  level = Int(root.load_le32(40))
  var found = Audit { levels: level + 1 }
  size = found.add_tree(storage, root, root[44..56], level)
  expect size == Int(root.load_le64(24))

  found.add_free_list(storage, root)
  expect not found.free.has_any(found.reachable)
  expect found.free.size + found.reachable.size == Int(root.load_le64(32))
  found
}

fn Audit.add_free_list(edit self, storage: Storage, root: [u8]) {
  var address = copy root[56..68]
  while address.any(byte => byte != 0xff) {
    page = @visit(storage, root, address)
    expect page.load_le32(4) == 0xffff_ffff
    for index in 0..Int(page.load_le32(8)) {
      number = Int(page.load_le64(24 + 8 * index))
      is_new = @free.add(number)
      expect is_new and number < Int(root.load_le64(32))
    }

    address = copy page[12..24]
  }
}

// Returns the number of records at or below the page.
fn Audit.add_tree(edit self, storage: Storage, root: [u8], address: [u8], level: Int) -> Int {
  page = @visit(storage, root, address)
  expect Int(page.load_le32(4)) == level

  entry_size = if level == 0 { Int(root.load_le32(12)) } else { 20 }
  (entries, capacity) = (Int(page.load_le32(8)), (page.size - 12) / entry_size)
  is_top = level == @levels - 1
  expect entries <= capacity
  expect if is_top { level == 0 or entries >= 2 } else { 2 * entries >= capacity }

  body = page[12..12 + entries * entry_size]
  (number, start) = (Int(address.load_le64(0)), @records.size / Int(root.load_le32(12)))
  if level == 0 {
    @records.extend(body)
    @spans[number] = Span { level, start, end: start + entries }
    return entries
  }

  var total = 0
  for entry in body.chunks(20) {
    size = @add_tree(storage, root, entry[8..], level - 1)
    expect size == Int(entry.load_le64(0))
    total += size
  }

  @spans[number] = Span { level, start, end: start + total }
  total
}

fn Audit.visit(edit self, storage: Storage, root: [u8], address: [u8]) -> [u8] {
  from storage

  number = Int(address.load_le64(0))
  page = storage[number]
  is_first_visit = @reachable.add(number)
  expect is_first_visit and number < Int(root.load_le64(32))
  expect page.size == Int(root.load_le32(8)) and page[..4] == address[8..12]
  page
}
