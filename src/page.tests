const small = Layout { page_size: 72, record_size: 10 }

fn child(size: Size, number: PageNumber) -> StoredChild {
  StoredChild { size, address: Address { number, checksum: 0xaabbccdd } }
}

test "a leaf's bytes, worked by hand" {
  page = encode_leaf(small, 7, "0123456789abcdefghij")
  expect page.bytes[4..12] == [0, 0, 0, 0, 2, 0, 0, 0]
  expect page.bytes[12..] == concat(["0123456789abcdefghij", List.filled(40, u8(0))])
  expect page.address().checksum == u32.wrap(xxh.xxh64(page.bytes[4..], 7))
  expect decode(small, 7, page.bytes) == Contents.node(:leaf(copy "0123456789abcdefghij".bytes))
}

test "a branch's bytes, worked by hand" {
  children = [child(3, 0x102), child(1 << 40, 9)]
  page = encode_branch(small, 0, 2, children)
  expect page.bytes[4..12] == [2, 0, 0, 0, 2, 0, 0, 0]
  expect page.bytes[12..32]
    == [3, 0, 0, 0, 0, 0, 0, 0, 2, 1, 0, 0, 0, 0, 0, 0, 0xdd, 0xcc, 0xbb, 0xaa]

  links = children.map(each_child => Link.stored(each_child.address))
  expect decode(small, 0, page.bytes)
    == Contents.node(:branch(Branch { level: 2, ends: [3, 3 + (1 << 40)], links }))
}

test "a free-list page's bytes, worked by hand" {
  last = encode_free(small, 3, none, [5, 0x0601])
  expect last.bytes[4..24]
    == concat([[0xff, 0xff, 0xff, 0xff], [2, 0, 0, 0], List.filled(12, u8(0xff))])
  expect last.bytes[24..40] == [5, 0, 0, 0, 0, 0, 0, 0, 1, 6, 0, 0, 0, 0, 0, 0]
  expect decode(small, 3, last.bytes)
    == Contents.free(FreePage { next: none, numbers: [5, 0x0601] })

  full = FreePage { next: last.address(), numbers: [6, 7, 8, 9, 10, 11] }
  expect decode(small, 4, encode_free(small, 4, full.next, full.numbers).bytes)
    == Contents.free(full)
}

test "a page with any bit flipped is refused" {
  page = encode_branch(small, 5, 1, [child(3, 1), child(4, 2)])
  for bit in 0..8 * page.bytes.size {
    var bytes = copy page.bytes
    bytes[bit / 8] ^= u8(1) << (bit % 8)
    expect decode(small, 5, bytes) is none
  }
}

test "a page that's misplaced, blank or of the wrong size is refused" {
  page = encode_leaf(small, 5, "0123456789")
  expect decode(small, 6, page.bytes) is none
  expect decode(small, 0, List.filled(72, u8(0))) is none
  expect decode(small, 5, page.bytes[..71]) is none
  expect decode(small, 5, concat([page.bytes, [0]])) is none
}

test "an impossible page is refused, even with the right checksum" {
  page = each(
    finish(small, 0, begin(small, 0, 7)),
    finish(small, 0, begin(small, 57, 0)),
    finish(small, 0, begin(small, free_kind, 0)),
    finish(small, 0, begin(small, free_kind, 7)),
    encode_branch(small, 0, 1, [child(3, 1)]),
    encode_branch(small, 0, 1, [child(3, 1), child(0, 2)]),
    encode_branch(small, 0, 1, [child(1 << 56, 1), child(1, 2)]),
  )

  expect decode(small, 0, page.bytes) is none
}

test "the checksum covers every byte of a page of the usual size" {
  usual = Layout { page_size: 4096, record_size: 4 }
  page = encode_leaf(usual, 5, List.filled(4084, u8(7)))
  expect decode(usual, 5, page.bytes) is not none
  for at in 0..page.bytes.size {
    var bytes = copy page.bytes
    bytes[at] ^= 1
    expect decode(usual, 5, bytes) is none
  }
}
