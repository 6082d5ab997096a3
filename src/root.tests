test "a root reads back as it was written" (root: Root) {
  expect Root.from_bytes(root.to_bytes()) == root
}

const sample = Root {
  generation: 3,
  size: 1_000_000_000,
  page_count: 0x0201,
  layout: Layout { page_size: 4096, record_size: 8 },
  level: 2,
  top: Address { number: 7, checksum: 0xaabbccdd },
  free_list: none,
}

test "a root's bytes, worked by hand" {
  bytes = sample.to_bytes()
  expect bytes[..16] == concat(["pagevec", [1], [0, 16, 0, 0], [8, 0, 0, 0]])
  expect bytes[16..32] == [3, 0, 0, 0, 0, 0, 0, 0, 0, 0xca, 0x9a, 0x3b, 0, 0, 0, 0]
  expect bytes[32..44] == [1, 2, 0, 0, 0, 0, 0, 0, 2, 0, 0, 0]
  expect bytes[44..56] == [7, 0, 0, 0, 0, 0, 0, 0, 0xdd, 0xcc, 0xbb, 0xaa]
  expect bytes[56..68] == List.filled(12, u8(0xff))
}

test "a root that's cut short or has a bit flipped is refused" {
  for size in 0..root_size { expect Root.from_bytes(sample.to_bytes()[..size]) is none }
  for bit in 0..8 * root_size {
    var bytes = sample.to_bytes()
    bytes[bit / 8] ^= u8(1) << (bit % 8)
    expect Root.from_bytes(bytes) is none
  }
}

test "a root that's half written over another is refused" {
  (before, after) = (sample.to_bytes(), Root { ..sample, generation: 5, size: 9 }.to_bytes())
  for written in 17..=root_size - 4 {
    expect Root.from_bytes(concat([after[..written], before[written..]])) is none
  }
}
