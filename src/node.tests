test "a position belongs to the child that has its record" {
  link = Link.stored(Address { number: 0, checksum: 0 })
  branch = Branch { level: 1, ends: [2, 3, 6], links: [link, link, link] }
  expect List.filled_by(7, position => branch.locate(position))
    == [(0, 0), (0, 1), (1, 0), (2, 0), (2, 1), (2, 2), (2, 3)]
  expect List.filled_by(3, index => branch.child_size(index)) == [2, 1, 3]
}
