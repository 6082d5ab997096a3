test "a page has room for three children and for a record" {
  expect Layout.of(72, 60) is some(tight) and tight.capacity(0) == 1 and tight.capacity(1) == 3
  expect Layout.of(4096, 8) is some(usual) and usual.capacity(0) == 510 and usual.capacity(3) == 204
  expect Layout.of(71, 1) is none and Layout.of(72, 61) is none and Layout.of(72, 0) is none
  expect Layout.of(1 << 32, 1) is none and Layout.of(-1, -1) is none
}
