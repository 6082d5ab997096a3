test split_shares {
  5, 4, :even    => [3, 2]
  8, 4, :even    => [4, 4]
  9, 4, :even    => [3, 3, 3]
  3, 1, :even    => [1, 1, 1]
  11, 5, :even   => [4, 4, 3]
  8, 4, :packed  => [4, 4]
  9, 4, :packed  => [4, 3, 2]
  10, 4, :packed => [4, 4, 2]
  3, 1, :packed  => [1, 1, 1]
  16, 5, :packed => [5, 5, 3, 3]
}

test choose_repair {
  3, 8, none, 8 => :borrow(:left, 2)
  3, none, 5, 8 => :borrow(:right, 1)
  3, 4, 5, 8    => :borrow(:right, 1)
  3, 6, 6, 8    => :borrow(:left, 1)
  3, 4, 4, 8    => :merge(:left)
  3, none, 4, 8 => :merge(:right)
  0, 1, 1, 1    => :merge(:left)
  1, 2, 3, 3    => :borrow(:right, 1)
}

test "a boundary moves either way, and to either end" {
  all: List<Int> = [1, 2, 3, 4, 5]
  (before, after) = (each(0..=5), each(0..=5))
  var left = copy all[..before], right = copy all[before..]
  move_boundary(edit left, edit right, after)
  expect left == all[..after] and right == all[after..]
}
