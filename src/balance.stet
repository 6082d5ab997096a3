// The rules that keep pages between half full and full. They count entries, which are records in a
// leaf and children in a branch, and so are the same for both.

// The most entries that a page can hold.
pub type Capacity = Int where 1 <= it <= 1 << 32

pub type Side = left | right

// What an underfull page does with its neighbor on one side. A borrow says how many entries move.
pub type Repair = borrow(Side, Size) | merge(Side)

// How an overfull page is divided: evenly, or with the pages at the front as full as they can be.
pub type Split = even | packed

pub fn is_underfull(entries: Int, capacity: Capacity) -> Bool {
  claim result == (2 * entries < capacity)

  entries < capacity.ceil_div(2)
}

// Whether two pages that have this many entries between them can both be at least half full.
pub fn can_share(entries: Size, capacity: Capacity) -> Bool {
  claim result == (entries >= 2 * capacity.ceil_div(2))

  not is_underfull(entries / 2, capacity)
}

// Divides entries among pages as evenly as it can, with the larger shares first.
pub fn even_shares(entries: Size, pages: Size) -> List<Size> {
  require pages > 0
  claim result.size == pages and result.sum() == entries
  claim every share in result { entries / pages <= share <= entries.ceil_div(pages) }

  var shares = List<Size>()
  (least, extra) = (entries / pages, entries % pages)
  for page in 0..pages {
    invariant shares.size == page and shares.sum() == page * least + min(page, extra)

    shares.push(if page < extra { least + 1 } else { least })
  }

  shares
}

// Returns how many entries go in each of the pages that an overfull one becomes.
pub fn split_shares(entries: Size, capacity: Capacity, split: Split) -> List<Size> {
  require entries > capacity
  claim result.sum() == entries
  claim every share in result { capacity <= 2 * share and share <= capacity }

  // One page fewer wouldn't hold them.
  claim (result.size - 1) * capacity < entries and result.size == entries.ceil_div(capacity)

  // Only the last two have any room, and they wouldn't fit in one.
  claim if split is :packed {
    full = result.size - 2
    result[full] + result[full + 1] > capacity
      and every index in 0..full { result[index] == capacity }
  }

  match split {
    :even => even_shares(entries, entries.ceil_div(capacity))
    :packed => packed_shares(entries, capacity)
  }
}

// Every page is full but the last, which takes what it needs to be half full from the one before.
fn packed_shares(entries: Size, capacity: Capacity) -> List<Size> {
  require entries > capacity

  full_pages = entries.ceil_div(capacity) - 2
  rest = entries - full_pages * capacity
  last = max(rest - capacity, capacity.ceil_div(2))
  var shares = List<Size>.filled(full_pages, capacity)
  shares.push(rest - last)
  shares.push(last)
  shares
}

// Chooses the repair for an underfull page, given the entries in each neighbor that it has.
pub fn choose_repair(entries: Size, left: Size?, right: Size?, capacity: Capacity) -> Repair {
  require is_underfull(entries, capacity), left is not none or right is not none

  // It borrows if a neighbor can spare an entry, and merges otherwise.
  claim (result is :borrow(_, _)) == (can_spare(left, capacity) or can_spare(right, capacity))

  // A lender stays at least half full, and a page that was one short no longer is.
  claim if result is :borrow(side, count) {
    on_side(side, left, right) is some(lender)
      and 2 * (lender - count) >= capacity
      and entries + count <= lender - count
      and (2 * (entries + 1) < capacity or 2 * (entries + count) >= capacity)
  }

  // A merge never overfills a page.
  claim if result is :merge(side) {
    on_side(side, left, right) is some(other) and entries + other <= capacity
  }

  (side, neighbor) = fuller_neighbor(left, right)
  if is_underfull(neighbor - 1, capacity) { return :merge(side) }

  // Leveling the two pages, and not taking just one entry, saves the next removal from borrowing.
  :borrow(side, min((neighbor - entries) / 2, neighbor - capacity.ceil_div(2)))
}

fn fuller_neighbor(left: Size?, right: Size?) -> (Side, Size) {
  match (left, right) {
    (some(before), some(after)) => if after > before { (:right, after) } else { (:left, before) }
    (some(before), none) => (:left, before)
    (none, some(after)) => (:right, after)
    (none, none) => panic("a branch has at least two children")
  }
}

spec fn can_spare(neighbor: Size?, capacity: Int) -> Bool {
  neighbor is some(entries) and 2 * (entries - 1) >= capacity
}

spec fn on_side(side: Side, left: Size?, right: Size?) -> Size? {
  match side {
    :left => left
    :right => right
  }
}

// Moves items from one list to the other, keeping their order, until the left one has `left_size`.
pub fn move_boundary<T: Owned>(edit left: List<T>, edit right: List<T>, left_size: Size) {
  require left_size <= left.size + right.size
  claim left.size == left_size and identical(left + right, old left + old right)

  if left_size < left.size {
    var moved = left.split_off(left_size)
    moved.append(right.take())
    right = moved
  } else {
    kept = right.split_off(left_size - left.size)
    left.append(replace(edit right, kept))
  }
}

// Cuts a list into pieces that have the given numbers of entries, where an entry is `width` items.
pub fn cut<T: Owned>(take items: List<T>, shares: [Size], width: Size) -> List<List<T>> {
  require shares.sum() * width == items.size

  // Each piece is the run of items that follows the pieces before it.
  claim result.size == shares.size
  claim every index, piece in result {
    identical(piece, (old items)[offset(shares, index, width)..offset(shares, index + 1, width)])
  }

  claim identical(result.flat_map(piece => piece), old items)
  claim every index, piece in result { piece.size == shares[index] * width }

  // Cutting from the end moves each item only once.
  var pieces = List<List<T>>()
  for left, share in reverse shares {
    invariant pieces.size == shares.size - left
    invariant 0 <= offset(shares, left, width) <= (old items).size
      and identical(items, (old items)[..offset(shares, left, width)])
    invariant every back, piece in pieces {
      index = shares.size - 1 - back
      0 <= offset(shares, index, width) <= offset(shares, index + 1, width) <= (old items).size
        and identical(
          piece,
          (old items)[offset(shares, index, width)..offset(shares, index + 1, width)],
        )
    }

    pieces.push(items.split_off(items.size - share * width))
  }

  pieces.reverse()
  prove every count in 0..=pieces.size {
    identical(pieces[..count].flat_map(piece => piece), (old items)[..offset(shares, count, width)])
  }

  pieces
}

spec fn offset(shares: [Size], index: Int, width: Int) -> Int { shares[..index].sum() * width }
