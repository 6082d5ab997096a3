// Chooses the numbers that a commit writes to.
//
// The free list is a chain of pages that hold page numbers. It's committed along with the tree, so
// a crash can't lose a free page, and like the tree it's never overwritten. A commit takes pages
// off the front of the chain, and puts new ones there.

import ./cache { Cache }
import ./node { Address, PageNumber }
import ./problem { Missing, Problem }

pub data Allocation {
  numbers: List<PageNumber>,  // For the tree's changed pages, and then for the free list's.
  list_pages: Size,           // How many of those are for the free list.
  to_list: List<PageNumber>,  // What those pages have to hold.
  rest_of_list: Address?,     // The part of the free list that stays as it is.
  freed: List<PageNumber>,    // The pages that only the last root reaches.
  page_count: Size,
}

// Finds numbers for `tree_pages` changed pages, which replace the pages in `replaced`. The free
// list and the page count are those of the last commit.
pub fn allocate(
  cache: Cache,
  free_list: Address?,
  page_count: Size,
  tree_pages: Size,
  replaced: [PageNumber],
) -> Allocation fails Missing | Problem {
  claim if succeeds {
    every number in result.numbers { number >= page_count or is_listed(cache, free_list, number) }
  }

  // The storage only grows once the free list is used up.
  claim if succeeds and result.page_count != page_count { result.rest_of_list is none }

  // The last root still needs the freed pages, so they can't be spare until the next commit.
  var spare = List<PageNumber>(), freed = copy replaced, rest = free_list
  capacity = cache.layout.free_capacity()
  var list_pages = freed.size.ceil_div(capacity)
  spec var depth = 0
  while spare.size < tree_pages + list_pages and rest is some(address) {
    invariant 0 <= depth <= freed.size and rest == list_address(cache, free_list, depth)
    invariant every number in spare { is_listed(cache, free_list, number) }

    listed = cache.free_page(address)
    if listed.numbers.any(number => number >= page_count) { fail Problem.damaged(address.number) }
    spare.extend(listed.numbers)
    freed.push(address.number)
    rest = listed.next
    list_pages = (max(spare.size - tree_pages, 0) + freed.size).ceil_div(capacity)
    spec depth += 1
  }

  spare.sort()
  freed.sort()
  wanted = tree_pages + list_pages
  left_over = spare.split_off(min(wanted, spare.size))
  new_count = Size.of(page_count + wanted - spare.size) else fail Problem.too_large
  for number in page_count..new_count { spare.push(number) }
  Allocation {
    numbers: spare,
    list_pages,
    to_list: left_over + freed,
    rest_of_list: rest,
    freed,
    page_count: new_count,
  }
}

// Whether a number is on the free list that begins at `first`.
pub spec fn is_listed(cache: Cache, first: Address?, number: PageNumber) -> Bool {
  any depth: Size {
    list_address(cache, first, depth) is some(address)
      and cache.free_page(address) returns listed
      and listed.numbers.has(number)
  }
}

spec fn list_address(cache: Cache, first: Address?, depth: Int) -> Address? {
  if depth <= 0 { return first }
  address = try list_address(cache, first, depth - 1)
  if cache.free_page(address) returns listed { listed.next } else { none }
}
