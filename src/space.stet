// Chooses the numbers that a commit writes to.
//
// The free list is a chain of pages that hold page numbers. It's committed along with the tree, so
// a crash can't lose a free page, and like the tree it's never overwritten. A commit takes pages
// off the front of the chain, and puts new ones there.

import ./free_list { ListPage, are_stored, is_chain, listed_in, numbers_between, own_numbers }
import ./layout { Layout }
import ./node { Address, PageNumber }
import ./page
import ./problem { Missing, Problem }
import ./root { Root }
import ./storage { Storage }

// The pages that the last commit left unused.
//
// Each page of the chain names only the next, so a large commit asks for them one at a time.
// They're kept here with a running count, and not in the cache, so that a retry doesn't walk them
// all again.
pub type Space {
  page_count: Size = 0,
  first: Address? = none,
  loaded: List<ListPage> = [],
  loaded_numbers: Size = 0,
}
  // The loaded pages are the front of the chain, in order.
  claim every index, each_page in @loaded {
    each_page.address == if index == 0 { @first } else { @loaded[index - 1].contents.next }
  }
  claim @loaded_numbers == @loaded.sum(each_page => each_page.contents.numbers.size)
  // No free number can be handed out a second time as the storage grows.
  claim every each_page in @loaded {
    each_page.contents.numbers.all(number => number < @page_count)
  }

pub data Allocation {
  numbers: List<PageNumber>,  // For the tree's changed pages, and then for the free list's.
  list_pages: Size,           // How many of those are for the free list.
  to_list: List<PageNumber>,  // What those pages have to hold.
  rest_of_list: Address?,     // The part of the free list that stays as it is.
  freed: List<PageNumber>,    // The pages that only the last root reaches.
  page_count: Size,
}

pub fn Space.empty() -> Space { Space {} }

pub fn Space.of(root: Root) -> Space {
  Space { page_count: root.page_count, first: root.free_list }
}

// Whether this is the page of the free list that comes after those that are loaded.
pub fn Space.is_next(self, number: PageNumber) -> Bool { @after(@loaded.size)?.number == number }

pub fn Space.supply_next(edit self, layout: Layout, bytes: [u8]) fails Problem {
  claim if fails { identical(self, old self) }
  claim @page_count == old @page_count and @first == old @first
  claim if succeeds { @loaded.size == old @loaded.size + 1 }
  claim succeeds
    == ((old self).next() is some(next)
      and bytes.le32(0) == next.checksum
      and page.decode(layout, next.number, bytes) is some(:free(found))
      and found.numbers.all(number => number < @page_count))
  claim every storage: Storage {
    if storage.layout == layout
        and (old self).is_from(storage)
        and (old self).next() is some(next)
        and storage.at(next) is not none
        and not storage.is_forgery(next.number, bytes) {
      @is_from(storage)
    }
  }

  address = @after(@loaded.size) else panic("the caller has asked is_next")
  some(:free(contents)) =
    page.decode(layout, address.number, bytes) else fail :damaged(address.number)
  if bytes.load_le32(0) != address.checksum
      or contents.numbers.any(number => number >= @page_count) {
    fail :damaged(address.number)
  }

  @loaded_numbers += contents.numbers.size
  @loaded.push(ListPage { address, contents })
}

// Finds numbers for the tree's changed pages, which take the place of those in `replaced`.
pub fn Space.allocate(self, layout: Layout, tree_pages: Size, replaced: [PageNumber]) -> Allocation
    fails Missing | Problem {
  claim if succeeds {
    every number in result.numbers { @is_unused(number) }
  }

  claim if succeeds {
    @is_source_of(result, replaced) and result.numbers.size == tree_pages + result.list_pages
  }

  claim if fails Missing(missing) { @next() is some(next) and missing.pages == [next.number] }
  claim if fails Problem(problem) {
    problem is :too_large and @may_overflow(tree_pages + replaced.size)
  }

  // The storage only grows once the free list is used up.
  claim if succeeds and result.page_count != @page_count { result.rest_of_list is none }

  if @after(@loaded.size) is some(next)
      and @loaded_numbers
        < pages_to_write(layout, tree_pages, @loaded_numbers, replaced.size + @loaded.size) {
    fail Missing { pages: [next.number] }
  }

  // The last root still needs the freed pages, so they can't be spare until the next commit.
  var spare = List<PageNumber>(), freed = copy replaced, used: Size = 0
  while used < @loaded.size
      and spare.size < pages_to_write(layout, tree_pages, spare.size, freed.size) {
    invariant spare.size == @loaded[..used].sum(each_page => each_page.contents.numbers.size)
    invariant spare == listed_in(@loaded[..used])
      and freed == replaced + own_numbers(@loaded[..used])

    spare.extend(@loaded[used].contents.numbers)
    freed.push(@loaded[used].address.number)
    used += 1
  }

  wanted = pages_to_write(layout, tree_pages, spare.size, freed.size)
  spare.sort()
  freed.sort()
  left_over = spare.split_off(min(wanted, spare.size))
  page_count = Size.of(@page_count + wanted - spare.size) else fail Problem.too_large
  spec reused = spare
  prove is_permutation(reused + left_over, listed_in(@loaded[..used]))
  for number in @page_count..page_count {
    invariant spare == reused + numbers_between(@page_count, number)

    spare.push(number)
  }

  Allocation {
    numbers: spare,
    list_pages: wanted - tree_pages,
    to_list: left_over + freed,
    rest_of_list: @after(used),
    freed,
    page_count,
  }
}

// A commit writes the tree's pages, and enough more to list what's freed or left over.
fn pages_to_write(layout: Layout, tree_pages: Size, spare: Size, freed: Size) -> Size {
  tree_pages + (max(spare - tree_pages, 0) + freed).ceil_div(layout.free_capacity())
}

// The address of the page that follows the first `count` of the chain.
fn Space.after(self, count: Size) -> Address? {
  if count == 0 { @first } else { @loaded[count - 1].contents.next }
}

// Whether a number is past the end of the storage, or on the free list.
pub spec fn Space.is_unused(self, number: PageNumber) -> Bool {
  number >= @page_count or any each_page in @loaded { each_page.contents.numbers.has(number) }
}

// Whether this is the space that a root describes. There's no root before the first commit.
pub spec fn Space.is_of(self, root: Root?) -> Bool {
  @page_count == (root?.page_count else 0) and @first == root?.free_list
}

pub spec fn Space.loaded_pages(self) -> [ListPage] { @loaded }

// The first page of the free list that isn't loaded.
pub spec fn Space.next(self) -> Address? { @after(@loaded.size) }

// Whether a commit that has this many changed and replaced pages could take the storage past 2^56.
pub spec fn Space.may_overflow(self, pages: Int) -> Bool {
  @page_count + pages + @loaded.size > 1 << 56
}

// Whether each loaded page is the one that's stored.
pub spec fn Space.is_from(self, storage: Storage) -> Bool { are_stored(@loaded, storage) }

// The pages that an allocation takes off the front of the free list.
pub spec fn Space.taken_by(self, allocation: Allocation, replaced: [PageNumber]) -> [ListPage] {
  @loaded[..(allocation.freed.size - replaced.size).clamp(0, @loaded.size)]
}

// Each number that an allocation takes from the free list, or adds to the storage, is either
// written to or listed again, and just once. What it frees is listed too.
pub spec fn Space.is_source_of(self, allocation: Allocation, replaced: [PageNumber]) -> Bool {
  taken = @taken_by(allocation, replaced)
  spare = listed_in(taken) + numbers_between(@page_count, allocation.page_count)
  is_chain(@first, taken, allocation.rest_of_list)
    and allocation.page_count >= @page_count
    and is_permutation(allocation.freed, replaced + own_numbers(taken))
    and allocation.to_list == allocation.left_over() + allocation.freed
    and is_permutation(allocation.numbers + allocation.left_over(), spare)
    and min(allocation.to_list.size, 1) <= allocation.list_pages <= allocation.to_list.size
}

// The numbers that were free already, and stay so.
pub spec fn Allocation.left_over(self) -> [PageNumber] {
  @to_list[..max(@to_list.size - @freed.size, 0)]
}
