// The free list as the storage holds it, for claims. space.stet has the code that uses it.

import ./node { Address, PageNumber }
import ./page { FreePage }
import ./storage { Storage }

pub data ListPage { address: Address, contents: FreePage }

// The numbers that these pages list as free.
pub spec fn listed_in(list: [ListPage]) -> [PageNumber] {
  list.flat_map(page => page.contents.numbers)
}

// The numbers of the pages themselves.
pub spec fn own_numbers(list: [ListPage]) -> [PageNumber] { list.map(page => page.address.number) }

// The address that follows `count` pages of a chain.
pub spec fn address_after(first: Address?, list: [ListPage], count: Int) -> Address? {
  require 0 <= count <= list.size

  if count == 0 { first } else { list[count - 1].contents.next }
}

// Whether these pages lead, in order, from `first` to `rest`.
pub spec fn is_chain(first: Address?, list: [ListPage], rest: Address?) -> Bool {
  address_after(first, list, list.size) == rest
    and every index, page in list { page.address == address_after(first, list, index) }
}

pub spec fn are_stored(list: [ListPage], storage: Storage) -> Bool {
  every page in list {
    storage.at(page.address) is some(:free(stored)) and stored == page.contents
  }
}

// Follows a stored chain as far as it's intact, for at most `limit` pages.
pub spec fn chain_from(storage: Storage, first: Address?, limit: Int) -> [ListPage] {
  decreases max(limit, 0)
  claim are_stored(result, storage)

  if limit > 0 and first is some(address) and storage.at(address) is some(:free(contents)) {
    [ListPage { address, contents }] + chain_from(storage, contents.next, limit - 1)
  } else {
    []
  }
}

// The numbers from `start` up to `end`.
pub spec fn numbers_between(start: PageNumber, end: PageNumber) -> [PageNumber] {
  opaque

  decreases end
  claim result.size == max(end - start, 0)
  claim every number: PageNumber {
    result.count_of(number) == if start <= number < end { 1 } else { 0 }
  }

  if end <= start { [] } else { numbers_between(start, end - 1) + [PageNumber(end - 1)] }
}

// There's only one stored chain from an address.
pub proof fn chain_is_found(storage: Storage, first: Address?, list: [ListPage], limit: Int) {
  require is_chain(first, list, none), are_stored(list, storage), list.size <= limit
  decreases list.size
  claim chain_from(storage, first, limit) == list

  if list.size > 0 {
    chain_is_found(storage, list[0].contents.next, list[1..], limit - 1)
  }
}

pub proof fn chain_splits(
  storage: Storage,
  first: Address?,
  list: [ListPage],
  front: [ListPage],
  rest: Address?,
) {
  require is_chain(first, list, none), are_stored(list, storage)
  require is_chain(first, front, rest), are_stored(front, storage)
  claim front.size <= list.size
    and list == front + list[front.size..]
    and is_chain(rest, list[front.size..], none)

  prove every index in 0..front.size { index < list.size and list[index] == front[index] }
}

pub proof fn chains_join(first: Address?, front: [ListPage], middle: Address?, back: [ListPage]) {
  require is_chain(first, front, middle), is_chain(middle, back, none)
  claim is_chain(first, front + back, none)
}
