// The stored pages that the caller has supplied. An edit works on a copy, so these never change.

import lru { Lru }
import ./layout { Layout, Level }
import ./node { Address, Link, Node, PageNumber }
import ./page { Contents }
import ./problem { Missing, Problem }
import ./root { Root }
import ./runs { RunId }
import ./storage { Storage, StoredPages, no_pages }

pub type Cache {
  pub readonly layout: Layout,
  max_pages: Size,
  pages: Lru<PageNumber, Supplied>,
  pub readonly storage: ProofOnly<Storage>,  // What it's a cache of.
  // The run that's under way. A wrong page that was supplied before it began is asked for again.
  pub run: RunId? = none,
}
  claim @storage.layout == @layout
  // The Lru never drops a page by itself.
  claim lru.is_well_formed(@pages)
    and lru.is_within_limits(@pages)
    and @pages.max_entries == Int.max_value()
    and @pages.max_weight == 0

type Supplied { checksum: u32, contents: Contents, run: Int? }

// The Lru itself has no limit. If supplying one page could drop another, an operation that needs
// more than the cache holds would ask for them forever.
pub fn Cache.new(
  layout: Layout,
  max_bytes: Size,
  stored: ProofOnly<StoredPages> = no_pages(),
) -> Cache {
  Cache {
    layout,
    max_pages: max_bytes / layout.page_size,
    pages: Lru.new(Int.max_value(), 0),
    storage: proof_only(Storage { layout, pages: stored }),
  }
}

pub fn Cache.of(root: Root, max_bytes: Size, stored: ProofOnly<StoredPages>) -> Cache {
  Cache.new(root.layout, max_bytes, stored)
}

pub fn Cache.size(self) -> Size { @pages.size() }

// Drops pages until the cache is within its limit, starting with those that were supplied first.
pub fn Cache.trim(edit self) {
  claim @is_as_good_as(old self)
  claim @size() <= @max_pages

  for _ in @max_pages..@size() { _ = @pages.pop_oldest() }
}

// Replaces any page that has the same number, so that a bad read can be tried again.
pub fn Cache.supply(edit self, number: PageNumber, bytes: [u8]) fails Problem {
  claim if fails { identical(self, old self) }
  claim identical(@storage, old @storage)
  claim if (old self).is_unforged() and not @storage.is_forgery(number, bytes) { @is_unforged() }
  claim if (old self).is_current() and @storage.holds(number, bytes) { @is_current() }
  claim succeeds == (page.decode(@layout, number, bytes) is not none)
  claim if succeeds { @has(number) }
  claim every other: PageNumber { @has(other) or not (old self).has(other) }

  contents = page.decode(@layout, number, bytes) else fail :damaged(number)

  // `put` would replace the old page, but only for a new key does it claim that it drops no other.
  @pages.remove(number)
  prove lru.has_room_for(@pages, number, 0)
  _ = @pages.put(number, Supplied { checksum: bytes.load_le32(0), contents, run: @run }, 0)
}

// Drops the pages that a commit wrote or freed. `stored` is what the storage holds after it.
pub fn Cache.forget(edit self, numbers: [PageNumber], stored: ProofOnly<StoredPages>) {
  claim @layout == old @layout and identical(@storage, Storage { layout: @layout, pages: stored })
  claim if @storage.differs_only_at(old @storage, numbers) {
    (@is_unforged() or not (old self).is_unforged())
      and (@is_current() or not (old self).is_current())
  }

  for done, number in numbers {
    invariant lru.are_among(@pages.entries, old @pages.entries)
    invariant every entry in @pages.entries { not numbers[..done].has(entry.key) }

    @pages.remove(number)
  }

  @storage = proof_only(Storage { layout: @layout, pages: stored })
}

// Returns the page that a link leads to, if it has the level and the size that its parent gives it.
pub fn Cache.follow(self, link: Link, level: Level, size: Size) -> read Node
    fails Missing | Problem {
  claim if succeeds and @is_unforged() and @storage.has(link) {
    identical(result, @storage.node(link))
  }

  claim if succeeds { @is_at_hand(link) }
  claim if fails Missing(missing) { @lacks(missing.pages, @storage.numbers_at(link)) }
  claim if @is_current() and @storage.leads_to(link, level, size) { never fails Problem }

  match link {
    :changed(node) => node.value
    :stored(address) => {
      supplied = @get(address.number) else fail Missing { pages: [address.number] }

      // An intact page can still be left over from another commit, which its checksum shows.
      if supplied.checksum == address.checksum
          and supplied.contents is :node(node)
          and node.level() == level
          and node.size(@layout) == size {
        return node
      }

      // The storage may have the right one by now. Asking for it as a missing page lets a read
      // name all such pages in one try.
      if @predates_run(supplied) { fail Missing { pages: [address.number] } }
      fail Problem.damaged(address.number)
    }
  }
}

fn Cache.predates_run(self, supplied: Supplied) -> Bool {
  @run is not none and supplied.run != @run
}

// Fails with all of these links' pages that are missing, so that they can be loaded together.
pub fn Cache.need_all(self, links: [Link]) fails Missing {
  claim if fails Missing(missing) {
    missing.pages.size > 0 and every number in missing.pages {
      not @has(number) and links.any(link => link is :stored(address) and address.number == number)
    }
  }

  var pages = List<PageNumber>()
  for link in links {
    if link is :stored(address) and @get(address.number) is none { pages.push(address.number) }
  }

  if not pages.is_empty() { fail Missing { pages } }
}

// Returns a page that `follow` has already accepted.
pub fn Cache.checked(self, link: Link) -> read Node {
  claim @is_at_hand(link)
  claim if @is_unforged() and @storage.has(link) { identical(result, @storage.node(link)) }

  match link {
    :changed(node) => node.value
    :stored(address) => {
      if @get(address.number) is some(supplied)
          and supplied.checksum == address.checksum
          and supplied.contents is :node(node) {
        return node
      }

      panic("an edit checks for its pages before it starts")
    }
  }
}

fn Cache.get(self, number: PageNumber) -> read Supplied? {
  @pages.value(try @pages.peek_index(number))
}

// Whether every page in the cache is the one that's in the storage.
pub spec fn Cache.is_current(self) -> Bool {
  every entry in @pages.entries {
    @storage.at(Address { number: entry.key, checksum: entry.value.checksum }) is some(stored)
      and identical(stored, entry.value.contents)
  }
}

// This allows a page that differs from the stored one, so long as its checksum differs too.
pub spec fn Cache.is_unforged(self) -> Bool {
  every entry in @pages.entries {
    if @storage.at(Address { number: entry.key, checksum: entry.value.checksum }) is some(stored) {
      identical(stored, entry.value.contents)
    }
  }
}

// Whether a page is loaded. During a run, one from before doesn't count, as it may be loaded again.
pub spec fn Cache.has(self, number: PageNumber) -> Bool {
  @get(number) is some(supplied) and not @predates_run(supplied)
}

// Whether these are one or more of the numbers in `all`, and the cache has none of them.
pub spec fn Cache.lacks(self, numbers: [PageNumber], all: [PageNumber]) -> Bool {
  numbers.size > 0 and every number in numbers { all.has(number) and not @has(number) }
}

// Whether a link's page is in memory.
pub spec fn Cache.is_at_hand(self, link: Link) -> Bool {
  if link is :stored(address) { @get(address.number)?.checksum == address.checksum } else { true }
}

// Whether this is a cache of the same storage, and as true to it.
pub spec fn Cache.is_as_good_as(self, before: Cache) -> Bool {
  identical(@storage, before.storage)
    and (@is_unforged() or not before.is_unforged())
    and (@is_current() or not before.is_current())
}
