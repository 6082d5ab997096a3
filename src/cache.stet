// The stored pages that the caller has supplied. An edit works on a copy, so these never change.

import lru { Lru }
import ./layout { Layout, Level }
import ./node { Address, Link, Node, PageNumber }
import ./page { Contents }
import ./problem { Missing, Problem }
import ./root { Root }

pub type Cache { pub readonly layout: Layout, max_pages: Size, pages: Lru<PageNumber, Supplied> }

type Supplied { checksum: u32, contents: Contents }

// The Lru itself has no limit. If supplying one page could drop another, an operation that needs
// more than the cache holds would ask for them forever.
pub fn Cache.new(layout: Layout, max_bytes: Size) -> Cache {
  Cache { layout, max_pages: max_bytes / layout.page_size, pages: Lru.new(Int.max_value(), 0) }
}

pub fn Cache.of(root: Root, max_bytes: Size) -> Cache { Cache.new(root.layout, max_bytes) }

pub fn Cache.size(self) -> Size { @pages.size() }

// Drops pages until the cache is within its limit, starting with those that were supplied first.
pub fn Cache.trim(edit self) {
  for _ in @max_pages..@size() { _ = @pages.pop_oldest() }
}

// Replaces any page that has the same number, so that a bad read can be tried again.
pub fn Cache.supply(edit self, number: PageNumber, bytes: [u8]) fails Problem {
  claim if fails { identical(self, old self) }

  contents = page.decode(@layout, number, bytes) else fail :damaged(number)
  _ = @pages.put(number, Supplied { checksum: bytes.load_le32(0), contents }, 0)
}

pub fn Cache.forget(edit self, numbers: [PageNumber]) {
  for number in numbers { @pages.remove(number) }
}

// Returns the page that a link leads to, if it has the level and the size that its parent gives it.
pub fn Cache.follow(self, link: Link, level: Level, size: Size) -> read Node
    fails Missing | Problem {
  match link {
    :changed(node) => node.value
    :stored(address) => {
      if @find(address) is :node(node) and node.level() == level and node.size(@layout) == size {
        return node
      }

      fail Problem.damaged(address.number)
    }
  }
}

// An intact page can still be left over from another commit, which its checksum shows.
fn Cache.find(self, address: Address) -> read Contents fails Missing | Problem {
  supplied = @get(address.number) else fail Missing { pages: [address.number] }
  if supplied.checksum != address.checksum { fail Problem.damaged(address.number) }
  supplied.contents
}

// Fails with all of these links' pages that are missing, so that they can be loaded together.
pub fn Cache.need_all(self, links: [Link]) fails Missing {
  var pages = List<PageNumber>()
  for link in links {
    if link is :stored(address) and @get(address.number) is none { pages.push(address.number) }
  }

  if not pages.is_empty() { fail Missing { pages } }
}

// Returns a page that `follow` has already accepted.
pub fn Cache.copy_of(self, number: PageNumber) -> Node {
  if @get(number) is some(supplied) and supplied.contents is :node(node) { return node }
  panic("an edit checks for its pages before it starts")
}

fn Cache.get(self, number: PageNumber) -> read Supplied? {
  @pages.value(try @pages.peek_index(number))
}
