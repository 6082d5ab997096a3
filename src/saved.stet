// What it means, for claims, that some new pages hold a part of the tree.

part lemmas/saved

import ./layout { Level }
import ./node { Address, Branch, Child, Link, Node, PageNumber, starts_are_sums, total_size }
import ./packed { are_as_packed, child_is_as_packed, is_as_packed, page_is_as_packed }
import ./page { Page, StoredChild, contents_of, has_children }
import ./storage { Storage, children_join, one_child, size_is_right, sizes_are_right }

pub spec fn numbers_of(pages: [Page]) -> [PageNumber] { pages.map(page => page.number) }

// Whether `after` has these new pages, and still has what `before` had under the numbers in `kept`.
// It may have anything at all, or nothing, under the other numbers.
pub spec fn follows(after: Storage, before: Storage, kept: [PageNumber], pages: [Page]) -> Bool {
  after.layout == before.layout
    and (every number in kept { after.pages.get(number) == before.pages.get(number) })
    and every page in pages { after.holds(page.number, page.bytes) }
}

// Whether `address` leads in `after` to a sound tree with the records that `link` has in `before`.
// That tree is made of the stored pages that the link reaches, and of the new ones.
pub spec fn is_copy(
  after: Storage,
  address: Address,
  before: Storage,
  link: Link,
  pages: [Page],
) -> Bool {
  (saved, node) = (Link.stored(address), before.node(link))
  after.leads_to(saved, node.level(), node.size(before.layout))
    and after.node(saved).entries(before.layout) == node.entries(before.layout)
    and after.is_sound_at(saved)
    and is_as_packed(after, after.node(saved), before, node)
    and after.records_at(saved) == before.records_at(link)
    and is_permutation(after.numbers_at(saved), before.numbers_at(link) + numbers_of(pages))
}

// Whether storing these pages makes such a copy, whatever happens to the pages that it doesn't use.
pub spec fn is_saved(storage: Storage, link: Link, address: Address, pages: [Page]) -> Bool {
  opaque

  every after: Storage {
    if follows(after, storage, storage.numbers_at(link), pages) {
      is_copy(after, address, storage, link, pages)
    }
  }
}

// The same, for some of a branch's children.
pub spec fn are_saved(
  storage: Storage,
  level: Level,
  children: [Child],
  saved: [StoredChild],
  pages: [Page],
) -> Bool {
  opaque

  every after: Storage {
    if follows(after, storage, storage.numbers_below(level, children), pages) {
      are_copies(after, as_children(saved), storage, level, children, pages)
    }
  }
}

spec fn are_copies(
  after: Storage,
  copies: [Child],
  before: Storage,
  level: Level,
  children: [Child],
  pages: [Page],
) -> Bool {
  (every child in copies { after.is_sound_child(level, child) })
    and are_as_packed(after, copies, before, children)
    and after.records_below(level, copies) == before.records_below(level, children)
    and is_permutation(
      after.numbers_below(level, copies),
      before.numbers_below(level, children) + numbers_of(pages),
    )
}

spec fn as_children(saved: [StoredChild]) -> [Child] {
  saved.map(child => Child { size: child.size, link: :stored(child.address) })
}
