// What it means, for claims, that a storage holds the version of a vector that a root names.

part lemmas/version

import ./free_list {
  ListPage, are_stored, chain_from, chain_is_found, chain_splits, chains_join, is_chain, listed_in,
  numbers_between, own_numbers,
}
import ./layout { Layout }
import ./node { Address, PageNumber }
import ./page { Page, contents_of }
import ./root { Root }
import ./saved { follows, is_copy, is_saved, numbers_of, tree_is_kept }
import ./space { Allocation, Space }
import ./storage { Storage, StoredPages }
import ./tree { Tree }

// There's no root before the first commit.
pub spec data Version { storage: Storage, root: Root? }

pub spec fn Version.of(root: Root, pages: StoredPages) -> Version {
  Version { storage: Storage { layout: root.layout, pages }, root }
}

// The tree is sound, the free list is complete, and each number below the root's `page_count` is
// just one of these, once: a page of the tree, a page of the free list, or listed as free.
pub spec fn Version.is_intact(self) -> Bool {
  root = @root else return true
  @storage.layout == root.layout
    and Tree.of(root).is_sound(@storage)
    and is_chain(root.free_list, @free_list(), none)
    and is_permutation(@reachable() + listed_in(@free_list()), numbers_between(0, root.page_count))
}

pub spec fn Version.records(self) -> [u8] {
  if @root is some(root) { @storage.records_at(:stored(root.top)) } else { [] }
}

pub spec fn Version.is_packed(self) -> Bool {
  if @root is some(root) { Tree.of(root).is_packed(@storage) } else { true }
}

// Every page that the root leads to.
pub spec fn Version.reachable(self) -> [PageNumber] { @tree_pages() + own_numbers(@free_list()) }

pub spec fn Version.tree_pages(self) -> [PageNumber] {
  if @root is some(root) { @storage.numbers_at(:stored(root.top)) } else { [] }
}

pub spec fn Version.free_list(self) -> [ListPage] {
  chain_from(@storage, @root?.free_list, @page_count())
}

pub spec fn Version.page_count(self) -> Size { @root?.page_count else 0 }

// Whether a tree and a space come from this version, by edits and by loading pages.
pub spec fn Version.is_base_of(self, tree: Tree, space: Space) -> Bool {
  @is_intact()
    and tree.is_sound(@storage)
    and is_permutation(tree.numbers(@storage), @tree_pages())
    and space.is_of(@root)
    and space.is_from(@storage)
}

// None of these pages would overwrite one that the root leads to, or another of them.
pub spec fn Version.has_room_for(self, pages: [Page]) -> Bool {
  every number in numbers_of(pages) {
    not @reachable().has(number) and numbers_of(pages).count_of(number) == 1
  }
}

// It's still intact, with the same records, whatever ends up under the numbers of these pages.
pub spec fn Version.outlasts(self, pages: [Page]) -> Bool {
  opaque

  every storage: Storage {
    now = Version { storage, root: @root }
    if storage.differs_only_at(@storage, numbers_of(pages)) {
      now.is_intact() and now.records() == @records()
    }
  }
}

// Once `pages` are stored, `next` names an intact version that has these records, whatever has
// become of the pages in `freed`. Those are just the ones that it no longer leads to. It's packed
// if the tree that was committed is.
pub spec fn Version.leads_to(
  self,
  next: Root,
  pages: [Page],
  freed: [PageNumber],
  records: [u8],
  is_packed: Bool,
) -> Bool {
  opaque

  every storage: Storage {
    if follows(storage, @storage, @reachable_but(freed), pages) {
      Version { storage, root: next }.is_next_after(self, pages, freed, records, is_packed)
    }
  }
}

pub spec fn Version.reachable_but(self, freed: [PageNumber]) -> [PageNumber] {
  @reachable().filter(number => not freed.has(number))
}

pub spec fn Version.is_next_after(
  self,
  last: Version,
  pages: [Page],
  freed: [PageNumber],
  records: [u8],
  is_packed: Bool,
) -> Bool {
  @is_intact()
    and @records() == records
    and (@is_packed() or not is_packed)
    and is_permutation(@reachable() + freed, last.reachable() + numbers_of(pages))
}

// Whether these pages, once they're stored, are this part of a free list.
pub spec fn hold_list(pages: [Page], list: [ListPage], layout: Layout) -> Bool {
  is_permutation(own_numbers(list), numbers_of(pages)) and every entry in list {
    any page in pages {
      contents_of(page, layout) is some(:free(contents))
        and contents == entry.contents
        and page.address() == entry.address
    }
  }
}
