// What has happened to the tree since its last commit, and the steps on single pages that the edits
// in changes/ share. Nothing here or there can fail or ask for a page, since checks.stet has
// already seen every page that an edit will touch.

import ./balance { Split }
import ./cache { Cache }
import ./layout { max_level }
import ./node { Child, Link, Node, PageNumber }
import ./packed { are_packed, is_packed, pieces_are_packed }
import ./storage { Storage, pieces_join }

pub data Changes {
  page_count: Size = 0,             // How many changed pages it has.
  replaced: List<PageNumber> = [],  // The stored pages that it no longer reaches.
}

// Returns the pages that take the place of an overfull one.
pub fn Changes.split(edit self, cache: Cache, take link: Link, split: Split) -> List<Child> {
  spec node = cache.storage.node(old link)
  spec is_ready =
    old link is :changed(_) and cache.storage.is_sound(node) and node.level() < max_level
  claim if is_ready {
    result.size >= 2
      and cache.storage.stand_for(result, node.level() + 1, node)
      and @replaced == old @replaced
  }

  claim if is_ready {
    result.size == node.entries(cache.layout).ceil_div(cache.layout.capacity(node.level()))
  }

  spec packs = is_ready and split is :packed and is_packed(cache.storage, node)
  claim if packs { are_packed(cache.storage, node.level() + 1, result) }

  pieces = @take_node(cache, link).split(cache.layout, split)
  proof if packs {
    pieces_are_packed(cache.storage, node.level() + 1, node, pieces)
  }

  proof if is_ready { pieces_join(cache.storage, node.level() + 1, pieces) }
  @page_count += pieces.size - 1
  pieces
}

// Returns a link's page for editing. A stored page is first replaced by a copy that has no number.
pub fn open(edit link: Link, cache: Cache, edit changes: Changes) -> edit Node {
  if link is :stored(address) {
    link = :changed(Box.of(changes.take_node(cache, :stored(address))))
  }

  :changed(node) = edit link else panic("the link was just replaced")
  node.value
}

// Returns a link's page as a changed one, which the caller has to put back in the tree.
pub fn Changes.take_node(edit self, cache: Cache, take link: Link) -> Node {
  spec is_ready = cache.is_unforged() and cache.storage.has(old link)
  claim if is_ready { identical(result, cache.storage.node(link)) }
  claim if is_ready {
    is_permutation(
      cache.storage.numbers(result) + @replaced,
      cache.storage.numbers_at(link) + old @replaced,
    )
  }

  match take link {
    :changed(node) => take node.value
    :stored(address) => {
      @replaced.push(address.number)
      @page_count += 1
      cache.checked(:stored(address))
    }
  }
}

// The stored pages that a link still reaches, and those that edits have replaced. No edit changes
// which these are, so at the top they're just the pages of the tree that was last committed.
pub spec fn Changes.numbers(self, storage: Storage, link: Link) -> [PageNumber] {
  storage.numbers_at(link) + @replaced
}

// Whether every page on the way to a position is in memory.
pub spec fn has_path(cache: Cache, link: Link, position: Size) -> Bool {
  decreases cache.storage.node(link).level()

  if not cache.is_at_hand(link) { return false }
  :branch(branch) = cache.storage.node(link) else return true
  if not cache.storage.is_sound(:branch(branch)) { return false }
  (index, offset) = branch.locate(position)
  has_path(cache, branch.children()[index].link, offset)
}

pub spec fn can_edit(cache: Cache, link: Link, position: Size) -> Bool {
  cache.is_unforged() and cache.storage.is_sound_at(link) and has_path(cache, link, position)
}

pub spec fn can_take(cache: Cache, link: Link, level: Int) -> Bool {
  cache.is_unforged()
    and cache.is_at_hand(link)
    and cache.storage.is_sound_at(link)
    and cache.storage.node(link).level() == level
}
