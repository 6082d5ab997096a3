// What has happened to the tree since its last commit, and the steps on single pages that the edits
// in changes/ share. Nothing here or there can fail or ask for a page, since checks.stet has
// already seen every page that an edit will touch.

import ./balance { Split }
import ./cache { Cache }
import ./layout { Level, max_level }
import ./node { Branch, Child, Link, Node, PageNumber }
import ./packed { are_packed, is_packed, pieces_are_packed }
import ./storage { Storage, children_join, one_child, pair_joins, pieces_join }

// A commit sets aside a number for each changed page before it walks them, so the count has to be
// exact. That's why an edit makes and drops pages only through these methods.
pub type Changes {
  pub readonly changed_pages: Size = 0,
  pub readonly replaced: List<PageNumber> = [],  // The stored pages that it no longer reaches.
}

pub fn Changes.new() -> Changes { Changes {} }

// Returns a link's page for editing. A stored page is first replaced by a copy that has no number.
pub fn open(edit link: Link, cache: Cache, edit changes: Changes) -> edit Node {
  if link is :stored(address) {
    link = :changed(Box.of(changes.take_node(cache, :stored(address))))
  }

  :changed(node) = edit link else panic("the link was just replaced")
  node.value
}

// Returns a link's page as a changed one, which the caller has to put back in the tree.
pub fn Changes.take_node(edit self, cache: Cache, take link: Link) -> Node {
  spec is_page_checked =
    cache.is_unforged() and cache.is_at_hand(old link) and cache.storage.has(old link)
  claim if is_page_checked { identical(result, cache.storage.node(link)) }
  claim if is_page_checked {
    is_permutation(
      cache.storage.numbers(result) + @replaced,
      cache.storage.numbers_at(link) + old @replaced,
    )
  }

  match take link {
    :changed(node) => take node.value
    :stored(address) => {
      @replaced.push(address.number)
      @changed_pages += 1
      cache.checked(:stored(address))
    }
  }
}

// It may have any number of records.
pub fn Changes.new_leaf(edit self, records: [u8]) -> Node {
  @changed_pages += 1
  :leaf(copy records)
}

pub fn Changes.new_branch(edit self, level: Level, take children: List<Child>) -> Node {
  @changed_pages += 1
  :branch(Branch.of(level, children))
}

// Returns the pages that take the place of an overfull one.
pub fn Changes.split(edit self, cache: Cache, take link: Link, split: Split) -> List<Child> {
  spec node = cache.storage.node(old link)
  spec is_splittable =
    old link is :changed(_) and cache.storage.is_sound(node) and node.level() < max_level
  claim if is_splittable {
    result.size >= 2
      and cache.storage.stand_for(result, node.level() + 1, node)
      and @replaced == old @replaced
  }

  claim if is_splittable {
    result.size == node.entries(cache.layout).ceil_div(cache.layout.capacity(node.level()))
  }

  spec packs = is_splittable and split is :packed and is_packed(cache.storage, node)
  claim if packs { are_packed(cache.storage, node.level() + 1, result) }

  pieces = @take_node(cache, link).split(cache.layout, split)
  proof if packs {
    pieces_are_packed(cache.storage, node.level() + 1, node, pieces)
  }

  proof if is_splittable { pieces_join(cache.storage, node.level() + 1, pieces) }
  @changed_pages += pieces.size - 1
  pieces
}

// Makes two pages of one. The first has this many entries.
pub fn Changes.divide(edit self, cache: Cache, take page: Node, entries: Size) -> (Node, Node) {
  spec storage = cache.storage
  spec is_divisible = storage.is_sound(old page)
    and (old page is :leaf(_) or 0 < entries < (old page).entries(cache.layout))
  claim if is_divisible {
    (left, right) = result
    are_halves(storage, left, right, old page)
      and left.entries(cache.layout) == entries
      and right.entries(cache.layout) == (old page).entries(cache.layout) - entries
  }

  var rest: Node = if page is :branch(branch) {
    :branch(Branch.of(branch.level, []))
  } else {
    :leaf([])
  }

  proof if is_divisible { pair_joins(storage, page, rest) }
  page.share_with(edit rest, entries, cache.layout)
  @changed_pages += 1
  (page, rest)
}

// Makes one page of two neighbors, even if it's overfull.
pub fn Changes.join(edit self, cache: Cache, take left: Node, take right: Node) -> Node {
  spec storage = cache.storage
  spec are_joinable = storage.is_sound(old left)
    and storage.is_sound(old right)
    and (old left).level() == (old right).level()
  claim if are_joinable { are_halves(storage, old left, old right, result) }
  claim if are_joinable {
    identical(result.children(), (old left).children() + (old right).children())
  }

  entries = left.entries(cache.layout) + right.entries(cache.layout)
  left.share_with(edit right, entries, cache.layout)
  @changed_pages -= 1
  left
}

pub fn has_one_child(page: Node) -> Bool { page is :branch(branch) and branch.links.size == 1 }

// Drops a branch that has one child, and returns that child.
pub fn Changes.only_child(edit self, take page: Node, storage: ProofOnly<Storage>) -> Child {
  spec has_one_sound_child = storage.is_sound(old page) and has_one_child(old page)
  claim @replaced == old @replaced
  claim if has_one_sound_child {
    storage.is_sound_child((old page).level(), result)
      and storage.records_at(result.link) == storage.records(old page)
      and storage.numbers_at(result.link) == storage.numbers(old page)
  }

  :branch(branch) = take page else panic("a leaf has no child")
  proof if has_one_sound_child { one_child(storage, branch.level, branch.children()[0]) }
  var children = branch.into_children()
  @changed_pages -= 1
  children.remove(0)
}

// Notes that a changed page, and all the pages below it, have left the tree.
pub fn Changes.discard(edit self, cache: Cache, page: Node) {
  @discard_below(cache, page)
  @changed_pages -= 1
}

fn Changes.discard_below(edit self, cache: Cache, node: Node) {
  spec storage = cache.storage
  spec is_page_sound = cache.is_unforged() and storage.is_sound(node)
  claim if is_page_sound { @replaced == old @replaced + storage.numbers(node) }

  :branch(branch) = node else return
  spec children = branch.children()
  for index, link in branch.links {
    invariant if is_page_sound {
      @replaced == old @replaced + storage.numbers_below(branch.level, children[..index])
    }

    proof if is_page_sound {
      prove storage.is_sound_child(branch.level, children[index])
      prove identical(children[..index + 1], children[..index] + [children[index]])
      children_join(storage, branch.level, children[..index], [children[index]])
      one_child(storage, branch.level, children[index])
    }

    if branch.level > 1 {
      // allow(may-not-terminate): each call is one level further down the tree.
      @discard_below(cache, cache.checked(link))
    }

    match link {
      :stored(address) => @replaced.push(address.number)
      :changed(_) => @changed_pages -= 1
    }
  }
}

// The stored pages that a link still reaches, and those that edits have replaced. No edit changes
// which these are, so at the top they're just the pages of the tree that was last committed.
pub spec fn Changes.numbers(self, storage: Storage, link: Link) -> [PageNumber] {
  storage.numbers_at(link) + @replaced
}

// Whether every page on the way to a position is in memory.
pub spec fn has_path(cache: Cache, link: Link, position: Size) -> Bool {
  decreases cache.storage.node(link).level()

  if not cache.is_at_hand(link) { return false }
  :branch(branch) = cache.storage.node(link) else return true
  if not cache.storage.is_sound(:branch(branch)) { return false }
  (index, offset) = branch.locate(position)
  has_path(cache, branch.children()[index].link, offset)
}

pub spec fn can_edit(cache: Cache, link: Link, position: Size) -> Bool {
  cache.is_unforged() and cache.storage.is_sound_at(link) and has_path(cache, link, position)
}

// Whether a link leads to a sound page of this level, which is in memory.
pub spec fn is_usable(cache: Cache, link: Link, level: Int) -> Bool {
  cache.is_unforged()
    and cache.is_at_hand(link)
    and cache.storage.is_sound_at(link)
    and cache.storage.node(link).level() == level
}

// Whether these are sound pages of one level, and the first two have just what the third has.
spec fn are_halves(storage: Storage, left: Node, right: Node, whole: Node) -> Bool {
  storage.is_sound(left)
    and storage.is_sound(right)
    and storage.is_sound(whole)
    and left.level() == whole.level()
    and right.level() == whole.level()
    and storage.records(left) + storage.records(right) == storage.records(whole)
    and storage.numbers(left) + storage.numbers(right) == storage.numbers(whole)
}
