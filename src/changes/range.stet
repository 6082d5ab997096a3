// The second half of a range edit. It takes the tree apart at the range's ends, and builds a tree
// from the pieces that are kept, in any order.
//
// A piece is a page that has no parent, and may have too few entries or too many. All that's below
// it is still balanced, and goes along with it unread. Each piece counts as a changed page.

part lemmas/range

import ../balance { can_share, is_underfull }
import ../cache { Cache }
import ../changes { Changes, has_one_child }
import ../layout { Layout, Level }
import ../node { Child, Link, Node, PageNumber }
import ../storage { Storage, one_child, size_is_right, two_children }

pub data Rebuild {
  changes: Changes,
  opened: List<Level> = [],  // The level of each page that has become a piece.
}

// Makes a piece of a page.
pub fn Rebuild.open(edit self, cache: Cache, take link: Link) -> Node {
  claim if cache.is_unforged() and cache.storage.has(old link) {
    identical(result, cache.storage.node(old link))
      and is_permutation(
        cache.storage.numbers(result) + @changes.replaced,
        cache.storage.numbers_at(old link) + old @changes.replaced,
      )
  }

  @opened.push(cache.checked(link).level())
  @changes.take_node(cache, link)
}

// Takes the last `count` records off some pieces.
pub fn Rebuild.take_last(
  edit self,
  cache: Cache,
  edit pieces: List<Node>,
  count: Size,
) -> List<Node> {
  spec storage = cache.storage
  spec are_pieces_sound = cache.is_unforged() and are_sound(storage, old pieces)
  claim if are_pieces_sound {
    are_sound(storage, pieces)
      and are_sound(storage, result)
      and records_in(storage, pieces) + records_in(storage, result)
        == records_in(storage, old pieces)
      and is_permutation(
        @numbers(storage, pieces) + numbers_in(storage, result),
        (old self).numbers(storage, old pieces),
      )
      and records_in(storage, result).size == count * cache.layout.record_size
  }

  var taken = List<Node>(), wanted = count
  while wanted > 0 {
    invariant if are_pieces_sound { @keeps(storage, pieces + taken, old self, old pieces) }
    invariant if are_pieces_sound {
      records_in(storage, taken).size == (count - wanted) * cache.layout.record_size
    }

    last = pieces.size - 1
    size = pieces[last].size(cache.layout)
    if size <= wanted {
      proof if are_pieces_sound { size_is_right(storage, pieces[last]) }
      spec all = pieces + taken
      taken.insert(0, pieces.remove(last))
      prove identical(pieces + taken, all)
      wanted -= size
    } else {
      proof runs_join(storage, pieces, taken)
      @break_up(cache, edit pieces, last, size - wanted)
      proof runs_join(storage, pieces, taken)
    }
  }

  proof runs_join(storage, pieces, taken)
  taken
}

// Takes one step toward a position in a piece: divides it there, or opens its only child.
fn Rebuild.break_up(edit self, cache: Cache, edit pieces: List<Node>, at: Size, position: Size) {
  spec storage = cache.storage
  spec are_pieces_sound = cache.is_unforged() and are_sound(storage, old pieces)
  claim if are_pieces_sound { @keeps(storage, pieces, old self, old pieces) }

  piece = pieces.remove(at)
  proof one_piece(storage, piece)
  if has_one_child(piece) {
    child = @changes.only_child(piece, cache.storage)
    page = @open(cache, take child.link)
    spec made: List<Node> = [page]
    pieces.insert(at, page)
    proof if are_pieces_sound {
      replaces_pieces(storage, self, pieces, old self, old pieces, at, [(old pieces)[at]], made)
    }
  } else {
    entries = if piece is :branch(branch) { max(branch.locate(position).0, 1) } else { position }
    (left, right) = @changes.divide(cache, piece, entries)
    spec made: List<Node> = [left, right]
    pieces.replace_range(at, at, [left, right])
    proof if are_pieces_sound {
      replaces_pieces(storage, self, pieces, old self, old pieces, at, [(old pieces)[at]], made)
    }
  }
}

// Notes that these pieces, and all the pages below them, have left the tree.
pub fn Rebuild.discard(edit self, cache: Cache, pieces: [Node]) {
  spec storage = cache.storage
  spec are_pieces_sound = cache.is_unforged() and are_sound(storage, pieces)
  claim if are_pieces_sound {
    @changes.replaced == old @changes.replaced + numbers_in(storage, pieces)
  }

  for piece in pieces { @changes.discard(cache, piece) }
}

// Makes one tree of some pieces, from the leaves up. It returns the top page and its level.
pub fn Rebuild.assemble(edit self, cache: Cache, take pieces: List<Node>) -> (Link, Level) {
  spec storage = cache.storage
  spec are_pieces_sound = cache.is_unforged() and are_sound(storage, old pieces)
  claim if are_pieces_sound {
    top = storage.node(result.0)
    storage.is_sound_at(result.0)
      and top.level() == result.1
      and not top.is_overfull(cache.layout)
      and (result.1 == 0 or top.entries(cache.layout) >= 2)
  }

  claim if are_pieces_sound {
    storage.records_at(result.0) == records_in(storage, old pieces)
  }

  claim if are_pieces_sound {
    is_permutation(@changes.numbers(storage, result.0), (old self).numbers(storage, old pieces))
  }

  if pieces.is_empty() { return (:changed(Box.of(@changes.new_leaf([]))), 0) }
  while pieces.size > 1 or @makes_several_pages(pieces[0], cache.layout) {
    invariant if are_pieces_sound { @keeps(storage, pieces, old self, old pieces) }

    @build_on_lowest(cache, edit pieces)
  }

  top = pieces.remove(0)
  proof one_piece(storage, top)
  level = top.level()
  if has_one_child(top) {
    (@changes.only_child(top, cache.storage).link, level - 1)
  } else {
    (:changed(Box.of(top)), level)
  }
}

// Takes one step toward giving the first of the lowest pieces a parent.
fn Rebuild.build_on_lowest(edit self, cache: Cache, edit pieces: List<Node>) {
  spec storage = cache.storage
  spec are_pieces_sound = cache.is_unforged() and are_sound(storage, old pieces)
  claim if are_pieces_sound { @keeps(storage, pieces, old self, old pieces) }

  layout = cache.layout
  at = pieces.find_min_by(piece => piece.level()) else panic("there's always a piece")
  level = pieces[at].level()
  if pieces.get(at + 1)?.level() == level {
    spec both: List<Node> = [pieces[at], pieces[at + 1]]
    right = pieces.remove(at + 1)
    left = pieces.remove(at)
    pieces.insert(at, @changes.join(cache, left, right))
    proof if are_pieces_sound {
      replaces_pieces(storage, self, pieces, old self, old pieces, at, both, [pieces[at]])
    }
  } else if is_underfull(pieces[at].entries(layout), layout.capacity(level)) {
    // Its neighbor is at the near edge of a taller piece, and is joined to it once it's reached.
    (taller, edge) = if at > 0 { (at - 1, pieces[at - 1].size(layout)) } else { (1, 0) }
    @break_up(cache, edit pieces, taller, edge)
  } else {
    parent = @make_parent(cache, pieces.remove(at))
    pieces.insert(at, parent)
    proof if are_pieces_sound {
      replaces_pieces(
        storage,
        self,
        pieces,
        old self,
        old pieces,
        at,
        [(old pieces)[at]],
        [pieces[at]],
      )
    }
  }
}

// Two pages that were joined part again if both can be half full, which is how one borrows from the
// other. A page that was only taken apart and put back stays one.
fn Rebuild.makes_several_pages(self, piece: Node, layout: Layout) -> Bool {
  piece.is_overfull(layout)
    or (can_share(piece.entries(layout), layout.capacity(piece.level()))
      and @opened.count(level => level == piece.level()) > 1)
}

// Returns a branch over the balanced pages that a piece becomes.
fn Rebuild.make_parent(edit self, cache: Cache, take piece: Node) -> Node {
  spec storage = cache.storage
  spec is_sound_and_half_full = storage.is_sound(old piece)
    and 2 * (old piece).entries(cache.layout) >= cache.layout.capacity((old piece).level())
  claim if is_sound_and_half_full {
    storage.is_sound(result)
      and storage.records(result) == storage.records(old piece)
      and storage.numbers(result) == storage.numbers(old piece)
      and @changes.replaced == old @changes.replaced
  }

  layout = cache.layout
  level: Level = piece.level() + 1
  pages: List<Child> = if piece.is_overfull(layout) {
    @changes.split(cache, :changed(Box.of(piece)), :even)
  } else if @makes_several_pages(piece, layout) {
    half = piece.entries(layout) / 2
    (left, right) = @changes.divide(cache, piece, half)
    [Child.of(left, layout), Child.of(right, layout)]
  } else {
    [Child.of(piece, layout)]
  }

  proof if is_sound_and_half_full {
    if pages.size == 1 { one_child(storage, level, pages[0]) }
    if pages.size == 2 { two_children(storage, level, pages) }
  }

  @changes.new_branch(level, pages)
}

pub spec fn are_sound(storage: Storage, pieces: [Node]) -> Bool {
  every piece in pieces { storage.is_sound(piece) }
}

pub spec fn records_in(storage: Storage, pieces: [Node]) -> [u8] {
  pieces.flat_map(piece => storage.records(piece))
}

pub spec fn numbers_in(storage: Storage, pieces: [Node]) -> [PageNumber] {
  pieces.flat_map(piece => storage.numbers(piece))
}

// The stored pages that some pieces still reach, and those that have been replaced or dropped.
pub spec fn Rebuild.numbers(self, storage: Storage, pieces: [Node]) -> [PageNumber] {
  numbers_in(storage, pieces) + @changes.replaced
}

// Whether `pieces` are sound and have the records of `earlier`, and no stored page has been lost
// or counted twice since `before`.
pub spec fn Rebuild.keeps(
  self,
  storage: Storage,
  pieces: [Node],
  before: Rebuild,
  earlier: [Node],
) -> Bool {
  are_sound(storage, pieces)
    and records_in(storage, pieces) == records_in(storage, earlier)
    and is_permutation(@numbers(storage, pieces), before.numbers(storage, earlier))
}
