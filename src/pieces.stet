// The second half of a range edit. It takes the tree apart at the range's ends, and builds a tree
// from the pieces that are kept, in any order. Nothing here can fail or ask for a page, since
// survey.stet has already seen each one that it opens.
//
// A piece is a page that has no parent, and may have too few entries or too many. All that's below
// it is still balanced, and goes along with it unread. Each piece counts as a changed page.

import ./balance { can_share, is_underfull }
import ./cache { Cache }
import ./changes { Changes }
import ./layout { Layout, Level }
import ./node { Branch, Child, Link, Node }

pub data Rebuild {
  changes: Changes,
  opened: List<Level> = [],  // The level of each page that has become a piece.
}

// Makes a piece of a page.
pub fn Rebuild.open(edit self, cache: Cache, take child: Child, level: Level) -> Node {
  _ = surveyed(cache, child.link, level, child.size)
  @opened.push(level)
  @changes.take_node(cache, take child.link)
}

fn surveyed(cache: Cache, link: Link, level: Level, size: Size) -> read Node {
  cache.follow(link, level, size) catch _ { panic("an edit checks for its pages before it starts") }
}

// Makes a piece of any number of new records.
pub fn Rebuild.new_leaf(edit self, records: [u8]) -> Node {
  @changes.page_count += 1
  :leaf(copy records)
}

// Takes the last `count` records off some pieces.
pub fn Rebuild.take_last(
  edit self,
  cache: Cache,
  edit pieces: List<Node>,
  count: Size,
) -> List<Node> {
  var taken = List<Node>(), wanted = count
  while wanted > 0 {
    last = pieces.pop() else panic("the pieces have that many records")
    size = last.size(cache.layout)
    if size <= wanted {
      taken.insert(0, last)
      wanted -= size
    } else {
      pieces.append(@break_up(cache, last, size - wanted))
    }
  }

  taken
}

// Takes one step toward a position in a piece: divides it there, or opens its only child.
fn Rebuild.break_up(edit self, cache: Cache, take piece: Node, position: Size) -> List<Node> {
  level = piece.level()
  if has_one_child(piece) {
    child = @only_child(piece)
    return [@open(cache, child, level - 1)]
  }

  entries = if piece is :branch(branch) { max(branch.locate(position).0, 1) } else { position }
  (left, right) = divide(cache, piece, entries)
  @changes.page_count += 1
  [left, right]
}

fn has_one_child(piece: Node) -> Bool { piece is :branch(branch) and branch.links.size == 1 }

fn Rebuild.only_child(edit self, take piece: Node) -> Child {
  :branch(branch) = take piece else panic("a leaf has no child")
  var children = branch.into_children()
  @changes.page_count -= 1
  children.remove(0)
}

// The first of the two has this many entries.
fn divide(cache: Cache, take piece: Node, entries: Size) -> (Node, Node) {
  var rest: Node = if piece is :branch(branch) {
    :branch(Branch.of(branch.level, []))
  } else {
    :leaf([])
  }

  piece.share_with(edit rest, entries, cache.layout)
  (piece, rest)
}

fn join(cache: Cache, take left: Node, take right: Node) -> Node {
  left.share_with(
    edit right,
    left.entries(cache.layout) + right.entries(cache.layout),
    cache.layout,
  )
  left
}

// Notes that these pieces, and all the pages below them, have left the tree.
pub fn Rebuild.discard(edit self, cache: Cache, pieces: [Node]) {
  for piece in pieces { @discard_below(cache, piece) }
  @changes.page_count -= pieces.size
}

fn Rebuild.discard_below(edit self, cache: Cache, node: Node) {
  :branch(branch) = node else return
  for index, link in branch.links {
    if branch.level > 1 {
      // allow(may-not-terminate): each call is one level further down the tree.
      @discard_below(cache, surveyed(cache, link, branch.level - 1, branch.child_size(index)))
    }

    match link {
      :stored(address) => @changes.replaced.push(address.number)
      :changed(_) => @changes.page_count -= 1
    }
  }
}

// Makes one tree of some pieces, from the leaves up. It returns the top page and its level.
pub fn Rebuild.assemble(edit self, cache: Cache, take pieces: List<Node>) -> (Link, Level) {
  layout = cache.layout
  if pieces.is_empty() { pieces.push(@new_leaf([])) }
  while pieces.size > 1 or @makes_several_pages(pieces[0], layout) {
    at = pieces.find_min_by(piece => piece.level()) else panic("there's always a piece")
    level = pieces[at].level()
    if pieces.get(at + 1)?.level() == level {
      right = pieces.remove(at + 1)
      left = pieces.remove(at)
      pieces.insert(at, join(cache, left, right))
      @changes.page_count -= 1
    } else if is_underfull(pieces[at].entries(layout), layout.capacity(level)) {
      // Its neighbor is at the near edge of a taller piece, and is joined to it once it's reached.
      beside = if at > 0 { at - 1 } else { 1 }
      taller = pieces.remove(beside)
      edge = if at > 0 { taller.size(layout) } else { 0 }
      pieces.replace_range(beside, beside, @break_up(cache, taller, edge))
    } else {
      pages = @make_pages(cache, pieces.remove(at))
      pieces.insert(at, :branch(Branch.of(level + 1, pages)))
      @changes.page_count += 1
    }
  }

  top = pieces.remove(0)
  level = top.level()
  if has_one_child(top) {
    (@only_child(top).link, level - 1)
  } else {
    (:changed(Box.of(top)), level)
  }
}

// Two pages that were joined part again if both can be half full, which is how one borrows from the
// other. A page that was only taken apart and put back stays one.
fn Rebuild.makes_several_pages(self, piece: Node, layout: Layout) -> Bool {
  piece.is_overfull(layout)
    or (can_share(piece.entries(layout), layout.capacity(piece.level()))
      and @opened.count(level => level == piece.level()) > 1)
}

// Returns the balanced pages that a piece becomes. It mustn't be underfull.
fn Rebuild.make_pages(edit self, cache: Cache, take piece: Node) -> List<Child> {
  layout = cache.layout
  if not @makes_several_pages(piece, layout) { return [Child.of(piece, layout)] }
  if piece.is_overfull(layout) { return @changes.split(cache, :changed(Box.of(piece))) }

  half = piece.entries(layout) / 2
  (left, right) = divide(cache, piece, half)
  @changes.page_count += 1
  [Child.of(left, layout), Child.of(right, layout)]
}
