// The second half of each edit, which changes the tree. Nothing here can fail or ask for a page,
// since tree.stet has already seen every page that the edit will touch.

import ./balance { Repair }
import ./cache { Cache }
import ./node { Child, Link, Node, PageNumber }

// What has happened to the tree since its last commit.
pub data Changes {
  page_count: Size = 0,             // How many changed pages it has.
  replaced: List<PageNumber> = [],  // The stored pages that it no longer reaches.
}

pub fn Changes.set(edit self, cache: Cache, edit link: Link, position: Size, record: [u8]) {
  match edit open(edit link, cache, edit self) {
    :leaf(records) => records.chunk(position, record.size).copy_from(record)
    :branch(branch) => {
      (index, offset) = branch.locate(position)

      // allow(may-not-terminate): each call is one level further down the tree.
      @set(cache, edit branch.links[index], offset, record)
    }
  }
}

// Returns whether the page is now overfull, in which case its parent has to split it.
pub fn Changes.insert(
  edit self,
  cache: Cache,
  edit link: Link,
  position: Size,
  added: [u8],
) -> Bool {
  layout = cache.layout
  edit node = open(edit link, cache, edit self)
  match edit node {
    :leaf(records) => splice(edit records, position * layout.record_size, added)
    :branch(branch) => {
      (index, offset) = branch.locate(position)
      branch.resize_child(index, added.size / layout.record_size)

      // allow(may-not-terminate): each call is one level further down the tree.
      if @insert(cache, edit branch.links[index], offset, added) {
        branch.edit_children((edit children) => {
          pieces = @split(cache, children.remove(index).link)
          children.replace_range(index, index, pieces)
        })
      }
    }
  }

  node.is_overfull(layout)
}

// Returns the pages that take the place of an overfull one.
pub fn Changes.split(edit self, cache: Cache, take link: Link) -> List<Child> {
  pieces = @take_node(cache, link).split(cache.layout)
  @page_count += pieces.size - 1
  pieces
}

// Removes a record and returns it. `repairs` has one for each level, from the leaf's up, at which
// that leaves a page underfull.
pub fn Changes.remove(
  edit self,
  cache: Cache,
  edit link: Link,
  position: Size,
  repairs: [Repair],
) -> List<u8> {
  match edit open(edit link, cache, edit self) {
    :leaf(records) => {
      width = cache.layout.record_size
      record = copy records.chunk(position, width)
      records.remove_range(position * width, (position + 1) * width)
      record
    }
    :branch(branch) => {
      (index, offset) = branch.locate(position)
      branch.resize_child(index, -1)

      // allow(may-not-terminate): each call is one level further down the tree.
      record = @remove(cache, edit branch.links[index], offset, repairs)
      if repairs.get(branch.level - 1) is some(repair) {
        branch.edit_children((edit children) => @repair(cache, edit children, index, repair))
      }

      record
    }
  }
}

fn Changes.repair(
  edit self,
  cache: Cache,
  edit children: List<Child>,
  underfull: Size,
  repair: Repair,
) {
  layout = cache.layout
  first = if repair is :borrow(:left, _) | :merge(:left) { underfull - 1 } else { underfull }
  var left = @take_node(cache, children.remove(first).link)
  var right = @take_node(cache, children.remove(first).link)
  gained = match repair {
    :borrow(:left, count) => -count
    :borrow(:right, count) => count
    :merge(_) => right.entries(layout)
  }

  left.share_with(edit right, left.entries(layout) + gained, layout)
  children.insert(first, Child.of(left, layout))
  if repair is :merge(_) {
    @page_count -= 1
  } else {
    children.insert(first + 1, Child.of(right, layout))
  }
}

// Returns a link's page for editing. A stored page is first replaced by a copy that has no number.
fn open(edit link: Link, cache: Cache, edit changes: Changes) -> edit Node {
  if link is :stored(address) {
    link = :changed(Box.of(changes.take_node(cache, :stored(address))))
  }

  :changed(node) = edit link else panic("the link was just replaced")
  node.value
}

// Returns a link's page as a changed one, which the caller has to put back in the tree.
fn Changes.take_node(edit self, cache: Cache, take link: Link) -> Node {
  match take link {
    :changed(node) => take node.value
    :stored(address) => {
      @replaced.push(address.number)
      @page_count += 1
      cache.copy_of(address.number)
    }
  }
}

fn splice(edit bytes: List<u8>, at: Size, added: [u8]) {
  require at <= bytes.size
  claim bytes == (old bytes)[..at] + added + (old bytes)[at..]

  moved = bytes.size - at
  bytes.grow_by(added.size, 0)
  bytes.copy_items(at, at + added.size, moved)
  bytes[at..at + added.size].copy_from(added)
}
