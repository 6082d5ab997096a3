// The second half of each edit, which changes the tree. Nothing here can fail or ask for a page,
// since tree.stet has already seen every page that the edit will touch.

import ./cache { Cache }
import ./layout { Layout }
import ./node { Child, Link, Node, PageNumber }

// What has happened to the tree since its last commit.
pub data Changes {
  page_count: Size = 0,             // How many changed pages it has.
  replaced: List<PageNumber> = [],  // The stored pages that it no longer reaches.
}

pub fn Changes.set(edit self, cache: Cache, edit link: Link, position: Size, record: [u8]) {
  match edit open(edit link, cache, edit self) {
    :leaf(records) => records.chunk(position, record.size).copy_from(record)
    :branch(branch) => {
      (index, offset) = branch.locate(position)

      // allow(may-not-terminate): each call is one level further down the tree.
      @set(cache, edit branch.links[index], offset, record)
    }
  }
}

// Returns whether the page is now overfull, in which case its parent has to split it.
pub fn Changes.insert(
  edit self,
  cache: Cache,
  edit link: Link,
  position: Size,
  added: [u8],
) -> Bool {
  layout = cache.layout
  edit node = open(edit link, cache, edit self)
  match edit node {
    :leaf(records) => splice(edit records, position * layout.record_size, added)
    :branch(branch) => {
      (index, offset) = branch.locate(position)
      branch.resize_child(index, added.size / layout.record_size)

      // allow(may-not-terminate): each call is one level further down the tree.
      if @insert(cache, edit branch.links[index], offset, added) {
        branch.edit_children((edit children) => {
          pieces = @split(layout, children.remove(index).link)
          children.replace_range(index, index, pieces)
        })
      }
    }
  }

  node.is_overfull(layout)
}

// Returns the pages that take the place of an overfull one.
pub fn Changes.split(edit self, layout: Layout, take link: Link) -> List<Child> {
  :changed(node) = take link else panic("only an edit overfills a page")
  pieces = (take node.value).split(layout)
  @page_count += pieces.size - 1
  pieces
}

// Returns a link's page for editing. A stored page is first replaced by a copy that has no number.
fn open(edit link: Link, cache: Cache, edit changes: Changes) -> edit Node {
  if link is :stored(address) {
    changes.replaced.push(address.number)
    changes.page_count += 1
    link = :changed(Box.of(cache.copy_of(address.number)))
  }

  :changed(node) = edit link else panic("the link was just replaced")
  node.value
}

fn splice(edit bytes: List<u8>, at: Size, added: [u8]) {
  require at <= bytes.size
  claim bytes == (old bytes)[..at] + added + (old bytes)[at..]

  moved = bytes.size - at
  bytes.grow_by(added.size, 0)
  bytes.copy_items(at, at + added.size, moved)
  bytes[at..at + added.size].copy_from(added)
}
