// Gives the changed pages their numbers, and writes them out as bytes.

import ./layout { Layout }
import ./node { Address, Link, PageNumber }
import ./page { Page, StoredChild, encode_branch, encode_leaf }
import ./problem { Problem }
import ./root { Root }
import ./tree { Tree }

// What the caller has to do to make a commit last, in order.
pub data Commit {
  // First store these, in any order, and make sure that they've reached the storage. They're sorted
  // by number.
  pages: List<Page>,
  // Then record this in place of the last root, and make sure of that too.
  root: Root,
  // Only then are these pages out of use. Their contents may be discarded.
  freed: List<PageNumber>,
}

// Works out the commit that follows `last`, which is none for a new vector.
pub fn prepare(tree: Tree, layout: Layout, last: Root?) -> Commit fails Problem {
  first_unused = last?.page_count else 0
  page_count = Size.of(first_unused + tree.changes.page_count) else fail :too_large
  generation = Size.of((last?.generation else 0) + 1) else fail :too_large

  var writer = Writer {
    layout,
    numbers: List.filled_by(tree.changes.page_count, i => Size(first_unused + i)),
  }

  top = writer.write(tree.top)
  Commit {
    pages: writer.finish(),
    root: Root(generation, tree.size, page_count, layout, tree.level, top),
    freed: tree.changes.replaced.sorted(),
  }
}

// Each page takes the next of the numbers that were set aside.
type Writer { layout: Layout, numbers: List<PageNumber>, pages: List<Page> = [] }

// Writes the changed pages at and below a link. Children come first, since a branch holds their
// checksums.
fn Writer.write(edit self, link: Link) -> Address {
  match link {
    :stored(address) => address
    :changed(node) => match node.value {
      :leaf(records) => @add(encode_leaf(@layout, @next_number(), records))
      :branch(branch) => {
        var children = List<StoredChild>()
        for index, child in branch.links {
          children.push(StoredChild { size: branch.child_size(index), address: @write(child) })
        }

        @add(encode_branch(@layout, @next_number(), branch.level, children))
      }
    }
  }
}

fn Writer.next_number(self) -> PageNumber { @numbers[@pages.size] }

fn Writer.add(edit self, take page: Page) -> Address {
  address = page.address()
  @pages.push(page)
  address
}

fn Writer.finish(take self) -> List<Page> {
  if @pages.size != @numbers.size { panic("the tree miscounted its changed pages") }
  take @pages
}
