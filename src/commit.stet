// Gives the changed pages their numbers, and writes them out as bytes.

import ./balance { even_shares }
import ./layout { Layout }
import ./node { Address, Link, PageNumber }
import ./page { Page, StoredChild, encode_branch, encode_free, encode_leaf }
import ./problem { Missing, Problem }
import ./root { Root }
import ./space { Space }
import ./tree { Tree }

// What the caller has to do to make a commit last, in order.
pub data Commit {
  // First store these, in any order, and make sure that they've reached the storage. They're sorted
  // by number.
  pages: List<Page>,
  // Then record this in place of the last root, and make sure of that too.
  root: Root,
  // Only then are these pages out of use. Their contents may be discarded, and later
  // commits will reuse their numbers.
  freed: List<PageNumber>,
}

// Works out the commit that follows `last`, which is none for a new vector.
pub fn prepare(tree: Tree, space: Space, layout: Layout, last: Root?) -> Commit
    fails Missing | Problem {
  claim if succeeds {
    every page in result.pages { space.is_unused(page.number) }
  }

  generation = Size.of((last?.generation else 0) + 1) else fail Problem.too_large
  allocation = space.allocate(layout, tree.changes.page_count, tree.changes.replaced)

  var writer = Writer { layout, numbers: allocation.numbers }
  top = writer.write(tree.top)
  free_list =
    writer.write_free_list(allocation.to_list, allocation.list_pages, allocation.rest_of_list)
  Commit {
    pages: writer.finish(),
    root: Root(generation, tree.size, allocation.page_count, layout, tree.level, top, free_list),
    freed: allocation.freed,
  }
}

// Each page takes the next of the numbers that were set aside.
type Writer { layout: Layout, numbers: List<PageNumber>, pages: List<Page> = [] }
  claim every page in @pages { @numbers.has(page.number) }

// Writes the changed pages at and below a link. Children come first, since a branch holds their
// checksums.
fn Writer.write(edit self, link: Link) -> Address {
  claim @numbers == old @numbers

  match link {
    :stored(address) => address
    :changed(node) => match node.value {
      :leaf(records) => @add(encode_leaf(@layout, @next_number(), records))
      :branch(branch) => {
        var children = List<StoredChild>()
        for index, child in branch.links {
          children.push(StoredChild { size: branch.child_size(index), address: @write(child) })
        }

        @add(encode_branch(@layout, @next_number(), branch.level, children))
      }
    }
  }
}

// Spreads numbers over new pages at the front of the free list, and returns its first page.
fn Writer.write_free_list(
  edit self,
  numbers: [PageNumber],
  page_count: Size,
  rest: Address?,
) -> Address? {
  if page_count == 0 { return rest }

  // The chain is built from its far end, so that the lowest numbers are the first to be reused.
  var first = rest, end = numbers.size
  for share in even_shares(numbers.size, page_count) {
    first = @add(encode_free(@layout, @next_number(), first, numbers[end - share..end]))
    end -= share
  }

  first
}

fn Writer.next_number(self) -> PageNumber { @numbers[@pages.size] }

fn Writer.add(edit self, take page: Page) -> Address {
  proved require @numbers.has(page.number)

  address = page.address()
  @pages.push(page)
  address
}

fn Writer.finish(take self) -> List<Page> {
  if @pages.size != @numbers.size { panic("the tree miscounted its changed pages") }
  take @pages
}
