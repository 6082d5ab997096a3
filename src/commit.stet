// Gives the changed pages their numbers, and writes them out as bytes.

import ./balance { even_shares }
import ./free_list { ListPage, is_chain, listed_in, own_numbers }
import ./layout { Layout }
import ./node { Address, Branch, Link, PageNumber, starts_are_sums, total_size }
import ./page { FreePage, Page, StoredChild, encode_branch, encode_free, encode_leaf }
import ./problem { Missing, Problem }
import ./root { Root }
import ./saved {
  are_saved, branch_is_saved, child_is_saved, has_a_record, is_saved, leaf_is_saved, numbers_of,
  stored_is_saved,
}
import ./space { Space }
import ./storage { Storage }
import ./tree { Tree }
import ./version { Version, hold_list, makes_a_version, overwrites_nothing }

// What the caller has to do to make a commit last, in order.
pub data Commit {
  // First store these, in any order, and make sure that they've reached the storage. They're sorted
  // by number.
  pages: List<Page>,
  // Then record this in place of the last root, and make sure of that too.
  root: Root,
  // Only then are these pages out of use. Their contents may be discarded, and later
  // commits will reuse their numbers.
  freed: List<PageNumber>,
}

// Works out the commit that follows `last`, which is none for a new vector.
pub fn prepare(
  tree: Tree,
  space: Space,
  layout: Layout,
  last: Root?,
  storage: ProofOnly<Storage>,
) -> Commit fails Missing | Problem {
  spec base = Version { storage, root: last }
  spec is_base_right = storage.layout == layout and base.is_base_of(tree, space)

  claim if succeeds {
    every page in result.pages { space.is_unused(page.number) }
  }

  claim if succeeds and is_base_right { base.has_room_for(result.pages) }
  claim if succeeds and is_base_right {
    base.leads_to(
      result.root,
      result.pages,
      result.freed,
      tree.records(storage),
      tree.is_packed(storage),
    )
  }

  claim if fails Missing(missing) {
    space.next() is some(next) and missing.pages == [next.number]
  }

  claim if fails Problem(problem) { problem is :too_large and is_near_limit(tree, space, last) }

  // A caller that keeps two roots tells the newer by this.
  claim if succeeds { result.root.generation == (last?.generation else 0) + 1 }

  generation = Size.of((last?.generation else 0) + 1) else fail Problem.too_large
  allocation = space.allocate(layout, tree.changes.changed_pages, tree.changes.replaced)
  spec allocated = allocation

  var writer = Writer { layout, numbers: allocation.numbers }
  top = writer.write(tree.top, storage)
  spec with_tree = writer
  (free_list, list) =
    writer.write_free_list(allocation.to_list, allocation.list_pages, allocation.rest_of_list)
  next = Root(generation, tree.size, allocation.page_count, layout, tree.level, top, free_list)
  spec list_pages = writer.since(with_tree)
  pages = writer.finish()
  proof if is_base_right {
    overwrites_nothing(base, tree, space, allocated, pages)
    makes_a_version(base, tree, space, allocated, next, with_tree.pages, list_pages, list)
  }

  Commit { pages, root: next, freed: allocation.freed }
}

// Whether a commit could take the count of commits, or of pages, past 2^56.
pub spec fn is_near_limit(tree: Tree, space: Space, last: Root?) -> Bool {
  last?.generation == 1 << 56
    or space.may_overflow(tree.changes.changed_pages + tree.changes.replaced.size)
}

// Each page takes the next of the numbers that were set aside.
type Writer { layout: Layout, numbers: List<PageNumber>, pages: List<Page> = [] }
  claim @pages.size <= @numbers.size and numbers_of(@pages) == @numbers[..@pages.size]

// Writes the changed pages at and below a link. Children come first, since a branch holds their
// checksums.
fn Writer.write(edit self, link: Link, storage: ProofOnly<Storage>) -> Address {
  claim @adds_to(old self)
  claim if can_write(storage, @layout, link) { is_saved(storage, link, result, @since(old self)) }

  spec is_writable = can_write(storage, @layout, link)
  match link {
    :stored(address) => {
      proof if is_writable { stored_is_saved(storage, address) }
      address
    }
    :changed(node) => match node.value {
      :leaf(records) => {
        page = encode_leaf(@layout, @next_number(), records)
        proof if is_writable { leaf_is_saved(storage, link, page) }
        @add(page)
      }
      :branch(branch) => {
        children = @write_children(branch, storage)
        page = encode_branch(@layout, @next_number(), branch.level, children)
        proof if is_writable {
          starts_are_sums(branch, branch.links.size)
          branch_is_saved(storage, link, branch, children, @since(old self), page)
        }

        @add(page)
      }
    }
  }
}

fn Writer.write_children(
  edit self,
  branch: Branch,
  storage: ProofOnly<Storage>,
) -> List<StoredChild> {
  spec are_children_writable = storage.layout == old @layout and storage.is_sound(:branch(branch))
  claim @adds_to(old self) and result.size == branch.links.size
  claim if are_children_writable {
    are_saved(storage, branch.level, branch.children(), result, @since(old self))
  }

  claim if are_children_writable {
    result.all(child => child.size > 0)
      and result.sum(child => child.size) == total_size(branch.children())
  }

  spec children = branch.children()
  var saved = List<StoredChild>()
  for index, link in branch.links {
    // The pages that have been written so far hold the children that are done.
    invariant if are_children_writable {
      are_saved(storage, branch.level, children[..index], saved, @since(old self))
    }

    invariant if are_children_writable {
      saved.all(child => child.size > 0)
        and saved.sum(child => child.size) == total_size(children[..index])
    }

    spec before = self
    address = @write(link, storage)
    proof if are_children_writable {
      has_a_record(storage, branch.level, children[index])
      child_is_saved(
        storage,
        branch.level,
        children[..index],
        saved,
        before.since(old self),
        children[index],
        address,
        @since(before),
      )
    }

    saved.push(StoredChild { size: branch.child_size(index), address })
  }

  saved
}

// Spreads numbers over new pages at the front of the free list, and returns its first page.
fn Writer.write_free_list(
  edit self,
  numbers: [PageNumber],
  list_pages: Size,
  rest: Address?,
) -> (Address?, ProofOnly<List<ListPage>>) {
  spec leaves_no_page_empty = min(numbers.size, 1) <= list_pages <= numbers.size
  claim @adds_to(old self)
  claim if leaves_no_page_empty {
    is_chain(result.0, result.1, rest)
      and hold_list(@since(old self), result.1, @layout)
      and is_permutation(listed_in(result.1), numbers)
  }

  if list_pages == 0 { return (rest, proof_only([])) }

  // The chain is built from its far end, so that the lowest numbers are the first to be reused.
  var first = rest, end = numbers.size
  spec var list: List<ListPage> = []
  shares = even_shares(numbers.size, list_pages)
  for done, share in shares {
    invariant @adds_to(old self)
      and end == numbers.size - shares[..done].sum()
      and 0 <= end <= numbers.size
    invariant is_chain(first, list, rest) and is_permutation(listed_in(list), numbers[end..])
    invariant if leaves_no_page_empty { hold_list(@since(old self), list, @layout) }

    spec written = @since(old self)
    listed = numbers[end - share..end]
    page = encode_free(@layout, @next_number(), first, listed)
    spec entry = ListPage {
      address: page.address(),
      contents: FreePage { next: first, numbers: listed },
    }

    prove own_numbers([entry] + list) == [page.number] + own_numbers(list)
    prove numbers_of(written + [page]) == numbers_of(written) + [page.number]
    spec list = [entry] + list
    first = @add(page)
    end -= share
  }

  (first, proof_only(list))
}

fn Writer.next_number(self) -> PageNumber { @numbers[@pages.size] }

fn Writer.add(edit self, take page: Page) -> Address {
  proved require @numbers.get(@pages.size) == page.number

  address = page.address()
  @pages.push(page)
  address
}

fn Writer.finish(take self) -> List<Page> {
  if @pages.size != @numbers.size { panic("the tree miscounted its changed pages") }
  take @pages
}

spec fn Writer.adds_to(self, before: Writer) -> Bool {
  @layout == before.layout
    and @numbers == before.numbers
    and @pages == before.pages + @since(before)
}

// The pages that have been written since then.
spec fn Writer.since(self, before: Writer) -> [Page] {
  @pages[min(before.pages.size, @pages.size)..]
}

// A branch with just one child wouldn't read back.
spec fn can_write(storage: Storage, layout: Layout, link: Link) -> Bool {
  node = storage.node(link)
  storage.layout == layout
    and storage.is_sound_at(link)
    and (node.level() == 0 or node.entries(layout) >= 2)
}
