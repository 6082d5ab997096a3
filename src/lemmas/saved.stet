// Why writing a branch's children, and then the branch, saves it.

part of saved

// A tree depends only on the pages that it reaches.
pub proof fn tree_is_kept(after: Storage, before: Storage, link: Link) {
  require before.is_sound_at(link), follows(after, before, before.numbers_at(link), [])
  decreases (before.node(link).level(), 1, 0)
  claim identical(after.node(link), before.node(link)) and after.is_sound_at(link)
  claim after.records_at(link) == before.records_at(link)
  claim after.numbers_at(link) == before.numbers_at(link)
  claim is_as_packed(after, after.node(link), before, before.node(link))

  if before.node(link) is :branch(branch) {
    children_are_kept(after, before, branch.level, branch.children())
  }

  page_is_as_packed(after, before.node(link), before, before.node(link))
}

proof fn children_are_kept(after: Storage, before: Storage, level: Level, children: [Child]) {
  require every child in children { before.is_sound_child(level, child) }
  require follows(after, before, before.numbers_below(level, children), [])
  decreases (level, 0, children.size)
  claim every child in children { after.is_sound_child(level, child) }
  claim after.records_below(level, children) == before.records_below(level, children)
  claim after.numbers_below(level, children) == before.numbers_below(level, children)
  claim are_as_packed(after, children, before, children)

  if children.last() is some(last) {
    rest = children[..children.size - 1]
    children_are_kept(after, before, level, rest)
    tree_is_kept(after, before, last.link)
  }
}

pub proof fn stored_is_saved(storage: Storage, address: Address) {
  require storage.is_sound_at(:stored(address))
  claim is_saved(storage, :stored(address), address, [])

  link = Link.stored(address)
  prove every after: Storage {
    if follows(after, storage, storage.numbers_at(link), []) {
      is_copy(after, address, storage, link, [])
    }
  } by {
    tree_is_kept(after, storage, link)
  }
}

pub proof fn leaf_is_saved(storage: Storage, link: Link, page: Page) {
  require link is :changed(_), storage.is_sound_at(link), storage.node(link) is :leaf(_)
  require contents_of(page, storage.layout) is some(:node(:leaf(found)))
    and found == storage.node(link).bytes()
  claim is_saved(storage, link, page.address(), [page])
}

pub proof fn child_is_saved(
  storage: Storage,
  level: Level,
  children: [Child],
  saved: [StoredChild],
  pages: [Page],
  child: Child,
  address: Address,
  more: [Page],
) {
  spec all_saved = saved + [StoredChild { size: child.size, address }]

  require are_saved(storage, level, children, saved, pages)
  require storage.is_sound_child(level, child), is_saved(storage, child.link, address, more)

  claim are_saved(storage, level, children + [child], all_saved, pages + more)

  copied = Child { size: child.size, link: :stored(address) }
  prove identical(as_children(all_saved), as_children(saved) + [copied])
  prove numbers_of(pages + more) == numbers_of(pages) + numbers_of(more)
  children_join(storage, level, children, [child])
  one_child(storage, level, child)
  prove every after: Storage {
    if follows(after, storage, storage.numbers_below(level, children + [child]), pages + more) {
      are_copies(after, as_children(all_saved), storage, level, children + [child], pages + more)
    }
  } by {
    prove after.is_sound_child(level, copied)
    children_join(after, level, as_children(saved), [copied])
    one_child(after, level, copied)
    child_is_as_packed(after, as_children(saved), copied, storage, children, child)
  }
}

pub proof fn branch_is_saved(
  storage: Storage,
  link: Link,
  branch: Branch,
  saved: [StoredChild],
  pages: [Page],
  page: Page,
) {
  require link is :changed(_),
    storage.is_sound_at(link),
    identical(storage.node(link), :branch(branch))
  require saved.size == branch.links.size,
    are_saved(storage, branch.level, branch.children(), saved, pages)
  require contents_of(page, storage.layout) is some(:node(:branch(found)))
    and found.level == branch.level
    and has_children(found, saved)
  claim is_saved(storage, link, page.address(), pages + [page])

  if contents_of(page, storage.layout) is some(:node(:branch(found))) {
    prove found.is_counted()
    prove identical(found.children(), as_children(saved))
    prove numbers_of(pages + [page]) == numbers_of(pages) + [page.number]
    prove every after: Storage {
      if follows(after, storage, storage.numbers_at(link), pages + [page]) {
        is_copy(after, page.address(), storage, link, pages + [page])
      }
    } by {
      prove after.holds(page.number, page.bytes)
      prove after.has(:stored(page.address()))
        and identical(after.node(:stored(page.address())), :branch(found))
      prove follows(after, storage, storage.numbers_below(branch.level, branch.children()), pages)
      prove are_copies(after, as_children(saved), storage, branch.level, branch.children(), pages)
      sizes_agree(after, :branch(found), storage, :branch(branch))
      page_is_as_packed(after, :branch(found), storage, :branch(branch))
    }
  }
}

// Two sound pages that have the same records below them have the same size.
proof fn sizes_agree(after: Storage, copied: Node, before: Storage, node: Node) {
  require after.layout == before.layout, after.is_sound(copied), before.is_sound(node)
  require after.records(copied) == before.records(node)
  claim copied.size(after.layout) == node.size(before.layout)

  size_is_right(after, copied)  // Each size is the number of bytes over the size of a record,
  size_is_right(before, node)   // and both have the same bytes.
}

// So a branch that's written isn't one that `decode` refuses.
pub proof fn has_a_record(storage: Storage, level: Level, child: Child) {
  require storage.is_sound_child(level, child)
  decreases level
  claim child.size > 0

  if storage.node(child.link) is :branch(branch) {
    has_a_record(storage, branch.level, branch.children()[branch.links.size - 1])
  }
}
