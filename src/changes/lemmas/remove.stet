// Why the repairs that are planned for a removal are the right ones.

part of remove

// A repair at a higher level doesn't affect those below it.
pub proof fn plan_grows(cache: Cache, link: Link, position: Size, repairs: [Repair], next: Repair) {
  require is_planned(cache, link, position, repairs),
    cache.storage.node(link).level() <= repairs.size
  decreases cache.storage.node(link).level()
  claim is_planned(cache, link, position, repairs + [next])
  claim entries_left(cache, link, repairs + [next]) == entries_left(cache, link, repairs)

  if cache.storage.node(link) is :branch(branch) {
    (index, offset) = branch.locate(position)
    plan_grows(cache, branch.children()[index].link, offset, repairs, next)
  }
}

// Whatever is called for leaves the child, and any neighbor that it involves, balanced.
proof fn call_is_right(cache: Cache, branch: Branch, index: Size, edited: Child, repair: Repair?) {
  spec entries = edited.node().entries(cache.layout)

  require cache.is_unforged(), cache.storage.is_sound(:branch(branch)), index < branch.links.size
  require edited.link is :changed(_), is_usable(cache, edited.link, branch.level - 1)
  require entries <= cache.storage.node(branch.links[index]).entries(cache.layout) <= entries + 1
  require is_called_for(cache, branch, index, entries, repair)

  claim if repair is some(chosen) {
    can_repair(cache, branch.level, branch.children().with_item_at(index, edited), index, chosen)
  } else {
    edited.node().is_balanced(cache.layout)
  }

  child_is_in_place(cache.storage, branch, index)
  if index > 0 {
    prove cache.storage.is_sound_child(branch.level, branch.children()[index - 1])
  }

  if index + 1 < branch.links.size {
    prove cache.storage.is_sound_child(branch.level, branch.children()[index + 1])
  }
}
