// How a branch's running totals relate to its children's sizes.

part of node

pub proof fn starts_are_sums(branch: Branch, index: Size) {
  require branch.is_counted(), index <= branch.links.size
  claim branch.start(index) == total_size(branch.children()[..index])

  if index > 0 { starts_are_sums(branch, index - 1) }
}

// Adding to the running totals from one child on changes the size of just that child.
pub proof fn resizes_child(before: Branch, after: Branch, index: Size, change: Int) {
  require before.is_counted(), index < before.links.size, before.child_size(index) + change >= 0
  require after.ends.size == before.ends.size, after.links.size == before.links.size
  require every at, end in after.ends {
    end == before.ends[at] + if at < index { 0 } else { change }
  }

  require every at, link in after.links { at == index or identical(link, before.links[at]) }
  claim after.is_counted()
    and after.children()[index].size == before.children()[index].size + change
  claim identical(
    after.children(),
    before.children()[..index] + [after.children()[index]] + before.children()[index + 1..],
  )
}
