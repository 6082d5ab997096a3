// A B+ tree that's searched by position. Its leaves hold the records, and are all at one depth.
//
// Each edit here has two halves, so that it's never left half done. The first is in checks.stet. It
// reads every page that the edit will touch, and fails if one is missing or damaged. The second is
// in changes/, and can't fail.
//
//   The edit          checks its pages by          and changes them in
//   set               check_path                   changes/set.stet
//   insert            check_path                   changes/insert.stet
//   append            check_append                 changes/append.stet
//   remove            plan_removal                 changes/remove.stet
//   replace           check_ends, check_branches   changes/range.stet
//   rotate            check_ends                   changes/range.stet

import ./balance { Repair, Split }
import ./cache { Cache }
import ./changes { Changes, has_one_child }
import ./changes/append { append, can_grow }
import ./changes/insert { insert }
import ./changes/range { Rebuild, are_sound, one_piece, records_in, runs_join }
import ./changes/remove { remove }
import ./changes/set { set }
import ./checks { check_append, check_branches, check_ends, check_path, plan_removal }
import ./layout { Level }
import ./node { Link, Node, PageNumber }
import ./packed { is_packed }
import ./problem { Missing, Problem }
import ./root { Root }
import ./storage { Storage, is_range, is_rotated, is_spliced, size_grows, size_is_right }

pub type Tree {
  pub readonly size: Size,
  pub readonly level: Level,
  pub readonly top: Link,
  pub readonly changes: Changes = Changes.new(),
}

pub fn Tree.empty() -> Tree {
  var changes = Changes.new()
  leaf = changes.new_leaf([])
  Tree { size: 0, level: 0, top: :changed(Box.of(leaf)), changes }
}

pub fn Tree.of(root: Root) -> Tree {
  Tree { size: root.size, level: root.level, top: :stored(root.top) }
}

pub fn Tree.set(edit self, cache: Cache, position: Size, record: [u8]) fails Missing | Problem {
  require position < @size, record.size == cache.layout.record_size
  claim if fails { identical(self, old self) }
  claim @size == old @size

  spec storage = cache.storage
  claim if succeeds and cache.is_unforged() and (old self).is_sound(storage) {
    is_spliced(
      @records(storage),
      (old self).records(storage),
      position * record.size,
      (position + 1) * record.size,
      record,
    )
      and @is_sound(storage)
      and is_permutation(@numbers(storage), (old self).numbers(storage))
  }

  claim if cache.is_unforged() and (old self).is_sound(storage) and fails Missing(missing) {
    cache.lacks(missing.pages, @numbers(storage))
  }

  claim if cache.is_current() and (old self).is_sound(storage) { never fails Problem }

  check_path(cache, @top, @level, @size, position)
  set(edit @changes, cache, edit @top, position, record)
}

pub fn Tree.insert(edit self, cache: Cache, position: Size, records: [u8]) fails Missing | Problem {
  require position <= @size
  claim if fails { identical(self, old self) }
  claim if succeeds { @size == old @size + records.size / cache.layout.record_size }

  spec storage = cache.storage
  spec at = position * cache.layout.record_size
  spec can_add_records = cache.is_unforged()
    and (old self).is_sound(storage)
    and records.size % cache.layout.record_size == 0
  claim if succeeds and can_add_records {
    is_spliced(@records(storage), (old self).records(storage), at, at, records)
      and @is_sound(storage)
      and is_permutation(@numbers(storage), (old self).numbers(storage))
  }

  claim if can_add_records and fails Missing(missing) {
    cache.lacks(missing.pages, @numbers(storage))
  }

  claim if cache.is_current()
      and can_add_records
      and old @size + records.size / cache.layout.record_size <= 1 << 56 {
    never fails Problem
  }

  proof if can_add_records { size_is_right(storage, storage.node(@top)) }
  size = Size.of(@size + records.size / cache.layout.record_size) else fail Problem.too_large
  if size == @size { return }
  check_path(cache, @top, @level, @size, position)

  is_overfull = insert(edit @changes, cache, edit @top, position, records)
  @size = size
  if is_overfull { @grow(cache, :even) }
}

pub fn Tree.append(edit self, cache: Cache, records: [u8]) fails Missing | Problem {
  claim if fails { identical(self, old self) }
  claim if succeeds { @size == old @size + records.size / cache.layout.record_size }

  spec storage = cache.storage
  spec end = old @size * cache.layout.record_size
  spec can_add_records = cache.is_unforged()
    and (old self).is_sound(storage)
    and records.size % cache.layout.record_size == 0
  claim if succeeds and can_add_records {
    is_spliced(@records(storage), (old self).records(storage), end, end, records)
      and @is_sound(storage)
      and is_permutation(@numbers(storage), (old self).numbers(storage))
  }

  claim if can_add_records and fails Missing(missing) {
    cache.lacks(missing.pages, @numbers(storage))
  }

  claim if cache.is_current()
      and can_add_records
      and old @size + records.size / cache.layout.record_size <= 1 << 56 {
    never fails Problem
  }

  claim if can_add_records and (old self).is_packed(storage) { @is_packed(storage) }

  proof if can_add_records { size_is_right(storage, storage.node(@top)) }
  size = Size.of(@size + records.size / cache.layout.record_size) else fail Problem.too_large
  if size == @size { return }
  _ = check_append(cache, @top, @level, @size, size - @size)

  is_overfull = append(edit @changes, cache, edit @top, records)
  proof if can_add_records {
    size_grows(storage, storage.node(@top), storage.node(old @top), records)
  }

  @size = size
  if is_overfull { @grow(cache, :packed) }
}

// Removes the record at a position, and returns it.
pub fn Tree.remove(edit self, cache: Cache, position: Size) -> List<u8> fails Missing | Problem {
  require position < @size
  claim if fails { identical(self, old self) } else { @size == old @size - 1 }

  spec storage = cache.storage
  spec start = position * cache.layout.record_size
  spec end = (position + 1) * cache.layout.record_size
  spec is_tree_sound = cache.is_unforged() and (old self).is_sound(storage)
  claim if succeeds and is_tree_sound {
    is_range(result, (old self).records(storage), start, end)
      and is_spliced(@records(storage), (old self).records(storage), start, end, [])
      and @is_sound(storage)
      and is_permutation(@numbers(storage), (old self).numbers(storage))
  }

  claim if is_tree_sound and fails Missing(missing) {
    cache.lacks(missing.pages, @numbers(storage))
  }

  claim if cache.is_current() and is_tree_sound { never fails Problem }

  var repairs = List<Repair>()
  _ = plan_removal(cache, @top, @level, @size, position, edit repairs)

  @size -= 1
  record = remove(edit @changes, cache, edit @top, position, repairs)

  // A merge can leave the top page with one child, which then takes its place.
  if has_one_child(cache.checked(@top)) {
    link = @take_top()
    top = @changes.take_node(cache, link)
    @top = @changes.only_child(top, cache.storage).link
    @level -= 1
  }

  record
}

// Puts records in place of those from `start` up to `end`.
pub fn Tree.replace(edit self, cache: Cache, start: Size, end: Size, records: [u8])
    fails Missing | Problem {
  require start <= end <= @size
  claim if fails { identical(self, old self) }
  claim if succeeds {
    @size == old @size - (end - start) + records.size / cache.layout.record_size
  }

  spec storage = cache.storage
  spec width = cache.layout.record_size
  spec can_add_records =
    cache.is_unforged() and (old self).is_sound(storage) and records.size % width == 0
  claim if succeeds and can_add_records {
    is_spliced(@records(storage), (old self).records(storage), start * width, end * width, records)
      and @is_sound(storage)
      and is_permutation(@numbers(storage), (old self).numbers(storage))
  }

  claim if can_add_records and fails Missing(missing) {
    cache.lacks(missing.pages, @numbers(storage))
  }

  claim if cache.is_current()
      and can_add_records
      and old @size - (end - start) + records.size / width <= 1 << 56 {
    never fails Problem
  }

  proof if can_add_records { size_is_right(storage, storage.node(@top)) }
  added = records.size / cache.layout.record_size
  size = Size.of(@size - (end - start) + added) else fail Problem.too_large
  if start == end and added == 0 { return }
  _ = cache.follow(@top, @level, @size)
  check_ends(cache, @top, @level, @size, start, end)
  check_branches(cache, @top, @level, @size, start, end)

  var (rebuild, pieces) = @take_apart(cache)
  tail = rebuild.take_last(cache, edit pieces, @size - end)
  dropped = rebuild.take_last(cache, edit pieces, end - start)
  rebuild.discard(cache, dropped)

  // Without these, the proof is only just found.
  proof {
    one_piece(storage, :leaf(records))
    runs_join(storage, pieces, [Node.leaf(records)])
    runs_join(storage, pieces + [Node.leaf(records)], tail)
    runs_join(storage, pieces, tail)
  }

  if added > 0 { pieces.push(rebuild.changes.new_leaf(records)) }
  pieces.append(tail)
  self = Tree.of_pieces(cache, rebuild, pieces, size)
}

// Has the records from `start` up to `middle` change places with those from there up to `end`.
pub fn Tree.rotate(edit self, cache: Cache, start: Size, middle: Size, end: Size)
    fails Missing | Problem {
  require start <= middle <= end <= @size
  claim if fails { identical(self, old self) }
  claim @size == old @size

  spec storage = cache.storage
  spec width = cache.layout.record_size
  spec is_tree_sound = cache.is_unforged() and (old self).is_sound(storage)
  claim if succeeds and is_tree_sound {
    is_rotated(
      @records(storage),
      (old self).records(storage),
      start * width,
      middle * width,
      end * width,
    )
      and @is_sound(storage)
      and is_permutation(@numbers(storage), (old self).numbers(storage))
  }

  claim if is_tree_sound and fails Missing(missing) {
    cache.lacks(missing.pages, @numbers(storage))
  }

  claim if cache.is_current() and is_tree_sound { never fails Problem }

  proof if is_tree_sound { size_is_right(storage, storage.node(@top)) }
  if start == middle or middle == end { return }
  check_ends(cache, @top, @level, @size, start, start)
  check_ends(cache, @top, @level, @size, middle, middle)
  check_ends(cache, @top, @level, @size, end, end)

  var (rebuild, pieces) = @take_apart(cache)
  tail = rebuild.take_last(cache, edit pieces, @size - end)
  second = rebuild.take_last(cache, edit pieces, end - middle)
  first = rebuild.take_last(cache, edit pieces, middle - start)
  proof {
    runs_join(storage, pieces, second)
    runs_join(storage, pieces + second, first)
    runs_join(storage, pieces + second + first, tail)
  }

  pieces.append(second)
  pieces.append(first)
  pieces.append(tail)
  self = Tree.of_pieces(cache, rebuild, pieces, @size)
}

// Splits an overfull top page under a new one. A large edit can add several levels.
fn Tree.grow(edit self, cache: Cache, split: Split) {
  spec storage = cache.storage
  spec is_top_splittable = cache.is_unforged() and (old self).can_split_top(storage)
  spec packs = is_top_splittable and split is :packed and (old self).is_packed(storage)
  claim @size == old @size
  claim if is_top_splittable { @is_sound(storage) and @has_all_of(old self, storage) }
  claim if packs { @is_packed(storage) }

  while cache.checked(@top).is_overfull(cache.layout) {
    invariant if is_top_splittable { @can_split_top(storage) and @has_all_of(old self, storage) }
    invariant if packs { @is_packed(storage) }

    proof if is_top_splittable { size_is_right(storage, storage.node(@top)) }
    overfull = @take_top()
    pieces = @changes.split(cache, overfull, split)
    @level += 1
    top = @changes.new_branch(@level, pieces)
    proof if is_top_splittable { size_is_right(storage, top) }
    @top = :changed(Box.of(top))
  }
}

// Hands over the tree's pages as one piece. The caller has to put a new tree in its place.
fn Tree.take_apart(edit self, cache: Cache) -> (Rebuild, List<Node>) {
  spec storage = cache.storage
  claim @size == old @size
  claim if cache.is_unforged() and (old self).is_sound(storage) {
    (rebuild, pieces) = result
    are_sound(storage, pieces)
      and records_in(storage, pieces) == (old self).records(storage)
      and is_permutation(rebuild.numbers(storage, pieces), (old self).numbers(storage))
  }

  var rebuild = Rebuild { changes: replace(edit @changes, Changes.new()) }
  top = rebuild.open(cache, @take_top())
  (rebuild, [top])
}

// Moves the top page out, since a copy would copy every changed page below it too. A tree can't be
// without one, so an empty leaf that isn't counted stands in, until the caller sets the new top.
fn Tree.take_top(edit self) -> Link { replace(edit @top, :changed(Box.of(Node.leaf([])))) }

fn Tree.of_pieces(
  cache: Cache,
  take rebuild: Rebuild,
  take pieces: List<Node>,
  size: Size,
) -> Tree {
  spec storage = cache.storage
  spec can_assemble = cache.is_unforged()
    and are_sound(storage, old pieces)
    and records_in(storage, old pieces).size == size * cache.layout.record_size
  claim result.size == size
  claim if can_assemble {
    result.is_sound(storage)
      and result.records(storage) == records_in(storage, old pieces)
      and is_permutation(result.numbers(storage), (old rebuild).numbers(storage, old pieces))
  }

  (top, level) = rebuild.assemble(cache, pieces)
  proof if can_assemble { size_is_right(storage, storage.node(top)) }
  Tree { size, level, top, changes: take rebuild.changes }
}

// All the records, end to end.
pub spec fn Tree.records(self, storage: Storage) -> [u8] { storage.records_at(@top) }

// The pages of the tree that was last committed.
pub spec fn Tree.numbers(self, storage: Storage) -> [PageNumber] { @changes.numbers(storage, @top) }

pub spec fn Tree.is_packed(self, storage: Storage) -> Bool {
  is_packed(storage, storage.node(@top))
}

// Only the top page may be less than half full.
pub spec fn Tree.is_sound(self, storage: Storage) -> Bool {
  top = storage.node(@top)
  storage.leads_to(@top, @level, @size)
    and storage.is_sound(top)
    and not top.is_overfull(storage.layout)
    and (@level == 0 or top.entries(storage.layout) >= 2)
}

// It's sound, except that its top page, which is a changed one, may be overfull.
spec fn Tree.can_split_top(self, storage: Storage) -> Bool {
  @top is :changed(_)
    and storage.leads_to(@top, @level, @size)
    and can_grow(storage, storage.node(@top))
}

// Whether it has the records of `before`, and accounts for the same stored pages.
spec fn Tree.has_all_of(self, before: Tree, storage: Storage) -> Bool {
  @records(storage) == before.records(storage)
    and is_permutation(@numbers(storage), before.numbers(storage))
}
