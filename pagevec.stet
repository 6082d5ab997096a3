// A list of fixed-size records that may be larger than memory, and is edited by position.
//
// It's kept in fixed-size pages, which the caller loads and stores. An operation either finishes or
// names the pages that it needs, and the caller supplies those and tries again.
//
// What all operations or all edits promise is said once, below `Vector` and in `may_answer`. The
// words that the claims use, such as `records` and `is_sound`, are defined at the end.

pub module

import ./src/cache { Cache }
import ./src/commit
import ./src/layout { Layout }
import ./src/node
import ./src/packed
import ./src/page
import ./src/problem { Missing }
import ./src/reading { read_range }
import ./src/root
import ./src/runs { RunId, Runs }
import ./src/space { Space }
import ./src/storage {
  Storage, is_moved, is_range, is_spliced, no_pages, page_is_intact, size_is_right,
}
import ./src/tree { Tree }
import ./src/version {
  Version, list_page_is_apart, next_is_stored, outlasts_a_crash, storing_is_enough,
}

pub type Commit = commit.Commit
pub type Page = page.Page
pub type PageNumber = node.PageNumber
pub type Problem = problem.Problem
pub type Root = root.Root
pub type StoredPages = storage.StoredPages

// The size of `Root.to_bytes()`.
pub const root_size = root.root_size

// How many bytes of unchanged pages a vector keeps between operations, unless it's told otherwise.
pub const default_cache_bytes = 64 << 20

// An operation that needs pages has changed nothing. Supply them all, and call it again.
pub type Outcome<T> = done(T) | needs(List<PageNumber>)

// It can't be copied, since two copies would pick the same numbers for different pages.
pub unique type Vector {
  tree: Tree,
  cache: Cache,
  space: Space,
  committed: Root?,  // This is none until the first commit is confirmed.
  pending: Pending? = none,
  runs: Runs = Runs.new(),
}
  claim @space.is_of(@committed)
  claim @cache.run == @runs.current
  // Only `commit` and `confirm` touch these. `run` does whatever its operation does.
  claim every pub method except [commit, confirm, run] {
    @committed == old @committed
      and identical(@pending, old @pending)
      and identical(@cache.storage, old @cache.storage)
  }
  // A call leaves the vector in the run that it was in before, or in none.
  claim every pub method { @runs.current == old @runs.current }
  // Once a call has finished in a run, no other can undo that.
  claim every pub method except [run] { @is_run_spent() or not (old self).is_run_spent() }
  // Nothing but a bad page from the caller can put it out of order.
  claim every pub method except [supply, run] { @is_as_good_as(old self) }
  // A call that fails has changed nothing.
  claim every pub method except [run] {
    if fails { identical(self, old self) }
  }
  // Every edit makes these two refusals before any other.
  claim every pub method except [supply, run, confirm, get, read, commit] {
    if old @pending is not none { fails :commit_pending }
  }
  claim every pub method except [supply, run, confirm, get, read, commit] {
    if old @pending is none and (old self).is_run_spent() { fails :second_call }
  }

// A commit that the caller has been given, the pages that it writes or frees, and what the storage
// holds once it's stored.
type Pending { root: Root, outdated: List<PageNumber>, stored: ProofOnly<StoredPages> }

// Makes an empty vector. All three sizes are in bytes.
pub fn Vector.new(
  record_size: Int,
  page_size: Int = 4096,
  cache_bytes: Size = default_cache_bytes,
) -> Vector fails Problem {
  claim succeeds == (72 <= page_size < 1 << 32 and 1 <= record_size <= page_size - 12)
  claim if succeeds {
    result.record_size() == record_size and result.page_size() == page_size
  }

  claim if succeeds {
    result.is_current() and result.records().is_empty() and result.is_packed()
  }

  claim if succeeds { not result.is_in_run() }

  layout = Layout.of(page_size, record_size) else fail :bad_layout
  Vector {
    tree: Tree.empty(),
    cache: Cache.new(layout, cache_bytes),
    space: Space.empty(),
    committed: none,
  }
}

// Opens the vector as it was at a commit. It asks for pages only when an operation needs them.
//
// `stored` is what the storage holds. Only claims read it, so leave it out unless you prove your
// own.
pub fn Vector.open(
  committed: Root,
  cache_bytes: Size = default_cache_bytes,
  stored: ProofOnly<StoredPages> = no_pages(),
) -> Vector {
  claim identical(result.base(), Version.of(committed, stored)) and not result.is_in_run()
  claim if result.base().is_intact() {
    result.is_current() and result.records() == result.base().records()
  }

  claim if result.base().is_intact() and result.base().is_packed() { result.is_packed() }

  Vector {
    tree: Tree.of(committed),
    cache: Cache.of(committed, cache_bytes, stored),
    space: Space.of(committed),
    committed,
  }
}

// The number of records.
pub fn Vector.size(self) -> Size {
  claim if @is_sound() { result * @record_size() == @records().size }

  proof if @is_sound() {
    size_is_right(@cache.storage, @cache.storage.node(@tree.top))
  }

  @tree.size
}

pub fn Vector.page_size(self) -> Size { @cache.layout.page_size }

pub fn Vector.record_size(self) -> Size { @cache.layout.record_size }

// How many pages have changed since the last commit. They stay in memory until the next.
pub fn Vector.changed_pages(self) -> Size { @tree.changes.changed_pages }

// How many of the supplied pages are still in memory.
pub fn Vector.cached_pages(self) -> Size { @cache.size() }

// Gives the vector a page as it was stored. It may be one that no operation has asked for yet. No
// page is dropped until an operation finishes, so retries get there however small the cache is.
pub fn Vector.supply(edit self, number: PageNumber, bytes: [u8]) fails Problem {
  claim identical(@tree, old @tree)
  claim if (old self).is_sound() and not @cache.storage.is_forgery(number, bytes) { @is_sound() }
  claim if (old self).is_current() and @cache.storage.holds(number, bytes) { @is_current() }

  // A page that was asked for is accepted, and leaves fewer that could be. So retries come to an
  // end.
  claim if (old self).is_sound()
      and (old self).lacks(number)
      and @cache.storage.holds(number, bytes) {
    succeeds and @unloaded_pages() < (old self).unloaded_pages()
  }

  claim @unloaded_pages() <= (old self).unloaded_pages()

  proof if @is_sound() {
    next_is_stored(@base(), @space)
    if @space.next() is not none { list_page_is_apart(@base(), @space.loaded_pages().size) }
    if @committed is some(last) and @base().tree_pages().has(number) {
      page_is_intact(@cache.storage, Tree.of(last).top, number)
    }
  }

  if @space.is_next(number) {
    @space.supply_next(@cache.layout, bytes)
  } else {
    @cache.supply(number, bytes)
  }
}

// Tries one operation until it finishes, and calls `load` for each page that it needs. If a page
// that was cached before the run turns out to be wrong, that's loaded too, but only once.
//
// Each try starts `operation` over. So once a call has finished inside the run, any other fails
// with `:second_call`. src/runs.stet has the rules.
pub fn Vector.run<T: Owned, E>(
  edit self,
  load: fn(PageNumber) -> List<u8> fails E | Problem,
  operation: fn(edit Vector) -> Outcome<T> fails E | Problem,
) -> T fails E | Problem {
  outer = @runs.begin()
  @cache.run = @runs.current
  value = @retry(load, operation) catch failure {
    @end_run(outer)
    fail failure
  }

  @end_run(outer)
  value
}

fn Vector.retry<T: Owned, E>(
  edit self,
  load: fn(PageNumber) -> List<u8> fails E | Problem,
  operation: fn(edit Vector) -> Outcome<T> fails E | Problem,
) -> T fails E | Problem {
  loop {
    match take operation(edit self) {
      :done(value) => return value
      :needs(numbers) => {
        @runs.join()
        @cache.run = @runs.current
        for number in numbers { @supply(number, load(number)) }
      }
    }
  }
}

fn Vector.end_run(edit self, outer: RunId?) {
  @runs.end(outer)
  @cache.run = @runs.current
}

// Returns the record at a position. Like every operation, it trims the cache when it finishes.
pub fn Vector.get(edit self, position: Int) -> Outcome<List<u8>> fails Problem {
  claim terminates
  claim if (old self).is_run_spent() { fails :second_call }
  claim if succeeds { @may_answer(result, old self) }
  claim identical(@tree, old @tree)
  claim if (old self).is_sound() and succeeds and result is :done(record) {
    @has_at(position, 1, record)
  }

  claim if (old self).is_ready() { succeeds == (0 <= position < @size()) }

  @read(position, 1)
}

// Returns `count` records from a position on, end to end.
pub fn Vector.read(edit self, position: Int, count: Int) -> Outcome<List<u8>> fails Problem {
  claim terminates
  claim if (old self).is_run_spent() { fails :second_call }
  claim if succeeds { @may_answer(result, old self) }
  claim identical(@tree, old @tree)
  claim if (old self).is_sound() and succeeds and result is :done(records) {
    @has_at(position, count, records)
  }

  claim if (old self).is_ready() { succeeds == (0 <= position <= position + count <= @size()) }

  if @runs.is_spent { fail :second_call }
  if not @has_range(position, count) { fail :out_of_range }
  records = read_range(@tree, @cache, position, position + count) catch Missing(missing) {
    return :needs(missing.pages)
  }

  @finish_call()
  :done(records)
}

// Replaces the record at a position.
pub fn Vector.set(edit self, position: Int, record: [u8]) -> Outcome<()> fails Problem {
  claim if succeeds { @may_answer(result, old self) }
  claim @size() == (old self).size()
  claim if (old self).is_sound() and succeeds and result is :done(_) {
    @is_edit_of(old self, position, 1, record)
  }

  claim if (old self).is_ready() and old @pending is none {
    succeeds == (0 <= position < @size() and record.size == @record_size())
  }

  @check_editable()
  if not 0 <= position < @size() { fail :out_of_range }
  if record.size != @record_size() { fail :wrong_record_size }
  @edit_tree((edit tree, cache) => tree.set(cache, position, record))
}

// Inserts any number of records, given end to end, so that the first is at `position`. At the
// vector's size, it's an append.
pub fn Vector.insert(edit self, position: Int, records: [u8]) -> Outcome<()> fails Problem {
  claim if succeeds { @may_answer(result, old self) }
  claim if succeeds and result is :done(_) {
    (@size() - (old self).size()) * @record_size() == records.size
  }

  claim if (old self).is_sound() and succeeds and result is :done(_) {
    @is_edit_of(old self, position, 0, records)
  }

  claim if (old self).is_ready() and old @pending is none {
    succeeds == (0 <= position <= (old self).size() and (old self).can_take(records))
  }

  claim if (old self).is_packed() and position == (old self).size() { @is_packed() }

  if position == @size() { return @append(records) }
  @check_editable()
  if not 0 <= position < @size() { fail :out_of_range }
  if records.size % @record_size() != 0 { fail :wrong_record_size }
  @edit_tree((edit tree, cache) => tree.insert(cache, position, records))
}

// Adds any number of records at the end. It fills the last pages before it takes a new one, so a
// vector that's built only by appending has the fewest pages that can hold it.
pub fn Vector.append(edit self, records: [u8]) -> Outcome<()> fails Problem {
  claim if succeeds { @may_answer(result, old self) }
  claim if (old self).is_sound() and succeeds and result is :done(_) {
    @is_edit_of(old self, (old self).size(), 0, records)
  }

  claim if (old self).is_ready() and old @pending is none {
    succeeds == (old self).can_take(records)
  }

  claim if (old self).is_packed() { @is_packed() and @has_fewest_pages() }

  @check_editable()
  if records.size % @record_size() != 0 { fail :wrong_record_size }
  @edit_tree((edit tree, cache) => tree.append(cache, records))
}

// Removes the record at a position, and returns it.
pub fn Vector.remove(edit self, position: Int) -> Outcome<List<u8>> fails Problem {
  claim if succeeds { @may_answer(result, old self) }
  claim if succeeds and result is :done(_) { @size() == (old self).size() - 1 }
  claim if (old self).is_sound() and succeeds and result is :done(record) {
    (old self).has_at(position, 1, record) and @is_edit_of(old self, position, 1, [])
  }

  claim if (old self).is_ready() and old @pending is none {
    succeeds == (0 <= position < (old self).size())
  }

  @check_editable()
  if not 0 <= position < @size() { fail :out_of_range }
  @edit_tree((edit tree, cache) => tree.remove(cache, position))
}

// Removes `count` records from a position on. It loads the pages around the range's ends and the
// branches inside it, but not the leaves that it drops.
pub fn Vector.cut(edit self, position: Int, count: Int) -> Outcome<()> fails Problem {
  claim if succeeds { @may_answer(result, old self) }
  claim if (old self).is_sound() and succeeds and result is :done(_) {
    @is_edit_of(old self, position, count, [])
  }

  claim if (old self).is_ready() and old @pending is none {
    succeeds == (0 <= position <= position + count <= (old self).size())
  }

  @replace(position, count, [])
}

// Puts any number of records, given end to end, in place of `count` from a position on. It loads
// what cutting those would.
pub fn Vector.replace(edit self, position: Int, count: Int, records: [u8]) -> Outcome<()>
    fails Problem {
  claim if succeeds { @may_answer(result, old self) }
  claim if (old self).is_sound() and succeeds and result is :done(_) {
    @is_edit_of(old self, position, count, records)
  }

  claim if (old self).is_ready() and old @pending is none {
    succeeds
      == (0 <= position <= position + count <= (old self).size()
        and records.size % @record_size() == 0
        and (old self).size() - count + records.size / @record_size() <= 1 << 56)
  }

  @check_editable()
  if not @has_range(position, count) { fail :out_of_range }
  if records.size % @record_size() != 0 { fail :wrong_record_size }
  @edit_tree((edit tree, cache) => tree.replace(cache, position, position + count, records))
}

// Takes out `count` records from a position on, and puts them back so that the first is at `to` in
// the resulting list. It loads only the pages around the block's ends and its new place.
pub fn Vector.move(edit self, position: Int, count: Int, to: Int) -> Outcome<()> fails Problem {
  claim if succeeds { @may_answer(result, old self) }
  claim @size() == (old self).size()
  claim if (old self).is_sound() and succeeds and result is :done(_) {
    @is_move_of(old self, position, count, to)
  }

  claim if (old self).is_ready() and old @pending is none {
    succeeds
      == (0 <= position <= position + count <= (old self).size()
        and 0 <= to <= (old self).size() - count)
  }

  @check_editable()
  if not @has_range(position, count) or not @has_range(to, count) { fail :out_of_range }

  // The block changes places with the records that it passes.
  (start, middle, end) = if to < position {
    (to, position, position + count)
  } else {
    (position, position + count, to + count)
  }

  @edit_tree((edit tree, cache) => tree.rotate(cache, start, middle, end))
}

fn Vector.check_editable(self) fails Problem {
  if @pending is not none { fail :commit_pending }
  if @runs.is_spent { fail :second_call }
}

// Makes an edit whose arguments are valid, unless it needs pages.
fn Vector.edit_tree<T: Owned>(
  edit self,
  change: fn(edit Tree, Cache) -> T fails Missing | Problem,
) -> Outcome<T> fails Problem {
  value = change(edit @tree, @cache) catch Missing(missing) { return :needs(missing.pages) }
  @finish_call()
  :done(value)
}

fn Vector.finish_call(edit self) {
  @runs.finish_call()
  @cache.trim()
}

fn Vector.has_range(self, position: Int, count: Int) -> Bool {
  position >= 0 and 0 <= count <= @size() - position
}

// Returns the pages to store, the root to record after them, and the pages that are then free. Like
// any operation it may need pages, which are those of the free list.
//
// Until `confirm` is called, the storage may hold either root, so edits are refused. Reads still
// work, and calling this again returns the same commit, for another try at storing it.
pub fn Vector.commit(edit self) -> Outcome<Commit> fails Problem {
  claim terminates
  claim if (old self).is_run_spent() { fails :second_call }
  claim if succeeds { @may_answer(result, old self) }
  claim identical(@tree, old @tree) and @committed == old @committed
  claim if fails and not (old self).is_run_spent() {
    fails :too_large and commit.is_near_limit(@tree, @space, @committed)
  }

  // It writes only where the last confirmed root says that nothing is in use.
  claim if succeeds and result is :done(next) {
    every written in next.pages { @space.is_unused(written.number) }
  }

  claim if succeeds and result is :done(next) {
    @pending is some(pending) and pending.root == next.root
  }

  // It overwrites nothing that the last root leads to. Wherever it's cut short, that root still
  // names an intact vector, and once its pages are stored, the new root names one with today's
  // records.
  claim if (old self).is_sound() and succeeds and result is :done(next) {
    @base().has_room_for(next.pages)
      and @base().outlasts(next.pages)
      and @base()
        .leads_to(next.root, next.pages, next.freed, @records(), @tree.is_packed(@cache.storage))
  }

  claim if succeeds and result is :done(next) {
    @pending is some(pending)
      and identical(pending.stored, @cache.storage.with_pages(next.pages).pages)
  }

  claim identical(@cache.storage, old @cache.storage)

  if @runs.is_spent { fail :second_call }
  prepared = commit.prepare(
    @tree, @space, @cache.layout, @committed, @cache.storage,
  ) catch Missing(missing) {
    return :needs(missing.pages)
  }

  proof if @is_sound() {
    outlasts_a_crash(@base(), prepared.pages)
    storing_is_enough(
      @base(),
      prepared.root,
      prepared.pages,
      prepared.freed,
      @records(),
      @tree.is_packed(@cache.storage),
    )
  }

  @pending = Pending {
    root: prepared.root,
    outdated: prepared.pages.map(each_page => each_page.number) + prepared.freed,
    stored: proof_only(@cache.storage.with_pages(prepared.pages).pages),
  }

  @finish_call()
  :done(prepared)
}

// Says that a commit's pages and then its root have reached the storage.
pub fn Vector.confirm(edit self, recorded: Root) fails Problem {
  claim succeeds == (old @pending is some(pending) and pending.root == recorded)
  claim if succeeds { @committed == recorded and @pending is none }
  claim if (old self).is_sound() { @records() == (old self).records() }
  claim if (old self).is_packed() { @is_packed() }
  claim if succeeds and old @pending is some(pending) {
    identical(@cache.storage.pages, pending.stored)
  }

  pending = @pending else fail :wrong_root
  if pending.root != recorded { fail :wrong_root }
  @cache.forget(pending.outdated, pending.stored)
  @tree = Tree.of(recorded)
  @space = Space.of(recorded)
  @committed = recorded
  @pending = none
}

// The plain list that a vector stands for: all of its records, end to end, loaded or not.
pub spec fn Vector.records(self) -> [u8] { @tree.records(@cache.storage) }

// Whether these are the `count` records from a position on.
pub spec fn Vector.has_at(self, position: Int, count: Int, records: [u8]) -> Bool {
  is_range(records, @records(), position * @record_size(), (position + count) * @record_size())
}

// The tree and the last version are in order, and no page that was supplied is a forgery.
pub spec fn Vector.is_sound(self) -> Bool {
  @base().is_base_of(@tree, @space)
    and @cache.is_unforged()
    and if @pending is some(pending) { pending.is_sound(@cache.storage, @tree) } else { true }
}

// The version that was last confirmed, or opened.
spec fn Vector.base(self) -> Version { Version { storage: @cache.storage, root: @committed } }

spec fn Pending.is_sound(self, before: Storage, tree: Tree) -> Bool {
  next = Version { storage: Storage { layout: before.layout, pages: @stored }, root: @root }
  next.is_intact()
    and next.records() == tree.records(before)
    and (next.is_packed() or not tree.is_packed(before))
    and next.storage.differs_only_at(before, @outdated)
}

// It's sound, and each page that was supplied is the one that's stored.
pub spec fn Vector.is_current(self) -> Bool { @is_sound() and @cache.is_current() }

pub spec fn Vector.is_in_run(self) -> Bool { @runs.current is not none }

// It's inside a run in which a call has finished.
pub spec fn Vector.is_run_spent(self) -> Bool { @runs.is_spent }

// It's current, and a call wouldn't be the second of a run.
pub spec fn Vector.is_ready(self) -> Bool { @is_current() and not @is_run_spent() }

// Whether its records are those of `before`, with `added` in place of `count` from a position on.
pub spec fn Vector.is_edit_of(
  self,
  before: Vector,
  position: Int,
  count: Int,
  added: [u8],
) -> Bool {
  is_spliced(
    @records(),
    before.records(),
    position * @record_size(),
    (position + count) * @record_size(),
    added,
  )
}

// Whether its records are those of `before`, with `count` of them from a position on taken out, and
// put back at `to`.
pub spec fn Vector.is_move_of(self, before: Vector, position: Int, count: Int, to: Int) -> Bool {
  width = @record_size()
  is_moved(@records(), before.records(), position * width, (position + count) * width, to * width)
}

// It's sound, and in the shape that appending alone gives.
pub spec fn Vector.is_packed(self) -> Bool {
  claim if result { @has_fewest_pages() } by {
    packed.packed_is_fewest(@cache.storage, @cache.storage.node(@tree.top))
  }

  @is_sound() and @tree.is_packed(@cache.storage)
}

// It has as few leaves as can hold its records, and as few branches as can hold each level.
pub spec fn Vector.has_fewest_pages(self) -> Bool {
  packed.has_fewest_pages(@cache.storage, @cache.storage.node(@tree.top))
}

// It's still sound if it was, and still current if it was.
pub spec fn Vector.is_as_good_as(self, before: Vector) -> Bool {
  (@is_sound() or not before.is_sound()) and (@is_current() or not before.is_current())
}

// Whether these are whole records, and would leave it with no more than 2^56.
pub spec fn Vector.can_take(self, records: [u8]) -> Bool {
  records.size % @record_size() == 0 and @size() + records.size / @record_size() <= 1 << 56
}

// What every operation promises of its answer. One that finishes spends any run that it's in, and
// one that asks for pages has changed nothing. Each has to claim this for itself, since a claim on
// every method can't name `result`.
pub spec fn Vector.may_answer<T>(self, outcome: Outcome<T>, before: Vector) -> Bool {
  match outcome {
    :done(_) => @is_run_spent() == @is_in_run()
    :needs(numbers) => identical(self, before) and @may_ask_for(numbers)
  }
}

// A sound vector asks for at least one page, and only for those that it lacks.
pub spec fn Vector.may_ask_for(self, numbers: [PageNumber]) -> Bool {
  not @is_sound() or (numbers.size > 0 and every number in numbers { @lacks(number) })
}

// Whether this is a page of the last version's tree that isn't loaded, or the next of its free
// list.
pub spec fn Vector.lacks(self, number: PageNumber) -> Bool {
  (@base().tree_pages().has(number) and not @cache.has(number)) or @space.is_next(number)
}

// How many of the last version's pages aren't loaded.
pub spec fn Vector.unloaded_pages(self) -> Int {
  @base().tree_pages().count(number => not @cache.has(number))
    + max(@base().free_list().size - @space.loaded_pages().size, 0)
}
