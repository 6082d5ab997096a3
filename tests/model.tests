// Runs the same steps on a vector and on a plain list, through commits and crashes, and audits the
// storage after each of those.

import pagevec { Commit, Outcome, Problem, Root, Vector }
import random
import ./audit { Audit, audit }
import /test/helpers/memory_storage { Storage, discard_freed, store_pages }

// A position, or the length of a range, is taken modulo the number that there are to choose from.
type Step =
  | insert(position: u16, count: u8)
  | append(count: u8)
  | set(position: u16)
  | remove(position: u16, count: u8)
  | cut(position: u16, count: u16)
  | replace(position: u16, count: u16, added: u8)
  | move(position: u16, count: u16, to: u16)
  | read(position: u16, count: u8)
  | read_ahead
  | commit
  | commit_at_second_try(seed: u8)
  | crash_while_storing(seed: u8)
  | crash_before_confirming
  | crash

// With these, a leaf holds from 1 to 30 records, and a branch 3, 4 or 5 children.
table Shape   | page_size: Int | record_size: Int | cache_pages: Size {
  one_record  | 72             | 60               | 3
  two_records | 92             | 33               | 1000
  odd_leaves  | 72             | 20               | 0
  even_leaves | 112            | 25               | 12
  wide_leaves | 73             | 2                | 1000
}

fn Shape.cache_bytes(self) -> Size { @cache_pages * @page_size }

fn Shape.new_vector(self) -> Vector { Vector.new(@record_size, @page_size, @cache_bytes()) }

type World {
  shape: Shape,
  vector: Vector,
  storage: Storage = Map(),
  root: List<u8>? = none,
  stored: Audit = Audit {},  // What that root leads to.
  list: List<u16> = [],      // The model. Each item stands for a record.
  committed_list: List<u16> = [],
  last_item: u16 = 0,
}

fn World.new(shape: Shape) -> World { World { shape, vector: shape.new_vector() } }

fn World.take_step(edit self, step: Step) {
  match step {
    :insert(pick, count) => @insert(Int(pick) % (@list.size + 1), count)
    :append(count) => @insert(@list.size, count)
    :set(pick) => if not @list.is_empty() { @set(Int(pick) % @list.size) }
    :remove(pick, count) => for _ in 0..min(count, @list.size) { @remove(Int(pick) % @list.size) }
    :cut(pick, length) => {
      (position, count) = @range(pick, length)
      @cut(position, count)
    }
    :replace(pick, length, added) => {
      (position, count) = @range(pick, length)
      @replace(position, count, added)
    }
    :move(pick, length, to) => {
      (position, count) = @range(pick, length)
      @move(position, count, Int(to) % (@list.size - count + 1))
    }
    :read(pick, count) => {
      position = Int(pick) % (@list.size + 1)
      @read(position, min(count, @list.size - position))
    }
    :read_ahead => @read_ahead()
    :commit => @vector.confirm(@store_commit().root)
    :commit_at_second_try(seed) => {
      first = @prepare_commit()
      @store_in_part(first, seed)
      @read_ahead()
      expect @store_commit() == first
      @vector.confirm(first.root)
    }
    :crash_while_storing(seed) => {
      @store_in_part(@prepare_commit(), seed)
      @restart()
    }
    :crash_before_confirming => {
      _ = @store_commit()
      @restart()
    }
    :crash => @restart()
  }

  expect @vector.size() == @list.size and @vector.cached_pages() <= @shape.cache_pages
}

fn World.range(self, pick: Int, length: Int) -> (Int, Int) {
  position = pick % (@list.size + 1)
  (position, length % (@list.size - position + 1))
}

fn World.insert(edit self, position: Int, count: Int) {
  items = List.filled_by(count, _ => @new_item())
  records = @records(items)
  @run((edit v) => v.insert(position, records))
  @list.replace_range(position, position, items)
}

fn World.set(edit self, position: Int) {
  @list[position] = @new_item()
  record = @records([@list[position]])
  @run((edit v) => v.set(position, record))
}

fn World.remove(edit self, position: Int) {
  removed = @list.remove(position)
  expect @run((edit v) => v.remove(position)) == @records([removed])
}

fn World.cut(edit self, position: Int, count: Int) {
  @run((edit v) => v.cut(position, count))
  @list.remove_range(position, position + count)
}

fn World.replace(edit self, position: Int, count: Int, added: Int) {
  items = List.filled_by(added, _ => @new_item())
  records = @records(items)
  @run((edit v) => v.replace(position, count, records))
  @list.replace_range(position, position + count, items)
}

fn World.move(edit self, position: Int, count: Int, to: Int) {
  @run((edit v) => v.move(position, count, to))
  block = copy @list[position..position + count]
  @list.remove_range(position, position + count)
  @list.replace_range(to, to, block)
}

fn World.read(edit self, position: Int, count: Int) {
  expect @run((edit v) => v.read(position, count)) == @records(@list[position..position + count])
}

// Supplies all that the storage holds, though nothing asked for it. Only a page that's out of use
// may be refused, since a crash can have torn it.
fn World.read_ahead(edit self) {
  for number, bytes in @storage {
    @vector.supply(number, bytes) catch problem {
      expect problem == :damaged(number) and not @stored.reachable.has(number)
    }
  }

  // The cache is only trimmed when an operation finishes.
  @read(0, 0)
}

fn World.prepare_commit(edit self) -> Commit {
  commit = @run((edit v) => v.commit())
  for index, page in commit.pages {
    expect not @stored.reachable.has(page.number)
    expect index == 0 or commit.pages[index - 1].number < page.number
  }

  commit
}

fn World.store_commit(edit self) -> Commit {
  commit = @prepare_commit()
  store_pages(edit @storage, commit)
  @root = commit.root.to_bytes()
  @committed_list = @list

  // The audit fails if it needs a freed page. The storage keeps them, to be read ahead.
  var in_use = copy @storage
  discard_freed(edit in_use, commit)
  before = replace(edit @stored, audit(in_use, commit.root.to_bytes()))
  expect @stored.records == @records(@list)
  expect commit.freed == before.reachable.difference(@stored.reachable).keys().sorted()
  expect commit.pages.all(page => @stored.reachable.has(page.number))
  expect @stored.reachable.difference(before.reachable).keys().sorted()
    == commit.pages.map(page => page.number)

  // The storage grows only when every page that was free has been used.
  if commit.root.page_count > before.reachable.size + before.free.size {
    expect @stored.reachable.has_all(before.free)
  }

  commit
}

// Each page is stored, torn or left out.
fn World.store_in_part(edit self, commit: Commit, seed: u8) {
  var rng = random.new(seed)
  for page in commit.pages {
    match rng.below(3) {
      0 => @storage[page.number] = page.bytes
      1 => @storage[page.number] = rng.bytes(page.bytes.size)
      else => {}
    }
  }
}

// Loses all that's in memory, and opens the last root that was recorded.
fn World.restart(edit self) {
  @list = @committed_list
  bytes = @root else {
    @vector = @shape.new_vector()
    return
  }

  expect audit(@storage, bytes) == @stored
  root = Root.from_bytes(bytes) else panic("the root was recorded whole")
  @vector = Vector.open(root, @shape.cache_bytes())
}

// An operation may only ask for pages of the last commit, and for each of those only once.
fn World.run<T: Owned>(edit self, operation: fn(edit Vector) -> Outcome<T> fails Problem) -> T {
  var asked = Set<Int>()
  loop {
    match take operation(edit @vector) {
      :done(value) => return value
      :needs(numbers) => {
        expect not numbers.is_empty()
        for number in numbers {
          is_new = asked.add(number)
          expect is_new and @stored.reachable.has(number)
          @vector.supply(number, @storage[number])
        }
      }
    }
  }
}

fn World.new_item(edit self) -> u16 {
  @last_item = @last_item +% 1
  @last_item
}

fn World.records(self, items: [u16]) -> List<u8> {
  size = @shape.record_size
  items.flat_map(item => List.filled_by(size, at => item.le_bytes()[at % 2]))
}

type Steps = List<Step> where it.size <= 24

test "a vector agrees with a plain list" (shape: Shape, steps: Steps) {
  var world = World.new(shape)
  for step in steps { world.take_step(step) }
  world.take_step(:commit)
  world.read(0, world.list.size)
}

// Generated lists of steps are short, and seldom take a deep tree all the way down again.
test "a vector that grows deep and then empties agrees with a plain list" {
  var world = World.new(each(Shape.all)), rng = random.new(1)
  while world.stored.levels < 5 {
    world.take_step(random_step(edit rng, inserts: 12, removals: 2))
  }

  while not world.list.is_empty() {
    world.take_step(random_step(edit rng, inserts: 1, removals: 12))
  }

  world.take_step(:commit)
  expect world.stored.levels == 1
}

// An edit has up to `inserts` or `removals` records, and is often at the front.
fn random_step(edit rng: random.Rng, inserts: u8, removals: u8) -> Step {
  position = if rng.below(4) == 0 { u16(0) } else { u16.wrap(rng.next()) }
  match rng.below(43) {
    0..=14 => :insert(position, u8(rng.below(inserts) + 1))
    15..=29 => :remove(position, u8(rng.below(removals) + 1))
    30..=31 => :set(position)
    32..=33 => :read(position, u8.wrap(rng.next()))
    34..=36 => :commit
    37 => :crash_while_storing(u8.wrap(position))
    38 => :crash_before_confirming
    39..=40 => :read_ahead
    41 => :commit_at_second_try(u8.wrap(position))
    else => :crash
  }
}

test "range edits of a deep tree agree with a plain list, among all the other steps" (
  shape: Shape,
  seed: u64,
) {
  var world = World.new(shape), rng = random.new(seed)
  for _ in 0..60 {
    if world.list.size < 100 { world.take_step(:insert(u16.wrap(rng.next()), 200)) }
    world.take_step(random_range_edit(edit rng))
    world.take_step(random_step(edit rng, inserts: 4, removals: 4))
  }

  world.take_step(:commit)
}

// Half of the ranges are short.
fn random_range_edit(edit rng: random.Rng) -> Step {
  position = u16.wrap(rng.next())
  count = if rng.below(2) == 0 { u16(rng.below(12)) } else { u16.wrap(rng.next()) }
  match rng.below(4) {
    0 => :cut(position, count)
    1 => :replace(position, count, u8(rng.below(30)))
    else => :move(position, count, u16.wrap(rng.next()))
  }
}

test "whichever write the storage loses, the loss is reported" {
  var world = World.new(:odd_leaves)
  world.take_step(:insert(0, 40))
  world.take_step(:commit)

  // The third commit reuses the numbers of the first, so a lost write leaves an intact page.
  first_pages = copy world.storage
  for step in [Step.remove(5, 30), :commit, :insert(3, 8)] { world.take_step(step) }
  commit = world.store_commit()
  for lost in commit.pages {
    var storage = copy world.storage
    storage[lost.number] = first_pages[lost.number]
    expect use_every_page(commit.root, storage) fails Problem.damaged(lost.number)
  }

  expect use_every_page(commit.root, world.storage) succeeds
}

// Reads the whole tree, and then commits enough to use up the free list.
fn use_every_page(root: Root, storage: Storage) {
  var vector = Vector.open(root)
  all = vector.run(number => storage[number], (edit v) => v.read(0, v.size()))
  vector.run(number => storage[number], (edit v) => v.append(all.repeat(10)))
  _ = vector.run(number => storage[number], (edit v) => v.commit())
}
