// Edits a vector through `run`, over a storage that often gives the wrong page, and compares it
// with a plain list.

import pagevec { Outcome, Page, Problem, Vector }
import random
import /test/helpers/memory_storage { Offline, Storage, store_pages }

// Any but the first is wrong about a third of the pages, for one whole run.
type Reading = right | outdated | torn | offline

type World {
  rng: random.Rng,
  vector: Vector,
  list: List<u8> = [],  // The model. It has the records end to end.
  storage: Storage = Map(),
  history: List<Page> = [],  // Every page that was ever written.
}

const record_size = 20

test "a run fails only for a page that it loaded itself, and that was wrong" (seed: u64) {
  var rng = random.new(seed)
  cache_pages = [0, 4, 1000][rng.below(3)]
  var world = World { rng, vector: Vector.new(record_size, 72, cache_pages * 72) }
  for _ in 0..200 { world.take_step() }
  expect world.run(:right, (edit v) => v.read(0, v.size())) == world.list
}

fn World.take_step(edit self) {
  reading = Reading.all[@rng.below(Reading.all.size)]
  position = @rng.below(@vector.size() + 1)
  (start, has_record) = (position * record_size, position < @vector.size())
  count = @rng.below(min(@vector.size() - position, 12) + 1)
  end = start + count * record_size
  match @rng.below(11) {
    0 => @supply_from_history()
    1 => @commit(reading)
    2 => {
      records = @rng.bytes(@rng.below(5) * record_size)
      if @run(reading, (edit v) => v.insert(position, records)) is not none {
        @list.replace_range(start, start, records)
      }
    }
    3 if has_record => {
      record = @rng.bytes(record_size)
      if @run(reading, (edit v) => v.set(position, record)) is not none {
        @list.replace_range(start, start + record_size, record)
      }
    }
    4 if has_record => if @run(reading, (edit v) => v.remove(position)) is some(record) {
      expect record == @list[start..start + record_size]
      @list.remove_range(start, start + record_size)
    }
    5 => if @run(reading, (edit v) => v.cut(position, count)) is not none {
      @list.remove_range(start, end)
    }
    6 => {
      records = @rng.bytes(@rng.below(30) * record_size)
      if @run(reading, (edit v) => v.replace(position, count, records)) is not none {
        @list.replace_range(start, end, records)
      }
    }
    7 => {
      to = @rng.below(@vector.size() - count + 1)
      if @run(reading, (edit v) => v.move(position, count, to)) is not none {
        block = copy @list[start..end]
        @list.remove_range(start, end)
        @list.replace_range(to * record_size, to * record_size, block)
      }
    }
    8 => {
      records = @rng.bytes(@rng.below(8) * record_size)
      if @run(reading, (edit v) => v.append(records)) is not none { @list.extend(records) }
    }
    else => if @run(reading, (edit v) => v.read(position, v.size() - position)) is some(records) {
      expect records == @list[start..]
    }
  }

  expect @vector.size() * record_size == @list.size
}

// The next page of the free list is refused at once if it's outdated.
fn World.supply_from_history(edit self) {
  for _ in 0..min(@history.size, 10) {
    page = @history[@rng.below(@history.size)]
    @vector.supply(page.number, page.bytes) catch :damaged(number) {
      expect number == page.number and page.bytes != @storage[number]
    }
  }
}

fn World.commit(edit self, reading: Reading) {
  next = @run(reading, (edit v) => v.commit()) else return
  store_pages(edit @storage, next)
  @history.extend(next.pages)
  @vector.confirm(next.root)
}

// Returns none if the run failed, which it may do only because of what it loaded.
fn World.run<T: Owned>(
  edit self,
  reading: Reading,
  operation: fn(edit Vector) -> Outcome<T> fails Problem,
) -> T? {
  var loaded = Map<Int, List<u8>?>()
  unlucky = @rng.below(3)
  value = @vector.run(number => {
    expect not loaded.has(number) and loaded.all((_, bytes) => bytes is not none)
    bytes = load(@storage, @history, number, if number % 3 == unlucky { reading } else { :right })
    loaded[number] = bytes
    bytes else fail Offline {}
  }, operation) catch failure {
    expect match failure {
      Problem(problem) => problem is :damaged(number)
        and loaded.get(number) is some(some(bytes))
        and bytes != @storage[number]
      Offline(_) => loaded.any((_, bytes) => bytes is none)
    }

    return none
  }

  expect loaded.all((number, bytes) => bytes == @storage[number])
  value
}

fn load(storage: Storage, history: [Page], number: Int, reading: Reading) -> List<u8>? {
  match reading {
    :right => storage[number]
    :outdated => history.first_where(page => page.number == number)?.bytes
    :torn => concat([storage[number][..36], [u8(0xaa); 36]])
    :offline => none
  }
}
