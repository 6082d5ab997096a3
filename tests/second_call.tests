// What `run` does with a function that makes more than one call.

import pagevec { Outcome, Problem, Vector }
import /test/helpers/sample_records { counting, records }
import /test/helpers/memory_storage { Storage, Stored, store_pages }

fn numbers(size: Int) -> Stored { Stored(counting(0, size), record_size: 8, page_size: 4096) }

test "an insertion that's followed by an append is made once, whatever is cached" {
  var stored = numbers(200_000)
  stored.vector = Vector.open(stored.root, cache_bytes: each(0, 4, 16_384) * 4096)
  if each(false, true) {
    for number, bytes in stored.storage { stored.vector.supply(number, bytes) }
  }

  expect stored.run((edit v) => {
    if v.insert(0, "aaaaaaaa") is :needs(pages) { return :needs(pages) }
    expect v.size() == 200_001
    v.append("zzzzzzzz")
  }) fails :second_call

  expect stored.read_all() == concat(["aaaaaaaa", numbers(200_000).read_all()])

  stored.run((edit v) => v.append("zzzzzzzz"))
  expect stored.vector.size() == 200_002
  for _ in 0..2 { expect stored.vector.read(0, 0) == :done([]) }
}

test "a set that follows a get is refused, and loads nothing" {
  var stored = numbers(200_000), loads = 0
  expect stored.vector.run(
    number => {
      loads += 1
      expect loads <= 3
      stored.storage[number]
    },
    (edit v) => match v.get(0) {
      :needs(pages) => Outcome<()>.needs(pages)
      :done(record) => v.set(199_999, record)
    },
  ) fails :second_call
  expect loads == 3 and stored.vector.changed_pages() == 0
}

test "a call that failed doesn't count" {
  var stored = numbers(200_000)
  expect stored.run((edit v) => v.get(-1) catch :out_of_range { v.get(0) }) == [u8(0); 8]
}

test "a call that finishes in an inner run counts for the outer one" {
  var stored = numbers(200_000)
  storage = copy stored.storage
  expect stored.run((edit v) => {
    v.run(number => storage[number], (edit inner) => inner.insert(0, "aaaaaaaa"))
    expect v.size() == 200_001
    v.get(199_999)
  }) fails :second_call

  expect stored.vector.size() == 200_001
}

test "confirm, supply and the counts work after a run's call has finished" {
  var vector = Vector.new(record_size: 8), storage: Storage = Map()
  expect vector.append("aaaaaaaa") == :done(())
  expect vector.run(
    _ => panic("a new vector has no pages to ask for"),
    (edit v) => {
      :done(commit) = v.commit() else panic("a new vector has no free list")
      store_pages(edit storage, commit)
      expect v.confirm(commit.root) succeeds
      expect v.supply(0, storage[0]) succeeds
      expect v.size() == 1 and v.changed_pages() == 0 and v.cached_pages() == 1
      v.append("bbbbbbbb")
    },
  ) fails :second_call
  expect vector.append("bbbbbbbb") == :done(()) and vector.size() == 2
}

const letters = "abcdefghi"

// Each call, and the list that it leaves when it's made once. A bad one is refused.
table Call   | is_edit: Bool | leaves: Str {
  get        | false         | letters
  read       | false         | letters
  empty_read | false         | letters
  bad_get    | false         | letters
  commit     | false         | letters
  set        | true          | "abcdXfghi"
  insert     | true          | "Xabcdefghi"
  append     | true          | "abcdefghiX"
  remove     | true          | "acdefghi"
  cut        | true          | "abcfghi"
  replace    | true          | "abXefghi"
  move       | true          | "cdeabfghi"
  empty_cut  | true          | letters
  bad_insert | true          | letters
}

// A record fills a leaf.
const record_size = 60

fn a_to_i() -> Stored {
  Stored(records(letters, record_size), record_size, page_size: 72)
}

fn Call.make(self, edit vector: Vector) -> Outcome<()> fails Problem {
  match self {
    :get => without_value(vector.get(8))
    :read => without_value(vector.read(0, 5))
    :empty_read => without_value(vector.read(0, 0))
    :bad_get => without_value(vector.get(-1))
    :commit => without_value(vector.commit())
    :set => vector.set(4, records("X", record_size))
    :insert => vector.insert(0, records("X", record_size))
    :append => vector.append(records("X", record_size))
    :remove => without_value(vector.remove(1))
    :cut => vector.cut(3, 2)
    :replace => vector.replace(2, 2, records("X", record_size))
    :move => vector.move(0, 2, 3)
    :empty_cut => vector.cut(0, 0)
    :bad_insert => vector.insert(0, "X")
  }
}

fn without_value<T>(outcome: Outcome<T>) -> Outcome<()> {
  if outcome is :needs(pages) { :needs(pages) } else { :done(()) }
}

// How a function gets the pages for one of its calls, if it does.
type Loading = by_this_run | by_an_inner_run | not_at_all

type Function = List<(Call, Loading)> where it.size <= 6

// The function carries on after every failure, and has itself tried again when it gets to its end.
test "whatever a function calls, only one call finishes, and the rest are refused" (
  function: Function,
  is_cached: Bool,
) {
  Stored { storage, root, .. } = a_to_i()
  var vector = Vector.open(root, cache_bytes: if is_cached { 1 << 20 } else { 0 })
  if is_cached {
    for number, bytes in storage { vector.supply(number, bytes) }
  }

  var finished: Call? = none, is_repeated = false
  vector.run(
    number => storage[number],
    (edit v) => {
      for (call, loading) in function {
        outcome = make_with(edit v, call, loading, storage) catch problem {
          expect problem == refusal(call, finished)
          continue
        }

        expect refusal(call, finished) is none
        if outcome is :done(_) {
          finished = call
        } else if loading is :by_this_run {
          return outcome
        }
      }

      if replace(edit is_repeated, true) { :done(()) } else { :needs([0]) }
    },
  )

  expect vector.run(number => storage[number], (edit v) => v.read(0, v.size()))
    == records(finished?.leaves else letters, record_size)
}

fn make_with(edit vector: Vector, call: Call, loading: Loading, storage: Storage) -> Outcome<()>
    fails Problem {
  if loading is not :by_an_inner_run { return call.make(edit vector) }
  :done(vector.run(number => storage[number], (edit inner) => call.make(edit inner)))
}

fn refusal(call: Call, finished: Call?) -> Problem? {
  if finished == Call.commit and call.is_edit { return :commit_pending }
  if finished is not none { return :second_call }
  match call {
    :bad_get => :out_of_range
    :bad_insert => :wrong_record_size
    else => none
  }
}

test "a function that opens its vector again still makes its edit once" {
  var stored = a_to_i(), is_reopened = false
  root = stored.root
  expect stored.run((edit v) => {
    if not replace(edit is_reopened, true) { v = Vector.open(root, cache_bytes: 0) }
    if v.insert(0, records("X", record_size)) is :needs(pages) { return :needs(pages) }
    expect v.size() == 10
    v.append(records("Y", record_size))
  }) fails :second_call

  expect stored.read_all() == records("X" + letters, record_size)
}

test "an edit of a vector that a function put in place isn't repeated, even after an inner run" {
  Stored { storage, root, .. } = a_to_i()
  var vector = Vector.open(root), is_reopened = false
  expect vector.run(
    number => storage[number],
    (edit v) => {
      if not replace(edit is_reopened, true) { v = Vector.open(root) }
      _ = make_with(edit v, :insert, :by_an_inner_run, storage)
      expect make_with(edit v, :bad_get, :by_an_inner_run, storage) fails :out_of_range
      v.get(9)
    },
  ) fails :second_call
  expect vector.size() == 10
}
