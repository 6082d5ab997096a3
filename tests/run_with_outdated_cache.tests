// What `run` does about an outdated page that's already in the cache.

import pagevec { Outcome, Problem, Vector }
import /test/helpers/memory_storage { Offline, Storage, commit_to }

// A vector that's open at its third commit, which wrote over the pages of its first.
type Sample { vector: Vector, right: Storage, outdated: Storage, loads: List<Int> = [] }

// Each commit fills every record with one letter: a, then b, then c.
fn Sample.new(size: Int, page_size: Int = 4096) -> Sample {
  var vector = Vector.new(record_size: 4, page_size: page_size), storage: Storage = Map()
  expect vector.append("aaaa".repeat(size)) == :done(())
  var root = commit_to(edit vector, edit storage).root
  outdated = copy storage
  for record in ["bbbb", "cccc"] {
    for position in 0..size {
      vector.run(number => storage[number], (edit v) => v.set(position, record))
    }

    root = commit_to(edit vector, edit storage).root
  }

  Sample { vector: Vector.open(root), right: storage, outdated }
}

fn Sample.supply_outdated(edit self) {
  for number, bytes in @outdated { @vector.supply(number, bytes) }
}

// Afterward, `loads` has the pages that this run loaded.
fn Sample.run<T: Owned>(
  edit self,
  storage: Storage,
  operation: fn(edit Vector) -> Outcome<T> fails Problem,
) -> T fails Problem {
  @loads.clear()
  @vector.run(number => {
    @loads.push(number)
    storage[number]
  }, operation)
}

test "an outdated page that one run loaded is loaded again by the next" {
  var sample = Sample(size: 1)
  expect sample.run(sample.outdated, (edit v) => v.get(0)) fails :damaged(0)
  expect sample.loads == [0]
  expect sample.run(sample.right, (edit v) => v.get(0)) == "cccc".bytes and sample.loads == [0]
  expect sample.run(sample.right, (edit v) => v.get(0)) == "cccc".bytes and sample.loads == []
}

test "each run loads a page that stays wrong just once, and reports it" {
  var sample = Sample(size: 1)
  for _ in 0..3 {
    expect sample.run(sample.outdated, (edit v) => v.get(0)) fails :damaged(0)
    expect sample.loads == [0]
  }
}

test "an outdated page that was supplied by hand fails plain calls, but not a run" {
  var sample = Sample(size: 1)
  sample.supply_outdated()
  for _ in 0..2 { expect sample.vector.get(0) fails :damaged(0) }

  sample.run(sample.right, (edit v) => v.insert(1, "dddd"))
  expect sample.loads == [0] and sample.vector.size() == 2
  expect sample.vector.read(0, 2) == :done(copy "ccccdddd".bytes)
}

test "a loader's own failure ends the run, and the next one makes the edit" {
  var sample = Sample(size: 1)
  sample.supply_outdated()
  expect sample.vector.run(_ => fail Offline {}, (edit v) => v.remove(0)) fails Offline {}
  expect sample.vector.size() == 1
  expect sample.vector.get(0) fails :damaged(0)

  expect sample.run(sample.right, (edit v) => v.remove(0)) == "cccc".bytes
  expect sample.vector.size() == 0
}

test "a call that's refused loads nothing, though the cache has an outdated page" {
  var sample = Sample(size: 1)
  sample.supply_outdated()
  expect sample.run(sample.right, (edit v) => v.get(1)) fails :out_of_range
  expect sample.loads == []
}

test "one run gets past an outdated branch and both of its outdated leaves" {
  var sample = Sample(size: 20, page_size: 72)
  expect sample.outdated.keys() == [0, 1, 2]
  sample.supply_outdated()
  expect sample.run(sample.right, (edit v) => v.read(0, 20)) == "cccc".repeat(20).bytes
  expect sample.loads == [2, 0, 1]
}

test "a loader that reports a page as damaged isn't asked for it again" {
  var sample = Sample(size: 1), loads = 0
  if each(false, true) { sample.supply_outdated() }
  expect sample.vector.run(
    number => {
      loads += 1
      fail Problem.damaged(number)
    },
    (edit v) => v.get(0),
  ) fails :damaged(0)
  expect loads == 1
}

test "a run loads no page that's right, and no outdated one that it doesn't need" {
  var sample = Sample(size: 20, page_size: 72)
  sample.supply_outdated()
  sample.vector.supply(2, sample.right[2])
  expect sample.run(sample.right, (edit v) => v.get(0)) == "cccc".bytes and sample.loads == [0]
  expect sample.vector.get(19) fails :damaged(1)
}

test "a run ends when its operation starts a run of its own" {
  var sample = Sample(size: 1), loads = 0
  expect sample.vector.run(
    number => {
      loads += 1
      sample.outdated[number]
    },
    (edit v) => {
      expect v.run(
        number => sample.right[number],
        (edit inner) => inner.get(-1),
      ) fails :out_of_range
      v.get(0)
    },
  ) fails :damaged(0)
  expect loads == 1
}
