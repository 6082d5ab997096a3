// What `run` does with a function that makes more than one call.

import pagevec { Outcome, Vector }
import ./stored { Stored }

// Each record holds its own position.
fn numbers(size: Int) -> Stored {
  var records = List<u8>()
  for value in 0..size { records.put_le_i64(value) }
  Stored(records, record_size: 8, page_size: 4096)
}

test "an insertion that's followed by an append is made once, whatever is cached" {
  var stored = numbers(200_000)
  stored.vector = Vector.open(stored.root, cache_bytes: each(0, 4, 16_384) * 4096)
  if each(false, true) {
    for number, bytes in stored.storage { stored.vector.supply(number, bytes) }
  }

  expect stored.run((edit v) => {
    if v.insert(0, "aaaaaaaa") is :needs(pages) { return :needs(pages) }
    expect v.size() == 200_001
    v.append("zzzzzzzz")
  }) fails :second_call

  expect stored.read_all() == concat(["aaaaaaaa", numbers(200_000).read_all()])

  stored.run((edit v) => v.append("zzzzzzzz"))
  expect stored.vector.size() == 200_002
  for _ in 0..2 { expect stored.vector.read(0, 0) == :done([]) }
}

test "a set that follows a get is refused, and loads nothing" {
  var stored = numbers(200_000), loads = 0
  expect stored.vector.run(
    number => {
      loads += 1
      expect loads <= 3
      stored.storage[number]
    },
    (edit v) => match v.get(0) {
      :needs(pages) => Outcome<()>.needs(pages)
      :done(record) => v.set(199_999, record)
    },
  ) fails :second_call
  expect loads == 3 and stored.vector.changed_pages() == 0
}

test "a call that failed doesn't count" {
  var stored = numbers(200_000)
  expect stored.run((edit v) => v.get(-1) catch :out_of_range { v.get(0) }) == [u8(0); 8]
}

test "a call that finishes in an inner run counts for the outer one" {
  var stored = numbers(200_000)
  storage = copy stored.storage
  expect stored.run((edit v) => {
    v.run(number => storage[number], (edit inner) => inner.insert(0, "aaaaaaaa"))
    expect v.size() == 200_001
    v.get(199_999)
  }) fails :second_call

  expect stored.vector.size() == 200_001
}
