// What a try costs when it ends by asking for pages. Over flaky storage, there can be any number
// of those.

import pagevec { Outcome, Vector }
import random
import sim
import /test/helpers/memory_storage { Stored }

// A record fills a leaf, and is far larger than a list of all the pages' numbers.
const record_size = 16_000
const size = 12

type Call = read | set | insert | append | remove | replace | move

test "a call that asks for pages copies no record, whichever pages it has" (call: Call, seed: u64) {
  var stored = Stored(List.filled(size * record_size, u8('a')), record_size, record_size + 12)
  var rng = random.new(seed)
  for number, bytes in stored.storage {
    if rng.below(3) > 0 { stored.vector.supply(number, bytes) }
  }

  (position, record) = (rng.below(size), List.filled(record_size, u8('b')))
  loop {
    var needed = List<Size>()
    allocated = sim.bytes_allocated(() => {
      needed = pages_needed(edit stored.vector, call, position, record)
    })

    first = needed.first() else break
    expect allocated < record_size
    stored.vector.supply(first, stored.storage[first])
  }
}

fn pages_needed(edit vector: Vector, call: Call, position: Int, record: [u8]) -> List<Size> {
  count = size - position
  match call {
    :read => pages_in(vector.read(position, count))
    :set => pages_in(vector.set(position, record))
    :insert => pages_in(vector.insert(position, record))
    :append => pages_in(vector.append(record))
    :remove => pages_in(vector.remove(position))
    :replace => pages_in(vector.replace(position, count, record))
    :move => pages_in(vector.move(position, count, 0))
  }
}

fn pages_in<T>(outcome: Outcome<T>) -> List<Size> {
  if outcome is :needs(pages) { pages } else { [] }
}
