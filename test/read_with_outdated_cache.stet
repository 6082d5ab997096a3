// One read meets a whole cache of outdated pages. That would take minutes if it started again for
// each of them.

import pagevec { Vector }
import ./helpers/memory_storage { Stored }

const size = 16_000
const record_size = 4000

fn main() {
  outdated = filled_with('a').storage
  Stored { root, storage: right, .. } = filled_with('b')
  var vector = Vector.open(root), loads = 0
  for number, bytes in outdated { vector.supply(number, bytes) }

  start = Clock.monotonic()
  records = vector.run(
    number => {
      loads += 1
      right[number]
    },
    (edit v) => v.read(0, size),
  )
  taken = Clock.monotonic() - start
  Console.print("the read took {taken.ms()} ms")
  if records != List.filled(size * record_size, u8('b')) { panic("the records are wrong") }
  if loads != right.size { panic("{loads} loads were made for {right.size} pages") }
  if taken > 20s { panic("a read's time isn't in proportion to its pages") }
}

// Whatever the letter is, the pages have the same numbers.
fn filled_with(letter: u8) -> Stored {
  Stored(List.filled(size * record_size, letter), record_size)
}
