// With the smallest pages, this commit asks for 75,000 pages of the free list, one at a time.
// That took minutes when each retry walked the list from its start.

import pagevec { Vector }
import ./helpers/memory_storage { commit_to }

const size = 300_000

fn main() {
  var vector = Vector.new(record_size: 60, page_size: 72), storage = Map<Int, List<u8>>()
  records = List.filled(60 * size, u8(1))
  vector.run(number => storage[number], (edit v) => v.append(records))
  _ = commit_to(edit vector, edit storage)

  for _ in 0..size {
    _ = vector.run(number => storage[number], (edit v) => v.remove(0))
  }

  _ = commit_to(edit vector, edit storage)

  vector.run(number => storage[number], (edit v) => v.append(records))
  start = Clock.monotonic()
  _ = commit_to(edit vector, edit storage)
  taken = Clock.monotonic() - start
  Console.print("the last commit took {taken.ms()} ms")
  if taken > 20s { panic("a commit's time isn't in proportion to its pages") }
}
