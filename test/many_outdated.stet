// One read meets a whole cache of outdated pages. That would take minutes if it started again for
// each of them.

import pagevec { Root, Vector }

const size = 16_000
const record_size = 4000

fn main() {
  (_, outdated) = store('a')
  (root, right) = store('b')
  var vector = Vector.open(root), loads = 0
  for number, bytes in outdated { vector.supply(number, bytes) }

  start = Clock.monotonic()
  records = vector.run(
    number => {
      loads += 1
      right[number]
    },
    (edit v) => v.read(0, size),
  )
  taken = Clock.monotonic() - start
  Console.print("the read took {taken.ms()} ms")
  if records != List.filled(size * record_size, u8('b')) { panic("the records are wrong") }
  if loads != right.size { panic("{loads} loads were made for {right.size} pages") }
  if taken > 20s { panic("a read's time isn't in proportion to its pages") }
}

// Whatever the letter is, the pages have the same numbers.
fn store(letter: u8) -> (Root, Map<Int, List<u8>>) {
  var vector = Vector.new(record_size)
  _ = vector.append(List.filled(size * record_size, letter))
  :done(commit) = vector.commit() else panic("a new vector has no pages to ask for")
  (commit.root, Map.of(commit.pages, page => (page.number, page.bytes)))
}
