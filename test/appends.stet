// Appends ten million records one at a time, and then a hundred at a time.

import pagevec { Vector }
import ./helpers/sample_records { counting }

const size = 10_404_000

fn main() {
  records = counting(0, size)
  for batch in [1, 100] { fills_every_page(records, batch) }
}

fn fills_every_page(records: [u8], batch: Size) {
  var vector = Vector.new(record_size: 8)
  for added in records.chunks(batch * 8) { _ = vector.append(added) }
  :done(commit) = vector.commit() else panic("a new vector has no pages to ask for")

  by_level =
    List.filled_by(3, level => commit.pages.count(page => page.bytes.load_le32(4) == level))
  if by_level != [20_400, 100, 1] or commit.pages.size != 20_501 {
    panic("batches of {batch} took {commit.pages.size} pages, with {by_level} from the leaves up")
  }

  storage = Map.of(commit.pages, page => (page.number, page.bytes))
  var reopened = Vector.open(commit.root)
  if reopened.run(number => storage[number], (edit v) => v.read(0, v.size())) != records {
    panic("batches of {batch} don't read back")
  }
}
