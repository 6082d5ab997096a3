// Appends ten million records one at a time, and then a hundred at a time.

import pagevec { Vector }
import ./helpers/sample_records { counting }
import ./helpers/memory_storage { Stored }

const size = 10_404_000

fn main() {
  records = counting(0, size)
  for batch in [1, 100] { fills_every_page(records, batch) }
}

fn fills_every_page(records: [u8], batch: Size) {
  var vector = Vector.new(record_size: 8)
  for added in records.chunks(batch * 8) { _ = vector.append(added) }
  var stored = Stored.first_commit(vector)

  pages = stored.storage.size
  by_level =
    List.filled_by(3, level => stored.storage.count((_, page) => page.load_le32(4) == level))
  if by_level != [20_400, 100, 1] or pages != 20_501 {
    panic("batches of {batch} took {pages} pages, with {by_level} from the leaves up")
  }

  if stored.read_all() != records { panic("batches of {batch} don't read back") }
}
