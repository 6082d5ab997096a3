// A write that the storage loses leaves an earlier page under the same number. Only its checksum
// tells it from the right one, so that has to work whatever the records are.

import crc
import pagevec { Page, Problem, Root, Vector }
import xxh
import /test/helpers/memory_storage { commit_to }

// A vector of one leaf, and the page that had the leaf's number two commits before.
data Rewrite { root: Root, leaf: Page, outdated: Page }

fn rewrite(before: [List<u8>], after: [List<u8>]) -> Rewrite {
  var vector = Vector.new(record_size: before[0].size, page_size: 256)
  var storage = Map<Int, List<u8>>(), commits = List<pagevec.Commit>()
  expect vector.append(before.flat_map(record => record)) == :done(())
  for records in [before, before, after] {
    for position, record in records {
      vector.run(number => storage[number], (edit v) => v.set(position, record))
    }

    commits.push(commit_to(edit vector, edit storage))
  }

  (outdated, leaf) = (commits[0].pages[0], commits[2].pages[0])
  expect leaf.number == outdated.number
  Rewrite { root: commits[2].root, leaf, outdated }
}

// Reads the vector from a storage that has these bytes for its leaf.
fn Rewrite.read_from(self, bytes: [u8]) -> List<u8> fails Problem {
  var vector = Vector.open(@root)
  vector.run(_ => copy bytes, (edit v) => v.read(0, v.size()))
}

fn with_crc32c(value: u64) -> List<u8> {
  concat([value.le_bytes(), crc.crc32c(0, value.le_bytes()).le_bytes()])
}

test "a lost write is reported when each record ends with its own CRC-32C" {
  balance = rewrite([with_crc32c(100)], [with_crc32c(300)])
  expect balance.read_from(balance.leaf.bytes) == with_crc32c(300)
  expect balance.read_from(balance.outdated.bytes) fails :damaged(0)
}

// Ways in which a user's record may check itself. Each cancels out in some kind of checksum, or
// comes from the same family as one.
type Trailer = absent | repeated | inverted | negated | crc32 | crc32c | crc64 | xxh32 | xxh64

fn Trailer.record(self, value: u64) -> List<u8> {
  bytes = value.le_bytes()
  match self {
    :absent => concat([bytes])
    :repeated => concat([bytes, bytes])
    :inverted => concat([bytes, (~value).le_bytes()])
    :negated => concat([bytes, (0 -% value).le_bytes()])
    :crc32 => concat([bytes, crc.crc32(0, bytes).le_bytes()])
    :crc32c => with_crc32c(value)
    :crc64 => concat([bytes, crc.crc64(0, bytes).le_bytes()])
    :xxh32 => concat([bytes, xxh.xxh32(bytes).le_bytes()])
    :xxh64 => concat([bytes, xxh.xxh64(bytes).le_bytes()])
  }
}

data Change { before: u64, after: u64 }

type Changes = List<Change> where 1 <= it.size <= 8

test "a write that's lost, wholly or after any record, is reported" (changes: Changes) {
  for trailer in Trailer.all {
    records = changes.map(change => trailer.record(change.after))
    stored = rewrite(changes.map(change => trailer.record(change.before)), records)
    expect stored.read_from(stored.leaf.bytes) == records.flat_map(record => record)

    // A page's header has 12 bytes.
    for written in [0] + List.filled_by(records.size, count => 12 + count * records[0].size) {
      bytes = concat([stored.leaf.bytes[..written], stored.outdated.bytes[written..]])
      if bytes != stored.leaf.bytes { expect stored.read_from(bytes) fails :damaged(0) }
    }
  }
}
