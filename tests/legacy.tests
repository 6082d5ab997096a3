// These bytes were written by a build whose pages had a CRC-32C. They hold the records A, b, c and
// d, in two leaves and a branch, and a page of the free list.

import codec
import pagevec { Root, Vector }
import ./audit { audit }
import /test/helpers/sample_records { records }
import /test/helpers/memory_storage { commit_to }

const root_hex: Text = "706167657665630148000000140000000200000000000000040000000000000006000000"
  + "00000000010000000400000000000000c0649953050000000000000062b524b8ad5a9ea6"

const pages_hex: List<(Int, Text)> = [
  (
    1,
    "698efe6b0000000002000000636363636363636363636363636363636363636364646464"
      + "646464646464646464646464646464640000000000000000000000000000000000000000",
  ),
  (
    3,
    "d0383b480000000002000000414141414141414141414141414141414141414162626262"
      + "626262626262626262626262626262620000000000000000000000000000000000000000",
  ),
  (
    4,
    "c0649953010000000200000002000000000000000300000000000000d0383b4802000000"
      + "000000000100000000000000698efe6b0000000000000000000000000000000000000000",
  ),
  (
    5,
    "62b524b8ffffffff02000000ffffffffffffffffffffffff000000000000000002000000"
      + "000000000000000000000000000000000000000000000000000000000000000000000000",
  ),
]

fn bytes_of(hex: Str) -> List<u8> { codec.from_hex(hex) else panic("the sample is in hex") }

test "a vector whose pages have a CRC-32C can be read, edited and committed" {
  var storage = Map.of(pages_hex, ((number, hex)) => (number, bytes_of(hex)))
  var vector = Vector.open(Root.from_bytes(bytes_of(root_hex)) else panic("the root is whole"))
  expect vector.run(number => storage[number], (edit v) => v.read(0, 4)) == records("Abcd")

  vector.run(number => storage[number], (edit v) => v.set(3, records("D")))
  commit = commit_to(edit vector, edit storage)
  expect vector.run(number => storage[number], (edit v) => v.read(0, 4)) == records("AbcD")
  expect audit(storage, commit.root.to_bytes()).records == records("AbcD")
}

test "an append fills the room that an older build left in the last two leaves" {
  var storage = Map.of(pages_hex, ((number, hex)) => (number, bytes_of(hex)))
  var vector = Vector.open(Root.from_bytes(bytes_of(root_hex)) else panic("the root is whole"))
  vector.run(number => storage[number], (edit v) => v.append(records("ef")))
  commit = commit_to(edit vector, edit storage)
  found = audit(storage, commit.root.to_bytes())
  expect found.records == records("Abcdef") and found.spans.size == 3
}
