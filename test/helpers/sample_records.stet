// Records that are easy to write in a test, and to tell apart.

// Each letter stands for a record that's filled with it. Three of 20 bytes fill the smallest page.
pub fn records(letters: Str, record_size: Size = 20) -> List<u8> {
  letters.bytes.flat_map(letter => List.filled(record_size, letter))
}

// The letter that each record begins with.
pub fn first_letters(bytes: [u8], record_size: Size = 20) -> Text {
  bytes.chunks(record_size).map(record => record[0]).utf8_lossy()
}

// Records of 8 bytes that hold the numbers from `start` up to `end`.
pub fn counting(start: Int, end: Int) -> List<u8> {
  var bytes = List<u8>()
  for value in start..end { bytes.put_le_i64(value) }
  bytes
}
