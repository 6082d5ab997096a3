// Claims about several calls in a row. They show that real calls meet what each method's claims
// suppose.

import ./pagevec { Vector }

// A record that's added to a new vector is the one that's read back after a commit.
fn first_record(record: [u8]) -> List<u8>? {
  require record.size == 4
  claim succeeds
  claim if succeeds and result is some(found) { found == record }

  var vector = Vector.new(4)
  :done(_) = vector.append(record) else return none
  :done(commit) = (vector.commit() catch :too_large { return none }) else return none
  vector.confirm(commit.root)
  [page] = commit.pages else return none
  vector.supply(page.number, page.bytes) catch _ { return none }
  :done(found) = vector.get(0) else return none
  found
}

expect first_record("ant ") == copy "ant ".bytes
