// How the records and the pages of a run of pieces follow from those of its parts.

part of range

pub proof fn one_piece(storage: Storage, piece: Node) {
  claim records_in(storage, [piece]) == storage.records(piece)
  claim numbers_in(storage, [piece]) == storage.numbers(piece)
}

pub proof fn runs_join(storage: Storage, left: [Node], right: [Node]) {
  claim are_sound(storage, left + right) == (are_sound(storage, left) and are_sound(storage, right))
  claim records_in(storage, left + right) == records_in(storage, left) + records_in(storage, right)
  claim numbers_in(storage, left + right) == numbers_in(storage, left) + numbers_in(storage, right)
}

// A step that keeps what some of the pieces had keeps what they all had.
proof fn replaces_pieces(
  storage: Storage,
  after: Rebuild,
  pieces: [Node],
  before: Rebuild,
  earlier: [Node],
  at: Size,
  removed: [Node],
  added: [Node],
) {
  spec end = at + removed.size

  require are_sound(storage, earlier), end <= earlier.size, identical(earlier[at..end], removed)
  require identical(pieces, earlier[..at] + added + earlier[end..])
  require after.keeps(storage, added, before, removed)

  claim after.keeps(storage, pieces, before, earlier)

  prove identical(earlier, earlier[..at] + removed + earlier[end..])
  runs_join(storage, earlier[..at], removed)
  runs_join(storage, earlier[..at], added)
}
