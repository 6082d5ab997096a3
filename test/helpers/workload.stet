// Fills a real file with records of 8 bytes, edits it at random, and checks all that it then holds.

import io
import pagevec { Outcome, Problem, Vector }
import random
import /demo/vector_file { VectorFile }

const batch = 1_000_000
const edit_count = 200_000
const edits_per_commit = 10_000

// At first each record holds its own position. Inserted records are negative, to tell them apart.
type Edit = insert(position: Int, value: Int) | remove(position: Int)

pub fn run(size: Size) {
  io.with_temp_folder(folder => {
    path: Path = "{folder}/list"
    vector_file.create(path, 8)
    timed("append {size.with_commas()} records", () => fill(path, size))
    file_size = io.open(path).size()
    Console.print("the file has {file_size.with_commas()} bytes")
    if file_size > size * 8 * 102 / 100 { panic("the pages aren't nearly full") }

    var edits = List<Edit>(), total = size * (size - 1) / 2
    timed(
      "{edit_count.with_commas()} random edits",
      () => edit_at_random(path, edit edits, edit total),
    )
    timed("{edit_count.with_commas()} random lookups", () => look_up(path, edits))
    timed("read it all", () => check_all(path, size, total))

    edit_half(path, "move", (edit vector) => vector.move(size / 10, size / 2, size * 4 / 10))
    check_record(path, size * 4 / 10, expected_at(edits, size / 10))
    edit_half(path, "cut", (edit vector) => vector.cut(size * 4 / 10, size / 2))
    check_record(path, size * 4 / 10, expected_at(edits, size * 9 / 10))
  })
}

fn fill(path: Path, size: Size) {
  var list = vector_file.open(path), records = List<u8>()
  for start in 0..size by batch {
    records.clear()
    for value in start..min(start + batch, size) { records.put_le_i64(value) }
    list.run((edit vector) => vector.append(records))
    if list.vector.changed_pages() > 10_000 { list.commit() }
  }

  list.commit()
}

// Insertions and removals take turns, so the size ends as it began. `total` follows the values'
// sum.
fn edit_at_random(path: Path, edit edits: List<Edit>, edit total: Int) {
  var list = vector_file.open(path), rng = random.new(1)
  for count in 1..=edit_count {
    position = rng.below(list.vector.size())
    if count % 2 == 0 {
      total -= value_of(list.run((edit vector) => vector.remove(position)))
      edits.push(:remove(position))
    } else {
      list.run((edit vector) => vector.insert(position, u64.wrap(-count).le_bytes()))
      total -= count
      edits.push(:insert(position, -count))
    }

    if count % edits_per_commit == 0 { list.commit() }
  }
}

// The model is slow, so it's asked about only some of the lookups.
fn look_up(path: Path, edits: [Edit]) {
  var list = vector_file.open(path), rng = random.new(2)
  for count in 0..edit_count {
    position = rng.below(list.vector.size())
    value = value_of(list.run((edit vector) => vector.get(position)))
    if count % 1000 == 0 and value != expected_at(edits, position) {
      panic("record {position} is wrong")
    }
  }
}

// Undoes the edits, last first, to find where a record came from.
fn expected_at(edits: [Edit], position: Int) -> Int {
  var at = position
  for change in reverse edits {
    match change {
      :insert(place, value) => if place == at { return value } else if place < at { at -= 1 }
      :remove(place) => if place <= at { at += 1 }
    }
  }

  at
}

fn check_all(path: Path, size: Size, expected_total: Int) {
  var list = vector_file.open(path), total = 0, previous = -1
  if list.vector.size() != size { panic("the size is wrong") }
  for start in 0..size by batch {
    records = list.run((edit vector) => vector.read(start, min(batch, size - start)))
    for record in records.chunks(8) {
      value = value_of(record)
      total += value
      if value < 0 { continue }
      if value <= previous { panic("{value} is out of order") }
      previous = value
    }
  }

  if total != expected_total { panic("a record was lost or changed") }
}

// Opens the file, makes one range edit and commits it.
fn edit_half(path: Path, verb: Str, operation: fn(edit Vector) -> Outcome<()> fails Problem) {
  var tries = 0, loads = 0, changed = 0
  timed("{verb} half of it and commit", () => {
    var list = vector_file.open(path)
    list.run((edit vector) => {
      outcome = operation(edit vector)
      tries += 1
      if outcome is :needs(numbers) { loads += numbers.size }
      outcome
    })

    changed = list.vector.changed_pages()
    list.commit()
  })

  Console.print("the {verb} took {tries} tries, loaded {loads} pages and changed {changed}")
}

fn check_record(path: Path, position: Int, expected: Int) {
  var list = vector_file.open(path)
  record = list.run((edit vector) => vector.get(position))
  if value_of(record) != expected { panic("record {position} is wrong") }
}

fn value_of(record: [u8]) -> Int { record.le_i64(0) else panic("a record has 8 bytes") }

fn timed<E>(what: Str, work: fn() fails E) fails E {
  start = Clock.monotonic()
  work()
  Console.print("{what}: {(Clock.monotonic() - start).ms()} ms")
}
