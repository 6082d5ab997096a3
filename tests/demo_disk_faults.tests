// Runs the demo's file through one fault after another. Whatever they are, it has to hold the last
// commit that was confirmed, or a later one that was tried.

import io
import random
import system { FakeDisk }
import /demo/older
import /demo/vector_file { VectorFile }

// A change is a write, a resize or a sync.
type Fault = failed_change | saved_but_failed | kill | power_cut

test "no run of faults loses a commit that was confirmed" (seed: u64) {
  var rng = random.new(seed)
  for _ in 0..10 { try_one_file(edit rng) }
}

fn try_one_file(edit rng: random.Rng) {
  var disk = FakeDisk.new()
  disk.garbles_torn_writes = true
  var allowed = with Fs, Disk, FileInfo, FileControl = edit disk { create_file(edit rng) }
  for letter in "abcdefghijklmnop".bytes {
    run_with_faults(edit disk, letter, edit allowed, edit rng)
  }

  // Once the faults are over, a commit has to succeed, and to last.
  with Fs, Disk, FileInfo, FileControl = edit disk {
    var list = vector_file.open("list")
    expect allowed.has(letters_in(edit list))
    edit_list(edit list, 'z', edit rng)
    expected = letters_in(edit list)
    list.commit()
    Disk.restart(0)
    var reopened = vector_file.open("list")
    expect letters_in(edit reopened) == expected
  }
}

// Makes a new file, or one that the older demo left. Returns the lists that it may hold.
fn create_file(edit rng: random.Rng) -> List<List<u8>> {
  if rng.below(2) == 0 {
    vector_file.create("list", 1000)
    return [[]]
  }

  older.create("list", 1000)
  letters = copy "ABC".bytes[..rng.below(4)]
  for letter in letters { older.append("list", List.filled(1000, letter)) }
  if rng.below(2) == 0 { return [letters] }
  older.append("list", List.filled(1000, u8('D')), is_killed: true)
  [letters, concat([letters, "D"])]
}

// One run of a program. `allowed` has the lists that the file may hold, with the newest last.
fn run_with_faults(
  edit disk: FakeDisk,
  letter: u8,
  edit allowed: List<List<u8>>,
  edit rng: random.Rng,
) {
  faults = List.filled_by(rng.below(3), _ => Fault.all[rng.below(Fault.all.size)])
  for fault in faults { schedule(edit disk, fault, changes: rng.below(16)) }
  var is_confirmed = true
  with Fs, Disk, FileInfo, FileControl = edit disk {
    edit_and_commit(letter, edit allowed, edit rng) catch io.Error(_) { is_confirmed = false }
  }

  expect is_confirmed or not faults.is_empty()

  // A run that's killed carries on, but only what it did before the snapshot counts.
  if is_confirmed and not disk.has_snapshot() { allowed = allowed.last_items(1) }
  disk = disk.at_snapshot()
  if faults.has(:power_cut) { disk.restart(rng.below(1000)) }
  if rng.below(4) == 0 { disk.drop_cache() }
  (disk.failing_changes, disk.false_sync_failures, disk.snapshot_at) = ([], 0, -1)
}

fn schedule(edit disk: FakeDisk, fault: Fault, changes: Int) {
  match fault {
    :failed_change => disk.failing_changes.push(changes)
    :saved_but_failed => {
      disk.failing_changes.push(changes)
      disk.false_sync_failures = 1
    }
    :kill => disk.snapshot_at = changes
    :power_cut => disk.power_loss_after = changes
  }
}

fn edit_and_commit(letter: u8, edit allowed: List<List<u8>>, edit rng: random.Rng) {
  var list = vector_file.open("list")
  found = letters_in(edit list)
  expect allowed.has(found)
  edit_list(edit list, letter, edit rng)
  allowed.push(letters_in(edit list))
  list.commit() catch io.Error(_) { list.commit() }
}

// The list tends to grow, so commits both reuse pages and add them.
fn edit_list(edit list: VectorFile, letter: u8, edit rng: random.Rng) {
  records = List.filled(1000 * (1 + rng.below(5)), letter)
  position = rng.below(list.vector.size() + 1)
  list.run((edit vector) => vector.insert(position, records))
  _ = list.run((edit vector) => vector.remove(0))
}

fn letters_in(edit list: VectorFile) -> List<u8> {
  list.run((edit vector) => vector.read(0, vector.size())).chunks(1000).map(record => record[0])
}
