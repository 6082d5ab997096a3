import random
import system { FakeDisk }
import tasks
import ./older
import /test/helpers/sample_records { first_letters, records }

with Fs, Disk, FileInfo, FileControl = FakeDisk.new()

// Each record takes a quarter of a page, so a few of them make a tree.
const record_size = 1000

fn letters_in(path: Path) -> Text {
  var list = open(path)
  all = list.run((edit vector) => vector.read(0, vector.size()))
  first_letters(all, record_size)
}

// How many ways of losing unsynced writes the tests try.
const power_cuts = 16

fn restart(seed: Int) {
  Disk.garbles_torn_writes = true
  Disk.restart(seed)
}

// The fake disk seldom tears so short a write.
test "one of the power cuts that are tried tears a root" {
  var is_torn = false
  for seed in 0..power_cuts {
    path: Path = "list{seed}"
    create(path, record_size)
    list = open(path)
    list.file.write_at(0, list.root.to_bytes())
    restart(seed)
    if read_slot(io.open(path), 0) is none { is_torn = true }
  }

  expect is_torn
}

const versions: List<Text> = ["", "abcdefghij", "abcdXYefghij", "bcdXYefghij", "cdXYefghij"]

// Commits each version in turn, and counts those that were confirmed.
fn commit_versions(edit confirmed: Int) {
  var list = open("list")
  for version in 1..versions.size {
    match version {
      1 => list.run((edit vector) => vector.append(records("abcdefghij", record_size)))
      2 => list.run((edit vector) => vector.insert(4, records("XY", record_size)))
      else => _ = list.run((edit vector) => vector.remove(0))
    }

    list.commit()
    confirmed += 1
  }
}

test "a power cut at any point leaves the last commit, or the one that was under way" {
  create("list", record_size)
  changes = each(0..=40)
  Disk.power_loss_after = changes
  var confirmed = 0
  commit_versions(edit confirmed) catch io.Error(_) {}
  expect changes < 40 or confirmed == versions.size - 1

  restart(each(0..power_cuts))
  expect versions[confirmed..].first_items(2).has(letters_in("list"))
}

fn append(letters: Str) {
  var list = open("list")
  list.run((edit vector) => vector.append(records(letters, record_size)))
  list.commit()
}

// Cuts the power at each point of one more commit, or after it, and returns what's left.
fn letters_after_a_power_cut() -> Text {
  changes = each(0..=16)
  Disk.power_loss_after = changes
  var is_confirmed = true
  append("g") catch io.Error(_) { is_confirmed = false }
  expect changes < 16 or is_confirmed

  restart(each(0..power_cuts))
  letters = letters_in("list")
  expect letters.ends_with("g") or not is_confirmed
  letters
}

test "a root that a killed run never synced is synced before it's built on" {
  create("list", record_size)
  append("abcde")
  append_without_the_last_sync("f")
  expect ["abcde", "abcdef", "abcdefg"].has(letters_after_a_power_cut())
}

fn append_without_the_last_sync(letters: Str) {
  var list = open("list")
  list.run((edit vector) => vector.append(records(letters, record_size)))
  commit = list.run((edit vector) => vector.commit())
  for page in commit.pages {
    list.file.write_at(page_offset(page.number, 4096), page.bytes)
  }

  list.file.sync()
  list.file.write_at(own_slot(commit.root), commit.root.to_bytes())
}

test "a commit whose pages or root failed to sync does no harm to the next" {
  create("list", record_size)
  append("abcde")

  // After the sync in `open` come those of the last root, the pages, the new root and its copy.
  syncs = each(1..=4)
  Disk.syncs_before_failure = syncs
  expect append("f") fails io.Error { .. }
  Disk.syncs_before_failure = none

  letters = letters_after_a_power_cut()
  expect match syncs {
    1 | 2 => letters is "abcde" | "abcdeg"
    3 => letters is "abcde" | "abcdef" | "abcdefg"
    else => letters is "abcdef" | "abcdefg"
  }
}

test "writers take turns, so none of their records is lost" {
  create("list", record_size)
  simulate(only: [], () => {
    _ = tasks.map(["a", "b", "c"], letter => {
      var list = open("list")
      list.run((edit vector) => vector.append(records(letter, record_size)))
      _ = tasks.sleep(1s)
      list.commit()
    })
  })

  expect letters_in("list").bytes.sorted() == "abc".bytes
}

test "whatever is committed meanwhile, a snapshot gives its own records, or says that it changed" (
  seed: u64,
) {
  var rng = random.new(seed)
  letters = "abcdefghijklmnopqrstuvwxyz"
  create("list", record_size)
  append(letters)
  var reader = snapshot("list"), commits = 0
  for position in 0..letters.size {
    while rng.below(4) == 0 {
      var list = open("list")
      start = rng.below(list.vector.size() + 1)
      count = rng.below(list.vector.size() - start + 1)
      added = records("X".repeat(rng.below(20)), record_size)
      list.run((edit vector) => vector.replace(start, count, added))
      list.commit()
      commits += 1
    }

    found = reader.read(position, 1) catch Changed(_) {
      // One commit frees a page, and only the next can reuse it.
      expect commits >= 2
      continue
    }

    expect found == records(letters[position..position + 1], record_size)
  }
}

test "a file that isn't a vector is refused, and isn't replaced" {
  io.save("notes", "my notes")
  expect open("notes") fails NoRoot {}
  expect create("notes", 8) fails io.Error { .. }
  expect io.read_text("notes") == "my notes"
}

test "a root that a killed run left, and whose sync then failed, isn't built on as it is" {
  create("list", record_size)
  append("abcde")
  append_without_the_last_sync("f")
  Disk.failing_syncs = 1
  expect open("list") fails io.Error { .. }
  expect ["abcde", "abcdef", "abcdefg"].has(letters_after_a_power_cut())
}

test "a commit that failed can be tried again, and the power cut during that" {
  create("list", record_size)
  append("abcde")
  var list = open("list"), is_confirmed = true
  list.run((edit vector) => vector.append(records("fghijklmnopq", record_size)))
  Disk.failing_changes = [each(0..14)]
  list.commit() catch io.Error(_) {
    changes = each(0..=14)
    Disk.power_loss_after = changes
    list.commit() catch io.Error(_) { is_confirmed = false }

    // Once a sync has failed, the file has to be opened again.
    expect changes < 14
      or is_confirmed
      or Disk.sync_yielding.calls.any(call => call.result is :failed(_))
  }

  Disk.failing_changes = []
  restart(each(0..power_cuts))
  letters = letters_in("list")
  expect letters == "abcdefghijklmnopq" or (letters == "abcde" and not is_confirmed)
}

test "damage to one slot doesn't undo a commit" {
  create("list", record_size)
  append("abcde")
  append("f")
  slot = each(0, slot_size)
  Fs.files["list"][slot + 20] ^= 1
  expect letters_in("list") == "abcdef"
  expect letters_after_a_power_cut() is "abcdef" | "abcdefg"
}

// Once its sync has failed, a killed run's root looks just like a confirmed one. But then it's the
// other slot that has the only safe root.
test "an older file keeps its last commit through any one error, and then a power cut" {
  older.create("list", record_size)
  older.append("list", records("abcd", record_size))
  older.append("list", records("e", record_size))
  is_killed = each(false, true)
  older.append("list", records("f", record_size), is_killed)

  // These are all the changes before the first page is written.
  Disk.failing_changes = [each(0..7)]
  expect append("x") fails io.Error { .. }

  letters = letters_after_a_power_cut()
  expect letters is "abcdef" | "abcdefg" or (is_killed and letters is "abcde" | "abcdeg")
}

test "a root that only a spare has outlasts another error, and another power cut" {
  older.create("list", record_size)
  older.append("list", records("abcde", record_size))
  older.append("list", records("f", record_size))
  root = open("list").root

  // The fourth change is the write of the root's own slot, which is left torn.
  Disk.power_loss_after = 4
  expect append("x") fails io.Error { .. }
  restart(0)
  Fs.files["list"][own_slot(root) + 20] ^= 1

  Disk.failing_changes = [each(0..5)]
  expect append("y") fails io.Error { .. }
  expect letters_after_a_power_cut() is "abcdef" | "abcdefg"
}

test "after one commit, an older file is just like a new one" {
  older.create("older", record_size)
  older.append("older", records("abcde", record_size))
  var list = open("older")
  list.commit()

  create("list", record_size)
  append("abcde")
  append("")
  expect Fs.files["older"] == Fs.files["list"]
}
