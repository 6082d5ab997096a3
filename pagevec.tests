import ./src/page { encode_free, encode_leaf }
import ./src/samples { a_to_k, forged_root, tiny, tiny_records, with_free_list }
import ./test/helpers/memory_storage { Offline, Stored, store_pages }
import ./test/helpers/sample_records { records }

test "a lookup asks for the pages on its path, from the top down" {
  sample = a_to_k()
  var vector = Vector.open(sample.root)
  for number in [6, 4, 1] {
    expect vector.get(3) == :needs([number])
    vector.supply(number, sample.pages[number].bytes)
  }

  expect vector.get(3) == :done(tiny_records("d"))
  expect vector.get(5) == :needs([5])
}

test "a range asks for a whole level at a time, and only for its own pages" {
  sample = a_to_k()
  var vector = Vector.open(sample.root)
  rounds: List<List<PageNumber>> = [[6], [4, 5], [1, 2]]
  for numbers in rounds {
    expect vector.read(2, 7) == :needs(numbers)
    for number in numbers { vector.supply(number, sample.pages[number].bytes) }
  }

  expect vector.read(2, 7) == :done(tiny_records("cdefghi"))
}

test "every range reads back" {
  sample = a_to_k()
  for start in 0..=11 {
    for end in start..=11 {
      var vector = Vector.open(sample.root)
      found =
        vector.run(number => sample.pages[number].bytes, (edit v) => v.read(start, end - start))
      expect found == tiny_records("abcdefghijk"[start..end])
    }
  }
}

test "a range outside the vector is refused before any page is asked for" {
  var vector = Vector.open(a_to_k().root)
  expect vector.get(each(-1, 11, Int.max_value(), Int.min_value())) fails :out_of_range
  expect vector.read(each(0, 5, Int.max_value()), each(-1, 12, Int.max_value())) fails :out_of_range
  expect vector.read(12, 0) fails :out_of_range
  expect vector.read(11, 0) == :done([])
}

test "a misplaced or outdated page is reported, and the right one can still be supplied" {
  sample = a_to_k()
  var vector = Vector.open(sample.root)
  for number in [6, 4] { vector.supply(number, sample.pages[number].bytes) }
  expect vector.supply(0, sample.pages[3].bytes) fails :damaged(0)
  expect vector.get(0) == :needs([0])

  // This is what a write that the disk lost would leave: an intact page from an earlier commit.
  vector.supply(0, encode_leaf(tiny, 0, tiny_records("xy")).bytes)
  expect vector.get(0) fails :damaged(0)

  vector.supply(0, sample.pages[0].bytes)
  expect vector.get(0) == :done(tiny_records("a"))
}

test "records go in anywhere, one at a time or many at once" {
  var vector = Vector.new(record_size: 15, page_size: 72)
  expect vector.append(tiny_records("cx")) == :done(())
  expect vector.insert(0, tiny_records("a")) == :done(())
  expect vector.insert(1, tiny_records("b")) == :done(())
  expect vector.changed_pages() == 1

  // These make six leaves, and so two new levels.
  expect vector.insert(3, tiny_records("defghijklmnopqrstuvw")) == :done(())
  expect vector.changed_pages() == 6 + 2 + 1
  expect vector.set(23, tiny_records("!")) == :done(())
  expect vector.read(0, vector.size()) == :done(tiny_records("abcdefghijklmnopqrstuvw!"))
}

test "an insertion into a stored vector changes nothing until it has its whole path" {
  sample = a_to_k()
  var vector = Vector.open(sample.root)
  for number in [6, 5, 2] {
    expect vector.insert(7, tiny_records("+")) == :needs([number])
    expect vector.size() == 11 and vector.changed_pages() == 0
    vector.supply(number, sample.pages[number].bytes)
  }

  expect vector.insert(7, tiny_records("+")) == :done(())
  expect vector.changed_pages() == 4
  found = vector.run(number => sample.pages[number].bytes, (edit v) => v.read(0, 12))
  expect found == tiny_records("abcdefg+hijk")
}

test "an append asks for a neighbor only when a page overflows, and doesn't change a full one" {
  sample = a_to_k()
  var vector = Vector.open(sample.root)
  for number in [6, 5, 3] { vector.supply(number, sample.pages[number].bytes) }
  expect vector.append(tiny_records("lm")) == :done(())
  expect vector.size() == 13 and vector.changed_pages() == 3

  // The last leaf overflows, but its parent shows that its neighbor is full.
  expect vector.append(tiny_records("nopq")) == :done(())

  // Now the last branch overflows too, and its neighbor has room for the full leaf.
  expect vector.append(tiny_records("r")) == :needs([4])
  vector.supply(4, encode_leaf(tiny, 4, tiny_records("wxyz")).bytes)
  expect vector.append(tiny_records("r")) fails :damaged(4)
  expect vector.size() == 17 and vector.changed_pages() == 4

  vector.supply(4, sample.pages[4].bytes)
  expect vector.append(tiny_records("r")) == :done(())
  expect vector.commit() is :done(saved) and saved.freed == [3, 4, 5, 6]
}

test "an edit with a bad position or a bad size is refused" {
  var vector = Vector.open(a_to_k().root)
  expect vector.set(each(-1, 11), tiny_records("a")) fails :out_of_range
  expect vector.remove(each(-1, 11)) fails :out_of_range
  expect vector.insert(each(-1, 12), tiny_records("a")) fails :out_of_range
  expect vector.set(0, tiny_records(each("", "ab"))) fails :wrong_record_size
  expect vector.insert(0, tiny_records("ab")[1..]) fails :wrong_record_size
  expect vector.insert(3, []) == :done(()) and vector.changed_pages() == 0
}

test "a layout that can't work is refused" {
  expect Vector.new(record_size: each(0, -1, 4085)) fails :bad_layout
  expect Vector.new(record_size: 1, page_size: each(71, 1 << 32)) fails :bad_layout
}

test "a commit writes only the changed path, under new numbers, and frees the old one" {
  sample = a_to_k()
  var vector = Vector.open(sample.root)
  vector.run(number => sample.pages[number].bytes, (edit v) => v.set(3, tiny_records("D")))
  :done(saved) = vector.commit() else panic("nothing is missing")

  // The fourth is the free list's first page.
  expect saved.pages.map(written => written.number) == [7, 8, 9, 10]
  expect saved.freed == [1, 4, 6]
  expect saved.root.generation == 2 and saved.root.size == 11

  stored = sample.pages + saved.pages
  for (version, letters) in [(sample.root, "abcdefghijk"), (saved.root, "abcDefghijk")] {
    var reopened = Vector.open(version)
    expect reopened.run(number => stored[number].bytes, (edit v) => v.read(0, 11))
      == tiny_records(letters)
  }
}

test "until a commit is confirmed, it can be read and asked for again, but not edited" {
  var vector = Vector.new(record_size: 15, page_size: 72)
  expect vector.append(tiny_records("abcde")) == :done(())
  :done(saved) = vector.commit() else panic("nothing is missing")

  expect vector.set(0, tiny_records("x")) fails :commit_pending
  expect vector.append(tiny_records("x")) fails :commit_pending
  expect vector.remove(0) fails :commit_pending
  expect vector.confirm(a_to_k().root) fails :wrong_root
  expect vector.read(0, 5) == :done(tiny_records("abcde"))
  expect vector.commit() == :done(saved)

  vector.confirm(saved.root)
  expect vector.confirm(saved.root) fails :wrong_root
  expect vector.changed_pages() == 0
  vector.run(number => saved.pages[number].bytes, (edit v) => v.set(0, tiny_records("x")))
}

test "an empty vector can be committed, and a commit with no changes writes no pages" {
  var vector = Vector.new(record_size: 8)
  :done(first) = vector.commit() else panic("nothing is missing")
  expect first.pages.size == 1 and first.pages[0].bytes.size == 4096 and first.freed == []

  var reopened = Vector.open(first.root)
  :done(second) = reopened.commit() else panic("nothing is missing")
  expect second.pages == [] and second.freed == [] and second.root.size == 0
}

test "a removal asks for a page's neighbor only if the page would be underfull" {
  sample = a_to_k()
  var vector = Vector.open(sample.root)
  for number in [6, 5, 3] { vector.supply(number, sample.pages[number].bytes) }
  expect vector.remove(10) == :needs([2])
  expect vector.size() == 11 and vector.changed_pages() == 0

  for number in [4, 1] { vector.supply(number, sample.pages[number].bytes) }
  expect vector.remove(2) == :done(tiny_records("c"))
}

test "freed pages are reused by the next commit, even after a restart" {
  sample = a_to_k()
  var stored = sample.pages.map(each_page => each_page.bytes), vector = Vector.open(sample.root)
  vector.run(number => stored[number], (edit v) => v.set(3, tiny_records("D")))
  :done(first) = vector.commit() else panic("there's no free list yet")
  for written in first.pages { stored.push(written.bytes) }

  var reopened = Vector.open(first.root)
  reopened.run(number => stored[number], (edit v) => v.set(0, tiny_records("A")))
  expect reopened.commit() == :needs([10])
  reopened.supply(10, stored[10])
  :done(second) = reopened.commit() else panic("the free list has one page")
  expect second.pages.map(written => written.number) == [1, 4, 6, 11]
  expect second.freed == [0, 8, 9, 10]
}

test "a free page that was read ahead is forgotten when a commit reuses it" {
  sample = a_to_k()
  var stored: memory_storage.Storage =
    Map.of(sample.pages, each_page => (each_page.number, each_page.bytes))
  var vector = Vector.open(sample.root)
  is_read_late = each(false, true)
  for letter in ["x", "y", "z"] {
    vector.run(number => stored[number], (edit v) => v.set(3, tiny_records(letter)))
    if not is_read_late {
      for number, bytes in stored { vector.supply(number, bytes) }
    }

    next = vector.run(number => stored[number], (edit v) => v.commit())
    if is_read_late {
      for number, bytes in stored { vector.supply(number, bytes) }
    }

    store_pages(edit stored, next)
    vector.confirm(next.root)
    expect vector.run(number => stored[number], (edit v) => v.read(0, 11))
      == tiny_records("abc{letter}efghijk")
  }
}

test "an operation may need more pages than the cache holds, which is trimmed when it finishes" {
  sample = a_to_k()
  limit = each(0, 2)
  var vector = Vector.open(sample.root, cache_bytes: limit * 72), loads = 0
  found = vector.run(
    number => {
      loads += 1
      sample.pages[number].bytes
    },
    (edit v) => v.read(0, 11),
  )
  expect found == tiny_records("abcdefghijk")
  expect loads == 7 and vector.cached_pages() == limit
}

test "the cache keeps as many pages as its limit allows, whichever operation finishes" {
  var vector = Vector.new(record_size: 1, page_size: 8192)
  expect vector.append(List.filled(10 * 8180, u8(1))) == :done(())
  :done(saved) = vector.commit() else panic("nothing is missing")
  expect saved.pages.size == 10 + 1 and saved.root.page_size() == 8192

  vector = Vector.open(saved.root, cache_bytes: 5 * 8192)
  for stored in saved.pages { vector.supply(stored.number, stored.bytes) }
  match each("get", "set", "insert", "remove", "cut", "replace", "move", "commit") {
    "get" => expect vector.get(0) is :done(_)
    "set" => expect vector.set(0, "x") is :done(_)
    "insert" => expect vector.insert(0, "x") is :done(_)
    "remove" => expect vector.remove(0) is :done(_)
    "cut" => expect vector.cut(0, 2) is :done(_)
    "replace" => expect vector.replace(0, 2, "x") is :done(_)
    "move" => expect vector.move(0, 2, 1) is :done(_)
    else => expect vector.commit() is :done(_)
  }

  expect vector.cached_pages() == 5
}

test "the cache drops the page that was supplied first, even if it has just been read" {
  stored = Stored(records("abcdefghi"), record_size: 20, page_size: 72)
  var vector = Vector.open(stored.root, cache_bytes: 3 * 72)
  for number in 0..=3 { vector.supply(number, stored.storage[number]) }
  expect vector.get(0) == :done(records("a"))
  expect vector.get(0) == :needs([0])
  expect vector.get(3) == :done(records("d"))
}

test "runs that fail keep their pages past the cache's limit, until an empty read drops them" {
  sample = a_to_k()
  var vector = Vector.open(sample.root, cache_bytes: 2 * 72)
  for cached in 1..7 {
    // The storage gives one page to each run, and then goes offline.
    var loads = 0
    expect vector.run(
      number => {
        loads += 1
        if loads > 1 { fail Offline {} }
        sample.pages[number].bytes
      },
      (edit v) => v.read(0, 11),
    ) fails Offline(_)
    expect vector.cached_pages() == cached
  }

  expect vector.read(0, 0) == :done([]) and vector.cached_pages() == 2
}

test "run gives up at a torn page, and loads it again the next time" {
  sample = a_to_k()
  var vector = Vector.open(sample.root), loads = List<PageNumber>()
  expect vector.run(
    number => {
      expect not loads.has(number)
      loads.push(number)
      if number == 4 { List.filled(72, u8(0)) } else { sample.pages[number].bytes }
    },
    (edit v) => v.get(0),
  ) fails :damaged(4)
  expect vector.run(number => sample.pages[number].bytes, (edit v) => v.get(0)) == tiny_records("a")
}

test "a free-list page from another commit is reported, and never trusted" {
  sample = a_to_k()
  var stored = sample.pages.map(each_page => each_page.bytes), vector = Vector.open(sample.root)
  vector.run(number => stored[number], (edit v) => v.set(3, tiny_records("D")))
  :done(first) = vector.commit() else panic("there's no free list yet")
  for written in first.pages { stored.push(written.bytes) }
  vector.confirm(first.root)

  // The first of these would have the next commit overwrite a leaf that's in use.
  vector.run(number => stored[number], (edit v) => v.set(0, tiny_records("A")))
  outdated = each(encode_free(tiny, 10, none, [2]), encode_leaf(tiny, 10, tiny_records("xy")))
  expect vector.supply(10, outdated.bytes) fails :damaged(10)
  expect vector.commit() == :needs([10])
}

// A commit would use such a number twice: once from the list, and once as the storage grows.
test "a free list may only name pages that are before the storage's end" {
  (bad, good) = (with_free_list([8, each(9, 10)]), with_free_list([8]))
  var vector = Vector.open(bad.root)
  expect vector.supply(7, bad.pages[7].bytes) fails :damaged(7)

  vector = Vector.open(good.root)
  expect vector.supply(7, good.pages[7].bytes) succeeds
}

test "a page that isn't as its parent describes it is reported" {
  var vector =
    Vector.open(each(forged_root(size: 12), forged_root(level: 0), forged_root(level: 3)))
  vector.supply(6, a_to_k().pages[6].bytes)
  expect vector.get(0) fails :damaged(6)
  expect vector.remove(0) fails :damaged(6)
}

test "a count that can't grow is refused" {
  var longest = Vector.open(forged_root(size: 1 << 56))
  expect longest.append(tiny_records("a")) fails :too_large

  sample = a_to_k()
  var vector = Vector.open(each(forged_root(generation: 1 << 56), forged_root(page_count: 1 << 56)))
  vector.run(number => sample.pages[number].bytes, (edit v) => v.set(0, tiny_records("A")))
  expect vector.commit() fails :too_large
}

test "a replacement is too large only if its result would be" {
  var longest = Vector.open(forged_root(size: 1 << 56))
  expect longest.replace(5, 1, tiny_records("abc")[1..]) fails :wrong_record_size
  expect longest.replace(5, 1, tiny_records("ab")) fails :too_large
  expect longest.replace(5, 2, tiny_records("ab")) == :needs([6])
}

expect "{Problem.damaged(7)}" == "page 7 is damaged, or belongs to another commit"
