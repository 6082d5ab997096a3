# pagevec
A list of fixed-size records that can be far larger than memory, and is read and edited by position.
It's a counted B+ tree in fixed-size pages, and it never touches storage. Each operation either
finishes or returns the numbers of the pages that it needs, which you supply before you try again.

Add it with `stet add PATH_TO_THIS_FOLDER you/pagevec`. Here a Map stands in for the storage:

```stet
import you/pagevec { Root, Vector }

fn main() {
  var storage = Map<Int, List<u8>>()
  var vector = Vector.new(record_size: 4)

  // `run` tries one operation until it finishes, and loads the pages that it asks for.
  vector.run(number => storage[number], (edit v) => v.append("ant bee dog "))
  vector.run(number => storage[number], (edit v) => v.insert(2, "cat "))

  // On real storage, sync after the pages and again after the root.
  commit = vector.run(number => storage[number], (edit v) => v.commit())
  for page in commit.pages { storage[page.number] = page.bytes }
  saved_root = commit.root.to_bytes()
  vector.confirm(commit.root)
  for number in commit.freed { storage.swap_remove(number) }

  // A later run starts from the root. This is the loop that `run` has.
  var reopened = Vector.open(Root.from_bytes(saved_root) else panic("the root is damaged"))
  loop {
    match reopened.get(2) {
      :needs(numbers) => for number in numbers { reopened.supply(number, storage[number]) }
      :done(record) => return Console.print(record.utf8_lossy())  // cat
    }
  }
}
```

| Call | What it does |
|-|-|
| `Vector.new(record_size, page_size, cache_bytes)` | Makes an empty vector. Pages are 4,096 bytes and the cache is 64 MiB, unless you say otherwise. |
| `Vector.open(root, cache_bytes)` | Opens a committed one. |
| `get(position)`, `read(position, count)` | Return one record, or several end to end. |
| `set(position, record)` | Replaces a record. |
| `insert(position, records)`, `append(records)` | Add any number of records. Large batches leave the pages nearly full. |
| `remove(position)` | Removes a record and returns it. |
| `commit()`, `confirm(root)` | Begin and end a commit. |
| `supply(number, bytes)`, `run(load, operation)` | Give it a page, or all that one operation needs. |
| `size()`, `changed_pages()`, `cached_pages()` | Count its records, and its pages in memory. |

From `get` to `commit`, each returns `:done(value)` or `:needs(numbers)`. A bad position or a damaged
page fails with a `Problem`. Changed pages stay in memory until they're committed, so in a long job,
commit when `changed_pages()` grows large.

## Committing
1. Call `commit()`, store its `pages` in any order, and make sure that they've reached the storage.
2. Record its `root`, and make sure of that too. An interrupted write mustn't destroy the last root,
   so replace it atomically, or take turns with two slots and open the intact root that has the
   higher `generation`.
3. Call `confirm(root)`. You may then discard what the `freed` pages hold. The vector keeps its own
   free list, and later commits reuse their numbers.

After a crash, open the last root that was recorded, once you're sure that it has reached the storage.
There's nothing to repair. Only one vector at a time may commit to a storage.

demo/vector_file.stet does all this with one file, and is the place to start. demo/main.stet uses it
to edit a list of words:

    stet build demo/main.stet -o tmp/words
    tmp/words create tmp/colors
    tmp/words insert tmp/colors 0 red blue
    tmp/words insert tmp/colors 1 green
    tmp/words show tmp/colors

## What's proved
- An operation that asks for a page or fails leaves the vector exactly as it was.
- A commit writes only to numbers that are past the last confirmed root's end, or on its free list.
  That the free list has no page that's in use is only tested.
- From `commit` until `confirm` is given that commit's root, every edit is refused.
- The rule for an underfull page borrows if a neighbor can spare an entry, and merges otherwise. Its
  counts leave the lender at least half full, and never overfill a page. The counts for a split are
  all between half full and full. Applying these rules to the tree is only tested.
- The helpers that split a page and move entries between two lose no entry, and keep their order.
- No bytes can make the decoding of a page or a root panic, and a page with a wrong checksum isn't
  decoded.

## What's tested
- The vector agrees with a plain list through edits, commits and crashes, with tiny pages and with
  caches as small as none. That's also what shows that operations do finish.
- After each of those commits and crashes, a separate reader audits the stored bytes: no page of the
  last root was overwritten, `freed` is exact, every page is either in use or free, and every page of
  the tree but the top one is at least half full.
- A flipped bit, a misplaced page and a lost write are reported. The checksums are CRC-32C, which
  catches accidents, but not someone who forges pages.
- The demo's file survives a power cut at each of its writes and syncs.
- slow/billion.stet runs a billion 8-byte records through the demo's file, in about 250 MB of memory.
  In two runs on one machine, with the 8.1 GB file in the system's cache, appending them took 26 to
  28 s and reading them 9 to 13 s. A random lookup took 10 to 13 µs, and a random edit 43 to 55 µs
  with a commit every 10,000.
