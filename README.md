# pagevec
pagevec is a list of fixed-size records that can be far larger than memory. You read and edit it by
position, and its commits survive a crash.

It's for programs that manage their own storage. The list is kept in a tree of fixed-size pages, which
the package never loads or stores itself. It tells you which pages it needs, and which ones to store.

## Editing a list and committing it
Add the package with `stet add PATH_TO_THIS_FOLDER you/pagevec`. This program makes a list, commits it
to a Map that stands in for the storage, and opens it again. It prints `cat`.

```stet
import you/pagevec { Root, Vector }

fn main() {
  var storage = Map<Int, List<u8>>()
  var vector = Vector.new(record_size: 3)

  // `run` tries one operation until it finishes, and loads the pages that it asks for.
  vector.run(number => storage[number], (edit v) => v.append("antbeedog"))
  vector.run(number => storage[number], (edit v) => v.insert(2, "cat"))

  // On real storage, sync after the pages and again after the root.
  commit = vector.run(number => storage[number], (edit v) => v.commit())
  for page in commit.pages { storage[page.number] = page.bytes }
  saved_root = commit.root.to_bytes()
  vector.confirm(commit.root)
  for number in commit.freed { storage.swap_remove(number) }

  // The root and the storage are all that a later program needs.
  var reopened = Vector.open(Root.from_bytes(saved_root) else panic("the root is damaged"))
  record = reopened.run(number => storage[number], (edit v) => v.get(2))
  Console.print(record.utf8_lossy())
}
```

Give each operation a `run` of its own. Changed pages stay in memory until they're committed, so in a
long job, commit whenever `changed_pages()` grows large. A commit has three steps.

1. Call `commit()`, store its `pages` in any order, and make sure that they've reached the storage.
2. Record its `root`, and make sure of that too. An interrupted write mustn't destroy the last root, so
   replace it atomically, or take turns with two slots and open the intact root that has the higher
   `generation`.
3. Call `confirm(root)`. You may then discard what the `freed` pages hold. Don't put your own data there,
   since later commits reuse their numbers.

After a crash, open the last root that was recorded. There's nothing to repair. Only one vector at a
time may commit to a storage. demo/vector_file.stet does all of this for one file, and is a good place
to start.

| Call | What it does |
|-|-|
| `Vector.new(record_size, page_size, cache_bytes)` | Makes an empty vector. Pages are 4,096 bytes and the cache is 64 MiB, unless you say otherwise. |
| `Vector.open(root, cache_bytes)` | Opens a committed one. A third argument, `stored`, is only for proofs. |
| `get(position)`, `read(position, count)` | Return one record, or several end to end. |
| `set(position, record)` | Replaces a record. |
| `insert(position, records)`, `append(records)` | Add any number of records. |
| `remove(position)` | Removes a record and returns it. |
| `cut(position, count)` | Removes a range. |
| `replace(position, count, records)` | Puts any number of records in place of a range. |
| `move(position, count, to)` | Moves a range, so that it begins at `to` in the resulting list. The old and new places may overlap. |
| `commit()`, `confirm(root)` | Begin and end a commit. |
| `supply(number, bytes)`, `run(load, operation)` | Give it a page, or all that one operation needs. |
| `size()`, `changed_pages()`, `cached_pages()` | Count its records, and its pages in memory. |

The calls from `get` to `commit` are the operations. Each returns `:done(value)` or `:needs(numbers)`,
so without `run`, you supply those pages and call it again. A bad position or a damaged page fails with
a `Problem`. An operation that asks for pages or fails has changed nothing.

## What's proved
The claims in pagevec.stet compare a vector with a model of your storage. They suppose that the vector
is new or was opened at a root whose pages are intact, that you store a commit's pages before you confirm
it, and that nothing else changes a page that's in use. They also suppose that you never supply a wrong
page that has the right one's checksum, whether by design or by chance.

- **It's a plain list.** Reads and `remove` return the records at their positions, each edit changes just
  what it names, and a commit changes no record. A damaged or outdated page can make a call fail, but
  can't make it return or commit the wrong records.
- **No page that the last root reaches is overwritten,** and a commit's pages all have different
  numbers. Whichever of them are stored, torn or lost, the last root still opens with its own records.
- **Once a commit's pages are stored, its root opens with the vector's records.** The `freed` pages are
  exactly those that are no longer reached. Every page is either in use or free, so none is lost.
- **Every page of the tree but the top one is at least half full,** and none is overfull. A page that
  `remove` leaves underfull borrows if a neighbor under the same parent can spare an entry, and merges
  otherwise.
- **Appending alone takes the fewest pages,** from a new vector through any commits and reopenings.
- **A valid call isn't refused,** if each page that you've supplied is the stored one, and no other call
  has finished in its run. A commit fails only as such a second call, or when a count is about to pass
  2^56.
- **No operation asks for pages forever,** so long as no other one finishes between its tries, which may
  drop its pages from the cache. It asks only for pages of the last root, and each one that you supply
  leaves fewer to ask for.

The rest are proved whatever the storage has in it.

- An operation that asks for a page or fails leaves the vector exactly as it was.
- From `commit` until `confirm` is given that commit's root, every edit is refused.
- Inside a run, an operation that finishes marks the run as spent, and then every operation is refused.
  Nothing but `run` clears that mark.
- Each call of `get`, `read` or `commit` ends.
- A root reads back as it was written. No bytes can make the decoding of a page or a root panic, and a
  page with a wrong checksum isn't decoded.
- The demo locks and syncs its file before it reads the roots, syncs a commit's pages before it writes
  their root, and syncs that root before it confirms it. `show` unlocks the file before it prints, and an
  edit never unlocks it before closing it.

The proofs are about calls that return. Outside the decoders, indexes and sums are checked on every
call, with a panic if one is wrong. So is a commit's count of its changed pages, and that a range edit
has each page that it opens. Forged pages and roots are out of scope, and can give wrong records or a
panic.

A program that imports the package can prove its own claims from these, and proved.stet has examples.

## What's only tested
- `run` ends, gets past outdated pages, and keeps a run spent through its tries and inner runs, so that
  no edit is made twice. Each call of an edit ends.
- The checksum catches flipped bits, misplaced pages, and lost or torn writes.
- The stored bytes are in the documented format, which a separate reader audits after drawn edits,
  commits and crashes.
- Appends and range edits keep within their limits on tries and pages, and range edits borrow and merge
  when they should.
- A commit's pages are in order, a second `commit` repeats the first, and its pages can be supplied
  before it's confirmed.
- The demo's file, even an older one, keeps every confirmed commit through kills, failed writes and power
  cuts. Writers take turns, and `show` prints the words of just one commit, or says why it can't.

Just which pages an operation asks for, which neighbor lends and how much, which `Problem` a bad argument
or page gives, and all use of time and memory are only tested too.

## Time and memory
These are from slow/billion.stet, which runs a billion 8-byte records through the demo's file. On one
machine, with the 8.1 GB file in the system's cache, it used about 270 MB of memory.

| Job | Rough time |
|-|-:|
| Appending them all | 20 s |
| Reading them all | 8 s |
| Looking up one at random | 8 µs |
| Inserting or removing one at random, with a commit every 10,000 | 60 µs |
| Moving half of them, and committing | 1 ms |
| Cutting half of them, and committing | 150 ms |

## Finer points
NOTES.md has the rules that must always hold, and more detail on what each edit loads.

**A run has room for one operation,** since each try starts your function over. Once one has finished,
even in an inner run, every other fails with `:second_call`, and the first one's edit stays. A call that
failed or asked for pages doesn't count. This guards the vector that `run` hands over, or one that's put
in its place, and no other.

**An invalid edit is refused before it asks for any page.** Its `Problem` is the first that applies of
`:commit_pending`, `:second_call`, `:out_of_range`, `:wrong_record_size` and `:too_large`. An edit with
nothing to do needs no page either, and changes none.

**A commit can be tried again.** Until `confirm`, reads still work, and `commit` returns the same commit.
If recording the root fails, try just that step again, since the new root may already lead to the stored
pages. To give up on changes or on a commit, open the recorded root again, and be sure that it has
reached the storage before you store more pages. In a file, a root whose sync failed still reads back,
and only writing it again saves it.

**A wrong page doesn't end a vector.** A plain call keeps failing with `:damaged` until you supply the
right one. `run` loads a wrong page again if it was cached before that run, and reports only one that it
loaded itself. If your loader fails, the run ends with that failure.

**A damaged page of the free list stops commits,** and no edit can get rid of it. Every record can still
be read, so the way out is to copy the records to a new vector.

**The checksum is 32 bits of XXH64,** which misses about one accident in four billion. Early versions
stored pages with a CRC-32C, which misses an outdated page when each record ends with its own CRC-32C.
Until such a page is next changed, an outdated copy can be read as your records.

**The cache can grow past its limit while operations keep failing.** It's trimmed only when one finishes,
so that a large read over flaky storage gets there in the end. `read(0, 0)` needs no page, and trims it.
Each retry of a read looks up every page of its range that it can reach, so over flaky storage the time
grows as the square of the range. Read more than some tens of thousands of pages in parts.

**Appending fills its pages.** A leaf holds `(page_size - 12) / record_size` records, and a branch holds
`(page_size - 12) / 20` pages. An append uses the room in the last two pages of each level, and doesn't
repack the rest. An `insert` at the list's size is an append. Any other `insert`, and a `replace` even at
the end, splits an overfull page evenly, so the first scattered insertions into an appended list add
pages quickly.

**A range may be far larger than memory,** since an edit's cost follows its ends. It loads at most 20
pages for each level of the tree, and a billion 8-byte records have four levels. A cut or a replace also
loads the branches inside its range, to learn which pages it frees, and holds them until it finishes. So
a damaged branch there makes it fail, but a damaged leaf does no harm. A damaged leaf that's moved unread
is reported when it's next read.

## The demo
demo/main.stet edits a list of words in a file.

    stet build demo/main.stet -o tmp/words
    tmp/words create tmp/colors
    tmp/words insert tmp/colors 0 red blue
    tmp/words insert tmp/colors 1 green
    tmp/words move tmp/colors 0 2 1
    tmp/words replace tmp/colors 1 1 cyan pink
    tmp/words cut tmp/colors 0 2
    tmp/words show tmp/colors

A word has at most 32 bytes of UTF-8, and comes back byte for byte. It may have a line break in it, and
is then shown on two lines. It can't end with a space, or have a character from U+10FE80 to U+10FEFF,
since those stand for stray bytes in an argument. Given a word that breaks these rules, `insert` and
`replace` say why, change nothing and exit with 2.

Edits take turns. `show` holds the file only while it opens it, so it can be piped into another command
on the same file. It prints the list as it was when it began. If later edits have reused a page that it
has yet to read, it stops, says that the list changed, and exits with 1.

## Working on the package
| Where | What's there |
|-|-|
| src/tree.stet | Each edit, which checks its pages in src/checks.stet, and then changes them in src/changes/ |
| src/runs.stet | When a run is spent |
| src/storage.stet, src/packed.stet | What the claims mean by a sound tree, and by the fewest pages |
| src/free_list.stet, src/saved.stet, src/version.stet | What they mean by an intact root, and what a commit promises |
| A .tests file beside a module | That module's own tests, which can see its private names |
| tests/ | Tests that use only what's public, with a file for each subject. `stet test` runs them. |
| test/ | Scripts that need a built program, for large sizes and real pipes. `stet test --scripts` runs them, and looks only in a folder of this name. |
| test/helpers/ | The sample records, the storage in memory and the workload that tests and scripts share |
| slow/ | A script that takes too long to run with the others |
