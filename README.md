# pagevec
A list of fixed-size records that can be far larger than memory, and is read and edited by position.
It's a counted B+ tree in fixed-size pages, and it never touches storage. Each operation either
finishes or returns the numbers of the pages that it needs, which you supply before you try again.

Add it with `stet add PATH_TO_THIS_FOLDER you/pagevec`. Here a Map stands in for the storage:

```stet
import you/pagevec { Root, Vector }

fn main() {
  var storage = Map<Int, List<u8>>()
  var vector = Vector.new(record_size: 4)

  // `run` tries one operation until it finishes, and loads the pages that it asks for.
  vector.run(number => storage[number], (edit v) => v.append("ant bee dog "))
  vector.run(number => storage[number], (edit v) => v.insert(2, "cat "))

  // On real storage, sync after the pages and again after the root.
  commit = vector.run(number => storage[number], (edit v) => v.commit())
  for page in commit.pages { storage[page.number] = page.bytes }
  saved_root = commit.root.to_bytes()
  vector.confirm(commit.root)
  for number in commit.freed { storage.swap_remove(number) }

  // A later run starts from the root. Without `run`, the loop is your own.
  var reopened = Vector.open(Root.from_bytes(saved_root) else panic("the root is damaged"))
  loop {
    match reopened.get(2) {
      :needs(numbers) => for number in numbers { reopened.supply(number, storage[number]) }
      :done(record) => return Console.print(record.utf8_lossy())  // cat
    }
  }
}
```

| Call | What it does |
|-|-|
| `Vector.new(record_size, page_size, cache_bytes)` | Makes an empty vector. Pages are 4,096 bytes and the cache is 64 MiB, unless you say otherwise. |
| `Vector.open(root, cache_bytes)` | Opens a committed one. A third argument, `stored`, is only for proofs. |
| `get(position)`, `read(position, count)` | Return one record, or several end to end. |
| `set(position, record)` | Replaces a record. |
| `insert(position, records)`, `append(records)` | Add any number of records. Appending fills its pages. |
| `remove(position)` | Removes a record and returns it. |
| `cut(position, count)` | Removes a range. |
| `replace(position, count, records)` | Puts any number of records in place of a range. |
| `move(position, count, to)` | Moves a range, so that it begins at `to` in the resulting list. |
| `commit()`, `confirm(root)` | Begin and end a commit. |
| `supply(number, bytes)`, `run(load, operation)` | Give it a page, or all that one operation needs. |
| `size()`, `changed_pages()`, `cached_pages()` | Count its records, and its pages in memory. |

From `get` to `commit`, each returns `:done(value)` or `:needs(numbers)`. A bad position or a damaged
page fails with a `Problem`. Changed pages stay in memory until they're committed, so in a long job,
commit when `changed_pages()` grows large.

**A run has room for one operation,** since each try starts your function over. Once one has finished,
every other in that run fails with `:second_call`, whatever is cached, and the first one's edit stays.
That refusal needs no page, changes nothing, and comes before any other but `:commit_pending`. A call
that failed or asked for pages doesn't count. One that finishes in an inner run counts for the outer one
too. This guards the vector that `run` hands over, or one that's put in its place, and no other.

An outdated page is only noticed once it's in the cache, and a plain call keeps failing with `:damaged`
until you supply the right one. `run` loads such a page again, once, and goes on. So it reports a page
as damaged only if that same run loaded it. If your loader fails, the run ends with that failure.

**The cache can grow past its limit while operations keep failing.** It's trimmed only when one
finishes. One that fails drops no page, so that a large read over flaky storage gets there in the end,
but 200 failing reads in a row have left 1,811 pages in a cache of 4. `read(0, 0)` needs no page, and
brings the cache back to its limit.

**Each retry of a read still looks up every page of its range** that it can reach, and lists all those that
are missing. It copies no record until it has them all. So the retries' time is the number of failures
times the pages in the range. On one machine, reading 40 million 8-byte records took about 1 ms for each
retry, and 1 s in all with every 100th load failing. At a steady rate of failures that cost grows as the
square of the range, so read a far larger one in parts.

## Appending
A list that's built only by appending takes the fewest pages that can hold it, whatever the sizes of its
batches, and with any commits and reopenings in between. A leaf holds `(page_size - 12) / record_size`
records, and a branch holds `(page_size - 12) / 20` pages. So 10,404,000 8-byte records take 20,400
leaves, 100 branches and a top page, even if they come one at a time. On one machine, that took 40 to
80 ns a record, without the commit.

On any other list, including one that an older version stored, a run of appends adds no more leaves than
its records would need on their own. It uses the room in the last two pages of each level, and doesn't
repack the rest.

An `insert` at the list's size is an append. Any other `insert`, and a `replace` even at the end, splits
an overfull page evenly. So the first scattered insertions into an appended list add pages quickly.

For each level of the tree, an append loads at most three pages, and adds at most three to
`changed_pages()`, besides those that its new records need. Appending no records needs no page, and
changes none. An append loads no full leaf to the left of the last one, so damage there doesn't stop it.

## Editing a range
```stet
// The vector begins as ant bee cat dog.
vector.run(load, (edit v) => v.move(0, 2, 1))              // cat ant bee dog
vector.run(load, (edit v) => v.replace(1, 1, "eel fox "))  // cat eel fox bee dog
vector.run(load, (edit v) => v.cut(0, 3))                  // bee dog
```

Each happens whole or not at all. In a move, `to` runs from 0 to the size less `count`, and the old and
new places may overlap. A refusal needs no page, and is the first that applies of `:commit_pending`,
`:second_call`, `:out_of_range`, `:wrong_record_size` and `:too_large`. A call with nothing to do needs
no page either.

A range may be far larger than memory, since the cost follows its ends. For each level of the tree, an
edit takes at most 20 tries, loads at most 20 pages, and adds at most 20 to `changed_pages()`, besides
those that new records need. A billion 8-byte records have four levels. A cut or a replace also loads
the branches inside its range, to learn which pages it frees, and holds them all until it finishes. It
doesn't load the leaves under them, so a damaged one does no harm. A damaged leaf that's moved unread is
reported when it's next read.

| Half of a billion 8-byte records | Tries | Loads | Changed pages | Time, with the commit | Peak memory |
|-|-:|-:|-:|-:|-:|
| `move(100_000_000, 500_000_000, 400_000_000)` | 29 | 28 | 15 | 1 ms | about 1 MB |
| Then `cut(400_000_000, 500_000_000)` | 16 | 4,842 | 7 | 80 to 115 ms | 57 MB |

Those are from two runs on one machine. Each edit had a process of its own, which opened the demo's
file, newly filled and in the system's cache. slow/billion.stet makes the same calls after 200,000
random edits have split many branches. There the cut loaded 9,682 pages, and took 100 to 300 ms.

## Committing
1. Call `commit()`, store its `pages` in any order, and make sure that they've reached the storage.
2. Record its `root`, and make sure of that too. An interrupted write mustn't destroy the last root,
   so replace it atomically, or take turns with two slots and open the intact root that has the
   higher `generation`.
3. Call `confirm(root)`. You may then discard what the `freed` pages hold. The vector keeps its own
   free list, and later commits reuse their numbers, so don't put your own data there.

Between `commit` and `confirm`, reads still work, and `commit` returns the same commit again. To give up
on uncommitted changes, or on a commit, open the recorded root again.

If step 2 fails, try it again without step 1, since the new root may already lead to those pages.

After a crash, open the last root that was recorded. There's nothing to repair, but be sure that the
root has reached the storage before you store more pages. In a file, one whose sync failed still reads
back, and only writing it again saves it. Only one vector at a time may commit to a storage.

**A damaged page of the free list stops commits.** Once a commit needs that page, it's reported as
`:damaged`, and no edit can get rid of it. Every record can still be read, so the way out is to copy the
records to a new vector.

demo/vector_file.stet commits this way to one file, and is the place to start. demo/main.stet uses it
to edit a list of words:

    stet build demo/main.stet -o tmp/words
    tmp/words create tmp/colors
    tmp/words insert tmp/colors 0 red blue
    tmp/words insert tmp/colors 1 green
    tmp/words move tmp/colors 0 2 1
    tmp/words replace tmp/colors 1 1 cyan pink
    tmp/words cut tmp/colors 0 2
    tmp/words show tmp/colors

A word has at most 32 bytes of UTF-8, and comes back byte for byte. So it can't end with a space, or have
one of the private-use characters from U+10FE80 to U+10FEFF, which stand for stray bytes in an argument.
Given a word that breaks these rules, `insert` and `replace` say why, change nothing and exit with 2.
A word may have a line break in it, and is then shown on two lines.

Edits take turns. `show` holds the file only while it opens it, so it can be piped into another command
on the same file. It prints the list as it was when it began. If later edits have reused a page that it
has yet to read, it stops, says that the list changed, and exits with 1. It knows such a page by its
checksum, like any outdated one.

## What's proved
The claims in pagevec.stet compare a vector with a model of your storage, which has the bytes of
every page, loaded or not. They suppose that:
- the vector is new, or was opened at a root whose pages are intact, as each commit's are;
- you store a commit's pages before you confirm it, and nothing else changes a page that's in use;
- you supply no forgery, which is a page that differs from the stored one but has the same checksum,
  whether by design or by chance.

Then:
- **It's a plain list.** `get`, `read` and `remove` return the records at their positions. `set`,
  `insert`, `append`, `remove`, `cut`, `replace` and `move` change just what they name, and a commit
  changes no record. A damaged or outdated page can make a call fail, but can't make it return or commit
  the wrong records.
- **No page that the last root reaches is overwritten,** and a commit's pages all have different
  numbers. Whichever of them are stored, torn or lost, the last root still opens with its own records.
- **Once a commit's pages are stored, its root opens with the vector's records,** even if the `freed`
  pages are discarded. Those are exactly the pages that are no longer reached. Every number below
  `page_count` is in use once or free once, so no page is lost.
- **Every page of the tree but the top one is at least half full,** and none is overfull. A leaf or
  branch that `remove` leaves underfull borrows if a neighbor under the same parent can spare an entry,
  and merges otherwise.
- **Appending alone takes the fewest pages.** From a new vector, through any appends, commits and
  reopenings, no level of the tree could do with one page fewer.
- **A valid call isn't refused,** if each page that you've supplied is the stored one, and no other call
  has finished in its run. A commit fails only as such a second call, or when a count is about to pass
  2^56.
- **No operation asks for pages forever,** so long as no other one finishes between its tries, which
  may drop its pages from the cache. It asks only for pages of the last root, and each one that you
  supply leaves fewer to ask for. It may ask again for a free-list page that you supplied early, or
  inside `run`, for a page from before that run.

These hold whatever the storage has in it:
- An operation that asks for a page or fails leaves the vector exactly as it was.
- From `commit` until `confirm` is given that commit's root, every edit is refused.
- Inside a run, an operation that finishes marks the run as spent, and then every operation is refused.
  Nothing but `run` clears that mark.
- Each call of `get`, `read` or `commit` ends.
- A root reads back as it was written. No bytes can make the decoding of a page or a root panic, and
  a page with a wrong checksum isn't decoded.

In the demo, `open` reads the roots only after it has locked the file and then synced it. `commit`
syncs the pages that it wrote before it writes their root, and syncs that root before it confirms it.
Only that order is proved. That it writes all the right bytes in the right places, and never overwrites
the only good copy of a root, is only tested.

`show` unlocks the file before it prints, and an edit never unlocks it before closing it. That `show`
prints the words of just one commit, and tells a change from damage, is only tested.

A program that imports the package can prove its own claims from these, across a commit too.
proved.stet has examples, and test/importer.sh proves them in a new program.

### Where the proofs stop
- They're about calls that return. Outside the decoders, indexes, sums and a commit's count of its
  changed pages are checked at run time, and a check that failed would panic. A forged root and pages
  can make one fail.
- The storage may be unreliable, but not hostile. Forged pages and roots are out of scope.
- That the checksum tells two pages apart is only tested. Early versions stored pages with a CRC-32C,
  which can't when each record ends with its own CRC-32C. Until such a page is next changed, an outdated
  copy can be read as your records.
- The calls that you give to `run` are proved, but `run` is only tested: that it ends, gets past an
  outdated page, and keeps a run spent through its tries and inner runs, so that no edit is made twice.
- That one call of an edit ends is only tested.
- A range edit asks for its pages before it changes anything. That it asked for all that it goes on to
  open is checked on every call, with a panic if not, and is tested. Its limits on tries and pages, and
  whether it borrows or merges, are only tested.
- How many pages an append loads and changes is only tested. So is how many leaves it adds to a list
  that has had other edits, or that an older version stored.
- Supplying a commit's new pages before you confirm it is only tested.
- These are only tested too: the exact bytes of the format, which neighbor lends and how much, the order
  of a commit's pages, that a second `commit` repeats the first, just which pages an operation asks for,
  which `Problem` a bad argument or page gives, and all use of time and memory.

| To follow the proofs | Read |
|-|-|
| The records and pages that a tree has, and when it's sound | src/storage.stet |
| When a tree has the fewest pages, and the shape that appending keeps | src/packed.stet |
| The free list as it's stored | src/free_list.stet |
| When new pages hold a tree | src/saved.stet |
| When a root is intact, and what a commit promises | src/version.stet |
| Several calls in a row, such as from a new vector through a commit | proved.stet |
| Most of the lemmas | src/lemmas/ |

## What's tested
- The vector agrees with a plain list through edits, commits, repeated commits and crashes, with tiny
  pages, with caches as small as none, and with a caller that reads ahead.
- After each of those commits and crashes, a separate reader audits the stored bytes: no page of the
  last root was overwritten, `freed` is exact, every page is either in use or free, and every page of
  the tree but the top one is at least half full.
- Drawn appends and commits leave the fewest stored pages at every level, and so do ten million records
  that come one or a hundred at a time. After drawn edits, appends keep within their allowance, add no
  more leaves than they need, and load only the leaves that they change.
- Range edits keep within their allowance, for every range of some small trees, for drawn ones of deep
  trees, and in ten million records. There a move is also cut short at each of its loads, and a damaged
  leaf is cut and moved.
- A flipped bit, a misplaced page, a lost write and a free number past the storage's end are reported.
  So is a lost or torn write of records that end with checksums of their own. A page's checksum is 32
  bits of XXH64, which misses about one accident in four billion, and doesn't stop someone who forges
  pages.
- Over storage that's outdated, torn or offline by turns, each `run` agrees with a plain list, or fails
  for something that it loaded itself. It loads no page twice, and a read gets past 16,000 outdated
  pages in time that's in proportion to them.
- A read or an edit that asks for pages copies no record. A read of 40 million records is timed over
  storage that fails at every 100th load.
- Of the calls that a drawn function makes in a run, or in runs inside it, only one finishes.
- The demo's file keeps every confirmed commit through a power cut at each of its writes and syncs,
  through drawn runs of kills, failed writes, failed syncs and power cuts, and when one of its root
  slots is damaged. Writers that start together take turns.
- The demo's `show` ends in real pipes, and gives only its own list's words while edits go on.
- A file from before the demo kept its root in both slots keeps its last commit through those power
  cuts and faults too.
- slow/billion.stet runs a billion 8-byte records through the demo's file, in about 250 MB of memory.
  In two runs on one machine, with the 8.1 GB file in the system's cache, appending them took 14 to
  16 s and reading them 5 to 6 s. A random lookup took 6 to 8 µs, and a random edit 31 to 55 µs
  with a commit every 10,000.

## Working on the package
| Where | What's there |
|-|-|
| A .tests file beside a module | That module's own tests, which can see its private names |
| tests/ | Tests that use only what's public, with a file for each subject. `stet test` runs them |
| test/ | Scripts that need a built program, for large sizes, timings and real pipes. `stet test --scripts` runs them, and looks only in a folder of this name |
| test/helpers/ | The sample records and the storage in memory that the tests and the scripts share |
| slow/ | A script that takes too long to run with the others |
