# Reviews

## 2027-01-08, at 9e566f1
I found no bug to fix. Some gaps could hurt a user, and are listed below for the owner.

### What I tried
- 270,000 drawn runs from an importing program, against a plain list and an audit of the stored bytes.
  They mixed appends, insertions, removals and range edits at page edges, with commits, reopenings,
  outdated pages and mostly no cache. Pages had 72 to 211 bytes. No answer was wrong and nothing panicked.
  Appending alone took the fewest pages, and appends and moves kept within their allowances.
- 5,000 lists stored by the build before the ticket, d4b7caf. Appends added no needless leaf, and
  insertions elsewhere gave the very root that that build gives.
- Single appends beside that build, with pages of 72 bytes to 64 MiB. All were faster.
- A page of 2^32 - 1 bytes, and 510,000 commits of one record each, which took 1,012 pages.
- The demo with odd words, extreme numbers, links, 100 writers at once, and 127 files that were cut
  short, damaged or doubled. Each of those files read back right, or was reported.

### For the owner to decide, worst first
1. **A page with the older CRC-32C can still give an outdated record, with no error.** With the build
   before cae585c, take one 8-byte record that's a number followed by its CRC-32C. Commit it as 100, 200
   and then 300, and lose the last write of its leaf. Today's `get(0)` returns 100, where rule 6 of
   NOTES.md promises `:damaged`. No reader could tell from those bytes. Should owners of such lists be told
   to rewrite them, or should those pages be refused?
2. **Two edits in one `run` repeat the first.** Reopen 200,000 8-byte records, and give `run` a function
   that inserts one at 0, returns any `:needs`, and then appends one. The list grows by 4, with no error.
   README.md says "one operation", but nothing enforces that.
3. **The demo hangs when it's piped into itself.** With 50,000 ten-letter words in `f`, both
   `words show f | xargs words insert f 0` and the read-only `cmp <(words show f) <(words show f)` said
   that they were waiting for the lock, and still were after 130 s. Nothing was lost. With 5,000 words the
   first one works. Should `show` hold off other commands?
4. **A damaged leaf can now stop a log that the last build could append to.** Append and commit 5,100
   8-byte records, damage page 8, the second-last leaf, and reopen. `append` fails with `:damaged(8)`,
   though that leaf is full and wouldn't change. `cut(4080, 510)` gets past it. With pages 5 and 7 damaged,
   neither can be cut by itself. NOTES.md allows both.
5. **A page can merge though a neighbor could spare a record,** where SPEC.md says that it borrows. With
   three records to a leaf, and leaves of 2, 2 and 3, `cut(3, 1)` gives 3 and 3, while `remove(3)` gives 2, 2
   and 2. `remove` in turn overlooks a neighbor under another parent. NOTES.md allows both.
6. **Operations that take turns can starve one another.** With 8-byte records and a cache of 4 pages, retry
   `read(0, 5100)` by hand, and finish a `get(0)` before each retry. It was still asking after 10,000 tries.
7. **Failing operations outgrow the cache,** as README.md warns. 100 failing reads left 301 pages in a cache
   of 4.
8. **The demo changes a word that isn't UTF-8, with no warning.** The bytes `63 61 66 e9` are accepted,
   and shown as `63 61 66 f4 8f bb a9`.

## 2027-01-08, at 312d207
A second review, of what the one above didn't try. I found one bug, which is of time. No answer was wrong.

### The bug
**A large read over flaky storage takes minutes where seconds would do.**
- *Input:* Append 100,000,000 8-byte records, with pages of 4,096 bytes, commit them to a Map, and reopen
  with the default cache. Give `run` a loader that fails at once on every 100th call, and the operation
  `read(0, 100_000_000)`. After each failure, call `run` again on the same vector.
- *The right answer:* The records, in a few seconds. README.md offers this very use: a failed operation
  drops no page, "so that a large read over flaky storage gets there in the end". The failures add only 1%
  to the loads. With none, the read takes 0.55 s. With the same loader, reading and joining a million
  records at a time takes 2.2 s.
- *What it did:* It gave the right records after 357 s, in 1,991 runs and 199,037 loads. The time grows
  about as the square of the size: 1.9 s for 10 million records, 8.7 s for 20 million and 59 s for 40
  million. With one failure in 1,000 loads, the 100 million took 36 s.

### What I tried
- 4.8 million range edits at page edges, against a plain list and the audit in tests/. They began from
  600,000 trees that I wrote straight from the format, with up to 8 levels, pages that were just half full
  or full, and both checksums mixed. None took 10 tries, loads or changed pages a level, of the 20 allowed.
- Among those edits: outdated pages supplied before, during and after a commit, commits that were half
  stored and given up, and a second vector left at the first root. That one gave its own records or `:damaged`.
- A queue, which appends and then cuts from the front, through 100,000 commits. Its storage leveled off.
- The time of each kind of edit on millions of records, with pages of 72 bytes, 4 KiB and 1 MiB, and the
  memory of 500 large appends and cuts with no commit.
- README.md's first program, in a new project.
- 6,000 of the demo's edits, of which 3,225 were killed at a drawn moment. Each was found whole or not at
  all. Also a write past a limit on the file's size, a file replaced during the wait for its lock, and
  closed standard streams. Each was reported, and the file still read back.

### For the owner to decide, worst first
1. **One damaged page of the free list stops commits for good,** though every record is intact. In the demo,
   create `f`, insert `red green blue`, and flip a bit of byte 16,484. `show` still works, but `insert`,
   `remove` and even cutting everything fail with "page 2 is damaged". The package's `commit` does the same.
   Rule 6 of NOTES.md allows it, but nothing says that the way out is to copy the whole list.
2. **Two calls in one `run` can hang, with no edit made.** Reopen 200,000 8-byte records with a cache of 0
   or 3 pages. Give `run` a function that calls `get(0)`, returns any `:needs`, and then sets record 199,999
   to what it got. It was still loading after a million loads. With a cache of 4 pages it takes 6. README.md
   says to give `run` one call at a time, but the harm that it names there is a repeated edit.
3. **The demo's `remove` can fail after it has removed the word.** `words remove f 0 > /dev/full` exits with
   101, and says only that it couldn't write its output. The word is gone, and was never shown.
4. **A demo file with a later list joined on can't be read.** After `cat g >> f`, where `g` has had more
   commits, `show f` says that page 0 is damaged, though none of `f`'s own bytes changed.
