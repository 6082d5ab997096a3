# Reviews

## 2027-01-08, at 9e566f1
I found no bug to fix. Some gaps could hurt a user, and are listed below for the owner.

### What I tried
- 270,000 drawn runs from an importing program, against a plain list and an audit of the stored bytes.
  They mixed appends, insertions, removals and range edits at page edges, with commits, reopenings,
  outdated pages and mostly no cache. Pages had 72 to 211 bytes. No answer was wrong and nothing panicked.
  Appending alone took the fewest pages, and appends and moves kept within their allowances.
- 5,000 lists stored by the build before the ticket, d4b7caf. Appends added no needless leaf, and
  insertions elsewhere gave the very root that that build gives.
- Single appends beside that build, with pages of 72 bytes to 64 MiB. All were faster.
- A page of 2^32 - 1 bytes, and 510,000 commits of one record each, which took 1,012 pages.
- The demo with odd words, extreme numbers, links, 100 writers at once, and 127 files that were cut
  short, damaged or doubled. Each of those files read back right, or was reported.

### For the owner to decide, worst first
1. **A page with the older CRC-32C can still give an outdated record, with no error.** With the build
   before cae585c, take one 8-byte record that's a number followed by its CRC-32C. Commit it as 100, 200
   and then 300, and lose the last write of its leaf. Today's `get(0)` returns 100, where rule 6 of
   NOTES.md promises `:damaged`. No reader could tell from those bytes. Should owners of such lists be told
   to rewrite them, or should those pages be refused?
2. **Two edits in one `run` repeat the first.** Reopen 200,000 8-byte records, and give `run` a function
   that inserts one at 0, returns any `:needs`, and then appends one. The list grows by 4, with no error.
   README.md says "one operation", but nothing enforces that.
3. **The demo hangs when it's piped into itself.** With 50,000 ten-letter words in `f`, both
   `words show f | xargs words insert f 0` and the read-only `cmp <(words show f) <(words show f)` said
   that they were waiting for the lock, and still were after 130 s. Nothing was lost. With 5,000 words the
   first one works. Should `show` hold off other commands?
4. **A damaged leaf can now stop a log that the last build could append to.** Append and commit 5,100
   8-byte records, damage page 8, the second-last leaf, and reopen. `append` fails with `:damaged(8)`,
   though that leaf is full and wouldn't change. `cut(4080, 510)` gets past it. With pages 5 and 7 damaged,
   neither can be cut by itself. NOTES.md allows both.
5. **A page can merge though a neighbor could spare a record,** where SPEC.md says that it borrows. With
   three records to a leaf, and leaves of 2, 2 and 3, `cut(3, 1)` gives 3 and 3, while `remove(3)` gives 2, 2
   and 2. `remove` in turn overlooks a neighbor under another parent. NOTES.md allows both.
6. **Operations that take turns can starve one another.** With 8-byte records and a cache of 4 pages, retry
   `read(0, 5100)` by hand, and finish a `get(0)` before each retry. It was still asking after 10,000 tries.
7. **Failing operations outgrow the cache,** as README.md warns. 100 failing reads left 301 pages in a cache
   of 4.
8. **The demo changes a word that isn't UTF-8, with no warning.** The bytes `63 61 66 e9` are accepted,
   and shown as `63 61 66 f4 8f bb a9`.
