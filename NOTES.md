# Notes

## Rules that must always hold
1. I get back the records that I put in, in the order that I put them. Every edit gives just what it
   would on a plain list.
2. An operation that asks me for a page, or refuses, has changed nothing yet, however large its range.
3. No page that my last committed root can reach is ever overwritten. Wherever a commit is interrupted,
   I find all of it or none of it, and I never lose one that was confirmed.
4. The old pages that a commit gives back are exactly those that the new root no longer reaches,
   loaded or not, and no page is lost, even across a crash.
5. Every page of the tree but the top one is at least half full. An underfull page borrows from a
   neighbor that can spare items, and merges with it otherwise. A neighbor can spare items if both
   pages would end up at least half full.
6. A damaged, misplaced or outdated page is reported, and never read as my records. The exception is
   an older page with a CRC-32C, when each record ends with its own CRC-32C. Until that page is next
   changed, an outdated copy can be read as my records.
7. Memory depends on my cache limit and my uncommitted changes, and not on the length of the list. The
   cache is back within its limit whenever an operation finishes.
8. If my storage now gives the right pages, `run` finishes a valid call, whatever outdated pages it was
   given before. If my storage keeps giving a wrong page, `run` reports it and ends. Whatever function
   I give it, no `run` makes an edit twice on the vector that it hands over, or on one that's put in
   its place.
9. An edit's cost follows its ends. Over good storage, for each level of the tree, a range edit takes at
   most 20 tries, loads at most 20 pages and adds at most 20 changed ones, and an append loads at most
   three and adds at most three. The pages that new records need are extra, and so are the loads of
   branches that are wholly inside the range of a cut or a replace.
10. A list that I build only by appending takes the fewest pages that can hold it, at every level,
    however its appends and commits were grouped. On any other list, a run of appends adds no more
    leaves than its records would need on their own.
11. A `show` that exits with 0 has printed exactly the words of one commit.

## Other rules that a user would notice
### Sizes and storage
- A page has from 72 to 2^32 - 1 bytes, of which 12 are a header, and a record has to fit in the rest.
  Counts of records, pages and commits stop at 2^56, with `:too_large`.
- The storage never shrinks: `page_count` stays at its highest, and free pages are reused first.
- A commit with no changes writes no pages, but still has a new root. An empty vector has one page.
- An older root can be read until a later commit reuses its pages. After that it gives `:damaged`.
- Pages whose checksum is a CRC-32C are still read, and get the XXH64 one when they're next changed. A
  build that knows only the CRC-32C reports those newer pages as `:damaged`.

### The cache and runs
- When an operation finishes, the cache drops the pages that were supplied first. The free-list pages
  that a commit needs are kept apart from the cache until it's confirmed, and one that was supplied
  before its turn is asked for again.
- An operation that asks for pages copies no record. A read lists all the missing pages that it can reach.
- Inside `run`, an operation answers `:needs` for a wrong page that was cached before the run. A page
  that the operation supplies itself counts as one that the run loaded.
- `supply`, `confirm` and the counts aren't operations, so they work after a run's call has finished.
- A vector that's put in the place of the one that `run` handed over joins the run at the next try, and
  any call that it has ever finished then counts. The one that was taken out never leaves the run, so it
  should be dropped.

### Which pages an edit loads and changes
- When an append overfills the last page of a level, it fills the page on its left, and only then takes
  new ones. Those are full too, but for the last, which takes from the one before it just enough to be
  half full.
- An append loads that page on the left only when the last one overflows, and never if it's a full leaf.
  A branch there is loaded even if it's full.
- After `remove`, a page merges only if neither neighbor under the same parent can spare anything. If
  both can, the fuller lends, and the two pages end up level. A tie, or a merge, goes to the left.
- A range edit leaves a seam wherever it puts records side by side that weren't. What's left of the
  pages there is shared evenly. If that's less than half a page, its neighbor is the page on its left,
  under any parent, or at the front of the list the one on its right.
- A range edit loads the pages on the way to each kept record that's next to an end of its range
  or to its new place, and a neighbor of each, even if it then borrows nothing.
- A cut or a replace loads no leaf that's wholly inside its range, unless that's the top page. It keeps
  the number of each page that it frees in memory until the commit.
- `replace` doesn't compare records, so putting back the same ones still changes their pages.

### The demo
- `show` waits for an edit that's under way when it begins. If it meets a bad page after any later
  commit, it says that the list changed, even if that page is really damaged.
- A commit that fails with an I/O error may still be found whole. It can be tried again, but after a
  failed sync the file has to be opened again. A commit first cuts off whatever is past the last root's
  end.
- If the newest root is in one slot and an earlier one is in the other, as in an older file, a commit
  first syncs a spare copy past the file's end. That takes room for one more page until the commit cuts
  it off. Older builds don't look for a spare, so after a power cut during such a commit, make the next
  one with this build too.
