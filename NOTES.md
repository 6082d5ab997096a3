# Notes

## Open questions about the spec
- Should the demo refuse a word that has a line break in it? Its bytes come back unchanged, so it's
  accepted, but in what `show` prints it looks like two words.

## Rules that must always hold
1. I get back the records that I put in, in the order that I put them, as from a plain list. An append,
   a cut, a replace or a move gives just what it would on one.
2. An operation that asks me for a page, or refuses, has changed nothing yet, however large its range.
3. No page that my last committed root can reach is ever overwritten. Wherever a commit is
   interrupted, I find all of it or none of it.
4. The old pages that a commit gives back are exactly those that the new root no longer reaches,
   loaded or not, and no page is lost, even across a crash.
5. Every page of the tree but the top one is at least half full. An underfull page borrows from a
   neighbor that can spare items, and merges with it otherwise. A neighbor can spare items if both
   pages would end up at least half full.
6. A damaged, misplaced or outdated page is reported, and never read as my records. The exception is
   an older page with a CRC-32C, when each record ends with its own CRC-32C. Until that page is next
   changed, an outdated copy can be read as my records.
7. Memory depends on my cache limit and my uncommitted changes, and not on the length of the list. The
   cache is back within its limit whenever an operation finishes.
8. If my storage now gives the right pages, `run` finishes a valid call, whatever outdated pages it
   was given before, and makes its edit exactly once.
9. If my storage keeps giving a wrong page, `run` reports it and ends.
10. No interruption loses a commit that was confirmed.
11. A range edit's cost follows its ends. Its allowance is 20 for each level of the tree. Over good
    storage, it takes no more tries than that, loads no more pages, and adds no more changed ones. A cut
    or a replace may also load the branches that are wholly inside its range, and add the pages that
    its new records need.
12. A list that I build only by appending takes the fewest pages that can hold it, at every level,
    however its appends and commits were grouped. On any other list, a run of appends adds no more
    leaves than its records would need on their own.
13. An append loads at most three pages for each level of the tree, and adds no more changed ones,
    besides those that its new records need. Appending no records needs no page, and changes none.
14. No `run` makes an edit twice, whatever function I give it.
15. A `show` that exits with 0 has printed exactly the words of one commit.

## Other rules that a user would notice
- A record is a run of bytes of one fixed size, which is chosen when the vector is made. It has to fit
  in a page.
- The vector picks every page number, and keeps the free list in pages of its own. The caller may
  discard what a freed page holds, but may not put its own data there.
- The storage may be unreliable, but isn't hostile. Pages and roots that are forged with right checksums
  are out of scope, and can give wrong records or a panic.
- A page has from 72 to 2^32 - 1 bytes, of which 12 are a header. Counts of records, pages and commits
  stop at 2^56, with `:too_large`.
- An operation may need more pages than the cache holds. They're all kept until one finishes, and then
  those that were supplied first are dropped. The free-list pages that a commit needs are kept apart
  from the cache until it's confirmed.
- An `insert` at the list's size is an append. Any other `insert`, and a `replace` even at the end,
  splits an overfull page evenly.
- When an append overfills the last page of a level, it fills the page on its left, and only then takes
  new ones. Those are full too, but for the last, which takes from the one before it just enough to be
  half full. Room further to the left stays as it is.
- An append loads that page on the left only when the last one overflows, and never if it's a full leaf.
  A branch there is loaded even if it's full. Damage in a page that's loaded is reported.
- After `remove`, a page merges only if neither neighbor under the same parent can spare anything. If
  both can, the fuller lends, and the two pages end up level. A tie, or a merge, goes to the left.
- A range edit leaves a seam wherever it puts records side by side that weren't. What's left of the
  pages there is shared evenly. If that's less than half a page, its neighbor is the page on its left,
  under any parent, or at the front of the list the one on its right.
- A range edit loads the pages on the way to each kept record that's next to an end of its range
  or to its new place, and a neighbor of each, even if it then borrows nothing. Damage in any of those
  is reported.
- A cut or a replace loads no leaf that's wholly inside its range, unless that's the top page. It keeps
  all the branches inside the range in memory until it finishes, and the number of each page that it
  frees until the commit. A damaged branch there makes it fail.
- `replace` doesn't compare records, so putting back the same ones still changes their pages.
- Between `commit` and `confirm`, reads still work, and `commit` returns the same commit again. To
  give up on uncommitted changes, or on a commit, open the recorded root again.
- A commit with no changes writes no pages, but still has a new root. An empty vector has one page.
- `:damaged` doesn't end a vector. `run` loads a wrong page again if it was cached before that run, and
  reports only one that it loaded itself. Without `run`, supply the right bytes and try again.
- Inside `run`, an operation answers `:needs` for a wrong page that was cached before the run. A page
  that the operation supplies itself counts as one that the run loaded.
- `supply`, `confirm` and the counts aren't operations, so they work after a run's call has finished.
- `:second_call` guards the vector that `run` hands to its function, and not others that the function
  reaches. One that's put in its place joins the run at the next try, and any call that it has ever
  finished then counts. The one that was taken out never leaves the run, so it should be dropped.
- An older root can be read until a later commit reuses its pages. After that it gives `:damaged`.
- Pages whose checksum is a CRC-32C are still read, and get the XXH64 one when they're next changed. A
  build that knows only the CRC-32C reports those newer pages as `:damaged`.
- The storage never shrinks: `page_count` stays at its highest, and free pages are reused first.
- The demo's `show` waits for an edit that's under way when it begins. If it meets a bad page after any
  later commit, it says that the list changed, even if that page is really damaged.
- In the demo, a commit that fails with an I/O error may still be found whole. It can be tried
  again, but after a failed sync the file has to be opened again. A commit first cuts off whatever is
  past the last root's end.
- In the demo, if the newest root is in one slot and an earlier one is in the other, as in an older
  file, a commit first syncs a spare copy past the file's end. That takes room for one more page until
  the commit cuts it off. Older builds don't look for a spare, so after a power cut during such a commit,
  make the next one with this build too.
