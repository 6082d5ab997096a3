// A stored vector that's put together by hand, for tests of what reads one.

import ./layout { Layout, Level }
import ./page { Page, StoredChild, encode_branch, encode_free, encode_leaf }
import ./root { Root }
import /test/helpers/sample_records { records }

// A leaf holds four records of 15 bytes, and a branch holds three children.
pub const tiny = Layout { page_size: 72, record_size: 15 }

pub fn tiny_records(letters: Str) -> List<u8> { records(letters, tiny.record_size) }

pub data Sample { root: Root, pages: List<Page> }

//               6
//       4               5
//   0       1       2       3
//   ab      cde     fghi    jk
pub fn a_to_k() -> Sample {
  var pages = List<Page>()
  for letters in ["ab", "cde", "fghi", "jk"] {
    pages.push(encode_leaf(tiny, pages.size, tiny_records(letters)))
  }

  pages.push(encode_branch(tiny, 4, 1, [child(2, pages[0]), child(3, pages[1])]))
  pages.push(encode_branch(tiny, 5, 1, [child(4, pages[2]), child(2, pages[3])]))
  pages.push(encode_branch(tiny, 6, 2, [child(5, pages[4]), child(6, pages[5])]))
  root = Root(
    generation: 1,
    size: 11,
    page_count: 7,
    layout: tiny,
    level: 2,
    top: pages[6].address(),
    free_list: none,
  )
  Sample { root, pages }
}

fn child(size: Size, page: Page) -> StoredChild { StoredChild { size, address: page.address() } }

// The sample's root with other numbers in it, as no real commit would write them.
pub fn forged_root(
  generation: Size = 1,
  size: Size = 11,
  page_count: Size = 7,
  level: Level = 2,
) -> Root {
  Root(generation, size, page_count, tiny, level, a_to_k().root.top, none)
}

// The sample with two more pages: 7 lists these numbers as free, and 8 was never written.
pub fn with_free_list(numbers: [Size]) -> Sample {
  (sample, list) = (a_to_k(), encode_free(tiny, 7, none, numbers))
  Sample {
    root: Root(1, 11, 9, tiny, 2, sample.root.top, list.address()),
    pages: sample.pages + [list],
  }
}
