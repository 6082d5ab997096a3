import ./node { Child }
import ./samples { tiny, tiny_records }
import /test/helpers/sample_records { first_letters }

// Builds a tree from a picture in which a branch is in parentheses, such as "(ab cde)".
fn tree_of(picture: Str) -> Tree {
  var open: List<List<Child>> = [[]], changes = Changes.new()
  for word in picture.replace("(", " ( ").replace(")", " ) ").words() {
    if word == "(" {
      open.push([])
      continue
    }

    node: Node = if word == ")" {
      children = open.pop() else panic("the picture is balanced")
      levels = children.map(child => node_of(child.link).level())

      // The package never makes such a branch, and refuses a stored one as damaged.
      if levels.size < 2 or levels.min() != levels.max() {
        panic("a branch has two or more children, of one level")
      }

      changes.new_branch(levels[0] + 1, children)
    } else {
      changes.new_leaf(tiny_records(word))
    }

    open[open.size - 1].push(Child.of(node, tiny))
  }

  Child { size, link } = open[0][0]
  level = node_of(link).level()
  expect changes.changed_pages == picture.count("(") + picture.words().count()
  Tree { size, level, top: link, changes }
}

fn node_of(link: Link) -> read Node {
  :changed(node) = link else panic("nothing is stored")
  node.value
}

fn picture_of(link: Link) -> Text {
  match node_of(link) {
    :leaf(bytes) => first_letters(bytes, tiny.record_size)
    :branch(branch) => "({branch.links.map(child => picture_of(child)).join(" ")})"
  }
}

// Returns the picture that's left when a letter is removed.
fn without(picture: Str, letter: Char) -> Text {
  var tree = tree_of(picture)
  expect tree.remove(Cache.new(tiny, 0), Int(letter) - 'a') == tiny_records("{letter}")
  after = picture_of(tree.top)
  expect tree == tree_of(after)
  after
}

test without {
  // A page that's still half full is left alone, and so is the top one.
  "(abc de)", 'b'                        => "(ac de)"
  "ab", 'a'                              => "b"

  // It borrows from whichever neighbor can spare a record, or from the fuller if both can.
  "(abc de fg)", 'd'                     => "(ab ce fg)"
  "(ab cd efg)", 'c'                     => "(ab de fg)"
  "(abc de fghi)", 'd'                   => "(abc ef ghi)"

  // It merges if neither can.
  "(ab cd ef)", 'd'                      => "(abc ef)"
  "(ab cd efgh)", 'a'                    => "(bcd efgh)"
  "(ab cd)", 'd'                         => "abc"

  // A branch that a merge leaves underfull does the same.
  "((ab cd) (ef gh ij))", 'a'            => "((bcd ef) (gh ij))"
  "((ab cd ef) (gh ij))", 'j'            => "((ab cd) (ef ghi))"
  "((ab cd) (ef gh) (ij kl))", 'e'       => "((ab cd fgh) (ij kl))"
  "((ab cd) (ef gh))", 'a'               => "(bcd ef gh)"

  // A branch between two others borrows from either, and from the left one in a tie.
  "((ab cd) (ef gh) (ij kl mn))", 'e'    => "((ab cd) (fgh ij) (kl mn))"
  "((ab cd ef) (gh ij) (kl mn))", 'g'    => "((ab cd) (ef hij) (kl mn))"
  "((ab cd ef) (gh ij) (kl mn op))", 'g' => "((ab cd) (ef hij) (kl mn op))"
}

test "a branch of branches borrows from its right neighbor, when only that one can lend" {
  expect without("(((ab cd) (ef gh)) ((ij kl) (mn op)) ((qr st) (uv wx) (yz YZ)))", 'i')
    == "(((ab cd) (ef gh)) ((jkl mn op) (qr st)) ((uv wx) (yz YZ)))"
}

// Returns the picture that's left when a run of letters is cut.
fn after_cut(picture: Str, letters: Str) -> Text {
  var tree = tree_of(picture)
  start = Int(letters[0]) - 'a'
  tree.replace(Cache.new(tiny, 0), start, start + letters.size, [])
  after = picture_of(tree.top)
  expect tree == tree_of(after)
  after
}

test after_cut {
  // Pages that are still half full stay as they are, and so do the full ones above them.
  "(ab cdef gh)", "de"              => "(ab cf gh)"
  "(abcd ef ghij)", "ef"            => "(abcd ghij)"
  "abc", "ab"                       => "c"

  // A page borrows if both can then be half full, even when one page would hold it all.
  "(abcd efgh)", "abc"              => "(def gh)"
  "(abcd efgh)", "bcde"             => "(af gh)"
  "(abc defg hi)", "efg"            => "(ab cd hi)"

  // It merges otherwise.
  "(ab cdef gh)", "def"             => "(abc gh)"
  "(abcd efgh)", "bcdef"            => "agh"

  // Branches do the same, and a leaf's neighbor may be under another one.
  "((ab cd ef) (gh ij kl))", "ijkl" => "((ab cd) (ef gh))"
  "((ab cd) (ef gh ij))", "ghij"    => "(ab cd ef)"
  "((ab cde) (fg hi))", "ghi"       => "(ab cd ef)"

  // Any number of levels can go.
  "((ab cd) (ef gh))", "bcdefg"     => "ah"
  "((ab cd) (ef gh))", "abcdef"     => "gh"
}
