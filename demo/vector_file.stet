// Keeps a vector in one file, in a way that survives a crash or a power cut.
//
// The file begins with two slots for roots, and the pages follow. Commits take turns with the
// slots, so a root that's only partly written leaves the one before it whole.

import io
import pagevec { Commit, Outcome, PageNumber, Problem, Root, Vector }

// Each slot has a disk block to itself, so that a torn write can't reach the other.
const slot_size = 4096

pub type VectorFile {
  path: Path,
  file: io.File,
  page_count: Size,  // As the last root gives it.
  pub readonly vector: Vector,
}

pub data NoRoot {}

NoRoot is Shown {
  fn text(self) -> Text { "the file isn't a vector, or both of its roots are damaged" }
}

// Makes a file that holds an empty vector. It fails if there's a file already.
pub fn create(path: Path, record_size: Int) {
  var vector = Vector.new(record_size)
  :done(first) = vector.commit() else panic("a new vector has no pages to ask for")
  var bytes = List.filled(page_offset(first.root.page_count, vector.page_size()), u8(0))
  for page in first.pages {
    place(edit bytes, page_offset(page.number, page.bytes.size), page.bytes)
  }

  place(edit bytes, slot_offset(first.root), first.root.to_bytes())
  io.save_new(path, bytes)
}

fn place(edit bytes: [u8], at: Int, part: [u8]) { bytes[at..at + part.size].copy_from(part) }

pub fn open(path: Path) -> VectorFile {
  // The roots are read only once the file has been locked, and then synced.
  claim before io.File.sync { io.File.lock(shared: false) returned _ }
  claim before io.File.read_exact { io.File.sync returned _ }
  claim never uses io.File.unlock

  file = io.open_to_write(path, create: false)
  file.lock()

  // A run that was killed may have left a root that can be read but isn't on the disk yet. It has
  // to be there before the pages of the root before it are reused.
  file.sync()

  roots =
    [0, slot_size].filter_map(at => Root.from_bytes(try file.read_exact(at, pagevec.root_size)))
  newest = roots.max_by(root => root.generation) else fail NoRoot {}
  VectorFile { path, file, page_count: newest.page_count, vector: Vector.open(newest) }
}

// Runs one operation, and loads the pages that it needs.
pub fn VectorFile.run<T: Owned>(
  edit self,
  operation: fn(edit Vector) -> Outcome<T> fails Problem,
) -> T {
  page_size = @vector.page_size()
  @vector.run(number => load(@file, number, page_size), operation)
}

fn load(file: io.File, number: PageNumber, page_size: Int) -> List<u8> {
  file.read_exact(page_offset(number, page_size), page_size) else fail Problem.damaged(number)
}

pub fn VectorFile.commit(edit self) {
  // The root is written only once the pages are synced, and confirmed only once it's synced too.
  claim before write_root { is_synced() }
  claim before Vector.confirm { write_root returned _ and is_synced() }

  commit = @run((edit vector) => vector.commit())

  // If a commit added pages and failed to sync them, they may not be saved even when they're
  // written again, until they've been cut off.
  end = page_offset(@page_count, @vector.page_size())
  if @file.size() > end { @file.resize(end) }

  for page in commit.pages {
    @file.write_at(page_offset(page.number, page.bytes.size), page.bytes)
  }

  @file.sync()
  write_root(@file, commit.root) catch error {
    erase_root(@path, commit.root)
    fail error
  }

  @page_count = commit.root.page_count
  @vector.confirm(commit.root)
}

spec fn is_synced() -> Bool {
  after io.File.write_at returned _ { io.File.sync returned _ }
}

fn write_root(file: io.File, root: Root) {
  file.write_at(slot_offset(root), root.to_bytes())
  file.sync()
}

// A root whose sync failed can still be read, but no later sync saves it. The next run would build
// on it, and overwrite the pages of the root that's really on the disk. The handle that failed
// takes no more writes, so this opens another.
fn erase_root(path: Path, root: Root) {
  io.open_to_write(path, create: false).write_at(slot_offset(root), [u8(0); pagevec.root_size])
}

fn slot_offset(root: Root) -> Int { root.generation % 2 * slot_size }

fn page_offset(number: PageNumber, page_size: Int) -> Int { 2 * slot_size + number * page_size }
