// Keeps a vector in one file, in a way that survives a crash or a power cut.
//
// The file begins with two slots for roots, and the pages follow. A root is synced in its own slot,
// and then copied to the other. The next root's own slot is the one that has that copy, so a root
// that's only partly written leaves the one before it whole.
//
// An older file has each root in its own slot alone. Before a root that hasn't been copied is
// written again, a spare copy goes after the last page, and stays until a commit cuts it off.

import io
import pagevec { Commit, Outcome, PageNumber, Problem, Root, Vector }

// Each slot has a disk block to itself, so that a torn write can't reach the other.
const slot_size = 4096

pub type VectorFile {
  file: io.File,
  root: Root,                   // The newest that the file may hold. Its pages are on the disk.
  has_committed: Bool = false,  // Whether a commit has succeeded since the file was opened.
  pub readonly vector: Vector,
}

pub data NoRoot {}

NoRoot is Shown {
  fn text(self) -> Text { "the file isn't a vector, or both of its roots are damaged" }
}

// Makes a file that holds an empty vector. It fails if there's a file already.
pub fn create(path: Path, record_size: Int) {
  var vector = Vector.new(record_size)
  :done(first) = vector.commit() else panic("a new vector has no pages to ask for")
  var bytes = List.filled(page_offset(first.root.page_count, vector.page_size()), u8(0))
  for page in first.pages {
    place(edit bytes, page_offset(page.number, page.bytes.size), page.bytes)
  }

  for slot in [0, slot_size] { place(edit bytes, slot, first.root.to_bytes()) }
  io.save_new(path, bytes)
}

fn place(edit bytes: [u8], at: Int, part: [u8]) { bytes[at..at + part.size].copy_from(part) }

pub fn open(path: Path) -> VectorFile {
  // The roots are read only once the file has been locked, and then synced.
  claim before io.File.sync { io.File.lock(shared: false) returned _ }
  claim before io.File.read_exact { io.File.sync returned _ }
  claim never uses io.File.unlock
  claim if succeeds { not result.has_committed }

  file = io.open_to_write(path, create: false)
  file.lock()

  // A run that was killed may have left a root that can be read but isn't on the disk yet.
  file.sync()

  newest = newest_root(file) else fail NoRoot {}
  VectorFile { file, root: newest, vector: Vector.open(newest) }
}

fn newest_root(file: io.File) -> Root? {
  roots = [0, slot_size].filter_map(slot => read_slot(file, slot))
  var newest = try roots.max_by(root => root.generation)

  // Pages that were never committed may lie among the spares, but no page begins as a root does.
  page_size = newest.page_size()
  for at in page_offset(newest.page_count, page_size)..file.size() by page_size {
    if read_slot(file, at) is some(spare) and spare.generation > newest.generation {
      newest = spare
    }
  }

  newest
}

// Runs one operation, and loads the pages that it needs.
pub fn VectorFile.run<T: Owned>(
  edit self,
  operation: fn(edit Vector) -> Outcome<T> fails Problem,
) -> T {
  page_size = @vector.page_size()
  @vector.run(number => load(@file, number, page_size), operation)
}

fn load(file: io.File, number: PageNumber, page_size: Int) -> List<u8> {
  file.read_exact(page_offset(number, page_size), page_size) else fail Problem.damaged(number)
}

// A commit that fails may still have been saved, whole. It can be tried again, but once a sync has
// failed, the file has to be opened again.
pub fn VectorFile.commit(edit self) {
  // No page is touched until this run has recorded a root, since an older one may still need it.
  claim before store_pages {
    old @has_committed or record_root(root: old @root) returned _
  }

  // A new root is recorded only once its pages are synced, and confirmed only once it's recorded.
  claim before record_root(_, root) { root == old @root or has_stored_pages_of(root) }
  claim before Vector.confirm(_, confirmed) {
    record_root(root: confirmed) returned _ and is_synced()
  }

  claim before record_root { is_synced() }
  claim never uses io.File.write_at except [store_pages, record_root]
  claim never uses io.File.resize except [store_pages]

  // The next call relies on these, even if this one fails.
  claim @root == old @root or has_stored_pages_of(@root)
  claim @has_committed == old @has_committed or record_root(root: @root) returned _

  commit = @run((edit vector) => vector.commit())

  // If an earlier try got as far as the root, its pages are in use, and can't be written again.
  if commit.root != @root {
    // An earlier run may have failed to sync the root that was opened, which still reads back.
    if not @has_committed { record_root(@file, @root) }
    store_pages(@file, commit, page_offset(@root.page_count, @vector.page_size()))
    @root = commit.root
  }

  record_root(@file, @root)
  @has_committed = true
  @vector.confirm(@root)
}

// `end` is where the last root's pages end.
fn store_pages(file: io.File, commit: Commit, end: Int) {
  claim if succeeds { is_synced() }

  // If a commit added pages and failed to sync them, they may not be saved even when they're
  // written again, until they've been cut off.
  if file.size() > end { file.resize(end) }

  for page in commit.pages {
    file.write_at(page_offset(page.number, page.bytes.size), page.bytes)
  }

  file.sync()
}

// Gets a root onto the disk in both slots, however far an earlier try got. What a sync failed to
// save is only saved by writing it again, and a slot can be written only while another is safe.
fn record_root(file: io.File, root: Root) {
  claim before write_slot(_, slot, _) {
    slot == own_slot(root)
      or write_slot(slot: own_slot(root), root: root) returned _
      or has_begun_copy(root: root) returned true
  }

  // Its own slot is written only if it isn't there, or has a spare.
  claim before write_slot(_, slot, _) {
    slot != own_slot(root)
      or is_in_own_slot(root: root) returned false
      or add_spare(root: root) returned _
  }

  claim if succeeds {
    write_slot(slot: other_slot(root), root: root) returned _ and is_synced()
  }

  if not has_begun_copy(file, root) {
    if is_in_own_slot(file, root) { add_spare(file, root) }
    write_slot(file, own_slot(root), root)
  }

  write_slot(file, other_slot(root), root)
}

// The root before is overwritten only once this one is synced in its own slot. So if it's gone,
// that slot is safe. If it's still there, it's safe itself, but this one may be either a root that
// failed to sync or the only copy of one that an older demo confirmed.
fn has_begun_copy(file: io.File, root: Root) -> Bool {
  other = read_slot(file, other_slot(root))
  is_in_own_slot(file, root) and (other is none or other == root)
}

fn is_in_own_slot(file: io.File, root: Root) -> Bool { read_slot(file, own_slot(root)) == root }

// Each spare takes the place of a new page. An earlier one can't be trusted, since its sync may
// have failed, and can't be overwritten, since it may be the only copy on the disk.
fn add_spare(file: io.File, root: Root) {
  claim if succeeds { io.File.write_at returned _ and is_synced() }

  page_size = root.page_size()
  number = (file.size() - page_offset(0, page_size)).ceil_div(page_size)
  file.write_at(page_offset(number, page_size), root.to_bytes())
  file.sync()
}

fn read_slot(file: io.File, slot: Int) -> Root? {
  Root.from_bytes(try file.read_exact(slot, pagevec.root_size))
}

fn write_slot(file: io.File, slot: Int, root: Root) {
  claim if succeeds { io.File.write_at(at: slot) returned _ and is_synced() }

  file.write_at(slot, root.to_bytes())
  file.sync()
}

// The list as it was at one commit. It holds no lock, so later commits may reuse its pages.
pub type Snapshot { list: VectorFile }

pub data Changed {}

Changed is Shown {
  fn text(self) -> Text { "the list changed while it was being read" }
}

pub fn snapshot(path: Path) -> Snapshot {
  list = open(path)
  list.file.unlock()
  Snapshot { list }
}

pub fn Snapshot.size(self) -> Size { @list.vector.size() }

pub fn Snapshot.record_size(self) -> Size { @list.vector.record_size() }

// A page that's been reused, or is half written, lacks the checksum that its parent has for it. No
// page is reused until a later root has been recorded, so if there's none, it's really damaged.
pub fn Snapshot.read(edit self, position: Int, count: Int) -> List<u8> {
  @list.run((edit vector) => vector.read(position, count)) catch Problem.damaged(number) {
    if newest_root(@list.file) != @list.root { fail Changed {} }
    fail Problem.damaged(number)
  }
}

spec fn has_stored_pages_of(root: Root) -> Bool {
  any store_pages(_, stored, _) returned _ { stored.root == root }
}

spec fn is_synced() -> Bool {
  after io.File.write_at returned _ { io.File.sync returned _ }
}

fn own_slot(root: Root) -> Int { root.generation % 2 * slot_size }

fn other_slot(root: Root) -> Int { slot_size - own_slot(root) }

fn page_offset(number: PageNumber, page_size: Int) -> Int { 2 * slot_size + number * page_size }
