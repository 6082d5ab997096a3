// Writes files as an older demo did, which kept each root in its own slot alone.

import io
import pagevec { Root, Vector }
import ./vector_file

pub fn create(path: Path, record_size: Int) {
  vector_file.create(path, record_size)
  file = io.open_to_write(path, create: false)
  file.write_at(0, [u8(0); pagevec.root_size])
  file.sync()
}

// A run that's killed has written its root, but hasn't synced it.
pub fn append(path: Path, records: [u8], is_killed: Bool = false) {
  file = io.open_to_write(path, create: false)
  roots = [0, 4096].filter_map(at => Root.from_bytes(try file.read_exact(at, pagevec.root_size)))
  var vector = Vector.open(roots.max_by(root => root.generation) else panic("there's a root"))
  vector.run(number => load(file, number), (edit v) => v.append(records))
  commit = vector.run(number => load(file, number), (edit v) => v.commit())
  for page in commit.pages { file.write_at((2 + page.number) * 4096, page.bytes) }
  file.sync()
  file.write_at(commit.root.generation % 2 * 4096, commit.root.to_bytes())
  if not is_killed { file.sync() }
}

fn load(file: io.File, number: Int) -> List<u8> {
  file.read_exact((2 + number) * 4096, 4096) else panic("the page was stored")
}
