// Reads forty million records from a storage that fails at every 100th load, with a new run after
// each failure.

import pagevec { Root, Vector }
import ./helpers/sample_records { counting }

const size = 40_000_000

data Offline {}

type Cost { runs: Int = 0, loads: Int = 0, time: Duration = 0s }

fn main() {
  var vector = Vector.new(record_size: 8)
  records = counting(0, size)
  _ = vector.append(records)
  :done(commit) = vector.commit() else panic("a new vector has no pages to ask for")
  storage = Map.of(commit.pages, page => (page.number, page.bytes))

  good = read_all(commit.root, storage, records, is_flaky: false)
  flaky = read_all(commit.root, storage, records, is_flaky: true)
  Console.print("the read took {good.time.ms()} ms, and {flaky.time.ms()} ms with failures")
  if flaky.runs != 797 or flaky.loads != 79_616 {
    panic("it took {flaky.runs} runs and {flaky.loads} loads")
  }

  if flaky.time > good.time * 20 { panic("the retries take too long") }
}

fn read_all(root: Root, storage: Map<Size, List<u8>>, expected: [u8], is_flaky: Bool) -> Cost {
  var vector = Vector.open(root), cost = Cost {}
  start = Clock.monotonic()
  loop {
    cost.runs += 1
    records = vector.run(
      number => {
        cost.loads += 1
        if is_flaky and cost.loads % 100 == 0 { fail Offline {} }
        storage[number]
      },
      (edit v) => v.read(0, size),
    ) catch Offline(_) {
      continue
    }

    cost.time = Clock.monotonic() - start
    if records != expected { panic("the records are wrong") }
    return cost
  }
}
