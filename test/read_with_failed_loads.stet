// Reads forty million records from a storage that fails at every 100th load, with a new run after
// each failure.

import pagevec { Root, Vector }
import ./helpers/sample_records { counting }
import ./helpers/memory_storage { Offline, Storage, Stored }

const size = 40_000_000

type ReadCost { runs: Int = 0, loads: Int = 0, time: Duration = 0s }

fn main() {
  records = counting(0, size)
  Stored { root, storage, .. } = Stored(records, record_size: 8)

  good = timed_read(root, storage, records, is_flaky: false)
  flaky = timed_read(root, storage, records, is_flaky: true)
  Console.print("the read took {good.time.ms()} ms, and {flaky.time.ms()} ms with failures")
  if flaky.runs != 797 or flaky.loads != 79_616 {
    panic("it took {flaky.runs} runs and {flaky.loads} loads")
  }

  if flaky.time > good.time * 20 { panic("the retries take too long") }
}

fn timed_read(root: Root, storage: Storage, expected: [u8], is_flaky: Bool) -> ReadCost {
  var vector = Vector.open(root), cost = ReadCost {}
  start = Clock.monotonic()
  loop {
    cost.runs += 1
    records = vector.run(
      number => {
        cost.loads += 1
        if is_flaky and cost.loads % 100 == 0 { fail Offline {} }
        storage[number]
      },
      (edit v) => v.read(0, size),
    ) catch Offline(_) {
      continue
    }

    cost.time = Clock.monotonic() - start
    if records != expected { panic("the records are wrong") }
    return cost
  }
}
