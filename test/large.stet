// The list is larger than the cache. slow/billion.stet runs the size that SPEC.md speaks of.

import ./helpers/workload

fn main() { workload.run(20_000_000) }
