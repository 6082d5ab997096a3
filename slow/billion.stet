// A list of a billion records. It needs about 9 GB in the temporary folder.

import /test/helpers/workload

fn main() { workload.run(1_000_000_000) }
