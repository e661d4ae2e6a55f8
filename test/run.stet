// The largest handovers in the largest company. slow/largest.stet also fills the register.
import ./support/load

fn main() { load.run(item_count: 15_000, conflicts_each: 3) }
