// What a search cost, so that the heap can make later ones cheaper. No answer depends on it.

import ./pool_set { PoolSet }

pub data Effort {
  lookups: Int = 0,  // Those that a guide or a pool's common holes might have saved.
  pool_lookups: Int = 0,
  was_misled: Bool = false,     // Whether it tried many holes that were too short once aligned.
  wanted: PoolSet = PoolSet(),  // The pools whose common holes it wanted.
  reach: Size = 0,              // How far up it wanted them.
}
