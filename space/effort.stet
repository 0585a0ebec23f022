// What a search cost, so that the heap can make later ones cheaper. No answer depends on it.
//
// The unit is the lookup, which is one search or edit of one free list.

import ./pool_set { PoolNumber, PoolSet }

pub data Effort {
  lookups: Int = 0,          // Those that better records might have saved.
  pool_lookups: Int = 0,     // Those that it wouldn't have made if there were no pools.
  rejected_places: Int = 0,  // Places that were free in a node's own list, but not in a pool.
  steps: List<Steps> = [],
  was_misled: Bool = false,     // Whether it tried many holes that were too short once aligned.
  wanted: PoolSet = PoolSet(),  // The pools whose common holes it wanted.
  reach: Size = 0,              // How far up it wanted them.
}

// The work that better records might have saved, in lookups. A rejected place is priced as one.
pub inline fn Effort.avoidable(self) -> Int { @lookups + @rejected_places }

// Many lookups in one pool's list, which a search might not have needed if that pool were given up.
pub data Steps { pool: PoolNumber, lookups: Int }
