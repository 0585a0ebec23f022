// What a search cost, so that the heap can make later ones cheaper. No answer depends on it.

pub data Effort {
  lookups: Int = 0,  // Those that a team with no pool made to find its offset.
  pool_lookups: Int = 0,
  was_misled: Bool = false,  // Whether it tried many holes that were too short once aligned.
}
