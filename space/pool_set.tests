fn set_of(pools: [PoolNumber]) -> PoolSet {
  var set = PoolSet()
  for pool in pools { set.add(pool) }
  set
}

fn pools_where(is_wanted: fn(PoolNumber) -> Bool) -> List<PoolNumber> {
  List.filled_by(max_pools, pool => PoolNumber(pool)).filter(pool => is_wanted(pool))
}

test "a set agrees with a plain list" (a: List<PoolNumber>, b: List<PoolNumber>) {
  expect set_of(a).iter().list() == pools_where(pool => a.has(pool))
  expect set_of(a).iter().list() == pools_where(pool => set_of(a).has(pool))
  expect set_of(a).union(set_of(b)) == set_of(a + b)
  expect set_of(a).intersection(set_of(b)) == set_of(a.filter(pool => b.has(pool)))
  expect set_of(a).without(set_of(b)) == set_of(a.filter(pool => not b.has(pool)))
  expect set_of(a).meets(set_of(b)) == a.any(pool => b.has(pool))
}
