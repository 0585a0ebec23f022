// Keeps each pool's list of common holes up to date.
//
// A block is in the way of every team that has one of its nodes, but it seldom changes what they
// have in common, because some other block is in their way at the same offsets. One look at such a
// block settles the matter for all the teams that it touches.

part of ledger

// Whether a block has just been taken or freed.
type Change = taken | freed

// Follows a change to a pool's own list.
fn Ledger.follow_pool(edit self, owner: PoolNumber, span: Span, change: Change) {
  // Nothing else can be at these offsets on the owner's nodes.
  inner = @pools[owner].inner
  for pool in inner.iter() {
    @credit -= 1
    match change {
      :taken => @commons[pool].remove(span)
      :freed => @commons[pool].add(span)
    }
  }

  neighbors = @pools[owner].neighbors
  @follow(neighbors.without(inner), @all_pools.without(neighbors), span, change)
  @earn(@teams.members[@pools[owner].team].size)
  @settle()
}

// Follows a change to a node's list.
fn Ledger.follow_node(edit self, node: Size, span: Span, change: Change) {
  own = @pools_of_node[node]
  if own.is_empty() { return }
  if change is :taken or span.start >= @pools_ceiling {
    @update_all(own, span, change)
  } else {
    @follow(own, @all_pools.without(own), span, change)
  }

  @earn(1)
  @settle()
}

// The pools that have had no other pool's block in their way since `start`.
type Run { start: Size, pools: PoolSet }

// Updates the `affected` pools, apart from where a block of one of the `others` is in their way.
fn Ledger.follow(edit self, affected: PoolSet, others: PoolSet, span: Span, change: Change) {
  var at = span.start, running = PoolSet(), runs = List<Run>()
  while at < span.end {
    (clear, end) = @clear_pools(affected, others, Span { start: at, end: span.end })
    if clear != running {
      for edit run in runs {
        @update_all(run.pools.without(clear), Span { start: run.start, end: at }, change)
        run.pools = run.pools.intersection(clear)
      }

      runs.push(Run { start: at, pools: clear.without(running) })
      runs.retain(run => not run.pools.is_empty())
      running = clear
    }

    at = end
  }

  for run in runs {
    @update_all(run.pools, Span { start: run.start, end: span.end }, change)
  }
}

// Returns those of the `affected` pools that none of the `others` is in the way of at the span's
// start, and an offset in the span up to which that stays the same.
simd fn Ledger.clear_pools(
  edit self,
  affected: PoolSet,
  others: PoolSet,
  span: Span,
) -> (PoolSet, Size) {
  var clear = affected, used_until = span.end, free_until = span.end
  for other in others.iter() {
    pool = @pools[other]
    if @ceilings[other] <= span.start or not clear.meets(pool.neighbors) { continue }
    @credit -= 1
    hole = @lists[@list_of(other)].hole_after(span.start)
    if hole.start <= span.start {
      free_until = min(free_until, hole.end)
    } else {
      used_until = min(used_until, hole.start)
      clear = clear.without(pool.neighbors)
      if clear.is_empty() { return (clear, used_until) }
    }
  }

  (clear, min(used_until, free_until))
}

// If a pool's common holes don't change, then nor do those of a pool that has all its members.
fn Ledger.update_all(edit self, pools: PoolSet, span: Span, change: Change) {
  var unchanged = PoolSet()
  for pool in pools.iter() {
    if unchanged.has(pool) { continue }
    @credit -= 1
    has_changed = match change {
      :taken => @commons[pool].exclude(span)
      :freed => @regain(pool, span)
    }

    if not has_changed { unchanged = unchanged.union(@pools[pool].outer) }
  }
}

// Adds to a pool's common holes the parts of a span that are free in all its members' lists.
// Returns whether there were any.
simd fn Ledger.regain(edit self, pool: PoolNumber, span: Span) -> Bool {
  if span.end <= @pool_floors[pool] {
    @commons[pool].add(span)
    return true
  }

  members = @teams.members[@pools[pool].team]
  var common = span, agreed = 0, turn = 0, asked = 0, has_regained = false
  while common.start < span.end {
    asked += 1
    node = members[turn]
    turn = if turn + 1 == members.size { 0 } else { turn + 1 }
    if @floors[node] < common.end {
      @credit -= 1
      hole = @lists[node].hole_after(common.start)
      if hole.start > common.start { (common, agreed) = (Span { ..span, start: hole.start }, 0) }
      common.end = min(common.end, hole.end)
    }

    agreed += 1
    if agreed == members.size {
      @commons[pool].add(common)
      (common, agreed, has_regained) = (Span { ..span, start: common.end }, 0, true)
    }
  }

  @credit -= asked / floors_per_lookup
  has_regained
}
