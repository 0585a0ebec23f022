// Keeps each pool's list of common holes up to date, below its horizon.
//
// A block is in the way of every team that has one of its nodes, but it seldom changes what they
// have in common, because some other block is in their way at the same offsets. One look at such a
// block settles the matter for all the teams that it touches.

part of ledger

// A long span is followed one stretch at a time, and its pools are charged for this many at once.
const stretches_per_charge = 16

// Whether a block has just been taken or freed.
type Change = taken | freed

// Follows a change to a pool's own list.
fn Ledger.follow_pool(edit self, owner: PoolNumber, span: Span, change: Change, spared: PoolSet) {
  proved require @is_sound() and owner < @pools.size and span.start < span.end
  proved require @lags_behind(@node_count() + owner, @pools[owner].neighbors, span, change, spared)
  proved require every node in 0..@node_count() {
    every byte in span.start..span.end {
      not @is_in(node, owner) or @is_free_but_for(@node_count() + owner, node, byte)
    }
  }

  claim @has_followed(old self, spared)

  // Nothing else can be at these offsets on the owner's nodes.
  inner = @pools[owner].inner.without(spared)
  proof inner_pools_follow(self, owner, span, change, spared)
  for pool in inner.iter() {
    invariant @differs_only_in_commons(old self)
      and every p: Int { inner.contains(p) or not _rest.contains(p) }
    invariant every p in 0..@pools.size {
      every byte: Size {
        @shows(
          p,
          byte,
          (old self).updated(
            p,
            byte,
            inner.contains(p) and not _rest.contains(p) and span.has(byte),
          ),
        )
      }
    }

    if not @spend(pool, span.start, 1) { continue }
    @joint_account.add_upkeep(1)
    known = @known_part(pool, span)
    match change {
      :taken => @pools[pool].common.remove(known)
      :freed => @pools[pool].common.add(known)
    }
  }

  neighbors = @pools[owner].neighbors
  affected = @reaching(neighbors.without(inner).without(spared), span.start)
  others = @active_pools.without(neighbors)
  proof only_others_can_block(
    old self,
    @node_count() + owner,
    neighbors,
    affected,
    others,
    span,
    change,
    spared,
  )
  spec before = self
  proof same_truth(self, old self)
  @follow(affected, others, span, change)
  proof same_truth(self, before)
  prove @is_valid_but_for(spared)
  @earn(owner)
}

// Follows a change to a node's list.
fn Ledger.follow_node(edit self, node: Size, span: Span, change: Change, spared: PoolSet) {
  proved require @is_sound() and node < @node_count() and span.start < span.end
  proved require @lags_behind(node, @pools_of_node[node], span, change, spared)
  proved require every byte in span.start..span.end { @is_free_but_for(node, node, byte) }
  claim @has_followed(old self, spared)

  own = @pools_of_node[node]
  if own.is_empty() { return }
  if change is :taken or span.start >= @pools_ceiling {
    @update_all(own.without(spared), span, change)
  } else {
    others = @active_pools.without(own)
    affected = @reaching(own.without(spared), span.start)
    proof only_others_can_block(self, node, own, affected, others, span, change, spared)
    @follow(affected, others, span, change)
  }

  @joint_account.offset_upkeep(saved_per_list)
  proof same_truth(self, old self)
}

// The pools that have had no other pool's block in their way since `start`.
type Run { start: Size, pools: PoolSet }

// Updates the `affected` pools, apart from where a block of one of the `others` is in their way.
fn Ledger.follow(edit self, affected: PoolSet, others: PoolSet, span: Span, change: Change) {
  proved require @is_sound() and @can_follow(affected, others, span, change)
  claim @differs_only_in_commons(old self) and @is_updated(old self, affected, span)

  if affected.is_empty() { return }
  var at = span.start, running = PoolSet(), runs = List<Run>(), stretches = 0, lookups = 0
  while at < span.end {
    invariant @differs_only_in_commons(old self) and span.start <= at <= span.end
    invariant are_separate(runs)
      and every pool: Int { running.contains(pool) == is_running(runs, pool, at) }
    invariant every run in runs { (old self).is_clear(run, affected, others, span.start, at) }
    invariant every pool in 0..@pools.size {
      every byte: Size {
        @shows(
          pool,
          byte,
          (old self).updated(
            pool,
            byte,
            affected.contains(pool)
              and span.start <= byte < at
              and not is_running(runs, pool, byte),
          ),
        )
      }
    }

    proof same_truth(self, old self)
    (clear, end) = @clear_pools(affected, others, Span { start: at, end: span.end }, edit lookups)
    prove every pool: Int {
      every byte in at..end {
        clear.contains(pool)
          == (affected.contains(pool) and not (old self).is_blocked(pool, others, byte))
      }
    }

    spec earlier = runs
    if clear != running {
      spec before = self
      proof runs_can_end(self, old self, runs, affected, others, span, at, change)
      @end_runs(edit runs, clear, at, change)
      proof same_truth(before, old self)
      spec kept = runs
      runs.push(Run { start: at, pools: clear.without(running) })
      spec all = runs
      prove are_separate(all)
      prove every pool: Int {
        every byte: Int {
          is_running(all, pool, byte)
            == (is_running(kept, pool, byte)
              or (all[kept.size].pools.contains(pool) and at <= byte))
        }
      }

      runs.retain(run => not run.pools.is_empty())
      prove every pool: Int {
        every byte: Int { is_running(runs, pool, byte) == is_running(all, pool, byte) }
      }

      running = clear
    }

    prove every pool: Int {
      every byte: Int {
        is_running(runs, pool, byte)
          == (clear.contains(pool) and (at <= byte or is_running(earlier, pool, byte)))
      }
    }

    at = end
    stretches += 1
    if stretches % stretches_per_charge == 0
        and not @spend_all(affected, at, stretches_per_charge) {
      break
    }
  }

  spec last = self
  proof runs_can_end(self, old self, runs, affected, others, span, at, change)
  @end_runs(edit runs, PoolSet(), at, change)
  proof same_truth(last, old self)
  @joint_account.add_upkeep(lookups)
}

// Updates each running pool that's no longer `clear`, from the start of its run up to `end`.
inline fn Ledger.end_runs(edit self, edit runs: [Run], clear: PoolSet, end: Size, change: Change) {
  proved require @is_sound() and are_separate(runs)
  proved require every run in runs {
    @can_update(run.pools, Span { start: run.start, end }, change)
  }

  claim @differs_only_in_commons(old self) and are_separate(runs)
  claim every at in 0..runs.size { is_narrowed(runs[at], (old runs)[at], clear) }
  claim every pool: Int {
    every byte: Int {
      is_running(runs, pool, byte) == (clear.contains(pool) and is_running(old runs, pool, byte))
    }
  }

  claim every pool in 0..@pools.size {
    every byte: Size {
      @shows(
        pool,
        byte,
        (old self).updated(
          pool,
          byte,
          byte < end and not clear.contains(pool) and is_running(old runs, pool, byte),
        ),
      )
    }
  }

  for at in 0..runs.size {
    invariant every pool in 0..@pools.size {
      every byte: Size {
        @shows(
          pool,
          byte,
          (old self).updated(
            pool,
            byte,
            byte < end and not clear.contains(pool) and is_running((old runs)[..at], pool, byte),
          ),
        )
      }
    }

    run = runs[at]
    proof same_truth(self, old self)

    prove every pool in 0..@pools.size {
      every byte: Size {
        not run.pools.contains(pool) or @shows(pool, byte, (old self).common_has(pool, byte))
      }
    }

    @update_all(run.pools.without(clear), Span { start: run.start, end }, change)
    runs[at].pools = run.pools.intersection(clear)
  }
}

// Returns those of the `affected` pools that none of the `others` is in the way of at the span's
// start, and an offset in the span up to which that stays the same.
simd fn Ledger.clear_pools(
  self,
  affected: PoolSet,
  others: PoolSet,
  span: Span,
  edit lookups: Int,
) -> (PoolSet, Size) {
  proved require @is_sound() and span.start < span.end <= @largest_region
  claim span.start < result.1 <= span.end
  claim every pool: Int {
    every byte in span.start..result.1 {
      result.0.contains(pool) == (affected.contains(pool) and not @is_blocked(pool, others, byte))
    }
  }

  var clear = affected, used_until = span.end, free_until = span.end
  for other in others.iter() {
    invariant span.start < min(used_until, free_until) and max(used_until, free_until) <= span.end
    invariant every p: Int {
      (others.contains(p) or not _rest.contains(p))
        and (affected.contains(p) or not clear.contains(p))
    }

    invariant every p: Int {
      every byte in span.start..used_until {
        clear.contains(p) or not affected.contains(p) or @is_blocked(p, others, byte)
      }
    }

    invariant every p: Int {
      every q in 0..@pools.size {
        if clear.contains(p)
            and others.contains(q)
            and not _rest.contains(q)
            and @pools[q].neighbors.contains(p) {
          every byte in span.start..free_until { @pool_has(q, byte) }
        }
      }
    }

    pool = @pools[other]
    if @ceilings[other] <= span.start or not clear.meets(pool.neighbors) { continue }
    lookups += 1
    hole = @lists[@list_of(other)].hole_after(span.start)
    if hole.start <= span.start {
      free_until = min(free_until, hole.end)
    } else {
      used_until = min(used_until, hole.start)
      clear = clear.without(pool.neighbors)
      if clear.is_empty() { return (clear, used_until) }
    }
  }

  (clear, min(used_until, free_until))
}

// If a pool's common holes don't change, then nor do those of a pool that has all its members.
fn Ledger.update_all(edit self, pools: PoolSet, span: Span, change: Change) {
  proved require @is_sound() and @can_update(pools, span, change)
  claim @differs_only_in_commons(old self) and @is_updated(old self, pools, span)

  var unchanged = PoolSet()
  for pool in pools.iter() {
    invariant @differs_only_in_commons(old self)
      and every p: Int { pools.contains(p) or not _rest.contains(p) }
    invariant every p in 0..@pools.size {
      every byte: Size {
        @shows(
          p,
          byte,
          (old self).updated(
            p,
            byte,
            pools.contains(p) and not _rest.contains(p) and span.has(byte),
          ),
        )
      }
    }

    invariant every p in 0..@pools.size {
      every byte in span.start..span.end {
        if pools.contains(p) and unchanged.contains(p) {
          not (old self).common_has(p, byte) and not (old self).is_common(p, byte)
        }
      }
    }

    if unchanged.has(pool) or not @spend(pool, span.start, 1) { continue }
    @joint_account.add_upkeep(1)
    proof common_if_clear(old self, pool, span)
    has_changed = match change {
      :taken => @pools[pool].common.exclude(span)
      :freed => @regain(pool, @known_part(pool, span))
    }

    if not has_changed and span.end <= @pools[pool].horizon {
      prove every byte in span.start..span.end {
        not (old self).common_has(pool, byte) and not (old self).is_common(pool, byte)
      }

      unchanged = unchanged.union(@pools[pool].outer)
    }
  }
}

// Adds to a pool's common holes the parts of a span that are free in all its members' lists.
// Returns false only if there were none.
simd fn Ledger.regain(edit self, pool: PoolNumber, span: Span) -> Bool {
  proved require @is_sound() and @active_pools.contains(pool)
  proved require span.end <= min(@largest_region, @pools[pool].horizon)
  proved require every byte in span.start..span.end { not @common_has(pool, byte) }
  claim @differs_only_in_commons(old self)
  claim every p in 0..@pools.size {
    every byte: Size {
      @shows(
        p,
        byte,
        (old self).common_has(p, byte)
          or (p == pool and span.has(byte) and (old self).members_have(pool, byte)),
      )
    }
  }

  claim result or every byte in span.start..span.end { not (old self).members_have(pool, byte) }

  if span.end <= @pools[pool].floor {
    @pools[pool].common.add(span)
    return true
  }

  members = @teams.members[@pools[pool].team]
  var common = span, agreed = 0, turn = 0, lookups = 0, has_regained = false
  while common.start < span.end {
    invariant @differs_only_in_commons(old self) and span.end <= @pools[pool].horizon
    invariant span.start <= common.start
      and common.end <= span.end
      and (common.start < common.end or common.start >= span.end)
    invariant every i in 0..members.size {
      if turn - agreed <= i < turn or i >= turn - agreed + members.size {
        @lists[members[i]].has_all(common)
      }
    }

    invariant every p in 0..@pools.size {
      every byte: Size {
        @shows(
          p,
          byte,
          (old self).common_has(p, byte)
            or (p == pool
              and span.has(byte)
              and byte < common.start
              and (old self).members_have(pool, byte)),
        )
      }
    }

    invariant has_regained or every byte in span.start..min(common.start, span.end) {
      not (old self).members_have(pool, byte)
    }

    if turn + 1 == members.size {
      cost = replace(edit lookups, 0) + members.size / floors_per_lookup
      @joint_account.add_upkeep(cost)
      if not @spend(pool, common.start, cost) { return true }
    }

    node = members[turn]
    turn = if turn + 1 == members.size { 0 } else { turn + 1 }
    if @floors[node] < common.end {
      lookups += 1
      hole = @lists[node].hole_after(common.start)
      if hole.start > common.start { (common, agreed) = (Span { ..span, start: hole.start }, 0) }
      common.end = min(common.end, hole.end)
    }

    agreed += 1
    if agreed == members.size {
      prove every byte in common.start..common.end { (old self).members_have(pool, byte) }
      @pools[pool].common.add(common)
      (common, agreed, has_regained) = (Span { ..span, start: common.end }, 0, true)
    }
  }

  cost = lookups + turn / floors_per_lookup
  @pools[pool].allowance.spend(cost)
  @joint_account.add_upkeep(cost)
  has_regained
}
