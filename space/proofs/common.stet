// The terms and lemmas for proving that the pools' common holes follow each change. None of this
// runs.

part of ledger

// Whether all that differs is the pools' common holes, and horizons that have fallen.
spec fn Ledger.differs_only_in_commons(self, before: Ledger) -> Bool {
  @keeps_all_but_commons(before)
    and every pool in 0..@pools.size { @pools[pool].horizon <= before.pools[pool].horizon }
}

spec fn Ledger.keeps_all_but_commons(self, before: Ledger) -> Bool {
  identical(self, Ledger { ..before, pools: @pools, joint_account: @joint_account })
    and @pools.size == before.pools.size
    and (every at, pool in @pools {
      pool.has_same_place(before.pools[at]) and pool.floor == before.pools[at].floor
    })
    and @has_commons()
}

// Whether the pool has the same team, and lies in the same way among the others.
spec fn Pool.has_same_place(self, before: Pool) -> Bool {
  @team == before.team
    and @neighbors == before.neighbors
    and @inner == before.inner
    and @outer == before.outer
}

// Whether all that differs in the pools is their floors and budgets.
spec fn Ledger.pools_differ_only_in_floors(self, before: Ledger) -> Bool {
  @pools.size == before.pools.size and every at, pool in @pools {
    pool.has_same_place(before.pools[at])
      and identical(pool.common, before.pools[at].common)
      and pool.horizon == before.pools[at].horizon
  }
}

// Whether each pool has a list that could have any common hole, and has none past its horizon.
spec fn Ledger.has_commons(self) -> Bool {
  every pool in @pools {
    pool.common.limit() >= @largest_region
      and every byte: Size { byte < pool.horizon or not pool.common.has(byte) }
  }
}

// Whether all but the spared pools have caught up with a change, and no block's record has changed.
spec fn Ledger.has_followed(self, before: Ledger, spared: PoolSet) -> Bool {
  @is_valid_but_for(spared)
    and @has_spared(before, spared)
    and @has_same_teams(before)
    and @has_same_free_bytes(before)
    and @keeps_records(before)
}

spec fn Ledger.differs_only_in_nodes(self, before: Ledger) -> Bool {
  identical(self, Ledger {
    ..before,
    lists: @lists,
    floors: @floors,
    pools_of_node: @pools_of_node,
  })
    and @node_count() == before.node_count()
    and @lists.size == before.lists.size
    and @floors.size == before.floors.size
    and @has_true_floors()
    and (every list in 0..@lists.size { @lists[list].limit() == before.lists[list].limit() })
    and every list in @node_count()..@lists.size { identical(@lists[list], before.lists[list]) }
}

// Whether all that differs is how much the pools know of their members.
spec fn Ledger.is_resurveyed(self, before: Ledger) -> Bool {
  identical(self, Ledger { ..before, pools: @pools })
    and @pools.size == before.pools.size
    and every at, pool in @pools { pool.has_same_place(before.pools[at]) }
}

// Whether all that differs is that some horizons have fallen.
spec fn Ledger.has_only_forgotten(self, before: Ledger) -> Bool {
  @differs_only_in_commons(before) and every pool in 0..@pools.size {
    every byte: Size { @shows(pool, byte, before.common_has(pool, byte)) }
  }
}

// Whether a pool's common holes should have a byte, if it has been updated or if it hasn't.
spec fn Ledger.updated(self, pool: Int, byte: Int, is_done: Bool) -> Bool {
  if is_done { @is_common(pool, byte) } else { @common_has(pool, byte) }
}

// Whether these pools' common holes are now right in the span, and no others have changed.
spec fn Ledger.is_updated(self, before: Ledger, pools: PoolSet, span: Span) -> Bool {
  every pool in 0..@pools.size {
    every byte: Size {
      @shows(pool, byte, before.updated(pool, byte, pools.contains(pool) and span.has(byte)))
    }
  }
}

// Whether a byte is free in the own list of each of the pool's nodes.
spec fn Ledger.members_have(self, pool: Int, byte: Int) -> Bool {
  every node in 0..@node_count() { not @is_in(node, pool) or @list_has(node, byte) }
}

spec fn Ledger.is_common_but_for(self, list: Int, pool: Int, byte: Int) -> Bool {
  every node in 0..@node_count() { not @is_in(node, pool) or @is_free_but_for(list, node, byte) }
}

// Whether the common holes are right, but for a change to one list, which these pools depend on.
// It says nothing of the spared ones.
spec fn Ledger.lags_behind(
  self,
  list: Int,
  affected: PoolSet,
  span: Span,
  change: Change,
  spared: PoolSet,
) -> Bool {
  span.end <= @largest_region
    and (every byte in span.start..span.end { @list_has(list, byte) == (change is :freed) })
    and every pool in 0..@pools.size {
      spared.contains(pool) or every byte: Size {
        @shows(
          pool,
          byte,
          if affected.contains(pool) and span.has(byte) {
            change is :taken and @is_common_but_for(list, pool, byte)
          } else {
            @is_common(pool, byte)
          },
        )
      }
    }
}

// Whether one of the `others` has a block in the pool's way at this byte.
spec fn Ledger.is_blocked(self, pool: Int, others: PoolSet, byte: Int) -> Bool {
  any other in 0..@pools.size {
    others.contains(other) and @pools[other].neighbors.contains(pool) and not @pool_has(other, byte)
  }
}

spec fn Ledger.no_pool_blocks(self, pool: Int, byte: Int) -> Bool {
  every other in 0..@pools.size { not @meet(pool, other) or @pool_has(other, byte) }
}

// Whether `update_all` would put this byte right. It relies on a pool having no common byte that
// one inside it lacks, and when it regains a byte it reads only the nodes' own lists.
spec fn Ledger.is_pending(self, pools: PoolSet, pool: Int, byte: Int, change: Change) -> Bool {
  0 <= pool < @pools.size and match change {
    :taken => not @is_common(pool, byte)
      and (@shows(pool, byte, true) or every outer in 0..@pools.size {
        not (pools.contains(outer)
          and @pools[pool].outer.contains(outer)
          and @common_has(outer, byte))
      })
    :freed => not @common_has(pool, byte) and @no_pool_blocks(pool, byte)
  }
}

spec fn Ledger.can_update(self, pools: PoolSet, span: Span, change: Change) -> Bool {
  span.end <= @largest_region and every pool: Int {
    if pools.contains(pool) {
      @active_pools.contains(pool)
        and every byte in span.start..span.end { @is_pending(pools, pool, byte, change) }
    }
  }
}

// Each byte of each affected pool is either blocked and already right, or else pending.
spec fn Ledger.can_follow(
  self,
  affected: PoolSet,
  others: PoolSet,
  span: Span,
  change: Change,
) -> Bool {
  span.start <= span.end <= @largest_region and every pool: Int {
    if affected.contains(pool) {
      @active_pools.contains(pool) and every byte in span.start..span.end {
        if @is_blocked(pool, others, byte) {
          not @common_has(pool, byte) and not @is_common(pool, byte)
        } else {
          @is_pending(affected, pool, byte, change)
        }
      }
    }
  }
}

// No pool is in two runs.
spec fn are_separate(runs: [Run]) -> Bool {
  every j in 0..runs.size {
    every i in 0..j {
      every pool: Int {
        not (runs[i].pools.contains(pool) and runs[j].pools.contains(pool))
      }
    }
  }
}

// Whether the pool is in a run that started at or below this byte.
spec fn is_running(runs: [Run], pool: Int, byte: Int) -> Bool {
  any run in runs { run.pools.contains(pool) and run.start <= byte }
}

spec fn is_narrowed(run: Run, before: Run, clear: PoolSet) -> Bool {
  run.start == before.start and every pool: Int {
    run.pools.contains(pool) == (before.pools.contains(pool) and clear.contains(pool))
  }
}

spec fn Ledger.is_clear(
  self,
  run: Run,
  affected: PoolSet,
  others: PoolSet,
  start: Int,
  end: Int,
) -> Bool {
  start <= run.start <= end and every pool: Int {
    if run.pools.contains(pool) {
      affected.contains(pool)
        and every byte in run.start..end { not @is_blocked(pool, others, byte) }
    }
  }
}

// What's truly common doesn't depend on the lists that record it.
proof fn same_truth(ledger: Ledger, before: Ledger) {
  require before.is_sound(), ledger.keeps_all_but_commons(before)
  claim ledger.is_sound()
  claim every pool: Int {
    every byte: Int {
      ledger.is_common(pool, byte) == before.is_common(pool, byte)
        and ledger.members_have(pool, byte) == before.members_have(pool, byte)
        and ledger.no_pool_blocks(pool, byte) == before.no_pool_blocks(pool, byte)
    }
  }
}

proof fn common_if_clear(ledger: Ledger, pool: Int, span: Span) {
  require ledger.is_sound()
  claim every byte in span.start..span.end {
    ledger.is_common(pool, byte)
      == (ledger.members_have(pool, byte) and ledger.no_pool_blocks(pool, byte))
  }
}

proof fn runs_can_end(
  ledger: Ledger,
  before: Ledger,
  runs: [Run],
  affected: PoolSet,
  others: PoolSet,
  span: Span,
  end: Size,
  change: Change,
) {
  require before.is_sound(), ledger.differs_only_in_commons(before), end <= span.end
  require before.can_follow(affected, others, span, change)
  require every run in runs { before.is_clear(run, affected, others, span.start, end) }
  require every pool in 0..ledger.pools.size {
    every byte: Size {
      not is_running(runs, pool, byte) or ledger.shows(pool, byte, before.common_has(pool, byte))
    }
  }

  claim ledger.is_sound()
  claim every run in runs {
    ledger.can_update(run.pools, Span { start: run.start, end }, change)
  }

  same_truth(ledger, before)
}

proof fn inner_pools_follow(
  ledger: Ledger,
  owner: Size,
  span: Span,
  change: Change,
  spared: PoolSet,
) {
  spec list = ledger.node_count() + owner

  require ledger.is_sound(), owner < ledger.pools.size
  require ledger.lags_behind(list, ledger.pools[owner].neighbors, span, change, spared)
  require every node in 0..ledger.node_count() {
    every byte in span.start..span.end {
      not ledger.is_in(node, owner) or ledger.is_free_but_for(list, node, byte)
    }
  }

  claim every pool: Int {
    if ledger.pools[owner].inner.contains(pool) and not spared.contains(pool) {
      pool < ledger.pools.size
        and ledger.pools[owner].neighbors.contains(pool)
        and every byte in span.start..span.end {
          ledger.is_common(pool, byte) == (change is :freed)
            and ledger.shows(pool, byte, change is :taken)
        }
    }
  }

  prove every pool in 0..ledger.pools.size {
    ledger.is_in(ledger.teams.members[ledger.pools[pool].team][0], pool)
      == ledger.active_pools.contains(pool)
  }
}

// Whether a pool's nodes include one whose blocks this list records.
spec fn Ledger.depends_on(self, pool: Int, list: Int) -> Bool {
  if list < @node_count() { @is_in(list, pool) } else { @meet(list - @node_count(), pool) }
}

// A pool that depends on the changed list can't have a block there itself.
proof fn only_others_can_block(
  ledger: Ledger,
  list: Int,
  touched: PoolSet,
  affected: PoolSet,
  others: PoolSet,
  span: Span,
  change: Change,
  spared: PoolSet,
) {
  spec node_count = ledger.node_count()

  require ledger.is_sound(), 0 <= list < ledger.lists.size, span.start <= span.end
  require ledger.lags_behind(list, touched, span, change, spared)
  require every pool: Int { touched.contains(pool) == ledger.depends_on(pool, list) }
  require every pool: Int {
    (touched.contains(pool) and not spared.contains(pool)) or not affected.contains(pool)
  }

  require every pool: Int {
    others.contains(pool) == (ledger.active_pools.contains(pool) and not touched.contains(pool))
  }

  require every node in 0..node_count {
    every byte in span.start..span.end {
      if node == list or ledger.is_in(node, list - node_count) {
        ledger.is_free_but_for(list, node, byte)
      }
    }
  }

  claim ledger.can_follow(affected, others, span, change)

  prove every pool in 0..ledger.pools.size {
    every byte in span.start..span.end {
      if touched.contains(pool) {
        if change is :freed {
          ledger.pool_has(pool, byte)
        } else {
          not ledger.is_common(pool, byte)
        }
      }
    }
  }

  prove every pool in 0..ledger.pools.size {
    every byte in span.start..span.end {
      if ledger.is_blocked(pool, others, byte) {
        not ledger.is_common(pool, byte) and not ledger.is_common_but_for(list, pool, byte)
      }
    }
  }

  prove every pool in 0..ledger.pools.size {
    every byte in span.start..span.end {
      if change is :freed and not ledger.is_blocked(pool, others, byte) {
        ledger.no_pool_blocks(pool, byte)
      }
    }
  }
}

// Whether this span of this list is all that has been taken or freed.
spec fn Ledger.has_changed(self, before: Ledger, list: Int, span: Span, change: Change) -> Bool {
  identical(self, Ledger {
    ..before,
    lists: @lists,
    floors: @floors,
    pools: @pools,
    ceilings: @ceilings,
    pools_ceiling: @pools_ceiling,
  })
    and @lists.size == before.lists.size
    and @floors.size == before.floors.size
    and @ceilings.size == before.ceilings.size
    and @pools_differ_only_in_floors(before)
    and span.start < span.end <= @largest_region
    and (every at in 0..@lists.size { @lists[at].limit() == before.lists[at].limit() })
    and (every byte in span.start..span.end { before.list_has(list, byte) == (change is :taken) })
    and every at: Int {
      every byte: Size {
        @list_has(at, byte)
          == if at == list and span.has(byte) {
            change is :freed
          } else {
            before.list_has(at, byte)
          }
      }
    }
}

proof fn node_list_changed(
  ledger: Ledger,
  before: Ledger,
  node: Size,
  span: Span,
  change: Change,
  spared: PoolSet,
) {
  require before.is_valid_but_for(spared),
    node < before.node_count(),
    ledger.has_changed(before, node, span, change)
  require ledger.has_true_floors(), ledger.has_true_pool_floors(), ledger.has_true_ceilings()
  require change is :freed or every byte in span.start..span.end { before.is_free(node, byte) }
  claim every byte in span.start..span.end { ledger.is_free_but_for(node, node, byte) }
  claim ledger.is_sound()
    and ledger.lags_behind(node, ledger.pools_of_node[node], span, change, spared)

  prove ledger.is_disjoint()

  commons_lag(ledger, before, node, ledger.pools_of_node[node], span, change, spared)
}

proof fn pool_list_changed(
  ledger: Ledger,
  before: Ledger,
  pool: Size,
  span: Span,
  change: Change,
  spared: PoolSet,
) {
  spec list = before.node_count() + pool

  require before.is_valid_but_for(spared),
    pool < before.pools.size,
    ledger.has_changed(before, list, span, change)
  require ledger.has_true_ceilings(), ledger.floors == before.floors, ledger.has_true_pool_floors()
  require change is :freed or every byte in span.start..span.end { before.is_common(pool, byte) }

  claim every node in 0..ledger.node_count() {
    every byte in span.start..span.end {
      not ledger.is_in(node, pool) or ledger.is_free_but_for(list, node, byte)
    }
  }

  claim ledger.is_sound()
    and ledger.lags_behind(list, ledger.pools[pool].neighbors, span, change, spared)

  prove every node in 0..ledger.node_count() {
    every byte in span.start..span.end {
      not ledger.is_in(node, pool) or before.is_free_but_for(list, node, byte)
    }
  }

  prove ledger.is_disjoint()
  commons_lag(ledger, before, list, ledger.pools[pool].neighbors, span, change, spared)
}

proof fn commons_lag(
  ledger: Ledger,
  before: Ledger,
  list: Int,
  touched: PoolSet,
  span: Span,
  change: Change,
  spared: PoolSet,
) {
  require before.is_valid_but_for(spared), 0 <= list < before.lists.size
  require ledger.has_changed(before, list, span, change)
  require every pool: Int { touched.contains(pool) == before.depends_on(pool, list) }
  claim ledger.lags_behind(list, touched, span, change, spared)

  prove every pool in 0..ledger.pools.size {
    every byte: Size {
      (touched.contains(pool) and span.has(byte))
        or ledger.is_common(pool, byte) == before.is_common(pool, byte)
    }
  }

  prove every pool in 0..ledger.pools.size {
    every byte in span.start..span.end {
      if touched.contains(pool) {
        before.is_common(pool, byte)
          == (change is :taken and ledger.is_common_but_for(list, pool, byte))
      }
    }
  }
}
