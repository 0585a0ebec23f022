// What a ledger means, what has to be true of it, and the lemmas that its proofs use. None of this
// runs.

part of ledger

pub spec fn Ledger.is_member(self, team: Int, node: Int) -> Bool {
  0 <= team < @teams.members.size and @teams.members[team].has(node)
}

// A byte is free on a node if it's free in the node's list, and in those of all its pools.
pub spec fn Ledger.is_free(self, node: Int, byte: Int) -> Bool {
  0 <= node < @node_count()
    and @list_has(node, byte)
    and every pool in 0..@pools.size { not @is_in(node, pool) or @pool_has(pool, byte) }
}

pub spec fn Ledger.is_free_on_all(self, nodes: [Size], byte: Int) -> Bool {
  every node in nodes { @is_free(node, byte) }
}

pub spec fn Ledger.has_room(self, node: Int, request: Request, offset: Int) -> Bool {
  offset % request.alignment == 0
    and every byte in offset..offset + request.size { @is_free(node, byte) }
}

pub spec fn Ledger.has_room_on_all(self, nodes: [Size], request: Request, offset: Int) -> Bool {
  every node in nodes { @has_room(node, request, offset) }
}

// Whether the block fits at `found`, and at no higher offset where it ends at or below `ceiling`.
pub spec fn Ledger.is_highest_fit(
  self,
  found: Size?,
  node: Int,
  request: Request,
  ceiling: Int,
) -> Bool {
  (found is not some(offset) or @has_room(node, request, offset)) and every other: Size {
    if other + request.size <= ceiling and @has_room(node, request, other) {
      found is some(offset) and offset >= other
    }
  }
}

// Whether the node's own list has a byte recorded as in use.
pub spec fn Ledger.has_own(self, node: Int, byte: Int) -> Bool {
  0 <= node < min(@node_count(), @lists.size)
    and 0 <= byte < min(@largest_region, @lists[node].limit())
    and not @list_has(node, byte)
}

// Whether a member's byte is recorded as in use in the list where the team's blocks go.
pub spec fn Ledger.has_for(self, team: Int, node: Int, byte: Int) -> Bool {
  @is_member(team, node)
    and team < @pool_of_team.size
    and if @pool_of_team[team] is some(pool) {
      0 <= byte < @largest_region and not @pool_has(pool, byte)
    } else {
      @has_own(node, byte)
    }
}

// Whether whoever had this byte before still has it.
pub spec fn Ledger.keeps_record(self, before: Ledger, node: Int, byte: Int) -> Bool {
  (@has_own(node, byte) or not before.has_own(node, byte)) and every team: Size {
    @has_for(team, node, byte) or not before.has_for(team, node, byte)
  }
}

pub spec fn Ledger.keeps_records(self, before: Ledger) -> Bool {
  every node: Size {
    every byte: Size { @keeps_record(before, node, byte) }
  }
}

pub spec fn Ledger.has_same_free_bytes(self, before: Ledger) -> Bool {
  every node: Size {
    every byte: Size { @is_free(node, byte) == before.is_free(node, byte) }
  }
}

// Whether the ledger is valid, and all that differs is how it keeps the same teams' and the same
// blocks' records. That can change the speed of later calls, but not their answers.
pub spec fn Ledger.is_only_rearranged(self, before: Ledger) -> Bool {
  @is_valid()
    and @has_same_teams(before)
    and @has_same_free_bytes(before)
    and @keeps_records(before)
}

// Whether just these nodes have given up just this span, and no earlier block has lost a byte.
pub spec fn Ledger.has_taken(self, before: Ledger, nodes: [Size], span: Span) -> Bool {
  @keeps_records(before) and every node: Size {
    every byte: Size {
      @is_free(node, byte)
        == (before.is_free(node, byte) and not (nodes.has(node) and span.has(byte)))
    }
  }
}

// Whether just these nodes have got back just this span, and no other byte has changed hands.
pub spec fn Ledger.has_freed(self, before: Ledger, nodes: [Size], span: Span) -> Bool {
  every node: Size {
    every byte: Size {
      if nodes.has(node) and span.has(byte) {
        @is_free(node, byte)
      } else {
        @is_free(node, byte) == before.is_free(node, byte) and @keeps_record(before, node, byte)
      }
    }
  }
}

// Whether the span has passed from some nodes to others, and no other byte has changed hands.
pub spec fn Ledger.has_passed(self, before: Ledger, from: [Size], to: [Size], span: Span) -> Bool {
  every node: Size {
    every byte: Size {
      was_given = from.has(node) and span.has(byte)
      (was_given or @keeps_record(before, node, byte))
        and @is_free(node, byte)
          == ((was_given or before.is_free(node, byte)) and not (to.has(node) and span.has(byte)))
    }
  }
}

// A team may have lost its pool, but none has gained one.
pub spec fn Ledger.has_same_teams(self, before: Ledger) -> Bool {
  identical(@teams, before.teams)
    and @node_count() == before.node_count()
    and @pool_of_team.size == before.pool_of_team.size
    and every team in 0..@pool_of_team.size {
      @pool_of_team[team] is none or before.pool_of_team[team] is not none
    }
}

pub spec fn Ledger.are_nodes(self, nodes: [Size]) -> Bool {
  nodes.size > 0 and every node in nodes { node < @node_count() }
}

// All that an answer depends on is right. A new ledger is valid, and each call keeps it so.
pub spec fn Ledger.is_valid(self) -> Bool { @is_sound() and @has_true_commons() }

// All but the common holes are right. Those are brought up to date last.
spec fn Ledger.is_sound(self) -> Bool {
  @is_laid_out()
    and @has_true_neighbors()
    and @has_true_nests()
    and @is_in_bounds()
    and @is_disjoint()
    and @has_true_floors()
    and @has_true_pool_floors()
    and @has_true_ceilings()
}

spec fn Ledger.list_has(self, list: Int, byte: Int) -> Bool {
  0 <= list < @lists.size and @lists[list].has(byte)
}

spec fn Ledger.pool_has(self, pool: Int, byte: Int) -> Bool {
  @list_has(@node_count() + pool, byte)
}

// Whether the byte is below the pool's horizon. Its list of common holes has none of the rest.
spec fn Ledger.knows(self, pool: Int, byte: Int) -> Bool {
  0 <= pool < @pools.size and byte < @pools[pool].horizon
}

spec fn Ledger.common_has(self, pool: Int, byte: Int) -> Bool {
  @knows(pool, byte) and @pools[pool].common.has(byte)
}

// Whether the pool lists the byte as common or not, as given, unless it's past the horizon.
spec fn Ledger.shows(self, pool: Int, byte: Int, is_common: Bool) -> Bool {
  @common_has(pool, byte) == (is_common and @knows(pool, byte))
}

pub spec fn Ledger.is_in(self, node: Int, pool: Int) -> Bool {
  0 <= node < @node_count() and @pools_of_node[node].contains(pool)
}

spec fn Ledger.meet(self, pool: Int, other: Int) -> Bool {
  any node in 0..@node_count() { @is_in(node, pool) and @is_in(node, other) }
}

spec fn Ledger.is_inside(self, inner: Int, outer: Int) -> Bool {
  every node in 0..@node_count() { @is_in(node, outer) or not @is_in(node, inner) }
}

spec fn Ledger.is_common(self, pool: Int, byte: Int) -> Bool {
  every node in 0..@node_count() { not @is_in(node, pool) or @is_free(node, byte) }
}

// The lists have the right sizes, and each pool has just its team's nodes, until it's given up.
spec fn Ledger.is_laid_out(self) -> Bool {
  @lists.size == @node_count() + @pools.size
    and @floors.size == @node_count()
    and @ceilings.size == @pools.size
    and @pool_of_team.size == @teams.members.size
    and (every pool: Int { not @active_pools.contains(pool) or pool < @pools.size })
    and (every team in 0..@teams.members.size {
      @are_nodes(@teams.members[team])
        and (@pool_of_team[team] is not some(pool)
          or (pool < @pools.size and @active_pools.contains(pool) and @pools[pool].team == team))
    })
    and (every pool in 0..@pools.size {
      @pools[pool].team < @teams.members.size
        and (not @active_pools.contains(pool) or @pool_of_team[@pools[pool].team] == pool)
    })
    and every node: Size {
      every pool: Int {
        @is_in(node, pool)
          == (0 <= pool < @pools.size
            and @active_pools.contains(pool)
            and @is_member(@pools[pool].team, node))
      }
    }
}

spec fn Ledger.has_true_neighbors(self) -> Bool {
  every pool in 0..@pools.size {
    every other: Int { @pools[pool].neighbors.contains(other) == @meet(pool, other) }
  }
}

// These sets only save work, so all that matters is that they have no pool that they shouldn't.
spec fn Ledger.has_true_nests(self) -> Bool {
  every pool in 0..@pools.size {
    every other: Int {
      (not @pools[pool].inner.contains(other)
          or (@active_pools.contains(other) and @is_inside(other, pool)))
        and (not @pools[pool].outer.contains(other)
          or (other < @pools.size and @is_inside(pool, other)))
    }
  }
}

// No list goes past the largest region, and a pool's lists can reach that far.
spec fn Ledger.is_in_bounds(self) -> Bool {
  (every list in 0..@lists.size {
    every byte: Size { byte < @largest_region or not @list_has(list, byte) }
  })
    and (every list in @node_count()..@lists.size { @lists[list].limit() >= @largest_region })
    and @has_commons()
}

// What a pool has taken is free in the other lists of each of its nodes.
spec fn Ledger.is_disjoint(self) -> Bool {
  every node in 0..@node_count() {
    every pool in 0..@pools.size {
      every byte in 0..@largest_region {
        not @is_in(node, pool)
          or @pool_has(pool, byte)
          or @is_free_but_for(@node_count() + pool, node, byte)
      }
    }
  }
}

// Whether a byte is free in all of a node's lists, leaving out this one.
spec fn Ledger.is_free_but_for(self, list: Int, node: Int, byte: Int) -> Bool {
  (node == list or @list_has(node, byte)) and every pool in 0..@pools.size {
    not @is_in(node, pool) or @node_count() + pool == list or @pool_has(pool, byte)
  }
}

// A floor that's too low or a ceiling that's too high costs only time, so these allow that.
pub spec fn Ledger.has_true_floors(self) -> Bool {
  every node in 0..@floors.size {
    every byte in 0..@floors[node] { @list_has(node, byte) }
  }
}

spec fn Ledger.has_true_pool_floors(self) -> Bool {
  every pool in 0..@pools.size {
    every node in 0..@floors.size {
      not @is_in(node, pool) or @pools[pool].floor <= @floors[node]
    }
  }
}

spec fn Ledger.has_true_ceilings(self) -> Bool {
  every pool in 0..@pools.size {
    @ceilings[pool] <= @pools_ceiling
      and every byte in @ceilings[pool]..@largest_region { @pool_has(pool, byte) }
  }
}

spec fn Ledger.has_true_commons(self) -> Bool {
  every pool in 0..@pools.size {
    every byte: Size { @shows(pool, byte, @is_common(pool, byte)) }
  }
}

// The same as `is_valid`, but for the spared pools' common holes.
pub spec fn Ledger.is_valid_but_for(self, spared: PoolSet) -> Bool {
  @is_sound() and every pool in 0..@pools.size {
    spared.contains(pool) or every byte: Size { @shows(pool, byte, @is_common(pool, byte)) }
  }
}

// Whether the same nodes are in the same pools, and the spared ones list what they did before.
spec fn Ledger.has_spared(self, before: Ledger, spared: PoolSet) -> Bool {
  identical(@pools_of_node, before.pools_of_node)
    and @pools.size == before.pools.size
    and every pool in 0..@pools.size {
      not spared.contains(pool)
        or (@pools[pool].horizon <= before.pools[pool].horizon
          and every byte: Size { @shows(pool, byte, before.common_has(pool, byte)) })
    }
}

// Whether all that differs is how the lists keep their holes.
spec fn Ledger.has_same_holes(self, before: Ledger) -> Bool {
  identical(self, Ledger { ..before, lists: @lists, pools: @pools })
    and are_alike(@lists, before.lists)
    and identical(@pools, before.pools)
}

spec fn are_alike(lists: [FreeList], others: [FreeList]) -> Bool {
  lists.size == others.size and every at in 0..lists.size {
    lists[at].limit() == others[at].limit()
      and every byte: Int { lists[at].has(byte) == others[at].has(byte) }
  }
}

proof fn same_holes_mean_the_same(ledger: Ledger, before: Ledger) {
  require before.is_valid(), ledger.has_same_holes(before)
  claim ledger.is_valid() and ledger.has_same_free_bytes(before) and ledger.keeps_records(before)

  prove every list: Int {
    every byte: Int { ledger.list_has(list, byte) == before.list_has(list, byte) }
  }
}

pub proof fn lists_say_what_is_free(ledger: Ledger, nodes: [Size], lists: [Size]) {
  require ledger.is_laid_out(), ledger.are_nodes(nodes)
  require every list: Size {
    lists.has(list)
      == (nodes.has(list) or any node in nodes { ledger.is_in(node, list - ledger.node_count()) })
  }

  claim every list in lists { list < ledger.lists.size }
  claim every byte: Size {
    all_have(ledger.lists, lists, byte) == ledger.is_free_on_all(nodes, byte)
  }
}

pub proof fn room_is_in_each_list(ledger: Ledger, node: Size, request: Request) {
  require ledger.is_valid(), node < ledger.node_count()
  claim ledger.lists.size == ledger.node_count() + ledger.pool_count()
  claim every offset: Size {
    ledger.has_room(node, request, offset)
      == (ledger.lists[node].has_room(request, offset) and every pool in 0..ledger.pool_count() {
        not ledger.is_in(node, pool)
          or ledger.lists[ledger.node_count() + pool].has_room(request, offset)
      })
  }
}

// How many nodes two pools share says whether they meet, and whether one is inside the other.
proof fn count_shared_nodes(ledger: Ledger, pool: Size, other: Size) {
  require ledger.is_laid_out(), ledger.active_pools.contains(pool), other < ledger.pools.size

  spec members = ledger.teams.members[ledger.pools[pool].team]
  spec others = ledger.teams.members[ledger.pools[other].team]
  spec count = members.count(node => ledger.is_in(node, other))
  claim (count > 0) == ledger.meet(pool, other)
    and ledger.meet(pool, other) == ledger.meet(other, pool)
  claim if count == members.size { ledger.is_inside(pool, other) }
  claim if count == others.size { ledger.is_inside(other, pool) }
  claim count == 0 or ledger.active_pools.contains(other)

  shared = members.filter(node => ledger.is_in(node, other))
  pigeonhole(shared, node => node, others)
}

// A pool's blocks are as much in the way once they're in its members' lists.
proof fn pool_was_given_up(ledger: Ledger, before: Ledger, pool: Size) {
  require before.is_valid(), before.active_pools.contains(pool), before.pools[pool].horizon == 0
  require ledger.is_laid_out(), ledger.has_true_floors(), ledger.has_true_pool_floors()
  require ledger.has_true_ceilings(), ledger.is_in_bounds(), ledger.pools.size == before.pools.size
  require identical(ledger.teams, before.teams), ledger.node_count() == before.node_count()
  require ledger.largest_region == before.largest_region
  require ledger.pool_of_team == before.pool_of_team.with_item_at(before.pools[pool].team, none)
  require every p: Int {
    ledger.active_pools.contains(p) == (p != pool and before.active_pools.contains(p))
  }

  require every p in 0..ledger.pools.size {
    (now, then) = (ledger.pools[p], before.pools[p])
    now.team == then.team
      and identical(now.common, then.common)
      and now.horizon == then.horizon
      and every q: Int {
        stays = p != pool and q != pool
        now.neighbors.contains(q) == (stays and then.neighbors.contains(q))
          and now.inner.contains(q) == (stays and then.inner.contains(q))
          and now.outer.contains(q) == (stays and then.outer.contains(q))
      }
  }

  require every node in 0..ledger.node_count() {
    ledger.lists[node].limit() == before.lists[node].limit() and every byte: Size {
      ledger.list_has(node, byte)
        == (before.list_has(node, byte)
          and (before.pool_has(pool, byte) or not before.is_in(node, pool)))
    }
  }

  require every p in 0..ledger.pools.size {
    every byte: Size {
      ledger.pool_has(p, byte)
        == if p == pool { byte < ledger.largest_region } else { before.pool_has(p, byte) }
    }
  }

  claim ledger.is_valid() and ledger.has_same_free_bytes(before) and ledger.keeps_records(before)

  prove every node: Size {
    every p: Int {
      ledger.is_in(node, p) == (p != pool and before.is_in(node, p))
    }
  }

  prove ledger.has_same_free_bytes(before)
  prove ledger.has_true_neighbors()
  prove ledger.has_true_nests()
  prove ledger.is_disjoint()
  prove ledger.has_true_commons()
  prove every node in 0..ledger.node_count() {
    every byte in 0..ledger.largest_region {
      if before.is_in(node, pool) and not before.pool_has(pool, byte) {
        before.list_has(node, byte) and ledger.has_own(node, byte)
      }
    }
  }
}
