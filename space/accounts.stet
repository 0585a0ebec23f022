// Keeps each pool's account (budgets.stet), and gives up a pool that costs more than it saves.
//
// It can, if small teams' searches or refusals keep having to step between its blocks and others.
// A pool earns about what its own blocks would have cost with no pool, and is charged for the
// searches that stepped through it. It's given up only once it owes more than copying its blocks to
// its members would cost.

part of ledger

// A pool isn't to blame if a search looks at it this many times. That takes only a few
// microseconds, and a small team whose searches are any longer gets a guide.
const free_lookups = 128

// Judging a refusal means listing two nodes' holes, so it's done once for this many lookups.
const lookups_per_audit = 1 << 18

// Credits a pool for a block that was taken or freed with no edit to its members' lists.
fn Ledger.earn(edit self, pool: PoolNumber) {
  earned = saved_per_list * @member_count(pool)
  @pools[pool].account.earn(earned)
  @joint_account.offset_upkeep(earned)
}

// Notes a search's lookups in a list, if that's a pool's. The first is free, since steering looks
// at each pool many times for one block.
pub inline fn Ledger.note_steps(self, offer: Offer, edit effort: Effort) {
  if offer.list < @node_count() { return }
  effort.pool_lookups += max(offer.lookups - 1, 0)
  if offer.lookups > free_lookups {
    effort.steps.push(Steps { pool: offer.list - @node_count(), lookups: offer.lookups })
  }
}

// Charges for the steps through pools that it took to place a block.
inline fn Ledger.charge_placement(edit self, effort: Effort) {
  proved require @is_valid()
  claim @is_only_rearranged(old self)

  @joint_account.add_upkeep(effort.pool_lookups)
  for steps in effort.steps { @charge_pool(steps.pool, steps.lookups) }
}

// Charges for the steps through pools that it took to refuse these nodes a block, and name
// `blockers`.
//
// Many refusals would take far longer with no pools. So now and then one is judged, and if its
// pools are to blame for it, they're charged for all those since the last.
fn Ledger.charge_refusal(
  edit self,
  nodes: [Size],
  blockers: [Size],
  request: Request,
  effort: Effort,
) {
  proved require @is_valid()
  claim @is_only_rearranged(old self)

  @joint_account.add_upkeep(effort.pool_lookups)
  lookups = effort.steps.sum(steps => steps.lookups)
  if lookups <= saved_per_list * nodes.size { return }
  @unaudited += lookups + effort.lookups
  if @unaudited < lookups_per_audit { return }

  // With no pools, a search goes through all the nodes' holes, unless the blockers have none.
  is_to_blame = @typical_hole_count(blockers, request) == 0
    or nodes.size * @typical_hole_count(nodes, request) < lookups
  owed = replace(edit @unaudited, 0)
  if not is_to_blame { return }
  for steps in effort.steps { @charge_pool(steps.pool, owed * steps.lookups / lookups) }
}

// Returns how many holes have room for the block, on the middle one of these nodes.
fn Ledger.typical_hole_count(self, nodes: [Size], request: Request) -> Int {
  @holes(nodes[nodes.size / 2]).count(hole => hole.lowest_fit(request, 0) is not none)
}

fn Ledger.charge_pool(edit self, pool: PoolNumber, lookups: Int) {
  proved require @is_valid()
  claim @is_only_rearranged(old self)

  if not @active_pools.has(pool) { return }
  @pools[pool].account.charge(lookups)

  // The price is slow to work out, so that's done only once the debt has passed the last one.
  if not @pools[pool].account.owes_more_than_price() { return }
  price = @lists[@list_of(pool)].holes().size * @member_count(pool)
  @pools[pool].account.set_price(price)
  if @pools[pool].account.owes_more_than_price() { @give_up(pool) }
}

// Moves a pool's blocks into its members' lists, where its team's later blocks will go too. The
// pool keeps its number, but has no blocks and no nodes.
fn Ledger.give_up(edit self, pool: PoolNumber) {
  proved require @is_valid() and @active_pools.contains(pool)
  claim @is_only_rearranged(old self)

  if @pools[pool].horizon > 0 { @lower_horizon(pool, 0) }
  proof same_truth(self, old self)
  spec before = self
  stretches = used_stretches(@lists[@list_of(pool)], @largest_region)
  team = @pools[pool].team
  var gone = PoolSet()
  gone.add(pool)
  for at in 0..@teams.members[team].size {
    invariant @differs_only_in_nodes(before)
    invariant every node in 0..@node_count() {
      is_done = @teams.members[team][..at].has(node)
      (every p: Int {
        @is_in(node, p) == (before.is_in(node, p) and not (is_done and p == pool))
      })
        and every byte: Size {
          @list_has(node, byte)
            == (before.list_has(node, byte) and not (is_done and covers(stretches, byte)))
        }
    }

    member = @teams.members[team][at]
    remove_all(edit @lists[member], edit @floors[member], stretches)
    @pools_of_node[member] = @pools_of_node[member].without(gone)
  }

  for edit other in @pools { other.forget(gone) }
  edit retired = @pools[pool]
  (retired.neighbors, retired.inner, retired.outer) = (PoolSet(), PoolSet(), PoolSet())
  @active_pools = @active_pools.without(gone)
  @lists[@list_of(pool)] = FreeList(@largest_region)
  @pool_of_team[team] = none
  @ceilings[pool] = 0
  @pools_ceiling = @ceilings.max() else 0
  prove @is_laid_out()
  for other in 0..@pools.size {
    invariant every p in 0..other {
      every node in 0..@floors.size { not @is_in(node, p) or @pools[p].floor <= @floors[node] }
    }

    @find_floor(other)
  }

  proof pool_was_given_up(self, before, pool)
}

fn Pool.forget(edit self, gone: PoolSet) {
  claim identical(self, Pool { ..old self, neighbors: @neighbors, inner: @inner, outer: @outer })
  claim every pool: Int {
    stays = not gone.contains(pool)
    @neighbors.contains(pool) == (stays and (old @neighbors).contains(pool))
      and @inner.contains(pool) == (stays and (old @inner).contains(pool))
      and @outer.contains(pool) == (stays and (old @outer).contains(pool))
  }

  @neighbors = @neighbors.without(gone)
  @inner = @inner.without(gone)
  @outer = @outer.without(gone)
}

// Returns the stretches below `end` that aren't free in the list.
fn used_stretches(list: FreeList, end: Size) -> List<Span> {
  claim every byte: Size { covers(result, byte) == (byte < end and not list.has(byte)) }

  var used = FreeList(end)
  holes = list.holes()
  for at, hole in holes {
    invariant every byte: Size {
      used.has(byte) == (byte < end and not covers(holes[..at], byte))
    }

    used.remove(hole)
  }

  used.holes()
}

// Takes these stretches from a node's list, and keeps its floor below them.
fn remove_all(edit list: FreeList, edit floor: Size, stretches: [Span]) {
  proved require every byte in 0..floor { list.has(byte) }
  claim list.limit() == (old list).limit() and every byte in 0..floor { list.has(byte) }
  claim every byte: Size {
    list.has(byte) == ((old list).has(byte) and not covers(stretches, byte))
  }

  for stretch in stretches {
    list.remove(stretch)
    floor = min(floor, stretch.start)
  }
}
