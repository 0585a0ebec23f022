// Gives up the crowded pools, if together they cost more than they save.
//
// A pool is crowded if it has many neighbors for its size, since it has to follow all their blocks.
// That may still be a bargain. With no pool, each search would pass every hole that doesn't line up
// with the other members', and there are more of those with each block. So their joint account
// (budgets.stet) measures both sides: the upkeep as it's done, and the holes in a sample of the
// searches.

part of ledger

// The holes are counted on about this many of a team's members.
const sampled_members = 4

// A search passes this many of its members' holes in the time that it takes to edit one tree.
const holes_per_edit = 16

// This takes in a pool that only just pays, since it would have to follow the others' blocks node
// by node once they had gone. It leaves out a large grid's row, which meets about one pool a
// member, and has few on any one node.
fn Ledger.is_crowded(self, pool: PoolNumber) -> Bool {
  members = @teams.members[@pools[pool].team]
  2 * @pools[pool].neighbors.count() > 3 * members.size
    or 4 * @pools_of_node[members[members.size / 2]].count() > members.size
}

// Counts a team's search, and now and then takes it to stand for all those since the last sample.
inline fn Ledger.note_team_search(edit self, team: Size, request: Request, found: Size?) {
  proved require @is_valid()
  claim @is_only_rearranged(old self)

  pool = @pool_of_team[team] else return
  if @is_crowded(pool) and @joint_account.count_search() {
    @judge_crowding(@cost_without_pool(pool, request, found))
  }
}

// With no pools, steering would have asked the members of at least one of the node's teams. A block
// that isn't steered earns as much, so that private blocks never tip the balance against the pools.
inline fn Ledger.note_private_block(edit self, node: Size) {
  claim identical(self, Ledger { ..old self, joint_account: @joint_account })

  team = @teams.innermost[node].first() else return
  @joint_account.offset_upkeep(saved_per_list * @teams.members[team].size)
}

// Returns about how many lookups a search would have spent on passing its members' holes.
fn Ledger.cost_without_pool(self, pool: PoolNumber, request: Request, found: Size?) -> Int {
  // Each round of a search passes a hole on every member, so the one with the fewest sets the pace.
  members = @teams.members[@pools[pool].team]
  end = found else @largest_region
  var fewest = Int.max_value()
  for at in 0..members.size by members.size.ceil_div(sampled_members) {
    holes = @holes(members[at])
    fewest =
      min(fewest, holes.count(hole => hole.start < end and hole.lowest_fit(request, 0) is not none))
  }

  passed = fewest * members.size

  // Naming the blockers takes far longer for each hole.
  if found is none { return passed }

  // A list's edit counts as one lookup, however many trees it has.
  passed / (holes_per_edit * @pools[pool].common.tree_count())
}

fn Ledger.judge_crowding(edit self, saved_per_search: Int) {
  proved require @is_valid()
  claim @is_only_rearranged(old self)

  charge = @joint_account.settle(saved_per_search) else return

  // They're picked first, as each one that goes leaves the rest less crowded.
  crowded = @active_pools.iter().filter(pool => @is_crowded(pool))
  for pool in crowded { @charge_pool(pool, charge) }
}
