// Gives up the pools if they cost more than they save.
//
// They can, if a few nodes are in very many large teams, or if small teams' searches keep having to
// step between a pool's blocks and their own. So the ledger keeps an account, in lookups. Each call
// earns about what it would have cost with no pools, and is charged for the work that they caused.
// No answer depends on the account.

part of ledger

// This is some tens of milliseconds, so that a short bad patch doesn't lose the pools for good.
const opening_credit = 1 << 20

// What a call earns for each node's list that it would have had to search or edit.
const credit_per_node = 4

// About this many nodes' floors can be read in the time of one lookup.
const floors_per_lookup = 8

fn Ledger.earn(edit self, node_count: Size) { @credit += credit_per_node * node_count }

// Charges for the lookups in pools that it took to place a block.
pub fn Ledger.charge(edit self, lookups: Int) { @credit -= lookups }

inline fn Ledger.settle(edit self) {
  if @credit < 0 { @dissolve_pools() }
}

// Moves every pool's blocks into its members' lists.
fn Ledger.dissolve_pools(edit self) {
  for number, pool in @pools {
    var used = FreeList(@largest_region)
    for hole in @lists[@list_of(number)].holes() { used.remove(hole) }
    stretches = used.holes()
    for node in @teams.members[pool.team] {
      for stretch in stretches {
        @lists[node].remove(stretch)
        @floors[node] = min(@floors[node], stretch.start)
      }
    }
  }

  @lists.truncate(@node_count())
  @pools.clear()
  @commons.clear()
  @pool_floors.clear()
  @ceilings.clear()
  @pool_of_team.fill(none)
  @pools_of_node.fill(PoolSet())
  (@all_pools, @pools_ceiling, @credit) = (PoolSet(), 0, opening_credit)
}
