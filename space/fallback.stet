// Gives up the pools if they cost more than they save.
//
// They can, if a few nodes are in very many large teams, or if small teams' searches keep having to
// step between a pool's blocks and their own. So the ledger keeps an account, in lookups. Each call
// earns about what it would have cost with no pools, and is charged for the work that they caused.
// No answer depends on the account.

part of ledger

// This is some tens of milliseconds, so that a short bad patch doesn't lose the pools for good.
const opening_credit = 1 << 20

// However much the pools have saved, a later load has to wait for only this much before they go.
const max_credit = 1 << 22

// What a call earns for each node's list that it would have had to search or edit.
const credit_per_node = 4

// Judging a refusal means listing two nodes' holes, so it's done once for this many lookups.
const lookups_per_audit = 1 << 18

fn Ledger.earn(edit self, node_count: Size) {
  @credit = min(@credit + credit_per_node * node_count, max_credit)
}

// Charges for the lookups in pools that it took to place a block.
pub fn Ledger.charge(edit self, lookups: Int) { @credit -= lookups }

// Charges for the lookups in pools that it took to refuse these nodes a block, and name `blockers`.
//
// Many refusals would take far longer with no pools. So now and then one is judged, and if the
// pools are to blame for it, they're charged for all those since the last.
pub fn Ledger.charge_refusal(
  edit self,
  nodes: [Size],
  blockers: [Size],
  request: Request,
  lookups: Int,
) {
  proved require @is_valid()
  claim @is_valid() and @has_same_teams(old self)
  claim @has_same_free_bytes(old self) and @keeps_records(old self)

  @unaudited += max(lookups - credit_per_node * nodes.size, 0)
  if @unaudited < lookups_per_audit { return }

  // With no pools, a search goes through all the nodes' holes, unless the blockers have none.
  is_to_blame = @typical_hole_count(blockers, request) == 0
    or nodes.size * @typical_hole_count(nodes, request) < lookups
  if is_to_blame { @charge(@unaudited) }
  @unaudited = 0
  @settle()
}

// Returns how many holes have room for the block, on the middle one of these nodes.
fn Ledger.typical_hole_count(self, nodes: [Size], request: Request) -> Int {
  @holes(nodes[nodes.size / 2]).count(hole => hole.lowest_fit(request, 0) is not none)
}

inline fn Ledger.settle(edit self) {
  proved require @is_valid()
  claim @is_valid() and @has_same_teams(old self)
  claim @has_same_free_bytes(old self) and @keeps_records(old self)

  if @credit < 0 { @dissolve_pools() }
}

// Moves every pool's blocks into its members' lists.
fn Ledger.dissolve_pools(edit self) {
  proved require @is_valid()
  claim @is_valid() and @has_same_teams(old self)
  claim @has_same_free_bytes(old self) and @keeps_records(old self)

  for number in 0..@pools.size {
    invariant @differs_only_in_nodes(old self)
    invariant every node in 0..@node_count() {
      every byte: Size {
        @list_has(node, byte)
          == ((old self).list_has(node, byte) and every pool in 0..number {
            not @is_in(node, pool) or (old self).pool_has(pool, byte)
          })
      }
    }

    stretches = used_stretches(@lists[@list_of(number)], @largest_region)
    team = @pools[number].team
    spec before = self
    for at in 0..@teams.members[team].size {
      invariant every node in 0..@node_count() {
        every byte: Size {
          @list_has(node, byte)
            == (before.list_has(node, byte)
              and not (@teams.members[team][..at].has(node) and covers(stretches, byte)))
        }
      }

      member = @teams.members[team][at]
      remove_all(edit @lists[member], edit @floors[member], stretches)
    }
  }

  prove every node in 0..@node_count() {
    every byte: Size { @list_has(node, byte) == (old self).is_free(node, byte) }
  }

  @lists.truncate(@node_count())
  @pools.clear()
  @commons.clear()
  @horizons.clear()
  @allowances.clear()
  @pool_floors.clear()
  @ceilings.clear()
  @pool_of_team.fill(none)
  @pools_of_node.fill(PoolSet())
  (@all_pools, @pools_ceiling, @credit) = (PoolSet(), 0, opening_credit)
}

// Returns the stretches below `end` that aren't free in the list.
fn used_stretches(list: FreeList, end: Size) -> List<Span> {
  claim every byte: Size { covers(result, byte) == (byte < end and not list.has(byte)) }

  var used = FreeList(end)
  holes = list.holes()
  for at, hole in holes {
    invariant every byte: Size {
      used.has(byte) == (byte < end and not covers(holes[..at], byte))
    }

    used.remove(hole)
  }

  used.holes()
}

// Takes these stretches from a node's list, and keeps its floor below them.
fn remove_all(edit list: FreeList, edit floor: Size, stretches: [Span]) {
  proved require every byte in 0..floor { list.has(byte) }
  claim list.limit() == (old list).limit() and every byte in 0..floor { list.has(byte) }
  claim every byte: Size {
    list.has(byte) == ((old list).has(byte) and not covers(stretches, byte))
  }

  for stretch in stretches {
    list.remove(stretch)
    floor = min(floor, stretch.start)
  }
}
