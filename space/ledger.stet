// Records which bytes are in use on which nodes.
//
// A large team's blocks are recorded once, in a free list of its own that's called a pool. Every
// other block is recorded in the list of each node that has it. So a byte is free on a node if it's
// free in the node's list and in the pools of all its teams.

part common, fallback

import ./free_list { FreeList }
import ./intersection
import ./pool_set { PoolNumber, PoolSet }
import ./span { Request, Span }
import ./teams { Teams }

// For a smaller team, it's as quick to edit each member's list.
const min_pooled_members = 8

pub type Ledger {
  pub readonly teams: Teams,
  pub readonly lists: List<FreeList>,  // One for each node, and then one for each pool.
  pub readonly pools_of_node: List<PoolSet>,
  pool_of_team: List<PoolNumber?> = [],
  pools: List<Pool> = [],
  commons: List<FreeList> = [],  // For each pool, what's free on all its members.
  all_pools: PoolSet = PoolSet(),
  largest_region: Size,
  pub readonly floors: List<Size>,  // For each node, how far its list is free from offset 0.
  pool_floors: List<Size> = [],     // For each pool, the lowest of its members' floors.
  ceilings: List<Size> = [],        // For each pool, where its highest block ends.
  pools_ceiling: Size = 0,          // The highest of the pools' ceilings.
  credit: Int = opening_credit,
}

// Each of the three sets includes the pool itself.
type Pool {
  team: Size,
  neighbors: PoolSet = PoolSet(),  // The pools that share a node with it.
  inner: PoolSet = PoolSet(),      // Those that have no other nodes.
  outer: PoolSet = PoolSet(),      // Those that have all its nodes.
}

pub fn Ledger.new(region_sizes: [Size]) -> Ledger {
  Ledger {
    teams: Teams(region_sizes.size),
    lists: region_sizes.map(size => FreeList(size)),
    pools_of_node: List.filled(region_sizes.size, PoolSet()),
    largest_region: region_sizes.max() else 0,
    floors: copy region_sizes,
  }
}

pub fn Ledger.node_count(self) -> Size { @pools_of_node.size }

pub fn Ledger.pool_count(self) -> Size { @pools.size }

// Returns where a pool's list is in `lists`.
pub fn Ledger.list_of(self, pool: PoolNumber) -> Size { @node_count() + pool }

// Returns the new team's number.
pub fn Ledger.add_team(edit self, members: [Size]) -> Size {
  proved require teams.is_ascending(members)

  team = @teams.add(members)
  pool = if members.size >= min_pooled_members { PoolNumber.of(@pools.size) } else { none }
  @pool_of_team.push(pool)
  if pool is some(number) { @add_pool(number, team, members) }
  team
}

fn Ledger.add_pool(edit self, pool: PoolNumber, team: Size, members: [Size]) {
  var common = FreeList.full(@largest_region)
  for hole in intersection.common_holes(@lists, @lists_for(members)) { common.add(hole) }
  @pools.push(Pool { team })
  @commons.push(common)
  @pool_floors.push(@lowest_floor(members))
  @ceilings.push(0)
  @lists.push(FreeList(@largest_region))
  @all_pools.add(pool)

  var shared_nodes = List.filled(@pools.size, 0)
  for node in members {
    @pools_of_node[node].add(pool)
    for other in @pools_of_node[node].iter() { shared_nodes[other] += 1 }
  }

  for other, count in shared_nodes {
    if count == 0 { continue }
    @pools[pool].neighbors.add(other)
    @pools[other].neighbors.add(pool)
    if count == members.size { @nest(pool, other) }
    if count == @teams.members[@pools[other].team].size { @nest(other, pool) }
  }
}

fn Ledger.nest(edit self, inner: PoolNumber, outer: PoolNumber) {
  @pools[inner].outer.add(outer)
  @pools[outer].inner.add(inner)
}

fn Ledger.lowest_floor(self, nodes: [Size]) -> Size {
  var lowest = Size.largest()
  for node in nodes { lowest = min(lowest, @floors[node]) }
  lowest
}

// Starts to load a node's list into the cache, if there is such a node.
pub inline fn Ledger.prefetch(self, node: Size) {
  if @lists.get(node) is some(list) { list.prefetch() }
  @pools_of_node.prefetch(node)
  @teams.innermost.prefetch(node)
}

pub fn Ledger.has_member(self, team: Size, node: Size) -> Bool {
  pool = @pool_of_team[team] else return @teams.has_member(team, node)
  @pools_of_node[node].has(pool)
}

// Returns the positions of all the lists that record these nodes' blocks.
pub fn Ledger.lists_for(self, nodes: [Size]) -> List<Size> {
  var pools = PoolSet(), found = List<Size>()
  for node in nodes { pools = pools.union(@pools_of_node[node]) }
  for pool in pools.iter() { found.push(@list_of(pool)) }
  found + nodes
}

// Returns the lowest offset where the block fits on every member of the team. It adds to `lookups`
// what the caller should `charge`, if it takes the place.
pub fn Ledger.lowest_fit(self, team: Size, request: Request, edit lookups: Int) -> Size? {
  claim if result is some(offset) { offset % request.alignment == 0 }

  if @pool_of_team[team] is some(pool) {
    return (try @commons[pool].first_hole(request, 0)).lowest_fit(request, 0)
  }

  var offers = @lists_for(@teams.members[team]).map(list => intersection.Offer(list))
  found = intersection.lowest_agreed(@lists, edit offers, request, span.everywhere)
  for offer in offers {
    if offer.list >= @node_count() { lookups += offer.lookups }
  }

  found
}

// Returns the highest offset where the block fits on the node, and ends at or below `ceiling`.
pub fn Ledger.highest_fit(
  self,
  node: Size,
  request: Request,
  ceiling: Size,
  edit lookups: Int,
) -> Size? {
  var end = ceiling
  loop {
    proposed = try @lists[node].highest_fit(request, end)
    if proposed >= @pools_ceiling { return proposed }
    end = proposed + request.size
    for pool in @pools_of_node[node].iter() {
      lookups += 1
      end = (try @lists[@list_of(pool)].highest_fit(request, end)) + request.size
    }

    if end == proposed + request.size { return proposed }
  }
}

// Returns the team's lowest common hole that has a byte of `place`.
pub fn Ledger.common_hole_in(self, team: Size, place: Span) -> Span? {
  if @pool_of_team[team] is some(pool) {
    hole = @commons[pool].hole_after(place.start)
    return if hole.start < place.end { hole } else { none }
  }

  intersection.common_hole_in(@lists, @lists_for(@teams.members[team]), place)
}

pub fn Ledger.holes(self, node: Size) -> List<Span> {
  intersection.common_holes(@lists, @lists_for([node]))
}

// The span has to be free on every member.
pub fn Ledger.take_for_team(edit self, team: Size, span: Span) {
  pool = @pool_of_team[team] else {
    for at in 0..@teams.members[team].size { @remove_from_node(@teams.members[team][at], span) }
    return
  }

  @lists[@list_of(pool)].remove(span)
  @ceilings[pool] = max(@ceilings[pool], span.end)
  @pools_ceiling = max(@pools_ceiling, span.end)
  @follow_pool(pool, span, :taken)
}

// The team has to have taken the span.
pub fn Ledger.free_for_team(edit self, team: Size, span: Span) {
  pool = @pool_of_team[team] else {
    for at in 0..@teams.members[team].size { @free_for_node(@teams.members[team][at], span) }
    return
  }

  @lists[@list_of(pool)].add(span)
  if span.end == @ceilings[pool] {
    @ceilings[pool] = @lists[@list_of(pool)].hole_after(span.start).start
    if span.end == @pools_ceiling {
      @pools_ceiling = 0
      for ceiling in @ceilings { @pools_ceiling = max(@pools_ceiling, ceiling) }
    }
  }

  @follow_pool(pool, span, :freed)
}

// The span has to be free on the node.
pub fn Ledger.take_for_node(edit self, node: Size, span: Span) {
  // With no pools, steering would have asked the members of at least this team.
  if @teams.innermost[node].first() is some(team) { @earn(@teams.members[team].size) }
  @remove_from_node(node, span)
}

fn Ledger.remove_from_node(edit self, node: Size, span: Span) {
  @lists[node].remove(span)
  if span.start < @floors[node] { @move_floor(node, span.start) }
  @follow_node(node, span, :taken)
}

// The node has to have taken the span.
pub fn Ledger.free_for_node(edit self, node: Size, span: Span) {
  @lists[node].add(span)
  if span.start == @floors[node] { @move_floor(node, @lists[node].hole_after(0).end) }
  @follow_node(node, span, :freed)
}

fn Ledger.move_floor(edit self, node: Size, floor: Size) {
  before = replace(edit @floors[node], floor)
  for pool in @pools_of_node[node].iter() {
    if floor < @pool_floors[pool] {
      @pool_floors[pool] = floor
    } else if before == @pool_floors[pool] {
      @pool_floors[pool] = @lowest_floor(@teams.members[@pools[pool].team])
    }
  }
}

// Each pool knows what its members have in common. This is only for
// claims.
pub spec fn Ledger.is_valid(self) -> Bool {
  @lists.size == @node_count() + @pools.size and every number, pool in @pools {
    pool.team < @teams.members.size
      and number < @commons.size
      and @commons[number].holes()
        == intersection.common_holes(@lists, @lists_for(@teams.members[pool.team]))
  }
}
