// Records which bytes are in use on which nodes.
//
// A large team's blocks are recorded once, in a free list of its own that's called a pool. Every
// other block is recorded in the list of each node that has it. So a byte is free on a node if it's
// free in the node's list and in the pools of all its teams.

import ./free_list { FreeList }
import ./intersection
import ./pool_set { PoolNumber, PoolSet }
import ./span { Request, Span }
import ./teams { Teams }

// For a smaller team, it's as quick to edit each member's list.
const min_pooled_members = 8

pub type Ledger {
  pub readonly teams: Teams,
  pub readonly lists: List<FreeList>,  // One for each node, and then one for each pool.
  pub readonly pools_of_node: List<PoolSet>,
  pool_of_team: List<PoolNumber?> = [],
  largest_region: Size,
}

pub fn Ledger.new(region_sizes: [Size]) -> Ledger {
  Ledger {
    teams: Teams(region_sizes.size),
    lists: region_sizes.map(size => FreeList(size)),
    pools_of_node: List.filled(region_sizes.size, PoolSet()),
    largest_region: region_sizes.max() else 0,
  }
}

pub fn Ledger.node_count(self) -> Size { @pools_of_node.size }

// Returns where a pool's list is in `lists`.
pub fn Ledger.list_of(self, pool: PoolNumber) -> Size { @node_count() + pool }

// Returns the new team's number.
pub fn Ledger.add_team(edit self, members: [Size]) -> Size {
  proved require teams.is_ascending(members)

  next_pool = PoolNumber.of(@lists.size - @node_count())
  pool = if members.size >= min_pooled_members { next_pool } else { none }
  if pool is some(number) {
    @lists.push(FreeList(@largest_region))
    for node in members { @pools_of_node[node].add(number) }
  }

  @pool_of_team.push(pool)
  @teams.add(members)
}

pub fn Ledger.has_member(self, team: Size, node: Size) -> Bool {
  pool = @pool_of_team[team] else return @teams.has_member(team, node)
  @pools_of_node[node].has(pool)
}

// Returns the positions of all the lists that record these nodes' blocks.
pub fn Ledger.lists_for(self, nodes: [Size]) -> List<Size> {
  var pools = PoolSet(), found = List<Size>()
  for node in nodes { pools = pools.union(@pools_of_node[node]) }
  for pool in pools.iter() { found.push(@list_of(pool)) }
  found + nodes
}

// Returns the lowest offset where the block fits on every member of the team.
pub fn Ledger.lowest_fit(self, team: Size, request: Request) -> Size? {
  intersection.lowest_common_fit(@lists, @lists_for(@teams.members[team]), request, span.everywhere)
}

// Returns the highest offset where the block fits on the node, and ends at or below `ceiling`.
pub fn Ledger.highest_fit(self, node: Size, request: Request, ceiling: Size) -> Size? {
  var end = ceiling
  loop {
    proposed = try @lists[node].highest_fit(request, end)
    end = proposed + request.size
    for pool in @pools_of_node[node].iter() {
      end = (try @lists[@list_of(pool)].highest_fit(request, end)) + request.size
    }

    if end == proposed + request.size { return proposed }
  }
}

// Returns the team's lowest common hole that has a byte of `place`.
pub fn Ledger.common_hole_in(self, team: Size, place: Span) -> Span? {
  intersection.common_hole_in(@lists, @lists_for(@teams.members[team]), place)
}

pub fn Ledger.holes(self, node: Size) -> List<Span> {
  intersection.common_holes(@lists, @lists_for([node]))
}

// The span has to be free on every member.
pub fn Ledger.take_for_team(edit self, team: Size, span: Span) {
  if @pool_of_team[team] is some(pool) {
    @lists[@list_of(pool)].remove(span)
  } else {
    for node in @teams.members[team] { @lists[node].remove(span) }
  }
}

// The team has to have taken the span.
pub fn Ledger.free_for_team(edit self, team: Size, span: Span) {
  if @pool_of_team[team] is some(pool) {
    @lists[@list_of(pool)].add(span)
  } else {
    for node in @teams.members[team] { @lists[node].add(span) }
  }
}

pub fn Ledger.take_for_node(edit self, node: Size, span: Span) { @lists[node].remove(span) }

pub fn Ledger.free_for_node(edit self, node: Size, span: Span) { @lists[node].add(span) }
