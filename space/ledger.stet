// Records which bytes are in use on which nodes.
//
// A large team's blocks are recorded once, in a free list of its own that's called a pool. Every
// other block is recorded in the list of each node that has it. So a byte is free on a node if it's
// free in the node's list and in the pools of all its teams.

part common, learning, horizon, accounts, crowding, proofs/ledger, proofs/common

import ./budgets { Account, Allowance, JointAccount, saved_per_list }
import ./effort { Effort, Steps }
import ./free_list { FreeList }
import ./intersection { Offer, all_have }
import ./pool_set { PoolNumber, PoolSet }
import ./span { Request, Span, are_apart, covers }
import ./teams { Teams }

// For a smaller team, it's as quick to edit each member's list.
const min_pooled_members = 8

pub type Ledger {
  pub readonly teams: Teams,
  pub readonly largest_region: Size,

  // One for each node, and then one for each pool. They're together because a search treats both
  // kinds alike, and names each by its position here.
  pub readonly lists: List<FreeList>,
  pub readonly floors: List<Size>,  // For each node, how far its list is free from offset 0.

  pools: List<Pool> = [],             // A pool that has been given up keeps its place here.
  active_pools: PoolSet = PoolSet(),  // Those that haven't been.
  pub readonly pools_of_node: List<PoolSet>,
  pub readonly pool_of_team: List<PoolNumber?> = [],

  // Where each pool's highest block ends. These aren't in Pool because a `free` often has to find
  // the highest of them, which made it a third slower with 256 pools when they were that far apart.
  ceilings: List<Size> = [],
  pools_ceiling: Size = 0,  // The highest of those.

  joint_account: JointAccount = JointAccount(),
  unaudited: Int = 0,  // The lookups of the refusals that haven't been judged yet (accounts.stet).
}

// A large team's records, apart from its entries in the ledger's `lists` and `ceilings`.
type Pool {
  team: Size,

  // Each of these three sets includes the pool itself.
  neighbors: PoolSet = PoolSet(),  // The pools that share a node with it.
  inner: PoolSet = PoolSet(),      // Those that have no other nodes.
  outer: PoolSet = PoolSet(),      // Those that have all its nodes.

  common: FreeList,  // What's free on all its members, below the horizon (common.stet).
  horizon: Size = 0,
  floor: Size,  // The lowest of its members' floors, if that's below the horizon.

  allowance: Allowance = Allowance(),
  account: Account = Account(),
}

pub fn Ledger.new(region_sizes: [Size]) -> Ledger {
  claim result.is_valid()
    and result.node_count() == region_sizes.size
    and result.teams.members.is_empty()
  claim every node in 0..region_sizes.size {
    every byte: Size { result.is_free(node, byte) == (byte < region_sizes[node]) }
  }

  Ledger {
    teams: Teams(region_sizes.size),
    lists: region_sizes.map(size => FreeList(size)),
    pools_of_node: List.filled(region_sizes.size, PoolSet()),
    largest_region: region_sizes.max() else 0,
    floors: copy region_sizes,
  }
}

pub fn Ledger.node_count(self) -> Size { @pools_of_node.size }

// This counts those that have been given up.
pub fn Ledger.pool_count(self) -> Size { @pools.size }

inline fn Ledger.member_count(self, pool: PoolNumber) -> Size {
  @teams.members[@pools[pool].team].size
}

// Returns where a pool's list is in `lists`.
pub fn Ledger.list_of(self, pool: PoolNumber) -> Size { @node_count() + pool }

// Returns the new team's number.
pub fn Ledger.add_team(edit self, members: [Size]) -> Size {
  proved require @is_valid() and teams.is_ascending(members) and @are_nodes(members)
  claim @is_valid() and @node_count() == (old self).node_count()
  claim result == old @teams.members.size and @teams.members == old @teams.members + [members]
  claim @has_same_free_bytes(old self) and @keeps_records(old self)

  team = @teams.add(members)
  @pool_of_team.push(none)
  if members.size >= min_pooled_members and PoolNumber.of(@pools.size) is some(pool) {
    @add_pool(pool, team, members)
  }

  team
}

fn Ledger.add_pool(edit self, pool: PoolNumber, team: Size, members: [Size]) {
  proved require @is_valid() and pool == @pools.size
  proved require team < @teams.members.size and members == @teams.members[team]
  proved require @pool_of_team[team] is none
  claim @is_valid() and @node_count() == (old self).node_count() and identical(@teams, old @teams)
  claim @has_same_free_bytes(old self)
  claim every node: Size {
    every byte: Size {
      @has_own(node, byte) == (old self).has_own(node, byte) and every other: Size {
        other == team or @has_for(other, node, byte) == (old self).has_for(other, node, byte)
      }
    }
  }

  @lists.push(FreeList(@largest_region))
  @pools.push(Pool { team, common: FreeList.full(@largest_region), floor: @lowest_floor(members) })
  @ceilings.push(0)
  @pool_of_team[team] = pool
  @active_pools.add(pool)
  shared_nodes = @enroll(pool, members)
  prove @is_laid_out()
  prove every node in 0..@node_count() {
    every byte: Size { @is_free(node, byte) == (old self).is_free(node, byte) }
  }

  spec enrolled = self
  for other, count in shared_nodes {
    invariant every p in 0..=pool { @pools[p].team == enrolled.pools[p].team }
    invariant @has_true_nests()
    invariant every p in 0..=pool {
      every q: Int {
        @pools[p].neighbors.contains(q)
          == (enrolled.meet(p, q) and (max(p, q) < pool or min(p, q) < other))
      }
    }

    proof count_shared_nodes(enrolled, pool, other)
    if count == 0 { continue }
    @pools[pool].neighbors.add(other)
    @pools[other].neighbors.add(pool)
    if count == members.size { @nest(pool, other) }
    if count == @teams.members[@pools[other].team].size { @nest(other, pool) }
  }

  prove @is_laid_out()
}

// Puts the members in a new pool, and returns how many of them each pool has.
fn Ledger.enroll(edit self, pool: PoolNumber, members: [Size]) -> List<Int> {
  proved require teams.is_ascending(members) and @are_nodes(members)
  claim identical(self, Ledger { ..old self, pools_of_node: @pools_of_node })
  claim @node_count() == (old self).node_count() and result.size == pool + 1
  claim every node: Size {
    every other: Int {
      @is_in(node, other)
        == ((old self).is_in(node, other) or (other == pool and members.has(node)))
    }
  }

  claim every other in 0..=pool { result[other] == members.count(node => @is_in(node, other)) }

  for node in members { @pools_of_node[node].add(pool) }

  var shared_nodes = List.filled(pool + 1, 0)
  for at, node in members {
    invariant every other in 0..=pool {
      shared_nodes[other] == members[..at].count(done => @is_in(done, other))
    }

    spec before = shared_nodes
    for other in @pools_of_node[node].iter() {
      invariant every p: Int { @is_in(node, p) or not _rest.contains(p) }
      invariant every p in 0..=pool {
        shared_nodes[p] == before[p] + Int(@is_in(node, p) and not _rest.contains(p))
      }

      shared_nodes[other] += 1
    }
  }

  shared_nodes
}

fn Ledger.nest(edit self, inner: PoolNumber, outer: PoolNumber) {
  @pools[inner].outer.add(outer)
  @pools[outer].inner.add(inner)
}

fn Ledger.lowest_floor(self, nodes: [Size]) -> Size {
  claim every node in nodes { node < @floors.size and result <= @floors[node] }

  var lowest = Size.largest()
  for node in nodes { lowest = min(lowest, @floors[node]) }

  lowest
}

fn Ledger.find_floor(edit self, pool: PoolNumber) {
  proved require @is_laid_out()
  claim identical(self, Ledger { ..old self, pools: @pools })
  claim identical(@pools, (old @pools).with_item_at(pool, Pool {
    ..(old @pools)[pool],
    floor: @pools[pool].floor,
  }))

  claim every node in 0..@floors.size {
    not @is_in(node, pool) or @pools[pool].floor <= @floors[node]
  }

  @pools[pool].floor = @lowest_floor(@teams.members[@pools[pool].team])
}

// Starts to load a node's list into the cache, if there is such a node.
pub inline fn Ledger.prefetch(self, node: Size) {
  if @lists.get(node) is some(list) { list.prefetch() }
  @pools_of_node.prefetch(node)
  @teams.innermost.prefetch(node)
}

pub fn Ledger.has_member(self, team: Size, node: Size) -> Bool {
  proved require @is_valid()
  claim result == @is_member(team, node)

  pool = @pool_of_team[team] else return @teams.has_member(team, node)
  @pools_of_node[node].has(pool)
}

// Returns the pools that have one of these nodes.
inline fn Ledger.pools_of(self, nodes: [Size]) -> PoolSet {
  claim every pool: Int {
    result.contains(pool) == any node in nodes { @is_in(node, pool) }
  }

  var pools = PoolSet()
  for node in nodes { pools = pools.union(@pools_of_node[node]) }

  pools
}

// Returns the positions of all the lists that record these nodes' blocks.
pub fn Ledger.lists_for(self, nodes: [Size]) -> List<Size> {
  claim every list: Size {
    result.has(list)
      == (nodes.has(list) or any node in nodes { @is_in(node, list - @node_count()) })
  }

  pools = @pools_of(nodes)
  var found = List<Size>()
  for pool in pools.iter() {
    invariant every p: Int { pools.contains(p) or not _rest.contains(p) }
    invariant every list: Size {
      found.has(list)
        == (pools.contains(list - @node_count()) and not _rest.contains(list - @node_count()))
    }

    found.push(@list_of(pool))
  }

  found + nodes
}

// Returns the lowest offset where the block fits on every member of the team.
pub fn Ledger.lowest_fit(self, team: Size, request: Request, edit effort: Effort) -> Size? {
  proved require @is_valid() and team < @teams.members.size
  spec members = @teams.members[team]
  claim if result is some(offset) { @has_room_on_all(members, request, offset) }
  claim every other: Size {
    if @has_room_on_all(members, request, other) { result is some(offset) and offset <= other }
  }

  pool = @pool_of_team[team] else return @lowest_fit_in(span.everywhere, team, request, edit effort)
  horizon = @pools[pool].horizon
  prove every byte in 0..horizon {
    @pools[pool].common.has(byte) == @is_free_on_all(members, byte)
  }

  prove every offset in 0..=horizon - request.size {
    @pools[pool].common.has_room(request, offset) == @has_room_on_all(members, request, offset)
  }

  listed = @pools[pool].common.lowest_fit(request, 0, edit effort.was_misled)

  // The list ends at the horizon, so a place in it is below any that it lacks.
  prove if listed is some(offset) { offset + request.size <= horizon }
  prove every other: Size {
    if @has_room_on_all(members, request, other) {
      if listed is some(offset) { offset <= other } else { other + request.size > horizon }
    }
  }

  found = if listed is not none {
    listed
  } else if horizon < @largest_region {
    // The block may start below the horizon, so long as it ends above it.
    start = max(horizon - request.size, 0) & ~(request.alignment - 1)
    @lowest_fit_in(Span { start, end: @largest_region }, team, request, edit effort)
  } else {
    none
  }

  effort.wanted.add(pool)
  effort.reach = if found is some(offset) { offset + request.size } else { @largest_region }
  found
}

// Whether the team has a pool, whose common holes show that the span is free on every member.
pub fn Ledger.pool_has_room(self, team: Size, span: Span) -> Bool {
  proved require @is_valid() and team < @teams.members.size and span.start < span.end
  claim if result {
    every byte in span.start..span.end { @is_free_on_all(@teams.members[team], byte) }
  }

  @pool_of_team[team] is some(pool)
    and span.end <= @pools[pool].horizon
    and @pools[pool].common.is_free(span)
}

// Returns the lowest of these offsets where the block fits on every member, by asking their lists.
pub fn Ledger.lowest_fit_in(
  self,
  offsets: Span,
  team: Size,
  request: Request,
  edit effort: Effort,
) -> Size? {
  proved require @is_valid() and team < @teams.members.size
  proved require offsets.start < offsets.end and offsets.start % request.alignment == 0
  spec members = @teams.members[team]
  claim if result is some(offset) { @has_room_on_all(members, request, offset) }
  claim every other in offsets.start..offsets.end {
    if @has_room_on_all(members, request, other) { result is some(offset) and offset <= other }
  }

  lists = @lists_for(@teams.members[team])
  proof lists_say_what_is_free(self, members, lists)
  var offers = lists.map(list => Offer(list))
  prove every offset: Size {
    intersection.all_offer(offers, @lists, request, offset)
      == @has_room_on_all(members, request, offset)
  } by {
    prove intersection.all_offer(offers, @lists, request, offset)
      == every list in lists { @lists[list].has_room(request, offset) }
    prove lists.has(members[0])
    prove if @has_room_on_all(members, request, offset) {
      every byte in offset..offset + request.size { all_have(@lists, lists, byte) }
    }
  }

  found = intersection.lowest_agreed(@lists, edit offers, request, offsets)
  for offer in offers {
    effort.lookups += offer.lookups
    if offer.was_misled { effort.was_misled = true }

    // A team with a pool won't take these steps again, since its horizon will rise.
    if @pool_of_team[team] is none { @note_steps(offer, edit effort) }
  }

  found
}

// Returns the highest offset where the block fits on the node, and ends at or below `ceiling`.
pub fn Ledger.highest_fit(
  self,
  node: Size,
  request: Request,
  ceiling: Size,
  edit effort: Effort,
) -> Size? {
  proved require @is_valid() and node < @node_count()
  claim @is_highest_fit(result, node, request, ceiling)

  var end = ceiling
  loop {
    invariant every offset: Size {
      not (end < offset + request.size <= ceiling and @has_room(node, request, offset))
    }

    proposed = try @lists[node].highest_fit(request, end, edit effort.was_misled)
    if proposed >= @pools_ceiling { return proposed }
    end = proposed + request.size
    for pool in @pools_of_node[node].iter() {
      invariant end <= proposed + request.size
        and every p: Int { @is_in(node, p) or not _rest.contains(p) }
      invariant end < proposed + request.size or every p in 0..@pools.size {
        if @is_in(node, p) and not _rest.contains(p) {
          @lists[@node_count() + p].has_room(request, proposed)
        }
      }

      effort.pool_lookups += 1
      end = (try @lists[@list_of(pool)].highest_fit(request, end, edit effort.was_misled))
        + request.size
    }

    if end == proposed + request.size { return proposed }
    effort.rejected_places += 1
  }
}

// Returns the start of the team's lowest common hole that has a byte of `place`.
pub fn Ledger.common_hole_start(self, team: Size, place: Span, edit effort: Effort) -> Size? {
  if @pool_of_team[team] is some(pool) {
    effort.wanted.add(pool)
    effort.reach = max(effort.reach, place.end)
    if place.end <= @pools[pool].horizon {
      hole = @pools[pool].common.hole_after(place.start)
      return if hole.start < place.end { hole.start } else { none }
    }
  }

  var offers = @lists_for(@teams.members[team]).map(list => Offer(list))
  found = intersection.common_hole_in(@lists, edit offers, place)
  for offer in offers {
    if @pool_of_team[team] is none {
      @note_steps(offer, edit effort)
    } else {
      effort.lookups += offer.lookups
    }
  }

  found?.start
}

pub fn Ledger.holes(self, node: Size) -> List<Span> {
  claim if @is_valid() and node < @node_count() {
    are_apart(result) and every byte: Size { covers(result, byte) == @is_free(node, byte) }
  }

  lists = @lists_for([node])
  proof if @is_valid() and node < @node_count() { lists_say_what_is_free(self, [node], lists) }
  intersection.common_holes(@lists, lists)
}

// The span has to be free on every member.
//
// Here and below, the `spared` pools' common holes don't follow the change. Only `hand_over` spares
// any, and its second change makes theirs right again.
pub fn Ledger.take_for_team(edit self, team: Size, span: Span, spared: PoolSet = PoolSet()) {
  spec members = old @teams.members[team]
  proved require @is_valid_but_for(spared) and team < @teams.members.size
  proved require every byte in span.start..span.end { @is_free_on_all(members, byte) }
  claim @has_spared(old self, spared)
  claim @is_valid_but_for(spared)
    and @has_same_teams(old self)
    and @has_taken(old self, members, span)
  claim every node in members {
    every byte in span.start..span.end { @has_for(team, node, byte) }
  }

  pool = @pool_of_team[team] else {
    for at in 0..@teams.members[team].size {
      invariant @is_valid_but_for(spared)
        and @has_same_teams(old self)
        and @has_spared(old self, spared)
        and @has_taken(old self, members[..at], span)
      invariant @pool_of_team[team] is none and every node in members[..at] {
        every byte in span.start..span.end { @has_own(node, byte) }
      }

      @take_for_node(@teams.members[team][at], span, spared)
    }

    return
  }

  @lists[@list_of(pool)].remove(span)
  @ceilings[pool] = max(@ceilings[pool], span.end)
  @pools_ceiling = max(@pools_ceiling, span.end)
  proof pool_list_changed(self, old self, pool, span, :taken, spared)

  @follow_pool(pool, span, :taken, spared)
}

// The team has to have taken the span.
pub fn Ledger.free_for_team(edit self, team: Size, span: Span, spared: PoolSet = PoolSet()) {
  spec members = old @teams.members[team]
  proved require @is_valid_but_for(spared) and team < @teams.members.size and span.start < span.end
  proved require every node in members {
    every byte in span.start..span.end { @has_for(team, node, byte) }
  }

  claim @has_spared(old self, spared)
  claim @is_valid_but_for(spared)
    and @has_same_teams(old self)
    and @has_freed(old self, members, span)

  pool = @pool_of_team[team] else {
    for at in 0..@teams.members[team].size {
      invariant @is_valid_but_for(spared)
        and @has_same_teams(old self)
        and @has_spared(old self, spared)
        and @has_freed(old self, members[..at], span)

      @free_for_node(@teams.members[team][at], span, spared)
    }

    return
  }

  prove @has_for(team, members[0], span.end - 1)
  @lists[@list_of(pool)].add(span)
  if span.end == @ceilings[pool] {
    @ceilings[pool] = @lists[@list_of(pool)].hole_after(span.start).start
    if span.end == @pools_ceiling { @pools_ceiling = @ceilings.max() else 0 }
  }

  proof pool_list_changed(self, old self, pool, span, :freed, spared)
  @follow_pool(pool, span, :freed, spared)
}

// Passes a span that one team has taken to another, on whose other members it has to be free.
pub fn Ledger.hand_over(edit self, from: Size, to: Size, span: Span) {
  spec givers = old @teams.members[from]
  spec takers = old @teams.members[to]
  proved require @is_valid() and max(from, to) < @teams.members.size and span.start < span.end
  proved require every node in givers {
    every byte in span.start..span.end { @has_for(from, node, byte) }
  }

  proved require every node in takers {
    givers.has(node) or every byte in span.start..span.end { @is_free(node, byte) }
  }

  claim @is_valid() and @has_same_teams(old self) and @has_passed(old self, givers, takers, span)
  claim every node in takers {
    every byte in span.start..span.end { @has_for(to, node, byte) }
  }

  // A pool that meets both teams has none of the span in common, before or after. So it's spared
  // both changes, or it would regain every hole in the span only to lose them all again.
  spared = @reaching(@pools_meeting(from).intersection(@pools_meeting(to)), span.start)
  @free_for_team(from, span, spared)
  @take_for_team(to, span, spared)
  spec passed = self
  prove @has_passed(old self, givers, takers, span)
  prove every p in 0..@pools.size {
    every byte: Size {
      not spared.contains(p) or passed.is_common(p, byte) == (old self).is_common(p, byte)
    }
  }

  for pool in spared.iter() {
    invariant @is_valid() and @is_resurveyed(passed)

    if @pools[pool].floor == span.start { @find_floor(pool) }
  }
}

// Returns the pools that have one of the team's members.
fn Ledger.pools_meeting(self, team: Size) -> PoolSet {
  proved require @is_valid() and team < @teams.members.size
  claim every pool: Int {
    result.contains(pool) == any node in @teams.members[team] { @is_in(node, pool) }
  }

  if @pool_of_team[team] is some(pool) { return @pools[pool].neighbors }
  @pools_of(@teams.members[team])
}

// The span has to be free on the node.
pub fn Ledger.take_for_node(edit self, node: Size, span: Span, spared: PoolSet = PoolSet()) {
  proved require @is_valid_but_for(spared) and node < @node_count()
  proved require every byte in span.start..span.end { @is_free(node, byte) }
  claim @has_spared(old self, spared)
  claim @is_valid_but_for(spared)
    and @has_same_teams(old self)
    and @has_taken(old self, [node], span)
  claim every byte in span.start..span.end { @has_own(node, byte) }

  @lists[node].remove(span)
  if span.start < @floors[node] { @move_floor(node, span.start, spared) }
  proof node_list_changed(self, old self, node, span, :taken, spared)
  @follow_node(node, span, :taken, spared)
}

// The node has to have taken the span.
pub fn Ledger.free_for_node(edit self, node: Size, span: Span, spared: PoolSet = PoolSet()) {
  proved require @is_valid_but_for(spared) and node < @node_count() and span.start < span.end
  proved require every byte in span.start..span.end { @has_own(node, byte) }
  claim @has_spared(old self, spared)
  claim @is_valid_but_for(spared)
    and @has_same_teams(old self)
    and @has_freed(old self, [node], span)

  prove @has_own(node, span.end - 1)
  @lists[node].add(span)
  if span.start == @floors[node] { @move_floor(node, @lists[node].hole_after(0).end, spared) }
  proof node_list_changed(self, old self, node, span, :freed, spared)
  @follow_node(node, span, :freed, spared)
}

// A spared pool's floor may be left too low.
fn Ledger.move_floor(edit self, node: Size, floor: Size, spared: PoolSet) {
  proved require @is_laid_out() and @has_true_pool_floors()
  claim identical(self, Ledger { ..old self, floors: @floors, pools: @pools })
  claim @floors == (old @floors).with_item_at(node, floor)
    and @pools_differ_only_in_floors(old self)
  claim @has_true_pool_floors()

  before = replace(edit @floors[node], floor)
  for pool in @pools_of_node[node].iter() {
    invariant every p in 0..@pools.size {
      every other in 0..@floors.size {
        not @is_in(other, p)
          or (other == node and _rest.contains(p))
          or @pools[p].floor <= @floors[other]
      }
    }

    if floor < @pools[pool].floor {
      @pools[pool].floor = floor
    } else if before == @pools[pool].floor
        and before < @pools[pool].horizon
        and not spared.has(pool) {
      members = @teams.members[@pools[pool].team]
      @pools[pool].floor = @lowest_floor(members)
      @pools[pool].allowance.spend(members.size / floors_per_lookup)
    }
  }
}
