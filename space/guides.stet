// Saves a small team, or a node, from passing the same holes in every search.
//
// A team whose search was long gets a guide: a list with all its members' common holes, and perhaps
// more. A search tries only the guide's places, and strikes out whatever it finds in use there.
// Freeing a block puts its bytes back in the guides of its nodes' teams, and taking one does
// nothing to them. No answer depends on who has a guide.
//
// A node gets one for its private blocks, if it has had to step between its own blocks and pools'.

import ./effort { Effort }
import ./free_list { FreeList }
import ./intersection { all_have }
import ./ledger { Ledger, lists_say_what_is_free }
import ./span { Request, Span }
import ./teams { has_node, is_ascending }

// Each step of a guided search asks every member, which would slow a large team that has no pool.
const max_members = 7

// A team gets a guide if a search takes this many lookups for each member, and for each guide that
// a member has already. So no node has many more guides to keep up than its searches can pay for.
const lookups_per_guide = 16

// A node gets a guide if pools turn down this many of its places in one search. A few dozen are
// common in a crowded heap, where a guide would cost more to keep up than it saves.
const long_private_search = 64

// A guided search that has taken this many steps probably has many more holes ahead of it.
const short_search = 8

pub type Guides {
  by_team: Map<Size, Guide> = Map(),
  teams_by_node: Map<Size, List<Size>> = Map(),
  by_node: Map<Size, Guide> = Map(),
}

// A guide is dropped once it has followed more frees in a row than its longest search took lookups,
// since it's then cheaper to make it again.
type Guide { places: FreeList, longest_search: Int = 0, idle_frees: Int = 0 }

pub fn Guides.new() -> Guides { Guides {} }

// Returns the lowest offset where the block fits on every member of the team.
pub fn Guides.lowest_fit(
  edit self,
  ledger: Ledger,
  team: Size,
  request: Request,
  edit effort: Effort,
) -> Size? {
  proved require ledger.is_valid() and @are_true_to(ledger) and team < ledger.teams.members.size
  spec members = ledger.teams.members[team]
  claim @are_true_to(ledger)
  claim if result is some(offset) { ledger.has_room_on_all(members, request, offset) }
  claim every other: Size {
    if ledger.has_room_on_all(members, request, other) {
      result is some(offset) and offset <= other
    }
  }

  if @by_team.is_empty() or not @by_team.has(team) {
    found = ledger.lowest_fit(team, request, edit effort)
    if not @would_pay(ledger.teams.members[team], effort.lookups) { return found }
    @add(ledger, team)
  }

  edit guide = @by_team.get(team) else panic("the team has a guide")
  found = guide.lowest_fit(ledger, team, request, edit effort)
  (guide.longest_search, guide.idle_frees) = (max(guide.longest_search, effort.avoidable()), 0)
  found
}

inline fn Guides.would_pay(self, members: [Size], lookups: Int) -> Bool {
  affordable = lookups / lookups_per_guide
  members.size <= min(affordable, max_members)
    and members.sum(node => 1 + (@teams_by_node.get(node)?.size else 0)) <= affordable
}

fn Guides.add(edit self, ledger: Ledger, team: Size) {
  proved require ledger.is_valid() and @are_true_to(ledger) and team < ledger.teams.members.size
  claim @are_true_to(ledger)

  for at, node in ledger.teams.members[team] {
    invariant @are_true_to(ledger)
      and every done in ledger.teams.members[team][..at] { @is_listed(team, done) }

    @teams_by_node.get_or_insert(node, []).push(team)
  }

  @by_team[team] = Guide { places: FreeList(ledger.largest_region) }
}

fn Guides.drop(edit self, ledger: Ledger, team: Size) {
  claim every other: Size {
    identical(@by_team.get(other), if other == team { none } else { (old @by_team).get(other) })
  }

  claim every other: Size {
    every node: Size {
      other == team or @is_listed(other, node) == (old self).is_listed(other, node)
    }
  }

  _ = @by_team.swap_remove(team)
  for node in ledger.teams.members[team] {
    invariant every other: Size {
      every each_node: Size {
        other == team or @is_listed(other, each_node) == (old self).is_listed(other, each_node)
      }
    }

    if edit @teams_by_node.get(node) is some(listed) { listed.retain(other => other != team) }
  }
}

fn Guide.lowest_fit(
  edit self,
  ledger: Ledger,
  team: Size,
  request: Request,
  edit effort: Effort,
) -> Size? {
  proved require ledger.is_valid() and team < ledger.teams.members.size
  spec members = ledger.teams.members[team]
  proved require @is_true_to(ledger, members)
  claim @is_true_to(ledger, members)
  claim if result is some(offset) { ledger.has_room_on_all(members, request, offset) }
  claim every other: Size {
    if ledger.has_room_on_all(members, request, other) {
      result is some(offset) and offset <= other
    }
  }

  lists = ledger.lists_for(ledger.teams.members[team])
  proof lists_say_what_is_free(ledger, members, lists)
  unaligned = Request { ..request, alignment: 1 }
  var from: Size = 0, steps = 0
  loop {
    // The search has passed no place where they all have room.
    invariant @is_true_to(ledger, members)
    invariant every other in 0..from { not ledger.has_room_on_all(members, request, other) }

    var was_misled = false
    first = @places.lowest_fit(request, from, edit was_misled)
    if was_misled { @places.trim(request) }
    offset = try first
    effort.lookups += lists.size
    effort.pool_lookups += lists.size - ledger.teams.members[team].size

    prove every other in from..offset { not ledger.has_room_on_all(members, request, other) } by {
      if ledger.has_room_on_all(members, request, other) { prove @places.has_room(request, other) }
    }

    // A member with no room moves the search on to its next hole that's long enough. Asking it for
    // an aligned one would save few steps, and have it keep trimmed holes.
    from = offset
    for at, list in lists {
      // No member moves the search past a place where they all have room.
      invariant every other in 0..from { not ledger.has_room_on_all(members, request, other) }
      invariant @is_true_to(ledger, members) and from >= offset
      invariant from > offset
        or every done in lists[..at] { ledger.lists[done].has_room(request, offset) }

      used = ledger.lists[list].first_used(request.at(offset)) else continue
      _ = @places.exclude(used)
      prove every other: Size {
        if ledger.has_room_on_all(members, request, other) {
          (every byte in other..other + request.size { all_have(ledger.lists, lists, byte) })
            and ledger.lists[list].has_room(unaligned, other)
        }
      }

      from = max(from, try ledger.lists[list].lowest_fit(unaligned, offset, edit was_misled))
    }

    if from == offset { return offset }
    steps += 1
    if steps >= short_search { @strike_ahead(ledger, team, from, edit effort) }
  }
}

// Strikes out the guide's next hole, up to its first byte that's common. A plain search passes the
// members' holes there far more quickly than striking them out one by one would.
fn Guide.strike_ahead(edit self, ledger: Ledger, team: Size, from: Size, edit effort: Effort) {
  proved require ledger.is_valid() and team < ledger.teams.members.size
  proved require @is_true_to(ledger, ledger.teams.members[team])
  claim @is_true_to(ledger, ledger.teams.members[team])

  ahead = @places.hole_after(from).overlap(Span { ..span.everywhere, start: from })
  if ahead.size() <= 0 { return }
  end = ledger.lowest_fit_in(ahead, team, span.one_byte, edit effort) else ahead.end
  _ = @places.exclude(Span { start: ahead.start, end })
}

// Returns the highest offset where the block fits on the node, and ends at or below `ceiling`.
pub inline fn Guides.highest_fit(
  edit self,
  ledger: Ledger,
  node: Size,
  request: Request,
  ceiling: Size,
  edit effort: Effort,
) -> Size? {
  proved require ledger.is_valid() and @are_true_to(ledger) and node < ledger.node_count()
  claim @are_true_to(ledger) and ledger.is_highest_fit(result, node, request, ceiling)

  if @by_node.is_empty() or not @by_node.has(node) {
    before = effort.rejected_places
    found = ledger.highest_fit(node, request, ceiling, edit effort)
    if effort.rejected_places - before < long_private_search { return found }
    @by_node[node] = Guide { places: FreeList(ledger.largest_region) }
  }

  edit guide = @by_node.get(node) else panic("the node has a guide")
  found = guide.highest_fit(ledger, node, request, ceiling, edit effort)
  (guide.longest_search, guide.idle_frees) = (max(guide.longest_search, effort.avoidable()), 0)
  found
}

fn Guide.highest_fit(
  edit self,
  ledger: Ledger,
  node: Size,
  request: Request,
  ceiling: Size,
  edit effort: Effort,
) -> Size? {
  proved require ledger.is_valid() and node < ledger.node_count() and @is_true_to(ledger, [node])
  claim @is_true_to(ledger, [node]) and ledger.is_highest_fit(result, node, request, ceiling)

  lists = ledger.lists_for([node])
  proof lists_say_what_is_free(ledger, [node], lists)
  unaligned = Request { ..request, alignment: 1 }
  var end = ceiling
  loop {
    invariant @is_true_to(ledger, [node])
    invariant every other: Size {
      not (end < other + request.size <= ceiling and ledger.has_room(node, request, other))
    }

    var was_misled = false
    highest = @places.highest_fit(request, end, edit was_misled)
    if was_misled { @places.trim(request) }
    place = request.at(try highest)
    effort.lookups += lists.size
    effort.pool_lookups += lists.size - 1

    prove every other: Size {
      not (place.end < other + request.size <= end and ledger.has_room(node, request, other))
    }

    end = place.end
    for at, list in lists {
      // No list moves the search past a place where the node has room.
      invariant every other: Size {
        not (end < other + request.size <= ceiling and ledger.has_room(node, request, other))
      }

      invariant @is_true_to(ledger, [node]) and end <= place.end
      invariant end < place.end or every done in lists[..at] { ledger.lists[done].has_all(place) }

      used = ledger.lists[list].whole_used(place) else continue
      _ = @places.exclude(used)
      prove every other: Size {
        if ledger.has_room(node, request, other) {
          (every byte in other..other + request.size { all_have(ledger.lists, lists, byte) })
            and ledger.lists[list].has_room(unaligned, other)
        }
      }

      lower = try ledger.lists[list].highest_fit(unaligned, place.end, edit was_misled)
      end = min(end, lower + request.size)
    }

    if end == place.end { return place.start }
  }
}

// Follows the freeing of a span on these nodes.
pub inline fn Guides.reopen(edit self, ledger: Ledger, nodes: [Size], span: Span) {
  proved require ledger.is_valid() and is_ascending(nodes) and ledger.are_nodes(nodes)
  proved require span.start < span.end <= ledger.largest_region and @lag_behind(ledger, nodes, span)
  claim @are_true_to(ledger)

  if not @by_team.is_empty() { @reopen_for_teams(ledger, nodes, span) }
  if not @by_node.is_empty() { @reopen_for_nodes(ledger, nodes, span) }
}

fn Guides.reopen_for_nodes(edit self, ledger: Ledger, nodes: [Size], span: Span) {
  proved require ledger.is_valid() and is_ascending(nodes) and ledger.are_nodes(nodes)
  proved require span.start < span.end <= ledger.largest_region
    and @lag_for_nodes(ledger, nodes, span)
  claim @are_true_for_nodes(ledger) and identical(self, Guides { ..old self, by_node: @by_node })

  // A huge team's block mustn't cost a look at each member, for the sake of a few guides.
  guided = if @by_node.size < nodes.size {
    @by_node.keys().filter(node => has_node(nodes, node))
  } else {
    copy nodes
  }

  for at, node in guided {
    invariant @lag_for_nodes(ledger, guided[at..], span)

    edit guide = @by_node.get(node) else continue
    guide.reopen(ledger, [node], span)
    if guide.idle_frees > guide.longest_search { _ = @by_node.swap_remove(node) }
  }
}

fn Guides.reopen_for_teams(edit self, ledger: Ledger, nodes: [Size], span: Span) {
  proved require ledger.is_valid() and is_ascending(nodes)
  proved require span.start < span.end <= ledger.largest_region
    and @lag_for_teams(ledger, nodes, span)
  claim @are_true_for_teams(ledger) and identical(@by_node, old @by_node)

  teams = @teams_with(ledger, nodes)
  for at, team in teams {
    invariant @lag_for_teams(ledger, nodes, span)
    invariant every other, guide in @by_team {
      teams[at..].has(other) or guide.is_true_to(ledger, ledger.teams.members[other])
    }

    edit guide = @by_team.get(team) else continue
    guide.reopen(ledger, ledger.teams.members[team], span)
    if guide.idle_frees > guide.longest_search { @drop(ledger, team) }
  }
}

fn Guide.reopen(edit self, ledger: Ledger, members: [Size], span: Span) {
  proved require ledger.is_valid() and ledger.are_nodes(members)
  proved require span.start < span.end <= ledger.largest_region
  proved require @is_true_but_for(span, ledger, members)
  claim @is_true_to(ledger, members)

  @idle_frees += 1

  // A member that's using the whole span will put it back when it's done.
  is_still_used = members.any(node => ledger.lists[node].hole_after(span.start).start >= span.end)
  if not is_still_used { @places.include(span) }
}

// Returns the guided teams that have one of these nodes, some perhaps more than once.
fn Guides.teams_with(self, ledger: Ledger, nodes: [Size]) -> List<Size> {
  proved require @are_listed(ledger) and is_ascending(nodes)
  claim every team, _ in @by_team {
    result.has(team) or every node in nodes { not ledger.is_member(team, node) }
  }

  // A huge team's block mustn't cost a look at each member, for the sake of a few guides.
  if @by_team.size < nodes.size {
    return @by_team.keys().filter(team => ledger.teams.has_any(team, nodes))
  }

  var teams = List<Size>()
  for node in nodes {
    if @teams_by_node.get(node) is some(listed) { teams.extend(listed) }
  }

  teams
}

// The rest is only for proofs.

// Each guide has all that's free for its team or its node, and a team's can be found from each
// member.
pub spec fn Guides.are_true_to(self, ledger: Ledger) -> Bool {
  @are_true_for_teams(ledger) and @are_true_for_nodes(ledger)
}

spec fn Guides.are_true_for_teams(self, ledger: Ledger) -> Bool {
  @are_listed(ledger)
    and every team, guide in @by_team { guide.is_true_to(ledger, ledger.teams.members[team]) }
}

spec fn Guides.are_true_for_nodes(self, ledger: Ledger) -> Bool {
  every node, guide in @by_node { guide.is_true_to(ledger, [node]) }
}

// The same, except that the guides of these nodes and their teams may lack this span.
pub spec fn Guides.lag_behind(self, ledger: Ledger, nodes: [Size], span: Span) -> Bool {
  @lag_for_teams(ledger, nodes, span) and @lag_for_nodes(ledger, nodes, span)
}

spec fn Guides.lag_for_teams(self, ledger: Ledger, nodes: [Size], span: Span) -> Bool {
  @are_listed(ledger) and every team, guide in @by_team {
    guide.is_true_but_for(span, ledger, ledger.teams.members[team])
      and (guide.is_true_to(ledger, ledger.teams.members[team])
        or any node in nodes { ledger.is_member(team, node) })
  }
}

spec fn Guides.lag_for_nodes(self, ledger: Ledger, nodes: [Size], span: Span) -> Bool {
  every node, guide in @by_node {
    guide.is_true_but_for(span, ledger, [node])
      and (guide.is_true_to(ledger, [node]) or nodes.has(node))
  }
}

spec fn Guides.are_listed(self, ledger: Ledger) -> Bool {
  every team, _ in @by_team {
    team < ledger.teams.members.size
      and every node in ledger.teams.members[team] { @is_listed(team, node) }
  }
}

spec fn Guides.is_listed(self, team: Size, node: Size) -> Bool {
  @teams_by_node.get(node) is some(listed) and listed.has(team)
}

spec fn Guide.is_true_to(self, ledger: Ledger, members: [Size]) -> Bool {
  @is_true_but_for(span.beyond, ledger, members)
}

spec fn Guide.is_true_but_for(self, freed: Span, ledger: Ledger, members: [Size]) -> Bool {
  @places.limit() >= ledger.largest_region and every byte: Size {
    @places.has(byte) or freed.has(byte) or not ledger.is_free_on_all(members, byte)
  }
}

pub proof fn nothing_was_freed(guides: Guides, ledger: Ledger, before: Ledger) {
  require guides.are_true_to(before), ledger.largest_region == before.largest_region
  require before.teams.members.is_prefix_of(ledger.teams.members)
  require every node: Size {
    every byte: Size { before.is_free(node, byte) or not ledger.is_free(node, byte) }
  }

  claim guides.are_true_to(ledger)
}

pub proof fn span_was_freed(
  guides: Guides,
  ledger: Ledger,
  before: Ledger,
  nodes: [Size],
  span: Span,
) {
  require guides.are_true_to(before), ledger.largest_region == before.largest_region
  require ledger.teams.members == before.teams.members
  require every node: Size {
    every byte: Size {
      before.is_free(node, byte)
        or not ledger.is_free(node, byte)
        or (nodes.has(node) and span.has(byte))
    }
  }

  claim guides.lag_behind(ledger, nodes, span)
}
