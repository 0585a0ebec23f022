// Saves a small team, or a node, from passing the same holes in every search.
//
// A team or a node whose search was long gets a guide: a list with all the holes that its nodes
// have in common, and perhaps more. A search tries only the guide's places, and strikes out
// whatever it finds in use there. Freeing a block puts its bytes back in the guides that have one
// of its nodes, and taking one does nothing to them. No answer depends on who has a guide.

part guided_search

import ./effort { Effort }
import ./free_list { FreeList }
import ./intersection { all_have }
import ./ledger { Ledger, lists_say_what_is_free }
import ./span { Request, Span }
import ./teams { has_node, is_ascending }

// Each step of a guided search asks every member, which would slow a large team that has no pool.
const max_members = 7

// A team gets a guide if a search takes this many lookups for each member, and for each guide that
// a member has already. So no node has many more guides to keep up than its searches can pay for.
const lookups_per_guide = 16

// A node gets a guide if pools turn down this many of its places in one search. A few dozen are
// common in a crowded heap, where a guide would cost more to keep up than it saves.
const long_private_search = 64

// The two kinds have a table each, so that a search needs no lookup if none of its kind is guided.
pub type Guides { of_teams: GuideTable = GuideTable {}, of_nodes: GuideTable = GuideTable {} }

// An owner is a team's number in one table, and a node's in the other.
type GuideTable {
  by_owner: Map<Size, Guide> = Map(),
  owners_by_node: Map<Size, List<Size>> = Map(),
}

// A guide is dropped once it has followed more frees in a row than its longest search took lookups,
// since it's then cheaper to make it again.
type Guide { nodes: List<Size>, places: FreeList, longest_search: Int = 0, idle_frees: Int = 0 }

pub fn Guides.new() -> Guides { Guides {} }

// Returns the lowest offset where the block fits on every member of the team.
pub fn Guides.lowest_fit(
  edit self,
  ledger: Ledger,
  team: Size,
  request: Request,
  edit effort: Effort,
) -> Size? {
  proved require ledger.is_valid() and @are_true_to(ledger) and team < ledger.teams.members.size
  spec members = ledger.teams.members[team]
  claim @are_true_to(ledger)
  claim if result is some(offset) { ledger.has_room_on_all(members, request, offset) }
  claim every other: Size {
    if ledger.has_room_on_all(members, request, other) {
      result is some(offset) and offset <= other
    }
  }

  if not @of_teams.has(team) {
    found = ledger.lowest_fit(team, request, edit effort)
    if not @would_pay(ledger.teams.members[team], effort.lookups) { return found }
    @of_teams.add(ledger, team, ledger.teams.members[team])
  }

  @of_teams.search(
    team,
    edit effort,
    (edit guide, edit spent) => guide.lowest_fit(ledger, team, request, edit spent),
  )
}

inline fn Guides.would_pay(self, members: [Size], lookups: Int) -> Bool {
  affordable = lookups / lookups_per_guide
  members.size <= min(affordable, max_members)
    and members.sum(node => 1 + (@of_teams.owners_by_node.get(node)?.size else 0)) <= affordable
}

// Returns the highest offset where the block fits on the node, and ends at or below `ceiling`.
pub inline fn Guides.highest_fit(
  edit self,
  ledger: Ledger,
  node: Size,
  request: Request,
  ceiling: Size,
  edit effort: Effort,
) -> Size? {
  proved require ledger.is_valid() and @are_true_to(ledger) and node < ledger.node_count()
  claim @are_true_to(ledger) and ledger.is_highest_fit(result, node, request, ceiling)

  if not @of_nodes.has(node) {
    before = effort.rejected_places
    found = ledger.highest_fit(node, request, ceiling, edit effort)
    if effort.rejected_places - before < long_private_search { return found }
    @of_nodes.add(ledger, node, [node])
  }

  @of_nodes.search(
    node,
    edit effort,
    (edit guide, edit spent) => guide.highest_fit(ledger, node, request, ceiling, edit spent),
  )
}

// Follows the freeing of a span on these nodes.
pub inline fn Guides.reopen(edit self, ledger: Ledger, nodes: [Size], span: Span) {
  proved require ledger.is_valid() and is_ascending(nodes) and ledger.are_nodes(nodes)
  proved require span.start < span.end <= ledger.largest_region and @lag_behind(ledger, nodes, span)
  claim @are_true_to(ledger)

  if not @of_teams.by_owner.is_empty() { @of_teams.reopen(ledger, nodes, span) }
  if not @of_nodes.by_owner.is_empty() { @of_nodes.reopen(ledger, nodes, span) }
}

inline fn GuideTable.has(self, owner: Size) -> Bool {
  not @by_owner.is_empty() and @by_owner.has(owner)
}

fn GuideTable.add(edit self, ledger: Ledger, owner: Size, nodes: [Size]) {
  proved require ledger.is_valid() and ledger.are_nodes(nodes) and @is_true_to(ledger)
  claim @is_true_to(ledger) and @by_owner.get(owner) is some(guide) and guide.nodes == nodes
  claim every other: Size {
    other == owner or identical(@by_owner.get(other), (old @by_owner).get(other))
  }

  for at, node in nodes {
    invariant @is_true_to(ledger) and every done in nodes[..at] { @is_listed(owner, done) }

    @owners_by_node.get_or_insert(node, []).push(owner)
  }

  @by_owner[owner] = Guide { nodes: copy nodes, places: FreeList(ledger.largest_region) }
}

// Runs a search on an owner's guide, and notes that it has been used.
inline fn GuideTable.search(
  edit self,
  owner: Size,
  edit effort: Effort,
  find: fn(edit Guide, edit Effort) -> Size?,
) -> Size? {
  edit guide = @by_owner.get(owner) else panic("the owner has a guide")
  found = find(edit guide, edit effort)
  (guide.longest_search, guide.idle_frees) = (max(guide.longest_search, effort.avoidable()), 0)
  found
}

// Puts a span back in the guides that have one of these nodes, and drops those that are idle.
fn GuideTable.reopen(edit self, ledger: Ledger, nodes: [Size], span: Span) {
  proved require ledger.is_valid() and is_ascending(nodes)
  proved require span.start < span.end <= ledger.largest_region
    and @lags_behind(ledger, nodes, span)
  claim @is_true_to(ledger) and @has_no_new_guides(old self)

  owners = @owners_with(nodes)
  for at, owner in owners {
    invariant @lags_behind(ledger, nodes, span) and @has_no_new_guides(old self)
    invariant every other, guide in @by_owner {
      owners[at..].has(other) or guide.is_true_to(ledger)
    }

    edit guide = @by_owner.get(owner) else continue
    guide.reopen(ledger, span)
    if guide.idle_frees > guide.longest_search { @drop(owner) }
  }
}

// Returns the owners of the guides that have one of these nodes, some perhaps more than once.
fn GuideTable.owners_with(self, nodes: [Size]) -> List<Size> {
  proved require @lists_every_guide() and is_ascending(nodes)
  claim every owner, guide in @by_owner {
    result.has(owner) or every node in nodes { not guide.nodes.has(node) }
  }

  var owners = List<Size>()

  // A huge team's block mustn't cost a look at each member, for the sake of a few guides.
  if @by_owner.size < nodes.size {
    for owner, guide in @by_owner {
      if guide.nodes.any(node => has_node(nodes, node)) { owners.push(owner) }
    }
  } else {
    for node in nodes {
      if @owners_by_node.get(node) is some(listed) { owners.extend(listed) }
    }
  }

  owners
}

fn GuideTable.drop(edit self, owner: Size) {
  claim every other: Size {
    identical(@by_owner.get(other), if other == owner { none } else { (old @by_owner).get(other) })
  }

  claim every other: Size {
    every node: Size {
      other == owner or @is_listed(other, node) == (old self).is_listed(other, node)
    }
  }

  guide = @by_owner.swap_remove(owner) else panic("the owner has a guide")
  for node in guide.nodes {
    invariant every other: Size {
      every each_node: Size {
        other == owner or @is_listed(other, each_node) == (old self).is_listed(other, each_node)
      }
    }

    if edit @owners_by_node.get(node) is some(listed) { listed.retain(other => other != owner) }
  }
}

fn Guide.reopen(edit self, ledger: Ledger, span: Span) {
  proved require ledger.is_valid() and span.start < span.end <= ledger.largest_region
  proved require @is_true_but_for(span, ledger)
  claim @nodes == old @nodes and @is_true_to(ledger)

  @idle_frees += 1

  // A node that's using the whole span will put it back when it's done.
  is_still_used = @nodes.any(node => ledger.lists[node].hole_after(span.start).start >= span.end)
  if not is_still_used { @places.include(span) }
}

// The rest is only for proofs.

// Each guide has all that's free for its team or its node, and can be found from each of its nodes.
pub spec fn Guides.are_true_to(self, ledger: Ledger) -> Bool {
  @have_their_owners_nodes(ledger) and @of_teams.is_true_to(ledger) and @of_nodes.is_true_to(ledger)
}

// The same, except that the guides that have one of these nodes may lack this span.
pub spec fn Guides.lag_behind(self, ledger: Ledger, nodes: [Size], span: Span) -> Bool {
  @have_their_owners_nodes(ledger)
    and @of_teams.lags_behind(ledger, nodes, span)
    and @of_nodes.lags_behind(ledger, nodes, span)
}

spec fn Guides.have_their_owners_nodes(self, ledger: Ledger) -> Bool {
  (every team, guide in @of_teams.by_owner {
    team < ledger.teams.members.size and guide.nodes == ledger.teams.members[team]
  }) and every node, guide in @of_nodes.by_owner { guide.nodes == [node] }
}

spec fn GuideTable.is_true_to(self, ledger: Ledger) -> Bool {
  @lists_every_guide() and every _, guide in @by_owner { guide.is_true_to(ledger) }
}

spec fn GuideTable.lags_behind(self, ledger: Ledger, nodes: [Size], span: Span) -> Bool {
  @lists_every_guide() and every _, guide in @by_owner {
    guide.is_true_but_for(span, ledger)
      and (guide.is_true_to(ledger) or any node in nodes { guide.nodes.has(node) })
  }
}

spec fn GuideTable.has_no_new_guides(self, before: GuideTable) -> Bool {
  every owner, guide in @by_owner {
    before.by_owner.get(owner) is some(earlier) and earlier.nodes == guide.nodes
  }
}

spec fn GuideTable.lists_every_guide(self) -> Bool {
  every owner, guide in @by_owner {
    every node in guide.nodes { @is_listed(owner, node) }
  }
}

spec fn GuideTable.is_listed(self, owner: Size, node: Size) -> Bool {
  @owners_by_node.get(node) is some(listed) and listed.has(owner)
}

spec fn Guide.is_true_to(self, ledger: Ledger) -> Bool { @is_true_but_for(span.beyond, ledger) }

spec fn Guide.is_true_but_for(self, freed: Span, ledger: Ledger) -> Bool {
  @places.limit() >= ledger.largest_region and every byte: Size {
    @places.has(byte) or freed.has(byte) or not ledger.is_free_on_all(@nodes, byte)
  }
}

pub proof fn nothing_was_freed(guides: Guides, ledger: Ledger, before: Ledger) {
  require guides.are_true_to(before), ledger.largest_region == before.largest_region
  require before.teams.members.is_prefix_of(ledger.teams.members)
  require every node: Size {
    every byte: Size { before.is_free(node, byte) or not ledger.is_free(node, byte) }
  }

  claim guides.are_true_to(ledger)
}

pub proof fn span_was_freed(
  guides: Guides,
  ledger: Ledger,
  before: Ledger,
  nodes: [Size],
  span: Span,
) {
  require guides.are_true_to(before), ledger.largest_region == before.largest_region
  require ledger.teams.members == before.teams.members
  require every node: Size {
    every byte: Size {
      before.is_free(node, byte)
        or not ledger.is_free(node, byte)
        or (nodes.has(node) and span.has(byte))
    }
  }

  claim guides.lag_behind(ledger, nodes, span)
}
