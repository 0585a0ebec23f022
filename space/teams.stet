// Who is in which team.

pub type Teams {
  // Each team's members, in ascending order.
  pub readonly members: List<List<Size>>,

  // For each node, those of its teams of two or more that contain no other. What a team could
  // share, any part of it could too, so steering has to ask only these. That usually saves it from
  // asking the team of all nodes. They're in ascending order.
  pub readonly innermost: List<List<Size>>,

  // For each node, some of the teams that have ever been innermost. Such a team is listed under all
  // its members, and filed under the one that had the fewest listed when it was added.
  listed: List<List<Size>>,
  filed: List<List<Size>>,
}
  claim every team in @members { is_ascending(team) }

pub spec fn is_ascending(nodes: [Size]) -> Bool {
  every j in 0..nodes.size {
    every i in 0..j { nodes[i] < nodes[j] }
  }
}

pub fn Teams.new(node_count: Size) -> Teams {
  empty = List.filled(node_count, List<Size>())
  Teams { members: [], innermost: empty, listed: empty, filed: empty }
}

// Returns the new team's number.
pub fn Teams.add(edit self, nodes: [Size]) -> Size {
  proved require is_ascending(nodes)
  claim result == old @members.size and @members == old @members + [nodes]

  team = @members.size
  @members.push(copy nodes)
  if nodes.size == 1 { return team }

  // Any team around this one is listed under its quietest member, and any team inside it is filed
  // under one of its members. So a busy node's other teams don't have to be compared with it.
  quietest = nodes.min_by(node => @listed[node].size) else panic("a team has members")
  related = @listed[quietest] + nodes.flat_map(node => @filed[node])

  // Many of the nodes have the same other teams, and each of those is compared only once.
  var is_inside = Map<Size, Bool>(), is_outside = Map<Size, Bool>(), is_innermost = false
  for node in nodes {
    edit own = @innermost[node]
    others = if own.size <= related.size {
      copy own
    } else {
      related.filter(other => position_in(own, other) is not none)
    }

    has_inner_team =
      others.any(other => is_inside.get_or_insert_by(other, () => has_all(nodes, @members[other])))
    if has_inner_team { continue }
    for other in others {
      if is_outside.get_or_insert_by(other, () => has_all(@members[other], nodes))
          and position_in(own, other) is some(at) {
        _ = own.remove(at)
      }
    }

    own.push(team)
    is_innermost = true
  }

  if is_innermost {
    for node in nodes { @listed[node].push(team) }
    @filed[quietest].push(team)
  }

  team
}

pub fn Teams.has_member(self, team: Size, node: Size) -> Bool {
  claim result == @members[team].has(node)

  has_node(@members[team], node)
}

pub fn has_node(ascending: [Size], node: Size) -> Bool {
  claim if is_ascending(ascending) { result == ascending.has(node) }

  position_in(ascending, node) is not none
}

fn has_all(ascending: [Size], nodes: [Size]) -> Bool {
  nodes.size <= ascending.size and nodes.all(node => has_node(ascending, node))
}

inline fn position_in(ascending: [Size], item: Size) -> Size? {
  at = ascending.partition_point(other => other < item)
  if ascending.get(at) == item { at } else { none }
}
