// Who is in which team.

pub type Teams {
  // Each team's members, in ascending order.
  pub readonly members: List<List<Size>>,

  // For each node, those of its teams of two or more that contain no other. What a team could
  // share, any part of it could too, so steering has to ask only these. That usually saves it from
  // asking the team of all nodes.
  pub readonly innermost: List<List<Size>>,
}
  claim every team in @members { is_ascending(team) }

pub spec fn is_ascending(nodes: [Size]) -> Bool {
  every j in 0..nodes.size {
    every i in 0..j { nodes[i] < nodes[j] }
  }
}

pub fn Teams.new(node_count: Size) -> Teams {
  Teams { members: [], innermost: List.filled(node_count, []) }
}

// Returns the new team's number.
pub fn Teams.add(edit self, nodes: [Size]) -> Size {
  proved require is_ascending(nodes)
  claim result == old @members.size and @members == old @members + [nodes]

  team = @members.size
  @members.push(copy nodes)
  if nodes.size == 1 { return team }

  // Many of the nodes have the same other teams, and each of those is compared only once.
  var is_inside = Map<Size, Bool>(), is_outside = Map<Size, Bool>()
  for node in nodes {
    edit own = @innermost[node]
    has_inner_team =
      own.any(other => is_inside.get_or_insert_by(other, () => contains(nodes, @members[other])))
    if has_inner_team { continue }
    own.retain(
      other => not is_outside.get_or_insert_by(other, () => contains(@members[other], nodes))
    )
    own.push(team)
  }

  team
}

pub fn Teams.has_member(self, team: Size, node: Size) -> Bool {
  claim result == @members[team].has(node)

  contains(@members[team], [node])
}

// The whole has to be in ascending order.
fn contains(whole: [Size], part: [Size]) -> Bool {
  claim if is_ascending(whole) {
    result or part.size > whole.size or any node in part { not whole.has(node) }
  }

  claim if result {
    every node in part { whole.has(node) }
  }

  part.size <= whole.size
    and part.all(node => whole.get(whole.partition_point(other => other < node)) == node)
}
