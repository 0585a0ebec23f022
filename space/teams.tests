import random
import /support/helpers { nodes_from }

test "a node's innermost teams are those that contain no other, apart from teams of one" {
  var teams = Teams(4)
  added: List<List<Size>> = [[0, 1, 2, 3], [0, 1], [1], [1, 2], [0, 1, 2], [0, 1]]
  for nodes in added { _ = teams.add(nodes) }
  expect teams.innermost == [[1], [1, 3], [3], [0]]
}

// Of two teams with the same members, the earlier one counts.
fn is_innermost(all: [List<Size>], team: Size, node: Size) -> Bool {
  all[team].size > 1 and all[team].has(node) and every other, members in all {
    is_inside = members.size > 1 and members.has(node) and members.all(it => all[team].has(it))
    not is_inside or (members == all[team] and other >= team)
  }
}

test "they agree with comparing every two teams, even on nodes that are in most" (seed: u32) {
  var rng = random.new(seed), teams = Teams(24)
  for _ in 0..60 {
    quiet_chance = rng.float() * rng.float() * rng.float()
    nodes =
      nodes_from(0, 24).filter(node => rng.chance(if node % 11 == 1 { 0.7 } else { quiet_chance }))
    if not nodes.is_empty() { _ = teams.add(nodes) }
  }

  numbers = List.filled_by(teams.members.size, team => Size(team))
  for node, own in teams.innermost {
    expect own == numbers.filter(team => is_innermost(teams.members, team, node))
  }
}
