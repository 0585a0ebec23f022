test "a node's innermost teams are those that contain no other, apart from teams of one" {
  var teams = Teams(4)
  added: List<List<Size>> = [[0, 1, 2, 3], [0, 1], [1], [1, 2], [0, 1, 2], [0, 1]]
  for nodes in added { _ = teams.add(nodes) }
  expect teams.innermost == [[1], [1, 3], [3], [0]]
}
