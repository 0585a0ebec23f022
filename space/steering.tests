import random
import /support/helpers { nodes_from }
import ./plain

// Places a block on node 0, which is in all the teams.
fn placed(pictures: [Text], teams: [List<Size>], request: Request, max_detours: Size) -> Size? {
  var ledger = plain.ledger_of(pictures), guides = Guides(), effort = Effort {}
  for nodes in teams { _ = ledger.add_team(nodes) }
  private_fit(ledger, edit guides, 0, request, max_detours, edit effort)
}

const two_bytes = Request { size: 2, alignment: 1 }

test "a block goes where a teammate has already spoiled the space" {
  expect placed(["........", "..###..."], [[0, 1]], two_bytes, 9) == 3
}

test "space that one team has lost is kept for another that could still share it" {
  expect placed(["........", "######..", "##......"], [[0, 1], [0, 2]], two_bytes, 9) == 0
}

test "if every place costs a team something, a block goes at the top" {
  expect placed([".......#", ".#.#.#.."], [[0, 1]], two_bytes, 9) == 5
}

test "the search gives up after its last detour" {
  pictures: List<Text> = ["..#..#..", "###..#.."]
  expect placed(pictures, [[0, 1]], two_bytes, 2) == 0
  expect placed(pictures, [[0, 1]], two_bytes, 1) == 6
}

test "it agrees with trying every offset from the top" (seed: u32) {
  var rng = random.new(seed)
  for _ in 0..20 {
    pictures = plain.random_pictures(edit rng)
    nodes = nodes_from(0, pictures.size)
    teams = List.filled_by(rng.below(4), _ => nodes.filter(node => node == 0 or rng.chance(0.6)))
    request = Request { size: 1 + rng.below(4), alignment: 1 << rng.below(3) }
    var highest: Size? = none, highest_stranded: Size? = none
    for offset in 0..plain.longest_picture by request.alignment {
      if not plain.has_room(pictures[0], offset, request.size) { continue }
      highest = offset
      is_stranded = every byte in offset..offset + request.size {
        teams.all(
          team => team.size == 1 or team.any(node => not plain.has_room(pictures[node], byte, 1))
        )
      }

      if is_stranded { highest_stranded = offset }
    }

    expect placed(pictures, teams, request, Size.largest()) == (highest_stranded else highest)
    expect placed(pictures, teams, request, 0) == highest
  }
}
