// Hands over a huge block, and many small ones. Each timed part has to take under 2 s.

import symheap { Span, SymmetricHeap }
import /support/helpers { bytes_in, ensure, nodes_from }
import /support/timing { Deadline, Report }

const time_limit = 2s

// The second team starts `shift` nodes after the first.
fn huge_teams(shift: Size) {
  var heap = SymmetricHeap(List.filled(65_536 + shift, Size(1 << 56)))
  teams = [0, shift].map(first => heap.add_team(nodes_from(first, 65_536)))
  var block = heap.allocate(teams[0], 1 << 56)
  for n in 0..10_000 { heap.put(block, 0, n << 40, "rain") }

  var deadline = Deadline(time_limit)
  for n in 1..=200 {
    block = heap.hand_over(block, teams[n % 2])
    deadline.check()
  }

  seen = bytes_in(heap, block, 0, 9999 << 40, 4)
  ensure(seen == "rain".bytes, "a node that leaves and comes back still has its bytes")
  ensure(heap.holes(65_536) == [block.span()], "a node that leaves gets the block's bytes back")
}

fn many_blocks(team_size: Size) {
  var heap = SymmetricHeap(List.filled(1024, Size(1 << 30)))
  _ = heap.add_team(nodes_from(0, 1024))
  teams = List.filled_by(21, first => heap.add_team(nodes_from(first, team_size)))
  var blocks = List.filled_by(10_000, _ => heap.allocate(teams[0], 1000))

  var deadline = Deadline(time_limit)
  for team in teams[1..] {
    for edit block in blocks {
      block = heap.hand_over(block, team)
      deadline.check()
    }
  }

  for n, block in blocks { ensure(block.offset == 1000 * n, "a block keeps its offset") }
  ensure(heap.holes(19) == [Span { start: 0, end: 1 << 30 }], "a node that has left is all free")
}

// This leaves a large team's blocks between a node's own, where each private search has to look.
fn every_other_private_block() {
  var heap = SymmetricHeap(List.filled(8, Size(1 << 30)))
  team = heap.add_team(nodes_from(0, 8))

  var deadline = Deadline(time_limit)
  for n in 1..=200_000 {
    block = heap.allocate_private(0, 64)
    ensure(block.offset == (1 << 30) - 64 * n, "a private block takes the highest place")
    if n % 2 == 0 { _ = heap.hand_over(block, team) }
    deadline.check()
  }
}

// Every second one of a node's first private blocks is handed to the team of all the nodes.
fn first_private_blocks(first_count: Size) {
  var deadline = Deadline(time_limit)
  var heap = SymmetricHeap(List.filled(1024, Size(1 << 30)))
  world = heap.add_team(nodes_from(0, 1024))
  for n in 0..first_count + 100_000 {
    block = heap.allocate_private(0, 64)
    ensure(block.offset == (1 << 30) - 64 * (n + 1), "a private block takes the highest place")
    if n < first_count and n % 2 == 1 { _ = heap.hand_over(block, world) }
    deadline.check()
  }
}

fn main() -> u8 {
  var report = Report()
  for shift in [1, 65_536] {
    report.run("a huge block, between huge teams {shift} apart", () => huge_teams(shift))
  }

  for team_size in [2, 9] {
    report.run("many blocks, between teams of {team_size}", () => many_blocks(team_size))
  }

  report.run("private blocks between handed ones", () => every_other_private_block())
  for count in [8000, 20_000] {
    report.run("private blocks below {count / 2} handed ones", () => first_private_blocks(count))
  }

  report.exit_code()
}
