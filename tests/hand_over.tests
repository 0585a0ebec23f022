// Hands blocks to other teams, in heaps whose answers were worked out by hand.

import symheap { Block, Misuse, NoRoom, Span, SymmetricHeap }
import /support/helpers { bytes_in, hole, nodes_from }

fn all_holes(heap: SymmetricHeap, node_count: Size) -> List<List<Span>> {
  List.filled_by(node_count, node => heap.holes(node))
}

test "a block keeps its offset as one node leaves and another joins, and can be handed on" {
  var heap = SymmetricHeap([4096, 4096, 4096, 4096]), four = [u8(0); 4]
  (west, east) = (heap.add_team([0, 1, 2]), heap.add_team([1, 2, 3]))
  expect heap.allocate(west, 1000).offset == 0
  first = heap.allocate(west, 500)
  heap.put(first, 1, 0, "rain")
  heap.put(first, 2, 0, "snow")

  second = heap.hand_over(first, east)
  expect second.offset == 1000 and second.size == 500 and second.owner == :team(east)
  expect bytes_in(heap, second, 1).starts_with("rain")
    and bytes_in(heap, second, 2).starts_with("snow")
  expect bytes_in(heap, second, 3).starts_with(List.filled(500, u8(0)))
  expect heap.get(second, 0, 0, edit four) fails :not_on_node(0)
  expect heap.holes(0) == [hole(1000, 4096)] and heap.holes(3) == [hole(0, 1000), hole(1500, 4096)]

  holes = all_holes(heap, 4)
  third = heap.hand_over(second, east)
  expect third.offset == 1000 and all_holes(heap, 4) == holes
  for dead in [first, second] {
    expect not heap.is_live(dead)
    expect heap.free(dead) fails :unknown_block
  }

  heap.free(third)
  expect heap.holes(3) == [hole(0, 4096)]
  for node in 0..3 { expect heap.holes(node) == [hole(1000, 4096)] }
}

test "a private block becomes a team's, and keeps its alignment" {
  var heap = SymmetricHeap([4096, 4096])
  team = heap.add_team([0, 1])
  expect heap.allocate(team, 100).offset == 0
  own = heap.allocate_private(1, 800, 64)
  heap.put(own, 1, 0, "rain")

  handed = heap.hand_over(own, team)
  expect own.offset == 3264 and handed.offset == 3264
  expect heap.holes(0) == [hole(100, 3264), hole(4064, 4096)]
  moved = heap.resize(handed, 2000)
  expect moved.offset == 128 and bytes_in(heap, moved, 1).starts_with("rain")
}

test "nothing is copied or cleared, and the teams needn't share a node" {
  var heap = SymmetricHeap(List.filled(16, Size(4096)))
  (west, east) = (heap.add_team(nodes_from(0, 8)), heap.add_team(nodes_from(8, 8)))
  freed = heap.allocate(east, 100)
  heap.put(freed, 8, 0, "hail")
  heap.free(freed)
  block = heap.allocate(west, 100)
  heap.put(block, 0, 0, "rain")

  handed = heap.hand_over(block, east)
  expect handed.offset == 0 and bytes_in(heap, handed, 8).starts_with("hail")
  whole = heap.allocate(west, 4096)
  expect whole.offset == 0 and bytes_in(heap, whole, 0).starts_with("rain")
  expect heap.allocate(east, 8).offset == 104
}

test "a hand-over refuses an unknown block, and otherwise an unknown team" {
  var heap = SymmetricHeap([4096, 4096]), other = SymmetricHeap([4096, 4096], id: 1)
  (team, their_team) = (heap.add_team([0, 1]), other.add_team([0, 1]))
  (live, theirs) = (heap.allocate(team, 100), other.allocate(their_team, 100))
  freed = heap.allocate(team, 100)
  heap.free(freed)

  expect heap.hand_over(each(freed, theirs), each(team, their_team)) fails Misuse.unknown_block
  expect heap.hand_over(live, their_team) fails Misuse.unknown_team
  expect heap.is_live(live) and other.is_live(theirs) and heap.holes(0) == [hole(100, 4096)]
}

test "a block follows a storm across a thousand teams" {
  var heap = SymmetricHeap(List.filled(1024, Size(1 << 20)))
  teams = List.filled_by(1016, first => heap.add_team(nodes_from(first, 9)))
  var block = heap.allocate(teams[0], 1000)
  for team in teams[1..] {
    block = heap.hand_over(block, team)
    expect block.offset == 0
  }

  for node in 0..1024 {
    expect heap.holes(node) == [hole(if node < 1015 { 0 } else { 1000 }, 1 << 20)]
  }
}

// The block is at 1,000 to 1,500. Node 2 uses its first byte, node 3 uses its last, and node 4's
// region ends just before that one. Nodes 5 and 6 have just enough room.
test "a hand-over names the joining members that have no room, and changes nothing" {
  var heap = SymmetricHeap([4096, 4096, 4096, 4096, 1499, 1500, 4096, 4096, 4096])
  _ = heap.allocate(heap.add_team([0, 6]), 1000)
  block = heap.allocate(heap.add_team([0, 1]), 500)
  heap.put(block, 1, 0, "rain")
  _ = heap.allocate(heap.add_team([2]), 1001)
  expect heap.allocate_private(3, 2597, 1).offset == 1499
  expect heap.allocate_private(6, 2596, 1).offset == 1500

  holes = all_holes(heap, 9)
  team = heap.add_team(nodes_from(1, each(6, 8)))
  expect heap.hand_over(block, team) fails NoRoom { blockers: [2, 3, 4], offset: 1000 }
  expect all_holes(heap, 9) == holes and bytes_in(heap, block, 1).starts_with("rain")
  expect heap.hand_over(block, heap.add_team([1, 5, 6])).offset == 1000
}

test "a large team's block is in the way of a hand-over until it's freed" {
  var heap = SymmetricHeap(List.filled(20, Size(4096)))
  block = heap.allocate(heap.add_team(nodes_from(0, 10)), 100)
  in_the_way = heap.allocate(heap.add_team(nodes_from(10, 10)), 8)
  middle = heap.add_team(nodes_from(4, 8))
  expect heap.hand_over(block, middle) fails NoRoom { blockers: [10, 11], offset: 0 }
  heap.free(in_the_way)
  expect heap.hand_over(block, middle).offset == 0
  for node in 0..20 {
    expect heap.holes(node) == [hole(if 4 <= node < 12 { 100 } else { 0 }, 4096)]
  }
}

test "a block that fills the largest regions can be handed over" {
  count = each(2, 8)
  var heap = SymmetricHeap(List.filled(count + 1, Size(1 << 56)))
  block = heap.allocate(heap.add_team(nodes_from(0, count)), 1 << 56, 1 << 56)
  expect heap.hand_over(block, heap.add_team(nodes_from(1, count))).size == 1 << 56
  expect heap.holes(0) == [hole(0, 1 << 56)] and heap.holes(count).is_empty()
}

test "a handed block that moves leaves zeros on its new team's nodes, and not on one that left" {
  var heap = SymmetricHeap([4096, 4096, 4096])
  (west, east) = (heap.add_team([0, 1]), heap.add_team([1, 2]))
  block = heap.allocate(west, 100)
  for node in 0..2 { heap.put(block, node, 0, "rain") }
  handed = heap.hand_over(block, east)
  expect block.offset == 0 and heap.allocate(east, 8).offset == 104

  moved = heap.resize(handed, 200)
  expect moved.offset == 112
  expect bytes_in(heap, moved, 1).starts_with("rain")
    and bytes_in(heap, moved, 2).starts_with([0, 0, 0, 0])
  successor = heap.allocate(west, 100)
  expect successor.offset == 0
  expect bytes_in(heap, successor, 1).starts_with([0, 0, 0, 0])
    and bytes_in(heap, successor, 0).starts_with("rain")
}
