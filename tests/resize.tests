// Resizes blocks in small heaps whose answers were worked out by hand.

import symheap { Block, Misuse, NoRoom, Span, SymmetricHeap }
import /support/helpers { bytes_in, hole, nodes_from, refusal_of }

fn counting(size: Size, modulus: Int) -> List<u8> { List.filled_by(size, at => u8(at % modulus)) }

test "a block that fits where it is stays there, and the old one is dead" {
  var heap = SymmetricHeap([4096, 4096, 4096]), four = [u8(0); 4]
  team = heap.add_team([0, 1])
  first = heap.allocate(team, 1000)
  grown = heap.resize(first, 3000)
  expect grown.offset == 0 and grown.size == 3000 and grown.owner == :team(team)
  expect heap.holes(0) == [hole(3000, 4096)] and heap.holes(2) == [hole(0, 4096)]

  expect not heap.is_live(first)
  expect heap.free(first) fails :unknown_block
  expect heap.get(first, 0, 0, edit four) fails :unknown_block
  expect heap.put(first, 0, 0, "rain") fails :unknown_block
  expect heap.resize(first, 1000) fails Misuse.unknown_block

  same = heap.resize(grown, 3000)
  expect same.offset == 0 and heap.is_live(same) and not heap.is_live(grown)
  shrunk = heap.resize(same, 500)
  expect shrunk.offset == 0 and heap.holes(1) == [hole(500, 4096)]
}

test "a resize refuses a bad size, and a block from a heap with another id" {
  var heap = SymmetricHeap([4096, 4096, 4096]), other = SymmetricHeap([4096, 4096, 4096], id: 1)
  block = heap.allocate(heap.add_team([0, 1]), 500)
  theirs = other.allocate(other.add_team([0, 1]), 500)
  for size in [0, -1, (1 << 56) + 1, Int.min_value(), Int.max_value()] {
    expect heap.resize(block, size) fails Misuse.bad_size(size)
  }

  expect other.resize(block, 8) fails Misuse.unknown_block
  expect other.resize(block, 0) fails Misuse.unknown_block
  expect heap.is_live(block) and other.is_live(theirs) and other.holes(0) == [hole(500, 4096)]
}

test "a block can grow to the end of the largest region, and no further" {
  count = each(2, 8)
  var heap = SymmetricHeap(List.filled(count, Size(1 << 56)))
  team = heap.add_team(nodes_from(0, count))
  _ = heap.allocate(team, 8)
  block = heap.allocate(team, 8)
  blockers = copy heap.members(team)
  expect heap.resize(block, 1 << 56, may_move: false) fails NoRoom { blockers, offset: 8 }
  expect heap.resize(block, 1 << 56) fails NoRoom { blockers, offset: 0 }
  expect heap.resize(block, (1 << 56) - 8).offset == 8 and heap.holes(1).is_empty()
}

test "a block that doesn't fit moves down over its own bytes, and keeps its alignment" {
  var heap = SymmetricHeap([4096, 4096, 4096])
  team = heap.add_team([0, 1])
  _ = heap.allocate(team, 100)
  below = heap.allocate(team, 400)
  block = heap.allocate(team, 1000, 64)
  above = heap.allocate(heap.add_team([1, 2]), 2000)
  expect (below.offset, block.offset, above.offset) == (104, 512, 1512)
  heap.free(below)
  heap.put(block, 0, 0, counting(1000, 251))
  heap.put(block, 1, 0, counting(1000, 241))

  expect heap.resize(block, 1300, may_move: false) fails NoRoom { blockers: [1], offset: 512 }
  same = heap.resize(block, 1000)
  moved = heap.resize(same, 1300)
  expect same.offset == 512 and moved.offset == 128 and not heap.is_live(same)
  expect bytes_in(heap, moved, 0)[..1000] == counting(1000, 251)
  expect bytes_in(heap, moved, 1)[..1000] == counting(1000, 241)
  expect heap.holes(1) == [hole(100, 128), hole(1428, 1512), hole(3512, 4096)]
}

test "a refused block is still live, where it was, with all its bytes" {
  var heap = SymmetricHeap([4096, 4096, 4096])
  block = heap.allocate(heap.add_team([0, 1, 2]), 1000)
  expect heap.allocate(heap.add_team([0]), 8).offset == 1000
  for node in 1..=2 { expect heap.allocate_private(node, 2000).offset == 2096 }
  for node in 0..3 { heap.put(block, node, 0, counting(1000, 200 + node)) }

  before = heap
  match each(0..3) {
    0 => expect heap.resize(block, 2000) fails NoRoom { blockers: [0], offset: 0 }
    1 => expect heap.resize(block, 2200) fails NoRoom { blockers: [1, 2], offset: 1008 }
    else => expect heap.resize(block, 2200, may_move: false) fails NoRoom {
      blockers: [0, 1, 2],
      offset: 0,
    }
  }

  for node in 0..3 {
    expect heap.holes(node) == before.holes(node)
    expect bytes_in(heap, block, node) == counting(1000, 200 + node)
  }

  var twin = copy before
  moved = heap.resize(block, 1088)
  expect moved.offset == 1008 and moved == twin.resize(block, 1088)
  expect heap.holes(0) == [hole(0, 1000), hole(2096, 4096)]
}

test "a private block stays if it can, and otherwise takes the highest place" {
  var heap = SymmetricHeap([4096, 4096])
  _ = heap.allocate(heap.add_team([0, 1]), 1000)
  var block = heap.allocate_private(1, 800, 64)
  heap.put(block, 1, 0, "rain")
  for size in [400, 832] {
    block = heap.resize(block, size)
    expect block.offset == 3264 and heap.holes(0) == [hole(1000, 4096)]
  }

  expect heap.resize(block, 833, may_move: false) fails NoRoom { blockers: [1], offset: 3264 }
  block = heap.resize(block, 2000)
  expect block.offset == 2048 and heap.holes(0) == [hole(1000, 4096)]
  expect heap.resize(block, 3073) fails NoRoom { blockers: [1], offset: 0 }
  block = heap.resize(block, 3072)
  expect block.offset == 1024 and block.owner == :node(1)
  expect bytes_in(heap, block, 1).starts_with("rain") and heap.holes(0) == [hole(1000, 4096)]
}

test "a private block that moves is steered if the heap steers" {
  (max_detours, expected) = each((0, 3896), (8, 1800))
  var heap = SymmetricHeap([4096, 4096, 4096], max_detours)
  teams = [heap.add_team([0, 1]), heap.add_team([0, 1, 2]), heap.add_team([1, 2])]
  own = heap.allocate_private(2, 100)
  expect own.offset == 3992 and heap.allocate(teams[0], 2000).offset == 0
  expect heap.resize(own, 200).offset == expected
}

test "unwritten bytes are zero after a move, and the added part holds what was there" {
  var heap = SymmetricHeap([1 << 20, 1 << 20])
  team = heap.add_team([0, 1])
  block = heap.allocate(team, 10_000)
  _ = heap.allocate(team, 8)
  filled = heap.allocate(team, 30_000)
  for node in 0..2 { heap.put(filled, node, 0, List.filled(30_000, u8(255))) }
  heap.free(filled)
  heap.put(block, 0, 5000, "rain")

  moved = heap.resize(block, 20_000)
  var expected = List.filled(10_000, u8(0)) + List.filled(10_000, u8(255))
  expect moved.offset == 10_008 and bytes_in(heap, moved, 1) == expected
  expected[5000..5004].copy_from("rain")
  expect bytes_in(heap, moved, 0) == expected
}

test "a move leaves zeros at the old place" {
  var heap = SymmetricHeap([64])
  team = heap.add_team([0])
  block = heap.allocate(team, 4)
  _ = heap.allocate(team, 8)
  heap.put(block, 0, 0, "rain")
  expect heap.resize(block, 16).offset == 16
  successor = heap.allocate(team, 4)
  expect successor.offset == 0 and bytes_in(heap, successor, 0) == [0, 0, 0, 0]
}

// Each run is a count and a byte.
fn runs_of(runs: [(Int, Int)]) -> List<u8> {
  runs.flat_map(((count, byte)) => List.filled(count, u8(byte)))
}

test "a move clears the old place even in the added part, and on no other node" {
  var heap = SymmetricHeap([4096, 4096])
  team = heap.add_team([0, 1])
  first = heap.allocate(team, 4096)
  for node in 0..2 { heap.put(first, node, 0, runs_of([(4096, 255)])) }
  heap.free(first)
  block = heap.allocate_private(1, 800, 64)
  heap.put(block, 1, 0, runs_of([(800, 7)]))
  expect block.offset == 3264

  var twin = copy heap
  nudged = twin.resize(block, 833)
  expect nudged.offset == 3200 and bytes_in(twin, nudged, 1) == runs_of([(800, 7), (33, 0)])

  moved = heap.resize(block, 2000)
  expect moved.offset == 2048
  expect bytes_in(heap, moved, 1) == runs_of([(800, 7), (416, 255), (784, 0)])
  heap.free(moved)
  whole = heap.allocate(team, 4096)
  expect bytes_in(heap, whole, 0) == runs_of([(4096, 255)])
  expect bytes_in(heap, whole, 1)
    == runs_of([(2048, 255), (800, 7), (416, 255), (800, 0), (32, 255)])
}

test "a resize that stays or is refused clears nothing, and one that moves clears every copy" {
  var heap = SymmetricHeap([4096, 4096])
  team = heap.add_team([0, 1])
  var block = heap.allocate(team, 1000)
  expect block.offset == 0 and heap.allocate(team, 8).offset == 1000
  copies = [runs_of([(1000, 7)]), runs_of([(1000, 9)])]
  for node, bytes in copies { heap.put(block, node, 0, bytes) }
  for size in [500, 1000] {
    block = heap.resize(block, size)
    expect block.offset == 0
  }

  expect heap.resize(block, 4000) fails NoRoom { .. }
  expect heap.resize(block, 2000, may_move: false) fails NoRoom { .. }
  for node, bytes in copies { expect bytes_in(heap, block, node) == bytes }

  moved = heap.resize(block, 2000)
  successor = heap.allocate(team, 1000)
  expect moved.offset == 1008 and successor.offset == 0
  for node, bytes in copies {
    expect bytes_in(heap, moved, node)[..1000] == bytes
    expect bytes_in(heap, successor, node) == runs_of([(1000, 0)])
  }
}

test "the bytes that a block gives up stay for the next one, which it can then grow up to" {
  var heap = SymmetricHeap([4096, 4096, 4096])
  team = heap.add_team([0, 1])
  block = heap.allocate(team, 1000)
  heap.put(block, 1, 504, "snow")
  shrunk = heap.resize(block, 500)
  next = heap.allocate(team, 8)
  expect (block.offset, shrunk.offset, next.offset) == (0, 0, 504)
  expect bytes_in(heap, next, 1).starts_with("snow")
    and bytes_in(heap, next, 0)[..4] == [0, 0, 0, 0]

  refusal = refusal_of(() => heap.resize(shrunk, 505, may_move: false)) else panic("it's refused")
  expect "{refusal}" == "no room: nodes 0, 1 are in the way at offset 0"
  expect heap.resize(shrunk, 504, may_move: false).offset == 0
}
