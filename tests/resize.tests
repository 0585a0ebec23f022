// Resizes blocks in small heaps whose answers were worked out by hand.

import symheap { Block, Misuse, NoRoom, Span, SymmetricHeap }

fn hole(start: Size, end: Size) -> Span { Span { start, end } }

test "a block that fits where it is stays there, and the old one is dead" {
  var heap = SymmetricHeap([4096, 4096, 4096]), four = [u8(0); 4]
  team = heap.add_team([0, 1])
  first = heap.allocate(team, 1000)
  grown = heap.resize(first, 3000)
  expect grown.offset == 0 and grown.size == 3000 and grown.owner == :team(team)
  expect heap.holes(0) == [hole(3000, 4096)] and heap.holes(2) == [hole(0, 4096)]

  expect not heap.is_live(first)
  expect heap.free(first) fails :unknown_block
  expect heap.get(first, 0, 0, edit four) fails :unknown_block
  expect heap.put(first, 0, 0, "rain") fails :unknown_block
  expect heap.resize(first, 1000) fails Misuse.unknown_block

  same = heap.resize(grown, 3000)
  expect same.offset == 0 and heap.is_live(same) and not heap.is_live(grown)
  shrunk = heap.resize(same, 500)
  expect shrunk.offset == 0 and heap.holes(1) == [hole(500, 4096)]
}

test "a resize refuses a bad size, and a block from a heap with another id" {
  var heap = SymmetricHeap([4096, 4096, 4096]), other = SymmetricHeap([4096, 4096, 4096], id: 1)
  block = heap.allocate(heap.add_team([0, 1]), 500)
  theirs = other.allocate(other.add_team([0, 1]), 500)
  for size in [0, -1, (1 << 56) + 1, Int.min_value(), Int.max_value()] {
    expect heap.resize(block, size) fails Misuse.bad_size(size)
  }

  expect other.resize(block, 8) fails Misuse.unknown_block
  expect other.resize(block, 0) fails Misuse.unknown_block
  expect heap.is_live(block) and other.is_live(theirs) and other.holes(0) == [hole(500, 4096)]
}

test "a block can grow to the end of the largest region, and no further" {
  count = each(2, 8)
  var heap = SymmetricHeap(List.filled(count, Size(1 << 56)))
  team = heap.add_team(List.filled_by(count, node => node))
  _ = heap.allocate(team, 8)
  block = heap.allocate(team, 8)
  expect heap.resize(block, 1 << 56) fails NoRoom { blockers: heap.members(team), offset: 8 }
  expect heap.resize(block, (1 << 56) - 8).offset == 8 and heap.holes(1).is_empty()
}
