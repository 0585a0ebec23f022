import random
import /support/helpers { bytes_in, hole, nodes_from }

// A heap has no `==`, since one of its fields is only for proofs. This compares all the others.
fn is_same(a: SymmetricHeap, b: SymmetricHeap) -> Bool {
  (a.ledger, a.guides, a.regions, a.max_detours, a.blocks)
    == (b.ledger, b.guides, b.regions, b.max_detours, b.blocks)
}

test "overlapping teams each get the lowest offset that's free on their own members" {
  var heap = SymmetricHeap([100, 100, 100, 100])
  expect heap.allocate(heap.add_team([0, 1]), 20).offset == 0
  expect heap.allocate(heap.add_team([2, 1]), 30).offset == 24
  expect heap.allocate(heap.add_team([2, 3]), 24).offset == 0
  expect heap.holes(0) == [hole(20, 100)]
  expect heap.holes(1) == [hole(20, 24), hole(54, 100)]
  expect heap.holes(2) == [hole(54, 100)]
  expect heap.holes(3) == [hole(24, 100)]
}

test "a block that doesn't fit on one member is taken from none" {
  var heap = SymmetricHeap([100, 100, 40])
  team = heap.add_team([0, 1, 2])
  before = heap
  expect heap.allocate(team, 41) fails NoRoom { blockers: [2], offset: 0 }
  expect is_same(heap, before)
  expect heap.allocate(team, 40).offset == 0
}

// Asks for a block, or frees one, and returns the answer.
fn random_call(edit heap: SymmetricHeap, teams: [Team], edit live: List<Block>, seed: Int) -> Text {
  var rng = random.new(seed)
  if rng.chance(0.5) {
    heap.free(live.swap_remove(rng.below(live.size)))
    return ""
  }

  size = 1 + rng.below(16)
  block = {
    if rng.chance(0.5) {
      heap.allocate(teams[rng.below(teams.size)], size)
    } else {
      heap.allocate_private(rng.below(16), size)
    }
  } catch NoRoom(refusal) {
    return "{refusal}"
  }

  live.push(block)
  "{block.offset}"
}

fn has_a_pool(heap: SymmetricHeap) -> Bool {
  heap.ledger.pool_of_team.any(pool => pool is not none)
}

test "refusals that cost a heap its pools change no later answer" {
  var heap = SymmetricHeap(List.filled(16, Size(8000)), max_detours: each(0, 8))
  teams = [16, 8, 2].map(count => heap.add_team(nodes_from(0, count)))
  var live = List.filled_by(1000, n => heap.allocate(teams[n % 2], 8))
  var twin = copy heap, twin_live = copy live
  while has_a_pool(heap) {
    expect heap.allocate(teams[1], 8) fails NoRoom { .. }
    expect heap.allocate(teams[2], 8) fails NoRoom { .. }
    expect heap.allocate_private(0, 8) fails NoRoom { .. }
  }

  for seed in 0..1000 {
    expect random_call(edit heap, teams, edit live, seed)
      == random_call(edit twin, teams, edit twin_live, seed)
  }

  expect live == twin_live and twin.ledger.pool_of_team == [0, 1, none]
  for node in 0..16 { expect heap.holes(node) == twin.holes(node) }
}

test "refusals that cost a heap its crowded pools change no later answer" {
  var heap = SymmetricHeap(List.filled(16, Size(8000)), max_detours: each(0, 8))
  teams = List.filled_by(16, first => heap.add_team(List.filled_by(9, at => (first + at) % 16)))
  var live = List.filled_by(1000, n => heap.allocate(teams[n % 16], 8))
  var twin = copy heap, twin_live = copy live
  while has_a_pool(heap) {
    expect heap.allocate(teams[0], 8) fails NoRoom { .. }
    expect heap.resize(live[0], 80) fails NoRoom { .. }
  }

  for seed in 0..1000 {
    expect random_call(edit heap, teams, edit live, seed)
      == random_call(edit twin, teams, edit twin_live, seed)
  }

  expect live == twin_live and twin.ledger.pool_of_team.all(pool => pool is not none)
  for node in 0..16 { expect heap.holes(node) == twin.holes(node) }
}

test "a block is put back even if its refused resize costs the heap its pools" {
  var heap = SymmetricHeap(List.filled(16, Size(8 + 16_000)))
  teams = [16, 8].map(count => heap.add_team(nodes_from(0, count)))
  block = heap.allocate(teams[each(0, 1)], 8)

  // Each pool has holes of the size that's asked for, so a refusal has to step through them all.
  for n in 0..1000 { _ = heap.allocate(teams[n % 2], 16) }
  before = heap
  while has_a_pool(heap) { expect heap.resize(block, 16) fails NoRoom { .. } }

  expect heap.blocks == before.blocks
  for node in 0..16 { expect heap.holes(node) == before.holes(node) }
  heap.free(block)
  expect heap.holes(0) == [block.span()]
}

test "clearing the place that a refusal names lets the block in" {
  var heap = SymmetricHeap([64, 64, 64])
  team = heap.add_team([0, 1, 2])
  low = heap.allocate(heap.add_team([0, 1]), 32)
  _ = heap.allocate(heap.add_team([0, 2]), 32)
  expect heap.allocate(team, 32) fails NoRoom { blockers: [0, 1], offset: 0 }
  heap.free(low)
  expect heap.allocate(team, 32).offset == 0
}

test "a refusal names members past the 64th, and not those 64 places before them" {
  var heap = SymmetricHeap(List.filled(140, Size(8)))
  world = heap.add_team(nodes_from(0, 140))
  _ = heap.allocate(heap.add_team([3, 70, 71, 72, 73, 74, 75, 139]), 8)
  expect heap.allocate(world, 8) fails NoRoom {
    blockers: [3, 70, 71, 72, 73, 74, 75, 139],
    offset: 0,
  }
}

test "a refusal reads as a sentence" {
  expect "{NoRoom { blockers: [3], offset: 64 }}" == "no room: node 3 is in the way at offset 64"
  expect "{NoRoom { blockers: [1, 4], offset: 0 }}"
    == "no room: nodes 1, 4 are in the way at offset 0"
}

test "a private block leaves alone the only space that its node's team could share" {
  var heap = SymmetricHeap([200, 200, 200], max_detours: 8)
  left = heap.add_team([0, 1])
  _ = heap.allocate(heap.add_team([1, 2]), 104)
  expect heap.allocate_private(0, 96).offset == 8
  expect heap.allocate(left, 96).offset == 104
}

// Places a private block during a pair's phase, and returns its offset and the team of all nodes.
fn run_phase(edit heap: SymmetricHeap) -> (Size, Team) {
  teams = [heap.add_team([0, 1]), heap.add_team([0, 1, 2]), heap.add_team([1, 2])]
  shared = heap.allocate(teams[0], 2000)
  own = heap.allocate_private(2, 100)
  heap.free(shared)
  (own.offset, teams[1])
}

test "by default a private block stays at the top, out of the way of a later phase" {
  var heap = SymmetricHeap([4096, 4096, 4096])
  (offset, world) = run_phase(edit heap)
  expect offset == 3992 and heap.allocate(world, 3000).offset == 0
}

test "a steered private block can be in the way of a later phase" {
  var heap = SymmetricHeap([4096, 4096, 4096], max_detours: 8)
  (offset, world) = run_phase(edit heap)
  expect offset == 1896
  expect heap.allocate(world, 3000) fails NoRoom { blockers: [2], offset: 0 }
}

test "a team of one has nobody to share with, so it doesn't steer private blocks" {
  var heap = SymmetricHeap([200, 104], max_detours: 8)
  _ = heap.add_team([1])
  _ = heap.allocate(heap.add_team([0]), 8)
  _ = heap.add_team([0, 1])
  expect heap.allocate_private(1, 8).offset == 0
}

test "a private block is refused only when its node has no room" {
  var heap = SymmetricHeap([100, 100], max_detours: 8)
  _ = heap.add_team([0, 1])
  heap.free(heap.allocate_private(0, 100))
  expect heap.allocate_private(0, 61, 1).offset == 39
  expect heap.allocate_private(0, 40) fails NoRoom { blockers: [0], offset: 0 }
  expect heap.allocate_private(2, 8) fails Misuse.unknown_node(2)
  expect heap.allocate_private(0, 0) fails Misuse.bad_size(0)
}

test "freeing a block twice doesn't free the one that took its place" {
  var heap = SymmetricHeap([64, 64])
  team = heap.add_team([0, 1])
  first = heap.allocate(team, 16)
  heap.free(first)
  second = heap.allocate(team, 16)
  expect second.offset == first.offset and heap.is_live(second) and not heap.is_live(first)
  expect heap.free(first) fails :unknown_block
  expect heap.holes(1) == [hole(16, 64)]
}

test "a team needs members that exist, once each" {
  var heap = SymmetricHeap([64, 64])
  expect heap.add_team([]) fails :empty_team
  expect heap.add_team([0, 2]) fails :unknown_node(2)
  expect heap.add_team([-1]) fails :unknown_node(-1)
  expect heap.add_team([1, 0, 1]) fails :repeated_member(1)
  team = heap.add_team([1, 0])
  expect heap.members(team) == [0, 1]

  var other = SymmetricHeap([64, 64])
  expect other.allocate(team, 8) fails Misuse.unknown_team
  expect other.members(team) fails :unknown_team
  expect other.free(heap.allocate(team, 8)) fails :unknown_block
}

test "a size or an alignment that's out of range is refused" {
  var heap = SymmetricHeap([64])
  team = heap.add_team([0])
  for size in [0, -1, (1 << 56) + 1, Int.min_value(), Int.max_value()] {
    expect heap.allocate(team, size) fails Misuse.bad_size(size)
  }

  for alignment in [0, -8, 24, 1 << 57, Int.min_value()] {
    expect heap.allocate(team, 8, alignment) fails Misuse.bad_alignment(alignment)
  }
}

test "the largest regions can be used to their last byte" {
  var heap = SymmetricHeap([1 << 56, 1 << 56])
  team = heap.add_team([0, 1])
  heap.free(heap.allocate(team, 1 << 56, 1 << 56))
  _ = heap.allocate(team, (1 << 56) - 1)
  expect heap.allocate(team, 1, 2) fails NoRoom { blockers: [0, 1], offset: 0 }
  expect heap.allocate(team, 1, 1).offset == (1 << 56) - 1
  expect heap.holes(0).is_empty()
}

test "each member has its own copy of a block" {
  var heap = SymmetricHeap([64, 64, 64])
  block = heap.allocate(heap.add_team([0, 2]), 4)
  heap.put(block, 0, 0, "rain")
  heap.put(block, 2, 0, "snow")
  heap.put(block, 2, 1, "l")
  expect bytes_in(heap, block, 0) == "rain".bytes and bytes_in(heap, block, 2) == "slow".bytes
}

test "a transfer has to stay inside a block that's on that node" {
  var heap = SymmetricHeap([64, 64, 64, 64], max_detours: 8), two = [u8(7); 2]
  block = heap.allocate(heap.add_team([0, 2]), 4)
  own = heap.allocate_private(1, 4)
  before = heap
  for at in [-1, 3, Int.min_value(), Int.max_value()] {
    expect heap.put(block, 0, at, "ab") fails :outside_block
    expect heap.get(block, 0, at, edit two) fails :outside_block
  }

  expect heap.put(block, 1, 0, "ab") fails :not_on_node(1)
  expect heap.put(block, 3, 0, "ab") fails :not_on_node(3)
  expect heap.put(own, 0, 0, "ab") fails :not_on_node(0)
  expect heap.put(block, 4, 0, "ab") fails :unknown_node(4)
  expect heap.put(block, 0, 4, "") succeeds
  expect is_same(heap, before) and two == [7, 7]
  heap.free(block)
  expect heap.put(block, 0, 0, "ab") fails :unknown_block
  expect heap.get(block, 0, 0, edit two) fails :unknown_block
}

test "a large team's block can't be reached on a node outside the team" {
  var heap = SymmetricHeap(List.filled(9, Size(4)), max_detours: 8)
  block = heap.allocate(heap.add_team([0, 1, 2, 3, 4, 5, 6, 7]), 4)
  own = heap.allocate_private(8, 4)
  expect heap.ledger.pool_count() == 1 and own.offset == block.offset
  heap.put(own, 8, 0, "mine")
  heap.put(block, 7, 0, "ours")

  var two = [u8(7); 2]
  expect heap.put(block, 8, 0, "ab") fails :not_on_node(8)
  expect heap.get(block, 8, 0, edit two) fails :not_on_node(8)
  expect two == [7, 7]
    and bytes_in(heap, own, 8) == "mine".bytes
    and bytes_in(heap, block, 7) == "ours".bytes
}

test "a heap refuses the teams and blocks of one with another id, though they had like calls" {
  var a = SymmetricHeap([4096, 4096, 4096], id: 1), b = SymmetricHeap([4096, 4096, 4096], id: 2)
  a_team = a.add_team([0, 1])
  x = a.allocate(a_team, 1000)
  y = b.allocate(b.add_team([1, 2]), 1000)
  expect x.offset == 0 and y.offset == 0
  b.put(y, 2, 0, "rain")

  var four = [u8(7); 4]
  expect not b.is_live(x)
  expect b.put(x, 2, 0, "snow") fails :unknown_block
  expect b.get(x, 2, 0, edit four) fails :unknown_block
  expect b.free(x) fails :unknown_block
  expect b.allocate(a_team, 8) fails Misuse.unknown_team
  expect b.members(a_team) fails :unknown_team
  expect b.is_live(y) and bytes_in(b, y, 2).starts_with("rain") and four == [7; 4]
  expect b.holes(2) == [hole(1000, 4096)] and a.is_live(x)

  :team(owner) = x.owner else panic("x is a team's")
  expect a.allocate(owner, 8).offset == 1000
  expect b.allocate(owner, 8) fails Misuse.unknown_team

  var twin = copy a
  expect twin.free(x) succeeds
  expect a.is_live(x) and not twin.is_live(x)
}

test "any two ids that differ keep private blocks apart too, and the default is 0" (id: Int) {
  var plain = SymmetricHeap([64]), other = SymmetricHeap([64], id: id)
  (own, theirs) = (plain.allocate_private(0, 8), other.allocate_private(0, 8))
  expect plain.is_live(theirs) == (id == 0) and other.is_live(own) == (id == 0)
}
