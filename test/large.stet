// Runs the package at sizes that the other tests don't reach.

import random
import symheap { Block, NoRoom, Span, SymmetricHeap }
import /support/helpers { ensure, nodes_from }
import /support/timing { Deadline, Report }

// Each block leaves a hole that's long enough for the next, but misaligned. A search that tried
// those one by one would look at 10^11 of them in all.
fn padded_blocks() {
  var heap = SymmetricHeap([1 << 40, 1 << 40])
  team = heap.add_team([0, 1])
  for n in 0..500_000 {
    ensure(heap.allocate(team, 100, 4096).offset == n * 4096, "a block takes the lowest offset")
  }
}

// A pair's blocks alternate with a large team's. A search that kept stepping from one kind to the
// other would take 10^11 steps in all.
fn alternating_blocks() {
  var heap = SymmetricHeap(List.filled(16, Size(1 << 30)))
  teams = [heap.add_team(nodes_from(0, 16)), heap.add_team([0, 1])]
  for n in 0..500_000 {
    ensure(heap.allocate(teams[n % 2], 64).offset == n * 64, "a block takes the lowest offset")
  }
}

// Node 0 is full, node 1 has room only where most have none, and the rest agree with each other.
fn huge_team() {
  count = 65_536
  var heap = SymmetricHeap(List.filled(count, Size(16)), max_detours: 8)
  world = heap.add_team(nodes_from(0, count))
  _ = heap.allocate(heap.add_team(nodes_from(2, count - 2)), 8)
  _ = heap.allocate_private(0, 16)
  _ = heap.allocate_private(1, 8)
  _ = heap.allocate(world, 8) catch NoRoom(refusal) {
    ensure(refusal == NoRoom { blockers: [0, 1], offset: 8 }, "the fewest members are named")
    return
  }

  panic("a team with a full member got a block")
}

// Node 0 is paired with every other, as a node that writes the output is. This takes well under a
// second, unless each new pair is compared with all the earlier ones.
fn paired_with_all() {
  count = 65_536
  var heap = SymmetricHeap(List.filled(count, Size(16)))
  var deadline = Deadline(10s)
  for node in 1..count {
    _ = heap.add_team([0, node])
    deadline.check()
  }
}

// A pair replaces its block, beside a team of all nodes that has none. This takes well under a
// second, unless each `free` keeps looking at every node.
fn pair_in_huge_team() {
  count = 65_536
  var heap = SymmetricHeap(List.filled(count, Size(64)))
  _ = heap.add_team(nodes_from(0, count))
  pair = heap.add_team([0, 1])
  var deadline = Deadline(10s)
  for _ in 0..1_000_000 {
    heap.free(heap.allocate(pair, 64))
    deadline.check()
  }
}

// Two large teams fill node 7 by turns, and its partner replaces a long private block. This takes
// well under a second, unless steering keeps stepping through node 7's blocks.
fn private_beside_full_node() {
  block_count = 200_000
  var heap = SymmetricHeap(List.filled(16, Size(block_count * 64)), max_detours: 8)
  teams = [0, 7].map(first => heap.add_team(nodes_from(first, 8)))
  _ = heap.add_team([7, 15])
  for n in 0..block_count { _ = heap.allocate(teams[n % 2], 64) }

  var deadline = Deadline(10s)
  for _ in 0..100_000 {
    heap.free(heap.allocate_private(15, block_count * 32))
    deadline.check()
  }
}

// On each node, the live blocks and the holes have to tile the region, with no gap or overlap.
fn ensure_tiling(heap: SymmetricHeap, live: [Block], node_count: Size, region_size: Size) {
  var spans = List.filled_by(node_count, node => heap.holes(node))
  for block in live {
    match block.owner {
      :team(team) => for node in heap.members(team) { spans[node].push(block.span()) }
      :node(node) => spans[node].push(block.span())
    }
  }

  for edit tiles in spans {
    tiles.sort_by_int(tile => tile.start)
    var end = 0
    for tile in tiles {
      ensure(tile.start == end, "each byte is in one block or one hole")
      end = tile.end
    }

    ensure(end == region_size, "no space is lost")
  }
}

// Rows and columns of 1,024 nodes allocate until they're full, and carry on around the refusals.
fn busy_grid() {
  side = 32
  node_count = side * side
  region_size = 1 << 22
  var heap = SymmetricHeap(List.filled(node_count, Size(region_size)), max_detours: 8)
  rows = List.filled_by(side, row => heap.add_team(nodes_from(row * side, side)))
  columns =
    List.filled_by(side, column => heap.add_team(List.filled_by(side, at => at * side + column)))
  teams = rows + columns

  var rng = random.new(1), live = List<Block>(), refusals = 0
  for _ in 0..300_000 {
    if rng.below(3) == 0 and not live.is_empty() {
      heap.free(live.swap_remove(rng.below(live.size)))
      continue
    }

    size = 1 + rng.below(16 << rng.below(12))
    alignment = 1 << rng.below(9)
    block = {
      if rng.chance(0.5) {
        heap.allocate(teams[rng.below(teams.size)], size, alignment)
      } else {
        heap.allocate_private(rng.below(node_count), size, alignment)
      }
    } catch NoRoom(_) {
      refusals += 1
      continue
    }

    live.push(block)
  }

  ensure(refusals > 0, "the test fills the heap")
  ensure_tiling(heap, live, node_count, region_size)
  for block in live { heap.free(block) }
  for node in 0..node_count {
    ensure(heap.holes(node) == [Span { start: 0, end: region_size }], "freed blocks join up again")
  }
}

fn main() -> u8 {
  var report = Report()
  padded_blocks()
  alternating_blocks()
  huge_team()
  report.run("adding a node's many pairs", () => paired_with_all())
  report.run("a pair inside a huge team", () => pair_in_huge_team())
  report.run("a private block beside a full node", () => private_beside_full_node())
  busy_grid()
  report.exit_code()
}
