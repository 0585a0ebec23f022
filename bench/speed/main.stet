// Times the package on a grid of nodes and on badly fragmented heaps.

import random
import symheap { Block, SymmetricHeap, Team }

type Kind = private | line | world

// A square of nodes, with a team for each row and each column, and one for them all.
type Grid { heap: SymmetricHeap, node_count: Size, lines: List<Team>, world: Team }

fn Grid.new(side: Size, region_size: Size) -> Grid {
  var heap = SymmetricHeap(List.filled(side * side, region_size), max_detours: 8)
  var lines = List<Team>()
  world = heap.add_team(List.filled_by(side * side, node => node))
  for line in 0..side {
    lines.push(heap.add_team(List.filled_by(side, at => line * side + at)))
    lines.push(heap.add_team(List.filled_by(side, at => at * side + line)))
  }

  Grid { heap, node_count: side * side, lines, world }
}

fn random_kind(edit rng: random.Rng) -> Kind {
  match rng.below(100) {
    0 => :world
    1..=19 => :line
    else => :private
  }
}

fn Grid.allocate(edit self, kind: Kind, edit rng: random.Rng) -> Block {
  size = 64 + rng.below(64 << rng.below(11))
  match kind {
    :private => @heap.allocate_private(rng.below(@node_count), size, 64)
    :line => @heap.allocate(@lines[rng.below(@lines.size)], size, 64)
    :world => @heap.allocate(@world, size, 64)
  }
}

type Tally { calls: Int = 0, time: Duration = 0s }

fn Tally.add(edit self, start: MonotonicTime) {
  @time += Clock.monotonic() - start
  @calls += 1
}

fn Tally.mean(self) -> Text {
  "{(@time.float_seconds() * 1e6 / F64(@calls)).to_fixed(2)} us"
}

// Keeps a steady number of blocks, and replaces them at random.
fn churn(block_count: Size) {
  var grid = Grid(32, 1 << 32), rng = random.new(1)
  var live = List<(Kind, Block)>()
  for _ in 0..block_count {
    kind = random_kind(edit rng)
    live.push((kind, grid.allocate(kind, edit rng)))
  }

  var allocating = [Tally {}; 3], freeing = [Tally {}; 3]
  for _ in 0..100_000 {
    at = rng.below(live.size)
    (kind, block) = live[at]
    var start = Clock.monotonic()
    grid.heap.free(block)
    freeing[Int(kind)].add(start)
    start = Clock.monotonic()
    live[at] = (kind, grid.allocate(kind, edit rng))
    allocating[Int(kind)].add(start)
  }

  Console.print(
    "1,024 nodes, {block_count.with_commas()} blocks, {grid.heap.holes(0).size} holes on node 0"
  )
  for at, kind in Kind.all {
    Console.print(
      "  {kind.name.pad_end(8)} allocate {allocating[at].mean()}, free {freeing[at].mean()}"
    )
  }
}

// Leaves a node with `count` holes of `size` bytes, one every 128 bytes from `first`.
fn perforate(edit heap: SymmetricHeap, node: Int, count: Int, first: Int, size: Int) {
  alone = heap.add_team([node])
  if first > 0 { _ = heap.allocate(alone, first, 1) }
  var doomed = List<Block>()
  for _ in 0..count {
    doomed.push(heap.allocate(alone, size, 1))
    _ = heap.allocate(alone, 128 - size, 1)
  }

  for block in doomed { heap.free(block) }
}

fn time_search(title: Str, edit heap: SymmetricHeap, nodes: [Int], size: Int, alignment: Int) {
  team = heap.add_team(nodes)
  var tally = Tally {}
  while tally.time < 200ms {
    start = Clock.monotonic()
    heap.free(heap.allocate(team, size, alignment)) catch symheap.NoRoom(_) {}
    tally.add(start)
  }

  Console.print("  {title.pad_end(48)} {tally.mean()}")
}

fn fragmented() {
  count = 1_000_000
  var heap = SymmetricHeap(List.filled(1024, Size(count * 128 + 4096)), max_detours: 8)
  perforate(edit heap, 0, count, 1, 63)
  perforate(edit heap, 1, count, 65, 63)
  _ = heap.allocate(heap.add_team([2]), count * 128)

  Console.print("Nodes 0 and 1 have a million holes each, which never line up")
  time_search("the holes are too short", edit heap, [0, 1], 64, 1)
  time_search("the holes have no aligned offset", edit heap, [0, 1], 8, 64)
  time_search("a third member has one block across them all", edit heap, [0, 1, 2], 8, 8)
  time_search("each hole has to be tried", edit heap, [0, 1], 8, 8)
  most = List.filled_by(1024, node => node).filter(node => node != 2)
  time_search("the same, in a team of 1,023", edit heap, most, 8, 8)
  _ = heap.allocate(heap.add_team([0, 1]), 3968, 128)
  _ = heap.allocate_private(0, 127, 1)
  time_search("the same, ending in a refusal", edit heap, [0, 1], 8, 8)
}

fn main() {
  churn(10_000)
  churn(100_000)
  fragmented()
}
