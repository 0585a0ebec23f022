// A large team takes many blocks, before and after other calls free or hand over theirs. Those
// mustn't stall it, and each whole run has to take under 2 s. bystanders.stet draws more such
// loads.

import symheap { SymmetricHeap, Team }
import /support/helpers { ensure, nodes_from }
import /support/timing { Deadline, Report }

const time_limit = 2s
const region_size: Size = 1 << 30

// A team takes `count` of these blocks before the other calls, and more after them.
type Blocks { count: Int, size: Int, alignment: Int = 8 }

type Run { heap: SymmetricHeap, deadline: Deadline }

fn Run.new(node_count: Size) -> Run {
  deadline = Deadline(time_limit)
  Run { heap: SymmetricHeap(List.filled(node_count, region_size)), deadline }
}

// Takes the team's blocks from number `first` on, which have to follow one another from offset 0.
fn Run.fill(edit self, team: Team, blocks: Blocks, first: Int, count: Int) {
  for n in first..first + count {
    offset = @heap.allocate(team, blocks.size, blocks.alignment).offset
    ensure(offset == n * blocks.size.round_up(blocks.alignment), "a block takes the lowest offset")
    @deadline.check()
  }
}

// Each node in turn takes some private arrays, and then they're all freed.
fn work_arrays(node_count: Size, blocks: Blocks, arrays_per_node: Size) {
  var run = Run(node_count)
  world = run.heap.add_team(nodes_from(0, node_count))
  run.fill(world, blocks, 0, blocks.count)
  work = List.filled_by(
    node_count * arrays_per_node,
    n => run.heap.allocate_private(n / arrays_per_node, 4096),
  )

  for array in work {
    run.heap.free(array)
    run.deadline.check()
  }

  run.fill(world, blocks, blocks.count, blocks.count)
}

// One private array keeps coming and going, on a node that's also in a pair.
fn one_array(node_count: Size, blocks: Blocks) {
  var run = Run(node_count)
  world = run.heap.add_team(nodes_from(0, node_count))
  run.fill(world, blocks, 0, blocks.count)
  _ = run.heap.add_team([0, 1])
  for _ in 0..100_000 {
    run.heap.free(run.heap.allocate_private(0, 4096))
    run.deadline.check()
  }

  run.fill(world, blocks, blocks.count, blocks.count)
}

// A private block follows a storm across a grid, and is handed to a new team at each step.
fn storm(grid_side: Size, blocks: Blocks, storm_side: Size) {
  var run = Run(grid_side * grid_side)
  world = run.heap.add_team(nodes_from(0, grid_side * grid_side))
  run.fill(world, blocks, 0, blocks.count)
  var block = run.heap.allocate_private(0, 1 << 20)
  places = grid_side - storm_side + 1
  for step in 0..2000 {
    corner = step / places % places * grid_side + step % places
    square =
      nodes_from(0, storm_side).flat_map(row => nodes_from(corner + row * grid_side, storm_side))
    block = run.heap.hand_over(block, run.heap.add_team(square))
    ensure(block.offset == 1_072_693_248, "a block keeps its offset")
    run.deadline.check()
  }

  run.fill(world, blocks, blocks.count, 10_000)
}

// A long block drifts over the lower half of the nodes, while the upper half has many blocks.
fn beside_the_ocean(node_count: Size, blocks: Blocks, storm_size: Size) {
  var run = Run(node_count)
  _ = run.heap.add_team(nodes_from(0, node_count))
  ocean = run.heap.add_team(nodes_from(node_count / 2, node_count / 2))
  storms = List.filled_by(101, first => run.heap.add_team(nodes_from(first, storm_size)))
  run.fill(ocean, blocks, 0, blocks.count)
  var block = run.heap.allocate(storms[0], 1 << 27)
  for team in storms[1..] {
    block = run.heap.hand_over(block, team)
    ensure(block.offset == 0, "a block keeps its offset")
    run.deadline.check()
  }

  run.fill(ocean, blocks, blocks.count, 10_000)
}

fn main() -> u8 {
  var report = Report()
  padded = Blocks { count: 100_000, size: 1004 }
  report.run("75 arrays a node", () => work_arrays(1024, padded, 75))
  report.run("with no padding", () => work_arrays(1024, Blocks { ..padded, size: 1000 }, 75))
  report.run("one array", () => one_array(1024, padded))
  report.run("8,192 nodes", () => work_arrays(8192, Blocks { ..padded, count: 10_000 }, 1))
  report.run("a storm", () => storm(32, padded, 8))
  report.run("beside the ocean", () => beside_the_ocean(4096, padded, 9))
  report.exit_code()
}
