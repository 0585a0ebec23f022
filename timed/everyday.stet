// Has a large team take many blocks, with everyday calls by others in between. Each whole run has
// to take under 2 s.

import symheap { SymmetricHeap, Team }

const time_limit = 2s
const region_size: Size = 1 << 30

type OutOfTime {}

// A team takes `count` of these blocks before the other calls, and more after them.
type Blocks { count: Int, size: Int, alignment: Int = 8 }

type Run { heap: SymmetricHeap, deadline: MonotonicTime }

fn ensure(holds: Bool, rule: Str) {
  if not holds { panic("broken: {rule}") }
}

fn nodes_from(first: Int, count: Size) -> List<Int> { List.filled_by(count, at => first + at) }

fn Run.new(node_count: Size) -> Run {
  deadline = Clock.monotonic() + time_limit
  Run { heap: SymmetricHeap(List.filled(node_count, region_size)), deadline }
}

fn Run.check_time(self) {
  if Clock.monotonic() > @deadline { fail OutOfTime {} }
}

// Takes the team's blocks from number `first` on, which have to follow one another from offset 0.
fn Run.fill(edit self, team: Team, blocks: Blocks, first: Int, count: Int) {
  for n in first..first + count {
    offset = @heap.allocate(team, blocks.size, blocks.alignment).offset
    ensure(offset == n * blocks.size.round_up(blocks.alignment), "a block takes the lowest offset")
    @check_time()
  }
}

// Each node in turn takes some private arrays, and then they're all freed.
fn work_arrays(node_count: Size, blocks: Blocks, arrays_per_node: Size) {
  var run = Run(node_count)
  world = run.heap.add_team(nodes_from(0, node_count))
  run.fill(world, blocks, 0, blocks.count)
  work = List.filled_by(
    node_count * arrays_per_node,
    n => run.heap.allocate_private(n / arrays_per_node, 4096),
  )

  for array in work {
    run.heap.free(array)
    run.check_time()
  }

  run.fill(world, blocks, blocks.count, blocks.count)
}

// One private array keeps coming and going, on a node that's also in a pair.
fn one_array(node_count: Size, blocks: Blocks) {
  var run = Run(node_count)
  world = run.heap.add_team(nodes_from(0, node_count))
  run.fill(world, blocks, 0, blocks.count)
  _ = run.heap.add_team([0, 1])
  for _ in 0..100_000 {
    run.heap.free(run.heap.allocate_private(0, 4096))
    run.check_time()
  }

  run.fill(world, blocks, blocks.count, blocks.count)
}

// Returns 1 if the load ran out of time, and otherwise 0.
fn count_slow(name: Str, load: fn() fails OutOfTime | symheap.NoRoom | symheap.Misuse) -> Int {
  load() catch OutOfTime(_) {
    Console.print("{name}: out of time")
    return 1
  }

  0
}

fn reported_loads() -> Int {
  padded = Blocks { count: 100_000, size: 1004 }
  count_slow("75 arrays a node", () => work_arrays(1024, padded, 75))
    + count_slow("with no padding", () => work_arrays(1024, Blocks { ..padded, size: 1000 }, 75))
    + count_slow("one array", () => one_array(1024, padded))
    + count_slow("8,192 nodes", () => work_arrays(8192, Blocks { ..padded, count: 10_000 }, 1))
}

fn main() -> u8 {
  if reported_loads() > 0 { 1 } else { 0 }
}
