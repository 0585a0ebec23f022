// Large teams that overlap, as they do for a halo exchange. Each whole run has to take under 2 s
// and 200 MB.

import random
import symheap { Block, SymmetricHeap, Team }
import unix { Process }
import /support/helpers { ensure, nodes_from }

const time_limit = 2s
const memory_limit = 200_000_000
const region_size: Size = 1 << 30
const block_count = 60_000

pub type OutOfTime {}

pub type Run { pub heap: SymmetricHeap, teams: List<Team>, deadline: Duration, calls: Int = 0 }

// The CPU time so far, which doesn't count waiting for other scripts, and the peak memory.
type Usage { time: Duration, memory: Int }

fn usage() -> Usage {
  :ok(user, system, memory) = Process.resource_usage() else panic("a process can read its usage")
  Usage { time: Duration.from_ms((user + system) / 1000), memory }
}

// Returns the square that's centered on each node of a grid, which wraps around at its edges.
pub fn squares(grid_side: Size, side: Size) -> List<List<Size>> {
  List.filled_by(grid_side * grid_side, center => List.filled_by(side * side, at => {
    row = center / grid_side + at / side - side / 2
    column = center % grid_side + at % side - side / 2
    row.floor_mod(grid_side) * grid_side + column.floor_mod(grid_side)
  }))
}

pub fn Run.new(node_count: Size, members: [List<Size>]) -> Run {
  deadline = usage().time + time_limit
  var heap = SymmetricHeap(List.filled(node_count, region_size))
  teams = members.map(nodes => heap.add_team(nodes))
  Run { heap, teams, deadline }
}

pub fn Run.allocate(edit self, turn: Int, size: Int) -> Block {
  @calls += 1
  if @calls % 100 == 0 and usage().time > @deadline { fail OutOfTime {} }
  @heap.allocate(@teams[turn % @teams.size], size)
}

fn Run.by_turns(edit self, size: Int) -> List<Block> {
  List.filled_by(block_count, n => @allocate(n, size))
}

fn filled_and_replaced() {
  var run = Run(64, squares(8, 5))
  var blocks = run.by_turns(200)
  for n, block in blocks {
    ensure(block.offset == 200 * n, "a block takes the lowest offset")
  }

  for k in 0..20_000 {
    n = 7919 * k % block_count
    run.heap.free(blocks[n])
    blocks[n] = run.allocate(n, 200)
    ensure(blocks[n].offset == 200 * n, "a block takes the offset that was just freed")
  }
}

// In these, teams that are far enough apart share an offset.
fn spread_out(grid_side: Size, side: Size, size: Int, first: [Int], last: Int) {
  var run = Run(grid_side * grid_side, squares(grid_side, side))
  offsets = run.by_turns(size).map(block => Int(block.offset))
  ensure(
    offsets[..first.size] == first and offsets.last() == last,
    "a block takes the lowest offset",
  )
}

fn with_a_team_of_all() {
  var run = Run(25, squares(5, 3) + [nodes_from(0, 25)])
  for n, block in run.by_turns(1004) {
    ensure(block.offset == 1008 * n, "a block takes the lowest offset")
  }
}

fn mixed_sizes() {
  var run = Run(64, squares(8, 5)), end = 0
  for n in 0..block_count {
    block = run.allocate(n, 8 * (1 + n % 375))
    ensure(block.offset == end, "a block starts where the one before it ends")
    end += block.size
  }

  ensure(end == 90_237_000 + 3000, "the last block is at 90,237,000")
}

// A block that was taken or freed, with a bit for each of its nodes.
type Call { nodes: u32, offset: Int, is_free: Bool = false }

fn random_teams(seed: Int) {
  var rng = random.new(seed), live = List<(Block, u32)>(), calls = List<Call>()
  members = List.filled_by(100, _ => rng.sample(nodes_from(0, 32), 8 + rng.below(9)))
  var run = Run(32, members)
  for n in 0..50_000 {
    if n >= 40_000 {
      (freed, nodes) = live.swap_remove(rng.below(live.size))
      run.heap.free(freed)
      calls.push(Call { nodes, offset: freed.offset, is_free: true })
    }

    team = rng.below(members.size)
    (block, nodes) = (run.allocate(team, 1004), u32(members[team].sum(node => 1 << node)))
    live.push((block, nodes))
    calls.push(Call { nodes, offset: block.offset })
  }

  // Each block starts at a multiple of 1,008, so it's enough to know who uses each such place.
  var users = List.filled(50_000, u32(0))
  for call in calls {
    lowest = if call.is_free { none } else { users.find_where(used => (used & call.nodes) == 0) }
    ensure(
      lowest is not some(place) or call.offset == 1008 * place,
      "a block takes the lowest offset",
    )
    users[call.offset / 1008] ^= call.nodes
  }
}

// Returns 1 if the load ran out of time, and otherwise 0.
pub fn count_slow(name: Str, load: fn() fails OutOfTime | symheap.NoRoom | symheap.Misuse) -> Int {
  load() catch OutOfTime(_) {
    Console.print("{name}: out of time")
    return 1
  }

  ensure(usage().memory < memory_limit, "a load takes under 200 MB")
  0
}

fn reported_loads() -> Int {
  first_of_nine = [0, 200, 400, 0, 200, 400, 600, 800, 1000, 600]
  first_of_25 = [0, 1008, 2016, 3024, 4032, 0]
  count_slow("filled and replaced", () => filled_and_replaced())
    + count_slow("teams of nine", () => spread_out(8, 3, 200, first_of_nine, 2_999_800))
    + count_slow("with a team of all", () => with_a_team_of_all())
    + count_slow("12 by 12", () => spread_out(12, 5, 1004, first_of_25, 15_118_992))
    + count_slow("14 by 14", () => spread_out(14, 5, 200, [0], 2_996_800))
    + count_slow("mixed sizes", () => mixed_sizes())
    + count_slow("random teams", () => random_teams(1))
}

fn main() -> u8 {
  if reported_loads() > 0 { 1 } else { 0 }
}
