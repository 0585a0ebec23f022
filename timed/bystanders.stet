// Draws loads in which an ocean team has many blocks, and other nodes keep doing something else.
// Whatever that is, however many holes the ocean's blocks leave, and however often the team of all
// the nodes takes a block, nobody should be stalled.

import random
import symheap { Block, SymmetricHeap, Team }
import /support/helpers { ensure, nodes_from, refusal_of }
import /support/timing { Deadline, Report }

const region_size: Size = 1 << 30
const round_count = 100

// Each load takes a fraction of a second. A stall takes ten seconds or more.
const time_limit = 3s

// What the other nodes do in each round.
type Activity = work_arrays | pair_blocks | new_teams | long_hand_overs | refusals

type Load {
  activity: Activity,
  land_size: Size,
  ocean_size: Size,
  storm_size: Size,
  block_size: Int,
  alignment: Int,
  world_blocks: Int,  // In each round.
}

fn drawn_load(activity: Activity, world_blocks: Int, edit rng: random.Rng) -> Load {
  Load {
    activity,
    land_size: 256 << rng.below(4),
    ocean_size: 256 << rng.below(4),
    storm_size: 2 + rng.below(8 << rng.below(4)),
    block_size: 1 + rng.below(1024),
    alignment: 8 << rng.below(4),
    world_blocks,
  }
}

type Run { load: Load, heap: SymmetricHeap, pair: Team, storm: Block, islands: List<Team> }

// After the land and the ocean come 16 small nodes, which have two large teams of their own.
fn Run.new(load: Load) -> Run {
  first_island = load.land_size + load.ocean_size
  sizes = List.filled(first_island, region_size) + List.filled(16, Size(100_000 * 32))
  var heap = SymmetricHeap(sizes), islands = List<Team>()
  pair = heap.add_team([0, 1])
  storm_bytes = if load.activity is :long_hand_overs { 1 << 27 } else { 4096 }
  storm = heap.allocate(heap.add_team(nodes_from(0, load.storm_size)), storm_bytes)
  for count in [16, 8] { islands.push(heap.add_team(nodes_from(first_island, count))) }
  for n in 0..100_000 { _ = heap.allocate(islands[n % 2], 32) }
  Run { load, heap, pair, storm, islands }
}

fn Run.take_blocks(edit self, team: Team, count: Int) {
  for _ in 0..count { _ = @heap.allocate(team, @load.block_size, @load.alignment) }
}

fn Run.move_storm(edit self, first: Int) {
  @storm = @heap.hand_over(@storm, @heap.add_team(nodes_from(first, @load.storm_size)))
}

fn Run.act(edit self, round: Int) {
  match @load.activity {
    :work_arrays => if round % 50 == 0 {
      count = 100_000
      arrays = List.filled_by(count, n => @heap.allocate_private(n * @load.land_size / count, 4096))
      for array in arrays { @heap.free(array) }
    }
    :pair_blocks => for _ in 0..1000 { @heap.free(@heap.allocate(@pair, 2048)) }
    :new_teams => for first in round..round + 20 { @move_storm(first) }
    :long_hand_overs => @move_storm(round)
    :refusals => for _ in 0..20 {
      ensure(refusal_of(() => @heap.allocate(@islands[0], 32)) is not none, "there's no more room")
    }
  }
}

fn Load.run(self) {
  var deadline = Deadline(time_limit)
  var run = Run(self)
  world = run.heap.add_team(nodes_from(0, @land_size + @ocean_size))
  ocean = run.heap.add_team(nodes_from(@land_size, @ocean_size))
  run.take_blocks(ocean, 100_000)
  for round in 0..round_count {
    run.act(round)
    run.take_blocks(ocean, 100)
    run.take_blocks(world, @world_blocks)
    deadline.check()
  }
}

fn main() -> u8 {
  var rng = random.new(1), report = Report()
  for activity in Activity.all {
    for world_blocks in [0, 0, 1, 1, 100, 100] {
      load = drawn_load(activity, world_blocks, edit rng)
      nodes = "{load.land_size} + {load.ocean_size} nodes"
      blocks = "{load.block_size} by {load.alignment}, {world_blocks} a round for all"
      report.run("{activity.name}, {nodes}, {blocks}", () => load.run())
    }
  }

  report.exit_code()
}
