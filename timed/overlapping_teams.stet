// Draws loads in which many large teams overlap, and their members' holes seldom line up. Whatever
// the teams, the sizes and the order, no search should keep passing those holes.

import random
import symheap { Block }
import /support/helpers { nodes_from }
import /support/overlapping { Run, check_peak_memory, squares }
import /support/timing { Report }

const block_count = 60_000
const loads_per_layout = 15

type Layout = grid | ring | scattered | few_nodes
type Sizes = alike | by_team | mixed
type Order = by_turns | in_batches | at_random | skewed

// What happens once the blocks have been taken.
type Sequel = more_blocks | replacements | next_phase

type Load {
  node_count: Size,
  members: List<List<Size>>,
  sizes: Sizes,
  size: Int,
  order: Order,
  private_percent: Int,
  sequel: Sequel,
}

fn drawn_subsets(node_count: Size, team_count: Size, edit rng: random.Rng) -> List<List<Size>> {
  List.filled_by(team_count, _ => rng.sample(nodes_from(0, node_count), 8 + rng.below(9)))
}

// Returns how many nodes there are, and each team's members.
fn Layout.drawn(self, edit rng: random.Rng) -> (Size, List<List<Size>>) {
  match self {
    :grid => {
      side = 3 + rng.below(3)
      grid_side = side + 1 + rng.below(8)
      (grid_side * grid_side, squares(grid_side, side))
    }
    :ring => {
      (count, width) = (32 + rng.below(160), 8 + rng.below(16))
      (
        count,
        nodes_from(0, count).map(first => nodes_from(0, width).map(at => (first + at) % count)),
      )
    }
    :scattered => {
      count = 64 << rng.below(4)
      (count, drawn_subsets(count, 40 + rng.below(100), edit rng))
    }
    :few_nodes => {
      count = 24 + rng.below(24)
      (count, drawn_subsets(count, 20 + rng.below(60), edit rng))
    }
  }
}

fn drawn_load(layout: Layout, edit rng: random.Rng) -> Load {
  (node_count, members) = layout.drawn(edit rng)
  Load {
    node_count,
    members: if rng.chance(0.25) { members + [nodes_from(0, node_count)] } else { members },
    sizes: Sizes.all[rng.below(Sizes.all.size)],
    size: 4 * (1 + rng.below(500)),
    order: Order.all[rng.below(Order.all.size)],
    private_percent: [0, 0, 10, 50][rng.below(4)],
    sequel: Sequel.all[rng.below(Sequel.all.size)],
  }
}

fn Load.block(self, edit run: Run, n: Int, edit rng: random.Rng) -> Block {
  team = match @order {
    :by_turns => n % @members.size
    :in_batches => n / 7 % @members.size
    :at_random => rng.below(@members.size)
    :skewed => rng.below(1 + rng.below(@members.size))
  }

  size = match @sizes {
    :alike => @size
    :by_team => @size * (1 + team % 3)
    :mixed => 8 * (1 + rng.below(@size))
  }

  is_private = rng.below(100) < @private_percent
  if is_private {
    return run.heap.allocate_private(rng.below(@node_count), size)
  }

  run.allocate(team, size)
}

fn Load.run(self, seed: Int) {
  var run = Run(@node_count, @members), rng = random.new(seed)
  var blocks = List.filled_by(block_count, n => @block(edit run, n, edit rng))
  if @sequel is :next_phase {
    for block in blocks { run.heap.free(block) }
  }

  for n in 0..block_count / 3 {
    if @sequel is :replacements { run.heap.free(blocks.swap_remove(rng.below(blocks.size))) }
    blocks.push(@block(edit run, n, edit rng))
  }
}

fn Load.name(self) -> Text {
  blocks = "{@sizes.name} {@size}, {@order.name}, {@private_percent}% private"
  "{@members.size} teams on {@node_count} nodes, {blocks}, {@sequel.name}"
}

fn main() -> u8 {
  var rng = random.new(1), report = Report()
  for layout in Layout.all {
    for seed in 0..loads_per_layout {
      load = drawn_load(layout, edit rng)
      report.run("{layout.name}, {load.name()}", () => load.run(seed))
    }
  }

  check_peak_memory()
  report.exit_code()
}
