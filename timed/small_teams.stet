// Has small teams that overlap take blocks, and then replace them, in many layouts. Their members'
// holes seldom line up, and no search should keep passing those that an earlier one passed.

import random
import symheap { Block, SymmetricHeap, Team }
import /support/helpers { ensure, nodes_from }
import /support/timing { Deadline, Report }

const block_count = 60_000
const replacement_count = 20_000

// Most loads take a fraction of a second, and those with many alignments up to two. Passing every
// hole each time takes most of them over ten.
const time_limit = 10s

// Each team is a run of `team_size` nodes on a ring, and one starts at every `stride`th node.
table Layout        | node_count: Size | team_size: Size | stride: Size | has_world: Bool {
  three_pairs       | 3                | 2               | 1            | false
  ring_of_pairs     | 5                | 2               | 1            | false
  triples           | 5                | 3               | 1            | false
  sevens            | 12               | 7               | 4            | false
  beside_large_team | 9                | 6               | 3            | true
}

// How the blocks' sizes and alignments vary.
type Shapes = all_alike | by_team | mixed

type Load { layout: Layout, shapes: Shapes, batch_size: Size, size: Int, alignment: Int }

type Run { load: Load, heap: SymmetricHeap, teams: List<Team>, rng: random.Rng }

fn Run.new(load: Load, seed: Int) -> Run {
  count = load.layout.node_count
  var heap = SymmetricHeap(List.filled(count, Size(1 << [31, 40][seed % 2]))), teams = List<Team>()
  for first in 0..count by load.layout.stride {
    teams.push(heap.add_team(List.filled_by(load.layout.team_size, at => (first + at) % count)))
  }

  if load.layout.has_world { teams.push(heap.add_team(nodes_from(0, count))) }

  Run { load, heap, teams, rng: random.new(seed) }
}

// The teams take turns, so block `n` always belongs to the same one.
fn Run.allocate(edit self, n: Int) -> Block {
  turn = n % @teams.size
  (size, alignment) = match @load.shapes {
    :all_alike => (@load.size, @load.alignment)
    :by_team => (@load.size + 8 * turn, max(@load.alignment >> turn, 1))
    :mixed => (1 + @rng.below(2 * @load.size), 1 << @rng.below(@load.alignment.bit_width()))
  }

  @heap.allocate(@teams[turn], size, alignment)
}

fn Run.finish(edit self) {
  var deadline = Deadline(time_limit)
  var blocks = List<Block>()
  for n in 0..block_count {
    blocks.push(@allocate(n))
    deadline.check()
  }

  for first in 0..replacement_count by @load.batch_size {
    batch = List.filled_by(@load.batch_size, at => 7919 * (first + at) % block_count)
    for n in batch { @heap.free(blocks[n]) }
    for n in batch { blocks[n] = @allocate(n) }

    // A new block can't go where one was just freed, so its search has the furthest to go.
    @heap.free(@allocate(first))
    deadline.check()
  }
}

// The simplest such load, whose offsets are known.
fn three_pairs_by_turns() {
  var heap = SymmetricHeap(List.filled(3, Size(1 << 30)))
  teams = [heap.add_team([0, 1]), heap.add_team([1, 2]), heap.add_team([0, 2])]

  var deadline = Deadline(2s)
  var blocks = List.filled_by(60_000, n => {
    deadline.check()
    heap.allocate(teams[n % 3], 64)
  })

  for n, block in blocks {
    ensure(block.offset == 64 * n, "a block takes the lowest offset")
  }

  for k in 0..20_000 {
    n = 7919 * k % blocks.size
    heap.free(blocks[n])
    blocks[n] = heap.allocate(teams[n % 3], 64)
    ensure(blocks[n].offset == 64 * n, "a block takes the offset that was just freed")
    deadline.check()
  }
}

fn main() -> u8 {
  var rng = random.new(1), report = Report()
  report.run("three pairs by turns", () => three_pairs_by_turns())
  for layout in Layout.all {
    for shapes in Shapes.all {
      for batch_size in [1, 500] {
        (size, alignment) = (1 + rng.below(16 << rng.below(8)), 1 << rng.below(9))
        var run = Run(Load { layout, shapes, batch_size, size, alignment }, rng.below(1000))
        blocks = "{shapes.name}, {size} by {alignment}, batches of {batch_size}"
        report.run("{layout.name}, {blocks}", () => run.finish())
      }
    }
  }

  report.exit_code()
}
