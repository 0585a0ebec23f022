// Runs the package beside the plain heap, on generated teams and requests.

import random
import symheap { Block, NoRoom, SymmetricHeap, Team }
import ./plain_heap { PlainHeap }

type Trial {
  heap: SymmetricHeap,
  plain: PlainHeap,
  rng: random.Rng,
  unit: Int,  // Most sizes are a small multiple of this.
  teams: List<Team> = [],
  live: List<Block> = [],
}

type Answer = placed(Int) | refused(NoRoom)

fn Trial.new(seed: Int) -> Trial {
  var rng = random.new(seed)
  unit = 1 << [0, 0, 10, 22, 23, 46][rng.below(6)]
  is_uneven = rng.chance(0.3)
  sizes = List.filled_by(
    2 + rng.below(30),
    _ => Size(unit * (512 - if is_uneven { rng.below(100) } else { 0 }) - rng.below(2)),
  )
  max_detours = [0, 1, 2, 8][rng.below(4)]
  Trial { heap: SymmetricHeap(sizes, max_detours), plain: PlainHeap(sizes, max_detours), rng, unit }
}

// Teams are runs or strides of nodes, so that they cross, nest, repeat and miss each other.
fn Trial.add_team(edit self) {
  node_count = @plain.holes.size
  first = @rng.below(node_count)
  stride = 1 + @rng.below(3)
  var nodes = List.filled_by(1 + @rng.below(node_count), at => (first + at * stride) % node_count)
  nodes.sort()
  nodes.dedup()
  @teams.push(@heap.add_team(nodes))
  @plain.add_team(nodes)
}

fn Trial.nodes_of(self, owner: symheap.Owner) -> List<Int> {
  match owner {
    :team(team) => @heap.members(team).map(node => Int(node))
    :node(node) => [node]
  }
}

fn Trial.keep(edit self, block: Block) -> Int {
  @live.push(block)
  block.offset
}

fn Trial.allocate(edit self, owner: symheap.Owner) {
  size = @unit * (1 + @rng.below(1 << @rng.below(8))) + @rng.below(2)
  alignment = (if @rng.chance(0.5) { @unit } else { 1 }) << @rng.below(5)
  expected = Answer.placed(match owner {
    :team(_) => @plain.allocate(@nodes_of(owner), size, alignment)
    :node(node) => @plain.allocate_private(node, size, alignment)
  }) catch NoRoom(refusal) {
    Answer.refused(refusal)
  }

  answer = Answer.placed(@keep(match owner {
    :team(team) => @heap.allocate(team, size, alignment)
    :node(node) => @heap.allocate_private(node, size, alignment)
  })) catch NoRoom(refusal) {
    Answer.refused(refusal)
  }

  expect answer == expected
}

fn Trial.step(edit self) {
  match @rng.below(40) {
    0 => @add_team()
    1..=14 => @allocate(:team(@teams[@rng.below(@teams.size)]))
    15..=28 => @allocate(:node(@rng.below(@plain.holes.size)))
    else => if not @live.is_empty() {
      block = @live.swap_remove(@rng.below(@live.size))
      @heap.free(block)
      @plain.free(@nodes_of(block.owner), block.span())
    }
  }
}

test "every offset, refusal and hole is the plain heap's" (seed: u32) {
  set_time_limit(120s)
  var trial = Trial(seed)
  for _ in 0..3 { trial.add_team() }
  for _ in 0..8 {
    for _ in 0..50 { trial.step() }
    for node, holes in trial.plain.holes { expect trial.heap.holes(node) == holes }
  }
}
