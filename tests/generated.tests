// Runs the package beside the plain heap, on generated teams and requests.

import random
import symheap { Block, Misuse, NoRoom, SymmetricHeap, Team }
import /support/helpers { nodes_from }
import ./plain_heap { PlainHeap }

type Trial {
  heap: SymmetricHeap,
  plain: PlainHeap,
  rng: random.Rng,
  unit: Int,  // Most sizes are a small multiple of this.
  teams: List<Team> = [],
  live: List<Block> = [],
  alignments: List<Int> = [],  // For each live block.
  puts: List<Transfer> = [],
}

type Transfer { block: Block, node: Int, at: Int, size: Size }

type Answer = placed(Int) | refused(NoRoom)

fn Trial.new(seed: Int, fewest_nodes: Int, most_nodes: Int) -> Trial {
  var rng = random.new(seed)
  unit = 1 << [0, 0, 10, 22, 23, 46][rng.below(6)]
  is_uneven = rng.chance(0.3)
  sizes = List.filled_by(
    fewest_nodes + rng.below(most_nodes - fewest_nodes + 1),
    _ => Size(unit * (512 - if is_uneven { rng.below(100) } else { 0 }) - rng.below(2)),
  )
  max_detours = [0, 1, 2, 8][rng.below(4)]
  Trial { heap: SymmetricHeap(sizes, max_detours), plain: PlainHeap(sizes, max_detours), rng, unit }
}

// Teams are runs or strides of nodes, so that they cross, nest, repeat and miss each other.
fn Trial.add_team(edit self) {
  node_count = @plain.holes.size
  first = @rng.below(node_count)
  stride = 1 + @rng.below(3)
  var nodes = List.filled_by(1 + @rng.below(node_count), at => (first + at * stride) % node_count)
  nodes.sort()
  nodes.dedup()
  @add_team_of(nodes)
}

fn Trial.add_team_of(edit self, nodes: [Int]) {
  @teams.push(@heap.add_team(nodes))
  @plain.add_team(nodes)
}

fn Trial.nodes_of(self, owner: symheap.Owner) -> List<Int> {
  match owner {
    :team(team) => @heap.members(team).map(node => Int(node))
    :node(node) => [node]
  }
}

fn Trial.keep(edit self, alignment: Int, block: Block) -> Int {
  @live.push(block)
  @alignments.push(alignment)
  block.offset
}

fn Trial.any_size(edit self) -> Int { @unit * (1 + @rng.below(1 << @rng.below(8))) + @rng.below(2) }

fn Trial.allocate(edit self, owner: symheap.Owner, size: Int) {
  alignment = (if @rng.chance(0.5) { @unit } else { 1 }) << @rng.below(5)
  expected = Answer.placed(match owner {
    :team(_) => @plain.allocate(@nodes_of(owner), size, alignment)
    :node(node) => @plain.allocate_private(node, size, alignment)
  }) catch NoRoom(refusal) {
    Answer.refused(refusal)
  }

  answer = Answer.placed(@keep(alignment, match owner {
    :team(team) => @heap.allocate(team, size, alignment)
    :node(node) => @heap.allocate_private(node, size, alignment)
  })) catch NoRoom(refusal) {
    Answer.refused(refusal)
  }

  expect answer == expected
}

fn Trial.resize(edit self) {
  if @live.is_empty() { return }
  pick = @rng.below(@live.size)
  (block, may_move) = (@live[pick], @rng.chance(0.75))
  size = if @rng.chance(0.5) { @any_size() } else { block.size + @rng.below(2 * @unit) }
  expected = Answer.placed(
    @plain.resize(
      @nodes_of(block.owner),
      block.owner is :node(_),
      block.span(),
      size,
      @alignments[pick],
      may_move,
    )
  ) catch NoRoom(refusal) {
    Answer.refused(refusal)
  }

  resized = @heap.resize(block, size, may_move) catch NoRoom(refusal) {
    expect expected == :refused(refusal) and @heap.is_live(block)
    return
  }

  expect expected == :placed(resized.offset) and not @heap.is_live(block)
  expect resized.size == size and resized.owner == block.owner
  @live[pick] = resized
  for edit put in @puts {
    if put.block == block and put.at + put.size <= size { put.block = resized }
  }
}

fn Trial.hand_over(edit self) {
  if @live.is_empty() { return }
  pick = @rng.below(@live.size)
  (block, team) = (@live[pick], @teams[@rng.below(@teams.size)])
  (nodes, members) = (@nodes_of(block.owner), @nodes_of(:team(team)))
  expected = Answer.placed(@plain.hand_over(nodes, members, block.span())) catch NoRoom(refusal) {
    Answer.refused(refusal)
  }

  handed = @heap.hand_over(block, team) catch NoRoom(refusal) {
    expect expected == :refused(refusal) and @heap.is_live(block)
    return
  }

  expect expected == :placed(handed.offset) and not @heap.is_live(block)
  expect handed.size == block.size and handed.owner == :team(team)
  @live[pick] = handed
  for edit put in @puts {
    if put.block == block and members.has(put.node) { put.block = handed }
  }
}

// This picks any node, so it also tries those that the block isn't on.
fn Trial.put(edit self) {
  block = @rng.choice(@live) else return
  node = @rng.below(@plain.holes.size)
  bytes = @rng.bytes(1 + @rng.below(min(block.size, 16)))
  at = @rng.below(block.size - bytes.size + 1)
  if not @nodes_of(block.owner).has(node) {
    var into = copy bytes
    expect @heap.put(block, node, at, bytes) fails Misuse.not_on_node(node)
    expect @heap.get(block, node, at, edit into) fails Misuse.not_on_node(node)
    expect into == bytes
    return
  }

  @heap.put(block, node, at, bytes)
  @plain.put(node, block.offset + at, bytes)
  @puts.push(Transfer { block, node, at, size: bytes.size })
}

// Reads wherever a live block has been written, and the same place in another node's copy.
fn Trial.expect_bytes(edit self) {
  for put in @puts.filter(put => @live.has(put.block)) {
    nodes = @nodes_of(put.block.owner)
    for node in [put.node, nodes[@rng.below(nodes.size)]] {
      var seen = List.filled(put.size, u8(255))
      @heap.get(put.block, node, put.at, edit seen)
      expect seen == @plain.get(node, put.block.offset + put.at, put.size)
    }
  }
}

fn Trial.step(edit self) {
  @put()
  if @rng.chance(0.3) { @resize() }
  if @rng.chance(0.3) { @hand_over() }
  match @rng.below(40) {
    0 => @add_team()
    1..=14 => @allocate(:team(@teams[@rng.below(@teams.size)]), @any_size())
    15..=28 => @allocate(:node(@rng.below(@plain.holes.size)), @any_size())
    else => if not @live.is_empty() {
      pick = @rng.below(@live.size)
      block = @live.swap_remove(pick)
      _ = @alignments.swap_remove(pick)
      @heap.free(block)
      @plain.free(@nodes_of(block.owner), block.span())
    }
  }
}

fn Trial.run(edit self, steps: Int) {
  for _ in 0..steps { @step() }
  for node, holes in @plain.holes { expect @heap.holes(node) == holes }
  @expect_bytes()
}

test "every offset, refusal, hole and byte is the plain heap's" (seed: u32) {
  set_time_limit(120s)
  var trial = Trial(seed, 2, 31)
  for _ in 0..3 { trial.add_team() }
  for _ in 0..8 { trial.run(50) }
}

// A refusal's search has a bit for each member, in words of 64.
test "the same holds for teams of more than 64 nodes" (seed: u32) {
  set_time_limit(120s)
  var trial = Trial(seed, 100, 200)
  for _ in 0..8 { trial.add_team() }
  trial.run(60)
  for team in copy trial.teams { trial.allocate(:team(team), trial.unit * 400) }
}

// A set of pools has a bit for each of the first 256 large teams, in words of 64.
test "the same holds with more large teams than pools" (seed: u32) {
  set_time_limit(120s)
  var trial = Trial(seed, 100, 200)
  for _ in 0..300 {
    first = trial.rng.below(trial.plain.holes.size - 10)
    trial.add_team_of(nodes_from(first, 8 + trial.rng.below(3)))
  }

  trial.run(100)
}

// Pairs that take turns leave holes that never line up, so their searches are soon guided.
test "the same holds for small teams with many blocks" (seed: u32) {
  set_time_limit(120s)
  var trial = Trial(seed, 3, 3)
  for pair in [[0, 1], [1, 2], [0, 2]] { trial.add_team_of(pair) }
  for n in 0..150 { trial.allocate(:team(trial.teams[n % 3]), trial.unit) }
  trial.run(150)
}
