// Runs the package beside a model that's written from SPEC.md, README.md and NOTES.md, with a
// flag for each byte.

import symheap { Block, NoRoom, Span, SymmetricHeap, Team }

const node_count = 4
const largest_region = 64

type Node = Int where 0 <= it < node_count
type RegionSize = Size where 48 <= it <= largest_region
type BlockSize = Int where 1 <= it <= 24
type Shift = Int where 0 <= it <= 4

// A team is given by a bit for each member.
type Members = Int where 0 < it < 1 << node_count

type Step =
  | allocate(Members, BlockSize, Shift)
  | private(Node, BlockSize, Shift)
  | free(u8)
  | resize(u8, BlockSize, Bool)
  | hand_over(u8, Members)

type Model { is_used: List<List<Bool>>, bytes: List<List<u8>> }

fn Model.has_room(self, node: Int, offset: Int, size: Int) -> Bool {
  offset + size <= @is_used[node].size and not @is_used[node][offset..offset + size].has(true)
}

fn Model.blockers(self, nodes: [Int], offset: Int, size: Int) -> List<Int> {
  nodes.filter(node => not @has_room(node, offset, size))
}

fn Model.is_stranded(self, teams: [List<Int>], node: Int, offset: Int, size: Int) -> Bool {
  every byte in offset..offset + size {
    not teams.any(team => team.size > 1 and team.has(node) and @blockers(team, byte, 1).is_empty())
  }
}

// Returns the lowest of the offsets where the fewest nodes are in the way.
fn Model.team_offset(self, nodes: [Int], size: Int, alignment: Int) -> Int {
  multiples(alignment).min_by(at => (@blockers(nodes, at, size).size, at))
    else panic("0 is a multiple")
}

fn Model.private_offset(self, teams: [List<Int>], node: Int, size: Int, alignment: Int) -> Int? {
  offsets = multiples(alignment).filter(at => @has_room(node, at, size))
  highest = try offsets.last()
  offsets.last_where(at => @is_stranded(teams, node, at, size)) else highest
}

fn Model.mark(edit self, nodes: [Int], block: Block, is_used: Bool) {
  for node in nodes {
    @is_used[node][block.offset..block.offset + block.size].fill(is_used)
  }
}

fn Model.holes(self, node: Int) -> List<Span> {
  var holes = List<Span>()
  for at, is_used in @is_used[node] {
    if is_used { continue }
    if edit holes.last() is some(hole) and hole.end == at {
      hole.end += 1
    } else {
      holes.push(Span { start: at, end: at + 1 })
    }
  }

  holes
}

fn multiples(alignment: Int) -> List<Int> {
  List.filled_by(largest_region / alignment, n => n * alignment)
}

fn nodes_in(members: Members) -> List<Int> {
  List.filled_by(node_count, node => node).filter(node => ((members >> node) & 1) == 1)
}

type Issued { block: Block, nodes: List<Int>, alignment: Int, is_live: Bool = true }

type Trial {
  heap: SymmetricHeap,
  model: Model,
  teams: Map<List<Int>, Team> = Map(),
  issued: List<Issued> = [],
}

fn Trial.allocate(edit self, nodes: List<Int>, size: Int, alignment: Int) {
  if not @teams.has(nodes) { @teams[nodes] = @heap.add_team(nodes) }
  offset = @model.team_offset(nodes, size, alignment)
  blockers = @model.blockers(nodes, offset, size)
  if not blockers.is_empty() {
    _ = @heap.allocate(@teams[nodes], size, alignment) catch NoRoom(refusal) {
      expect refusal == NoRoom { blockers: blockers.map(node => Size(node)), offset }
      return
    }

    panic("the team got a block that the model has no room for")
  }

  block = @heap.allocate(@teams[nodes], size, alignment)
  expect block.offset == offset and block.size == size and block.owner == :team(@teams[nodes])
  @keep(block, nodes, alignment)
}

fn Trial.allocate_private(edit self, node: Node, size: Int, alignment: Int) {
  offset = @model.private_offset(@teams.keys(), node, size, alignment) else {
    expect @heap.allocate_private(node, size, alignment) fails NoRoom { .. }
    return
  }

  block = @heap.allocate_private(node, size, alignment)
  expect block.offset == offset and block.size == size
  expect block.owner == :node(node)
  @keep(block, [node], alignment)
}

// This picks any block that was ever issued, so it also tries those that are dead.
fn Trial.resize(edit self, pick: Int, size: Int, may_move: Bool) {
  if @issued.is_empty() { return }
  Issued { block, nodes, alignment, is_live } = @issued[pick % @issued.size]
  if not is_live {
    expect @heap.resize(block, size, may_move) fails symheap.Misuse.unknown_block
    return
  }

  var freed = copy @model
  freed.mark(nodes, block, false)
  offset = if not may_move or freed.blockers(nodes, block.offset, size).is_empty() {
    block.offset
  } else if block.owner is :node(node) {
    freed.private_offset(@teams.keys(), node, size, alignment) else 0
  } else {
    freed.team_offset(nodes, size, alignment)
  }

  blockers = freed.blockers(nodes, offset, size).map(node => Size(node))
  if not blockers.is_empty() {
    expect @heap.resize(block, size, may_move) fails NoRoom { blockers, offset }
    return
  }

  resized = @heap.resize(block, size, may_move)
  expect resized.offset == offset and resized.size == size and resized.owner == block.owner
  for node in nodes {
    if offset != block.offset {
      freed.bytes[node][block.offset..block.offset + block.size].fill(0)
    }

    for at in 0..min(size, block.size) {
      freed.bytes[node][offset + at] = @model.bytes[node][block.offset + at]
    }
  }

  @model = freed
  @issued[pick % @issued.size].is_live = false
  @keep(resized, nodes, alignment)
}

// This picks any block that was ever issued, so it also tries those that are dead.
fn Trial.hand_over(edit self, pick: Int, members: List<Int>) {
  if @issued.is_empty() { return }
  if not @teams.has(members) { @teams[members] = @heap.add_team(members) }
  team = @teams[members]
  Issued { block, nodes, alignment, is_live } = @issued[pick % @issued.size]
  if not is_live {
    expect @heap.hand_over(block, team) fails symheap.Misuse.unknown_block
    return
  }

  joining = members.filter(node => not nodes.has(node))
  blockers = @model.blockers(joining, block.offset, block.size).map(node => Size(node))
  if not blockers.is_empty() {
    expect @heap.hand_over(block, team) fails NoRoom { blockers, offset: block.offset }
    return
  }

  handed = @heap.hand_over(block, team)
  expect handed.span() == block.span() and handed.owner == :team(team)
  @model.mark(nodes.filter(node => not members.has(node)), block, false)
  @issued[pick % @issued.size].is_live = false
  @keep(handed, members, alignment)
}

// Checks what a new block holds, and then stamps it.
fn Trial.keep(edit self, block: Block, nodes: List<Int>, alignment: Int) {
  @model.mark(nodes, block, true)
  for node in nodes {
    var seen = List.filled(block.size, u8(0))
    @heap.get(block, node, 0, edit seen)
    edit held = @model.bytes[node][block.offset..block.offset + block.size]
    expect seen == held
    held.copy_from(stamp(@issued.size, node, block.size))
    @heap.put(block, node, 0, held)
  }

  @issued.push(Issued { block, nodes, alignment })
}

// Each copy of each block is filled with its own bytes, which nothing else should disturb.
fn stamp(number: Int, node: Int, size: Int) -> List<u8> {
  List.filled_by(size, at => u8.wrap(number * node_count + node + at * 101))
}

fn Trial.expect_stamps(self) {
  for number, issued in @issued {
    if not issued.is_live { continue }
    for node in issued.nodes {
      var seen = List.filled(issued.block.size, u8(0))
      @heap.get(issued.block, node, 0, edit seen)
      expect seen == stamp(number, node, seen.size)
    }
  }
}

// This picks any block that was ever issued, so it also tries those that have been freed.
fn Trial.free(edit self, pick: Int) {
  if @issued.is_empty() { return }
  edit chosen = @issued[pick % @issued.size]
  if not chosen.is_live {
    expect @heap.free(chosen.block) fails :unknown_block
    return
  }

  @heap.free(chosen.block)
  @model.mark(chosen.nodes, chosen.block, false)
  chosen.is_live = false
}

test "the heap agrees with a flag for each byte" (
  sizes: [RegionSize; node_count],
  steps: List<Step>,
) {
  region_sizes = sizes.map(size => Size(size))
  var trial = Trial {
    heap: SymmetricHeap(region_sizes, max_detours: Size.largest()),
    model: Model {
      is_used: sizes.map(size => List.filled(size, false)),
      bytes: sizes.map(size => List.filled(size, u8(0))),
    },
  }

  for step in steps {
    match step {
      :allocate(members, size, shift) => trial.allocate(nodes_in(members), size, 1 << shift)
      :private(node, size, shift) => trial.allocate_private(node, size, 1 << shift)
      :free(pick) => trial.free(pick)
      :resize(pick, size, may_move) => trial.resize(pick, size, may_move)
      :hand_over(pick, members) => trial.hand_over(pick, nodes_in(members))
    }

    for node in 0..node_count { expect trial.heap.holes(node) == trial.model.holes(node) }
    trial.expect_stamps()
  }
}
