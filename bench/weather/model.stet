// A long run of a coupled weather model on a 32 by 32 grid of nodes.

import random
import symheap { Block, NoRoom, SymmetricHeap, Team }

const side = 32
const node_count = side * side
const first_ocean_node = 768

// At this size, about one team request in fifty is refused in a run of ten rounds.
pub const default_region_kib = 32_000

const block_count = 100_000
const steps_per_round = 300_000
const transfers_per_round = 2_000_000

// A phase replaces this many work arrays together, and then as many other blocks at random.
const phase_size = 500

// A field has a halo of this size for each of a node's four neighbors.
const halo_size = 16_384
const field_size = 1 << 19

// A long-lived array, on the nodes from `first` up to `end`, which are whole rows.
type Field { block: Block, first: Int, end: Int }

type Model {
  heap: SymmetricHeap,
  lines: List<Team>,
  large_teams: List<Team>,
  fields: List<Field>,
  rng: random.Rng = random.new(1),
  blocks: List<Block> = [],  // The work arrays come first.
  team_requests: Int = 0,
  refusals: Int = 0,
  transfers: Int = 0,
  digest: u64 = 0,
}

fn Model.new(region_size: Size) -> Model {
  var heap = SymmetricHeap(List.filled(node_count, region_size), max_detours: 8)
  var lines = List<Team>()
  for line in 0..side {
    lines.push(heap.add_team(List.filled_by(side, at => line * side + at)))
    lines.push(heap.add_team(List.filled_by(side, at => at * side + line)))
  }

  atmosphere = (0, first_ocean_node)
  ocean = (first_ocean_node, node_count)
  coupler = (first_ocean_node - 128, first_ocean_node + 128)
  var large_teams = List<Team>(), fields = List<Field>()
  for (first, end) in [atmosphere, ocean, coupler, (0, node_count)] {
    team = heap.add_team(List.filled_by(end - first, at => first + at))
    large_teams.push(team)
    fields.push(Field { block: heap.allocate(team, field_size, 4096), first, end })
  }

  Model { heap, lines, large_teams, fields }
}

fn Model.note(edit self, answer: Int) {
  @digest = (@digest.rotate_left(5) ^ u64.wrap(answer)) *% 0x517c_c1b7_2722_0a95
}

// Returns a multiple of 8 from 2^low to 2^high, with each doubling as likely as the next.
fn Model.size_between(edit self, low: Int, high: Int) -> Int {
  least = 1 << (low + @rng.below(high - low))
  least + 8 * @rng.below(least / 8 + 1)
}

fn Model.block_size(edit self) -> Int {
  match @rng.below(100) {
    0..=74 => @size_between(6, 12)
    75..=94 => @size_between(12, 16)
    else => @size_between(16, 20)
  }
}

fn Model.edge_size(edit self) -> Int {
  match @rng.below(100) {
    0..=84 => @size_between(3, 9)
    85..=97 => @size_between(9, 12)
    else => @size_between(12, 14)
  }
}

// A refusal is followed by another request, so that the number of blocks stays the same.
fn Model.new_block(edit self) -> Block {
  loop {
    team = match @rng.below(100) {
      0..=74 => none
      75..=97 => @rng.choice(@lines)
      else => @rng.choice(@large_teams)
    }

    return @request(team) catch NoRoom(refusal) {
      if team is not none { @refusals += 1 }
      @note(refusal.offset)
      for node in refusal.blockers { @note(node) }
      continue
    }
  }
}

fn Model.request(edit self, owner: Team?) -> Block {
  size = @block_size()
  alignment = [8, 8, 8, 8, 64, 64, 64, 64, 64, 4096][@rng.below(10)]
  block = if owner is some(team) {
    @team_requests += 1
    @heap.allocate(team, size, alignment)
  } else {
    @heap.allocate_private(@rng.below(node_count), size, alignment)
  }

  @note(block.offset)
  block
}

fn Model.run_phase(edit self) {
  for at in 0..phase_size { @heap.free(@blocks[at]) }
  for at in 0..phase_size { @blocks[at] = @new_block() }
  for _ in 0..phase_size {
    at = phase_size + @rng.below(block_count - phase_size)
    @heap.free(@blocks[at])
    @blocks[at] = @new_block()
  }
}

// The field wraps around at its edges.
fn Field.neighbors(self, node: Int) -> [Int; 4] {
  row_start = node - node % side
  [
    if node - side >= @first { node - side } else { node - side + @end - @first },
    if node + side < @end { node + side } else { node + side - @end + @first },
    row_start + (node + side - 1) % side,
    row_start + (node + 1) % side,
  ]
}

// Each node puts an edge into each neighbor's halo, and then the neighbors read what they got.
fn Model.exchange(edit self, edge_sizes: [Int], values: [u8], edit received: [u8]) {
  field = @fields[@rng.below(@fields.size)]
  sizes = edge_sizes[@rng.below(edge_sizes.size - 4 * node_count)..]
  edges = values[8 * @rng.below(node_count)..]
  for node in field.first..field.end {
    for direction, neighbor in field.neighbors(node) {
      edge = edges[8 * node..8 * node + sizes[4 * node + direction]]
      @heap.put(field.block, neighbor, direction * field_size / 4, edge)
    }
  }

  for node in field.first..field.end {
    for direction, neighbor in field.neighbors(node) {
      size = sizes[4 * node + direction]
      @heap.get(field.block, neighbor, direction * field_size / 4, edit received[..size])
      @note(Int(received[0]) + 256 * Int(received[size - 1]))
    }
  }

  @transfers += 8 * (field.end - field.first)
}

// The answers include a digest of every offset and refusal, so that two builds can be compared.
pub data Report { answers: Text, times: Text }

pub fn run(rounds: Int, region_kib: Int) -> Report {
  start = Clock.monotonic()
  var model = Model(1024 * region_kib)
  model.blocks.reserve_exact(block_count)
  for _ in 0..block_count { model.blocks.push(model.new_block()) }
  filling = Clock.monotonic() - start

  edge_sizes = List.filled_by(1 << 16, _ => model.edge_size())
  values = model.rng.bytes(16 * node_count + halo_size)
  var received = List.filled(halo_size, u8(0)), stepping = 0s, exchanging = 0s, steps = 0
  while steps < rounds * steps_per_round {
    before = Clock.monotonic()
    model.run_phase()
    steps += 2 * phase_size
    between = Clock.monotonic()
    while model.transfers * steps_per_round < steps * transfers_per_round {
      model.exchange(edge_sizes, values, edit received)
    }

    stepping += between - before
    exchanging += Clock.monotonic() - between
  }

  for node in 0..node_count by side + 1 {
    for hole in model.heap.holes(node) {
      model.note(hole.start)
      model.note(hole.end)
    }
  }

  refused = "{model.refusals} of {model.team_requests} team requests refused"
  Report {
    answers: "{steps} steps, {model.transfers} transfers, {refused}, digest {model.digest.hex(16)}",
    times: "filling {filling.ms()} ms, steps {stepping.ms()} ms, transfers {exchanging.ms()} ms",
  }
}
