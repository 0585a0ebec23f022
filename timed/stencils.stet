// Large teams that overlap, as they do for a halo exchange. Each whole run has to take under 2 s
// and 200 MB.

import random
import symheap { Block }
import /support/helpers { ensure, nodes_from }
import /support/overlapping { Run, check_peak_memory, squares }
import /support/timing { Report }

const block_count = 60_000

fn by_turns(edit run: Run, size: Int) -> List<Block> {
  List.filled_by(block_count, n => run.allocate(n, size))
}

fn filled_and_replaced() {
  var run = Run(64, squares(8, 5))
  var blocks = by_turns(edit run, 200)
  for n, block in blocks {
    ensure(block.offset == 200 * n, "a block takes the lowest offset")
  }

  for k in 0..20_000 {
    n = 7919 * k % block_count
    run.heap.free(blocks[n])
    blocks[n] = run.allocate(n, 200)
    ensure(blocks[n].offset == 200 * n, "a block takes the offset that was just freed")
  }
}

// In these, teams that are far enough apart share an offset.
fn spread_out(grid_side: Size, side: Size, size: Int, first: [Int], last: Int) {
  var run = Run(grid_side * grid_side, squares(grid_side, side))
  offsets = by_turns(edit run, size).map(block => Int(block.offset))
  ensure(
    offsets[..first.size] == first and offsets.last() == last,
    "a block takes the lowest offset",
  )
}

fn with_a_team_of_all() {
  var run = Run(25, squares(5, 3) + [nodes_from(0, 25)])
  for n, block in by_turns(edit run, 1004) {
    ensure(block.offset == 1008 * n, "a block takes the lowest offset")
  }
}

fn mixed_sizes() {
  var run = Run(64, squares(8, 5)), end = 0
  for n in 0..block_count {
    block = run.allocate(n, 8 * (1 + n % 375))
    ensure(block.offset == end, "a block starts where the one before it ends")
    end += block.size
  }

  ensure(end == 90_237_000 + 3000, "the last block is at 90,237,000")
}

// A block that was taken or freed, with a bit for each of its nodes.
type Call { nodes: u32, offset: Int, is_free: Bool = false }

fn random_teams(seed: Int) {
  var rng = random.new(seed), live = List<(Block, u32)>(), calls = List<Call>()
  members = List.filled_by(100, _ => rng.sample(nodes_from(0, 32), 8 + rng.below(9)))
  var run = Run(32, members)
  for n in 0..50_000 {
    if n >= 40_000 {
      (freed, nodes) = live.swap_remove(rng.below(live.size))
      run.heap.free(freed)
      calls.push(Call { nodes, offset: freed.offset, is_free: true })
    }

    team = rng.below(members.size)
    (block, nodes) = (run.allocate(team, 1004), u32(members[team].sum(node => 1 << node)))
    live.push((block, nodes))
    calls.push(Call { nodes, offset: block.offset })
  }

  // Each block starts at a multiple of 1,008, so it's enough to know who uses each such place.
  var users = List.filled(50_000, u32(0))
  for call in calls {
    lowest = if call.is_free { none } else { users.find_where(used => (used & call.nodes) == 0) }
    ensure(
      lowest is not some(place) or call.offset == 1008 * place,
      "a block takes the lowest offset",
    )
    users[call.offset / 1008] ^= call.nodes
  }
}

fn main() -> u8 {
  var report = Report()
  first_of_nine = [0, 200, 400, 0, 200, 400, 600, 800, 1000, 600]
  first_of_25 = [0, 1008, 2016, 3024, 4032, 0]
  report.run("filled and replaced", () => filled_and_replaced())
  report.run("teams of nine", () => spread_out(8, 3, 200, first_of_nine, 2_999_800))
  report.run("with a team of all", () => with_a_team_of_all())
  report.run("12 by 12", () => spread_out(12, 5, 1004, first_of_25, 15_118_992))
  report.run("14 by 14", () => spread_out(14, 5, 200, [0], 2_996_800))
  report.run("mixed sizes", () => mixed_sizes())
  report.run("random teams", () => random_teams(1))
  check_peak_memory()
  report.exit_code()
}
