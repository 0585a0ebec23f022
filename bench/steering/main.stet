// Compares ways to place private blocks. Sixteen nodes in a row each form a team with the next, and
// allocate and free at random until a block is refused.

import random
import symheap { Block, NoRoom, SymmetricHeap, Team }

const node_count = 16
const region_size: Size = 1 << 22
const run_count = 50

table Policy | title: Str    | max_detours: Size {
  lowest     | "lowest fit"  | 0
  highest    | "highest fit" | 0
  steered    | "steered"     | 8
}

// In an uneven load, every third node allocates privately, and the pairs between them do most of
// the sharing.
type Load = even | uneven

// Both are percentages: of all bytes in use at the refusal, and of a region that a pair could get
// in one block if all the team blocks were then freed.
type Outcome { in_use: F64, regained: F64 }

fn run(policy: Policy, load: Load, seed: Int) -> Outcome {
  var heap = SymmetricHeap(List.filled(node_count, region_size), policy.max_detours)
  pairs = List.filled_by(node_count - 1, node => heap.add_team([node, node + 1]))
  singles = List.filled_by(node_count, node => heap.add_team([node]))
  var rng = random.new(seed), live = List<(Block, Bool)>()
  loop {
    if rng.below(3) == 0 and not live.is_empty() {
      heap.free(live.swap_remove(rng.below(live.size)).0)
      continue
    }

    size = 64 + rng.below(64 << rng.below(11))
    node = rng.below(node_count)
    is_private = if load == :even { rng.chance(0.5) } else { node % 3 == 0 and rng.chance(0.9) }
    if not is_private and (node == pairs.size or (load == :uneven and node % 3 == 2)) { continue }
    block = {
      if not is_private {
        heap.allocate(pairs[node], size)
      } else if policy == :lowest {
        heap.allocate(singles[node], size)
      } else {
        heap.allocate_private(node, size)
      }
    } catch NoRoom(_) {
      break
    }

    live.push((block, is_private))
  }

  var free = 0, regained = 0
  for node in 0..node_count { free += heap.holes(node).sum(hole => hole.size()) }
  for (block, is_private) in live {
    if not is_private { heap.free(block) }
  }

  for pair in pairs { regained += largest_block(edit heap, pair) }
  Outcome {
    in_use: 100.0 - percent(free, node_count * region_size),
    regained: percent(regained, pairs.size * region_size),
  }
}

fn largest_block(edit heap: SymmetricHeap, team: Team) -> Int {
  var size = 0
  for bit in reverse 0..region_size.bit_width() {
    heap.free(heap.allocate(team, size + (1 << bit)) catch NoRoom(_) { continue })
    size += 1 << bit
  }

  size
}

fn percent(part: Int, whole: Int) -> F64 { 100.0 * F64(part) / F64(whole) }

fn main() {
  for load in Load.all {
    Console.print("An {load.name} load")
    for policy in Policy.all {
      outcomes = List.filled_by(run_count, seed => run(policy, load, seed))
      in_use = (outcomes.sum(outcome => outcome.in_use) / F64(run_count)).to_fixed(0)
      regained = (outcomes.sum(outcome => outcome.regained) / F64(run_count)).to_fixed(0)
      Console.print("  {policy.title.pad_end(12)} {in_use}% in use, {regained}% regained")
    }
  }
}
