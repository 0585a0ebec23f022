// Times loads that are nothing like the weather model's. Each prints a sum of its answers, so that
// two builds can be compared.

import random
import symheap { Block, NoRoom, SymmetricHeap }

table Load | nodes: Size | teams: Size | members: Size | region_bits: Size | steps: Int
    | heaps: Int {
  tiny_heaps     | 3      | 2    | 2      | 12 | 10      | 100_000
  many_pairs     | 1024   | 5000 | 2      | 20 | 300_000 | 1
  crowded_nodes  | 16     | 200  | 8      | 24 | 50_000  | 1
  random_teams   | 1024   | 100  | 32     | 19 | 200_000 | 1
  too_many_teams | 1024   | 1000 | 32     | 22 | 100_000 | 1
  huge_regions   | 1024   | 100  | 32     | 50 | 200_000 | 1
  huge_teams     | 65_536 | 3    | 40_000 | 16 | 1000    | 1
}

fn run(load: Load, edit rng: random.Rng) -> Int {
  var heap = SymmetricHeap(List.filled(load.nodes, Size(1 << load.region_bits)), max_detours: 8)
  nodes = List.filled_by(load.nodes, node => node)
  teams = List.filled_by(load.teams, _ => heap.add_team(rng.sample(nodes, load.members)))
  var live = List<Block>(), sum = 0
  for _ in 0..load.steps {
    if rng.below(5) < 2 and not live.is_empty() {
      heap.free(live.swap_remove(rng.below(live.size)))
      continue
    }

    (size, alignment) = (1 + rng.below(16 << rng.below(11)), 1 << rng.below(8))
    block = {
      if rng.chance(0.5) {
        heap.allocate(teams[rng.below(teams.size)], size, alignment)
      } else {
        heap.allocate_private(rng.below(load.nodes), size, alignment)
      }
    } catch NoRoom(refusal) {
      sum += refusal.offset + refusal.blockers.sum(node => Int(node))
      continue
    }

    sum += block.offset % 1_000_003
    live.push(block)
  }

  sum
}

fn main() {
  for load in Load.all {
    var rng = random.new(1), sum = 0
    start = Clock.monotonic()
    for _ in 0..load.heaps { sum += run(load, edit rng) }
    Console.print("{load.name.pad_end(16)} {(Clock.monotonic() - start).ms()} ms, sum {sum}")
  }
}
