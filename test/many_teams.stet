// Adds a great many teams that all have some of the same few nodes. Adding a team should take about
// as long however many came before, whichever nodes are the busy ones, and however the teams nest.

import random
import symheap { SymmetricHeap }
import /support/helpers { nodes_from }
import /support/timing { Deadline, Report }

const node_count = 65_536

// Each layout takes a fraction of a second. Comparing every two of its teams takes minutes.
const time_limit = 10s

fn drawn_teams(edit rng: random.Rng) -> List<List<Size>> {
  var nodes = nodes_from(0, node_count), teams = List<List<Size>>()
  rng.shuffle(edit nodes)
  busy = nodes.split_off(node_count - 1 - rng.below(4))
  longest_run = 1 << rng.below(4)

  // A node gets two teams, which may be the same, or one inside the other, or neither.
  for at in 0..nodes.size - longest_run {
    for _ in 0..2 {
      run = nodes[at..at + 1 + rng.below(longest_run)]
      teams.push(rng.sample(busy, 1 + rng.below(busy.size)) + run)
    }
  }

  match rng.below(3) {
    0 => rng.shuffle(edit teams)
    1 => teams.sort_by_int(team => team.size)
    else => teams.sort_by_int(team => -team.size)
  }

  teams
}

fn add_teams(seed: Int) {
  var rng = random.new(seed), heap = SymmetricHeap(List.filled(node_count, Size(16)))
  teams = drawn_teams(edit rng)
  var deadline = Deadline(time_limit)
  for team in teams {
    _ = heap.add_team(team)
    deadline.check()
  }
}

fn main() -> u8 {
  var report = Report()
  for seed in 0..12 { report.run("layout {seed}", () => add_teams(seed)) }
  report.exit_code()
}
