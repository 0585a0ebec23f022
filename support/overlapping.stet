// What timed/stencils.stet and timed/overlapping_teams.stet share: a heap of large teams that
// overlap, whose whole run has to take under 2 s and 200 MB.

import symheap { Block, SymmetricHeap, Team }
import ./helpers { ensure }
import ./timing { Deadline, usage }

const time_limit = 2s
const memory_limit = 200_000_000
const region_size: Size = 1 << 30

pub type Run { pub heap: SymmetricHeap, teams: List<Team>, deadline: Deadline }

pub fn Run.new(node_count: Size, members: [List<Size>]) -> Run {
  deadline = Deadline(time_limit)
  var heap = SymmetricHeap(List.filled(node_count, region_size))
  teams = members.map(nodes => heap.add_team(nodes))
  Run { heap, teams, deadline }
}

pub fn Run.allocate(edit self, turn: Int, size: Int) -> Block {
  @deadline.check()
  @heap.allocate(@teams[turn % @teams.size], size)
}

// The peak covers all the loads that the program has run.
pub fn check_peak_memory() {
  ensure(usage().memory < memory_limit, "each load takes under 200 MB")
}

// Returns the square that's centered on each node of a grid, which wraps around at its edges.
pub fn squares(grid_side: Size, side: Size) -> List<List<Size>> {
  List.filled_by(grid_side * grid_side, center => List.filled_by(side * side, at => {
    row = center / grid_side + at / side - side / 2
    column = center % grid_side + at % side - side / 2
    Size(row.floor_mod(grid_side) * grid_side + column.floor_mod(grid_side))
  }))
}
