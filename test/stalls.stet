// Loads that once took from 20 s to over a minute. Each timed part now takes a fraction of a
// second.

import symheap { SymmetricHeap }

const time_limit = 2s

fn ensure(holds: Bool, rule: Str) {
  if not holds { panic("broken: {rule}") }
}

fn first_nodes(count: Size) -> List<Int> { List.filled_by(count, node => node) }

fn after_a_good_run() {
  var heap = SymmetricHeap(List.filled(1024, Size(1 << 30)))
  world = heap.add_team(first_nodes(1024))
  teams = [heap.add_team(first_nodes(8)), heap.add_team([0, 1])]
  for _ in 0..1_000_000 { heap.free(heap.allocate(world, 64)) }

  deadline = Clock.monotonic() + time_limit
  for n in 0..100_000 {
    ensure(heap.allocate(teams[n % 2], 64).offset == 64 * n, "a block takes the lowest offset")
    ensure(Clock.monotonic() < deadline, "a long good run doesn't stall a later load")
  }
}

fn main() { after_a_good_run() }
