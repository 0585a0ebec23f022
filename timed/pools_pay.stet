// Runs each of many loads on a heap with pools, and on one without. Whatever work the pools cause,
// the heap has to give them up before they make a load much slower, however much they've saved.

import symheap { NoRoom, SymmetricHeap }
import /space/pool_set { max_pools }
import /support/helpers { bytes_in, ensure, nodes_from, refusal_of }
import /support/timing { Deadline, OutOfTime, Report }

const block_size = 64
const block_count = 20_000
const region_size = 2 * block_count * block_size

// A cost that the pools aren't charged for makes a load hundreds of times slower, so there's plenty
// of room for a noisy machine.
const sample_time = 40ms
const allowed_factor = 10
const allowed_extra = 2s

// Node 0 is in no large team. Those start at node 1, and `turns` of them fill one or both `halves`
// of the region by turns, from which every `freed_step`th block is then freed.
table Layout      | team_size: Size | turns: Size | halves: Size | freed_step: Size {
  huge_and_empty  | 65_536          | 0           | 0            | 0
  one_team        | 64              | 1           | 1            | 0
  one_with_holes  | 64              | 1           | 1            | 2
  two_by_turns    | 8               | 2           | 1            | 0
  two_with_holes  | 8               | 2           | 1            | 3
  full            | 8               | 2           | 2            | 0
  full_with_holes | 64              | 3           | 2            | 5
}

// Who keeps asking for a block, and frees it unless it was refused.
type Actor = inside_node | outside_node | inside_pair | straddling_pair | large_team

type Load { layout: Layout, actor: Actor, size: Int }

// What has become of the pools before a load starts.
type Past = used_up | new | well_paid

// The past happens on spare nodes, which the load doesn't use.
fn heap_for(layout: Layout, past: Past) -> SymmetricHeap {
  spare_nodes = nodes_from(1 + layout.team_size, 4096)
  sizes = List.filled(1 + layout.team_size + spare_nodes.size, Size(region_size))
  var heap = SymmetricHeap(sizes, max_detours: 8)
  match past {
    :used_up => for _ in 0..max_pools { _ = heap.add_team(spare_nodes[..8]) }
    :new => {}
    :well_paid => {
      team = heap.add_team(spare_nodes)
      for _ in 0..100_000 { heap.free(heap.allocate(team, block_size)) }
    }
  }

  heap
}

// Sets up a load, and then returns how many requests there were time for, up to `most`.
fn run(load: Load, past: Past, most: Int, time_limit: Duration) -> Int {
  var heap = heap_for(load.layout, past)
  members = nodes_from(1, load.layout.team_size)
  large = List.filled_by(max(2, load.layout.turns), _ => heap.add_team(members))
  (inside, straddling) = (heap.add_team([1, 2]), heap.add_team([0, 1]))
  if load.layout.turns > 0 {
    count = load.layout.halves * block_count
    blocks = List.filled_by(count, n => heap.allocate(large[n % load.layout.turns], block_size))
    for n, block in blocks {
      if load.layout.freed_step > 0 and n % load.layout.freed_step == 0 { heap.free(block) }
    }
  }

  var deadline = Deadline(time_limit)
  for done in 0..most {
    if deadline.has_passed() { return done }
    heap.free(match load.actor {
      :inside_node => heap.allocate_private(1, load.size)
      :outside_node => heap.allocate_private(0, load.size)
      :inside_pair => heap.allocate(inside, load.size)
      :straddling_pair => heap.allocate(straddling, load.size)
      :large_team => heap.allocate(large[0], load.size)
    }) catch NoRoom(_) {}
  }

  most
}

// Two large teams fill eight nodes by turns, so each refusal would step through both their pools.
fn refusals_on_a_full_node() {
  var heap = SymmetricHeap(List.filled(16, Size(6_400_000)))
  large = [heap.add_team(nodes_from(0, 16)), heap.add_team(nodes_from(0, 8))]
  pair = heap.add_team([0, 1])
  blocks = List.filled_by(200_000, n => heap.allocate(large[n % 2], 32))
  for n, block in blocks { heap.put(block, n % 8, 0, u64(n).le_bytes()) }
  holes = nodes_from(0, 16).map(node => heap.holes(node))

  var deadline = Deadline(2s)
  for _ in 0..1000 {
    refusals = [
      refusal_of(() => heap.allocate_private(0, 32)),
      refusal_of(() => heap.allocate(pair, 32)),
      refusal_of(() => heap.allocate(large[0], 32)),
    ]

    ensure(refusals[0] == NoRoom { blockers: [0], offset: 0 }, "a full node is named")
    ensure(refusals[1] == NoRoom { blockers: [0, 1], offset: 0 }, "a full pair is named")
    ensure(
      refusals[2] == NoRoom { blockers: [0, 1, 2, 3, 4, 5, 6, 7], offset: 32 },
      "the fewest members are named",
    )
    deadline.check()
  }

  ensure(nodes_from(0, 16).map(node => heap.holes(node)) == holes, "a refusal changes no hole")
  for n, block in blocks {
    seen = bytes_in(heap, block, n % 8, size: 8)
    ensure(heap.is_live(block) and seen == u64(n).le_bytes(), "a refusal changes no block")
  }
}

// What one pool has saved mustn't pay for a pair to keep stepping through another.
fn after_a_good_run() {
  var heap = SymmetricHeap(List.filled(1024, Size(1 << 30)))
  world = heap.add_team(nodes_from(0, 1024))
  teams = [heap.add_team(nodes_from(0, 8)), heap.add_team([0, 1])]
  for _ in 0..1_000_000 { heap.free(heap.allocate(world, 64)) }

  var deadline = Deadline(2s)
  for n in 0..100_000 {
    ensure(heap.allocate(teams[n % 2], 64).offset == 64 * n, "a block takes the lowest offset")
    deadline.check()
  }
}

fn main() -> u8 {
  var report = Report()
  report.run("refusals on a full node", () => refusals_on_a_full_node())
  report.run("after a long good run", () => after_a_good_run())
  for layout in Layout.all {
    for actor in Actor.all {
      for size in [block_size, 2 * block_size, region_size] {
        load = Load { layout, actor, size }
        count = run(load, :used_up, Int.max_value(), sample_time)
        time_limit = sample_time * allowed_factor + allowed_extra
        for past in [Past.new, Past.well_paid] {
          report.run("{past.name}, {layout.name}, {actor.name}, {count} of {size} bytes", () => {
            if run(load, past, count, time_limit) < count { fail OutOfTime {} }
          })
        }
      }
    }
  }

  report.exit_code()
}
