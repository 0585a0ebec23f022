// Loads that once took from 20 s to over a minute. Each timed part has to take under 2 s.

import symheap { NoRoom, SymmetricHeap }
import /support/helpers { bytes_in, ensure, nodes_from, refusal_of }
import /support/timing { Deadline, Report }

const time_limit = 2s

fn holes_that_never_line_up() {
  var heap = SymmetricHeap(List.filled(3, Size(1 << 30)))
  teams = [heap.add_team([0, 1]), heap.add_team([1, 2]), heap.add_team([0, 2])]

  var deadline = Deadline(time_limit)
  var blocks = List.filled_by(60_000, n => {
    deadline.check()
    heap.allocate(teams[n % 3], 64)
  })

  for n, block in blocks {
    ensure(block.offset == 64 * n, "a block takes the lowest offset")
  }

  for k in 0..20_000 {
    n = 7919 * k % blocks.size
    heap.free(blocks[n])
    blocks[n] = heap.allocate(teams[n % 3], 64)
    ensure(blocks[n].offset == 64 * n, "a block takes the offset that was just freed")
    deadline.check()
  }
}

fn holes_too_short_once_aligned() {
  var heap = SymmetricHeap([1 << 32, 1 << 32])
  team = heap.add_team([0, 1])
  blocks = List.filled_by(200_000, _ => heap.allocate(team, 5000))
  for n in 0..blocks.size by 2 { heap.free(blocks[n]) }

  var deadline = Deadline(time_limit)
  offsets = List.filled_by(200_000, _ => {
    deadline.check()
    heap.allocate(team, 4096, 4096).offset
  })

  ensure(
    offsets[..5] == [0, 20_480, 90_112, 110_592, 180_224] and offsets.last() == 1_727_995_904,
    "a page takes the lowest offset",
  )
}

fn refusals_on_a_full_node() {
  var heap = SymmetricHeap(List.filled(16, Size(6_400_000)))
  large = [heap.add_team(nodes_from(0, 16)), heap.add_team(nodes_from(0, 8))]
  pair = heap.add_team([0, 1])
  blocks = List.filled_by(200_000, n => heap.allocate(large[n % 2], 32))
  for n, block in blocks { heap.put(block, n % 8, 0, u64(n).le_bytes()) }
  holes = nodes_from(0, 16).map(node => heap.holes(node))

  var deadline = Deadline(time_limit)
  for _ in 0..1000 {
    refusals = [
      refusal_of(() => heap.allocate_private(0, 32)),
      refusal_of(() => heap.allocate(pair, 32)),
      refusal_of(() => heap.allocate(large[0], 32)),
    ]

    ensure(refusals[0] == NoRoom { blockers: [0], offset: 0 }, "a full node is named")
    ensure(refusals[1] == NoRoom { blockers: [0, 1], offset: 0 }, "a full pair is named")
    ensure(
      refusals[2] == NoRoom { blockers: [0, 1, 2, 3, 4, 5, 6, 7], offset: 32 },
      "the fewest members are named",
    )
    deadline.check()
  }

  ensure(nodes_from(0, 16).map(node => heap.holes(node)) == holes, "a refusal changes no hole")
  for n, block in blocks {
    seen = bytes_in(heap, block, n % 8, size: 8)
    ensure(heap.is_live(block) and seen == u64(n).le_bytes(), "a refusal changes no block")
  }
}

fn after_a_good_run() {
  var heap = SymmetricHeap(List.filled(1024, Size(1 << 30)))
  world = heap.add_team(nodes_from(0, 1024))
  teams = [heap.add_team(nodes_from(0, 8)), heap.add_team([0, 1])]
  for _ in 0..1_000_000 { heap.free(heap.allocate(world, 64)) }

  var deadline = Deadline(time_limit)
  for n in 0..100_000 {
    ensure(heap.allocate(teams[n % 2], 64).offset == 64 * n, "a block takes the lowest offset")
    deadline.check()
  }
}

fn main() -> u8 {
  var report = Report()
  report.run("holes that never line up", () => holes_that_never_line_up())
  report.run("holes that are too short once aligned", () => holes_too_short_once_aligned())
  report.run("refusals on a full node", () => refusals_on_a_full_node())
  report.run("after a long good run", () => after_a_good_run())
  report.exit_code()
}
