// Resizes huge blocks and many small ones. Each timed part has to take under 2 s.

import symheap { Span, SymmetricHeap }
import /support/helpers { bytes_in, ensure, nodes_from }
import /support/timing { Deadline, Report }

const time_limit = 2s

fn huge_block() {
  var heap = SymmetricHeap(List.filled(1024, Size(1 << 42)))
  world = heap.add_team(nodes_from(0, 1024))
  block = heap.allocate(world, 1 << 40)
  _ = heap.allocate(world, 100)
  ends = [0, block.size - 8]
  for node in 0..1024 {
    for at in ends { heap.put(block, node, at, u64(node).le_bytes()) }
  }

  var deadline = Deadline(time_limit)
  moved = heap.resize(block, 1 << 41)
  deadline.check()
  ensure(moved.offset == (1 << 40) + 104, "a block moves to the lowest offset")
  for node in 0..1024 {
    ensure(
      ends.all(at => bytes_in(heap, moved, node, at, 8) == u64(node).le_bytes()),
      "each copy keeps its bytes",
    )
  }
}

fn small_blocks() {
  var heap = SymmetricHeap([1 << 30, 1 << 30])
  team = heap.add_team([0, 1])
  var blocks = List.filled_by(100_000, _ => heap.allocate(team, 64))
  for n, block in blocks {
    for node in 0..2 { heap.put(block, node, 0, u64(n).le_bytes()) }
  }

  var deadline = Deadline(time_limit)
  for edit block in blocks {
    block = heap.resize(block, 128)
    deadline.check()
  }

  for n, block in blocks {
    expected = 128 * (n / 2) + if n % 2 == 0 { 6_400_000 } else { 0 }
    ensure(block.offset == expected, "a block moves to the lowest offset")
    ensure(
      [0, 1].all(node => bytes_in(heap, block, node, 0, 8) == u64(n).le_bytes()),
      "each copy keeps its bytes",
    )
  }
}

// A private block at the top moves down each time that it grows. This one lands on a freed block's
// pages, beside those of a live block and of another node, and none of those should slow it again.
fn huge_block_in_a_busy_heap() {
  var heap = SymmetricHeap([1 << 42, 1 << 42])
  team = heap.add_team([0, 1])
  var block = heap.allocate_private(0, 1 << 41)
  heap.put(block, 0, 0, u64(7).le_bytes())
  (live, freed) = (heap.allocate(team, 1 << 40), heap.allocate(team, 1 << 40))
  for n in 0..30_000 {
    heap.put(live, 0, n << 20, "rain")
    for node in 0..2 { heap.put(freed, node, n << 20, "snow") }
  }

  heap.free(freed)

  var deadline = Deadline(time_limit)
  block = heap.resize(block, (3 << 40) - (1 << 30))
  for _ in 0..10_000 {
    block = heap.resize(block, block.size + 1000)
    deadline.check()
  }

  ensure(bytes_in(heap, block, 0, 0, 8) == u64(7).le_bytes(), "a block keeps its bytes")
}

// A large team's block grows beside many blocks of a team on other nodes.
fn growing_in_place() {
  var heap = SymmetricHeap(List.filled(16, Size(1 << 30)))
  teams = [0, 8].map(first => heap.add_team(nodes_from(first, 8)))
  _ = heap.add_team(nodes_from(0, 16))
  for _ in 0..100_000 { _ = heap.allocate(teams[0], 8, 64) }
  var block = heap.allocate(teams[1], 6_400_000)

  var deadline = Deadline(time_limit)
  for _ in 0..100_000 {
    block = heap.resize(block, block.size + 8, may_move: false)
    deadline.check()
  }
}

// A private block with four bytes written keeps doubling.
fn doubling() {
  var deadline = Deadline(time_limit)
  var heap = SymmetricHeap([1 << 42])
  var block = heap.allocate_private(0, 4096)
  heap.put(block, 0, 0, "rain")
  for _ in 0..28 {
    block = heap.resize(block, 2 * block.size)
    deadline.check()
  }

  ensure(block.span() == Span { start: 3 << 40, end: 4 << 40 }, "a block takes the highest place")
  ensure(bytes_in(heap, block, 0, size: 4) == "rain".bytes, "a block keeps its bytes")
  for at in [4096, 8192, (1 << 40) - 4096] {
    ensure(bytes_in(heap, block, 0, at, 4) == [0, 0, 0, 0], "a move leaves zeros behind")
  }
}

fn main() -> u8 {
  var report = Report()
  report.run("moving a huge block with little in it", () => huge_block())
  report.run("moving small blocks in a busy heap", () => small_blocks())
  report.run("moving a huge block beside others' pages", () => huge_block_in_a_busy_heap())
  report.run("growing in place beside many blocks", () => growing_in_place())
  report.run("doubling a private block", () => doubling())
  report.exit_code()
}
