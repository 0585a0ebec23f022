// Draws loads that leave large teams' blocks between a node's own. However those are arranged, the
// node's later private calls shouldn't keep stepping past them.

import random
import symheap { Block, NoRoom, SymmetricHeap }
import /support/helpers { nodes_from, refusal_of }

const call_count = 100_000

// Each load takes a fraction of a second. Stepping past every block each time takes ten or more.
const time_limit = 3s

// What the node does afterwards.
type Calls = take_more | replace | ask_when_full

type Load {
  calls: Calls,
  node_count: Size,
  team_count: Size,
  block_count: Size,
  size: Int,
  alignment: Int,
  run_length: Int,  // The node keeps this many blocks in a row, and hands over as many.
  max_detours: Size,
}

fn drawn_load(calls: Calls, edit rng: random.Rng) -> Load {
  Load {
    calls,
    node_count: 16 << rng.below(7),
    team_count: 1 + rng.below(4),
    block_count: 4000 + rng.below(12_000),
    size: 1 + rng.below(1024),
    alignment: 1 << rng.below(7),
    run_length: 1 + rng.below(2),
    max_detours: [0, 0, 8][rng.below(3)],
  }
}

fn Load.request(self, edit heap: SymmetricHeap) -> Block {
  heap.allocate_private(0, @size, @alignment)
}

// Returns whether the load was done in time.
fn Load.run(self, edit rng: random.Rng) -> Bool {
  deadline = Clock.monotonic() + time_limit
  stride = @size.round_up(@alignment)
  room = @block_count + if @calls is :ask_when_full { 0 } else { call_count }
  var heap = SymmetricHeap(List.filled(@node_count, Size(room * stride)), @max_detours)
  teams = List.filled_by(@team_count, team => heap.add_team(nodes_from(0, @node_count - team)))

  var kept = List<Block>()
  for n in 0..@block_count {
    block = @request(edit heap)
    if n / @run_length % 2 == 0 {
      kept.push(block)
    } else {
      _ = heap.hand_over(block, teams[rng.below(teams.size)])
    }
  }

  for n in 0..call_count {
    match @calls {
      :take_more => if @request(edit heap).offset != (call_count - 1 - n) * stride {
        panic("a block isn't in the highest place")
      }
      :replace => {
        edit block = kept[rng.below(kept.size)]
        heap.free(block)
        block = @request(edit heap)
        heap.free(@request(edit heap))
      }
      :ask_when_full => if refusal_of(() => @request(edit heap)) is none {
        panic("a block was placed where there's no room")
      }
    }

    if Clock.monotonic() > deadline { return false }
  }

  true
}

fn main() -> u8 {
  var rng = random.new(1), slow_loads = 0
  for calls in Calls.all {
    for _ in 0..8 {
      load = drawn_load(calls, edit rng)
      if load.run(edit rng) { continue }
      teams = "{load.team_count} teams of {load.node_count}"
      Console.print("{calls.name}, {teams}, {load.block_count} blocks, {load.max_detours} detours")
      slow_loads += 1
    }
  }

  if slow_loads > 0 { 1 } else { 0 }
}
