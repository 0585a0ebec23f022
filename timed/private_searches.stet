// Draws loads that leave large teams' blocks between a node's own. However those are arranged, the
// node's later private calls shouldn't keep stepping past them.

import random
import symheap { Block, NoRoom, SymmetricHeap }
import /support/helpers { ensure, nodes_from, refusal_of }
import /support/timing { Deadline, Report }

const call_count = 100_000

// Each load takes a fraction of a second. Stepping past every block each time takes ten or more.
const time_limit = 3s

// What the node does afterwards.
type Calls = take_more | replace | ask_when_full

type Load {
  calls: Calls,
  node_count: Size,
  team_count: Size,
  block_count: Size,
  size: Int,
  alignment: Int,
  run_length: Int,  // The node keeps this many blocks in a row, and hands over as many.
  max_detours: Size,
}

fn drawn_load(calls: Calls, edit rng: random.Rng) -> Load {
  Load {
    calls,
    node_count: 16 << rng.below(7),
    team_count: 1 + rng.below(4),
    block_count: 4000 + rng.below(12_000),
    size: 1 + rng.below(1024),
    alignment: 1 << rng.below(7),
    run_length: 1 + rng.below(2),
    max_detours: [0, 0, 8][rng.below(3)],
  }
}

fn Load.request(self, edit heap: SymmetricHeap) -> Block {
  heap.allocate_private(0, @size, @alignment)
}

fn Load.run(self, edit rng: random.Rng) {
  var deadline = Deadline(time_limit)
  stride = @size.round_up(@alignment)
  room = @block_count + if @calls is :ask_when_full { 0 } else { call_count }
  var heap = SymmetricHeap(List.filled(@node_count, Size(room * stride)), @max_detours)
  teams = List.filled_by(@team_count, team => heap.add_team(nodes_from(0, @node_count - team)))

  var kept = List<Block>()
  for n in 0..@block_count {
    block = @request(edit heap)
    if n / @run_length % 2 == 0 {
      kept.push(block)
    } else {
      _ = heap.hand_over(block, teams[rng.below(teams.size)])
    }
  }

  for n in 0..call_count {
    match @calls {
      :take_more => ensure(
        @request(edit heap).offset == (call_count - 1 - n) * stride,
        "a block takes the highest place",
      )
      :replace => {
        edit block = kept[rng.below(kept.size)]
        heap.free(block)
        block = @request(edit heap)
        heap.free(@request(edit heap))
      }
      :ask_when_full =>
        ensure(refusal_of(() => @request(edit heap)) is not none, "there's no more room")
    }

    deadline.check()
  }
}

fn main() -> u8 {
  var rng = random.new(1), report = Report()
  for calls in Calls.all {
    for _ in 0..8 {
      load = drawn_load(calls, edit rng)
      teams = "{load.team_count} teams of {load.node_count}"
      blocks = "{load.block_count} blocks, {load.max_detours} detours"
      report.run("{calls.name}, {teams}, {blocks}", () => load.run(edit rng))
    }
  }

  report.exit_code()
}
