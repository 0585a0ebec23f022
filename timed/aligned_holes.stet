// Draws loads that leave many holes which are long enough for a block, but mostly not once it's
// aligned. Whoever asks should get the right places, and then be refused, without trying them all
// each time.

import random
import symheap { Block, SymmetricHeap, Team }
import /support/helpers { ensure, nodes_from, refusal_of }
import /support/timing { Deadline, Report }

const hole_count = 100_000
const refusal_count = 30_000

// Each load takes a fraction of a second. Trying every hole each time takes ten seconds or more.
const time_limit = 2s

table Asker  | node_count: Size {
  private    | 1
  pair       | 2
  small_team | 5
  large_team | 16
}

type Load { asker: Asker, size: Int, alignment: Int, hole_size: Int }

// Alignments run from 32 bytes to 32 GiB, so regions need both narrow and wide offsets.
fn drawn_load(asker: Asker, edit rng: random.Rng) -> Load {
  alignment = 32 << rng.below([8, 31][rng.below(2)])
  size = alignment * (2 + rng.below(5)) / 2
  Load { asker, size, alignment, hole_size: (size + alignment / 4 + rng.below(alignment / 4)) | 1 }
}

fn Load.request(self, edit heap: SymmetricHeap, team: Team) -> Block {
  if @asker is :private { return heap.allocate_private(0, @size, @alignment) }
  heap.allocate(team, @size, @alignment)
}

fn Load.run(self) {
  var heap = SymmetricHeap(List.filled(@asker.node_count, Size(2 * hole_count * @hole_size)))
  team = heap.add_team(nodes_from(0, @asker.node_count))
  blocks = List.filled_by(2 * hole_count, _ => heap.allocate(team, @hole_size, 1))
  for n in 0..blocks.size by 2 { heap.free(blocks[n]) }

  // No hole has room for two blocks, or for one in two places.
  var places = heap.holes(0).filter_map(hole => {
    offset = hole.start.round_up(@alignment)
    if offset + @size <= hole.end { offset } else { none }
  })

  if @asker is :private { places.reverse() }
  var deadline = Deadline(time_limit)
  for offset in places {
    ensure(@request(edit heap, team).offset == offset, "a block takes the first place")
    deadline.check()
  }

  for _ in 0..refusal_count {
    deadline.check()
    ensure(refusal_of(() => @request(edit heap, team)) is not none, "there's no more room")
  }
}

// One such load that isn't drawn, whose pages go on past the holes.
fn pages_among_holes() {
  var heap = SymmetricHeap([1 << 32, 1 << 32])
  team = heap.add_team([0, 1])
  blocks = List.filled_by(200_000, _ => heap.allocate(team, 5000))
  for n in 0..blocks.size by 2 { heap.free(blocks[n]) }

  var deadline = Deadline(time_limit)
  offsets = List.filled_by(200_000, _ => {
    deadline.check()
    heap.allocate(team, 4096, 4096).offset
  })

  ensure(
    offsets[..5] == [0, 20_480, 90_112, 110_592, 180_224] and offsets.last() == 1_727_995_904,
    "a page takes the lowest offset",
  )
}

fn main() -> u8 {
  var rng = random.new(1), report = Report()
  report.run("pages among holes of 5,000 bytes", () => pages_among_holes())
  for asker in Asker.all {
    for _ in 0..5 {
      load = drawn_load(asker, edit rng)
      report.run("{asker.name}, {load.size} bytes aligned to {load.alignment}", () => load.run())
    }
  }

  report.exit_code()
}
