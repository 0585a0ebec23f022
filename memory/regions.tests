import random
import ./page_table { group_size }

// The first two share their entries in the table.
const nodes: [Size] = [0, 1, group_size]

test "each region agrees with a plain list, across the edges of pages" (seed: u16) {
  var rng = random.new(seed)
  var regions = Regions()
  var plain = List.filled(nodes.size, List.filled(8 * page_size, u8(0)))
  for _ in 0..12 {
    (writer, offset) = (rng.below(nodes.size), rng.below(4 * page_size))
    bytes = rng.bytes(rng.below(1 << rng.below(14)))
    regions.put(nodes[writer], offset, bytes)
    plain[writer][offset..offset + bytes.size].copy_from(bytes)

    for reader, expected in plain {
      from = rng.below(expected.size)
      var seen = List.filled(rng.below(expected.size - from), u8(255))
      regions.get(nodes[reader], from, edit seen)
      expect seen == expected[from..from + seen.size]
    }
  }
}

test "scattered pages keep their bytes as the table grows" (seed: u16) {
  var rng = random.new(seed), regions = Regions(), plain = Map<Int, u8>(), seen = [u8(0); 1]
  for _ in 0..100 {
    (offset, byte) = (rng.below(1 << rng.below(57)), u8(rng.below(256)))
    regions.put(0, offset, [byte])
    plain[offset] = byte
  }

  for offset, byte in plain {
    regions.get(0, offset, edit seen)
    expect seen == [byte]
  }
}

test "only the pages that are written take memory" {
  var regions = Regions()
  regions.put(0, (1 << 50) - 1, "ab")
  expect regions.frames.bytes.size == 2 * page_size
}

// Returns a number up to `most`, which is often at the edge of a page.
fn near_edges(edit rng: random.Rng, most: Int) -> Int {
  edge = rng.below(most / page_size + 1) * page_size + rng.below(3) - 1
  if rng.chance(0.5) and 0 <= edge <= most { edge } else { rng.below(most + 1) }
}

test "a move agrees with a plain list, however its ends overlap" (seed: u16) {
  region_size = 12 * page_size
  var rng = random.new(seed), regions = Regions(), seen = List.filled(region_size, u8(255))
  var plain = List.filled(nodes.size, List.filled(region_size, u8(0)))
  for _ in 0..20 {
    writer = rng.below(nodes.size)
    bytes = rng.bytes(rng.below(1 << rng.below(14)))
    offset = near_edges(edit rng, region_size - bytes.size)
    regions.put(nodes[writer], offset, bytes)
    plain[writer][offset..offset + bytes.size].copy_from(bytes)

    mover = rng.below(nodes.size)
    size = 1 + near_edges(edit rng, region_size - 1)
    from = near_edges(edit rng, region_size - size)
    to = near_edges(edit rng, region_size - size)
    regions.move([nodes[mover]], from, to, size)
    moved = copy plain[mover][from..from + size]
    plain[mover][from..from + size].fill(0)
    plain[mover][to..to + size].copy_from(moved)

    for reader, expected in plain {
      regions.get(nodes[reader], 0, edit seen)
      expect seen == expected
    }
  }
}

// Half of the moves are of all that's written, and the rest leave some of it behind.
test "however bytes are moved, only the pages that hold them keep memory" (seed: u16) {
  var rng = random.new(seed), regions = Regions()
  size = 1 << rng.below(41)
  var start = 1 << 50, held = List.filled_by(1 + rng.below(8), _ => start + rng.below(size))
  most = held.size
  for offset in held { regions.put(0, offset, "x") }
  for _ in 0..60 {
    shift = (1 + rng.below(1 << rng.below(42))) * [-1, 1][rng.below(2)]
    moved = if rng.chance(0.5) { size } else { 1 + rng.below(size) }
    regions.move([0], start, start + shift, moved)
    held = held.filter_map(offset => {
      if 0 <= offset - start < moved { return offset + shift }
      if 0 <= offset - (start + shift) < moved { none } else { offset }
    })

    start += shift
    in_use = regions.frames.bytes.size / page_size - regions.frames.spare.size
    expect in_use == Set.of(held.map(offset => offset / page_size)).size
    expect regions.frames.bytes.size <= 2 * most * page_size
      and regions.table.entries.size <= 16 * most
  }
}

test "a full stretch that moves never has two copies in memory" {
  var regions = Regions()
  regions.put(0, 0, List.filled(20 * page_size, u8(255)))
  regions.move([0], 0, each(1000, 19 * page_size, 1 << 30), 20 * page_size)
  expect regions.frames.bytes.size <= 21 * page_size
}

test "each move of a huge stretch takes only the page that its one byte lands in" {
  var regions = Regions(), seen = [u8(0); 1]
  step = (1 << 50) + 1000
  regions.put(0, 1 << 49, "x")
  for n in 0..20 { regions.move([0], n * step, (n + 1) * step, 1 << 50) }
  regions.get(0, 20 * step + (1 << 49), edit seen)
  expect seen == ['x'] and regions.frames.bytes.size == page_size
}

test "pages that a move has cleared are blank again, and their frames are cleared for reuse" {
  var regions = Regions(), seen = List.filled(page_size, u8(255))
  regions.put(0, 0, List.filled(4 * page_size, u8(255)))
  regions.move([0], 1 << 40, 0, 4 * page_size)
  expect regions.is_blank(0, 0, 4 * page_size)

  for page in 0..4 {
    regions.put(1, page * page_size, "x")
    regions.get(1, page * page_size, edit seen)
    expect seen[0] == 'x' and seen[1..] == blank_page[1..]
  }

  expect regions.frames.bytes.size == 4 * page_size
}
