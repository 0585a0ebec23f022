import random

// The first two share their entries in the table.
const nodes: [Size] = [0, 1, group_size]

test "each region agrees with a plain list, across the edges of pages" (seed: u16) {
  var rng = random.new(seed)
  var regions = Regions()
  var plain = List.filled(nodes.size, List.filled(8 * page_size, u8(0)))
  for _ in 0..12 {
    (writer, offset) = (rng.below(nodes.size), rng.below(4 * page_size))
    bytes = rng.bytes(rng.below(1 << rng.below(14)))
    regions.put(nodes[writer], offset, bytes)
    plain[writer][offset..offset + bytes.size].copy_from(bytes)

    for reader, expected in plain {
      from = rng.below(expected.size)
      var seen = List.filled(rng.below(expected.size - from), u8(255))
      regions.get(nodes[reader], from, edit seen)
      expect seen == expected[from..from + seen.size]
    }
  }
}

test "scattered pages keep their bytes as the table grows" (seed: u16) {
  var rng = random.new(seed), regions = Regions(), plain = Map<Int, u8>(), seen = [u8(0); 1]
  for _ in 0..100 {
    (offset, byte) = (rng.below(1 << rng.below(57)), u8(rng.below(256)))
    regions.put(0, offset, [byte])
    plain[offset] = byte
  }

  for offset, byte in plain {
    regions.get(0, offset, edit seen)
    expect seen == [byte]
  }
}

test "only the pages that are written take memory" {
  var regions = Regions()
  regions.put(0, (1 << 50) - 1, "ab")
  expect regions.frames.size == 2 * page_size
}
