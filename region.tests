import random

test "each region agrees with a plain list, across the edges of pages" (seed: u16) {
  var rng = random.new(seed)
  var regions = Regions(2)
  var plain = List.filled(2, List.filled(8 * page_size, u8(0)))
  for _ in 0..8 {
    (node, offset) = (rng.below(2), rng.below(4 * page_size))
    bytes = rng.bytes(rng.below(1 << rng.below(14)))
    regions.put(node, offset, bytes)
    plain[node][offset..offset + bytes.size].copy_from(bytes)

    for reader, expected in plain {
      from = rng.below(expected.size)
      var seen = List.filled(rng.below(expected.size - from), u8(255))
      regions.get(reader, from, edit seen)
      expect seen == expected[from..from + seen.size]
    }
  }
}

test "scattered pages keep their bytes as the table grows" (seed: u16) {
  var rng = random.new(seed), regions = Regions(1), plain = Map<Int, u8>(), seen = [u8(0); 1]
  for _ in 0..100 {
    (offset, byte) = (rng.below(1 << rng.below(57)), u8(rng.below(256)))
    regions.put(0, offset, [byte])
    plain[offset] = byte
  }

  for offset, byte in plain {
    regions.get(0, offset, edit seen)
    expect seen == [byte]
  }
}

test "only the pages that are written take memory" {
  var regions = Regions(1)
  regions.put(0, (1 << 50) - 1, "ab")
  expect regions.frames.size == 2 * page_size
}
