import random

test "a region agrees with a plain list, across the edges of pages" (seed: u16) {
  var rng = random.new(seed), region = Region(), plain = List.filled(4 * page_size, u8(0))
  for _ in 0..4 {
    offset = rng.below(2 * page_size)
    bytes = rng.bytes(rng.below(1 << rng.below(14)))
    region.put(offset, bytes)
    plain[offset..offset + bytes.size].copy_from(bytes)

    from = rng.below(plain.size)
    var seen = List.filled(rng.below(plain.size - from), u8(255))
    region.get(from, edit seen)
    expect seen == plain[from..from + seen.size]
  }
}

test "only the pages that are written take memory" {
  var region = Region()
  region.put((1 << 50) - 1, "ab")
  expect region.pages.size == 2
}
