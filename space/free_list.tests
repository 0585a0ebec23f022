import random

fn bytes(start: Size, end: Size) -> Span { Span { start, end } }

test "a freed span joins the holes on both sides" {
  var list = FreeList(100)
  list.remove(bytes(10, 40))
  list.add(bytes(20, 30))
  expect list.holes() == [bytes(0, 10), bytes(20, 30), bytes(40, 100)]
  list.add(bytes(10, 20))
  list.add(bytes(30, 40))
  expect list.holes() == [bytes(0, 100)]
}

test "an empty region has no holes" { expect FreeList(0).holes().is_empty() }

test "excluding a span takes whatever was free in it" {
  var list = FreeList(100)
  list.remove(bytes(10, 20))
  list.remove(bytes(30, 40))
  expect not list.exclude(bytes(10, 20)) and not list.exclude(bytes(100, 1 << 56))
  expect list.exclude(bytes(5, 45))
  expect list.holes() == [bytes(0, 5), bytes(45, 100)]
}

test "a region on either side of the limit for 32-bit offsets can be used to its last byte" {
  size = (1 << 32) - 4 + each(0..6)
  var list = FreeList(size), was_misled = false
  whole = Request { size, alignment: 1 << 56 }
  expect list.first_hole(whole, 0, edit was_misled) == bytes(0, size)
  expect list.highest_fit(whole, 1 << 56, edit was_misled) == 0
  for too_long in [size + 1, 1 << 56] {
    request = Request { size: too_long, alignment: 1 }
    expect list.first_hole(request, 0, edit was_misled) is none
    expect list.highest_fit(request, 1 << 56, edit was_misled) is none
  }

  list.remove(bytes(0, size))
  list.add(bytes(size - 1, size))
  expect list.hole_after(size - 1) == bytes(size - 1, size) and list.hole_after(size) == span.beyond
  list.add(bytes(0, size - 1))
  expect list == FreeList(size)
}

fn lowest_and_highest(list: FreeList, request: Request, at: Size) -> (Size?, Size?, Bool) {
  var was_misled = false
  lowest = list.first_hole(request, at, edit was_misled).map(hole => hole.lowest_fit(request, at))
  highest = list.highest_fit(request, at, edit was_misled)
  (lowest else none, highest, was_misled)
}

test "holes that are too short once aligned mislead a search, until the list is trimmed" {
  var list = FreeList.full(1 << each(20, 40))
  for n in 0..2000 { list.add(bytes(16 * n + 1, 16 * n + 15)) }
  request = Request { size: 8, alignment: 8 }
  expect lowest_and_highest(list, request, 0) == (none, none, true)
  expect lowest_and_highest(list, request, 1 << 20) == (none, none, true)
  list.trim(request)
  list.add(bytes(16_000, 16_001))
  expect lowest_and_highest(list, request, 0) == (16_000, none, false)
  expect lowest_and_highest(list, request, 1 << 20) == (none, 16_000, false)
}

// The trees are exact if they're what trimming the holes afresh would give.
fn FreeList.expect_exact(self) {
  for trimmed in @trimmed {
    expect FreeList { root: trimmed.root }.holes()
      == @holes()
        .map(hole => bytes(hole.start.round_up(trimmed.alignment), hole.end))
        .filter(hole => hole.size() > 0)
  }
}

test "a trimmed list follows every edit, and gives the same answers as a plain one" (seed: u32) {
  var rng = random.new(seed), list = FreeList.full(1 << [20, 40][rng.below(2)])
  for n in 0..600 {
    list.add(bytes(16 * n + rng.below(8), 16 * n + 8 + rng.below(8)))
  }

  var plain = copy list
  for shift in [0, 2, 3, 5, 56] { list.trim(Request { size: 1, alignment: 1 << shift }) }
  expect list.trimmed.size == 5

  for _ in 0..200 {
    start = rng.below(600)
    place = bytes(start, start + 1 + rng.below(1 << rng.below(6)))
    if plain.is_free(place) {
      list.remove(place)
      plain.remove(place)
    } else {
      expect list.exclude(place) == plain.exclude(place)
      if rng.chance(0.7) {
        list.add(place)
        plain.add(place)
      }
    }

    request = Request { size: 1 + rng.below(12), alignment: 1 << rng.below(6) }
    at = rng.below(600)
    (found, expected) =
      (lowest_and_highest(list, request, at), lowest_and_highest(plain, request, at))
    expect found.0 == expected.0 and found.1 == expected.1
  }

  list.expect_exact()
}
