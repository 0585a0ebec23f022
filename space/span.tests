const hole = Span { start: 10, end: 50 }

test "a block goes at the first or last multiple of its alignment that leaves it room" {
  request = Request { size: 8, alignment: 16 }
  expect hole.lowest_fit(request, 0) == 16 and hole.lowest_fit(request, 17) == 32
  expect hole.lowest_fit(request, 33) is none
  expect hole.highest_fit(request, 99) == 32 and hole.highest_fit(request, 39) == 16
  expect hole.highest_fit(request, 23) is none
}

test "a hole that's long enough can still be in the wrong place" {
  request = Request { size: 40, alignment: 4 }
  expect hole.lowest_fit(request, 0) is none and hole.highest_fit(request, 99) is none
}

test "the largest block and alignment fit the largest region" {
  region = Span { start: 0, end: 1 << 56 }
  request = Request { size: 1 << 56, alignment: 1 << 56 }
  expect region.lowest_fit(request, 0) == 0 and region.highest_fit(request, 1 << 56) == 0
  expect region.lowest_fit(request, 1) is none
}
