fn bytes(start: Size, end: Size) -> Span { Span { start, end } }

test "a freed span joins the holes on both sides" {
  var list = FreeList(100)
  list.remove(bytes(10, 40))
  list.add(bytes(20, 30))
  expect list.holes() == [bytes(0, 10), bytes(20, 30), bytes(40, 100)]
  list.add(bytes(10, 20))
  list.add(bytes(30, 40))
  expect list.holes() == [bytes(0, 100)]
}

test "an empty region has no holes" { expect FreeList(0).holes().is_empty() }

test "excluding a span takes whatever was free in it" {
  var list = FreeList(100)
  list.remove(bytes(10, 20))
  list.remove(bytes(30, 40))
  expect not list.exclude(bytes(10, 20)) and not list.exclude(bytes(100, 1 << 56))
  expect list.exclude(bytes(5, 45))
  expect list.holes() == [bytes(0, 5), bytes(45, 100)]
}

test "a region on either side of the limit for 32-bit offsets can be used to its last byte" {
  size = (1 << 32) - 4 + each(0..6)
  var list = FreeList(size)
  whole = Request { size, alignment: 1 << 56 }
  expect list.first_hole(whole, 0) == bytes(0, size) and list.highest_fit(whole, 1 << 56) == 0
  for too_long in [size + 1, 1 << 56] {
    request = Request { size: too_long, alignment: 1 }
    expect list.first_hole(request, 0) is none and list.highest_fit(request, 1 << 56) is none
  }

  list.remove(bytes(0, size))
  list.add(bytes(size - 1, size))
  expect list.hole_after(size - 1) == bytes(size - 1, size) and list.hole_after(size) == span.beyond
  list.add(bytes(0, size - 1))
  expect list == FreeList(size)
}
