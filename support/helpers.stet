// Helpers for the tests, and for the programs in test/ and timed/.

import symheap { Block, Misuse, NoRoom, Span, SymmetricHeap }

// A program has no `expect`, so it uses this.
pub fn ensure(holds: Bool, rule: Str) {
  if not holds { panic("broken: {rule}") }
}

pub fn nodes_from(first: Int, count: Size) -> List<Size> {
  List.filled_by(count, at => Size(first + at))
}

pub fn hole(start: Size, end: Size) -> Span { Span { start, end } }

// Reads one node's copy of a block: `size` bytes from `at`, or else all that are left.
pub fn bytes_in(
  heap: SymmetricHeap,
  block: Block,
  node: Int,
  at: Int = 0,
  size: Size? = none,
) -> List<u8> {
  // These aren't zeros, so that a `get` which skips unwritten bytes is noticed.
  var bytes = List.filled(size else block.size - at, u8(165))
  heap.get(block, node, at, edit bytes)
  bytes
}

// Returns none if the request got its block.
pub fn refusal_of(request: fn() -> Block fails NoRoom | Misuse) -> NoRoom? {
  _ = request() catch NoRoom(refusal) { return refusal }
  none
}
