// Which refusal a call gets when several could apply, and how each one reads.

import symheap { Misuse, NoRoom, SymmetricHeap }

// Returns how the call's refusal reads.
fn refusal_text<T: Owned>(call: fn() -> T fails NoRoom | Misuse) -> Text {
  _ = call() catch refusal { return "{refusal}" }
  panic("the call wasn't refused")
}

test "a request is refused for its size, then its alignment, and then its team or node" {
  var heap = SymmetricHeap([4096, 4096, 4096]), other = SymmetricHeap([4096, 4096, 4096], id: 1)
  theirs = other.add_team([0, 1])
  bad_size = "a block's size has to be from 1 to 2^56, and not 0"
  bad_alignment = "an alignment has to be a power of two up to 2^56, and not 3"
  expect refusal_text(() => heap.allocate(theirs, 0, 3)) == bad_size
  expect refusal_text(() => heap.allocate(theirs, 8, 3)) == bad_alignment
  expect refusal_text(() => heap.allocate(theirs, 8, 8)) == "the team is from another heap"
  expect refusal_text(() => heap.allocate_private(9, 0, 3)) == bad_size
  expect refusal_text(() => heap.allocate_private(9, 8, 3)) == bad_alignment
  expect refusal_text(() => heap.allocate_private(9, 8, 8)) == "there is no node 9"
}

test "a team is refused for its first unknown node, and then for its lowest repeated one" {
  var heap = SymmetricHeap([4096, 4096, 4096])
  expect refusal_text(() => heap.add_team([1, 1, 9, -1])) == "there is no node 9"
  expect refusal_text(() => heap.add_team([2, 2, 1, 1])) == "node 1 is listed twice"
  expect refusal_text(() => heap.add_team([])) == "a team needs at least one member"
}

test "a transfer is refused for its block, then its node, and then its position" {
  var heap = SymmetricHeap([4096, 4096, 4096]), four = [u8(0); 4]
  block = heap.allocate(heap.add_team([0, 1]), 100)
  (is_freed, node, expected) = each(
    (false, 9, "there is no node 9"),
    (false, 2, "the block isn't on node 2"),
    (false, 0, "the bytes aren't all inside the block"),
    (true, 9, "the block has been freed, or is from another heap"),
  )

  if is_freed { heap.free(block) }
  expect refusal_text(() => heap.put(block, node, 98, "rain")) == expected
  expect refusal_text(() => heap.get(block, node, 98, edit four)) == expected
}

test "a node with no bytes has no holes, and is always in the way" {
  var heap = SymmetricHeap([4096, 0])
  team = heap.add_team([0, 1])
  in_the_way = "no room: node 1 is in the way at offset 0"
  expect heap.holes(1).is_empty()
  expect refusal_text(() => heap.allocate(team, 1)) == in_the_way
  expect refusal_text(() => heap.allocate_private(1, 1)) == in_the_way
  expect heap.allocate_private(0, 4096).offset == 0
  for node in [2, -1] { expect heap.holes(node) fails :unknown_node(node) }
}

test "a heap with no nodes can be made, but can have no team" {
  var heap = SymmetricHeap([])
  expect refusal_text(() => heap.add_team([0])) == "there is no node 0"
}
