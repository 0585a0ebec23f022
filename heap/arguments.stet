// Checks a call's arguments, and fails with a Misuse if one is wrong.

part of symheap

fn checked_request(size: Int, alignment: Int) -> Request {
  claim succeeds == is_request(size, alignment)
  claim if succeeds { result.size == size and result.alignment == alignment }

  if not 1 <= size <= Size.largest() { fail Misuse.bad_size(size) }
  if alignment > Size.largest() or not alignment.is_power_of_two() {
    fail Misuse.bad_alignment(alignment)
  }

  Request { size, alignment }
}

fn SymmetricHeap.known_node(self, node: Int) -> Size {
  if not 0 <= node < @ledger.node_count() { fail Misuse.unknown_node(node) }
  node
}

fn SymmetricHeap.known_team(self, team: Team) -> Size {
  if team.heap_id != @blocks.heap_id or team.index >= @ledger.teams.members.size {
    fail Misuse.unknown_team
  }

  team.index
}

// Returns where a transfer starts in the node's region, if it stays inside a block that's there.
inline fn SymmetricHeap.checked_offset(self, block: Block, node: Int, at: Int, size: Size) -> Size {
  claim succeeds == @can_reach(block, node, at, size)
  claim if succeeds { result == block.offset + at }

  if not @is_live(block) { fail Misuse.unknown_block }
  if not @is_owner(block.owner, @known_node(node)) { fail Misuse.not_on_node(node) }
  if not 0 <= at <= block.size - size { fail Misuse.outside_block }
  block.offset + at
}
