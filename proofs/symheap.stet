// The lemmas that tie the live blocks to the ledger. None of this runs.

part of symheap

// Whether the ledger has the block's bytes in the lists where `free` will look for them.
spec fn is_recorded(ledger: Ledger, block: Block) -> Bool {
  has_span(ledger, block.owner, block.offset, block.offset + block.size)
}

spec fn has_span(ledger: Ledger, owner: Owner, start: Int, end: Int) -> Bool {
  match owner {
    :team(team) => team.index < ledger.teams.members.size
      and every node in ledger.teams.members[team.index] {
        every byte in start..end { ledger.has_for(team.index, node, byte) }
      }
    :node(node) => every byte in start..end { ledger.has_own(node, byte) }
  }
}

spec fn is_known(ledger: Ledger, owner: Owner) -> Bool {
  match owner {
    :team(team) => team.index < ledger.teams.members.size
    :node(node) => node < ledger.node_count()
  }
}

spec fn agree(ledger: Ledger, blocks: Blocks) -> Bool {
  (every block: Block { not blocks.has(block) or is_recorded(ledger, block) }) and every a: Block {
    every b: Block {
      if blocks.has(a) and blocks.has(b) and a != b { not overlap(ledger, a, b) }
    }
  }
}

proof fn live_block_is_in_bounds(ledger: Ledger, block: Block) {
  require ledger.is_valid(), block.size > 0, is_recorded(ledger, block)
  claim block.offset + block.size <= ledger.largest_region
  claim if block.owner is :node(node) { node < ledger.node_count() }

  last = block.offset + block.size - 1
  if block.owner is :node(node) { prove ledger.has_own(node, last) }
  if block.owner is :team(team) {
    prove ledger.has_for(team.index, ledger.teams.members[team.index][0], last)
  }
}

proof fn nothing_was_moved(ledger: Ledger, before: Ledger, blocks: Blocks) {
  require agree(before, blocks), ledger.keeps_records(before)
  require before.teams.members.is_prefix_of(ledger.teams.members)
  claim agree(ledger, blocks)
  claim every node: Size {
    every byte: Size {
      is_used(ledger, blocks, node, byte) == is_used(before, blocks, node, byte)
    }
  }
}

proof fn block_was_added(
  ledger: Ledger,
  blocks: Blocks,
  old_ledger: Ledger,
  old_blocks: Blocks,
  block: Block,
) {
  require agree(old_ledger, old_blocks),
    ledger.keeps_records(old_ledger),
    is_recorded(ledger, block)
  require ledger.teams.members == old_ledger.teams.members
  require every other: Block {
    blocks.has(other) == (other == block or old_blocks.has(other))
  }

  require every node: Size {
    every byte: Size {
      not (is_in(ledger, block, node, byte) and is_used(old_ledger, old_blocks, node, byte))
    }
  }

  claim agree(ledger, blocks)
  claim every node: Size {
    every byte: Size {
      is_used(ledger, blocks, node, byte)
        == (is_used(old_ledger, old_blocks, node, byte) or is_in(ledger, block, node, byte))
    }
  }
}

proof fn block_was_removed(
  ledger: Ledger,
  blocks: Blocks,
  old_ledger: Ledger,
  old_blocks: Blocks,
  block: Block,
) {
  require agree(old_ledger, old_blocks), old_blocks.has(block)
  require ledger.teams.members == old_ledger.teams.members
  require every other: Block {
    blocks.has(other) == (other != block and old_blocks.has(other))
  }

  require every node: Size {
    every byte: Size {
      is_in(ledger, block, node, byte) or ledger.keeps_record(old_ledger, node, byte)
    }
  }

  claim agree(ledger, blocks)
  claim every node: Size {
    every byte: Size {
      is_used(ledger, blocks, node, byte)
        == (is_used(old_ledger, old_blocks, node, byte) and not is_in(ledger, block, node, byte))
    }
  }

  prove every other: Block {
    not blocks.has(other) or not overlap(old_ledger, block, other)
  }
}

// What the heap claims of every call, for a step that isn't one.
spec fn SymmetricHeap.keeps_the_rest(self, before: SymmetricHeap) -> Bool {
  identical(@regions, before.regions)
    and @ledger.teams.members == before.ledger.teams.members
    and @region_sizes == before.region_sizes
    and @max_detours == before.max_detours
    and @blocks.heap_id == before.blocks.heap_id
    and @blocks.keeps_alignments(before.blocks)
    and every block: Block { @was_freed(block) or not before.was_freed(block) }
}

proof fn block_was_superseded(
  ledger: Ledger,
  blocks: Blocks,
  old_ledger: Ledger,
  old_blocks: Blocks,
  block: Block,
  successor: Block,
) {
  require agree(old_ledger, old_blocks), old_blocks.has(block), is_recorded(ledger, successor)
  require ledger.teams.members == old_ledger.teams.members
  require every other: Block {
    blocks.has(other) == (other == successor or (other != block and old_blocks.has(other)))
  }

  require every node: Size {
    every byte: Size {
      is_in(ledger, block, node, byte)
        or (ledger.keeps_record(old_ledger, node, byte)
          and not (is_in(ledger, successor, node, byte)
            and is_used(old_ledger, old_blocks, node, byte)))
    }
  }

  claim agree(ledger, blocks)
  claim every node: Size {
    every byte: Size {
      is_used(ledger, blocks, node, byte)
        == (is_in(ledger, successor, node, byte)
          or (is_used(old_ledger, old_blocks, node, byte) and not is_in(ledger, block, node, byte)))
    }
  }

  prove every other: Block {
    other == block or not old_blocks.has(other) or not overlap(old_ledger, block, other)
  }
}

// Two filters in a row keep the nodes that pass both.
proof fn filter_twice(
  nodes: [Size],
  first: fn(Size) -> Bool,
  second: fn(Size) -> Bool,
  both: fn(Size) -> Bool,
) {
  require every node in nodes { both(node) == (first(node) and second(node)) }
  claim nodes.filter(first).filter(second) == nodes.filter(both)

  if not nodes.is_empty() { filter_twice(nodes[..nodes.size - 1], first, second, both) }
}
