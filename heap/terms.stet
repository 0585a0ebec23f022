// The terms that the claims in symheap.stet are written in. None of this runs.

part of symheap

spec fn is_request(size: Int, alignment: Int) -> Bool {
  1 <= size <= 1 << 56 and 1 <= alignment <= 1 << 56 and alignment.is_power_of_two()
}

spec fn SymmetricHeap.has_node(self, node: Int) -> Bool { 0 <= node < @region_sizes.size }

spec fn SymmetricHeap.has_team(self, team: Team) -> Bool {
  team.heap_id == @blocks.heap_id and team.index < @ledger.teams.members.size
}

spec fn SymmetricHeap.nodes_of(self, team: Team) -> [Size] { nodes_of(@ledger, :team(team)) }

spec fn SymmetricHeap.is_member(self, team: Team, node: Int) -> Bool { @nodes_of(team).has(node) }

// Whether the block covers this byte of this node.
spec fn SymmetricHeap.is_in(self, block: Block, node: Int, byte: Int) -> Bool {
  is_in(@ledger, block, node, byte)
}

// The type's claims say which bytes these are, and `holes` lists them.
spec fn SymmetricHeap.is_free(self, node: Int, byte: Int) -> Bool { @ledger.is_free(node, byte) }

spec fn SymmetricHeap.has_room(self, node: Int, offset: Int, size: Int, alignment: Int) -> Bool {
  alignment > 0
    and offset % alignment == 0
    and every byte in offset..offset + size { @is_free(node, byte) }
}

spec fn SymmetricHeap.byte_at(self, node: Int, offset: Int) -> Int {
  if 0 <= node <= Size.largest() { @regions.byte_at(node, offset) } else { 0 }
}

// Whether this many bytes, starting `at` bytes into the block, are in a live block on that node.
spec fn SymmetricHeap.can_reach(self, block: Block, node: Int, at: Int, size: Int) -> Bool {
  @is_live(block) and is_on(@ledger, block, node) and 0 <= at and at + size <= block.size
}

spec fn SymmetricHeap.was_freed(self, block: Block) -> Bool {
  block.serial < @blocks.next_serial and not @is_live(block)
}

spec fn SymmetricHeap.has_same_space(self, before: SymmetricHeap) -> Bool {
  identical(@blocks, before.blocks) and @ledger.has_same_free_bytes(before.ledger)
}

// Whether all that differs is how the same teams' and the same free bytes' records are kept.
spec fn SymmetricHeap.is_only_rearranged(self, before: SymmetricHeap) -> Bool {
  @has_same_space(before)
    and identical(@ledger.teams, before.ledger.teams)
    and identical(@regions, before.regions)
    and @region_sizes == before.region_sizes
    and @max_detours == before.max_detours
}

// Whether this block is the only one that's new, and its bytes were free and are the only ones that
// no longer are.
spec fn SymmetricHeap.has_taken(self, before: SymmetricHeap, block: Block) -> Bool {
  not before.is_live(block)
    and (every other: Block { @is_live(other) == (other == block or before.is_live(other)) })
    and every node: Size {
      every byte: Size {
        if @is_in(block, node, byte) {
          before.is_free(node, byte) and not @is_free(node, byte)
        } else {
          @is_free(node, byte) == before.is_free(node, byte)
        }
      }
    }
}

// Whether the block could have this offset and size on the node, counting its own bytes as free.
spec fn SymmetricHeap.could_hold(self, block: Block, node: Int, offset: Int, size: Int) -> Bool {
  alignment = @blocks.alignment_of(block)
  alignment > 0
    and offset % alignment == 0
    and every byte in offset..offset + size { @is_free(node, byte) or @is_in(block, node, byte) }
}

spec fn SymmetricHeap.could_all_hold(self, block: Block, offset: Int, size: Int) -> Bool {
  every node in nodes_of(@ledger, block.owner) { @could_hold(block, node, offset, size) }
}

// Whether the refusal names exactly the nodes that couldn't hold the resized block at its offset.
spec fn SymmetricHeap.names_blockers(self, refusal: NoRoom, block: Block, size: Int) -> Bool {
  not refusal.blockers.is_empty()
    and refusal.blockers == nodes_of(@ledger, block.owner)
      .filter(node => not @could_hold(block, node, refusal.offset, size))
}

// A team's block goes as low as it can, and a private block that isn't steered goes as high.
spec fn SymmetricHeap.is_no_worse(self, block: Block, other_offset: Int) -> Bool {
  match block.owner {
    :team(_) => block.offset <= other_offset
    :node(_) => @max_detours > 0 or block.offset >= other_offset
  }
}

// Whether one block has superseded the other, and has the same owner.
spec fn SymmetricHeap.has_replaced(self, before: SymmetricHeap, dead: Block, block: Block) -> Bool {
  block.owner == dead.owner and @has_superseded(before, dead, block)
}

// Whether one block is dead and the other is new, with the same alignment. The new one's bytes were
// free or the dead one's, whose other bytes are now free, and no others change hands.
spec fn SymmetricHeap.has_superseded(
  self,
  before: SymmetricHeap,
  dead: Block,
  block: Block,
) -> Bool {
  @blocks.alignment_of(block) == before.blocks.alignment_of(dead)
    and not before.is_live(block)
    and @was_freed(dead)
    and (every other: Block {
      @is_live(other) == (other == block or (other != dead and before.is_live(other)))
    })
    and every node: Size {
      every byte: Size {
        was_available = before.is_free(node, byte) or before.is_in(dead, node, byte)
        if @is_in(block, node, byte) {
          was_available and not @is_free(node, byte)
        } else {
          @is_free(node, byte) == was_available
        }
      }
    }
}

spec fn is_aligned(blocks: Blocks, block: Block) -> Bool {
  blocks.alignment_of(block).is_power_of_two() and block.offset % blocks.alignment_of(block) == 0
}

spec fn nodes_of(ledger: Ledger, owner: Owner) -> [Size] {
  match owner {
    :team(team) => ledger.teams.members.get(team.index) else []
    :node(node) => [node]
  }
}

spec fn is_on(ledger: Ledger, block: Block, node: Int) -> Bool {
  0 <= node <= Size.largest() and nodes_of(ledger, block.owner).has(node)
}

spec fn is_in(ledger: Ledger, block: Block, node: Int, byte: Int) -> Bool {
  is_on(ledger, block, node) and block.offset <= byte < block.offset + block.size
}

spec fn is_used(ledger: Ledger, blocks: Blocks, node: Int, byte: Int) -> Bool {
  any block: Block { blocks.has(block) and is_in(ledger, block, node, byte) }
}

spec fn overlap(ledger: Ledger, a: Block, b: Block) -> Bool {
  any node: Size {
    any byte: Size {
      is_in(ledger, a, node, byte) and is_in(ledger, b, node, byte)
    }
  }
}
