// Which blocks are live.

part of symheap

type Blocks {
  heap_id: Int,
  slots: List<Slot> = [],
  alignments: List<Size> = [],  // For each slot. Few calls read them, so they're kept apart.
  vacant_slots: List<Size> = [],
  next_serial: Int = 0,
}
  claim every slot in @slots { slot.size == 0 or slot.serial < @next_serial }
  claim @alignments.size == @slots.size
  claim every at in 0..@vacant_slots.size {
    @vacant_slots[at] < @slots.size
      and @slots[@vacant_slots[at]].size == 0
      and every before in 0..at { @vacant_slots[before] != @vacant_slots[at] }
  }

// What the heap keeps of a Block, in half a cache line. A vacant slot has a size of 0.
type Slot { offset: Size = 0, size: Size = 0, owner_code: Int = 0, serial: Int = 0 }

inline fn Slot.of(block: Block) -> Slot {
  owner_code = match block.owner {
    :team(team) => -1 - team.index
    :node(node) => node
  }

  Slot { offset: block.offset, size: block.size, owner_code, serial: block.serial }
}

inline fn Blocks.has(self, block: Block) -> Bool {
  block.heap_id == @heap_id
    and block.size > 0
    and block.slot < @slots.size
    and @slots[block.slot] == Slot.of(block)
}

fn Blocks.add(edit self, owner: Owner, offset: Size, request: Request) -> Block {
  proved require owner is not :team(team) or team.heap_id == @heap_id
  claim result.owner == owner and result.offset == offset and result.size == request.size
  claim result.serial == old @next_serial
    and @next_serial > result.serial
    and not (old self).has(result)
  claim every other: Block { @has(other) == (other == result or (old self).has(other)) }
  claim @alignment_of(result) == request.alignment and @keeps_alignments(old self)

  slot = @vacant_slots.pop() else @slots.size
  if slot == @slots.size {
    @slots.push(Slot {})
    @alignments.push(0)
  }

  block = Block { offset, size: request.size, owner, slot, serial: @next_serial, heap_id: @heap_id }
  (@slots[slot], @alignments[slot]) = (Slot.of(block), request.alignment)
  @next_serial += 1
  block
}

inline fn Blocks.remove(edit self, block: Block) {
  proved require @has(block)
  claim block.serial < @next_serial == old @next_serial
  claim every other: Block { @has(other) == (other != block and (old self).has(other)) }
  claim @is_without(old self, block)

  @slots[block.slot] = Slot {}
  @vacant_slots.push(block.slot)
}

// Undoes the `remove` of this block, which has to have been the latest change.
fn Blocks.restore(edit self, block: Block, before: ProofOnly<Blocks>) {
  proved require before.has(block) and @is_without(before, block)
  claim identical(self, before)

  _ = @vacant_slots.pop()
  @slots[block.slot] = Slot.of(block)
}

// The rest is only for claims.

// The alignment that a live block was first allocated with.
spec fn Blocks.alignment_of(self, block: Block) -> Size { @alignments.get(block.slot) else 0 }

spec fn Blocks.keeps_alignments(self, before: Blocks) -> Bool {
  every block: Block {
    if @has(block) and before.has(block) { @alignment_of(block) == before.alignment_of(block) }
  }
}

// Whether all that has happened is that this block was removed.
spec fn Blocks.is_without(self, before: Blocks, block: Block) -> Bool {
  (@heap_id, @next_serial) == (before.heap_id, before.next_serial)
    and @alignments == before.alignments
    and block.slot < before.slots.size
    and @slots == before.slots.with_item_at(block.slot, Slot {})
    and @vacant_slots == before.vacant_slots + [block.slot]
}
