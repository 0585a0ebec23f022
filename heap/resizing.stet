// The steps of a resize.

part of symheap

// Returns those of the block's nodes that have no room for it to have this size where it is.
fn SymmetricHeap.blockers_in_place(self, block: Block, size: Size) -> List<Size> {
  proved require @is_live(block)
  claim result == nodes_of(@ledger, block.owner)
    .filter(node => not @could_hold(block, node, block.offset, size))

  proof live_block_is_in_bounds(@ledger, block)
  if size <= block.size { return [] }
  end = Size.of(block.offset + size) else return @list_nodes(block.owner)
  added = Span { start: block.span().end, end }
  if block.owner is :team(team) and @ledger.pool_has_room(team.index, added) { return [] }
  blockers.blockers_of(@ledger, @list_nodes(block.owner), added)
}

// Only the difference is taken or freed, since a long span can cost a look at each block beside it.
fn SymmetricHeap.resize_in_place(edit self, block: Block, request: Request) -> Block {
  proved require @is_live(block) and request.alignment == @blocks.alignment_of(block)
  proved require @could_all_hold(block, block.offset, request.size)
  claim result.offset == block.offset and result.size == request.size
  claim @has_replaced(old self, block, result) and @keeps_the_rest(old self)

  proof live_block_is_in_bounds(@ledger, block)
  (old_end, end) = (block.span().end, request.at(block.offset).end)
  if end < old_end {
    free_span(edit @ledger, edit @guides, block.owner, Span { start: end, end: old_end })
  } else if end > old_end {
    if block.owner is :team(team) { @ledger.keep_up_with_growth(team.index, end) }
    take_span(edit @ledger, block.owner, Span { start: old_end, end })
    proof guides.nothing_was_freed(@guides, @ledger, old @ledger)
  }

  @blocks.remove(block)
  resized = @blocks.add(block.owner, block.offset, request)
  proof block_was_superseded(@ledger, @blocks, old @ledger, old @blocks, block, resized)
  resized
}

// Frees the block and allocates a new one. If that's refused, the old one is put back as it was.
fn SymmetricHeap.reallocate(edit self, block: Block, request: Request) -> Block {
  proved require @is_live(block) and request.alignment == @blocks.alignment_of(block)
  claim not fails Misuse(_) and @keeps_the_rest(old self)
  claim if succeeds {
    result.size == request.size and @has_replaced(old self, block, result)
  }

  claim every offset: Size {
    if (old self).could_all_hold(block, offset, request.size) {
      succeeds and @is_no_worse(result, offset)
    }
  }

  claim if fails NoRoom(refusal) {
    @is_only_rearranged(old self)
      and (old self).names_blockers(refusal, block, request.size)
      and (block.owner is :team(_) or refusal.offset == 0)
  }

  proof live_block_is_in_bounds(@ledger, block)
  @free(block)
  prove every node in nodes_of(@ledger, block.owner) {
    every offset: Size {
      @has_room(node, offset, request.size, request.alignment)
        == (old self).could_hold(block, node, offset, request.size)
    }
  }

  match block.owner {
    :team(team) => @allocate(team, request.size, request.alignment)
    :node(node) => @allocate_private(node, request.size, request.alignment)
  } catch NoRoom(refusal) {
    spec refused = self
    prove every node in nodes_of(@ledger, block.owner) {
      @has_room(node, refusal.offset, request.size, request.alignment)
        == (old self).could_hold(block, node, refusal.offset, request.size)
    }

    prove (old self).names_blockers(refusal, block, request.size) by { cases block.owner }
    take_span(edit @ledger, block.owner, block.span())
    @blocks.restore(block, proof_only(old @blocks))
    proof block_was_added(@ledger, @blocks, refused.ledger, refused.blocks, block)
    proof guides.nothing_was_freed(@guides, @ledger, refused.ledger)
    fail refusal
  }
}
