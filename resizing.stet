// The steps of a resize.

part of symheap

// Returns those of the block's nodes that have no room for it to have this size where it is.
fn SymmetricHeap.blockers_in_place(self, block: Block, size: Size) -> List<Size> {
  if size <= block.size { return [] }
  end = Size.of(block.offset + size) else return @list_nodes(block.owner)
  added = Span { start: block.span().end, end }
  if block.owner is :team(team) and @ledger.pool_has_room(team.index, added) { return [] }
  blockers.blockers_of(@ledger, @list_nodes(block.owner), added)
}

// Only the difference is taken or freed, since a long span can cost a look at each block beside it.
fn SymmetricHeap.resize_in_place(edit self, block: Block, request: Request) -> Block {
  (old_end, end) = (block.span().end, request.at(block.offset).end)
  if end < old_end {
    free_span(edit @ledger, edit @guides, block.owner, Span { start: end, end: old_end })
  } else if end > old_end {
    take_span(edit @ledger, block.owner, Span { start: old_end, end })
  }

  @blocks.remove(block)
  @blocks.add(block.owner, block.offset, request)
}

// Frees the block and allocates a new one. If that's refused, the old one is put back as it was.
fn SymmetricHeap.reallocate(edit self, block: Block, request: Request) -> Block {
  @free(block)
  match block.owner {
    :team(team) => @allocate(team, request.size, request.alignment)
    :node(node) => @allocate_private(node, request.size, request.alignment)
  } catch NoRoom(refusal) {
    take_span(edit @ledger, block.owner, block.span())
    @blocks.restore(block)
    fail refusal
  }
}

fn take_span(edit ledger: Ledger, owner: Owner, span: Span) {
  match owner {
    :team(team) => ledger.take_for_team(team.index, span)
    :node(node) => ledger.take_for_node(node, span)
  }
}

fn SymmetricHeap.list_nodes(self, owner: Owner) -> List<Size> {
  match owner {
    :team(team) => @ledger.teams.members[team.index]
    :node(node) => [node]
  }
}
