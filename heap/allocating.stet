// The steps of an allocation.

part of symheap

// Returns the lowest offset where the block fits on every member, or fails with a NoRoom.
inline fn SymmetricHeap.place_for_team(edit self, team: Size, request: Request) -> Size {
  proved require team < @ledger.teams.members.size
  claim @is_only_rearranged(old self)

  var effort = Effort {}
  found = @guides.lowest_fit(@ledger, team, request, edit effort)
  @learn_from_search(:team(team), request, found, effort)
  found else fail @no_room(copy @ledger.teams.members[team], request, edit effort)
}

// Returns the offset that steering chooses on the node, or fails with a NoRoom.
inline fn SymmetricHeap.place_for_node(edit self, node: Size, request: Request) -> Size {
  proved require node < @ledger.node_count()
  claim @is_only_rearranged(old self)

  @ledger.prefetch(node)
  var effort = Effort {}
  found = steering.private_fit(@ledger, edit @guides, node, request, @max_detours, edit effort)
  @learn_from_search(:node(node), request, found, effort)
  found else {
    @learn_from_refusal([node], [node], request, effort)
    fail NoRoom { blockers: [node], offset: 0 }
  }
}

// Records a new block at a place that's free on all its owner's nodes.
inline fn SymmetricHeap.add_block(
  edit self,
  owner: Owner,
  offset: Size,
  request: Request,
) -> Block {
  proved require is_known(@ledger, owner) and (owner is not :team(team) or @has_team(team))
  proved require @ledger.has_room_on_all(nodes_of(@ledger, owner), request, offset)
  claim result.owner == owner and result.offset == offset and result.size == request.size
  claim @blocks.alignment_of(result) == request.alignment
  claim @has_taken(old self, result) and @keeps_the_rest(old self)

  take_span(edit @ledger, owner, request.at(offset))
  block = @blocks.add(owner, offset, request)
  proof block_was_added(@ledger, @blocks, old @ledger, old @blocks, block)
  proof guides.nothing_was_freed(@guides, @ledger, old @ledger)
  block
}

// Names the fewest members that are in the way of a block that fits nowhere.
fn SymmetricHeap.no_room(
  edit self,
  members: [Size],
  request: Request,
  edit effort: Effort,
) -> NoRoom {
  proved require @ledger.are_nodes(members)
  claim @is_only_rearranged(old self) and result.offset % request.alignment == 0
  claim result.blockers
    == members.filter(node => not @has_room(node, result.offset, request.size, request.alignment))

  nearest = blockers.nearest_fit(@ledger, members, request, edit effort)
  @learn_from_refusal(members, nearest.blockers, request, effort)
  prove every node: Size {
    @has_room(node, nearest.offset, request.size, request.alignment)
      == (old @ledger).has_room(node, request, nearest.offset)
  }

  NoRoom { blockers: nearest.blockers, offset: nearest.offset }
}

// These two are the ledger's, with the proof that its bookkeeping keeps the heap's own claims.
inline fn SymmetricHeap.learn_from_search(
  edit self,
  searcher: Searcher,
  request: Request,
  found: Size?,
  effort: Effort,
) {
  claim @is_only_rearranged(old self)

  @ledger.learn_from_search(searcher, request, found, effort)
  proof nothing_was_moved(@ledger, old @ledger, @blocks)
}

fn SymmetricHeap.learn_from_refusal(
  edit self,
  nodes: [Size],
  in_the_way: [Size],
  request: Request,
  effort: Effort,
) {
  claim @is_only_rearranged(old self)

  @ledger.learn_from_refusal(nodes, in_the_way, request, effort)
  proof nothing_was_moved(@ledger, old @ledger, @blocks)
}
