// The steps of an allocation.

part of symheap

fn SymmetricHeap.no_room(
  edit self,
  members: [Size],
  request: Request,
  edit effort: Effort,
) -> NoRoom {
  proved require @ledger.are_nodes(members)
  claim @is_only_rearranged(old self) and result.offset % request.alignment == 0
  claim result.blockers
    == members.filter(node => not @has_room(node, result.offset, request.size, request.alignment))

  nearest = blockers.nearest_fit(@ledger, members, request, edit effort)
  @charge_refusal(members, nearest.blockers, request, effort)
  prove every node: Size {
    @has_room(node, nearest.offset, request.size, request.alignment)
      == (old @ledger).has_room(node, request, nearest.offset)
  }

  NoRoom { blockers: nearest.blockers, offset: nearest.offset }
}

// Rearranges the ledger, if that would make such a refusal quicker.
fn SymmetricHeap.charge_refusal(
  edit self,
  nodes: [Size],
  in_the_way: [Size],
  request: Request,
  effort: Effort,
) {
  claim @is_only_rearranged(old self)

  @ledger.charge_refusal(nodes, in_the_way, request, effort)
  if effort.was_misled { @ledger.trim(nodes, request) }
  proof nothing_was_moved(@ledger, old @ledger, @blocks)
  proof guides.nothing_was_freed(@guides, @ledger, old @ledger)
}
