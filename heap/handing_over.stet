// The steps of a hand-over.

part of symheap

// Returns the team's members that neither have the block nor have room for it at its offset.
fn SymmetricHeap.blockers_to_joining(self, block: Block, team: Size) -> List<Size> {
  proved require @is_live(block) and team < @ledger.teams.members.size
  claim result == @ledger.teams.members[team].filter(
    node => not @could_hold(block, node, block.offset, block.size)
  )

  members = @ledger.teams.members[team]
  joining = members.filter(node => not @is_owner(block.owner, node))
  if joining.is_empty() { return [] }
  spec whole = Request { size: block.size, alignment: 1 }
  prove every node in members {
    @could_hold(block, node, block.offset, block.size)
      == (nodes_of(@ledger, block.owner).has(node) or @ledger.has_room(node, whole, block.offset))
  }

  proof filter_twice(
    members,
    node => not @is_owner(block.owner, node),
    node => not @ledger.has_room(node, whole, block.offset),
    node => not @could_hold(block, node, block.offset, block.size),
  )

  blockers.blockers_of(@ledger, joining, block.span())
}

// The two owners may record their blocks in different lists, even on a node that they share.
fn pass_span(edit ledger: Ledger, edit all_guides: Guides, owner: Owner, team: Team, span: Span) {
  spec givers = nodes_of(old ledger, owner)
  spec takers = nodes_of(old ledger, :team(team))
  proved require ledger.is_valid() and all_guides.are_true_to(ledger)
  proved require is_known(ledger, owner) and is_known(ledger, :team(team))
  proved require span.start < span.end <= ledger.largest_region
    and has_span(ledger, owner, span.start, span.end)
  proved require every node in takers {
    givers.has(node) or every byte in span.start..span.end { ledger.is_free(node, byte) }
  }

  claim ledger.is_valid() and all_guides.are_true_to(ledger) and ledger.has_same_teams(old ledger)
  claim ledger.has_passed(old ledger, givers, takers, span)
    and has_span(ledger, :team(team), span.start, span.end)

  match owner {
    :team(from) => {
      ledger.hand_over(from.index, team.index, span)
      proof guides.span_was_freed(all_guides, ledger, old ledger, givers, span)
      all_guides.reopen(ledger, ledger.teams.members[from.index], span)
    }
    :node(_) => {
      free_span(edit ledger, edit all_guides, owner, span)
      ledger.take_for_team(team.index, span)
    }
  }
}
