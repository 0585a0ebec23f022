// What a team's blocks and a node's private ones both need, given just their Owner.

part of symheap

fn SymmetricHeap.list_nodes(self, owner: Owner) -> List<Size> {
  claim result == nodes_of(@ledger, owner)

  match owner {
    :team(team) => @ledger.teams.members[team.index]
    :node(node) => [node]
  }
}

fn SymmetricHeap.is_owner(self, owner: Owner, node: Size) -> Bool {
  claim result == nodes_of(@ledger, owner).has(node)

  match owner {
    :team(team) => @ledger.has_member(team.index, node)
    :node(only) => only == node
  }
}

// Takes a span that's free on each of the owner's nodes.
inline fn take_span(edit ledger: Ledger, owner: Owner, span: Span) {
  spec nodes = nodes_of(old ledger, owner)
  proved require ledger.is_valid() and is_known(ledger, owner)
  proved require every byte in span.start..span.end { ledger.is_free_on_all(nodes, byte) }
  claim ledger.is_valid() and ledger.has_same_teams(old ledger)
  claim ledger.has_taken(old ledger, nodes, span) and has_span(ledger, owner, span.start, span.end)

  match owner {
    :team(team) => ledger.take_for_team(team.index, span)
    :node(node) => ledger.take_for_node(node, span)
  }
}

// Gives back some or all of a block's bytes, on each of its owner's nodes.
inline fn free_span(edit ledger: Ledger, edit all_guides: Guides, owner: Owner, span: Span) {
  proved require ledger.is_valid() and all_guides.are_true_to(ledger) and is_known(ledger, owner)
  proved require span.start < span.end <= ledger.largest_region
    and has_span(ledger, owner, span.start, span.end)
  claim ledger.is_valid() and all_guides.are_true_to(ledger) and ledger.has_same_teams(old ledger)
  claim ledger.has_freed(old ledger, nodes_of(old ledger, owner), span)

  match owner {
    :team(team) => {
      ledger.free_for_team(team.index, span)
      nodes = ledger.teams.members[team.index]
      proof guides.span_was_freed(all_guides, ledger, old ledger, nodes, span)
      all_guides.reopen(ledger, nodes, span)
    }
    :node(node) => {
      ledger.free_for_node(node, span)
      all_guides.reopen(ledger, [node], span)
    }
  }
}
