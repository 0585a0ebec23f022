// The bookkeeping after a search. It rearranges the records, if that would make such a search
// quicker next time.

part of ledger

// Who a search was for.
pub type Searcher = team(Size) | node(Size)

// This follows every search for a new block's place, whether or not it found one.
pub inline fn Ledger.learn_from_search(
  edit self,
  searcher: Searcher,
  request: Request,
  found: Size?,
  effort: Effort,
) {
  proved require @is_valid()
  claim @is_only_rearranged(old self)

  @keep_up(effort)
  if effort.was_misled { @trim_for(searcher, request, effort) }
  match searcher {
    :team(team) => @note_team_search(team, request, found)
    :node(node) => if found is not none { @note_private_block(node) }
  }

  // A refusal is charged for once its blockers have been named.
  if found is not none { @charge_placement(effort) }
}

// This also follows a search that found no place on these nodes. By then, `effort` includes what it
// took to name the blockers.
pub fn Ledger.learn_from_refusal(
  edit self,
  nodes: [Size],
  blockers: [Size],
  request: Request,
  effort: Effort,
) {
  proved require @is_valid()
  claim @is_only_rearranged(old self)

  @charge_refusal(nodes, blockers, request, effort)
  if effort.was_misled { @trim(nodes, request) }
}

// Trims the lists that the search read.
fn Ledger.trim_for(edit self, searcher: Searcher, request: Request, effort: Effort) {
  proved require @is_valid()
  claim @is_only_rearranged(old self)

  match searcher {
    :node(node) => @trim([node], request)
    :team(team) => {
      if effort.lookups > 0 or @pool_of_team[team] is none {
        @trim(copy @teams.members[team], request)
      }

      if @pool_of_team[team] is some(pool) { @pools[pool].common.trim(request) }
    }
  }
}

// Trims the lists that record these nodes' blocks, so that they don't mislead a search again.
pub fn Ledger.trim(edit self, nodes: [Size], request: Request) {
  proved require @is_valid()
  claim @is_only_rearranged(old self)

  for list in @lists_for(nodes) { @lists[list].trim(request) }

  proof same_holes_mean_the_same(self, old self)
}
