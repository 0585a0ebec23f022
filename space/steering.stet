// Chooses a place for a private block that costs the node's teams as little as it can.
//
// A byte that's free on every member of a team is one that the team could share. Other free bytes
// are stranded: each of the node's teams has some member that already uses them. So a private block
// in stranded bytes takes nothing from any team.

import ./effort { Effort }
import ./guides { Guides }
import ./ledger { Ledger }
import ./span { Request, Span }

// Returns the highest stranded place on the node, unless reaching it means stepping past more than
// `max_detours` shareable stretches. Otherwise it returns the highest place of all, as that's the
// last that teams would want.
pub fn private_fit(
  ledger: Ledger,
  edit guides: Guides,
  node: Size,
  request: Request,
  max_detours: Size,
  edit effort: Effort,
) -> Size? {
  proved require ledger.is_valid() and guides.are_true_to(ledger) and node < ledger.node_count()
  claim guides.are_true_to(ledger)
  claim if result is some(offset) { ledger.has_room(node, request, offset) }
  claim result is not none or every offset: Size { not ledger.has_room(node, request, offset) }
  claim if max_detours == 0 and result is some(offset) {
    every other: Size { other <= offset or not ledger.has_room(node, request, other) }
  }

  prove not ledger.is_free(node, span.everywhere.end)
  highest = try guides.highest_fit(ledger, node, request, span.everywhere.end, edit effort)
  if max_detours == 0 { return highest }

  var offset = highest
  for _ in 0..=max_detours {
    // Each detour leads to another place that's free, so whichever one is returned is safe to take.
    invariant ledger.has_room(node, request, offset) and guides.are_true_to(ledger)

    place = request.at(offset)
    ceiling = shareable_start(ledger, node, place, edit effort) else return offset
    offset = guides.highest_fit(ledger, node, request, ceiling, edit effort) else break
  }

  highest
}

// If one of the node's teams could share a byte of `place`, returns where its common hole starts.
fn shareable_start(ledger: Ledger, node: Size, place: Span, edit effort: Effort) -> Size? {
  for team in ledger.teams.innermost[node] {
    if ledger.common_hole_start(team, place, edit effort) is some(start) { return start }
  }

  none
}
