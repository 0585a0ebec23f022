// Chooses a place for a private block that costs the node's teams as little as it can.
//
// A byte that's free on every member of a team is one that the team could share. Other free bytes
// are stranded: each of the node's teams has some member that already uses them. So a private block
// in stranded bytes takes nothing from any team.

import ./free_list { FreeList }
import ./intersection
import ./span { Request, Span }

// Returns the highest stranded place on the node, unless reaching it means stepping past more than
// `max_detours` shareable stretches. Otherwise it returns the highest place of all, as that's the
// last that teams would want. `own_teams` are positions in `teams`.
pub fn private_fit(
  lists: [FreeList],
  node: Size,
  teams: [List<Size>],
  own_teams: [Size],
  request: Request,
  max_detours: Size,
) -> Size? {
  highest = try lists[node].highest_fit(request, span.everywhere.end)
  var offset = highest
  for _ in 0..=max_detours {
    place = request.at(offset)
    ceiling = shareable_start(lists, teams, own_teams, place) else return offset
    offset = lists[node].highest_fit(request, ceiling) else break
  }

  highest
}

// If one of the teams could share a byte of `place`, returns where that team's common hole starts.
fn shareable_start(
  lists: [FreeList],
  teams: [List<Size>],
  own_teams: [Size],
  place: Span,
) -> Size? {
  for team in own_teams {
    at = intersection.lowest_common_fit(lists, teams[team], span.one_byte, place) else continue
    var start: Size = 0
    for member in teams[team] {
      hole =
        lists[member].first_hole(span.one_byte, at) else panic("the byte is free on every member")
      start = max(start, hole.start)
    }

    return start
  }

  none
}
