// Chooses a place for a private block that costs the node's teams as little as it can.
//
// A byte that's free on every member of a team is one that the team could share. Other free bytes
// are stranded: each of the node's teams has some member that already uses them. So a private block
// in stranded bytes takes nothing from any team.

import ./free_list { FreeList }
import ./intersection
import ./span { Request, Span }
import ./teams { Teams }

// Returns the highest stranded place on the node, unless reaching it means stepping past more than
// `max_detours` shareable stretches. Otherwise it returns the highest place of all, as that's the
// last that teams would want.
pub fn private_fit(
  lists: [FreeList],
  node: Size,
  teams: Teams,
  request: Request,
  max_detours: Size,
) -> Size? {
  highest = try lists[node].highest_fit(request, span.everywhere.end)
  var offset = highest
  for _ in 0..=max_detours {
    place = request.at(offset)
    ceiling = shareable_start(lists, node, teams, place) else return offset
    offset = lists[node].highest_fit(request, ceiling) else break
  }

  highest
}

// If one of the node's teams could share a byte of `place`, returns where its common hole starts.
fn shareable_start(lists: [FreeList], node: Size, teams: Teams, place: Span) -> Size? {
  for team in teams.innermost[node] {
    members = teams.members[team]
    at = intersection.lowest_common_fit(lists, members, span.one_byte, place) else continue
    var start: Size = 0
    for member in members {
      hole =
        lists[member].first_hole(span.one_byte, at) else panic("the byte is free on every member")
      start = max(start, hole.start)
    }

    return start
  }

  none
}
