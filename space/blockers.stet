// Explains why a team has no common hole, by finding the offset where the fewest are in the way.

import ./free_list { FreeList }
import ./intersection
import ./span { Request, Span }

// The block would fit at `offset` on every member but these.
pub data NearestFit { offset: Size, blockers: List<Size> }

// Of the offsets with the fewest blockers, this returns the lowest.
pub fn nearest_fit(lists: [FreeList], members: [Size], request: Request) -> NearestFit {
  // A member with no room anywhere is in the way at every offset. Usually the rest do have a common
  // hole, and then there's no need to go through all of theirs.
  with_room = members.filter(node => lists[node].first_hole(request, 0) is not none)
  quick_answer = if with_room.size < members.size {
    intersection.lowest_common_fit(lists, with_room, request, span.everywhere)
  } else {
    none
  }

  offset = quick_answer else most_popular_offset(lists, with_room, request)
  place = Span { start: offset, end: offset + request.size }
  NearestFit { offset, blockers: members.filter(node => not lists[node].is_free(place)) }
}

// Each hole with room offers a range of offsets. This returns the lowest offset that's in the most.
fn most_popular_offset(lists: [FreeList], members: [Size], request: Request) -> Size {
  var firsts = List<Size>(), lasts = List<Size>()
  for node in members {
    var from: Size = 0
    while lists[node].leaf_from(request, from) is some(holes) {
      for hole in holes {
        from = hole.end
        firsts.push(hole.lowest_fit(request, 0) else continue)
        lasts.push(hole.highest_fit(request, hole.end) else panic("the hole has room"))
      }
    }
  }

  firsts.sort_by_int(offset => offset)
  lasts.sort_by_int(offset => offset)

  var best: Size = 0, most_open = 0, closed = 0
  for at, offset in firsts {
    while lasts[closed] < offset { closed += 1 }
    open = at + 1 - closed
    if open > most_open { (best, most_open) = (offset, open) }
  }

  best
}
