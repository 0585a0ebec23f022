// Finds a hole that several nodes have in common, without building the intersection of their lists.
//
// The search keeps a candidate offset, which only rises. A member with no room there moves it
// straight to the next offset where that member does have room, so whatever the others have in
// between is never looked at.

import ./free_list { FreeList }
import ./span { Request, Span }

// The last hole that a member offered. The member isn't asked again until the candidate leaves it.
type Offer { node: Size, hole: Span, later: [Span] }

// Returns the lowest offset in `bounds` where the block fits on all the members.
pub fn lowest_common_fit(
  lists: [FreeList],
  members: [Size],
  request: Request,
  bounds: Span,
) -> Size? {
  var offset: Size = try bounds.lowest_fit(request, 0)
  var offers = members.map(node => Offer { node, hole: Span { start: 0, end: 0 }, later: [] })
  loop {
    // Everyone is asked in each round, since any member might rule out a long stretch.
    var objectors = 0
    for at in 0..offers.size {
      next = try offers[at].next_fit(lists, request, offset)
      if next == offset { continue }
      if next + request.size > bounds.end { return none }
      offset = next
      offers.swap(at, objectors)
      objectors += 1
    }

    if objectors == 0 { return offset }

    // A few members whose holes alternate can keep objecting to each other. They get as many turns
    // again among themselves, so that the rest of a large team isn't asked about each of those
    // holes.
    for _ in 0..offers.size / objectors {
      before = offset
      for at in 0..objectors { offset = try offers[at].next_fit(lists, request, offset) }
      if offset + request.size > bounds.end { return none }
      if offset == before { break }
    }
  }
}

// Returns the lowest offset, at or above the candidate, where this member has room.
fn Offer.next_fit(edit self, lists: [FreeList], request: Request, candidate: Size) -> Size? {
  from lists

  if @hole.start <= candidate and candidate + request.size <= @hole.end { return candidate }
  holes = free_list.skip_to_fit(@later, request, candidate)
    else try lists[@node].leaf_from(request, candidate)
  @hole = holes[0]
  @later = holes[1..]
  @hole.lowest_fit(request, candidate)
}
