// Finds a hole that several nodes have in common, without building the intersection of their lists.
//
// The search keeps a candidate offset, which only rises. A member with no room there moves it
// straight to the next offset where that member does have room, so whatever the others have in
// between is never looked at.

import ./free_list { FreeList }
import ./span { Request, Span }

// The last hole that a member offered, and the later ones in the same leaf of its tree. The tree
// isn't searched again until the candidate has left them all.
type Offer { node: Size, hole: Span, later: [Span] }

// Returns the lowest offset in `bounds` where the block fits on all the members.
pub fn lowest_common_fit(
  lists: [FreeList],
  members: [Size],
  request: Request,
  bounds: Span,
) -> Size? {
  claim if result is some(found) {
    bounds.fits(request, found) and every node in members { lists[node].covers(request.at(found)) }
  }

  claim if are_valid(lists) {
    every other: Size {
      if bounds.fits(request, other) and fit_all(lists, members, request, other) {
        result is some(found) and found <= other
      }
    }
  }

  var offset: Size = try bounds.lowest_fit(request, 0)
  var offers = members.map(node => Offer { node, hole: Span { start: 0, end: 0 }, later: [] })
  loop {
    invariant if are_valid(lists) {
      nothing_missed(offers, lists, members, request, bounds, offset)
    }

    invariant bounds.fits(request, offset) and are_real(offers, lists, members)

    // Everyone is asked in each round, since any member might rule out a long stretch.
    var objectors = 0
    for at in 0..offers.size {
      invariant if are_valid(lists) {
        nothing_missed(offers, lists, members, request, bounds, offset)
      }

      invariant bounds.fits(request, offset) and are_real(offers, lists, members)
      invariant objectors > 0 or every i in 0..at { offers[i].hole.fits(request, offset) }

      next = try offers[at].next_fit(lists, request, offset)
      if next == offset { continue }
      if next + request.size > bounds.end { return none }
      offset = next
      offers.swap(at, objectors)
      objectors += 1
    }

    if objectors == 0 { return offset }

    // A few members whose holes alternate can keep objecting to each other. They get as many turns
    // again among themselves, so that the rest of a large team isn't asked about each of those
    // holes.
    for _ in 0..offers.size / objectors {
      invariant bounds.fits(request, offset) and are_real(offers, lists, members)

      before = offset
      for at in 0..objectors {
        invariant if are_valid(lists) {
          nothing_missed(offers, lists, members, request, bounds, offset)
        }

        offset = try offers[at].next_fit(lists, request, offset)
      }

      if offset + request.size > bounds.end { return none }
      if offset == before { break }
    }
  }
}

// Returns the lowest offset, at or above the candidate, where this member has room.
fn Offer.next_fit(edit self, lists: [FreeList], request: Request, candidate: Size) -> Size? {
  from lists
  proved require candidate % request.alignment == 0 and @is_real(lists)
  claim @node == old @node and @is_real(lists)
  claim if result is some(next) { next >= candidate and @hole.fits(request, next) }
  claim if are_valid(lists) and (old self).is_current(lists, request, candidate) {
    (if result is some(next) { @is_current(lists, request, next) }) and every other: Size {
      if other >= candidate and @node < lists.size and lists[@node].has_room(request, other) {
        result is some(next) and next <= other
      }
    }
  }

  if @hole.start <= candidate and candidate + request.size <= @hole.end { return candidate }
  holes = free_list.skip_to_fit(@later, request, candidate)
    else try lists[@node].leaf_from(request, candidate)
  @hole = holes[0]
  @later = holes[1..]
  @hole.lowest_fit(request, candidate)
}

// Returns the lowest hole that the members have in common, and that has a byte of `place`.
pub fn common_hole_in(lists: [FreeList], members: [Size], place: Span) -> Span? {
  at = try lowest_common_fit(lists, members, span.one_byte, place)
  var common = span.everywhere
  for member in members {
    hole =
      lists[member].first_hole(span.one_byte, at) else panic("the byte is free on every member")
    common = common.overlap(hole)
  }

  common
}

// Returns all the holes that the members have in common, lowest first.
pub fn common_holes(lists: [FreeList], members: [Size]) -> List<Span> {
  require members.size > 0

  if members is [only] { return lists[only].holes() }
  left = common_holes(lists, members[..members.size / 2])
  right = common_holes(lists, members[members.size / 2..])
  var common = List<Span>(), i = 0, j = 0
  while i < left.size and j < right.size {
    both = left[i].overlap(right[j])
    if both.size() > 0 { common.push(both) }
    if left[i].end < right[j].end { i += 1 } else { j += 1 }
  }

  common
}

// The rest is only for claims.

// The offer is of holes that its member has, apart from the empty one that it starts with.
spec fn Offer.is_real(self, lists: [FreeList]) -> Bool {
  (@hole.end == 0 or (@node < lists.size and lists[@node].has_hole(@hole)))
    and every hole in @later { @node < lists.size and lists[@node].has_hole(hole) }
}

spec fn are_real(offers: [Offer], lists: [FreeList], members: [Size]) -> Bool {
  (every offer in offers { offer.is_real(lists) and members.has(offer.node) })
    and every node in members {
      any offer in offers { offer.node == node }
    }
}

pub spec fn are_valid(lists: [FreeList]) -> Bool {
  every list in lists { list.is_valid() }
}

pub spec fn fit_all(lists: [FreeList], members: [Size], request: Request, offset: Size) -> Bool {
  every node in members { node < lists.size and lists[node].has_room(request, offset) }
}

// The offer hasn't passed over a hole with room at or above the candidate.
spec fn Offer.is_current(self, lists: [FreeList], request: Request, candidate: Size) -> Bool {
  @hole.start <= candidate and free_list.in_order(@later) and every hole: Span, offset: Size {
    if @node < lists.size
        and lists[@node].has_hole(hole)
        and offset >= candidate
        and hole.fits(request, offset) {
      hole == @hole or free_list.is_not_skipped(@later, hole)
    }
  }
}

spec fn nothing_missed(
  offers: [Offer],
  lists: [FreeList],
  members: [Size],
  request: Request,
  bounds: Span,
  candidate: Size,
) -> Bool {
  (every offer in offers { offer.is_current(lists, request, candidate) }) and every other: Size {
    if bounds.fits(request, other) and fit_all(lists, members, request, other) {
      candidate <= other
    }
  }
}
