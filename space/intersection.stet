// Finds a hole that several nodes have in common, without building the intersection of their lists.
//
// The search keeps a candidate offset, which only rises. A member with no room there moves it
// straight to the next offset where that member does have room, so whatever the others have in
// between is never looked at.

import ./free_list { Cursor, FreeList }
import ./span { Request, Span }

// The range of aligned offsets, from `first` to `last`, where a list last said that it had room. It
// isn't searched again until the candidate has passed them.
pub type Offer {
  pub readonly list: Size,
  first: Size = 0,
  pub readonly last: Int = -1,
  cursor: Cursor? = none,
  pub readonly lookups: Int = 0,
}

pub fn Offer.new(list: Size) -> Offer { Offer { list } }

// Returns the offer of a list that has room at every offset below `limit`, and not at that one.
pub fn Offer.below(list: Size, limit: Int, request: Request) -> Offer {
  Offer { list, last: (limit - 1) & ~(request.alignment - 1) }
}

// Returns the lowest offset at or above the candidate where the list has room, or else the start of
// `span.beyond`. The candidate has to be aligned, and no lower than the one before.
pub inline fn Offer.next_fit(
  edit self,
  lists: [FreeList],
  request: Request,
  candidate: Size,
) -> Size {
  from lists
  claim if (old @first) % request.alignment == 0 { @first % request.alignment == 0 }
  claim result == max(@first, candidate)

  if @last < candidate {
    @lookups += 1
    if @next_hole(lists[@list], request, candidate) is some(hole) {
      mask = request.alignment - 1
      (@first, @last) = ((hole.start + mask) & ~mask, (hole.end - request.size) & ~mask)
    } else {
      (@first, @last) = (span.beyond.start, span.beyond.start)
    }
  }

  max(@first, candidate)
}

inline fn Offer.next_hole(edit self, list: FreeList, request: Request, candidate: Size) -> Span? {
  from list

  if edit @cursor is some(cursor) and cursor.skip_to_fit(request, candidate) is some(hole) {
    return hole
  }

  found = try list.cursor_from(request, candidate)
  @cursor = found
  found.hole()
}

// Returns the lowest offset in `bounds` where the block fits on all the members.
pub fn lowest_common_fit(
  lists: [FreeList],
  members: [Size],
  request: Request,
  bounds: Span,
) -> Size? {
  start = try bounds.lowest_fit(request, 0)
  offsets = Span { start, end: bounds.end - request.size + 1 }
  var offers = members.map(list => Offer(list))
  lowest_agreed(lists, edit offers, request, offsets)
}

// Returns the lowest of these offsets where all the lists have room. The first has to be aligned.
pub simd fn lowest_agreed(
  lists: [FreeList],
  edit offers: [Offer],
  request: Request,
  offsets: Span,
) -> Size? {
  from lists

  spec starts_aligned = offsets.start % request.alignment == 0 and are_aligned(old offers, request)
  claim if starts_aligned and result is some(found) { found % request.alignment == 0 }

  var offset = offsets.start
  loop {
    // Everyone is asked in each round, since any member might rule out a long stretch.
    var objectors = 0
    for at in 0..offers.size {
      invariant if starts_aligned {
        offset % request.alignment == 0 and are_aligned(offers, request)
      }

      next = offers[at].next_fit(lists, request, offset)
      if next == offset { continue }
      if next >= offsets.end { return none }
      offset = next
      offers.swap(at, objectors)
      objectors += 1
    }

    if objectors == 0 { return offset }

    // A few members whose holes alternate can keep objecting to each other. They get as many turns
    // again among themselves, so that the rest of a large team isn't asked about each of those
    // holes.
    for _ in 0..offers.size / objectors {
      before = offset
      for at in 0..objectors {
        invariant if starts_aligned {
          offset % request.alignment == 0 and are_aligned(offers, request)
        }

        offset = offers[at].next_fit(lists, request, offset)
      }

      if offset >= offsets.end { return none }
      if offset == before { break }
    }
  }
}

// Returns the lowest hole that the members have in common, and that has a byte of `place`.
pub fn common_hole_in(lists: [FreeList], members: [Size], place: Span) -> Span? {
  at = try lowest_common_fit(lists, members, span.one_byte, place)
  var common = span.everywhere
  for member in members { common = common.overlap(lists[member].hole_after(at)) }
  common
}

// Returns all the holes that the members have in common, lowest first.
pub fn common_holes(lists: [FreeList], members: [Size]) -> List<Span> {
  require members.size > 0
  decreases members.size

  if members is [only] { return lists[only].holes() }
  left = common_holes(lists, members[..members.size / 2])
  right = common_holes(lists, members[members.size / 2..])
  var common = List<Span>(), i = 0, j = 0
  while i < left.size and j < right.size {
    both = left[i].overlap(right[j])
    if both.size() > 0 { common.push(both) }
    if left[i].end < right[j].end { i += 1 } else { j += 1 }
  }

  common
}

pub spec fn are_aligned(offers: [Offer], request: Request) -> Bool {
  every offer in offers { offer.first % request.alignment == 0 }
}
