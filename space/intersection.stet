// Finds a hole that several nodes have in common, without building the intersection of their lists.
//
// The search keeps a candidate offset, which only rises. A member with no room there moves it
// straight to the next offset where that member does have room, so whatever the others have in
// between is never looked at.

import ./free_list { Cursor, FreeList }
import ./span { Request, Span, are_apart, covers }

// The range of aligned offsets, from `first` to `last`, where a list last said that it had room. It
// isn't searched again until the candidate has passed them.
pub type Offer {
  pub readonly list: Size,
  first: Size = 0,
  pub readonly last: Int = -1,
  cursor: Cursor? = none,
  pub readonly lookups: Int = 0,
  pub readonly was_misled: Bool = false,
  candidate: ProofOnly<Size> = proof_only(0),  // The latest that it was asked about.
}

pub fn Offer.new(list: Size) -> Offer { Offer { list } }

// Returns the offer of a list that has room at every offset below `limit`, and not at that one.
pub fn Offer.below(list: Size, limit: Int, request: Request) -> Offer {
  claim result.is_aligned(request)

  Offer { list, last: (limit - 1) & ~(request.alignment - 1) }
}

// Returns the lowest offset at or above the candidate where the list has room, or else the start of
// `span.beyond`. The candidate has to be aligned, and no lower than the one before.
pub inline fn Offer.next_fit(
  edit self,
  lists: [FreeList],
  request: Request,
  candidate: Size,
) -> Size {
  from lists
  claim @list == old @list and result >= candidate
  claim if (old self).is_aligned(request) and candidate % request.alignment == 0 {
    @is_aligned(request) and result % request.alignment == 0 and @last % request.alignment == 0
  }

  claim if (old self).is_valid(lists, request, candidate) and candidate % request.alignment == 0 {
    @is_valid(lists, request, candidate)
      and (result == span.beyond.start or lists[@list].has_room(request, result))
      and every offset in candidate..result { not lists[@list].has_room(request, offset) }
  }

  if @last < candidate {
    @lookups += 1
    if @next_hole(lists[@list], request, candidate) is some(hole) {
      mask = request.alignment - 1
      (@first, @last) = ((hole.start + mask) & ~mask, (hole.end - request.size) & ~mask)
    } else {
      (@first, @last) = (span.beyond.start, span.beyond.start)
    }
  }

  max(@first, candidate)
}

inline fn Offer.next_hole(edit self, list: FreeList, request: Request, candidate: Size) -> Span? {
  from list
  claim @list == old @list
    and @first == old @first
    and @last == old @last
    and @candidate == candidate
  claim if result is some(hole) { hole.lowest_fit(request, candidate) is not none }
  claim if (old self).follows(list, request) and old @candidate <= candidate {
    @follows(list, request)
      and if result is some(hole) {
        list.is_first_fit(hole, request, candidate)
      } else {
        list.is_full_from(request, candidate)
      }
  }

  spec was_following = @follows(list, request) and @candidate <= candidate
  @candidate = proof_only(candidate)
  if edit @cursor is some(cursor) {
    spec earlier = cursor
    skipped = cursor.skip_to_fit(request, candidate)
    proof if was_following {
      free_list.cursor_moves_on(list, cursor, earlier, request, old @candidate, candidate)
    }

    if skipped is some(hole) {
      proof if was_following {
        free_list.cursor_has_first_fit(list, cursor, hole, request, candidate)
      }

      return hole
    }
  }

  found = try list.cursor_from(request, candidate, edit @was_misled)
  @cursor = found
  found.hole()
}

// Returns the lowest offset in `bounds` where the block fits in all the offers' lists.
pub fn lowest_common_fit(
  lists: [FreeList],
  edit offers: [Offer],
  request: Request,
  bounds: Span,
) -> Size? {
  from lists

  start = try bounds.lowest_fit(request, 0)
  offsets = Span { start, end: bounds.end - request.size + 1 }
  lowest_agreed(lists, edit offers, request, offsets)
}

// Returns the lowest of these offsets where all the lists have room. The first has to be aligned.
pub simd fn lowest_agreed(
  lists: [FreeList],
  edit offers: [Offer],
  request: Request,
  offsets: Span,
) -> Size? {
  from lists

  spec starts_aligned = offsets.start % request.alignment == 0 and are_aligned(old offers, request)
  spec is_ready = starts_aligned
    and offsets.start < offsets.end
    and are_valid(old offers, lists, request, offsets.start)
  claim if starts_aligned and result is some(found) { found % request.alignment == 0 }
  claim if is_ready and result is some(found) { all_offer(old offers, lists, request, found) }
  claim if is_ready {
    are_ruled_out(old offers, lists, request, offsets.start, result else offsets.end)
  }

  var offset = offsets.start
  loop {
    invariant have_same_lists(offers, old offers)
    invariant if starts_aligned {
      offset % request.alignment == 0 and are_aligned(offers, request)
    }

    invariant if is_ready {
      are_valid(offers, lists, request, offset)
        and are_ruled_out(old offers, lists, request, offsets.start, offset)
    }

    invariant if is_ready { offset < offsets.end }

    // Everyone is asked in each round, since any member might rule out a long stretch.
    var objectors = 0
    for at in 0..offers.size {
      invariant have_same_lists(offers, old offers)
      invariant if starts_aligned {
        offset % request.alignment == 0 and are_aligned(offers, request)
      }

      invariant if is_ready {
        are_valid(offers, lists, request, offset)
          and are_ruled_out(old offers, lists, request, offsets.start, offset)
      }

      invariant if is_ready and objectors == 0 { all_offer(offers[..at], lists, request, offset) }

      next = offers[at].next_fit(lists, request, offset)
      if next == offset { continue }
      if next >= offsets.end { return none }
      offset = next
      offers.swap(at, objectors)
      objectors += 1
    }

    if objectors == 0 { return offset }

    // A few members whose holes alternate can keep objecting to each other. They get as many turns
    // again among themselves, so that the rest of a large team isn't asked about each of those
    // holes.
    for _ in 0..offers.size / objectors {
      invariant if starts_aligned {
        offset % request.alignment == 0 and are_aligned(offers, request)
      }

      before = offset
      for at in 0..objectors {
        invariant have_same_lists(offers, old offers)
        invariant if starts_aligned {
          offset % request.alignment == 0 and are_aligned(offers, request)
        }

        invariant if is_ready {
          are_valid(offers, lists, request, offset)
            and are_ruled_out(old offers, lists, request, offsets.start, offset)
        }

        offset = offers[at].next_fit(lists, request, offset)
      }

      if offset >= offsets.end { return none }
      if offset == before { break }
    }
  }
}

// Returns the lowest hole that the offers' lists have in common, and that has a byte of `place`.
pub fn common_hole_in(lists: [FreeList], edit offers: [Offer], place: Span) -> Span? {
  from lists

  at = try lowest_common_fit(lists, edit offers, span.one_byte, place)
  var common = span.everywhere
  for offer in offers { common = common.overlap(lists[offer.list].hole_after(at)) }
  common
}

// Returns all the holes that the members have in common, lowest first.
pub fn common_holes(lists: [FreeList], members: [Size]) -> List<Span> {
  require members.size > 0
  decreases members.size
  claim are_apart(result)
  claim every byte: Size { covers(result, byte) == all_have(lists, members, byte) }

  if members is [only] { return lists[only].holes() }
  left = common_holes(lists, members[..members.size / 2])
  right = common_holes(lists, members[members.size / 2..])

  overlaps(left, right)
}

inline fn overlaps(left: [Span], right: [Span]) -> List<Span> {
  proved require are_apart(left) and are_apart(right)
  claim are_apart(result)
  claim every byte: Size {
    covers(result, byte) == (covers(left, byte) and covers(right, byte))
  }

  var common = List<Span>(), i = 0, j = 0
  spec var done = -1
  while i < left.size and j < right.size {
    invariant (every k in 0..i { left[k].end <= done }) and every k in 0..j { right[k].end <= done }
    invariant if i < left.size and j < right.size {
      done < max(left[i].start, right[j].start) and done <= min(left[i].end, right[j].end)
    }

    invariant every byte: Size {
      covers(common, byte) == (byte < done and covers(left, byte) and covers(right, byte))
    }

    both = left[i].overlap(right[j])
    if both.size() > 0 { common.push(both) }

    spec done = both.end
    if left[i].end < right[j].end { i += 1 } else { j += 1 }
  }

  common
}

// The rest is only for proofs.

pub spec fn all_have(lists: [FreeList], members: [Size], byte: Int) -> Bool {
  every member in members { member < lists.size and lists[member].has(byte) }
}

pub spec fn Offer.is_unasked(self) -> Bool { @first == 0 and @last == -1 }

pub spec fn Offer.is_aligned(self, request: Request) -> Bool {
  @first % request.alignment == 0 and (@last < 0 or @last % request.alignment == 0)
}

pub spec fn are_aligned(offers: [Offer], request: Request) -> Bool {
  every offer in offers { offer.is_aligned(request) }
}

spec fn Offer.follows(self, list: FreeList, request: Request) -> Bool {
  @cursor is not some(cursor) or list.is_followed_by(cursor, request, @candidate)
}

// What the offer says is true, and it can be asked about this candidate or a higher one.
pub spec fn Offer.is_valid(self, lists: [FreeList], request: Request, candidate: Int) -> Bool {
  @list < lists.size
    and @candidate <= candidate
    and @is_aligned(request)
    and @follows(lists[@list], request)
    and (every offset in @candidate..@first { not lists[@list].has_room(request, offset) })
    and (@last < 0 or @first <= @last)
    and (@first == span.beyond.start or every offset in @first..=@last {
      offset % request.alignment != 0 or lists[@list].has_room(request, offset)
    })
}

spec fn are_valid(offers: [Offer], lists: [FreeList], request: Request, candidate: Int) -> Bool {
  every offer in offers { offer.is_valid(lists, request, candidate) }
}

pub spec fn all_offer(offers: [Offer], lists: [FreeList], request: Request, offset: Int) -> Bool {
  every offer in offers {
    offer.list < lists.size and lists[offer.list].has_room(request, offset)
  }
}

spec fn are_ruled_out(
  offers: [Offer],
  lists: [FreeList],
  request: Request,
  start: Int,
  end: Int,
) -> Bool {
  every offset in start..end { not all_offer(offers, lists, request, offset) }
}

spec fn have_same_lists(offers: [Offer], others: [Offer]) -> Bool {
  every list: Size {
    offers.any(offer => offer.list == list) == others.any(other => other.list == list)
  }
}
