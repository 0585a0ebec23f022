// Explains why a team has no common hole, by finding the offset where the fewest are in the way.
//
// The search goes up through stretches of offsets in which the same pools are in the way. Most are
// ruled out by those pools alone, without a look at any node's list.

import ./effort { Effort }
import ./free_list { FreeList }
import ./intersection { Offer, are_aligned }
import ./ledger { Ledger, room_is_in_each_list }
import ./span { Request, Span }

// The block would fit at `offset` on every member but these.
pub data NearestFit { offset: Size, blockers: List<Size> }

// The members that one pool's blocks are on, with a bit for each position in the team.
type Share { offer: Offer, positions: List<u64>, count: Int }

type Member { position: Size, offer: Offer }

type Search {
  lists: [FreeList],
  members: [Size],
  request: Request,
  shares: List<Share>,  // The largest comes first.
  limits: List<Int>,  // For each member, the first offset where the block would pass its floor.
  reached: List<Member> = [],  // The members whose limits are below `next_limit`.
  next_limit: Int = Int.min_value(),
  by_pools: List<u64>,  // A bit for each member that has a pool's block in the way.
  best_offset: Size = 0,
  fewest: Int,
  is_finished: Bool = false,
  was_misled: Bool = false,  // Whether a copy of one of its offers was.
}

// Of the offsets with the fewest blockers, this returns the lowest. That's only tested.
pub fn nearest_fit(
  ledger: Ledger,
  members: [Size],
  request: Request,
  edit effort: Effort,
) -> NearestFit {
  proved require ledger.is_valid() and ledger.are_nodes(members)
  claim result.offset % request.alignment == 0
  claim result.blockers == members.filter(node => not ledger.has_room(node, request, result.offset))

  var search = Search {
    lists: ledger.lists,
    request,
    shares: shares_of(ledger, members),
    members,
    limits: members.map(node => ledger.floors[node] - request.size + 1),
    by_pools: no_positions(members),
    fewest: members.size,
  }

  var offset: Size = 0
  while offset < span.beyond.start and not search.is_finished {
    offset = search.try_stretch(offset)
  }

  for share in search.shares { ledger.note_steps(share.offer, edit effort) }
  effort.lookups += search.reached.sum(member => member.offer.lookups)
  effort.was_misled = effort.was_misled
    or search.was_misled
    or search.shares.any(share => share.offer.was_misled)
    or search.reached.any(member => member.offer.was_misled)

  offset = search.best_offset
  NearestFit { offset, blockers: blockers_at(ledger, members, search.shares, request, offset) }
}

// Returns the members that don't have all of the span free.
pub fn blockers_of(ledger: Ledger, members: [Size], span: Span) -> List<Size> {
  proved require ledger.is_valid() and ledger.are_nodes(members) and span.start < span.end
  spec whole = Request { size: span.size(), alignment: 1 }
  claim result == members.filter(node => not ledger.has_room(node, whole, span.start))

  request = Request { size: span.size(), alignment: 1 }
  blockers_at(ledger, members, shares_of(ledger, members), request, span.start)
}

// Returns the members that have no room at this offset.
fn blockers_at(
  ledger: Ledger,
  members: [Size],
  shares: [Share],
  request: Request,
  offset: Size,
) -> List<Size> {
  proved require ledger.is_valid()
    and ledger.are_nodes(members)
    and are_shares_of(shares, ledger, members)
  proved require offset % request.alignment == 0
  claim result == members.filter(node => not ledger.has_room(node, request, offset))

  place = request.at(offset)
  var by_pools = no_positions(members), blockers = List<Size>()
  for at, share in shares {
    invariant every position in 0..members.size {
      is_set(by_pools, position) == any done in shares[..at] {
        is_set(done.positions, position)
          and not ledger.lists[done.offer.list].has_room(request, offset)
      }
    }

    if not ledger.lists[share.offer.list].is_free(place) {
      _ = add_all(edit by_pools, share.positions)
    }
  }

  for position, node in members {
    proof room_is_in_each_list(ledger, node, request)
    prove ledger.has_room(node, request, offset)
      == (not is_set(by_pools, position) and ledger.lists[node].has_room(request, offset))
    if has(by_pools, position)
        or (ledger.floors[node] < place.end and not ledger.lists[node].is_free(place)) {
      blockers.push(node)
    }
  }

  blockers
}

fn shares_of(ledger: Ledger, members: [Size]) -> List<Share> {
  proved require ledger.is_valid()
  claim are_shares_of(result, ledger, members)
    and every share in result { share.offer.is_unasked() }

  var shares = List.filled_by(ledger.pool_count(), pool => Share {
    offer: Offer(ledger.list_of(pool)),
    positions: [],
    count: 0,
  })

  for position, node in members {
    invariant shares.size == ledger.pool_count()
    invariant every p in 0..shares.size { shares[p].is_counted(ledger, members, p, position) }

    for pool in ledger.pools_of_node[node].iter() {
      invariant shares.size == ledger.pool_count()
        and every p: Int { ledger.is_in(node, p) or not _rest.contains(p) }
      invariant every p in 0..shares.size {
        shares[p].is_counted(
          ledger,
          members,
          p,
          if _rest.contains(p) { position } else { position + 1 },
        )
      }

      edit share = shares[pool]
      if share.count == 0 { share.positions = no_positions(members) }
      add(edit share.positions, position)
      share.count += 1
    }
  }

  spec all = shares
  shares.retain(share => share.count > 0)
  prove every share in shares {
    share.is_counted(ledger, members, share.offer.list - ledger.node_count(), members.size)
  }

  prove every pool in 0..all.size { all[pool].count == 0 or shares.has(all[pool]) }
  prove are_shares_of(shares, ledger, members)
  shares.sorted_by(share => -share.count)
}

// Looks for a better offset from `start` up to where other pools are in the way, which it returns.
simd fn Search.try_stretch(edit self, start: Size) -> Size {
  proved require @is_aligned() and start % @request.alignment == 0
  claim @request == old @request and @is_aligned() and result % @request.alignment == 0
  claim have_same_members(@shares, old @shares)

  var count = 0, blocked_until = span.beyond.start, clear_until = span.beyond.start
  @by_pools.fill(0)
  prove span.beyond.start % @request.alignment == 0
  for edit share in @shares {
    invariant @is_aligned() and have_same_members(@shares, old @shares)
    invariant blocked_until % @request.alignment == 0 and clear_until % @request.alignment == 0

    next = share.offer.next_fit(@lists, @request, start)
    if next == start {
      clear_until = min(clear_until, share.offer.last + @request.alignment)
      continue
    }

    if share.count >= @fewest { return next }
    blocked_until = min(blocked_until, next)
    count = add_all(edit @by_pools, share.positions)
    if count >= @fewest { return blocked_until }
  }

  end = min(blocked_until, clear_until)
  if end > @next_limit { @reach(end) }
  @try_members(Span { start, end }, count)
  end
}

// Starts to follow the members whose own lists could be in the way of an offset below `end`.
fn Search.reach(edit self, end: Size) {
  proved require @is_aligned()
  claim @request == old @request and @is_aligned() and identical(@shares, old @shares)

  var next_limit = Int.max_value()
  for position, limit in @limits {
    if limit >= end {
      next_limit = min(next_limit, limit)
    } else if limit >= @next_limit {
      @reached.push(Member { position, offer: Offer.below(@members[position], limit, @request) })
    }
  }

  @next_limit = next_limit
}

// Finds the best of these offsets for the members that no pool's block is in the way of.
fn Search.try_members(edit self, offsets: Span, blocked_by_pools: Int) {
  proved require @is_aligned() and offsets.start % @request.alignment == 0
  claim @request == old @request and @is_aligned() and identical(@shares, old @shares)

  var blocked = blocked_by_pools, exhausted = 0, undecided = List<Offer>()
  for edit member in @reached {
    if has(@by_pools, member.position) { continue }
    edit offer = member.offer
    next = offer.next_fit(@lists, @request, offsets.start)
    if next >= offsets.end {
      blocked += 1
      exhausted += Int(next == span.beyond.start)
      if blocked >= @fewest {
        @is_finished = exhausted >= @fewest
        return
      }
    } else if next > offsets.start or offer.last + @request.alignment < offsets.end {
      undecided.push(offer)
    }
  }

  // If some have no room at all, the rest often have a common hole. Then there's no need to go
  // through all of theirs.
  if exhausted > 0 {
    var rest = copy undecided
    found = intersection.lowest_agreed(@lists, edit rest, @request, offsets)
    if rest.any(offer => offer.was_misled) { @was_misled = true }
    if found is some(agreed) {
      (@best_offset, @fewest) = (agreed, blocked)
      return
    }
  }

  (offset, fitting) = most_popular_offset(@lists, undecided, @request, offsets, edit @was_misled)
  count = blocked + undecided.size - fitting
  if count < @fewest { (@best_offset, @fewest) = (offset, count) }
}

// Each hole with room offers a range of offsets. This returns the lowest offset that's in the most
// ranges, and how many it's in.
fn most_popular_offset(
  lists: [FreeList],
  offers: [Offer],
  request: Request,
  offsets: Span,
  edit was_misled: Bool,
) -> (Size, Int) {
  proved require are_aligned(offers, request) and offsets.start % request.alignment == 0
  claim result.0 % request.alignment == 0

  var firsts = List<Int>(), lasts = List<Int>(), open = 0
  for first_offer in offers {
    invariant every start in firsts { start % request.alignment == 0 }

    var offer = first_offer, from = offsets.start
    while from < offsets.end {
      invariant offer.is_aligned(request) and from % request.alignment == 0

      first = offer.next_fit(lists, request, from)
      if first >= offsets.end { break }
      if first == offsets.start { open += 1 } else { firsts.push(first) }
      lasts.push(offer.last)
      from = offer.last + request.alignment
    }

    if offer.was_misled { was_misled = true }
  }

  firsts.sort_by_int(offset => offset)
  highest_first = firsts.last() else return (offsets.start, open)
  lasts.retain(offset => offset < highest_first)
  lasts.sort_by_int(offset => offset)

  var best = offsets.start, most_open = open, closed = 0
  for offset in firsts {
    while closed < lasts.size and lasts[closed] < offset { closed += 1 }
    open += 1
    if open - closed > most_open { (best, most_open) = (offset, open - closed) }
  }

  (best, most_open)
}

fn no_positions(members: [Size]) -> List<u64> {
  claim result.size == members.size.ceil_div(64)
    and every position: Size { not is_set(result, position) }

  List.filled(members.size.ceil_div(64), u64(0))
}

fn has(positions: [u64], position: Size) -> Bool {
  claim result == is_set(positions, position)

  ((positions[position / 64] >> (position % 64)) & 1) == 1
}

inline fn add(edit positions: [u64], position: Size) {
  claim every other: Size {
    is_set(positions, other) == (other == position or is_set(old positions, other))
  }

  positions[position / 64] |= u64(1) << (position % 64)
}

// Returns how many positions there are afterward.
inline fn add_all(edit positions: [u64], more: [u64]) -> Int {
  require positions.size == more.size
  claim every position: Size {
    is_set(positions, position) == (is_set(old positions, position) or is_set(more, position))
  }

  var count = 0
  for at in 0..positions.size {
    positions[at] |= more[at]
    count += positions[at].count_ones()
  }

  count
}

// The rest is only for proofs.

spec fn is_set(positions: [u64], position: Size) -> Bool {
  opaque

  position / 64 < positions.size and has_bit(positions[position / 64], position % 64)
}

// Whether there's a share for each pool that has one of the members, and it has just those.
spec fn are_shares_of(shares: [Share], ledger: Ledger, members: [Size]) -> Bool {
  (every share in shares {
    ledger.node_count() <= share.offer.list < ledger.lists.size
      and every position in 0..members.size {
        is_set(share.positions, position)
          == ledger.is_in(members[position], share.offer.list - ledger.node_count())
      }
  })
    and every position in 0..members.size {
      every pool in 0..ledger.pool_count() {
        not ledger.is_in(members[position], pool)
          or any share in shares { share.offer.list == ledger.node_count() + pool }
      }
    }
}

// Whether the share has those of the first `done` members that are in the pool.
spec fn Share.is_counted(self, ledger: Ledger, members: [Size], pool: Int, done: Int) -> Bool {
  0 <= pool < ledger.pool_count()
    and @offer.list == ledger.node_count() + pool
    and @offer.is_unasked()
    and @count >= 0
    and (@count > 0 or @positions.is_empty())
    and every position in 0..members.size {
      is_set(@positions, position) == (position < done and ledger.is_in(members[position], pool))
    }
}

spec fn have_same_members(shares: [Share], others: [Share]) -> Bool {
  shares.size == others.size and every at in 0..shares.size {
    shares[at].offer.list == others[at].offer.list and shares[at].positions == others[at].positions
  }
}

spec fn Search.is_aligned(self) -> Bool {
  @best_offset % @request.alignment == 0
    and (every share in @shares { share.offer.is_aligned(@request) })
    and every member in @reached { member.offer.is_aligned(@request) }
}
