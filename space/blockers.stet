// Explains why a team has no common hole, by finding the offset where the fewest are in the way.
//
// The search goes up through stretches of offsets in which the same pools are in the way. Most are
// ruled out by those pools alone, without a look at any node's list.

import ./free_list { FreeList }
import ./intersection { Offer }
import ./ledger { Ledger }
import ./span { Request, Span }

// The block would fit at `offset` on every member but these.
pub data NearestFit { offset: Size, blockers: List<Size> }

// The members that one pool's blocks are on, with a bit for each position in the team.
type Share { offer: Offer, positions: List<u64>, count: Int }

type Member { position: Size, offer: Offer }

type Search {
  lists: [FreeList],
  members: [Size],
  request: Request,
  shares: List<Share>,  // The largest comes first.
  limits: List<Int>,  // For each member, the first offset where the block would pass its floor.
  reached: List<Member> = [],  // The members whose limits are below `next_limit`.
  next_limit: Int = Int.min_value(),
  by_pools: List<u64>,  // A bit for each member that has a pool's block in the way.
  best_offset: Size = 0,
  fewest: Int,
  is_finished: Bool = false,
}

// Of the offsets with the fewest blockers, this returns the lowest.
pub fn nearest_fit(ledger: Ledger, members: [Size], request: Request) -> NearestFit {
  var search = Search {
    lists: ledger.lists,
    request,
    shares: shares_of(ledger, members),
    members,
    limits: members.map(node => ledger.floors[node] - request.size + 1),
    by_pools: no_positions(members),
    fewest: members.size,
  }

  var offset: Size = 0
  while offset < span.beyond.start and not search.is_finished {
    offset = search.try_stretch(offset)
  }

  place = request.at(search.best_offset)
  var by_pools = no_positions(members), blockers = List<Size>()
  for share in search.shares {
    if not ledger.lists[share.offer.list].is_free(place) {
      _ = add_all(edit by_pools, share.positions)
    }
  }

  for position, node in members {
    if has(by_pools, position)
        or (ledger.floors[node] < place.end and not ledger.lists[node].is_free(place)) {
      blockers.push(node)
    }
  }

  NearestFit { offset: place.start, blockers }
}

fn shares_of(ledger: Ledger, members: [Size]) -> List<Share> {
  var shares = List.filled_by(ledger.pool_count(), pool => Share {
    offer: Offer(ledger.list_of(pool)),
    positions: [],
    count: 0,
  })

  for position, node in members {
    for pool in ledger.pools_of_node[node].iter() {
      edit share = shares[pool]
      if share.count == 0 { share.positions = no_positions(members) }
      share.positions[position / 64] |= u64(1) << (position % 64)
      share.count += 1
    }
  }

  shares.retain(share => share.count > 0)
  shares.sorted_by(share => -share.count)
}

// Looks for a better offset from `start` up to where other pools are in the way, which it returns.
simd fn Search.try_stretch(edit self, start: Size) -> Size {
  var count = 0, blocked_until = span.beyond.start, clear_until = span.beyond.start
  @by_pools.fill(0)
  for edit share in @shares {
    next = share.offer.next_fit(@lists, @request, start)
    if next == start {
      clear_until = min(clear_until, share.offer.last + @request.alignment)
      continue
    }

    if share.count >= @fewest { return next }
    blocked_until = min(blocked_until, next)
    count = add_all(edit @by_pools, share.positions)
    if count >= @fewest { return blocked_until }
  }

  end = min(blocked_until, clear_until)
  if end > @next_limit { @reach(end) }
  @try_members(Span { start, end }, count)
  end
}

// Starts to follow the members whose own lists could be in the way of an offset below `end`.
fn Search.reach(edit self, end: Size) {
  var next_limit = Int.max_value()
  for position, limit in @limits {
    if limit >= end {
      next_limit = min(next_limit, limit)
    } else if limit >= @next_limit {
      @reached.push(Member { position, offer: Offer.below(@members[position], limit, @request) })
    }
  }

  @next_limit = next_limit
}

// Finds the best of these offsets for the members that no pool's block is in the way of.
fn Search.try_members(edit self, offsets: Span, blocked_by_pools: Int) {
  var blocked = blocked_by_pools, exhausted = 0, undecided = List<Offer>()
  for edit member in @reached {
    if has(@by_pools, member.position) { continue }
    edit offer = member.offer
    next = offer.next_fit(@lists, @request, offsets.start)
    if next >= offsets.end {
      blocked += 1
      exhausted += Int(next == span.beyond.start)
      if blocked >= @fewest {
        @is_finished = exhausted >= @fewest
        return
      }
    } else if next > offsets.start or offer.last + @request.alignment < offsets.end {
      undecided.push(offer)
    }
  }

  // If some have no room at all, the rest often have a common hole. Then there's no need to go
  // through all of theirs.
  if exhausted > 0 {
    var rest = copy undecided
    if intersection.lowest_agreed(@lists, edit rest, @request, offsets) is some(agreed) {
      (@best_offset, @fewest) = (agreed, blocked)
      return
    }
  }

  (offset, fitting) = most_popular_offset(@lists, undecided, @request, offsets)
  count = blocked + undecided.size - fitting
  if count < @fewest { (@best_offset, @fewest) = (offset, count) }
}

// Each hole with room offers a range of offsets. This returns the lowest offset that's in the most
// ranges, and how many it's in.
fn most_popular_offset(
  lists: [FreeList],
  offers: [Offer],
  request: Request,
  offsets: Span,
) -> (Size, Int) {
  var firsts = List<Int>(), lasts = List<Int>(), open = 0
  for first_offer in offers {
    var offer = first_offer, from = offsets.start
    while from < offsets.end {
      first = offer.next_fit(lists, request, from)
      if first >= offsets.end { break }
      if first == offsets.start { open += 1 } else { firsts.push(first) }
      lasts.push(offer.last)
      from = offer.last + request.alignment
    }
  }

  firsts.sort_by_int(offset => offset)
  highest_first = firsts.last() else return (offsets.start, open)
  lasts.retain(offset => offset < highest_first)
  lasts.sort_by_int(offset => offset)

  var best = offsets.start, most_open = open, closed = 0
  for offset in firsts {
    while closed < lasts.size and lasts[closed] < offset { closed += 1 }
    open += 1
    if open - closed > most_open { (best, most_open) = (offset, open - closed) }
  }

  (best, most_open)
}

fn no_positions(members: [Size]) -> List<u64> { List.filled(members.size.ceil_div(64), u64(0)) }

fn has(positions: [u64], position: Size) -> Bool {
  ((positions[position / 64] >> (position % 64)) & 1) == 1
}

// Returns how many positions there are afterward.
inline fn add_all(edit positions: [u64], more: [u64]) -> Int {
  require positions.size == more.size

  var count = 0
  for at in 0..positions.size {
    positions[at] |= more[at]
    count += positions[at].count_ones()
  }

  count
}
