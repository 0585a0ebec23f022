// Explains why a team has no common hole, by finding the offset where the fewest are in the way.

import bitset { BitSet }
import ./free_list { FreeList }
import ./intersection
import ./ledger { Ledger }
import ./span { Request }

// The block would fit at `offset` on every member but these.
pub data NearestFit { offset: Size, blockers: List<Size> }

// The members that one pool's blocks are on, by their positions in the team.
type Share { list: Size, positions: BitSet }

// Of the offsets with the fewest blockers, this returns the lowest.
pub fn nearest_fit(ledger: Ledger, members: [Size], request: Request) -> NearestFit {
  shares = shares_of(ledger, members)
  offset = quick_answer(ledger, members, request)
    else least_blocked_offset(ledger.lists, members, shares, request)

  place = request.at(offset)
  var by_pools = BitSet()
  for share in shares {
    if not ledger.lists[share.list].is_free(place) { by_pools.add_all(share.positions) }
  }

  var blockers = List<Size>()
  for position, node in members {
    if by_pools.has(position) or not ledger.lists[node].is_free(place) { blockers.push(node) }
  }

  NearestFit { offset, blockers }
}

fn shares_of(ledger: Ledger, members: [Size]) -> List<Share> {
  var shares = List<Share>()
  for position, node in members {
    for pool in ledger.pools_of_node[node].iter() {
      while shares.size <= pool {
        shares.push(Share { list: ledger.list_of(shares.size), positions: BitSet() })
      }

      shares[pool].positions.add(position)
    }
  }

  shares.into_filtered(share => not share.positions.is_empty())
}

// A member with no room anywhere is in the way at every offset. Usually the rest do have a common
// hole, and then there's no need to go through all of theirs.
fn quick_answer(ledger: Ledger, members: [Size], request: Request) -> Size? {
  with_room = members.filter(node => ledger.lists[node].first_hole(request, 0) is not none)
  if with_room.size == members.size { return none }
  intersection.lowest_common_fit(
    ledger.lists,
    ledger.lists_for(with_room),
    request,
    span.everywhere,
  )
}

// One end of a range of offsets where a list has room. The members' lists are numbered first, and
// then the shares'.
type Edge { offset: Size, source: Size }

// Goes up through the ranges, and counts the members that are in the way where each one starts.
fn least_blocked_offset(
  lists: [FreeList],
  members: [Size],
  shares: [Share],
  request: Request,
) -> Size {
  var firsts = List<Edge>(), lasts = List<Edge>()
  for source, list in members + shares.map(share => share.list) {
    var from: Size = 0
    while lists[list].leaf_from(request, from) is some(holes) {
      for hole in holes {
        from = hole.end
        firsts.push(Edge { offset: hole.lowest_fit(request, 0) else continue, source })
        last = hole.highest_fit(request, hole.end) else panic("the hole has room")
        lasts.push(Edge { offset: last, source })
      }
    }
  }

  firsts.sort_by_int(edge => edge.offset)
  lasts.sort_by_int(edge => edge.offset)

  var tally = Tally(members.size, shares.size), best: Size = 0, fewest = members.size, closed = 0
  for first in firsts {
    while lasts[closed].offset < first.offset {
      tally.block(lasts[closed].source)
      closed += 1
    }

    tally.unblock(first.source)
    if tally.count_below(fewest, shares) is some(count) { (best, fewest) = (first.offset, count) }
  }

  best
}

// Which lists have no room at the current offset.
type Tally {
  team_size: Size,
  members: BitSet = BitSet(),
  member_count: Int = 0,
  shares: BitSet = BitSet(),
  scratch: BitSet = BitSet(),
}

fn Tally.new(team_size: Size, share_count: Size) -> Tally {
  var tally = Tally { team_size }
  for source in 0..team_size + share_count { tally.block(source) }
  tally
}

fn Tally.block(edit self, source: Size) {
  if source < @team_size {
    @members.add(source)
    @member_count += 1
  } else {
    @shares.add(source - @team_size)
  }
}

fn Tally.unblock(edit self, source: Size) {
  if source < @team_size {
    @members.remove(source)
    @member_count -= 1
  } else {
    @shares.remove(source - @team_size)
  }
}

// Returns how many members are in the way, if that's below the limit.
fn Tally.count_below(edit self, limit: Int, shares: [Share]) -> Int? {
  if @member_count >= limit { return none }
  if @shares.is_empty() { return @member_count }
  @scratch.clear()
  @scratch.add_all(@members)
  for share in @shares.iter() {
    @scratch.add_all(shares[share].positions)
    if @scratch.count() >= limit { return none }
  }

  @scratch.count()
}
