// Decides how far up each pool's common holes are kept.
//
// They're listed only below the pool's horizon, and a change above it costs the pool nothing. The
// horizon starts at 0, and rises when a search has to look past it. It falls when following the
// changes below it has used up the pool's allowance (budgets.stet). So a team that isn't searching
// pays for no other's blocks, and one that fills from the bottom pays for no private block at the
// top. No answer depends on where a horizon is.

part of ledger

// About this many nodes' floors can be read in the time of one lookup.
const floors_per_lookup = 8

// Credits the pools whose common holes a search wanted, and raises the horizons that it passed.
inline fn Ledger.keep_up(edit self, effort: Effort) {
  proved require @is_valid()
  claim @is_only_rearranged(old self)

  for pool in effort.wanted.intersection(@active_pools).iter() {
    invariant every p: Int { @active_pools.contains(p) or not _rest.contains(p) }

    @keep_up_with(pool, effort.reach, effort.avoidable())
  }
}

// The same, for a block that has grown where it is, up to `end`.
pub fn Ledger.keep_up_with_growth(edit self, team: Size, end: Size) {
  proved require @is_valid()
  claim @is_only_rearranged(old self)

  if @pool_of_team[team] is some(pool) { @keep_up_with(pool, end, 0) }
}

fn Ledger.keep_up_with(edit self, pool: PoolNumber, reach: Size, lookups: Int) {
  proved require @is_valid() and @active_pools.contains(pool)
  claim @is_valid() and @is_resurveyed(old self)

  // With no common holes, the search would have asked each member's list and each neighbor's.
  member_count = @member_count(pool)
  @pools[pool].allowance.earn(saved_per_list * (member_count + @pools[pool].neighbors.count()))

  end = min(reach, @largest_region)
  if end <= @pools[pool].horizon { return }

  // The horizon doubles at first, and then stays well short of the top, where private blocks are.
  // It passes about as many holes as the search made lookups, so the two cost about the same.
  goal = end + min(end, (@largest_region - end) / 2)
  @survey(pool, goal, max(lookups, member_count))
  @pools[pool].allowance.invest(lookups)
}

// Raises a horizon toward `goal`, but past no more than `most_stretches` that one list has in use.
fn Ledger.survey(edit self, pool: PoolNumber, goal: Size, most_stretches: Int) {
  proved require @is_valid() and @active_pools.contains(pool)
  proved require @pools[pool].horizon < goal <= @largest_region
  claim @is_valid() and @is_resurveyed(old self)

  var ahead = Span { start: @pools[pool].horizon, end: goal }, lookups = 0
  members = @teams.members[@pools[pool].team]
  prove every node: Size { (old self).is_in(node, pool) == members.has(node) }
  prove every byte: Size {
    (old self).is_common(pool, byte) == (old self).is_free_on_all(members, byte)
  }

  lists = @lists_for(members)
  proof lists_say_what_is_free(old self, members, lists)
  edit common = @pools[pool].common
  common.include(ahead)
  for at, list in lists {
    invariant common.limit() >= @largest_region and ahead.start <= ahead.end <= goal
    invariant every byte: Size { byte < goal or not common.has(byte) }
    invariant every byte in 0..ahead.end {
      common.has(byte)
        == if byte < ahead.start {
          (old self).is_common(pool, byte)
        } else {
          all_have(@lists, lists[..at], byte)
        }
    }

    ahead.end = narrow(edit common, @lists[list], ahead, most_stretches, edit lookups)
  }

  _ = common.exclude(Span { start: ahead.end, end: goal })
  @pools[pool].horizon = ahead.end
  proof same_truth(self, old self)
  @find_floor(pool)
  @pools[pool].allowance.invest(lookups)
}

// Takes out of `common` the list's first few used stretches in the span. Returns how far it got.
fn narrow(
  edit common: FreeList,
  list: FreeList,
  span: Span,
  most_stretches: Int,
  edit lookups: Int,
) -> Size {
  proved require span.start <= span.end
  claim common.limit() == (old common).limit() and span.start <= result <= span.end
  claim every byte: Size { (old common).has(byte) or not common.has(byte) }
  claim every byte in 0..result {
    common.has(byte) == ((old common).has(byte) and (byte < span.start or list.has(byte)))
  }

  var at = span.start
  for _ in 0..most_stretches {
    invariant common.limit() == (old common).limit() and span.start <= at <= span.end
    invariant every byte: Size {
      common.has(byte)
        == ((old common).has(byte) and (list.has(byte) or not span.start <= byte < at))
    }

    if at == span.end { break }
    lookups += 1
    used = list.first_used(Span { ..span, start: at }) else return span.end
    at = min(used.end, span.end)
    _ = common.exclude(Span { ..used, end: at })
  }

  at
}

// Returns those of the pools whose horizons are above this offset.
inline fn Ledger.reaching(self, pools: PoolSet, offset: Size) -> PoolSet {
  claim every pool: Int {
    result.contains(pool) == (pools.contains(pool) and @knows(pool, offset))
  }

  var short = PoolSet()
  for pool in pools.iter() {
    invariant every p: Int { pools.contains(p) or not _rest.contains(p) }
    invariant every p: Int {
      short.contains(p) == (pools.contains(p) and not _rest.contains(p) and not @knows(p, offset))
    }

    if @pools[pool].horizon <= offset { short.add(pool) }
  }

  pools.without(short)
}

// Charges a pool for following a change up to `at`, and returns whether it has to follow it
// further.
inline fn Ledger.spend(edit self, pool: PoolNumber, at: Size, lookups: Int) -> Bool {
  proved require @has_commons()
  claim @has_only_forgotten(old self) and result == @knows(pool, at)

  if @pools[pool].horizon <= at { return false }
  @pools[pool].allowance.spend(lookups)
  if not @pools[pool].allowance.has_run_out() { return true }
  @lower_horizon(pool, at)
  false
}

// The same for several pools, of which one may have to follow it further.
fn Ledger.spend_all(edit self, pools: PoolSet, at: Size, lookups: Int) -> Bool {
  proved require @has_commons()
  claim @has_only_forgotten(old self)
  claim result or every pool: Int { not (pools.contains(pool) and @knows(pool, at)) }

  var is_wanted = false
  for pool in pools.iter() {
    invariant is_wanted or every p: Int {
      _rest.contains(p) or not (pools.contains(p) and @knows(p, at))
    }

    if @spend(pool, at, lookups) { is_wanted = true }
  }

  is_wanted
}

fn Ledger.lower_horizon(edit self, pool: PoolNumber, horizon: Size) {
  proved require @has_commons() and pool < @pools.size and horizon < @pools[pool].horizon
  claim @has_only_forgotten(old self) and @pools[pool].horizon == horizon

  _ = @pools[pool].common.exclude(Span { start: horizon, end: @pools[pool].horizon })
  (@pools[pool].horizon, @pools[pool].allowance) = (horizon, Allowance())
}

// Returns the part of a span that's below the pool's horizon.
inline fn Ledger.known_part(self, pool: PoolNumber, span: Span) -> Span {
  Span { ..span, end: min(span.end, @pools[pool].horizon) }
}
