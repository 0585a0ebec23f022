// Decides how far up each pool's common holes are kept.
//
// They're listed only below the pool's horizon, and a change above it costs the pool nothing. The
// horizon starts at 0, and rises when a search has to look past it. It falls when following the
// changes below it has cost more than the list has saved. So a team that isn't searching pays for
// no other's blocks, and one that fills from the bottom pays for no private block at the top. No
// answer depends on where a horizon is.

part of ledger

// Allowances are in lookups. A pool gets this one when it's new, and when its horizon has fallen.
const opening_allowance = 1 << 12

// However much its list has saved, a pool that's no longer searched follows changes for this long.
const max_savings = 1 << 20

// About this many nodes' floors can be read in the time of one lookup.
const floors_per_lookup = 8

// Credits the pools whose common holes a search wanted, and raises the horizons that it passed.
pub inline fn Ledger.keep_up(edit self, effort: Effort) {
  for pool in effort.wanted.intersection(@all_pools).iter() {
    @keep_up_with(pool, effort.reach, effort.lookups)
  }
}

// The same, for a block that has grown where it is, up to `end`.
pub fn Ledger.keep_up_with_growth(edit self, team: Size, end: Size) {
  if @pool_of_team[team] is some(pool) { @keep_up_with(pool, end, 0) }
}

fn Ledger.keep_up_with(edit self, pool: PoolNumber, reach: Size, lookups: Int) {
  member_count = @member_count(pool)
  edit allowance = @allowances[pool]
  allowance = max(allowance, min(allowance + credit_per_node * member_count, max_savings))

  end = min(reach, @largest_region)
  if end <= @horizons[pool] { return }

  // The horizon doubles at first, and then stays well short of the top, where private blocks are.
  // It passes about as many holes as the search made lookups, so the two cost about the same.
  goal = end + min(end, (@largest_region - end) / 2)
  @survey(pool, goal, max(lookups, member_count))

  // What the list cost to make is what it's worth to keep, with no limit.
  @allowances[pool] += lookups
}

// Raises a horizon toward `goal`, but past no more than `most_stretches` that one list has in use.
fn Ledger.survey(edit self, pool: PoolNumber, goal: Size, most_stretches: Int) {
  var ahead = Span { start: @horizons[pool], end: goal }, lookups = 0
  @commons[pool].include(ahead)
  for list in @lists_for(@teams.members[@pools[pool].team]) {
    ahead.end = narrow(edit @commons[pool], @lists[list], ahead, most_stretches, edit lookups)
  }

  _ = @commons[pool].exclude(Span { start: ahead.end, end: goal })
  @horizons[pool] = ahead.end
  @find_floor(pool)
  @allowances[pool] += lookups
}

// Takes out of `common` the list's first few used stretches in the span. Returns how far it got.
fn narrow(
  edit common: FreeList,
  list: FreeList,
  span: Span,
  most_stretches: Int,
  edit lookups: Int,
) -> Size {
  var at = span.start
  for _ in 0..most_stretches {
    lookups += 1
    used = list.first_used(Span { ..span, start: at }) else return span.end
    _ = common.exclude(used)
    if used.end >= span.end { return span.end }
    at = used.end
  }

  at
}

// Returns those of the pools whose horizons are above this offset.
inline fn Ledger.reaching(self, pools: PoolSet, offset: Size) -> PoolSet {
  var short = PoolSet()
  for pool in pools.iter() {
    if @horizons[pool] <= offset { short.add(pool) }
  }

  pools.without(short)
}

// Charges a pool for following a change up to `at`, and returns whether it has to follow it
// further.
inline fn Ledger.spend(edit self, pool: PoolNumber, at: Size, lookups: Int) -> Bool {
  if @horizons[pool] <= at { return false }
  @allowances[pool] -= lookups
  if @allowances[pool] >= 0 { return true }
  @lower_horizon(pool, at)
  false
}

// The same for several pools, of which one may have to follow it further.
fn Ledger.spend_all(edit self, pools: PoolSet, at: Size, lookups: Int) -> Bool {
  var is_wanted = false
  for pool in pools.iter() {
    if @spend(pool, at, lookups) { is_wanted = true }
  }

  is_wanted
}

fn Ledger.lower_horizon(edit self, pool: PoolNumber, horizon: Size) {
  _ = @commons[pool].exclude(Span { start: horizon, end: @horizons[pool] })
  (@horizons[pool], @allowances[pool]) = (horizon, opening_allowance)
}

// Returns the part of a span that's below the pool's horizon.
inline fn Ledger.known_part(self, pool: PoolNumber, span: Span) -> Span {
  Span { ..span, end: min(span.end, @horizons[pool]) }
}
