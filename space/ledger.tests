import random
import /support/helpers { nodes_from }
import ./budgets { first_sample, opening_credit }
import ./pool_set { max_pools }

const region_size: Size = 400

fn Ledger.allocate(edit self, team: Size, size: Size) -> Span? {
  request = Request { size, alignment: 1 }
  var effort = Effort {}
  found = @lowest_fit(team, request, edit effort)
  @learn_from_search(:team(team), request, found, effort)
  place = request.at(try found)
  @take_for_team(team, place)
  place
}

// Works out again everything that the ledger keeps only for speed.
fn Ledger.expect_exact(self) {
  for node, floor in @floors {
    expect floor == (@lists[node].holes().first_where(hole => hole.start == 0)?.end else 0)
  }

  for number in @active_pools.iter() {
    members = @teams.members[@pools[number].team]
    known = Span { start: 0, end: @pools[number].horizon }
    expect @pools[number].common.holes()
      == intersection.common_holes(@lists, @lists_for(members))
        .filter(hole => hole.start < known.end)
        .map(hole => hole.overlap(known))
    expect min(@pools[number].floor, known.end)
      == members.map(node => min(@floors[node], known.end)).min()
    holes = @lists[@list_of(number)].holes()
    expect @ceilings[number]
      == (holes.first_where(hole => hole.end == @largest_region)?.start else @largest_region)
  }

  expect @pools_ceiling == (@ceilings.max() else 0)
}

fn Ledger.all_holes(self) -> List<List<Span>> {
  List.filled_by(@node_count(), node => @holes(node))
}

fn churn(edit ledger: Ledger, edit live: List<(Size, Span)>, edit rng: random.Rng) {
  for step in 0..150 {
    if rng.chance(0.35) and not live.is_empty() {
      (team, place) = live.swap_remove(rng.below(live.size))
      ledger.free_for_team(team, place)
    } else {
      team = rng.below(ledger.teams.members.size)
      if ledger.allocate(team, 1 + rng.below(30)) is some(place) { live.push((team, place)) }
    }

    if rng.chance(0.3) and not live.is_empty() {
      at = rng.below(live.size)
      ((from, place), to) = (live[at], rng.below(ledger.teams.members.size))
      joining = ledger.teams.members[to].filter(node => not ledger.has_member(from, node))
      if ledger.lists_for(joining).all(list => ledger.lists[list].is_free(place)) {
        ledger.hand_over(from, to, place)
        live[at] = (to, place)
      }
    }

    // Some pool will soon run out, perhaps partway through a change.
    if step % 5 == 0 and ledger.pool_count() > 0 {
      ledger.pools[rng.below(ledger.pool_count())].allowance = Allowance(rng.below(20))
    }

    if step % 50 == 49 { ledger.expect_exact() }
  }
}

test "common holes stay exact, and giving up a pool changes no node's holes" (seed: u32) {
  var rng = random.new(seed), live = List<(Size, Span)>()
  var ledger = Ledger(List.filled_by(40, _ => Size(region_size - rng.below(50))))
  for _ in 0..2 {
    for _ in 0..8 {
      _ = ledger.add_team(nodes_from(rng.below(25), 1 + rng.below(16)))
    }

    churn(edit ledger, edit live, edit rng)
    before = ledger.all_holes()
    for pool in ledger.active_pools.iter() {
      if rng.chance(0.5) { ledger.give_up(pool) }
    }

    ledger.expect_exact()
    expect ledger.all_holes() == before
  }
}

// The ocean's blocks leave a hole each, which the team of all the nodes has in common too.
fn padded_ocean(block_count: Size) -> Ledger {
  var ledger = Ledger(List.filled(32, Size(16 * block_count)))
  for (first, count) in [(0, 32), (16, 16), (0, 8)] {
    _ = ledger.add_team(nodes_from(first, count))
  }

  for n in 0..block_count {
    ledger.take_for_team(1, Span { start: 8 * n, end: 8 * n + 4 })
  }

  ledger
}

test "a team lists few of the others' holes until it has searched many times" {
  var ledger = padded_ocean(1000)
  _ = ledger.add_team(nodes_from(8, 16))
  expect ledger.pools.all(pool => pool.common.holes().is_empty())
  expect ledger.allocate(0, 8)?.start == 7996 and ledger.pools[0].common.holes().size < 100
  for _ in 0..100 { _ = ledger.allocate(0, 8) }
  expect 7996 + 808 <= ledger.pools[0].horizon < ledger.largest_region
  ledger.expect_exact()
}

test "a team that has stopped searching stops following a long block, partway through it" {
  var ledger = padded_ocean(1000)
  for _ in 0..100 { _ = ledger.allocate(0, 8) }
  long = Span { start: 0, end: 7996 }
  ledger.take_for_team(2, long)
  ledger.pools[0].allowance = Allowance(100)
  ledger.free_for_team(2, long)
  expect 0 < ledger.pools[0].horizon < 1000
  ledger.expect_exact()
  expect ledger.allocate(0, 8)?.start == 7996 + 800
}

test "a hand-over costs nothing to a team that meets both owners" {
  var ledger = padded_ocean(1000)
  for _ in 0..100 { _ = ledger.allocate(0, 8) }
  long = Span { start: 0, end: 7996 }
  ledger.take_for_team(2, long)
  before = (ledger.pools[0].horizon, ledger.pools[0].allowance)
  ledger.hand_over(2, ledger.add_team([7, 8]), long)
  expect (ledger.pools[0].horizon, ledger.pools[0].allowance) == before
  ledger.expect_exact()
}

test "large teams still get blocks once there are no more pools" {
  var rng = random.new(1), live = List<(Size, Span)>()
  var ledger = Ledger(List.filled(400, region_size))
  for first in 0..max_pools + 100 { _ = ledger.add_team(nodes_from(first, min_pooled_members)) }
  churn(edit ledger, edit live, edit rng)
  expect ledger.pool_count() == max_pools and live.any(((team, _)) => team >= max_pools)
}

test "a pool is given up if a small team keeps having to step between its blocks, and no other is" {
  var ledger = Ledger(List.filled(min_pooled_members, region_size))
  everyone = ledger.add_team(nodes_from(0, min_pooled_members))
  pair = ledger.add_team([0, 1])
  _ = ledger.add_team(nodes_from(0, min_pooled_members))
  for edit pool in ledger.pools { pool.account = Account(credit: 0) }
  for at in 0..region_size by 2 {
    expect ledger.allocate(everyone, 1)?.start == at and ledger.allocate(pair, 1)?.start == at + 1
    if at == 20 { expect ledger.pool_of_team == [0, none, 1] }
  }

  expect ledger.pool_of_team == [none, none, 1]
}

test "a pool is kept until it owes more than copying its blocks would cost" {
  var ledger = padded_ocean(1000)
  ledger.charge_pool(1, ledger.pools[1].account.credit + 16 * 1000)
  expect ledger.pool_of_team == [0, 1, 2]
  ledger.charge_pool(1, 1)
  expect ledger.pool_of_team == [0, none, 2]
}

test "pools are given up if a few nodes are in very many, but not that of a far larger team" {
  var ledger = Ledger(List.filled(300, region_size))
  for count in [300] + List.filled(200, 8) { _ = ledger.add_team(nodes_from(0, count)) }
  for n in 0..5000 {
    ledger.free_for_team(1 + n % 200, ledger.allocate(1 + n % 200, 8) else panic("there's room"))
    if n == 200 { expect ledger.active_pools.count() == 201 }
  }

  expect ledger.active_pools.iter().list() == [0] and ledger.lists_for([0]) == [300, 0]
  ledger.expect_exact()
}

// Each team of eight meets nearly all the others, so following them costs more than its blocks
// earn.
fn crowded_ledger() -> Ledger {
  var ledger = Ledger(List.filled(24, Size(10_000))), rng = random.new(1)
  for _ in 0..80 {
    _ = ledger.add_team(rng.sample(nodes_from(0, 24), 8).sorted())
  }

  ledger
}

test "crowded pools are kept if searches would pass many holes without them, and otherwise go" {
  var ledger = crowded_ledger()
  ledger.joint_account = JointAccount(credit: 50_000)
  do_blocks_stay = each(true, false)
  for n in 0..3000 {
    place = ledger.allocate(n % 80, 1) else panic("there's room")
    if not do_blocks_stay { ledger.free_for_team(n % 80, place) }
  }

  expect ledger.active_pools.count() == if do_blocks_stay { 80 } else { 0 }
  ledger.expect_exact()
}

test "a team that searches as often as its neighbors keeps its horizon, however many they are" {
  team_count = each(20, 50, 100, max_pools)
  var ledger = Ledger(List.filled(24, Size(10_000))), rng = random.new(team_count)
  for _ in 0..team_count {
    _ = ledger.add_team(rng.sample(nodes_from(0, 24), 8).sorted())
  }

  for team in 0..team_count {
    ledger.free_for_team(team, ledger.allocate(team, 1) else panic("there's room"))
  }

  horizons = ledger.pools.map(pool => pool.horizon)
  for edit pool in ledger.pools { pool.allowance = Allowance(2 * team_count) }
  for n in 0..3 * team_count {
    ledger.free_for_team(
      n % team_count,
      ledger.allocate(n % team_count, 1) else panic("there's room"),
    )
    expect ledger.pools.map(pool => pool.horizon) == horizons
  }
}

test "teams that are added once the crowded pools have gone don't inherit their debt" {
  var ledger = crowded_ledger()
  ledger.joint_account = JointAccount(credit: -opening_credit)
  for n in 0..first_sample { _ = ledger.allocate(n % 80, 1) }
  expect ledger.active_pools.is_empty()

  for first in 0..16 { _ = ledger.add_team(nodes_from(first, 8)) }
  for n in 0..1000 { _ = ledger.allocate(80 + n % 16, 1) }
  expect ledger.active_pools.count() == 16
}

test "crowded pools aren't lost for upkeep that was done before their teams took any blocks" {
  var ledger = crowded_ledger()
  ledger.joint_account.add_upkeep(1 << 30)
  for n in 0..1000 { _ = ledger.allocate(n % 80, 1) }
  expect ledger.active_pools.count() == 80
}

test "steering isn't charged for one look at a teammate's pool, but is for stepping through it" {
  var ledger = Ledger(List.filled(1 + min_pooled_members, region_size)), effort = Effort {}
  large = ledger.add_team(nodes_from(1, min_pooled_members))
  (alone, pair) = (ledger.add_team([1]), ledger.add_team([0, 1]))
  everything = Span { start: 0, end: region_size }
  expect ledger.common_hole_start(pair, everything, edit effort) == 0 and effort.steps.is_empty()
  expect effort.pool_lookups == 0

  for _ in 0..region_size by 2 {
    _ = ledger.allocate(large, 1)
    _ = ledger.allocate(alone, 1)
  }

  expect ledger.common_hole_start(pair, everything, edit effort) is none
  expect effort.steps == [Steps { pool: 0, lookups: region_size / 2 }]
}

// Two large teams fill the first eight nodes by turns, and one's blocks are on eight more.
fn filled_by_turns() -> Ledger {
  var ledger = Ledger(List.filled(16, region_size))
  teams = [ledger.add_team(nodes_from(0, 16)), ledger.add_team(nodes_from(0, 8))]
  for at in 0..region_size { _ = ledger.allocate(teams[at % 2], 1) }
  for edit pool in ledger.pools { pool.account = Account(credit: 0) }
  ledger
}

fn Ledger.refuse_often(edit self) {
  effort = Effort { steps: List.filled_by(2, pool => Steps { pool, lookups: region_size / 2 }) }
  for _ in 0..lookups_per_audit / 100 {
    @charge_refusal(nodes_from(0, 16), nodes_from(0, 8), span.one_byte, effort)
  }
}

test "the pools are given up if refusals keep stepping through a full node's blocks" {
  var ledger = filled_by_turns()
  before = ledger.all_holes()
  ledger.refuse_often()
  expect ledger.pool_of_team == [none, none] and ledger.all_holes() == before
}

test "the pools are kept if those refusals would go through every member's holes without them" {
  var ledger = filled_by_turns()
  ledger.free_for_team(1, Span { start: 1, end: 2 })
  ledger.refuse_often()
  expect ledger.pool_of_team == [0, 1]
}
