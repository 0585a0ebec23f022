// The three budgets that decide which of the pools' records are worth keeping. All are in lookups,
// and no answer depends on them.
//
// - A pool's Allowance asks whether its list of common holes pays. Searches that read the list
//   earn, and following changes to it costs. If it runs out, the list is cut back (horizon.stet).
// - A pool's Account asks whether the pool itself pays. Its own blocks earn, and others' searches
//   that step between them cost. If it owes enough, the pool is given up (accounts.stet).
// - The JointAccount asks whether the pools that overlap many others pay, taken together. Their
//   teams' searches earn, and the upkeep of all pools costs (crowding.stet).
//
// So each has a harsher remedy than the one before. One piece of work can count in two of them: a
// change that a pool follows comes out of its allowance and adds to the joint upkeep, and what a
// pool's block earns also offsets that upkeep. The only transfer between budgets is the joint
// account's debt, which is passed on to the crowded pools' own accounts.

// What a call saves for each list that it would otherwise have had to search or edit.
pub const saved_per_list = 4

// A pool gets this allowance when it's new, and when its list has been cut back.
const opening_allowance = 1 << 12

// However much its list has saved, a pool that's no longer searched follows changes for this long.
const max_savings = 1 << 20

// How much more work it's worth to keep a pool's common holes up to date.
pub type Allowance { left: Int }

pub inline fn Allowance.new(left: Int = opening_allowance) -> Allowance { Allowance { left } }

// Credits what the list saved a search.
pub inline fn Allowance.earn(edit self, saved: Int) {
  @left = max(@left, min(@left + saved, max_savings))
}

// What the list cost to make is what it's worth to keep, with no limit.
pub inline fn Allowance.invest(edit self, cost: Int) { @left += cost }

pub inline fn Allowance.spend(edit self, cost: Int) { @left -= cost }

pub inline fn Allowance.has_run_out(self) -> Bool { @left < 0 }

// Both kinds of account open with this. It's some tens of milliseconds, so that a short bad patch
// doesn't lose a pool for good.
pub const opening_credit = 1 << 20

// However much a pool has saved, a later load has to wait for only this much before it owes.
const max_credit = 1 << 22

// What a pool has saved, less what it has cost. `price` is what giving it up would have cost, when
// that was last worked out.
pub type Account { pub readonly credit: Int, price: Int = 0 }

pub fn Account.new(credit: Int = opening_credit) -> Account { Account { credit } }

pub inline fn Account.earn(edit self, saved: Int) { @credit = min(@credit + saved, max_credit) }

pub fn Account.charge(edit self, cost: Int) { @credit -= cost }

pub fn Account.set_price(edit self, price: Int) { @price = price }

pub fn Account.owes_more_than_price(self) -> Bool { -@credit > @price }

// The joint account is settled after this many searches, and then once there are an eighth more.
// That means counting a node's holes, which takes time for each block, so it mustn't be done at a
// steady rate.
pub const first_sample = 64
const sample_growth = 8

// Upkeep beyond this for each of their searches may be an earlier load's, and isn't charged. So the
// first sample can't lose the pools by itself.
const max_upkeep_per_search = opening_credit / (2 * first_sample)

// What the crowded pools have saved together, less what all pools have cost to keep up.
pub type JointAccount {
  credit: Int,
  settled_searches: Int = 0,

  // These two are since it was last settled.
  searches: Int = 0,
  upkeep: Int = 0,
}

pub fn JointAccount.new(credit: Int = opening_credit) -> JointAccount { JointAccount { credit } }

// Notes work that there would have been no need for without pools.
pub inline fn JointAccount.add_upkeep(edit self, cost: Int) { @upkeep += cost }

// Notes work that there would have been without them.
pub inline fn JointAccount.offset_upkeep(edit self, saved: Int) { @upkeep -= saved }

// Counts a search for a crowded pool's team, and returns whether it's time to settle.
pub inline fn JointAccount.count_search(edit self) -> Bool {
  @searches += 1
  @searches >= first_sample + @settled_searches / sample_growth
}

// Takes it that each search since the last time has saved this much. If that leaves a debt, the
// account starts afresh, and this returns what to charge each crowded pool.
pub fn JointAccount.settle(edit self, saved_per_search: Int) -> Int? {
  upkeep = @upkeep.clamp(-max_credit, @searches * max_upkeep_per_search)
  credit = @credit + @searches * saved_per_search - upkeep
  self = JointAccount {
    credit: if credit >= 0 { credit } else { opening_credit },
    settled_searches: @settled_searches + @searches,
  }

  if credit >= 0 { return none }

  // A pool's own savings have already been set against the upkeep, so they mustn't protect it
  // again. No account holds more than `max_credit`, so this leaves each pool owing at least the
  // joint debt. It then stays only if giving it up would cost more than it owes.
  debt = -credit
  max_credit + debt
}
