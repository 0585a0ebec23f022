// A set of pools, which is small enough to keep in a register or two.

const word_count = 4
pub const max_pools = 64 * word_count

pub type PoolNumber = Size where it < max_pools

pub type PoolSet { words: [u64; word_count] = [0; word_count] }

pub fn PoolSet.new() -> PoolSet { PoolSet {} }

pub inline fn PoolSet.has(self, pool: PoolNumber) -> Bool {
  ((@words[pool / 64] >> (pool % 64)) & 1) == 1
}

pub inline fn PoolSet.add(edit self, pool: PoolNumber) {
  @words[pool / 64] |= u64(1) << (pool % 64)
}

pub inline fn PoolSet.union(self, other: PoolSet) -> PoolSet { @combined(other, (a, b) => a | b) }

pub inline fn PoolSet.intersection(self, other: PoolSet) -> PoolSet {
  @combined(other, (a, b) => a & b)
}

pub inline fn PoolSet.without(self, other: PoolSet) -> PoolSet {
  @combined(other, (a, b) => a & ~b)
}

pub inline fn PoolSet.is_empty(self) -> Bool {
  var bits: u64 = 0
  for word in @words { bits |= word }
  bits == 0
}

pub inline fn PoolSet.meets(self, other: PoolSet) -> Bool { not @intersection(other).is_empty() }

inline fn PoolSet.combined(self, other: PoolSet, combine: fn(u64, u64) -> u64) -> PoolSet {
  var words = [u64(0); word_count]
  for at in 0..word_count { words[at] = combine(@words[at], other.words[at]) }
  PoolSet { words }
}

// Goes through the pools in ascending order.
pub inline fn PoolSet.iter(self) -> Pools { Pools { words: @words, at: 0, rest: @words[0] } }

pub type Pools { words: [u64; word_count], at: Size where it < word_count, rest: u64 }

pub Pools is Iterator {
  inline fn next(edit self) -> PoolNumber? {
    while @rest == 0 {
      if @at == word_count - 1 { return none }
      @at += 1
      @rest = @words[@at]
    }

    pool = 64 * @at + @rest.trailing_zeros()
    @rest &= @rest - 1
    pool
  }
}
