// A set of pools, which is small enough to keep in a register or two.

const word_count = 4
pub const max_pools = 64 * word_count

pub type PoolNumber = Size where it < max_pools

pub type PoolSet { words: [u64; word_count] = [0; word_count] }

pub fn PoolSet.new() -> PoolSet {
  claim every pool: Int { not result.contains(pool) }

  PoolSet {}
}

pub inline fn PoolSet.has(self, pool: PoolNumber) -> Bool {
  claim result == @contains(pool)

  ((@words[pool / 64] >> (pool % 64)) & 1) == 1
}

pub inline fn PoolSet.add(edit self, pool: PoolNumber) {
  claim every other: Int {
    @contains(other) == (other == pool or (old self).contains(other))
  }

  @words[pool / 64] |= u64(1) << (pool % 64)
}

pub inline fn PoolSet.union(self, other: PoolSet) -> PoolSet {
  claim every pool: Int {
    result.contains(pool) == (@contains(pool) or other.contains(pool))
  }

  @combined(other, (a, b) => a | b)
}

pub inline fn PoolSet.intersection(self, other: PoolSet) -> PoolSet {
  claim every pool: Int {
    result.contains(pool) == (@contains(pool) and other.contains(pool))
  }

  @combined(other, (a, b) => a & b)
}

pub inline fn PoolSet.without(self, other: PoolSet) -> PoolSet {
  claim every pool: Int {
    result.contains(pool) == (@contains(pool) and not other.contains(pool))
  }

  @combined(other, (a, b) => a & ~b)
}

pub inline fn PoolSet.is_empty(self) -> Bool {
  claim if result {
    every pool: Int { not @contains(pool) }
  }

  var bits: u64 = 0
  for word in @words { bits |= word }
  bits == 0
}

pub inline fn PoolSet.count(self) -> Int { @words.sum(word => word.count_ones()) }

pub inline fn PoolSet.meets(self, other: PoolSet) -> Bool {
  claim result or every pool: Int { not (@contains(pool) and other.contains(pool)) }

  not @intersection(other).is_empty()
}

inline fn PoolSet.combined(self, other: PoolSet, combine: fn(u64, u64) -> u64) -> PoolSet {
  var words = [u64(0); word_count]
  for at in 0..word_count { words[at] = combine(@words[at], other.words[at]) }
  PoolSet { words }
}

// Goes through the pools in ascending order.
pub inline fn PoolSet.iter(self) -> Pools {
  claim every pool: Int { result.contains(pool) == @contains(pool) }

  Pools { words: @words, at: 0, rest: @words[0] }
}

pub type Pools { words: [u64; word_count], at: Size where it < word_count, rest: u64 }

pub Pools is Iterator {
  inline fn next(edit self) -> PoolNumber? {
    claim if result is some(pool) {
      (old self).contains(pool) and every other: Int {
        @contains(other) == (other != pool and (old self).contains(other))
      }
    } else {
      every pool: Int { not (old self).contains(pool) and not @contains(pool) }
    }

    while @rest == 0 {
      invariant every pool: Int { @contains(pool) == (old self).contains(pool) }

      if @at == word_count - 1 { return none }
      @at += 1
      @rest = @words[@at]
    }

    proof lowest_bit(@rest)
    pool = 64 * @at + @rest.trailing_zeros()
    @rest &= @rest - 1
    pool
  }
}

// The rest is only for proofs.

pub spec fn PoolSet.contains(self, pool: Int) -> Bool {
  opaque

  claim if result { 0 <= pool < max_pools }

  0 <= pool < max_pools and has_bit(@words[pool / 64], pool % 64)
}

// Whether the pool is still to come.
pub spec fn Pools.contains(self, pool: Int) -> Bool {
  opaque

  64 * @at <= pool < max_pools
    and has_bit(if pool / 64 == @at { @rest } else { @words[pool / 64] }, pool % 64)
}

proof fn lowest_bit(word: u64) {
  require word != 0
  claim has_bit(word, word.trailing_zeros())
  claim every at in 0..64 {
    has_bit(word & (word - 1), at) == (at != word.trailing_zeros() and has_bit(word, at))
  }
}
