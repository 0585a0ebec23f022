// A node of a free list's tree. It has a fixed number of entries, so that a search compares them
// all with a few vector instructions, and takes no branch that's hard to predict.

import masks
import ./span { Span }

pub const width = 32

pub type Position = Size where it < width

// How offsets and sizes are stored.
pub trait Word {
  of_size(size: Int) -> Self
  value(self) -> Int

  // This is at least two more than any offset.
  unused() -> Self
}

pub u32 is Word {
  inline fn of_size(size: Int) -> u32 { u32(size) }
  inline fn value(self) -> Int { Int(self) }
  inline fn unused() -> u32 { u32.max_value() }
}

pub Int is Word {
  inline fn of_size(size: Int) -> Int { size }
  inline fn value(self) -> Int { self }
  inline fn unused() -> Int { Int.max_value() }
}

// An entry is a hole, or else the greatest end and size in a subtree. The entries are in order of
// their ends. The unused ones come last, and have a size of 0.
pub type Row<W: Word + Number> { ends: [W; width], sizes: [W; width] }

pub fn Row.new() -> Row<W> {
  Row { ends: [W.unused(); width], sizes: [W.of_size(0); width] }
}

pub inline fn Row.end(self, at: Position) -> Int { @ends[at].value() }

pub inline fn Row.size(self, at: Position) -> Int { @sizes[at].value() }

pub inline fn Row.hole(self, at: Position) -> Span {
  if @size(at) == 0 { span.beyond } else { Span { start: @end(at) - @size(at), end: @end(at) } }
}

pub inline fn Row.has_entry(self, at: Position) -> Bool { @ends[at] != W.unused() }

pub inline fn Row.is_full(self) -> Bool { @has_entry(width - 1) }

pub inline fn Row.count(self) -> Int {
  proved require @is_sorted()
  claim 0 <= result <= width
  claim every at in 0..width { (at < result) == @has_entry(at) }

  @first_reaching(W.unused())
}

// Starts to load the whole row, so that its cache lines don't each wait for the one before.
pub inline fn Row.prefetch(self) {
  for at in [0, width / 2, width - 1] {
    @ends.prefetch(at)
    @sizes.prefetch(at)
  }
}

// Returns the position of the first entry that ends at or above `offset`.
pub inline fn Row.first_reaching(self, offset: W) -> Int {
  proved require @is_sorted()
  claim 0 <= result <= width
  claim every at in 0..width { (at < result) == (@end(at) < offset.value()) }

  // The caller is about to read that entry's size.
  @sizes.prefetch(width / 2)
  @sizes.prefetch(width - 1)
  below = masks.bitmask_x32(at => @ends[at] < offset)
  proof low_bits_are_counted(below)
  below.count_ones()
}

// Returns a bit for each entry that has at least this size.
pub inline fn Row.long_enough(self, size: W) -> u64 {
  claim every at in 0..64 {
    has_bit(result, at) == (at < width and @size(at) >= size.value())
  }

  masks.bitmask_x32(at => @sizes[at] >= size)
}

pub inline fn Row.last_end(self) -> Int {
  proved require @is_sorted()
  claim @ends_at(result)

  @end(@count() - 1)
}

pub inline fn Row.largest_size(self) -> Int {
  claim every at in 0..width { @size(at) <= result }

  var largest: W = 0
  for at in 0..width { largest = max(largest, @sizes[at]) }
  largest.value()
}

pub inline fn Row.set(edit self, at: Position, end: Int, size: Int) {
  @ends[at] = W.of_size(end)
  @sizes[at] = W.of_size(size)
}

pub inline fn Row.insert(edit self, at: Position, end: Int, size: Int) {
  require not @is_full()
  claim every i in 0..at { @matches(i, old self, i) }
  claim @end(at) == end and @size(at) == size
  claim every i in at + 1..width { @matches(i, old self, i - 1) }

  shift_up(edit @ends, at)
  shift_up(edit @sizes, at)
  @set(at, end, size)
}

pub inline fn Row.remove(edit self, at: Position) {
  claim every i in 0..at { @matches(i, old self, i) }
  claim every i in at..width - 1 { @matches(i, old self, i + 1) }
  claim @is_blank(width - 1)

  shift_down(edit @ends, at)
  shift_down(edit @sizes, at)
  @set(width - 1, W.unused().value(), 0)
}

// These two are written as a rotation and a blend, which take no branch, unlike `copy_items`.
inline fn shift_up<W: Word + Number>(edit words: [W; width], from: Position) {
  claim every at in 0..width {
    words[at] == (old words)[if at > from { at - 1 } else { at }]
  }

  var below = copy words
  for at in 0..width { below[at] = words[(at + width - 1) % width] }
  for at in 0..width {
    words[at] = if W.of_size(at) > W.of_size(from) { below[at] } else { words[at] }
  }
}

inline fn shift_down<W: Word + Number>(edit words: [W; width], to: Position) {
  claim every at in 0..width - 1 {
    words[at] == (old words)[if at >= to { at + 1 } else { at }]
  }

  var above = copy words
  for at in 0..width { above[at] = words[(at + 1) % width] }
  for at in 0..width {
    words[at] = if W.of_size(at) >= W.of_size(to) { above[at] } else { words[at] }
  }
}

// Moves entries to or from the next row, so that this one has `count` of them.
pub fn Row.share(edit self, edit next: Row<W>, count: Size) {
  spec own_count = (old self).entry_count()
  proved require @is_sorted()
  claim count <= width
  claim every at in 0..width {
    if at >= count { @is_blank(at) } else { @matches_joined(at, old self, own_count, old next, at) }
  }

  claim every at in 0..width {
    next.matches_joined(at, old self, own_count, old next, count + at)
  }

  var ends = [W.unused(); 3 * width], sizes = [W.of_size(0); 3 * width]
  own = @count()
  ends[..width].copy_from(@ends)
  sizes[..width].copy_from(@sizes)
  ends[own..own + width].copy_from(next.ends)
  sizes[own..own + width].copy_from(next.sizes)

  self = Row()
  @ends[..count].copy_from(ends[..count])
  @sizes[..count].copy_from(sizes[..count])
  next.ends.copy_from(ends[count..count + width])
  next.sizes.copy_from(sizes[count..count + width])
}

// The rest is only for proofs.

// An entry of a leaf, which is a hole or the marker.
pub spec data Entry { start: Int, end: Int }

pub spec fn Row.entry(self, at: Position) -> Entry {
  Entry { start: @end(at) - @size(at), end: @end(at) }
}

pub spec fn Row.has(self, entry: Entry) -> Bool {
  any at in 0..width { @has_entry(at) and @entry(at) == entry }
}

pub spec fn Row.is_sorted(self) -> Bool {
  every j in 0..width {
    every i in 0..j { @end(i) <= @end(j) }
  }
}

pub spec fn Row.entry_count(self) -> Int {
  claim 0 <= result <= width
  claim if @is_sorted() {
    every at in 0..width { (at < result) == @has_entry(at) }
  }

  @ends.find_where(end => end == W.unused()) else width
}

// Whether this is the end of the last entry.
pub spec fn Row.ends_at(self, end: Int) -> Bool {
  (any at in 0..width { @has_entry(at) and @end(at) == end })
    and every at in 0..width { not @has_entry(at) or @end(at) <= end }
}

pub spec fn Row.is_blank(self, at: Position) -> Bool { not @has_entry(at) and @size(at) == 0 }

pub spec fn Row.matches(self, at: Position, other: Row<W>, other_at: Position) -> Bool {
  @end(at) == other.end(other_at) and @size(at) == other.size(other_at)
}

// Whether an entry is the one at `place` in the list of `count` from `lower` and then `upper`'s.
pub spec fn Row.matches_joined(
  self,
  at: Position,
  lower: Row<W>,
  count: Int,
  upper: Row<W>,
  place: Int,
) -> Bool {
  require 0 <= place, 0 <= count <= width

  if place < count {
    @matches(at, lower, place)
  } else if place < count + width {
    @matches(at, upper, place - count)
  } else {
    @is_blank(at)
  }
}

proof fn low_bits_are_counted(mask: u32) {
  require every at in 1..width { has_bit(mask, at - 1) or not has_bit(mask, at) }
  claim mask.count_ones() <= width
  claim every at in 0..width { (at < mask.count_ones()) == has_bit(mask, at) } by bits
}
