// A node of a free list's tree. It has a fixed number of entries, so that a search compares them
// all with a few vector instructions, and takes no branch that's hard to predict.

import masks
import ./span { Span }

pub const width = 32

pub type Position = Size where it < width

// How offsets and sizes are stored.
pub trait Word {
  of_size(size: Int) -> Self
  value(self) -> Int

  // This is at least two more than any offset.
  unused() -> Self
}

pub u32 is Word {
  inline fn of_size(size: Int) -> u32 { u32(size) }
  inline fn value(self) -> Int { Int(self) }
  inline fn unused() -> u32 { u32.max_value() }
}

pub Int is Word {
  inline fn of_size(size: Int) -> Int { size }
  inline fn value(self) -> Int { self }
  inline fn unused() -> Int { Int.max_value() }
}

// An entry is a hole, or else the greatest end and size in a subtree. The entries are in order of
// their ends. The unused ones come last, and have a size of 0.
pub type Row<W: Word + Number> { ends: [W; width], sizes: [W; width] }

pub fn Row.new() -> Row<W> {
  Row { ends: [W.unused(); width], sizes: [W.of_size(0); width] }
}

pub inline fn Row.end(self, at: Position) -> Int { @ends[at].value() }

pub inline fn Row.size(self, at: Position) -> Int { @sizes[at].value() }

pub inline fn Row.hole(self, at: Position) -> Span {
  if @size(at) == 0 { span.beyond } else { Span { start: @end(at) - @size(at), end: @end(at) } }
}

pub inline fn Row.has_entry(self, at: Position) -> Bool { @ends[at] != W.unused() }

pub inline fn Row.is_full(self) -> Bool { @has_entry(width - 1) }

pub inline fn Row.count(self) -> Int { @first_reaching(W.unused()) }

// Starts to load the whole row, so that its cache lines don't each wait for the one before.
pub inline fn Row.prefetch(self) {
  for at in [0, width / 2, width - 1] {
    @ends.prefetch(at)
    @sizes.prefetch(at)
  }
}

// Returns the position of the first entry that ends at or above `offset`.
pub inline fn Row.first_reaching(self, offset: W) -> Int {
  // The caller is about to read that entry's size.
  @sizes.prefetch(width / 2)
  @sizes.prefetch(width - 1)
  masks.bitmask_x32(at => @ends[at] < offset).count_ones()
}

// Returns a bit for each entry that has at least this size.
pub inline fn Row.long_enough(self, size: W) -> u64 { masks.bitmask_x32(at => @sizes[at] >= size) }

pub inline fn Row.last_end(self) -> Int { @end(@count() - 1) }

pub inline fn Row.largest_size(self) -> Int {
  var largest: W = 0
  for at in 0..width { largest = max(largest, @sizes[at]) }
  largest.value()
}

pub inline fn Row.set(edit self, at: Position, end: Int, size: Int) {
  @ends[at] = W.of_size(end)
  @sizes[at] = W.of_size(size)
}

pub inline fn Row.insert(edit self, at: Position, end: Int, size: Int) {
  require not @is_full()

  shift_up(edit @ends, at)
  shift_up(edit @sizes, at)
  @set(at, end, size)
}

pub inline fn Row.remove(edit self, at: Position) {
  shift_down(edit @ends, at)
  shift_down(edit @sizes, at)
  @set(width - 1, W.unused().value(), 0)
}

// These two are written as a rotation and a blend, which take no branch, unlike `copy_items`.
inline fn shift_up<W: Word + Number>(edit words: [W; width], from: Position) {
  var below = copy words
  for at in 0..width { below[at] = words[(at + width - 1) % width] }
  for at in 0..width {
    words[at] = if W.of_size(at) > W.of_size(from) { below[at] } else { words[at] }
  }
}

inline fn shift_down<W: Word + Number>(edit words: [W; width], to: Position) {
  var above = copy words
  for at in 0..width { above[at] = words[(at + 1) % width] }
  for at in 0..width {
    words[at] = if W.of_size(at) >= W.of_size(to) { above[at] } else { words[at] }
  }
}

// Moves entries to or from the next row, so that this one has `count` of them.
pub fn Row.share(edit self, edit next: Row<W>, count: Size) {
  var ends = [W.unused(); 3 * width], sizes = [W.of_size(0); 3 * width]
  own = @count()
  ends[..width].copy_from(@ends)
  sizes[..width].copy_from(@sizes)
  ends[own..own + width].copy_from(next.ends)
  sizes[own..own + width].copy_from(next.sizes)

  self = Row()
  @ends[..count].copy_from(ends[..count])
  @sizes[..count].copy_from(sizes[..count])
  next.ends.copy_from(ends[count..count + width])
  next.sizes.copy_from(sizes[count..count + width])
}

// The row has an entry, and room for another, and its ends rise. This is only for claims.
pub fn Row.is_in_order(self) -> Bool { @has_entry(0) and not @is_full() and @ends.is_sorted() }
