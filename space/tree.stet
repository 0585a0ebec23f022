// A B+ tree of holes. Each branch has a summary of each child, so a search can pass over a whole
// subtree whose holes are all too short, or have no offset with the alignment that it needs.
//
// The last entry is a marker with no bytes, above every offset, so a search by offset always finds
// an entry.

import masks
import ./row { Position, Row, Word, width }
import ./span { Request, Span }

// An only child may have fewer entries than this, and so may the root. No row stays full.
const min_width = 8

// `summary` has the greatest end and size of any hole in each child, and `alignments` has the
// greatest alignment, as its width in bits. Each may be a different hole's.
pub type Tree<W: Word + Number> { summary: Row<W>, alignments: [u8; width], children: Children<W> }

type Children<W: Word + Number> = leaves(List<Row<W>>) | branches(List<Tree<W>>)

// Returns a tree with no holes.
pub fn Tree.new() -> Tree<W> {
  var leaf = Row<W>.new()
  leaf.set(0, marker<W>(), 0)
  Tree { summary: leaf, alignments: [0; width], children: :leaves([leaf]) }
}

pub inline fn Tree.prefetch(self) {
  @summary.prefetch()
  @alignments.prefetch(0)
}

// Every hole has to end below this.
pub inline fn marker<W: Word + Number>() -> Int { W.unused().value() - 1 }

// Returns the lowest hole that ends above `offset`, or else `span.beyond`.
pub inline fn Tree.hole_after(self, offset: Size) -> Span {
  if offset >= marker<W>() { return span.beyond }
  least_end = W.of_size(offset + 1)
  at = @summary.first_reaching(least_end)
  match @children {
    :leaves(leaves) => leaves[at].hole(leaves[at].first_reaching(least_end))
    :branches(branches) => branches[at].deep_hole_reaching(least_end)
  }
}

simd fn Tree.deep_hole_reaching(self, least_end: W) -> Span {
  at = @summary.first_reaching(least_end)
  match @children {
    :leaves(leaves) => leaves[at].hole(leaves[at].first_reaching(least_end))
    :branches(branches) => branches[at].deep_hole_reaching(least_end)
  }
}

// Some of a leaf's holes, with a bit for each.
pub type Run<W: Word + Number> { leaf: read Row<W>, holes: u64 }

// Drops the holes before the first where the block fits at or above `from`, and returns that one.
pub inline fn Run.skip_to_fit(edit self, request: Request, from: Size) -> Span? {
  while @holes != 0 {
    if @first().lowest_fit(request, from) is not none { return @first() }
    @holes = masks.clear_first_set_bit(@holes)
  }

  none
}

pub inline fn Run.first(self) -> Span { @leaf.hole(masks.first_set_bit(@holes)) }

// Returns the lowest hole where the block fits at or above `from`, and the later ones in its leaf
// that are long enough.
pub simd fn Tree.run_from(self, request: Request, from: Size) -> Run<W>? {
  if from + request.size >= marker<W>() { return none }
  size = W.of_size(request.size)
  least_end = W.of_size(from + request.size)
  var candidates = upward(@summary, size, least_end)
  while candidates != 0 {
    at = masks.first_set_bit(candidates)
    candidates = masks.clear_first_set_bit(candidates)
    if not @may_align(at, request) { continue }
    match @children {
      :leaves(leaves) => {
        var run = Run { leaf: leaves[at], holes: upward(leaves[at], size, least_end) }
        if run.skip_to_fit(request, from) is not none { return run }
      }
      :branches(branches) => if branches[at].run_from(request, from) is some(run) { return run }
    }
  }

  none
}

// Returns the highest offset where the block fits and ends at or below `ceiling`.
pub simd fn Tree.highest_fit(self, request: Request, ceiling: Size) -> Size? {
  if request.size >= marker<W>() { return none }
  size = W.of_size(request.size)
  last_end = W.of_size(min(ceiling, marker<W>()))
  var candidates = downward(@summary, size, last_end)
  while candidates != 0 {
    at = candidates.bit_width() - 1
    candidates ^= u64(1) << at
    if not @may_align(at, request) { continue }
    match @children {
      :leaves(leaves) => {
        var holes = downward(leaves[at], size, last_end)
        while holes != 0 {
          last = holes.bit_width() - 1
          if leaves[at].hole(last).highest_fit(request, ceiling) is some(offset) { return offset }
          holes ^= u64(1) << last
        }
      }
      :branches(branches) => {
        if branches[at].highest_fit(request, ceiling) is some(offset) { return offset }
      }
    }
  }

  none
}

// Returns a bit for each entry that's long enough, from the first that reaches `offset` up.
inline fn upward<W: Word + Number>(entries: Row<W>, size: W, offset: W) -> u64 {
  entries.long_enough(size) & ~((u64(1) << entries.first_reaching(offset)) - 1)
}

// Returns a bit for each entry that's long enough, from the first that reaches `offset` down.
inline fn downward<W: Word + Number>(entries: Row<W>, size: W, offset: W) -> u64 {
  entries.long_enough(size) & ((u64(2) << entries.first_reaching(offset)) - 1)
}

inline fn Tree.may_align(self, at: Position, request: Request) -> Bool {
  @alignments[at] >= u64(request.alignment).bit_width()
}

// A span has a multiple of 2^k exactly if its last offset and the one before its first differ in
// bit k or a higher one. Before 0 comes -1, which differs in the top bit, as 0 suits any alignment.
inline fn alignment_bits(hole: Span) -> u8 {
  u8((u64.wrap(hole.start - 1) ^ u64.wrap(hole.end - 1)).bit_width())
}

pub fn Tree.collect(self, edit all: List<Span>) {
  match @children {
    :leaves(leaves) => for leaf in leaves {
      for at in 0..width {
        if leaf.size(at) == 0 { break }
        all.push(leaf.hole(at))
      }
    }
    :branches(branches) => for branch in branches { branch.collect(edit all) }
  }
}

// Marks a span as used. It has to be free.
pub inline fn Tree.remove(edit self, span: Span) {
  _ = @remove_below(span)
  @rebalance_root()
}

// Marks a span as free. It has to be in use.
pub inline fn Tree.add(edit self, span: Span) {
  added = @add_below(span)
  @rebalance_root()
  if added.is_last_in_leaf { @join_next_leaf(added.hole) }
}

// A leaf can't join its last hole to the first of the next leaf, so that hole is moved over.
simd fn Tree.join_next_leaf(edit self, hole: Span) {
  next = @hole_after(hole.end)
  if next.start < hole.end { panic("a span that's added is in use") }
  if next.start == hole.end and next.size() > 0 {
    @remove(next)
    _ = @add_below(next)
    @rebalance_root()
  }
}

// Returns the hole that the span was cut from.
simd fn Tree.remove_below(edit self, span: Span) -> Span {
  at = @summary.first_reaching(W.of_size(span.end))
  hole = match edit @children {
    :leaves(leaves) => cut_out(edit leaves[at], span)
    :branches(branches) => branches[at].remove_below(span)
  }

  child = @children.row(at)
  if span.end == @summary.end(at) or hole.size() == @summary.size(at) {
    @summary.set(at, child.last_end(), child.largest_size())
  }

  if alignment_bits(span) == @alignments[at] { @alignments[at] = @children.alignment(at) }
  @rebalance(at)
  hole
}

inline fn cut_out<W: Word + Number>(edit leaf: Row<W>, span: Span) -> Span {
  at = leaf.first_reaching(W.of_size(span.end))
  hole = leaf.hole(at)
  if hole.start > span.start { panic("a span that's removed is free") }

  if span.end < hole.end {
    if hole.start < span.start { leaf.insert(at, span.start, span.start - hole.start) }
    leaf.set(at + Int(hole.start < span.start), hole.end, hole.end - span.end)
  } else if hole.start < span.start {
    leaf.set(at, span.start, span.start - hole.start)
  } else {
    leaf.remove(at)
  }

  hole
}

// The hole that a freed span has become part of.
type Added { hole: Span, is_last_in_leaf: Bool }

simd fn Tree.add_below(edit self, span: Span) -> Added {
  at = @summary.first_reaching(W.of_size(span.start))
  added = match edit @children {
    :leaves(leaves) => {
      hole = join_in(edit leaves[at], span)
      Added { hole, is_last_in_leaf: hole.end > @summary.end(at) }
    }
    :branches(branches) => branches[at].add_below(span)
  }

  @summary.set(at, max(@summary.end(at), added.hole.end), max(@summary.size(at), added.hole.size()))
  @alignments[at] = max(@alignments[at], alignment_bits(span))
  @rebalance(at)
  added
}

inline fn join_in<W: Word + Number>(edit leaf: Row<W>, span: Span) -> Span {
  at = leaf.first_reaching(W.of_size(span.start))
  joins_below = leaf.end(at) == span.start
  above = at + Int(joins_below)
  next_start = leaf.end(above) - leaf.size(above)
  if next_start < span.end { panic("a span that's added is in use") }

  joins_above = next_start == span.end
  hole = Span {
    start: span.start - Int(joins_below) * leaf.size(at),
    end: span.end + Int(joins_above) * leaf.size(above),
  }

  if joins_below == joins_above {
    if joins_below { leaf.remove(at) } else { leaf.insert(at, hole.end, hole.size()) }
  }

  leaf.set(at, hole.end, hole.size())
  hole
}

// Brings a child that has just been edited back within the limits on width.
inline fn Tree.rebalance(edit self, at: Position) {
  if @children.row(at).is_full() {
    @split_child(at)
  } else if not @children.row(at).has_entry(min_width - 1) and @summary.has_entry(1) {
    @merge_children(max(at - 1, 0))
  }
}

fn Tree.split_child(edit self, at: Position) {
  @children.insert_empty(at + 1)
  @summary.insert(at + 1, 0, 0)
  @alignments.copy_items(at, at + 1, width - 1 - at)
  @children.share(at, width / 2)
  @summarize(at)
  @summarize(at + 1)
}

// Merges a child with the next one, or evens them out if together they'd be nearly full.
fn Tree.merge_children(edit self, at: Position) {
  count = @children.row(at).count() + @children.row(at + 1).count()
  if count > width - min_width {
    @children.share(at, count / 2)
    @summarize(at + 1)
  } else {
    @children.share(at, count)
    @children.remove(at + 1)
    @summary.remove(at + 1)
    @alignments.copy_items(at + 1, at, width - 1 - at)
  }

  @summarize(at)
}

inline fn Tree.rebalance_root(edit self) {
  if @summary.is_full() or (@children is :branches(branches) and branches.size == 1) {
    @change_height()
  }
}

fn Tree.change_height(edit self) {
  if @summary.is_full() {
    only = replace(edit self, with_no_children(:branches([])))
    @children = :branches([only])
    @summarize(0)
    @split_child(0)
  } else if edit @children is :branches(branches) {
    only = branches.remove(0)
    self = only
  }
}

fn with_no_children<W: Word + Number>(take children: Children<W>) -> Tree<W> {
  Tree { summary: Row(), alignments: [0; width], children }
}

simd fn Tree.summarize(edit self, at: Position) {
  child = @children.row(at)
  @summary.set(at, child.last_end(), child.largest_size())
  @alignments[at] = @children.alignment(at)
}

// Moves children to or from the next branch, so that this one has `count` of them.
fn Tree.share(edit self, edit next: Tree<W>, count: Size) {
  var own = copy @alignments[..@summary.count()]
  var others = copy next.alignments[..next.summary.count()]
  share_items(edit own, edit others, count)
  for at in 0..width {
    (@alignments[at], next.alignments[at]) = (own.get(at) else 0, others.get(at) else 0)
  }

  @summary.share(edit next.summary, count)
  if edit @children is :leaves(lower) and edit next.children is :leaves(upper) {
    share_items(edit lower, edit upper, count)
  } else if edit @children is :branches(lower) and edit next.children is :branches(upper) {
    share_items(edit lower, edit upper, count)
  } else {
    panic("all leaves are at one depth")
  }
}

fn share_items<T: Owned>(edit lower: List<T>, edit upper: List<T>, count: Size) {
  lower.append(upper.take())
  upper = lower.split_off(count)
  lower.shrink_to_fit()
}

inline fn Children.row(self, at: Position) -> read Row<W> {
  match self {
    :leaves(leaves) => leaves[at]
    :branches(branches) => branches[at].summary
  }
}

inline fn Children.alignment(self, at: Position) -> u8 {
  var best: u8 = 0
  match self {
    :leaves(leaves) => for entry in 0..width {
      best = max(best, alignment_bits(leaves[at].hole(entry)))
    }
    :branches(branches) => for bits in branches[at].alignments { best = max(best, bits) }
  }

  best
}

// Moves entries between a child and the next one, so that the first has `count` of them.
fn Children.share(edit self, at: Position, count: Size) {
  match edit self {
    :leaves(leaves) => leaves[at].share(edit leaves[at + 1], count)
    :branches(branches) => branches[at].share(edit branches[at + 1], count)
  }
}

fn Children.insert_empty(edit self, at: Position) {
  match edit self {
    :leaves(leaves) => {
      leaves.reserve_exact(1)
      leaves.insert(at, Row())
    }
    :branches(branches) => {
      empty: Children<W> = if branches[0].children is :leaves(_) {
        :leaves([])
      } else {
        :branches([])
      }

      branches.insert(at, with_no_children(empty))
    }
  }
}

fn Children.remove(edit self, at: Position) {
  match edit self {
    :leaves(leaves) => leaves.remove_range(at, at + 1)
    :branches(branches) => branches.remove_range(at, at + 1)
  }
}

// The entries are in order, and the summaries' ends and sizes are right. This is only for claims.
pub fn Tree.is_valid(self) -> Bool {
  if not @summary.is_in_order() { return false }
  count = @summary.count()
  has_valid_children = match @children {
    :leaves(leaves) => leaves.size == count and leaves.all(leaf => leaf.is_in_order())
    :branches(branches) => branches.size == count and branches.all(branch => branch.is_valid())
  }

  has_valid_children and every at in 0..count {
    @summary.end(at) == @children.row(at).last_end()
      and @summary.size(at) == @children.row(at).largest_size()
  }
}
