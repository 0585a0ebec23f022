// A B+ tree of holes. Each branch has a summary of each child, so a search can pass over a whole
// subtree whose holes are all too short, or have no offset with the alignment that it needs.
//
// The last entry is a marker with no bytes, above every offset, so a search by offset always finds
// an entry.

part proofs/tree

import masks
import ./row { Entry, Position, Row, Word, width }
import ./span { Request, Span, is_in_order }

// An only child may have fewer entries than this, and so may the root. No row stays full.
const min_width = 8

// `summary` has the greatest end and size of any hole in each child, and `alignments` has the
// greatest alignment, as its width in bits. Each may be a different hole's.
pub type Tree<W: Word + Number> { summary: Row<W>, alignments: [u8; width], children: Children<W> }

type Children<W: Word + Number> = leaves(List<Row<W>>) | branches(List<Tree<W>>)

// Returns a tree with no holes.
pub fn Tree.new() -> Tree<W> {
  claim result.is_valid()
  claim every entry: Entry { not result.has(entry) or entry.start == entry.end }
  claim result.is_joined()

  var leaf = Row<W>.new()
  leaf.set(0, marker<W>(), 0)
  tree = Tree { summary: leaf, alignments: [0; width], children: :leaves([leaf]) }
  prove tree.children.has(0, leaf.entry(0))
  tree
}

pub inline fn Tree.prefetch(self) {
  @summary.prefetch()
  @alignments.prefetch(0)
}

pub fn Tree.has_one_level(self) -> Bool { @children is :leaves(_) }

// Every hole has to end below this.
pub inline fn marker<W: Word + Number>() -> Int { W.unused().value() - 1 }

// Returns the lowest hole that ends above `offset`, or else `span.beyond`.
pub inline fn Tree.hole_after(self, offset: Size) -> Span {
  proved require @is_valid()
  claim @is_first_after(result, offset)

  if offset >= marker<W>() { return span.beyond }
  least_end = W.of_size(offset + 1)
  at = @summary.first_reaching(least_end)
  hole = match @children {
    :leaves(leaves) => hole_reaching(leaves[at], least_end)
    :branches(branches) => branches[at].deep_hole_reaching(least_end)
  }

  proof first_after_in_child(self, at, hole, least_end.value() - 1)
  hole
}

simd fn Tree.deep_hole_reaching(self, least_end: W) -> Span {
  proved require @is_valid()
  claim @is_first_after(result, least_end.value() - 1)

  at = @summary.first_reaching(least_end)
  hole = match @children {
    :leaves(leaves) => hole_reaching(leaves[at], least_end)
    :branches(branches) => branches[at].deep_hole_reaching(least_end)
  }

  proof first_after_in_child(self, at, hole, least_end.value() - 1)
  hole
}

inline fn hole_reaching<W: Word + Number>(leaf: Row<W>, least_end: W) -> Span {
  proved require is_leaf(leaf)
  claim result == span.beyond
    or (result.start < result.end
      and least_end.value() <= result.end
      and leaf.has(entry_of(result)))
  claim every entry: Entry {
    not leaf.has(entry) or comes_first(result, entry, least_end.value() - 1)
  }

  leaf.hole(leaf.first_reaching(least_end))
}

// Some of a leaf's holes, with a bit for each.
pub type Run<W: Word + Number> { leaf: read Row<W>, holes: u64 }
  claim is_leaf(@leaf)
  claim every at in 0..64 {
    not has_bit(@holes, at) or (at < width and @leaf.size(at) > 0)
  }

// Drops the holes before the first where the block fits at or above `from`, and returns that one.
pub inline fn Run.skip_to_fit(edit self, request: Request, from: Size) -> Span? {
  claim @is_rest_of(old self, request, from)
  claim if result is some(hole) { @starts_with(hole, request, from) } else { @holes == 0 }

  while @holes != 0 {
    invariant @is_rest_of(old self, request, from)

    if @first().lowest_fit(request, from) is not none { return @first() }
    @holes = masks.clear_first_set_bit(@holes)
  }

  none
}

pub inline fn Run.first(self) -> Span { @leaf.hole(masks.first_set_bit(@holes)) }

// Returns the lowest hole where the block fits at or above `from`, and the later ones in its leaf
// that are long enough. It adds to `misses` the leaves that it tried in vain.
pub simd fn Tree.run_from(self, request: Request, from: Size, edit misses: Int) -> Run<W>? {
  proved require @is_valid()
  claim if result is some(run) {
    @is_followed_by(run, request, from) and any hole: Span { run.starts_with(hole, request, from) }
  } else {
    every offset: Size { offset < from or not @has_room(request, offset) }
  }

  if from + request.size >= marker<W>() { return none }
  size = W.of_size(request.size)
  least_end = W.of_size(from + request.size)
  proof fits_are_summarized(self, request)
  var candidates = upward(@summary, size, least_end)
  while candidates != 0 {
    invariant every i in 0..@children.size() {
      has_bit(candidates, i)
        or every offset: Size { offset < from or not @children.has_room(i, request, offset) }
    }

    at = masks.first_set_bit(candidates)
    candidates = masks.clear_first_set_bit(candidates)
    if not @may_align(at, request) { continue }
    proof look_for_room(self, at, request)
    match @children {
      :leaves(leaves) => {
        var run = Run { leaf: leaves[at], holes: upward(leaves[at], size, least_end) }
        prove every offset: Size {
          offset < from or run.has_room(request, offset) == @children.has_room(at, request, offset)
        }

        if run.skip_to_fit(request, from) is not none {
          proof run_in_first_child(self, at, run, request, from)
          return run
        }

        misses += 1
      }
      :branches(branches) => {
        if branches[at].run_from(request, from, edit misses) is some(run) {
          proof run_in_first_child(self, at, run, request, from)
          return run
        }
      }
    }
  }

  none
}

// Returns the highest offset where the block fits and ends at or below `ceiling`. It adds to
// `misses` the children that it tried in vain.
pub simd fn Tree.highest_fit(self, request: Request, ceiling: Size, edit misses: Int) -> Size? {
  proved require @is_valid()
  claim if result is some(offset) {
    offset + request.size <= ceiling and @has_room(request, offset)
  }

  claim every other: Size {
    if other + request.size <= ceiling and @has_room(request, other) {
      result is some(offset) and offset >= other
    }
  }

  if request.size >= marker<W>() { return none }
  size = W.of_size(request.size)
  last_end = W.of_size(min(ceiling, marker<W>()))
  proof fits_are_summarized(self, request)
  var candidates = downward(@summary, size, last_end)
  while candidates != 0 {
    invariant every i in 0..@children.size() {
      has_bit(candidates, i) or every other: Size {
        other + request.size > ceiling or not @children.has_room(i, request, other)
      }
    }

    proof top_bit(candidates)
    at = candidates.bit_width() - 1
    candidates ^= u64(1) << at
    if not @may_align(at, request) { continue }
    proof look_for_room(self, at, request)
    found = match @children {
      :leaves(leaves) =>
        highest_in(leaves[at], downward(leaves[at], size, last_end), request, ceiling)
      :branches(branches) => branches[at].highest_fit(request, ceiling, edit misses)
    }

    prove if found is some(offset) { @children.has_room(at, request, offset) }
    if found is not none { return found }
    misses += 1
  }

  none
}

// Tries the leaf's holes that have a bit in `candidates`, from the top down.
inline fn highest_in<W: Word + Number>(
  leaf: Row<W>,
  candidates: u64,
  request: Request,
  ceiling: Size,
) -> Size? {
  proved require is_leaf(leaf) and has_all_fits(candidates, leaf, request, ceiling)
  claim if result is some(offset) {
    offset + request.size <= ceiling and leaf_has_room(leaf, request, offset)
  }

  claim every other: Size {
    if other + request.size <= ceiling and leaf_has_room(leaf, request, other) {
      result is some(offset) and offset >= other
    }
  }

  var holes = candidates
  while holes != 0 {
    invariant has_all_fits(holes, leaf, request, ceiling)

    proof top_bit(holes)
    last = holes.bit_width() - 1
    hole = leaf.hole(last)

    if hole.highest_fit(request, ceiling) is some(offset) { return offset }
    holes ^= u64(1) << last
  }

  none
}

// Returns a bit for each entry that's long enough, from the first that reaches `offset` up.
inline fn upward<W: Word + Number>(entries: Row<W>, size: W, offset: W) -> u64 {
  proved require entries.is_sorted()
  claim every at in 0..64 {
    has_bit(result, at)
      == (at < width and entries.size(at) >= size.value() and entries.end(at) >= offset.value())
  }

  entries.long_enough(size) & ~((u64(1) << entries.first_reaching(offset)) - 1)
}

// Returns a bit for each entry that's long enough, from the first that reaches `offset` down.
inline fn downward<W: Word + Number>(entries: Row<W>, size: W, offset: W) -> u64 {
  proved require entries.is_sorted()
  claim every at in 0..64 {
    has_bit(result, at)
      == (at < width
        and entries.size(at) >= size.value()
        and (at == 0 or entries.end(at - 1) < offset.value()))
  }

  entries.long_enough(size) & ((u64(2) << entries.first_reaching(offset)) - 1)
}

inline fn Tree.may_align(self, at: Position, request: Request) -> Bool {
  @alignments[at] >= u64(request.alignment).bit_width()
}

// A span has a multiple of 2^k exactly if its last offset and the one before its first differ in
// bit k or a higher one. Before 0 comes -1, which differs in the top bit, as 0 suits any alignment.
inline fn alignment_bits(hole: Span) -> u8 {
  u8((u64.wrap(hole.start - 1) ^ u64.wrap(hole.end - 1)).bit_width())
}

pub fn Tree.collect(self, edit all: List<Span>) {
  proved require @is_valid() and is_in_order(all)
  proved require every hole in all {
    every entry: Entry { not @has(entry) or hole.end <= entry.start }
  }

  claim is_in_order(all)
  claim every hole: Span {
    all.has(hole) == ((old all).has(hole) or (hole.start < hole.end and @has(entry_of(hole))))
  }

  match @children {
    :leaves(leaves) => for child, leaf in leaves {
      invariant is_in_order(all) and @is_collected(all, old all, child)

      collect_leaf(leaf, edit all)
    }
    :branches(branches) => for child, branch in branches {
      invariant is_in_order(all) and @is_collected(all, old all, child)

      branch.collect(edit all)
    }
  }
}

inline fn collect_leaf<W: Word + Number>(leaf: Row<W>, edit all: List<Span>) {
  proved require is_leaf(leaf) and is_in_order(all)
  proved require every hole in all {
    every entry: Entry { not leaf.has(entry) or hole.end <= entry.start }
  }

  claim is_in_order(all)
  claim every hole: Span {
    all.has(hole) == ((old all).has(hole) or (hole.start < hole.end and leaf.has(entry_of(hole))))
  }

  for at in 0..width {
    invariant all.size == old all.size + at and all[..old all.size] == old all
    invariant every i in 0..at { leaf.size(i) > 0 and all[old all.size + i] == leaf.hole(i) }

    if leaf.size(at) == 0 { break }
    all.push(leaf.hole(at))
  }
}

// Marks a span as used. It has to be free.
pub inline fn Tree.remove(edit self, span: Span) {
  proved require @is_valid() and span.start < span.end
  claim @is_valid() and (@is_joined() or not (old self).is_joined())
  claim every byte in span.start..span.end { (old self).is_free(byte) }
  claim every byte: Size {
    @is_free(byte) == ((old self).is_free(byte) and not span.has(byte))
  }

  claim if (old self).has(entry_of(span)) {
    every entry: Entry {
      @has(entry) == ((old self).has(entry) and entry != entry_of(span))
    }
  }

  proof entries_are_apart(self)
  _ = @remove_below(span)
  @rebalance_root()
}

// Marks a span as free. It has to be in use.
pub inline fn Tree.add(edit self, span: Span) {
  proved require @is_valid() and @is_joined() and span.start < span.end < marker<W>()
  proved require every byte in span.start..span.end { not @is_free(byte) }
  claim @is_valid() and @is_joined()
  claim every byte: Size {
    @is_free(byte) == ((old self).is_free(byte) or span.has(byte))
  }

  prove every entry: Entry { not @has(entry) or is_apart(entry, entry_of(span)) } by {
    if @has(entry) and not is_apart(entry, entry_of(span)) {
      prove @is_free(max(entry.start, span.start))
    }
  }

  added = @add_below(span)
  @rebalance_root()
  if added.is_last_in_leaf { @join_next_leaf(added.hole) }
}

// A leaf can't join its last hole to the first of the next leaf, so that hole is moved over.
simd fn Tree.join_next_leaf(edit self, hole: Span) {
  proved require @is_valid() and @has(entry_of(hole)) and @is_joined_but_above(entry_of(hole))
  claim @is_valid() and @is_joined()
  claim every byte: Size { @is_free(byte) == (old self).is_free(byte) }

  proof entries_are_apart(self)
  next = @hole_after(hole.end)
  if next.start < hole.end { panic("a span that's added is in use") }
  if next.start == hole.end and next.size() > 0 {
    @remove(next)
    spec between = self
    _added = @add_below(next)
    @rebalance_root()
    proof bytes_joined_in(self, between, _added.hole, next)
  }
}

// Returns the hole that the span was cut from.
simd fn Tree.remove_below(edit self, span: Span) -> Span {
  proved require @is_valid() and span.start < span.end
  claim @is_valid()
  claim result.start <= span.start and span.end <= result.end and (old self).has(entry_of(result))
  claim every entry: Entry {
    @has(entry) == is_left(entry, (old self).has(entry), result, span)
  }

  proof summary_is_sorted(self)
  at = @summary.first_reaching(W.of_size(span.end))
  hole = match edit @children {
    :leaves(leaves) => cut_out(edit leaves[at], span)
    :branches(branches) => branches[at].remove_below(span)
  }

  prove @children.is_valid_at(at) and @children.size() == (old self).children.size()
  prove (old self).children.has(at, entry_of(hole))
  prove every entry: Entry {
    @children.has(at, entry) == is_left(entry, (old self).children.has(at, entry), hole, span)
  }

  prove every i in 0..@children.size() { i == at or @children.matches(i, (old self).children, i) }
  proof row_covers_child(@children, at)
  proof bits_of_part(entry_of(hole), Entry { start: hole.start, end: span.start })
  proof bits_of_part(entry_of(hole), Entry { start: span.end, end: hole.end })
  child = @children.row(at)
  if span.end == @summary.end(at) or hole.size() == @summary.size(at) {
    @summary.set(at, child.last_end(), child.largest_size())
  }

  if alignment_bits(span) == @alignments[at] { @alignments[at] = @children.alignment(at) }
  prove @children.ends_at(at, @summary.end(at))
  prove @summarizes(at)
  proof one_child_changed(self, old self, at)
  prove every entry: Entry {
    @has(entry) == is_left(entry, (old self).has(entry), hole, span)
  }

  @rebalance(at)
  hole
}

inline fn cut_out<W: Word + Number>(edit leaf: Row<W>, span: Span) -> Span {
  proved require is_leaf(leaf) and span.start < span.end
  claim is_leaf(leaf)
  claim result.start <= span.start and span.end <= result.end and (old leaf).has(entry_of(result))
  claim every entry: Entry {
    leaf.has(entry) == is_left(entry, (old leaf).has(entry), result, span)
  }

  at = leaf.first_reaching(W.of_size(span.end))
  hole = leaf.hole(at)
  if hole.start > span.start { panic("a span that's removed is free") }

  if span.end < hole.end {
    if hole.start < span.start { leaf.insert(at, span.start, span.start - hole.start) }
    leaf.set(at + Int(hole.start < span.start), hole.end, hole.end - span.end)
  } else if hole.start < span.start {
    leaf.set(at, span.start, span.start - hole.start)
  } else {
    leaf.remove(at)
  }

  hole
}

// The hole that a freed span has become part of.
type Added { hole: Span, is_last_in_leaf: Bool }

simd fn Tree.add_below(edit self, span: Span) -> Added {
  proved require @is_valid() and span.start < span.end < marker<W>()
  proved require every entry: Entry { not @has(entry) or is_apart(entry, entry_of(span)) }
  spec hole = result.hole
  claim @is_valid() and hole.start <= span.start and span.end <= hole.end
  claim hole.start == span.start or (old self).has(part_below(hole, span))
  claim hole.end == span.end or (old self).has(part_above(hole, span))
  claim every entry: Entry {
    @has(entry) == is_kept(entry, (old self).has(entry), hole, span)
  }

  claim every entry: Entry {
    if (old self).has(entry) and entry.end == span.start { entry.start == hole.start }
  }

  claim result.is_last_in_leaf or every entry: Entry {
    if (old self).has(entry) and entry.start == span.end { entry.end == hole.end }
  }

  claim result.is_last_in_leaf
    or any entry: Entry { (old self).has(entry) and entry.start >= span.end }

  at = @summary.first_reaching(W.of_size(span.start))
  prove every entry: Entry {
    not @children.has(at, entry) or is_apart(entry, entry_of(span))
  }

  added = match edit @children {
    :leaves(leaves) => {
      joined = join_in(edit leaves[at], span)
      Added { hole: joined, is_last_in_leaf: joined.end > @summary.end(at) }
    }
    :branches(branches) => branches[at].add_below(span)
  }

  spec before = (old self).children
  prove @children.is_valid_at(at) and @children.size() == before.size()
  prove added.hole.start == span.start or before.has(at, part_below(added.hole, span))
  prove added.hole.end == span.end or before.has(at, part_above(added.hole, span))
  prove every entry: Entry {
    @children.has(at, entry) == is_kept(entry, before.has(at, entry), added.hole, span)
  }

  prove @children.has(at, entry_of(added.hole))
  proof bits_of_join(added.hole, span)
  @summary.set(at, max(@summary.end(at), added.hole.end), max(@summary.size(at), added.hole.size()))
  @alignments[at] = max(@alignments[at], alignment_bits(span))
  prove @children.ends_at(at, @summary.end(at))
  proof one_child_changed(self, old self, at)
  prove every entry: Entry {
    @has(entry) == is_kept(entry, (old self).has(entry), added.hole, span)
  }

  @rebalance(at)
  added
}

inline fn join_in<W: Word + Number>(edit leaf: Row<W>, span: Span) -> Span {
  proved require is_leaf(leaf) and span.start < span.end < marker<W>()
  proved require every entry: Entry { not leaf.has(entry) or is_apart(entry, entry_of(span)) }
  claim is_leaf(leaf) and result.start <= span.start and span.end <= result.end
  claim result.start == span.start or (old leaf).has(part_below(result, span))
  claim result.end == span.end or (old leaf).has(part_above(result, span))
  claim every entry: Entry {
    leaf.has(entry) == is_kept(entry, (old leaf).has(entry), result, span)
  }

  claim every entry: Entry {
    if (old leaf).has(entry) and entry.end == span.start { entry.start == result.start }
  }

  claim every entry: Entry {
    if (old leaf).has(entry) and entry.start == span.end { entry.end == result.end }
  }

  at = leaf.first_reaching(W.of_size(span.start))
  joins_below = leaf.end(at) == span.start
  above = at + Int(joins_below)
  next_start = leaf.end(above) - leaf.size(above)
  if next_start < span.end { panic("a span that's added is in use") }

  joins_above = next_start == span.end
  hole = Span {
    start: span.start - Int(joins_below) * leaf.size(at),
    end: span.end + Int(joins_above) * leaf.size(above),
  }

  if joins_below == joins_above {
    if joins_below { leaf.remove(at) } else { leaf.insert(at, hole.end, hole.size()) }
  }

  leaf.set(at, hole.end, hole.size())
  hole
}

// Brings a child that has just been edited back within the limits on width.
inline fn Tree.rebalance(edit self, at: Position) {
  proved require @is_valid()
  claim @is_valid() and @has_same_entries(old self)

  if @children.row(at).is_full() {
    @split_child(at)
  } else if not @children.row(at).has_entry(min_width - 1) and @summary.has_entry(1) {
    @merge_children(max(at - 1, 0))
  }
}

fn Tree.split_child(edit self, at: Position) {
  proved require @is_valid()
  claim @is_valid() and @has_same_entries(old self)

  @children.insert_empty(at + 1)
  @summary.insert(at + 1, 0, 0)
  @alignments.copy_items(at, at + 1, width - 1 - at)
  prove @children.matches(at, (old self).children, at)
  @children.share(at, width / 2)
  @summarize(at)
  @summarize(at + 1)
  proof children_replaced(self, old self, at, 2, 1)
}

// Merges a child with the next one, or evens them out if together they'd be nearly full.
fn Tree.merge_children(edit self, at: Position) {
  proved require @is_valid() and at + 1 < @children.size()
  claim @is_valid() and @has_same_entries(old self)

  proof row_covers_child(@children, at)
  proof row_covers_child(@children, at + 1)
  count = @children.row(at).count() + @children.row(at + 1).count()
  if count > width - min_width {
    @children.share(at, count / 2)
    @summarize(at + 1)
  } else {
    @children.share(at, count)
    @children.remove(at + 1)
    @summary.remove(at + 1)
    @alignments.copy_items(at + 1, at, width - 1 - at)
  }

  @summarize(at)
  proof children_replaced(self, old self, at, if count > width - min_width { 2 } else { 1 }, 2)
}

inline fn Tree.rebalance_root(edit self) {
  proved require @is_valid()
  claim @is_valid() and @has_same_entries(old self)

  if @summary.is_full() or (@children is :branches(branches) and branches.size == 1) {
    @change_height()
  }
}

fn Tree.change_height(edit self) {
  proved require @summary.is_full() or @children.size() == 1
  proved require @is_valid()
  claim @is_valid() and @has_same_entries(old self)

  if @summary.is_full() {
    only = replace(edit self, with_no_children(:branches([])))
    @children = :branches([only])
    @summarize(0)
    @split_child(0)
  } else if edit @children is :branches(branches) {
    only = branches.remove(0)
    self = only
  }
}

fn with_no_children<W: Word + Number>(take children: Children<W>) -> Tree<W> {
  Tree { summary: Row(), alignments: [0; width], children }
}

simd fn Tree.summarize(edit self, at: Position) {
  proved require @children.is_valid_at(at)
  claim @summarizes(at) and @summary.has_entry(at) and identical(@children, old @children)
  claim every i in 0..width {
    i == at or (@summary.matches(i, old @summary, i) and @alignments[i] == (old @alignments)[i])
  }

  proof row_covers_child(@children, at)
  child = @children.row(at)
  @summary.set(at, child.last_end(), child.largest_size())
  @alignments[at] = @children.alignment(at)
}

// Moves children to or from the next branch, so that this one has `count` of them.
fn Tree.share(edit self, edit next: Tree<W>, count: Size) {
  proved require @is_valid() and next.is_valid() and @is_below(next)
  proved require @children.size() + next.children.size() <= count + width
  claim @is_valid() and next.is_valid() and @is_below(next)
  claim every entry: Entry {
    (@has(entry) or next.has(entry)) == ((old self).has(entry) or (old next).has(entry))
  }

  claim if count == (old self).children.size() + (old next).children.size() {
    next.children.size() == 0
  }

  var own = copy @alignments[..@summary.count()]
  var others = copy next.alignments[..next.summary.count()]
  share_items(edit own, edit others, count)
  for at in 0..width {
    (@alignments[at], next.alignments[at]) = (own.get(at) else 0, others.get(at) else 0)
  }

  @summary.share(edit next.summary, count)
  if edit @children is :leaves(lower) and edit next.children is :leaves(upper) {
    share_items(edit lower, edit upper, count)
  } else if edit @children is :branches(lower) and edit next.children is :branches(upper) {
    share_items(edit lower, edit upper, count)
  } else {
    panic("all leaves are at one depth")
  }

  prove @has_children_from(old self, old next, 0)
  prove next.has_children_from(old self, old next, count)
  proof children_moved(self, next, old self, old next)
}

fn share_items<T: Owned>(edit lower: List<T>, edit upper: List<T>, count: Size) {
  claim count <= old lower.size + old upper.size
  claim identical(lower, (old lower + old upper)[..count])
    and identical(upper, (old lower + old upper)[count..])

  lower.append(upper.take())
  upper = lower.split_off(count)
  lower.shrink_to_fit()
}

inline fn Children.row(self, at: Position) -> read Row<W> {
  match self {
    :leaves(leaves) => leaves[at]
    :branches(branches) => branches[at].summary
  }
}

inline fn Children.alignment(self, at: Position) -> u8 {
  proved require @is_valid_at(at)
  claim every entry: Entry { not @has(at, entry) or bits_of(entry) <= result }

  var best: u8 = 0
  match self {
    :leaves(leaves) => for entry in 0..width {
      best = max(best, alignment_bits(leaves[at].hole(entry)))
    }
    :branches(branches) => for bits in branches[at].alignments { best = max(best, bits) }
  }

  best
}

// Moves entries between a child and the next one, so that the first has `count` of them.
fn Children.share(edit self, at: Position, count: Size) {
  spec total = (old self).width_at(at) + (old self).width_at(at + 1)
  proved require @is_valid_at(at) and @is_valid_at(at + 1) and @is_below_next(at)
  proved require total <= count + width
  claim @size() == (old self).size()
  claim every i in 0..@size() { i == at or i == at + 1 or @matches(i, old self, i) }
  claim @is_valid_at(at) and @is_valid_at(at + 1) and @is_below_next(at)
  claim every entry: Entry {
    (@has(at, entry) or @has(at + 1, entry))
      == ((old self).has(at, entry) or (old self).has(at + 1, entry))
  }

  claim if count == total {
    every entry: Entry { not @has(at + 1, entry) }
  }

  match edit self {
    :leaves(leaves) => {
      spec before = leaves
      leaves[at].share(edit leaves[at + 1], count)
      proof entries_moved(leaves[at], leaves[at + 1], before[at], before[at + 1], count)
    }
    :branches(branches) => branches[at].share(edit branches[at + 1], count)
  }
}

fn Children.insert_empty(edit self, at: Position) {
  claim @size() == (old self).size() + 1 and @is_valid_at(at) and @width_at(at) == 0
  claim every entry: Entry { not @has(at, entry) }
  claim every i in 0..at { @matches(i, old self, i) }
  claim every i in at + 1..@size() { @matches(i, old self, i - 1) }

  match edit self {
    :leaves(leaves) => {
      leaves.reserve_exact(1)
      leaves.insert(at, Row())
    }
    :branches(branches) => {
      empty: Children<W> = if branches[0].children is :leaves(_) {
        :leaves([])
      } else {
        :branches([])
      }

      branches.insert(at, with_no_children(empty))
    }
  }
}

fn Children.remove(edit self, at: Position) {
  claim @size() == (old self).size() - 1
  claim every i in 0..at { @matches(i, old self, i) }
  claim every i in at..@size() { @matches(i, old self, i + 1) }

  match edit self {
    :leaves(leaves) => leaves.remove_range(at, at + 1)
    :branches(branches) => branches.remove_range(at, at + 1)
  }
}
