// What a tree means, and the lemmas that its proofs use. None of this runs.
//
// A tree stands for the set of its leaves' entries. Nothing here limits the rows' widths from
// below, or asks for the marker. If those were wrong a call would be slow or panic, but its answer
// would be right.

part of tree

pub spec fn entry_of(span: Span) -> Entry { Entry { start: span.start, end: span.end } }

// Whether it's a hole or the marker.
spec fn is_entry<W: Word + Number>(entry: Entry) -> Bool {
  (0 <= entry.start < entry.end < marker<W>() and entry.end <= Size.largest())
    or entry.start == entry.end == marker<W>()
}

spec fn is_apart(a: Entry, b: Entry) -> Bool { a.end <= b.start or b.end <= a.start }

spec fn is_leaf<W: Word + Number>(leaf: Row<W>) -> Bool {
  leaf.is_sorted()
    and (every at in 0..width { leaf.is_blank(at) or is_entry<W>(leaf.entry(at)) })
    and every j in 0..width {
      every i in 0..j { leaf.end(i) <= leaf.entry(j).start }
    }
}

spec fn Children.size(self) -> Int {
  match self {
    :leaves(leaves) => leaves.size
    :branches(branches) => branches.size
  }
}

spec fn Children.has(self, at: Int, entry: Entry) -> Bool {
  match self {
    :leaves(leaves) => 0 <= at < leaves.size and leaves[at].has(entry)
    :branches(branches) => 0 <= at < branches.size and branches[at].has(entry)
  }
}

pub spec fn Tree.has(self, entry: Entry) -> Bool {
  any at in 0..@children.size() { @children.has(at, entry) }
}

spec fn Children.is_valid_at(self, at: Int) -> Bool {
  match self {
    :leaves(leaves) => 0 <= at < leaves.size and is_leaf(leaves[at])
    :branches(branches) => 0 <= at < branches.size and branches[at].is_valid()
  }
}

// The children are sound and in order, and each one's summary covers it. Holes may touch, as two do
// in the middle of `add`.
pub spec fn Tree.is_valid(self) -> Bool {
  @children.size() <= width
    and (every at in 0..width { @summary.has_entry(at) == (at < @children.size()) })
    and (every at in 0..@children.size() { @children.is_valid_at(at) and @summarizes(at) })
    and every j in 0..@children.size() {
      every i in 0..j {
        every entry: Entry {
          not @children.has(j, entry) or @summary.end(i) <= entry.start
        }
      }
    }
}

// A child's end is exact, and its size and alignment are no less than any of its holes'.
spec fn Tree.summarizes(self, at: Position) -> Bool {
  @children.ends_at(at, @summary.end(at)) and every entry: Entry {
    if @children.has(at, entry) {
      is_entry<W>(entry)
        and entry.end - entry.start <= @summary.size(at)
        and bits_of(entry) <= @alignments[at]
    }
  }
}

spec fn Children.ends_at(self, at: Int, end: Int) -> Bool {
  (any entry: Entry { @has(at, entry) and entry.end == end })
    and every entry: Entry { not @has(at, entry) or entry.end <= end }
}

pub spec fn Tree.is_free(self, byte: Int) -> Bool {
  any entry: Entry { @has(entry) and entry.start <= byte < entry.end }
}

pub spec fn fits(entry: Entry, request: Request, offset: Int) -> Bool {
  offset % request.alignment == 0 and entry.start <= offset and offset + request.size <= entry.end
}

pub spec fn Tree.has_room(self, request: Request, offset: Int) -> Bool {
  any entry: Entry { @has(entry) and fits(entry, request, offset) }
}

spec fn leaf_has_room<W: Word + Number>(leaf: Row<W>, request: Request, offset: Int) -> Bool {
  any at in 0..width { leaf.has_entry(at) and fits(leaf.entry(at), request, offset) }
}

// Whether there's a bit for each hole where the block fits and ends at or below `ceiling`.
spec fn has_all_fits<W: Word + Number>(
  holes: u64,
  leaf: Row<W>,
  request: Request,
  ceiling: Int,
) -> Bool {
  every at in 0..width {
    has_bit(holes, at) or every offset: Size {
      offset + request.size > ceiling or not fits(leaf.entry(at), request, offset)
    }
  }
}

spec fn Children.has_room(self, at: Int, request: Request, offset: Int) -> Bool {
  any entry: Entry { @has(at, entry) and fits(entry, request, offset) }
}

// Whether this is the lowest hole that ends above the offset, or `span.beyond` if there's none.
pub spec fn Tree.is_first_after(self, hole: Span, offset: Int) -> Bool {
  (hole == span.beyond or (hole.start < hole.end and offset < hole.end and @has(entry_of(hole))))
    and every entry: Entry { not @has(entry) or comes_first(hole, entry, offset) }
}

spec fn comes_first(hole: Span, entry: Entry, offset: Int) -> Bool {
  entry.end <= max(entry.start, offset)
    or (hole != span.beyond and (entry == entry_of(hole) or hole.end <= entry.start))
}

pub spec fn Run.has_room(self, request: Request, offset: Int) -> Bool {
  any at in 0..width {
    has_bit(@holes, at) and fits(@leaf.entry(at), request, offset)
  }
}

// Whether this is the run's lowest hole, and the block fits in it at or above `from`.
pub spec fn Run.starts_with(self, hole: Span, request: Request, from: Size) -> Bool {
  @holes != 0
    and masks.first_set_bit(@holes) < width
    and @leaf.entry(masks.first_set_bit(@holes)) == entry_of(hole)
    and hole.lowest_fit(request, from) is not none
}

// The run's holes are the tree's, and it skips no place for the block at or above `from`.
pub spec fn Tree.is_followed_by(self, run: Run<W>, request: Request, from: Int) -> Bool {
  (every at in 0..width { not has_bit(run.holes, at) or @has(run.leaf.entry(at)) })
    and every offset: Size {
      if offset >= from and @has_room(request, offset) {
        run.has_room(request, offset) or run.is_below(offset)
      }
    }
}

// Whether it has only dropped holes where the block doesn't fit at or above `from`.
pub spec fn Run.is_rest_of(self, whole: Run<W>, request: Request, from: Int) -> Bool {
  identical(@leaf, whole.leaf)
    and (every at in 0..width { has_bit(whole.holes, at) or not has_bit(@holes, at) })
    and every offset: Size {
      offset < from or @has_room(request, offset) == whole.has_room(request, offset)
    }
}

spec fn Run.is_below(self, offset: Int) -> Bool {
  every at in 0..width { not has_bit(@holes, at) or @leaf.end(at) <= offset }
}

// Whether the list has what it had before, and the holes of the first `count` children.
spec fn Tree.is_collected(self, all: [Span], before: [Span], count: Int) -> Bool {
  every hole: Span {
    all.has(hole)
      == (before.has(hole)
        or (hole.start < hole.end and any at in 0..count { @children.has(at, entry_of(hole)) }))
  }
}

// No two holes touch, unless the lower is this one.
spec fn Tree.is_joined_but_above(self, hole: Entry) -> Bool {
  every a: Entry {
    every b: Entry {
      if @has(a) and @has(b) and a.end == b.start { a == b or a == hole }
    }
  }
}

// Whether its children are those from position `first` on, in a list of `lower`'s and then
// `upper`'s.
spec fn Tree.has_children_from(self, lower: Tree<W>, upper: Tree<W>, first: Int) -> Bool {
  require first >= 0

  own = lower.children.size()
  @children.size() <= width
    and own <= width
    and upper.children.size() <= width
    and first + @children.size() <= own + upper.children.size()
    and (every at in @children.size()..width { not @summary.has_entry(at) })
    and every at in 0..@children.size() {
      if first + at < own {
        @child_matches(at, lower, first + at)
      } else {
        @child_matches(at, upper, first + at - own)
      }
    }
}

// No two holes touch.
pub spec fn Tree.is_joined(self) -> Bool {
  every a: Entry {
    every b: Entry {
      if @has(a) and @has(b) { a == b or a.end < b.start or b.end < a.start }
    }
  }
}

spec fn Tree.has_same_entries(self, other: Tree<W>) -> Bool {
  every entry: Entry { @has(entry) == other.has(entry) }
}

spec fn Tree.is_below(self, next: Tree<W>) -> Bool {
  every a: Entry {
    every b: Entry { not (@has(a) and next.has(b)) or a.end <= b.start }
  }
}

spec fn Children.is_below_next(self, at: Int) -> Bool {
  every a: Entry {
    every b: Entry { not (@has(at, a) and @has(at + 1, b)) or a.end <= b.start }
  }
}

spec fn Children.matches(self, at: Int, other: Children<W>, other_at: Int) -> Bool {
  @is_valid_at(at) == other.is_valid_at(other_at)
    and every entry: Entry { @has(at, entry) == other.has(other_at, entry) }
}

spec fn Tree.child_matches(self, at: Position, other: Tree<W>, other_at: Position) -> Bool {
  @children.matches(at, other.children, other_at)
    and @summary.matches(at, other.summary, other_at)
    and @alignments[at] == other.alignments[other_at]
}

spec fn Children.width_at(self, at: Int) -> Int {
  match self {
    :leaves(leaves) => if 0 <= at < leaves.size { leaves[at].entry_count() } else { 0 }
    :branches(branches) => if 0 <= at < branches.size { branches[at].children.size() } else { 0 }
  }
}

spec fn part_below(hole: Span, span: Span) -> Entry { Entry { start: hole.start, end: span.start } }

spec fn part_above(hole: Span, span: Span) -> Entry { Entry { start: span.end, end: hole.end } }

// Whether an entry is there once the span has been cut out of the hole.
spec fn is_left(entry: Entry, was_there: Bool, hole: Span, span: Span) -> Bool {
  (was_there and entry != entry_of(hole))
    or (entry.start < entry.end
      and (entry == part_below(hole, span) or entry == part_above(hole, span)))
}

// Whether an entry is there once the span has become part of the hole.
spec fn is_kept(entry: Entry, was_there: Bool, hole: Span, span: Span) -> Bool {
  entry == entry_of(hole)
    or (was_there and entry != part_below(hole, span) and entry != part_above(hole, span))
}

spec fn bits_of(entry: Entry) -> Int {
  opaque

  claim result >= 0

  if not 0 <= entry.start < entry.end <= Size.largest() { return 0 }
  alignment_bits(Span { start: entry.start, end: entry.end })
}

proof fn bits_of_part(whole: Entry, part: Entry) {
  require 0 <= whole.start <= part.start, part.end <= whole.end <= Size.largest()
  claim bits_of(part) <= bits_of(whole)

  if part.start < part.end {
    bits_grow(
      Span { start: whole.start, end: whole.end },
      Span { start: part.start, end: part.end },
    )
  }
}

proof fn bits_grow(whole: Span, part: Span) {
  require whole.start <= part.start < part.end <= whole.end
  claim alignment_bits(part) <= alignment_bits(whole)

  if whole.start > 0 {
    differences_grow(
      u64(whole.start - 1),
      u64(part.start - 1),
      u64(part.end - 1),
      u64(whole.end - 1),
    )
  }
}

proof fn differences_grow(a: u64, b: u64, c: u64, d: u64) {
  require a <= b <= c <= d
  claim (b ^ c).bit_width() <= (a ^ d).bit_width()

  bits = (a ^ d).bit_width()
  if bits < 64 {
    prove a >> bits == d >> bits by bits
    prove a >> bits <= b >> bits <= c >> bits <= d >> bits
    prove if b >> bits == c >> bits { (b ^ c).bit_width() <= bits } by bits
  }
}

proof fn aligned_byte_has_bits(byte: Size, alignment: Size) {
  require byte < Size.largest(), alignment.is_power_of_two(), byte % alignment == 0
  claim alignment_bits(Span { start: byte, end: byte + 1 }) >= u64(alignment).bit_width()

  prove byte & (alignment - 1) == 0
  prove alignment_bits(Span { start: byte, end: byte + 1 }) >= u64(alignment).bit_width() by bits
}

proof fn fit_has_bits(entry: Entry, request: Request, offset: Size) {
  require 0 <= entry.start, entry.end <= Size.largest(), fits(entry, request, offset)
  claim bits_of(entry) >= u64(request.alignment).bit_width()

  aligned_byte_has_bits(offset, request.alignment)
  bits_grow(Span { start: entry.start, end: entry.end }, Span { start: offset, end: offset + 1 })
}

proof fn top_bit(mask: u64) {
  require mask != 0

  spec top = mask.bit_width() - 1
  claim has_bit(mask, top)
  claim every at in 0..64 { at <= top or not has_bit(mask, at) }
  claim every at in 0..64 {
    has_bit(mask ^ (u64(1) << top), at) == (at != top and has_bit(mask, at))
  }
}

proof fn bits_of_join(hole: Span, span: Span) {
  require hole.start <= span.start < span.end <= hole.end
  claim bits_of(entry_of(hole)) <= max(
    alignment_bits(span),
    max(bits_of(part_below(hole, span)), bits_of(part_above(hole, span))),
  )

  lower = Span { start: hole.start, end: span.start }
  upper = Span { start: span.end, end: hole.end }
  prove alignment_bits(hole)
    <= max(alignment_bits(span), max(alignment_bits(lower), alignment_bits(upper))) by bits
  prove bits_of(part_below(hole, span)) == alignment_bits(lower)
  prove bits_of(part_above(hole, span)) == alignment_bits(upper)
}

proof fn summary_is_sorted<W: Word + Number>(tree: Tree<W>) {
  require tree.is_valid()
  claim tree.summary.is_sorted()
}

// A child's own row says all that its summary needs.
proof fn row_covers_child<W: Word + Number>(children: Children<W>, at: Position) {
  require children.is_valid_at(at)
  claim children.row(at).is_sorted() and children.row(at).entry_count() == children.width_at(at)
  claim every end: Int {
    not children.row(at).ends_at(end) or children.ends_at(at, end)
  }

  claim every entry: Entry {
    if children.has(at, entry) {
      is_entry<W>(entry)
        and any i in 0..width { entry.end - entry.start <= children.row(at).size(i) }
    }
  }

  if children is :branches(branches) { summary_is_sorted(branches[at]) }
}

// A child can change, as long as it stays between its neighbors and its summary is brought up to
// date.
proof fn one_child_changed<W: Word + Number>(tree: Tree<W>, before: Tree<W>, at: Position) {
  require before.is_valid(), at < tree.children.size() == before.children.size()
  require tree.children.is_valid_at(at), tree.summarizes(at)
  require every i in 0..tree.children.size() { i == at or tree.child_matches(i, before, i) }
  require every i in tree.children.size()..width { not tree.summary.has_entry(i) }
  require every i in 0..at {
    every entry: Entry {
      not tree.children.has(at, entry) or before.summary.end(i) <= entry.start
    }
  }

  require every j in at + 1..tree.children.size() {
    every entry: Entry {
      not before.children.has(j, entry) or tree.summary.end(at) <= entry.start
    }
  }

  claim tree.is_valid()
}

// Whether one of `count` children, starting at `at`, has the entry. The count is 1 or 2.
spec fn Children.some_have(self, at: Int, count: Int, entry: Entry) -> Bool {
  @has(at, entry) or (count == 2 and @has(at + 1, entry))
}

// One or two children can take the place of one or two that had the same entries.
proof fn children_replaced<W: Word + Number>(
  tree: Tree<W>,
  before: Tree<W>,
  at: Position,
  count: Int,
  old_count: Int,
) {
  spec size = tree.children.size()

  require before.is_valid(), 1 <= count <= 2, 1 <= old_count <= 2
  require at + count <= size <= width, size - count == before.children.size() - old_count
  require every i in 0..at { tree.child_matches(i, before, i) }
  require every i in at + count..size { tree.child_matches(i, before, i - count + old_count) }
  require every i in size..width { not tree.summary.has_entry(i) }
  require every i in at..at + count { tree.children.is_valid_at(i) and tree.summarizes(i) }
  require count == 1 or tree.children.is_below_next(at)
  require every entry: Entry {
    tree.children.some_have(at, count, entry) == before.children.some_have(at, old_count, entry)
  }

  claim tree.is_valid() and tree.has_same_entries(before)

  prove every i in 0..size { tree.children.is_valid_at(i) and tree.summarizes(i) }
  prove every entry: Entry { not tree.has(entry) or before.has(entry) }
}

proof fn children_moved<W: Word + Number>(
  lower: Tree<W>,
  upper: Tree<W>,
  old_lower: Tree<W>,
  old_upper: Tree<W>,
) {
  spec count = lower.children.size()
  spec own = old_lower.children.size()

  require old_lower.is_valid(), old_upper.is_valid(), old_lower.is_below(old_upper)
  require count + upper.children.size() == own + old_upper.children.size()
  require lower.has_children_from(old_lower, old_upper, 0)
  require upper.has_children_from(old_lower, old_upper, count)

  claim lower.is_valid() and upper.is_valid() and lower.is_below(upper)
  claim every entry: Entry {
    (lower.has(entry) or upper.has(entry)) == (old_lower.has(entry) or old_upper.has(entry))
  }

  prove every i in 0..own {
    every entry: Entry {
      not old_upper.has(entry) or old_lower.summary.end(i) <= entry.start
    }
  }

  prove every i in 0..own {
    if i < count {
      lower.child_matches(i, old_lower, i)
    } else {
      upper.child_matches(i - count, old_lower, i)
    }
  }

  prove every i in 0..old_upper.children.size() {
    if own + i < count {
      lower.child_matches(own + i, old_upper, i)
    } else {
      upper.child_matches(own + i - count, old_upper, i)
    }
  }

  prove every i in 0..count { lower.children.is_valid_at(i) and lower.summarizes(i) }
  prove every i in 0..upper.children.size() {
    upper.children.is_valid_at(i) and upper.summarizes(i)
  }
}

proof fn entries_moved<W: Word + Number>(
  lower: Row<W>,
  upper: Row<W>,
  old_lower: Row<W>,
  old_upper: Row<W>,
  count: Int,
) {
  spec own = old_lower.entry_count()
  spec total = own + old_upper.entry_count()

  require is_leaf(old_lower), is_leaf(old_upper), 0 <= count <= width, total <= count + width
  require every a: Entry {
    every b: Entry {
      not (old_lower.has(a) and old_upper.has(b)) or a.end <= b.start
    }
  }

  require every at in 0..width {
    if at >= count {
      lower.is_blank(at)
    } else {
      lower.matches_joined(at, old_lower, own, old_upper, at)
    }
  }

  require every at in 0..width {
    upper.matches_joined(at, old_lower, own, old_upper, count + at)
  }

  claim is_leaf(lower) and is_leaf(upper)
  claim every a: Entry {
    every b: Entry { not (lower.has(a) and upper.has(b)) or a.end <= b.start }
  }

  claim every entry: Entry {
    (lower.has(entry) or upper.has(entry)) == (old_lower.has(entry) or old_upper.has(entry))
  }

  claim if count == total {
    every entry: Entry { not upper.has(entry) }
  }

  prove every i in 0..own { old_lower.has(old_lower.entry(i)) }
  prove every j in 0..width { old_upper.is_blank(j) or old_upper.has(old_upper.entry(j)) }
  prove every i in 0..own {
    every j in 0..width { old_lower.end(i) <= old_upper.entry(j).start }
  }

  prove every i in 0..own {
    if i < count { lower.matches(i, old_lower, i) } else { upper.matches(i - count, old_lower, i) }
  }

  prove every i in 0..total - own {
    if own + i < count {
      lower.matches(own + i, old_upper, i)
    } else {
      upper.matches(own + i - count, old_upper, i)
    }
  }
}

pub proof fn entries_are_apart<W: Word + Number>(tree: Tree<W>) {
  require tree.is_valid()
  claim every entry: Entry { not tree.has(entry) or is_entry<W>(entry) }
  claim every a: Entry {
    every b: Entry {
      not (tree.has(a) and tree.has(b)) or a == b or is_apart(a, b)
    }
  }

  prove every at in 0..tree.children.size() {
    every a: Entry {
      every b: Entry {
        not (tree.children.has(at, a) and tree.children.has(at, b)) or a == b or is_apart(a, b)
      }
    }
  } by {
    if tree.children is :branches(branches) { entries_are_apart(branches[at]) }
  }
}

// A child that has room for a block isn't passed over.
proof fn fits_are_summarized<W: Word + Number>(tree: Tree<W>, request: Request) {
  require tree.is_valid()
  claim every at in 0..tree.children.size() {
    every offset: Size {
      if tree.children.has_room(at, request, offset) {
        tree.may_align(at, request)
          and request.size <= tree.summary.size(at)
          and offset + request.size <= tree.summary.end(at)
          and every i in 0..at { tree.summary.end(i) <= offset }
      }
    }
  }

  prove every entry: Entry {
    every offset: Size {
      if is_entry<W>(entry) and fits(entry, request, offset) {
        bits_of(entry) >= u64(request.alignment).bit_width()
      }
    }
  } by {
    fit_has_bits(entry, request, offset)
  }
}

proof fn run_in_first_child<W: Word + Number>(
  tree: Tree<W>,
  at: Position,
  run: Run<W>,
  request: Request,
  from: Size,
) {
  require tree.is_valid(), at < tree.children.size()
  require every i in 0..width {
    not has_bit(run.holes, i) or tree.children.has(at, run.leaf.entry(i))
  }

  require every i in 0..at {
    every offset: Size {
      offset < from or not tree.children.has_room(i, request, offset)
    }
  }

  require every offset: Size {
    if offset >= from and tree.children.has_room(at, request, offset) {
      run.has_room(request, offset) or run.is_below(offset)
    }
  }

  claim tree.is_followed_by(run, request, from)
}

proof fn bytes_joined_in<W: Word + Number>(tree: Tree<W>, before: Tree<W>, hole: Span, span: Span) {
  require hole.start <= span.start < span.end <= hole.end
  require hole.start == span.start or before.has(part_below(hole, span))
  require hole.end == span.end or before.has(part_above(hole, span))
  require every entry: Entry {
    tree.has(entry) == is_kept(entry, before.has(entry), hole, span)
  }

  claim every byte: Size {
    tree.is_free(byte) == (before.is_free(byte) or span.has(byte))
  }
}

// What's in the first child that reaches past an offset comes first in the whole tree.
proof fn first_after_in_child<W: Word + Number>(tree: Tree<W>, at: Int, hole: Span, offset: Int) {
  require tree.is_valid(), 0 <= at < tree.children.size(), tree.summary.end(at) > offset
  require every i in 0..at { tree.summary.end(i) <= offset }
  require hole == span.beyond
    or (hole.start < hole.end and offset < hole.end and tree.children.has(at, entry_of(hole)))
  require every entry: Entry {
    not tree.children.has(at, entry) or comes_first(hole, entry, offset)
  }

  claim tree.is_first_after(hole, offset)
}

proof fn look_for_room<W: Word + Number>(tree: Tree<W>, at: Int, request: Request) {
  require tree.is_valid()
  claim if tree.children is :leaves(leaves) and 0 <= at < leaves.size {
    is_leaf(leaves[at]) and every offset: Size {
      tree.children.has_room(at, request, offset) == leaf_has_room(leaves[at], request, offset)
    }
  }

  claim if tree.children is :branches(branches) and 0 <= at < branches.size {
    branches[at].is_valid() and every offset: Size {
      tree.children.has_room(at, request, offset) == branches[at].has_room(request, offset)
    }
  }
}
