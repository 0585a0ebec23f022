// One node's holes, in order of offset. Two holes never touch, since freeing joins them.
//
// They are kept in a B+ tree. Each branch has a summary of each child, so a search can pass over a
// whole subtree whose holes are all too short, or have no offset with the alignment that it needs.

import ./span { Request, Span, one_byte }

// How many holes a leaf has, or how many children a branch has. Only the root may have fewer.
const min_width = 8
const max_width = 32

pub type FreeList { root: Tree }

type Tree = leaf(List<Span>) | branch(List<Child>)
type Child { summary: Summary, tree: Tree }

// The greatest end, size and alignment of any hole in a subtree. Each may be a different hole's.
// An alignment is kept as its width in bits.
type Summary { end: Size = 0, size: Int = 0, alignment_bits: Int = 0 }

// Returns the free list of an unused region.
pub fn FreeList.new(size: Size) -> FreeList {
  claim result.is_valid()

  FreeList { root: :leaf(if size == 0 { [] } else { [Span { start: 0, end: size }] }) }
}

// Returns the lowest hole where the block fits at or above `from`.
pub fn FreeList.first_hole(self, request: Request, from: Size) -> Span? {
  (try @leaf_from(request, from))[0]
}

// Returns that hole and the rest of its leaf. A search that moves on by a short way can carry on
// there, with `skip_to_fit`, and needn't start from the root.
pub fn FreeList.leaf_from(self, request: Request, from: Size) -> [Span]? {
  claim if result is some(holes) {
    every hole in holes { @has_hole(hole) }
  }

  claim if result is some(holes) { starts_with_fit(holes, request, from) }
  claim if @is_valid() {
    (if result is some(holes) { in_order(holes) }) and every hole: Span, offset: Size {
      if @has_hole(hole) and offset >= from and hole.fits(request, offset) {
        result is some(holes) and is_not_skipped(holes, hole)
      }
    }
  }

  @root.leaf_from(request, from)
}

// Returns the highest offset where the block fits and ends at or below `ceiling`.
pub fn FreeList.highest_fit(self, request: Request, ceiling: Size) -> Size? {
  @root.highest_fit(request, ceiling)
}

// Returns the lowest hole that ends above `offset`, or else `span.beyond`.
pub fn FreeList.hole_after(self, offset: Size) -> Span { @root.hole_after(offset) }

pub fn FreeList.is_free(self, span: Span) -> Bool {
  hole = @hole_after(span.start)
  hole.start <= span.start and span.end <= hole.end
}

pub fn FreeList.holes(self) -> List<Span> {
  var holes = List<Span>()
  @root.collect(edit holes)
  holes
}

// Marks a span as used. It has to be free.
pub fn FreeList.remove(edit self, span: Span) {
  require span.size() > 0

  _ = @root.remove(span)
  @rebalance_root()
}

// Marks whatever is free in a span as used, and returns whether any of it was free.
pub fn FreeList.exclude(edit self, span: Span) -> Bool {
  var at = span.start
  while at < span.end {
    free = @hole_after(at).overlap(span)
    if free.size() <= 0 { break }
    @remove(free)
    at = free.end
  }

  at > span.start
}

// Marks a span as free. It has to be in use.
pub fn FreeList.add(edit self, span: Span) {
  require span.size() > 0

  added = @root.add(span)
  @rebalance_root()

  // A leaf can't join its last hole to the first of the next leaf, so that hole is moved over.
  if added.is_last_in_leaf
      and @first_hole(one_byte, span.end) is some(next)
      and next.start == added.hole.end {
    @remove(next)
    _ = @root.add(next)
    @rebalance_root()
  }
}

fn FreeList.rebalance_root(edit self) {
  if @root.width() > max_width {
    upper = @root.split()
    lower = replace(edit @root, :leaf([]))
    @root = :branch([Child(lower), Child(upper)])
  } else if edit @root is :branch(children) and children.size == 1 {
    only = children.remove(0)
    @root = take only.tree
  }
}

fn Tree.leaf_from(self, request: Request, from: Size) -> [Span]? {
  claim if result is some(holes) {
    every hole in holes { @has_hole(hole) }
  }

  claim if result is some(holes) { starts_with_fit(holes, request, from) }
  claim if @is_valid() {
    (if result is some(holes) { in_order(holes) }) and every hole: Span, offset: Size {
      if @has_hole(hole) and offset >= from and hole.fits(request, offset) {
        result is some(holes) and is_not_skipped(holes, hole)
      }
    }
  }

  least_end = from + request.size
  match self {
    :leaf(holes) => return skip_to_fit(holes, request, from)
    :branch(children) => for at in first_child_reaching(children, least_end)..children.size {
      invariant if @is_valid() {
        every passed in 0..at {
          every hole: Span, offset: Size {
            not (children[passed].tree.has_hole(hole)
              and offset >= from
              and hole.fits(request, offset))
          }
        }
      }

      child = children[at]
      if child.summary.may_fit(request) and child.tree.leaf_from(request, from) is some(holes) {
        return holes
      }
    }
  }

  none
}

// Drops the holes before the first where the block fits at or above `from`.
pub fn skip_to_fit(holes: [Span], request: Request, from: Size) -> [Span]? {
  claim if result is some(rest) {
    every hole in rest { holes.has(hole) }
  }

  claim if result is some(rest) { starts_with_fit(rest, request, from) }
  claim if result is some(rest) and in_order(holes) { in_order(rest) }
  claim every hole in holes {
    every offset: Size {
      if offset >= from and hole.fits(request, offset) { result is some(rest) and rest.has(hole) }
    }
  }

  for at in first_hole_reaching(holes, from + request.size)..holes.size {
    if holes[at].lowest_fit(request, from) is not none { return holes[at..] }
  }

  none
}

fn Tree.hole_after(self, offset: Size) -> Span {
  match self {
    :leaf(holes) => holes.get(first_hole_reaching(holes, offset + 1)) else span.beyond
    :branch(children) => {
      child = children.get(first_child_reaching(children, offset + 1)) else return span.beyond
      child.tree.hole_after(offset)
    }
  }
}

fn Tree.highest_fit(self, request: Request, ceiling: Size) -> Size? {
  match self {
    :leaf(holes) => {
      candidates = holes.first_items(first_hole_reaching(holes, ceiling) + 1)
      for hole in reverse candidates {
        if hole.highest_fit(request, ceiling) is some(offset) { return offset }
      }
    }
    :branch(children) => {
      candidates = children.first_items(first_child_reaching(children, ceiling) + 1)
      for child in reverse candidates {
        if not child.summary.may_fit(request) { continue }
        if child.tree.highest_fit(request, ceiling) is some(offset) { return offset }
      }
    }
  }

  none
}

fn Tree.collect(self, edit all: List<Span>) {
  match self {
    :leaf(holes) => all.extend(holes)
    :branch(children) => for child in children { child.tree.collect(edit all) }
  }
}

// Returns the hole that the span was cut from.
fn Tree.remove(edit self, span: Span) -> Span {
  match edit self {
    :leaf(holes) => cut_out(edit holes, span)
    :branch(children) => {
      at = first_child_reaching(children, span.end)
      edit child = children[at]
      hole = child.tree.remove(span)
      if child.summary.depends_on(hole) { child.summary = child.tree.summarize() }
      rebalance(edit children, at)
      hole
    }
  }
}

fn cut_out(edit holes: List<Span>, span: Span) -> Span {
  at = first_hole_reaching(holes, span.end)
  hole = holes[at]
  if hole.start > span.start { panic("a span that's removed is free") }

  if hole == span {
    holes.remove(at)
  } else if hole.start == span.start {
    holes[at].start = span.end
  } else {
    holes[at].end = span.start
    if span.end < hole.end {
      holes.insert(at + 1, Span { start: span.end, end: hole.end })
    }
  }

  hole
}

// The hole that a freed span has become part of.
type Added { hole: Span, is_last_in_leaf: Bool }

fn Tree.add(edit self, span: Span) -> Added {
  match edit self {
    :leaf(holes) => join_in(edit holes, span)
    :branch(children) => {
      at = min(first_child_reaching(children, span.start), children.size - 1)
      edit child = children[at]
      added = child.tree.add(span)
      child.summary.include(Summary.of(added.hole))
      rebalance(edit children, at)
      added
    }
  }
}

fn join_in(edit holes: List<Span>, span: Span) -> Added {
  above = first_hole_reaching(holes, span.start + 1)
  if above < holes.size and holes[above].start < span.end { panic("a span that's added is in use") }

  joins_below = above > 0 and holes[above - 1].end == span.start
  joins_above = above < holes.size and holes[above].start == span.end
  at = if joins_below { above - 1 } else { above }
  if joins_below and joins_above {
    joined = holes.remove(above)
    holes[at].end = joined.end
  } else if joins_below {
    holes[at].end = span.end
  } else if joins_above {
    holes[at].start = span.start
  } else {
    holes.insert(at, span)
  }

  Added { hole: holes[at], is_last_in_leaf: at == holes.size - 1 }
}

// Returns the position of the first hole that ends at or above `offset`. A team's trees seldom all
// fit in the cache, and there a scan takes a third less time than a binary search.
fn first_hole_reaching(holes: [Span], offset: Int) -> Int {
  holes.find_where(hole => hole.end >= offset) else holes.size
}

// Returns the position of the first child with a hole that ends at or above `offset`.
fn first_child_reaching(children: [Child], offset: Int) -> Int {
  children.find_where(child => child.summary.end >= offset) else children.size
}

// Brings a child that has just been edited back within the limits on width.
inline fn rebalance(edit children: List<Child>, at: Int) {
  width = children[at].tree.width()
  if width > max_width {
    split_child(edit children, at)
  } else if width < min_width {
    merge_children(edit children, max(at - 1, 0))
  }
}

fn split_child(edit children: List<Child>, at: Int) {
  upper = children[at].tree.split()
  children[at].summary = children[at].tree.summarize()
  children.insert(at + 1, Child(upper))
}

// Merges a child with the next one, and splits them evenly if that's too wide.
fn merge_children(edit children: List<Child>, at: Int) {
  upper = children.remove(at + 1)
  children[at].summary.include(upper.summary)
  children[at].tree.append(take upper.tree)
  if children[at].tree.width() > max_width { split_child(edit children, at) }
}

fn Tree.width(self) -> Int {
  match self {
    :leaf(holes) => holes.size
    :branch(children) => children.size
  }
}

// Removes the upper half, and returns it.
fn Tree.split(edit self) -> Tree {
  match edit self {
    :leaf(holes) => :leaf(holes.split_off(holes.size / 2))
    :branch(children) => :branch(children.split_off(children.size / 2))
  }
}

fn Tree.append(edit self, take upper: Tree) {
  match edit self {
    :leaf(holes) => {
      :leaf(more) = take upper else panic("all leaves are at one depth")
      holes.append(more)
    }
    :branch(children) => {
      :branch(more) = take upper else panic("all leaves are at one depth")
      children.append(more)
    }
  }
}

fn Child.new(take tree: Tree) -> Child { Child { summary: tree.summarize(), tree } }

fn Tree.summarize(self) -> Summary {
  var summary = Summary {}
  match self {
    :leaf(holes) => for hole in holes { summary.include(Summary.of(hole)) }
    :branch(children) => for child in children { summary.include(child.summary) }
  }

  summary
}

// A hole has a multiple of 2^k exactly if its last offset and the one before its first differ in
// bit k or a higher one. Before 0 comes -1, which differs in the top bit, as 0 suits any alignment.
fn Summary.of(hole: Span) -> Summary {
  differing = u64.wrap(hole.start - 1) ^ u64.wrap(hole.end - 1)
  Summary { end: hole.end, size: hole.size(), alignment_bits: differing.bit_width() }
}

fn Summary.include(edit self, other: Summary) {
  @end = max(@end, other.end)
  @size = max(@size, other.size)
  @alignment_bits = max(@alignment_bits, other.alignment_bits)
}

// Whether the summary might shrink without this hole.
fn Summary.depends_on(self, hole: Span) -> Bool {
  own = Summary.of(hole)
  own.end == @end or own.size == @size or own.alignment_bits == @alignment_bits
}

// If this is false, no hole in the subtree fits. If it's true, one may.
fn Summary.may_fit(self, request: Request) -> Bool {
  claim every hole: Span, offset: Size {
    if @allows(hole) and hole.fits(request, offset) { result }
  } by {
    if hole.fits(request, offset) { alignment_shows(hole, offset, request.alignment) }
  }

  @size >= request.size and @alignment_bits >= u64(request.alignment).bit_width()
}

// The rest is only for claims.

pub spec fn FreeList.has_hole(self, hole: Span) -> Bool { @root.has_hole(hole) }

spec fn Tree.has_hole(self, hole: Span) -> Bool {
  match self {
    :leaf(holes) => holes.has(hole)
    :branch(children) => any child in children { child.tree.has_hole(hole) }
  }
}

// The holes are in order, and no summary understates one of its subtree's holes.
pub spec fn FreeList.is_valid(self) -> Bool { @root.is_valid() }

spec fn Tree.is_valid(self) -> Bool {
  match self {
    :leaf(holes) => in_order(holes)
    :branch(children) => every at, child in children {
      child.tree.is_valid() and every hole: Span {
        if child.tree.has_hole(hole) {
          child.summary.allows(hole)
            and every before in 0..at { children[before].summary.end < hole.start }
        }
      }
    }
  }
}

spec fn Summary.allows(self, hole: Span) -> Bool {
  hole.end <= @end and hole.size() <= @size and Summary.of(hole).alignment_bits <= @alignment_bits
}

proof fn alignment_shows(hole: Span, offset: Size, alignment: Size) {
  require alignment.is_power_of_two(),
    hole.start <= offset < hole.end,
    (offset & (alignment - 1)) == 0
  claim Summary.of(hole).alignment_bits >= u64(alignment).bit_width() by bits
}

pub spec fn in_order(holes: [Span]) -> Bool {
  every j in 0..holes.size {
    every i in 0..j { holes[i].end < holes[j].start }
  }
}

pub spec fn starts_with_fit(holes: [Span], request: Request, from: Size) -> Bool {
  holes.size > 0 and holes[0].lowest_fit(request, from) is not none
}

// The hole is in this run of holes, or comes after it.
pub spec fn is_not_skipped(run: [Span], hole: Span) -> Bool {
  run.has(hole) or every other in run { other.end < hole.start }
}

pub spec fn FreeList.has_room(self, request: Request, offset: Int) -> Bool {
  any hole: Span { @has_hole(hole) and hole.fits(request, offset) }
}

// Whether a span lies inside one of the holes.
pub spec fn FreeList.covers(self, span: Span) -> Bool {
  any hole: Span {
    @has_hole(hole) and hole.start <= span.start and span.end <= hole.end
  }
}

pub fn FreeList.without(self, span: Span) -> FreeList {
  var list = self
  list.remove(span)
  list
}
