// A region's holes, in order of offset. Two holes never touch, since freeing joins them.

import ./span { Request, Span }
import ./tree { Run, Tree }

// A region of under 4 GiB has 32-bit offsets, which take half the cache and half the comparisons.
pub type FreeList = narrow(Tree<u32>) | wide(Box<Tree<Int>>)

// Returns the free list of an unused region.
pub fn FreeList.new(size: Size) -> FreeList {
  var list = FreeList.full(size)
  if size > 0 { list.add(Span { start: 0, end: size }) }
  list
}

// Returns the free list of a region with no holes.
pub fn FreeList.full(size: Size) -> FreeList {
  if size < tree.marker<u32>() { :narrow(Tree()) } else { :wide(Box.of(Tree())) }
}

// Returns the lowest hole where the block fits at or above `from`.
pub inline fn FreeList.first_hole(self, request: Request, from: Size) -> Span? {
  (try @cursor_from(request, from)).hole()
}

// A hole, and its place in a leaf. A search that moves on by a short way can carry on there, and
// needn't start from the root.
pub type Cursor = narrow(Run<u32>) | wide(Run<Int>)

// Returns a cursor at the hole that `first_hole` finds.
pub inline fn FreeList.cursor_from(self, request: Request, from: Size) -> Cursor? {
  match self {
    :narrow(root) => :narrow(try root.run_from(request, from))
    :wide(root) => :wide(try root.run_from(request, from))
  }
}

pub inline fn Cursor.hole(self) -> Span {
  match self {
    :narrow(run) => run.first()
    :wide(run) => run.first()
  }
}

// Moves on to the leaf's first hole where the same block fits at or above `from`, and returns it.
pub inline fn Cursor.skip_to_fit(edit self, request: Request, from: Size) -> Span? {
  match edit self {
    :narrow(run) => run.skip_to_fit(request, from)
    :wide(run) => run.skip_to_fit(request, from)
  }
}

// Returns the highest offset where the block fits and ends at or below `ceiling`.
pub inline fn FreeList.highest_fit(self, request: Request, ceiling: Size) -> Size? {
  match self {
    :narrow(root) => root.highest_fit(request, ceiling)
    :wide(root) => root.highest_fit(request, ceiling)
  }
}

// Returns the lowest hole that ends above `offset`, or else `span.beyond`.
pub inline fn FreeList.hole_after(self, offset: Size) -> Span {
  match self {
    :narrow(root) => root.hole_after(offset)
    :wide(root) => root.hole_after(offset)
  }
}

pub inline fn FreeList.prefetch(self) {
  match self {
    :narrow(root) => root.prefetch()
    :wide(root) => root.prefetch()
  }
}

pub fn FreeList.is_free(self, span: Span) -> Bool {
  hole = @hole_after(span.start)
  hole.start <= span.start and span.end <= hole.end
}

pub fn FreeList.holes(self) -> List<Span> {
  var holes = List<Span>()
  match self {
    :narrow(root) => root.collect(edit holes)
    :wide(root) => root.collect(edit holes)
  }

  holes
}

// Marks a span as used. It has to be free.
pub simd fn FreeList.remove(edit self, span: Span) {
  require span.size() > 0

  match edit self {
    :narrow(root) => root.remove(span)
    :wide(root) => root.remove(span)
  }
}

// Marks whatever is free in a span as used, and returns whether any of it was free.
pub simd fn FreeList.exclude(edit self, span: Span) -> Bool {
  var at = span.start
  while at < span.end {
    free = @hole_after(at).overlap(span)
    if free.size() <= 0 { break }
    @remove(free)
    at = free.end
  }

  at > span.start
}

// Marks a span as free. It has to be in use.
pub simd fn FreeList.add(edit self, span: Span) {
  require span.size() > 0

  match edit self {
    :narrow(root) => root.add(span)
    :wide(root) => root.add(span)
  }
}

pub spec fn FreeList.is_valid(self) -> Bool {
  match self {
    :narrow(root) => root.is_valid()
    :wide(root) => root.is_valid()
  }
}
