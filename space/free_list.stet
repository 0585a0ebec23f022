// A region's holes, in order of offset. Two holes never touch, since freeing joins them.

part trimmed

import ./row { Entry }
import ./span { Request, Span, are_apart, covers }
import ./tree { Run, Tree }

pub type FreeList { root: Root, trimmed: List<Trimmed> = [] }
  claim @root.is_valid()
  claim every trimmed in @trimmed { trimmed.is_true_to(@root) }

// A region of under 4 GiB has 32-bit offsets, which take half the cache and half the comparisons.
type Root = narrow(Tree<u32>) | wide(Box<Tree<Int>>)

// Returns the free list of an unused region.
pub fn FreeList.new(size: Size) -> FreeList {
  claim size <= result.limit()
  claim every byte: Size { result.has(byte) == (byte < size) }

  var list = FreeList.full(size)
  if size > 0 { list.add(Span { start: 0, end: size }) }
  list
}

// Returns the free list of a region with no holes.
pub fn FreeList.full(size: Size) -> FreeList {
  claim size <= result.limit()
  claim every byte: Size { not result.has(byte) }

  FreeList { root: Root.empty(is_narrow: size < tree.marker<u32>()) }
}

fn Root.empty(is_narrow: Bool) -> Root {
  claim result.is_valid() and (result is :narrow(_)) == is_narrow
  claim every byte: Size { not result.has(byte) }

  if is_narrow { :narrow(Tree()) } else { :wide(Box.of(Tree())) }
}

// Returns the lowest hole where the block fits at or above `from`. Its start may be trimmed to the
// block's alignment.
//
// Each search sets `was_misled` if it tried many holes that were too short once aligned. The caller
// should then `trim` the list.
pub inline fn FreeList.first_hole(
  self,
  request: Request,
  from: Size,
  edit was_misled: Bool,
) -> Span? {
  claim if result is some(hole) {
    @is_first_fit(hole, request, from)
  } else {
    @is_full_from(request, from)
  }

  cursor = try @cursor_from(request, from, edit was_misled)
  proof cursor_has_first_fit(self, cursor, cursor.hole(), request, from)
  cursor.hole()
}

// Returns the lowest offset, at or above `from`, where the block fits.
pub inline fn FreeList.lowest_fit(
  self,
  request: Request,
  from: Size,
  edit was_misled: Bool,
) -> Size? {
  claim if result is some(offset) { offset >= from and @has_room(request, offset) }
  claim every other: Size {
    if other >= from and @has_room(request, other) { result is some(offset) and offset <= other }
  }

  (try @first_hole(request, from, edit was_misled)).lowest_fit(request, from)
}

// A hole, and its place in a leaf. A search that moves on by a short way can carry on there, and
// needn't start from the root.
pub type Cursor = narrow(Run<u32>) | wide(Run<Int>)

// Returns a cursor at the hole that `first_hole` finds.
pub inline fn FreeList.cursor_from(
  self,
  request: Request,
  from: Size,
  edit was_misled: Bool,
) -> Cursor? {
  claim if result is some(cursor) {
    @is_followed_by(cursor, request, from)
      and any hole: Span { cursor.starts_with(hole, request, from) }
  } else {
    @is_full_from(request, from)
  }

  proof room_is_in_one_hole(self, request)
  var misses = 0
  found = match @root_for(request) {
    :narrow(root) => root.run_from(request, from, edit misses).map(run => Cursor.narrow(run))
    :wide(root) => root.run_from(request, from, edit misses).map(run => Cursor.wide(run))
  }

  if misses > @max_misses() { was_misled = true }
  found
}

pub inline fn Cursor.hole(self) -> Span {
  match self {
    :narrow(run) => run.first()
    :wide(run) => run.first()
  }
}

// Moves on to the leaf's first hole where the same block fits at or above `from`, and returns it.
pub inline fn Cursor.skip_to_fit(edit self, request: Request, from: Size) -> Span? {
  claim if result is some(hole) { @starts_with(hole, request, from) }
  claim @is_rest_of(old self, request, from)

  match edit self {
    :narrow(run) => run.skip_to_fit(request, from)
    :wide(run) => run.skip_to_fit(request, from)
  }
}

// Returns the highest offset where the block fits and ends at or below `ceiling`.
pub inline fn FreeList.highest_fit(
  self,
  request: Request,
  ceiling: Size,
  edit was_misled: Bool,
) -> Size? {
  claim if result is some(offset) {
    offset + request.size <= ceiling and @has_room(request, offset)
  }

  claim every other: Size {
    if other + request.size <= ceiling and @has_room(request, other) {
      result is some(offset) and offset >= other
    }
  }

  proof room_is_in_one_hole(self, request)
  var misses = 0
  found = match @root_for(request) {
    :narrow(root) => root.highest_fit(request, ceiling, edit misses)
    :wide(root) => root.highest_fit(request, ceiling, edit misses)
  }

  if misses > @max_misses() { was_misled = true }
  found
}

// Returns the lowest hole that ends above `offset`, or else `span.beyond`.
pub inline fn FreeList.hole_after(self, offset: Size) -> Span {
  claim result == span.beyond or (result.start < result.end and offset < result.end)
  claim @has_all(result) and not @has(result.end)
  claim every byte in offset..result.start { not @has(byte) }

  @root.hole_after(offset)
}

inline fn Root.hole_after(self, offset: Size) -> Span {
  proved require @is_valid()
  claim result == span.beyond or (offset < result.end and @is_hole(result))
  claim every byte in offset..result.start { not @has(byte) }

  match self {
    :narrow(root) => root.hole_after(offset)
    :wide(root) => root.hole_after(offset)
  }
}

pub inline fn FreeList.prefetch(self) {
  match @root {
    :narrow(root) => root.prefetch()
    :wide(root) => root.prefetch()
  }
}

pub fn FreeList.is_free(self, span: Span) -> Bool {
  claim if span.start < span.end { result == @has_all(span) }

  hole = @hole_after(span.start)
  hole.start <= span.start and span.end <= hole.end
}

// Returns the first stretch that's in use, from the start of the place up to the next hole, unless
// the place is all free.
pub fn FreeList.first_used(self, place: Span) -> Span? {
  claim if place.start < place.end { (result is none) == @has_all(place) }
  claim if result is some(used) {
    place.start <= used.start <= used.end
      and (every byte in place.start..used.start { @has(byte) })
      and every byte in used.start..used.end { not @has(byte) }
  }

  hole = @hole_after(place.start)
  if hole.start > place.start { return Span { start: place.start, end: hole.start } }
  if hole.end >= place.end { return none }
  Span { start: hole.end, end: @hole_after(hole.end).start }
}

// The same, but the stretch goes all the way down to the hole before it.
pub fn FreeList.whole_used(self, place: Span) -> Span? {
  claim if place.start < place.end { (result is none) == @has_all(place) }
  claim if result is some(used) {
    every byte in used.start..used.end { not @has(byte) }
  }

  used = try @first_used(place)
  var was_misled = false
  last_free = @highest_fit(span.one_byte, used.start, edit was_misled)
    else return Span { ..used, start: 0 }
  Span { ..used, start: last_free + 1 }
}

pub fn FreeList.holes(self) -> List<Span> {
  claim are_apart(result)
  claim every byte: Size { covers(result, byte) == @has(byte) }

  var holes = List<Span>()
  match @root {
    :narrow(root) => root.collect(edit holes)
    :wide(root) => root.collect(edit holes)
  }

  prove every entry: Entry {
    if @root.has_entry(entry) and entry.start < entry.end {
      holes.has(Span { start: entry.start, end: entry.end })
    }
  }

  holes
}

// Marks a span as used. It has to be free.
pub inline fn FreeList.remove(edit self, span: Span) {
  require span.size() > 0
  claim @limit() == (old self).limit() and (old self).has_all(span)
  claim every byte: Size { @has(byte) == ((old self).has(byte) and not span.has(byte)) }

  @root.remove(span)
  if not @trimmed.is_empty() {
    follow_removal(edit @trimmed, proof_only(@root), proof_only(old @root), span)
  }
}

simd fn Root.remove(edit self, span: Span) {
  proved require @is_valid() and span.start < span.end
  claim @is_valid() and @limit() == (old self).limit() and (old self).has_all(span)
  claim every byte: Size { @has(byte) == ((old self).has(byte) and not span.has(byte)) }

  match edit self {
    :narrow(root) => root.remove(span)
    :wide(root) => root.remove(span)
  }
}

// Marks whatever is free in a span as used, and returns whether any of it was free.
pub inline fn FreeList.exclude(edit self, span: Span) -> Bool {
  claim @limit() == (old self).limit()
  claim every byte: Size { @has(byte) == ((old self).has(byte) and not span.has(byte)) }
  claim result or every byte in span.start..span.end { not (old self).has(byte) }

  has_changed = @root.exclude(span)
  if has_changed and not @trimmed.is_empty() {
    follow_removal(edit @trimmed, proof_only(@root), proof_only(old @root), span)
  }

  has_changed
}

simd fn Root.exclude(edit self, span: Span) -> Bool {
  proved require @is_valid()
  claim @is_valid() and @limit() == (old self).limit()
  claim every byte: Size { @has(byte) == ((old self).has(byte) and not span.has(byte)) }
  claim if result {
    span.start < span.end
  } else {
    every byte in span.start..span.end { not (old self).has(byte) }
  }

  var at = span.start
  while at < span.end {
    invariant @is_valid() and @limit() == (old self).limit()
    invariant every byte: Size {
      @has(byte) == ((old self).has(byte) and not span.start <= byte < at)
    }

    free = @hole_after(at).overlap(span)
    if free.size() <= 0 { break }
    @remove(free)
    at = free.end
  }

  at > span.start
}

// Marks a span as free. It has to be in use.
pub inline fn FreeList.add(edit self, span: Span) {
  require span.size() > 0
  proved require span.end <= @limit()
  proved require every byte in span.start..span.end { not @has(byte) }
  claim @limit() == (old self).limit()
  claim every byte: Size { @has(byte) == ((old self).has(byte) or span.has(byte)) }

  @root.add(span)
  if not @trimmed.is_empty() {
    follow_addition(edit @trimmed, @root, proof_only(old @root), span)
  }
}

simd fn Root.add(edit self, span: Span) {
  proved require @is_valid() and span.start < span.end <= @limit()
  proved require every byte in span.start..span.end { not @has(byte) }
  claim @is_valid() and @limit() == (old self).limit()
  claim every byte: Size { @has(byte) == ((old self).has(byte) or span.has(byte)) }

  match edit self {
    :narrow(root) => root.add(span)
    :wide(root) => root.add(span)
  }
}

// Marks whatever is in use in a span as free.
pub fn FreeList.include(edit self, span: Span) {
  require span.size() > 0
  proved require span.end <= @limit()
  claim @limit() == (old self).limit()
  claim every byte: Size { @has(byte) == ((old self).has(byte) or span.has(byte)) }

  @root.include(span)
  if not @trimmed.is_empty() {
    follow_addition(edit @trimmed, @root, proof_only(old @root), span)
  }
}

simd fn Root.include(edit self, span: Span) {
  proved require @is_valid() and span.end <= @limit()
  claim @is_valid() and @limit() == (old self).limit()
  claim every byte: Size { @has(byte) == ((old self).has(byte) or span.has(byte)) }

  var at = span.start
  while at < span.end {
    invariant @is_valid() and @limit() == (old self).limit() and at >= span.start
    invariant every byte: Size {
      @has(byte) == ((old self).has(byte) or (span.has(byte) and byte < at))
    }

    next = @hole_after(at)
    if at < next.start { @add(Span { start: at, end: min(next.start, span.end) }) }
    at = next.end
  }
}

// The rest is only for proofs. Outside this module, a list stands for the set of its free bytes.

spec fn Root.is_valid(self) -> Bool {
  opaque

  match self {
    :narrow(root) => root.is_valid() and root.is_joined()
    :wide(root) => root.is_valid() and root.is_joined()
  }
}

spec fn Root.has(self, byte: Int) -> Bool {
  opaque

  claim if result and @is_valid() { 0 <= byte < @limit() }

  if @is_valid() and self is :narrow(root) { proof tree.entries_are_apart(root) }
  if @is_valid() and self is :wide(root) { proof tree.entries_are_apart(root) }
  match self {
    :narrow(root) => root.is_free(byte)
    :wide(root) => root.is_free(byte)
  }
}

spec fn Root.has_all(self, span: Span) -> Bool {
  every byte in span.start..span.end { @has(byte) }
}

spec fn Root.is_hole(self, span: Span) -> Bool {
  span.start < span.end and @has_all(span) and not @has(span.start - 1) and not @has(span.end)
}

spec fn Root.limit(self) -> Int {
  if self is :narrow(_) { tree.marker<u32>() - 1 } else { Size.largest() }
}

// Whether a byte is free.
pub spec fn FreeList.has(self, byte: Int) -> Bool {
  opaque

  claim if result { 0 <= byte < @limit() }

  @root.has(byte)
}

pub spec fn FreeList.has_all(self, span: Span) -> Bool {
  every byte in span.start..span.end { @has(byte) }
}

pub spec fn FreeList.has_room(self, request: Request, offset: Int) -> Bool {
  offset % request.alignment == 0 and every byte in offset..offset + request.size { @has(byte) }
}

// No hole can end above this.
pub spec fn FreeList.limit(self) -> Int { @root.limit() }

pub spec fn FreeList.is_full_from(self, request: Request, from: Int) -> Bool {
  every offset: Size { offset < from or not @has_room(request, offset) }
}

// Whether this is the lowest hole where the block fits at or above `from`.
pub spec fn FreeList.is_first_fit(self, hole: Span, request: Request, from: Size) -> Bool {
  @has_all(hole) and hole.lowest_fit(request, from) is not none and every offset: Size {
    if from <= offset < hole.end and @has_room(request, offset) { hole.fits(request, offset) }
  }
}

spec fn Root.has_entry(self, entry: Entry) -> Bool {
  match self {
    :narrow(root) => root.has(entry)
    :wide(root) => root.has(entry)
  }
}

spec fn Root.has_hole_for(self, request: Request, offset: Int) -> Bool {
  match self {
    :narrow(root) => root.has_room(request, offset)
    :wide(root) => root.has_room(request, offset)
  }
}

// The cursor's holes are the list's, and it skips no place for the block at or above `from`.
pub spec fn FreeList.is_followed_by(self, cursor: Cursor, request: Request, from: Int) -> Bool {
  opaque

  match @root_for(request) {
    :narrow(root) => cursor is :narrow(run) and root.is_followed_by(run, request, from)
    :wide(root) => cursor is :wide(run) and root.is_followed_by(run, request, from)
  }
}

pub spec fn Cursor.starts_with(self, hole: Span, request: Request, from: Size) -> Bool {
  match self {
    :narrow(run) => run.starts_with(hole, request, from)
    :wide(run) => run.starts_with(hole, request, from)
  }
}

pub spec fn Cursor.is_rest_of(self, earlier: Cursor, request: Request, from: Int) -> Bool {
  match self {
    :narrow(run) => earlier is :narrow(whole) and run.is_rest_of(whole, request, from)
    :wide(run) => earlier is :wide(whole) and run.is_rest_of(whole, request, from)
  }
}

pub proof fn cursor_moves_on(
  list: FreeList,
  cursor: Cursor,
  earlier: Cursor,
  request: Request,
  earlier_from: Int,
  from: Int,
) {
  require list.is_followed_by(earlier, request, earlier_from), earlier_from <= from
  require cursor.is_rest_of(earlier, request, from)
  claim list.is_followed_by(cursor, request, from)
}

pub proof fn cursor_has_first_fit(
  list: FreeList,
  cursor: Cursor,
  hole: Span,
  request: Request,
  from: Size,
) {
  require list.is_followed_by(cursor, request, from), cursor.starts_with(hole, request, from)
  claim list.is_first_fit(hole, request, from)

  room_is_in_one_hole(list, request)
  root = list.root_for(request)
  prove root.has_entry(tree.entry_of(hole)) and root.has_all(hole)
  prove every offset: Size {
    if from <= offset < hole.end and root.has_hole_for(request, offset) {
      hole.fits(request, offset)
    }
  }
}

// Holes don't touch, so a block whose bytes are all free is inside one of them.
proof fn room_is_in_one_hole(list: FreeList, request: Request) {
  spec root = list.root_for(request)
  claim every offset: Size {
    list.has_room(request, offset) == root.has_hole_for(request, offset)
  }

  trimming_loses_no_room(list, request)
  holes_are_bounded(root)
}

proof fn holes_are_bounded(root: Root) {
  require root.is_valid()
  claim every entry: Entry {
    if root.has_entry(entry) and entry.start < entry.end {
      0 <= entry.start and entry.end <= root.limit() and not root.has(entry.end)
    }
  }
}
