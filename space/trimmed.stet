// Lets a search skip the holes that are long enough for a block, but not once it's aligned.
//
// A tree's summaries can't tell those from the ones that fit. So a list that has misled a search
// keeps a second tree for that alignment, in which each hole is trimmed to start at an aligned
// offset. There every hole that's long enough has room.

part of free_list

type Trimmed { alignment: Size, root: Root } where alignment.is_power_of_two()

// A search that tries a branch's worth of leaves in vain takes a few microseconds. Each trimmed
// tree slows every edit, so a list that has some already puts up with more.
inline fn FreeList.max_misses(self) -> Int { row.width * @tree_count() }

pub inline fn FreeList.tree_count(self) -> Int { 1 + @trimmed.size }

// Returns the tree to search for this block.
inline fn FreeList.root_for(self, request: Request) -> read Root {
  at = @trimmed.find_where(other => other.alignment == request.alignment) else return @root
  @trimmed[at].root
}

// Keeps trimmed holes for this block's alignment from now on, unless the list is too short to
// mislead a search.
pub fn FreeList.trim(edit self, request: Request) {
  claim @limit() == (old self).limit() and every byte: Int { @has(byte) == (old self).has(byte) }

  is_short = match @root {
    :narrow(root) => root.has_one_level()
    :wide(root) => root.has_one_level()
  }

  if is_short or @trimmed.any(other => other.alignment == request.alignment) { return }
  @trimmed.push(Trimmed(@root, request))
}

fn Trimmed.new(whole: Root, request: Request) -> Trimmed {
  proved require whole.is_valid()
  claim result.is_true_to(whole)

  root = Root.empty(is_narrow: whole is :narrow(_))
  var trimmed = Trimmed { alignment: request.alignment, root }, at: Size = 0
  while at < span.beyond.start {
    invariant trimmed.is_part_of(whole)
      and every place: Span { place.start >= at or trimmed.keeps(whole, place) }

    hole = whole.hole_after(at)
    if hole == span.beyond { break }
    trimmed.include(proof_only(whole), hole)
    at = hole.end
  }

  trimmed
}

// Returns the lowest aligned offset at or above this one.
fn Trimmed.round_up(self, offset: Size) -> Size {
  claim result >= offset
  claim every other: Size { other < offset or other % @alignment != 0 or other >= result }

  span.everywhere.lowest_fit(Request { size: 1, alignment: @alignment }, offset)
    else span.beyond.start
}

// Adds one of the whole list's holes, some of which it may have already.
fn Trimmed.include(edit self, whole: ProofOnly<Root>, hole: Span) {
  proved require whole.is_valid() and @is_part_of(whole) and whole.is_hole(hole)
  claim @is_part_of(whole) and @alignment == old @alignment
  claim every byte: Size { @root.has(byte) or not (old @root).has(byte) }
  claim every place: Span {
    place.end <= hole.start or place.start >= hole.end or @keeps(whole, place)
  }

  prove whole.has(hole.end - 1)
  @root.include(Span { start: @round_up(hole.start), end: hole.end })
}

// The bytes from the span up to the next aligned offset are no longer any use either.
fn follow_removal(
  edit all: [Trimmed],
  whole: ProofOnly<Root>,
  before: ProofOnly<Root>,
  span: Span,
) {
  proved require span.start < span.end and whole.limit() == before.limit()
  proved require every byte: Size { whole.has(byte) == (before.has(byte) and not span.has(byte)) }
  proved require every trimmed in all { trimmed.is_true_to(before) }
  claim every trimmed in all { trimmed.is_true_to(whole) }

  for at in 0..all.size {
    invariant every i in 0..all.size {
      all[i].is_true_to(if i < at { whole } else { before })
    }

    spec earlier = all[at]
    useless = Span { start: span.start, end: all[at].round_up(span.end) }
    _ = all[at].root.exclude(useless)
    proof removal_was_followed(all[at], earlier, whole, before, span, useless)
  }
}

fn follow_addition(edit all: [Trimmed], whole: Root, before: ProofOnly<Root>, span: Span) {
  proved require whole.is_valid() and span.start < span.end and whole.limit() == before.limit()
  proved require every byte: Size { whole.has(byte) == (before.has(byte) or span.has(byte)) }
  proved require every trimmed in all { trimmed.is_true_to(before) }
  claim every trimmed in all { trimmed.is_true_to(whole) }

  hole = whole.hole_after(span.start)
  prove whole.has(span.start) and hole.start <= span.start and span.end <= hole.end
  for at in 0..all.size {
    invariant every i in 0..all.size {
      all[i].is_true_to(if i < at { whole } else { before })
    }

    all[at].include(proof_only(whole), hole)
  }
}

// The rest is only for proofs.

spec fn Trimmed.is_true_to(self, whole: Root) -> Bool {
  opaque

  @is_part_of(whole) and every place: Span { @keeps(whole, place) }
}

spec fn Trimmed.is_part_of(self, whole: Root) -> Bool {
  @root.is_valid()
    and @root.limit() == whole.limit()
    and every byte: Size { whole.has(byte) or not @root.has(byte) }
}

// If the place is aligned, and free in the whole list, then it's free here too.
spec fn Trimmed.keeps(self, whole: Root, place: Span) -> Bool {
  place.start % @alignment != 0 or not whole.has_all(place) or @root.has_all(place)
}

proof fn removal_was_followed(
  trimmed: Trimmed,
  earlier: Trimmed,
  whole: Root,
  before: Root,
  span: Span,
  useless: Span,
) {
  require earlier.is_true_to(before), trimmed.alignment == earlier.alignment
  require trimmed.root.is_valid(), trimmed.root.limit() == whole.limit()
  require useless.start == span.start < span.end <= useless.end
  require every offset in span.end..useless.end { offset % trimmed.alignment != 0 }
  require every byte: Size { whole.has(byte) == (before.has(byte) and not span.has(byte)) }
  require every byte: Size {
    trimmed.root.has(byte) == (earlier.root.has(byte) and not useless.has(byte))
  }

  claim trimmed.is_true_to(whole)

  prove every place: Span { trimmed.keeps(whole, place) }
}

proof fn trimming_loses_no_room(list: FreeList, request: Request) {
  spec root = list.root_for(request)
  claim root.is_valid() and every byte: Size { list.has(byte) or not root.has(byte) }
  claim every offset: Size {
    list.has_room(request, offset)
      == (offset % request.alignment == 0
        and every byte in offset..offset + request.size { root.has(byte) })
  }

  prove every offset: Size {
    if list.has_room(request, offset) {
      every byte in offset..offset + request.size { root.has(byte) }
    }
  } by {
    if list.has_room(request, offset)
        and list.trimmed.find_where(other => other.alignment == request.alignment) is some(at) {
      prove list.has(offset + request.size - 1)
      place = Span { start: offset, end: offset + request.size }
      prove list.trimmed[at].keeps(list.root, place) and list.root.has_all(place)
    }
  }
}
