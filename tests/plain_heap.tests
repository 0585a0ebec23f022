// The heap as it was before it was tuned, with a plain list of holes for each node in place of its
// tree. Unlike the model with a flag for each byte, it can have large regions, and counts detours.

import symheap { NoRoom, Span }

pub type PlainHeap {
  pub readonly holes: List<List<Span>>,
  teams: List<List<Int>> = [],
  max_detours: Size,
  written: Map<(Int, Int), u8> = Map(),  // By node and offset.
}

pub fn PlainHeap.new(region_sizes: [Size], max_detours: Size) -> PlainHeap {
  PlainHeap {
    holes: region_sizes.map(size => nonempty([Span { start: 0, end: size }])),
    max_detours,
  }
}

fn nonempty(spans: [Span]) -> List<Span> { spans.filter(span => span.start < span.end) }

pub fn PlainHeap.add_team(edit self, nodes: [Int]) {
  if nodes.size > 1 { @teams.push_unique(nodes.sorted()) }
}

fn PlainHeap.hole_with(self, node: Int, offset: Int, size: Int) -> Span? {
  @holes[node].first_where(hole => hole.start <= offset and offset + size <= hole.end)
}

// The nodes have to be in ascending order.
pub fn PlainHeap.allocate(edit self, nodes: [Int], size: Int, alignment: Int) -> Int {
  var offsets = nodes.flat_map(node => @holes[node].map(hole => hole.start.round_up(alignment)))
  offsets.sort()
  offsets.dedup()

  var nearest = NoRoom { blockers: nodes.map(node => Size(node)), offset: 0 }
  for offset in offsets {
    blockers = nodes.filter(node => @hole_with(node, offset, size) is none)
    if blockers.is_empty() {
      for node in nodes { @use(node, offset, size) }
      return offset
    }

    if blockers.size < nearest.blockers.size {
      nearest = NoRoom { blockers: blockers.map(node => Size(node)), offset }
    }
  }

  fail nearest
}

pub fn PlainHeap.allocate_private(edit self, node: Int, size: Int, alignment: Int) -> Int {
  highest = @highest_fit(node, size, alignment, Size.largest())
    else fail NoRoom { blockers: [node], offset: 0 }
  var chosen = highest, offset = highest
  for _ in 0..=@max_detours {
    ceiling = @shareable_start(node, offset, size) else {
      chosen = offset
      break
    }

    offset = @highest_fit(node, size, alignment, ceiling) else break
  }

  @use(node, chosen, size)
  chosen
}

fn PlainHeap.highest_fit(self, node: Int, size: Int, alignment: Int, ceiling: Int) -> Int? {
  for hole in reverse @holes[node] {
    offset = (min(hole.end, ceiling) - size).floor_div(alignment) * alignment
    if offset >= hole.start { return offset }
  }

  none
}

// Finds the first of the node's innermost teams that could share one of these bytes, and returns
// the start of its lowest common hole that has one.
fn PlainHeap.shareable_start(self, node: Int, offset: Int, size: Int) -> Int? {
  own = @teams.filter(team => team.has(node))
  for team in own {
    if own.any(other => other != team and other.all(member => team.has(member))) { continue }
    var common: List<Span> = [Span { start: 0, end: Size.largest() }]
    for member in team {
      near = @holes[member].filter(hole => hole.start < offset + size and offset < hole.end)
      common = nonempty(common.flat_map(a => near.map(b => overlap(a, b))))
    }

    if common.first() is some(hole) { return hole.start }
  }

  none
}

fn overlap(a: Span, b: Span) -> Span {
  Span { start: max(a.start, b.start), end: min(a.end, b.end) }
}

fn PlainHeap.use(edit self, node: Int, offset: Int, size: Int) {
  hole = @hole_with(node, offset, size) else panic("the place is free")
  at = @holes[node].find(hole) else panic("the hole is the node's")
  rest = [Span { start: hole.start, end: offset }, Span { start: offset + size, end: hole.end }]
  @holes[node].replace_range(at, at + 1, nonempty(rest))
}

pub fn PlainHeap.free(edit self, nodes: [Int], span: Span) {
  for node in nodes {
    edit holes = @holes[node]
    start = holes.first_where(hole => hole.end == span.start)?.start else span.start
    end = holes.first_where(hole => hole.start == span.end)?.end else span.end
    holes.retain(hole => hole.end < start or end < hole.start)
    holes.insert(holes.count(hole => hole.end < start), Span { start, end })
  }
}

// Returns the resized block's offset. A private block has one node, and `is_private`.
pub fn PlainHeap.resize(
  edit self,
  nodes: [Int],
  is_private: Bool,
  span: Span,
  size: Int,
  alignment: Int,
  may_move: Bool,
) -> Int {
  var freed = copy self
  freed.free(nodes, span)
  blockers = nodes.filter(node => freed.hole_with(node, span.start, size) is none)
  offset = if blockers.is_empty() {
    for node in nodes { freed.use(node, span.start, size) }
    span.start
  } else if not may_move {
    fail NoRoom { blockers: blockers.map(node => Size(node)), offset: span.start }
  } else if is_private {
    freed.allocate_private(nodes[0], size, alignment)
  } else {
    freed.allocate(nodes, size, alignment)
  }

  @holes = freed.holes
  kept = min(size, span.size())
  own = @written.filter(((node, at), _) => nodes.has(node) and 0 <= at - span.start < kept)
  @written.retain(((node, at), _) => not (nodes.has(node) and 0 <= at - offset < kept))
  if offset != span.start {
    @written.retain(((node, at), _) => not (nodes.has(node) and span.start <= at < span.end))
  }

  for (node, at), byte in own { @written[(node, at - span.start + offset)] = byte }
  offset
}

// Returns the block's offset. The members have to be in ascending order.
pub fn PlainHeap.hand_over(edit self, nodes: [Int], members: [Int], span: Span) -> Int {
  joining = members.filter(node => not nodes.has(node))
  blockers = joining.filter(node => @hole_with(node, span.start, span.size()) is none)
  if not blockers.is_empty() {
    fail NoRoom { blockers: blockers.map(node => Size(node)), offset: span.start }
  }

  for node in joining { @use(node, span.start, span.size()) }
  @free(nodes.filter(node => not members.has(node)), span)
  span.start
}

pub fn PlainHeap.put(edit self, node: Int, offset: Int, bytes: [u8]) {
  for at, byte in bytes { @written[(node, offset + at)] = byte }
}

pub fn PlainHeap.get(self, node: Int, offset: Int, size: Size) -> List<u8> {
  List.filled_by(size, at => @written.get((node, offset + at)) else 0)
}
