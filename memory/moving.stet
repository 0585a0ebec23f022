// Moves bytes within the regions, in a time that depends on how many pages are written.

part of regions

// Moves each of these nodes' bytes to another offset, where they may overlap the originals, and
// leaves zeros behind.
pub fn Regions.move(edit self, nodes: [Size], from: Size, to: Size, size: Size) {
  require size > 0 and max(from, to) + size <= Size.largest()
  proved require is_ascending(nodes)
  claim @is_moved(old self, nodes, from, to, size)

  // This is what's left behind: the part of the old place that the bytes don't land on.
  vacated = if to < from {
    Span { start: max(from, to + size), end: from + size }
  } else {
    Span { start: from, end: min(from + size, to) }
  }

  var buffer = blank_page
  for at, node in nodes {
    invariant @is_moved(old self, nodes[..at], from, to, size)

    @move_part(node, from, to, size, vacated, edit buffer)
  }
}

// Moves some or all of one node's bytes. `vacated` is what the whole move leaves behind.
//
// This halves the bytes until each part is blank at both offsets, or is bound for one page. So its
// time depends on how many pages are written there, and hardly on the size. Each part clears its
// share of `vacated` as it goes, so that the next can have its frames.
// allow(may-not-terminate): each call has half as many pages, so there are at most 46 levels.
fn Regions.move_part(
  edit self,
  node: Size,
  from: Size,
  to: Size,
  size: Size,
  vacated: Span,
  edit buffer: Page,
) {
  proved require size > 0 and max(from, to) + size <= Size.largest()
  claim @is_part_moved(old self, node, from, to, size, vacated)

  if size > page_size and @is_blank(node, from, size) and @is_blank(node, to, size) { return }
  (first, last) = (to / page_size, (to + size - 1) / page_size)
  if first == last {
    @get(node, from, edit buffer[..size])
    @clear(node, max(from, vacated.start), min(from + size, vacated.end))
    return @put_sparingly(node, to, buffer[..size])
  }

  // The half that leads goes first, so that nothing is overwritten before it's read.
  half = (first + last + 1) / 2 * page_size - to
  if to < from {
    @move_part(node, from, to, half, vacated, edit buffer)
    @move_part(node, from + half, to + half, size - half, vacated, edit buffer)
  } else {
    @move_part(node, from + half, to + half, size - half, vacated, edit buffer)
    @move_part(node, from, to, half, vacated, edit buffer)
  }
}

// Writes zeros from `start` up to `end`, a page at a time.
fn Regions.clear(edit self, node: Size, start: Size, end: Size) {
  claim @is_cleared(old self, node, start, end)

  var at = start
  while at < end {
    invariant start <= at <= max(start, end) and @is_cleared(old self, node, start, at)

    piece = piece_at(at, end - at)
    @put_sparingly(node, at, blank_page[..piece.size])
    at += piece.size
  }
}

// Writes within one page. A page that's left all zero keeps no frame, or else a block would have
// more pages to copy after each move.
fn Regions.put_sparingly(edit self, node: Size, offset: Size, bytes: [u8]) {
  proved require offset % page_size + bytes.size <= page_size
  claim @is_written(old self, node, offset, bytes)

  if bytes != blank_page[..bytes.size] { return @put(node, offset, bytes) }
  page = offset / page_size
  frame = @table.get(node, page) else return
  @frames.write(frame, offset % page_size, bytes)
  if @frames.is_blank(frame) { @drop_frame(node, page, frame) }
}

// Whether none of these bytes is in a page that has been written.
fn Regions.is_blank(edit self, node: Size, offset: Size, size: Size) -> Bool {
  claim identical(@frames, old @frames) and @table.entries == old @table.entries
  claim if result {
    every byte in offset..offset + size { @byte_at(node, byte) == 0 }
  }

  not @table.has_any(node, offset / page_size, (offset + size - 1) / page_size)
}

// The rest is only for proofs.

// Whether each of these nodes now has at `to` the bytes that it had at `from`, and zeros in the
// rest of their old place, and nothing else has changed.
pub spec fn Regions.is_moved(
  self,
  before: Regions,
  nodes: [Size],
  from: Int,
  to: Int,
  size: Int,
) -> Bool {
  every node: Size {
    every byte: Size {
      @byte_at(node, byte)
        == if nodes.has(node) and to <= byte < to + size {
          before.byte_at(node, byte - to + from)
        } else if nodes.has(node) and from <= byte < from + size {
          0
        } else {
          before.byte_at(node, byte)
        }
    }
  }
}

// The same for one part of one node's move. That leaves zeros only where its old place is
// `vacated`, since other parts land on the rest.
spec fn Regions.is_part_moved(
  self,
  before: Regions,
  node: Int,
  from: Int,
  to: Int,
  size: Int,
  vacated: Span,
) -> Bool {
  every other: Size {
    every byte: Size {
      @byte_at(other, byte)
        == if other == node and to <= byte < to + size {
          before.byte_at(other, byte - to + from)
        } else if other == node and from <= byte < from + size and vacated.has(byte) {
          0
        } else {
          before.byte_at(other, byte)
        }
    }
  }
}

// Whether the node now has zeros from `start` up to `end`, and nothing else has changed.
spec fn Regions.is_cleared(self, before: Regions, node: Int, start: Int, end: Int) -> Bool {
  every other: Size {
    every byte: Size {
      @byte_at(other, byte)
        == if other == node and start <= byte < end { 0 } else { before.byte_at(other, byte) }
    }
  }
}
