// Stretches of a region, and the arithmetic of fitting an aligned block into one.

// The bytes from `start` up to, but not including, `end`.
pub data Span { start: Size, end: Size }

pub fn Span.size(self) -> Int { @end - @start }

// Returns the bytes that are in both spans. If there are none, its size is zero or less.
internal fn Span.overlap(self, other: Span) -> Span {
  Span { start: max(@start, other.start), end: min(@end, other.end) }
}

// This includes every region.
pub const everywhere = Span { start: 0, end: 1 << 56 }

// An empty span, at or past the end of every region.
pub const beyond = Span { start: 1 << 56, end: 1 << 56 }

// What a block needs from a hole.
pub data Request { size: Size, alignment: Size } where size > 0 and alignment.is_power_of_two()

pub const one_byte = Request { size: 1, alignment: 1 }

// Returns the bytes that the block would take at this offset.
pub fn Request.at(self, offset: Size) -> Span { Span { start: offset, end: offset + @size } }

// Returns the lowest offset, at or above `from`, where the block fits in this span.
internal fn Span.lowest_fit(self, request: Request, from: Size) -> Size? {
  claim if result is some(offset) { offset >= from and @fits(request, offset) }
  claim every other: Size {
    if other >= from and @fits(request, other) { result is some(offset) and offset <= other }
  }

  mask = request.alignment - 1
  offset = (max(@start, from) + mask) & ~mask
  if offset + request.size <= @end { offset } else { none }
}

// Returns the highest offset where the block fits in this span and ends at or below `ceiling`.
internal fn Span.highest_fit(self, request: Request, ceiling: Size) -> Size? {
  claim if result is some(offset) { offset + request.size <= ceiling and @fits(request, offset) }
  claim every other: Size {
    if other + request.size <= ceiling and @fits(request, other) {
      result is some(offset) and offset >= other
    }
  }

  unaligned = min(@end, ceiling) - request.size
  if unaligned < @start { return none }
  offset = unaligned & ~(request.alignment - 1)
  if offset >= @start { offset } else { none }
}

// Whether a block at this offset would be aligned, and wholly inside the span.
internal spec fn Span.fits(self, request: Request, offset: Int) -> Bool {
  offset % request.alignment == 0 and @start <= offset and offset + request.size <= @end
}

pub spec fn Span.has(self, byte: Int) -> Bool { @start <= byte < @end }

// Each span has a byte, and lies below the later ones.
pub spec fn is_in_order(spans: [Span]) -> Bool {
  every j in 0..spans.size {
    spans[j].start < spans[j].end and every i in 0..j { spans[i].end <= spans[j].start }
  }
}

// The spans are in order, and no two touch.
pub spec fn are_apart(spans: [Span]) -> Bool {
  every j in 0..spans.size {
    spans[j].start < spans[j].end and every i in 0..j { spans[i].end < spans[j].start }
  }
}

pub spec fn covers(spans: [Span], byte: Int) -> Bool {
  any span in spans { span.has(byte) }
}
