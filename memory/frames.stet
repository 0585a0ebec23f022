// The memory that written pages are kept in. A frame holds one page, and they're numbered from 1.

pub const page_size = 2048
const cache_line_size = 64

// Past this many bytes, the processor sees where a copy is going without being told.
const prefetched_size = 1024

pub type Page = [u8; page_size]

pub const blank_page: Page = [0; page_size]

// The frames are all in one list, which the system can then map with huge pages.
pub type Frames {
  pub readonly bytes: List<u8> = [],
  pub readonly spare: List<u32> = [],  // Those that no page has.
}
  claim @bytes.size % page_size == 0

  // Each spare frame is inside `bytes`, and is listed once.
  claim every at, frame in @spare {
    0 < Int(frame) * page_size <= @bytes.size and every before in 0..at { @spare[before] != frame }
  }

pub fn Frames.new() -> Frames { Frames {} }

// Returns a frame of zeros that wasn't in use.
pub inline fn Frames.acquire(edit self) -> u32 {
  claim not (old self).is_in_use(result)
  claim every frame: Int {
    @is_in_use(frame) == (frame == result or (old self).is_in_use(frame))
  }

  claim every at in 0..page_size { @byte_at(result, at) == 0 }
  claim every frame: Int {
    every at in 0..page_size {
      not (old self).is_in_use(frame) or @byte_at(frame, at) == (old self).byte_at(frame, at)
    }
  }

  frame = @spare.pop() else {
    @bytes.grow_by(page_size, 0)
    return u32(@bytes.size / page_size)
  }

  @bytes[start_of(frame)..start_of(frame) + page_size].fill(0)
  frame
}

pub inline fn Frames.release(edit self, frame: u32) {
  proved require @is_in_use(frame)
  claim @bytes == old @bytes
  claim every other: Int {
    @is_in_use(other) == (other != frame and (old self).is_in_use(other))
  }

  @spare.push(frame)
}

pub inline fn Frames.write(edit self, frame: u32, at: Size, bytes: [u8]) {
  proved require @is_in_use(frame) and at + bytes.size <= page_size
  claim @is_written(old self, frame, at, bytes)

  start = start_of(frame) + at
  for line in 0..min(bytes.size + cache_line_size - 1, prefetched_size) by cache_line_size {
    @bytes.prefetch(start + line)
  }

  @bytes[start..start + bytes.size].copy_from(bytes)
}

pub inline fn Frames.read(self, frame: u32, at: Size, edit into: [u8]) {
  proved require @is_in_use(frame) and at + into.size <= page_size
  claim every i in 0..into.size { into[i] == @byte_at(frame, at + i) }

  start = start_of(frame) + at
  into.copy_from(@bytes[start..start + into.size])
}

pub inline fn Frames.is_blank(self, frame: u32) -> Bool {
  proved require @is_in_use(frame)
  claim if result {
    every at in 0..page_size { @byte_at(frame, at) == 0 }
  }

  @bytes[start_of(frame)..start_of(frame) + page_size] == blank_page[..]
}

inline fn start_of(frame: u32) -> Int { (Int(frame) - 1) * page_size }

// The rest is only for proofs.

pub spec fn Frames.is_in_use(self, frame: Int) -> Bool {
  0 < frame * page_size <= @bytes.size and every other in @spare { other != frame }
}

pub spec fn Frames.byte_at(self, frame: Int, at: Int) -> Int {
  @bytes.get((frame - 1) * page_size + at) else 0
}

// Whether these bytes are now at this place in this frame, and nothing else has changed.
pub spec fn Frames.is_written(self, before: Frames, frame: Int, start: Int, bytes: [u8]) -> Bool {
  @spare == before.spare and @bytes.size == before.bytes.size and every other: Int {
    every at in 0..page_size {
      @byte_at(other, at)
        == if other == frame and start <= at < start + bytes.size {
          bytes[at - start]
        } else {
          before.byte_at(other, at)
        }
    }
  }
}
