// The bytes of every node. A page takes memory only once it's written, so that a simulation can
// have many more bytes than the machine that it runs on. The other pages read as zeros.

part moving

import ./frames { Frames, Page, blank_page, page_size }
import ./page_table { PageTable }
import ../space/span { Span }
import ../space/teams { is_ascending }

pub type Regions { table: PageTable = PageTable(), frames: Frames = Frames() }
  // Each page's frame is in use, and no two pages have the same one.
  claim every node: Size {
    every page: Size {
      @table.frame_at(node, page) == 0 or @frames.is_in_use(@table.frame_at(node, page))
    }
  }

  claim every a: (Size, Size) {
    every b: (Size, Size) {
      a == b
        or @table.frame_at(a.0, a.1) == 0
        or @table.frame_at(a.0, a.1) != @table.frame_at(b.0, b.1)
    }
  }

pub fn Regions.new() -> Regions {
  claim every node: Size {
    every byte: Size { result.byte_at(node, byte) == 0 }
  }

  Regions {}
}

pub inline fn Regions.put(edit self, node: Size, offset: Size, bytes: [u8]) {
  claim @is_written(old self, node, offset, bytes)

  var done: Size = 0
  while done < bytes.size {
    invariant done <= bytes.size and @is_written(old self, node, offset, bytes[..done])

    piece = piece_at(offset + done, bytes.size - done)
    frame = @table.get(node, piece.page) else @add_frame(node, piece.page)
    @frames.write(frame, piece.start, bytes[done..done + piece.size])
    done += piece.size
  }
}

pub inline fn Regions.get(self, node: Size, offset: Size, edit into: [u8]) {
  claim every at in 0..into.size { into[at] == @byte_at(node, offset + at) }

  var done: Size = 0
  while done < into.size {
    piece = piece_at(offset + done, into.size - done)
    edit target = into[done..done + piece.size]
    if @table.get(node, piece.page) is some(frame) {
      @frames.read(frame, piece.start, edit target)
    } else {
      target.fill(0)
    }

    done += piece.size
  }
}

// Gives a page a frame of zeros, and returns it.
fn Regions.add_frame(edit self, node: Size, page: Size) -> u32 {
  proved require @table.frame_at(node, page) == 0
  claim result > 0 and result == @table.frame_at(node, page)
  claim every other: Size {
    every byte: Size { @byte_at(other, byte) == (old self).byte_at(other, byte) }
  }

  frame = @frames.acquire()
  @table.add(node, page, frame)
  frame
}

// Takes away a page's frame, so that it reads as zeros.
fn Regions.drop_frame(edit self, node: Size, page: Size, frame: u32) {
  proved require frame > 0 and frame == @table.frame_at(node, page)
  claim every other: Size {
    every byte: Size {
      @byte_at(other, byte)
        == if other == node and byte / page_size == page {
          0
        } else {
          (old self).byte_at(other, byte)
        }
    }
  }

  @table.remove(node, page)
  @frames.release(frame)
}

// The part of a transfer that's in one page.
type Piece { page: Size, start: Size, size: Size }

inline fn piece_at(offset: Size, remaining: Size) -> Piece {
  start = offset % page_size
  Piece { page: offset / page_size, start, size: min(remaining, page_size - start) }
}

// The rest is only for proofs.

// What a node's region holds at an offset.
pub spec fn Regions.byte_at(self, node: Size, offset: Int) -> Int {
  frame = @table.frame_at(node, offset / page_size)
  if frame == 0 { 0 } else { @frames.byte_at(frame, offset % page_size) }
}

// Whether these bytes are now at this offset of this node, and nothing else has changed.
pub spec fn Regions.is_written(self, before: Regions, node: Int, offset: Int, bytes: [u8]) -> Bool {
  every other: Size {
    every byte: Size {
      @byte_at(other, byte)
        == if other == node and offset <= byte < offset + bytes.size {
          bytes[byte - offset]
        } else {
          before.byte_at(other, byte)
        }
    }
  }
}
