// The bytes of every node. A page takes memory only once it's written, so that a simulation can
// have many more bytes than the machine that it runs on. The other pages read as zeros.

import hint

const page_size = 2048
const cache_line_size = 64

// Past this many bytes, the processor sees where a copy is going without being told.
const prefetched_size = 1024

// All the written pages are in one list, which the system can then map with huge pages.
pub type Regions { tables: List<PageTable>, frames: List<u8> = [] }

// A hash table of one node's written pages. Its size is a power of two, and it's never full.
type PageTable { entries: List<Entry> = [Entry {}], count: Size = 0 }

// `frame` is where the page's bytes start in `frames`.
type Entry { page: Int = no_page, frame: Size = 0 }

const no_page = -1

pub fn Regions.new(node_count: Size) -> Regions {
  Regions { tables: List.filled(node_count, PageTable {}) }
}

pub inline fn Regions.put(edit self, node: Size, offset: Size, bytes: [u8]) {
  edit table = @tables[node]
  var done: Size = 0
  while done < bytes.size {
    piece = piece_at(offset + done, bytes.size - done)
    start = (table.frame_of(piece.page) else table.add(piece.page, edit @frames)) + piece.start
    for line in 0..min(piece.size + cache_line_size - 1, prefetched_size) by cache_line_size {
      @frames.prefetch(start + line)
    }

    @frames[start..start + piece.size].copy_from(bytes[done..done + piece.size])
    done += piece.size
  }
}

pub inline fn Regions.get(self, node: Size, offset: Size, edit into: [u8]) {
  table = @tables[node]
  var done: Size = 0
  while done < into.size {
    piece = piece_at(offset + done, into.size - done)
    edit target = into[done..done + piece.size]
    if table.frame_of(piece.page) is some(frame) {
      target.copy_from(@frames[frame + piece.start..frame + piece.start + piece.size])
    } else {
      target.fill(0)
    }

    done += piece.size
  }
}

inline fn PageTable.frame_of(self, page: Size) -> Size? {
  entry = @entries[@position_for(page)]
  if entry.page == page { entry.frame } else { none }
}

// Returns the position of the page's entry, or else of the empty one where it would go.
inline fn PageTable.position_for(self, page: Size) -> Int {
  mask = @entries.size - 1
  var at = Int((u64(page) *% 0x9e37_79b9_7f4a_7c15).mul_high(u64(@entries.size)))
  while @entries[at].page != page and @entries[at].page != no_page { at = (at + 1) & mask }
  at
}

// Gives a new page a frame of zeros, and returns that.
fn PageTable.add(edit self, page: Size, edit frames: List<u8>) -> Size {
  hint.no_inline()
  @count += 1
  if 4 * @count > 3 * @entries.size {
    for entry in replace(edit @entries, List.filled(2 * @entries.size, Entry {})) {
      if entry.page != no_page { @entries[@position_for(entry.page)] = entry }
    }
  }

  frame = frames.size
  frames.grow_by(page_size, 0)
  @entries[@position_for(page)] = Entry { page, frame }
  frame
}

// The part of a transfer that's in one page.
type Piece { page: Size, start: Size, size: Size }

inline fn piece_at(offset: Size, remaining: Size) -> Piece {
  start = offset % page_size
  Piece { page: offset / page_size, start, size: min(remaining, page_size - start) }
}
