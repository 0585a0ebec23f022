// The bytes of every node. A page takes memory only once it's written, so that a simulation can
// have many more bytes than the machine that it runs on. The other pages read as zeros.

const page_size = 2048
const cache_line_size = 64

// Past this many bytes, the processor sees where a copy is going without being told.
const prefetched_size = 1024

// Nodes tend to write at the same offsets, so this many in a row share each entry of the page
// table.
const group_size = 16

// `table` is a hash table, whose size is a power of two, and which is at most half full. The
// written pages are all in `frames`, which the system can then map with huge pages.
pub type Regions { table: List<Entry> = [Entry {}], entry_count: Size = 0, frames: List<u8> = [] }

// One page of a group of nodes. Frames are numbered from 1, and 0 means that a node has none.
type Entry { page: Int = no_page, group: Size = 0, frames: [u32; group_size] = [0; group_size] }

const no_page = -1

pub fn Regions.new() -> Regions { Regions {} }

pub inline fn Regions.put(edit self, node: Size, offset: Size, bytes: [u8]) {
  var done: Size = 0
  while done < bytes.size {
    piece = piece_at(offset + done, bytes.size - done)
    start = (@frame_of(node, piece.page) else @add_frame(node, piece.page)) + piece.start
    for line in 0..min(piece.size + cache_line_size - 1, prefetched_size) by cache_line_size {
      @frames.prefetch(start + line)
    }

    @frames[start..start + piece.size].copy_from(bytes[done..done + piece.size])
    done += piece.size
  }
}

pub inline fn Regions.get(self, node: Size, offset: Size, edit into: [u8]) {
  var done: Size = 0
  while done < into.size {
    piece = piece_at(offset + done, into.size - done)
    edit target = into[done..done + piece.size]
    if @frame_of(node, piece.page) is some(frame) {
      target.copy_from(@frames[frame + piece.start..frame + piece.start + piece.size])
    } else {
      target.fill(0)
    }

    done += piece.size
  }
}

// Returns where a page's bytes start in `frames`, if it has been written.
inline fn Regions.frame_of(self, node: Size, page: Size) -> Size? {
  number = @table[position_in(@table, node / group_size, page)].frames[node % group_size]
  if number == 0 { none } else { (Int(number) - 1) * page_size }
}

// Returns the position of a page's entry, or else of the empty one where it would go.
inline fn position_in(table: [Entry], group: Size, page: Size) -> Int {
  mixed = u64(page) *% 0xd6e8_feb8_6659_fd93
  hash = ((mixed ^ (mixed >> 32)) +% u64(group)) *% 0x9e37_79b9_7f4a_7c15
  var at = Int(hash.mul_high(u64(table.size)))
  while (table[at].page != page or table[at].group != group) and table[at].page != no_page {
    at = (at + 1) & (table.size - 1)
  }

  at
}

// Gives a page a frame of zeros, and returns where that starts.
fn Regions.add_frame(edit self, node: Size, page: Size) -> Size {
  if 2 * (@entry_count + 1) > @table.size {
    for entry in replace(edit @table, List.filled(2 * @table.size, Entry {})) {
      if entry.page != no_page { @table[position_in(@table, entry.group, entry.page)] = entry }
    }
  }

  group = node / group_size
  edit entry = @table[position_in(@table, group, page)]
  if entry.page == no_page {
    entry = Entry { page, group }
    @entry_count += 1
  }

  @frames.grow_by(page_size, 0)
  entry.frames[node % group_size] = u32(@frames.size / page_size)
  @frames.size - page_size
}

// The part of a transfer that's in one page.
type Piece { page: Size, start: Size, size: Size }

inline fn piece_at(offset: Size, remaining: Size) -> Piece {
  start = offset % page_size
  Piece { page: offset / page_size, start, size: min(remaining, page_size - start) }
}
