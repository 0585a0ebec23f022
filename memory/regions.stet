// The bytes of every node. A page takes memory only once it's written, so that a simulation can
// have many more bytes than the machine that it runs on. The other pages read as zeros.

part moving

import ./page_set { PageSet }
import ../space/span { Span }
import ../space/teams { is_ascending }

const page_size = 2048
const cache_line_size = 64

// Past this many bytes, the processor sees where a copy is going without being told.
const prefetched_size = 1024

// Nodes tend to write at the same offsets, so this many in a row share each entry of the page
// table.
const group_size = 16

// `table` is a hash table, whose size is a power of two, and which is at most half full. The
// written pages are all in `frames`, which the system can then map with huge pages.
pub type Regions {
  table: List<Entry> = [Entry {}],
  entry_count: Size = 0,
  frames: List<u8> = [],
  written: PageSet = PageSet(),  // The pages that have frames.
  spare_frames: List<u32> = [],  // The frames that no page has.
}
  claim is_hash_table(@table)

  // Each page's frame is inside `frames`, and no two pages have the same one.
  claim @frames.size % page_size == 0 and every node: Size {
    every page: Size { number_of(@table, node, page) * page_size <= @frames.size }
  }

  claim has_separate_frames(@table)

  // A search of `written` misses no page that has a frame.
  claim every node: Size {
    every page: Size {
      number_of(@table, node, page) == 0 or @written.has((node, page))
    }
  }

  // Each spare frame is inside `frames`, is listed once, and is no page's.
  claim every at, number in @spare_frames {
    0 < Int(number) * page_size <= @frames.size
      and is_unused(@table, number)
      and every before in 0..at { @spare_frames[before] != number }
  }

// One page of a group of nodes. Frames are numbered from 1, and 0 means that a node has none.
type Entry { page: Int = no_page, group: Size = 0, frames: [u32; group_size] = [0; group_size] }

const no_page = -1

fn Entry.has_frames(self) -> Bool { @frames.any(number => number != 0) }

type Page = [u8; page_size]

const blank_page: Page = [0; page_size]

pub fn Regions.new() -> Regions {
  claim every node: Size {
    every byte: Size { result.byte_at(node, byte) == 0 }
  }

  Regions {}
}

pub inline fn Regions.put(edit self, node: Size, offset: Size, bytes: [u8]) {
  claim @is_written(old self, node, offset, bytes)

  var done: Size = 0
  while done < bytes.size {
    invariant done <= bytes.size and @is_written(old self, node, offset, bytes[..done])

    piece = piece_at(offset + done, bytes.size - done)
    start = (@frame_of(node, piece.page) else @add_frame(node, piece.page)) + piece.start
    for line in 0..min(piece.size + cache_line_size - 1, prefetched_size) by cache_line_size {
      @frames.prefetch(start + line)
    }

    @frames[start..start + piece.size].copy_from(bytes[done..done + piece.size])
    done += piece.size
  }
}

pub inline fn Regions.get(self, node: Size, offset: Size, edit into: [u8]) {
  claim every at in 0..into.size { into[at] == @byte_at(node, offset + at) }

  var done: Size = 0
  while done < into.size {
    piece = piece_at(offset + done, into.size - done)
    edit target = into[done..done + piece.size]
    if @frame_of(node, piece.page) is some(frame) {
      target.copy_from(@frames[frame + piece.start..frame + piece.start + piece.size])
    } else {
      target.fill(0)
    }

    done += piece.size
  }
}

// Returns where a page's bytes start in `frames`, if it has been written.
inline fn Regions.frame_of(self, node: Size, page: Size) -> Size? {
  spec known = number_of(@table, node, page)
  claim if result is some(start) {
    known > 0 and start == (known - 1) * page_size
  } else {
    known == 0
  }

  number = @table[position_in(@table, node / group_size, page)].frames[node % group_size]
  if number == 0 { none } else { (Int(number) - 1) * page_size }
}

// Returns the position of a page's entry, or else of the empty one where it would go.
inline fn position_in(table: [Entry], group: Size, page: Size) -> Int {
  proved require is_hash_table(table)
  claim 0 <= result < table.size and is_reached(table, group, page, result)
  claim table[result].is_for(group, page)
    or (table[result].page == no_page and not table.any(entry => entry.is_for(group, page)))

  var at = home_of(table.size, group, page)
  while (table[at].page != page or table[at].group != group) and table[at].page != no_page {
    // The search has passed only other pages' entries, so it's still on the way to this one's.
    invariant 0 <= at < table.size and is_reached(table, group, page, at)

    at = (at + 1) & (table.size - 1)
  }

  at
}

// Returns where the search for a page's entry starts.
inline fn home_of(table_size: Size, group: Size, page: Size) -> Int {
  claim result >= 0 and (result < table_size or table_size == 0)

  mixed = u64(page) *% 0xd6e8_feb8_6659_fd93
  hash = ((mixed ^ (mixed >> 32)) +% u64(group)) *% 0x9e37_79b9_7f4a_7c15
  Int(hash.mul_high(u64(table_size)))
}

// Gives a page a frame of zeros, and returns where that starts.
fn Regions.add_frame(edit self, node: Size, page: Size) -> Size {
  proved require number_of(@table, node, page) == 0
  claim result == (number_of(@table, node, page) - 1) * page_size
  claim every other: Size {
    every byte: Size { @byte_at(other, byte) == (old self).byte_at(other, byte) }
  }

  number = @unused_frame()
  if 2 * (@entry_count + 1) > @table.size {
    @entry_count = @table.count(entry => entry.has_frames())
    @table = rebuilt(@table, is_larger: 4 * (@entry_count + 1) > @table.size)
  }

  spec before = @table
  group = node / group_size
  at = position_in(@table, group, page)
  edit entry = @table[at]
  if entry.page == no_page {
    entry = Entry { page, group }
    @entry_count += 1
  }

  entry.frames[node % group_size] = number
  proof entry_was_set(@table, before, at, group, page)
  prove every other: Size {
    every other_page: Size {
      number_of(@table, other, other_page)
        == if other == node and other_page == page {
          Int(number)
        } else {
          number_of(old @table, other, other_page)
        }
    }
  }

  @written.add(node, page)
  (Int(number) - 1) * page_size
}

// Returns the number of a frame of zeros that no page has.
inline fn Regions.unused_frame(edit self) -> u32 {
  claim identical(self, Regions { ..old self, frames: @frames, spare_frames: @spare_frames })
  claim 0 < Int(result) * page_size <= @frames.size
    and is_unused(@table, result)
    and not @spare_frames.has(result)
  claim every at in (Int(result) - 1) * page_size..Int(result) * page_size { @frames[at] == 0 }
  claim every node: Size {
    every byte: Size { @byte_at(node, byte) == (old self).byte_at(node, byte) }
  }

  number = @spare_frames.pop() else {
    @frames.grow_by(page_size, 0)
    return u32(@frames.size / page_size)
  }

  @frames[(Int(number) - 1) * page_size..Int(number) * page_size].fill(0)
  number
}

// Takes away a page's frame, so that it reads as zeros.
fn Regions.drop_frame(edit self, node: Size, page: Size) {
  proved require number_of(@table, node, page) > 0
  claim every other: Size {
    every byte: Size {
      @byte_at(other, byte)
        == if other == node and byte / page_size == page {
          0
        } else {
          (old self).byte_at(other, byte)
        }
    }
  }

  at = position_in(@table, node / group_size, page)
  @spare_frames.push(replace(edit @table[at].frames[node % group_size], 0))
  proof entry_was_set(@table, old @table, at, node / group_size, page)
  @written.remove(node, page)
}

// Returns a table of the same size or twice that, without the entries whose frames have all gone.
fn rebuilt(table: [Entry], is_larger: Bool) -> List<Entry> {
  proved require is_hash_table(table)
  claim is_hash_table(result)
  claim every node: Size {
    every page: Size {
      number_of(result, node, page) == number_of(table, node, page)
    }
  }

  var fresh = List.filled(if is_larger { 2 * table.size } else { table.size }, Entry {})
  for entry in table {
    if not entry.has_frames() { continue }
    at = position_in(fresh, entry.group, entry.page)
    fresh[at] = entry
  }

  fresh
}

// The part of a transfer that's in one page.
type Piece { page: Size, start: Size, size: Size }

inline fn piece_at(offset: Size, remaining: Size) -> Piece {
  start = offset % page_size
  Piece { page: offset / page_size, start, size: min(remaining, page_size - start) }
}

// The rest is only for proofs.

// What a node's region holds at an offset.
pub spec fn Regions.byte_at(self, node: Size, offset: Int) -> Int {
  number = number_of(@table, node, offset / page_size)
  if number == 0 {
    0
  } else {
    @frames.get((number - 1) * page_size + offset % page_size) else 0
  }
}

// Whether these bytes are now at this offset of this node, and nothing else has changed.
pub spec fn Regions.is_written(self, before: Regions, node: Int, offset: Int, bytes: [u8]) -> Bool {
  every other: Size {
    every byte: Size {
      @byte_at(other, byte)
        == if other == node and offset <= byte < offset + bytes.size {
          bytes[byte - offset]
        } else {
          before.byte_at(other, byte)
        }
    }
  }
}

spec fn is_unused(table: [Entry], number: Int) -> Bool {
  every node: Size {
    every page: Size { number_of(table, node, page) != number }
  }
}

spec fn Entry.is_for(self, group: Int, page: Int) -> Bool { @page == page and @group == group }

// A page's frame number, found by looking through the whole table.
spec fn number_of(table: [Entry], node: Size, page: Int) -> Int {
  opaque

  claim result >= 0

  at = table.find_where(entry => entry.is_for(node / group_size, page)) else return 0
  table[at].frames[node % group_size]
}

spec fn has_separate_frames(table: [Entry]) -> Bool {
  every a: (Size, Size) {
    every b: (Size, Size) {
      a == b
        or number_of(table, a.0, a.1) == 0
        or number_of(table, a.0, a.1) != number_of(table, b.0, b.1)
    }
  }
}

// Whether a search for this page gets as far as `end`, since only other pages' entries come before.
spec fn is_reached(table: [Entry], group: Size, page: Size, end: Int) -> Bool {
  require table.size <= Size.largest()

  home = home_of(table.size, group, page)
  every at in 0..table.size {
    is_before = if home <= end { home <= at < end } else { at >= home or at < end }
    not is_before or (table[at].page != no_page and not table[at].is_for(group, page))
  }
}

// A search finds each entry, and no page has two.
spec fn is_hash_table(table: [Entry]) -> Bool {
  table.size <= Size.largest() and table.size.is_power_of_two() and every at, entry in table {
    if entry.page == no_page {
      every number in entry.frames { number == 0 }
    } else {
      0 <= entry.page <= Size.largest()
        and is_reached(table, entry.group, entry.page, at)
        and every other in 0..at { not table[other].is_for(entry.group, entry.page) }
    }
  }
}

// An entry can go where the search for it ends.
proof fn entry_was_set(table: [Entry], before: [Entry], at: Int, group: Size, page: Size) {
  require is_hash_table(before),
    0 <= at < table.size == before.size,
    is_reached(before, group, page, at)
  require before[at].is_for(group, page)
    or (before[at].page == no_page and not before.any(entry => entry.is_for(group, page)))
  require table[at].is_for(group, page),
    every other in 0..table.size { other == at or table[other] == before[other] }
  claim is_hash_table(table)
  claim every node: Size {
    every other_page: Size {
      if node / group_size == group and other_page == page {
        number_of(table, node, page) == table[at].frames[node % group_size]
          and number_of(before, node, page) == before[at].frames[node % group_size]
      } else {
        number_of(table, node, other_page) == number_of(before, node, other_page)
      }
    }
  }
}
