// Says which frame each node's written pages are in.

import ./page_set { PageSet }

// Nodes tend to write at the same offsets, so this many in a row share each entry of the table.
pub const group_size = 16

// `entries` is a hash table, whose size is a power of two, and which is at most half full.
pub type PageTable {
  pub readonly entries: List<Entry> = [Entry {}],
  entry_count: Size = 0,
  written: PageSet = PageSet(),  // The pages that have frames, for searches of a range.
}
  claim is_hash_table(@entries)

  // A search of `written` misses no page that has a frame.
  claim every node: Size {
    every page: Size {
      number_of(@entries, node, page) == 0 or @written.has((node, page))
    }
  }

// One page of a group of nodes. Frames are numbered from 1, and 0 means that a node has none.
pub type Entry { page: Int = no_page, group: Size = 0, frames: [u32; group_size] = [0; group_size] }

const no_page = -1

fn Entry.has_frames(self) -> Bool { @frames.any(number => number != 0) }

pub fn PageTable.new() -> PageTable {
  claim every node: Size {
    every page: Size { result.frame_at(node, page) == 0 }
  }

  PageTable {}
}

// Returns the number of a page's frame, if it has one.
pub inline fn PageTable.get(self, node: Size, page: Size) -> u32? {
  claim if result is some(frame) {
    frame > 0 and frame == @frame_at(node, page)
  } else {
    @frame_at(node, page) == 0
  }

  frame = @entries[position_in(@entries, node / group_size, page)].frames[node % group_size]
  if frame == 0 { none } else { frame }
}

pub fn PageTable.add(edit self, node: Size, page: Size, frame: u32) {
  claim @has_set(old self, node, page, frame)

  if 2 * (@entry_count + 1) > @entries.size {
    @entry_count = @entries.count(entry => entry.has_frames())
    @entries = rebuilt(@entries, is_larger: 4 * (@entry_count + 1) > @entries.size)
  }

  spec before = @entries
  group = node / group_size
  at = position_in(@entries, group, page)
  edit entry = @entries[at]
  if entry.page == no_page {
    entry = Entry { page, group }
    @entry_count += 1
  }

  entry.frames[node % group_size] = frame
  proof entry_was_set(@entries, before, at, group, page)
  @written.add(node, page)
}

pub fn PageTable.remove(edit self, node: Size, page: Size) {
  proved require @frame_at(node, page) > 0
  claim @has_set(old self, node, page, 0)

  at = position_in(@entries, node / group_size, page)
  @entries[at].frames[node % group_size] = 0
  proof entry_was_set(@entries, old @entries, at, node / group_size, page)
  @written.remove(node, page)
}

// Whether one of the node's pages from `first` to `last` has a frame.
pub inline fn PageTable.has_any(edit self, node: Size, first: Size, last: Size) -> Bool {
  claim identical(self, PageTable { ..old self, written: @written })
  claim result or every page in first..=last { @frame_at(node, page) == 0 }

  @written.has_any(node, first, last)
}

// Returns the position of a page's entry, or else of the empty one where it would go.
inline fn position_in(table: [Entry], group: Size, page: Size) -> Int {
  proved require is_hash_table(table)
  claim 0 <= result < table.size and is_reached(table, group, page, result)
  claim table[result].is_for(group, page)
    or (table[result].page == no_page and not table.any(entry => entry.is_for(group, page)))

  var at = home_of(table.size, group, page)
  while (table[at].page != page or table[at].group != group) and table[at].page != no_page {
    // The search has passed only other pages' entries, so it's still on the way to this one's.
    invariant 0 <= at < table.size and is_reached(table, group, page, at)

    at = (at + 1) & (table.size - 1)
  }

  at
}

// Returns where the search for a page's entry starts.
inline fn home_of(table_size: Size, group: Size, page: Size) -> Int {
  claim result >= 0 and (result < table_size or table_size == 0)

  mixed = u64(page) *% 0xd6e8_feb8_6659_fd93
  hash = ((mixed ^ (mixed >> 32)) +% u64(group)) *% 0x9e37_79b9_7f4a_7c15
  Int(hash.mul_high(u64(table_size)))
}

// Returns a table of the same size or twice that, without the entries whose frames have all gone.
fn rebuilt(table: [Entry], is_larger: Bool) -> List<Entry> {
  proved require is_hash_table(table)
  claim is_hash_table(result)
  claim every node: Size {
    every page: Size {
      number_of(result, node, page) == number_of(table, node, page)
    }
  }

  var fresh = List.filled(if is_larger { 2 * table.size } else { table.size }, Entry {})
  for entry in table {
    if not entry.has_frames() { continue }
    at = position_in(fresh, entry.group, entry.page)
    fresh[at] = entry
  }

  fresh
}

// The rest is only for proofs.

// The number of a page's frame, or 0.
pub spec fn PageTable.frame_at(self, node: Size, page: Int) -> Int {
  number_of(@entries, node, page)
}

// Whether this page now has this frame, and no other page's has changed.
pub spec fn PageTable.has_set(self, before: PageTable, node: Size, page: Size, frame: Int) -> Bool {
  every other: Size {
    every other_page: Size {
      @frame_at(other, other_page)
        == if other == node and other_page == page {
          frame
        } else {
          before.frame_at(other, other_page)
        }
    }
  }
}

spec fn Entry.is_for(self, group: Int, page: Int) -> Bool { @page == page and @group == group }

// A page's frame number, found by looking through the whole table.
spec fn number_of(table: [Entry], node: Size, page: Int) -> Int {
  opaque

  claim result >= 0

  at = table.find_where(entry => entry.is_for(node / group_size, page)) else return 0
  table[at].frames[node % group_size]
}

// Whether a search for this page gets as far as `end`, since only other pages' entries come before.
spec fn is_reached(table: [Entry], group: Size, page: Size, end: Int) -> Bool {
  require table.size <= Size.largest()

  home = home_of(table.size, group, page)
  every at in 0..table.size {
    is_before = if home <= end { home <= at < end } else { at >= home or at < end }
    not is_before or (table[at].page != no_page and not table[at].is_for(group, page))
  }
}

// A search finds each entry, and no page has two.
spec fn is_hash_table(table: [Entry]) -> Bool {
  table.size <= Size.largest() and table.size.is_power_of_two() and every at, entry in table {
    if entry.page == no_page {
      every number in entry.frames { number == 0 }
    } else {
      0 <= entry.page <= Size.largest()
        and is_reached(table, entry.group, entry.page, at)
        and every other in 0..at { not table[other].is_for(entry.group, entry.page) }
    }
  }
}

// An entry can go where the search for it ends.
proof fn entry_was_set(table: [Entry], before: [Entry], at: Int, group: Size, page: Size) {
  require is_hash_table(before),
    0 <= at < table.size == before.size,
    is_reached(before, group, page, at)
  require before[at].is_for(group, page)
    or (before[at].page == no_page and not before.any(entry => entry.is_for(group, page)))
  require table[at].is_for(group, page),
    every other in 0..table.size { other == at or table[other] == before[other] }
  claim is_hash_table(table)
  claim every node: Size {
    every other_page: Size {
      if node / group_size == group and other_page == page {
        number_of(table, node, page) == table[at].frames[node % group_size]
          and number_of(before, node, page) == before[at].frames[node % group_size]
      } else {
        number_of(table, node, other_page) == number_of(before, node, other_page)
      }
    }
  }
}
