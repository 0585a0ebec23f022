// A symmetric heap, which gives a block the same offset on every member of a team, even when teams
// overlap and their members also allocate privately.
//
// Nodes are numbered from 0. A call that fails changes nothing.

pub module

import ./region { Regions }
import ./space/blockers
import ./space/ledger { Ledger }
import ./space/span { Request }
import ./space/steering

pub type Span = span.Span

// This suits an array of F64s.
pub const default_alignment = 8

// More than this gains little in bench/steering.
pub const default_max_detours = 8

pub type SymmetricHeap {
  ledger: Ledger,
  regions: Regions,
  max_detours: Size,
  slots: List<Slot> = [],  // The blocks that haven't been freed.
  vacant_slots: List<Size> = [],
  next_serial: Int = 0,
}

// Nothing ties a Team or a Block to one heap, so use it only with the heap that it came from.
pub type Team { index: Size }

pub type Owner = team(Team) | node(Size)

// The serial number tells a block from a later one in the same place and slot.
pub type Block {
  pub readonly offset: Size,
  pub readonly size: Size,
  pub readonly owner: Owner,
  slot: Size,
  serial: Int,
}

// What the heap keeps of a Block, in half a cache line. A vacant slot has a size of 0.
type Slot { offset: Size = 0, size: Size = 0, owner_code: Int = 0, serial: Int = 0 }

inline fn Slot.of(block: Block) -> Slot {
  owner_code = match block.owner {
    :team(team) => -1 - team.index
    :node(node) => node
  }

  Slot { offset: block.offset, size: block.size, owner_code, serial: block.serial }
}

pub Team is Equal
pub Block is Equal

// There's no room for a block. `blockers` are the fewest members without which the rest would fit,
// in ascending order, and `offset` is the lowest place where that many are in the way.
pub data NoRoom { blockers: List<Size>, offset: Size }

pub NoRoom is Shown {
  fn text(self) -> Text {
    if @blockers is [node] {
      return "no room: node {node} is in the way at offset {@offset}"
    }

    "no room: nodes {@blockers.map(node => "{node}").join(", ")} are in the way at offset {@offset}"
  }
}

// A call that would be wrong however much space was free.
pub type Misuse =
  | bad_size(Int)
  | bad_alignment(Int)
  | unknown_node(Int)
  | repeated_member(Int)
  | empty_team
  | unknown_team
  | unknown_block
  | not_on_node(Int)
  | outside_block

pub Misuse is Shown {
  fn text(self) -> Text {
    match self {
      :bad_size(size) => "a block's size has to be from 1 to 2^56, and not {size}"
      :bad_alignment(alignment) =>
        "an alignment has to be a power of two up to 2^56, and not {alignment}"
      :unknown_node(node) => "there is no node {node}"
      :repeated_member(node) => "node {node} is listed twice"
      :empty_team => "a team needs at least one member"
      :unknown_team => "the team is from another heap"
      :unknown_block => "the block has been freed, or is from another heap"
      :not_on_node(node) => "the block isn't on node {node}"
      :outside_block => "the bytes aren't all inside the block"
    }
  }
}

// Makes a node for each size, with a region of that many bytes.
//
// `max_detours` is how many shareable stretches `allocate_private` will step past, as it looks for
// space that no team could use. With 0, a private block always takes the highest place.
pub fn SymmetricHeap.new(
  region_sizes: [Size],
  max_detours: Size = default_max_detours,
) -> SymmetricHeap {
  SymmetricHeap { ledger: Ledger(region_sizes), regions: Regions(), max_detours }
}

// A team can be added at any time, and a node can be in any number of them.
pub fn SymmetricHeap.add_team(edit self, nodes: [Int]) -> Team fails Misuse {
  claim if fails { identical(self, old self) }
  claim if succeeds {
    every node: Size {
      @ledger.teams.members[result.index].has(node) == nodes.has(node)
    }
  }

  if nodes.is_empty() { fail :empty_team }
  members = nodes.map(node => @known_node(node)).sorted()
  for at in 1..members.size {
    if members[at] == members[at - 1] { fail :repeated_member(members[at]) }
  }

  Team { index: @ledger.add_team(members) }
}

// Returns a team's nodes, in ascending order.
pub fn SymmetricHeap.members(self, team: Team) -> [Size] fails Misuse {
  @ledger.teams.members.get(team.index) else fail :unknown_team
}

// Allocates a block on every member of the team, at the lowest aligned offset that's free on all.
pub fn SymmetricHeap.allocate(
  edit self,
  team: Team,
  size: Int,
  alignment: Int = default_alignment,
) -> Block fails NoRoom | Misuse {
  claim if fails { identical(self, old self) }
  claim if succeeds {
    result.size == size and result.offset % alignment == 0 and result.owner == :team(team)
  }

  // Every member had the block's bytes free and gives up that span, and no other node gives up any.
  tested claim if succeeds and (old @ledger).is_valid() {
    every node in 0..@ledger.node_count() {
      if @ledger.teams.members[team.index].has(node) {
        covers((old @ledger).holes(node), result.offset, size)
          and @ledger.holes(node) == without((old @ledger).holes(node), result.span())
      } else {
        @ledger.holes(node) == (old @ledger).holes(node)
      }
    }
  }

  claim identical(@regions, old @regions)

  // If a well-formed request could go somewhere, it goes there or lower. The lowest such place is
  // always the first aligned offset of some member's hole.
  tested claim if (succeeds or fails NoRoom(_)) and (old @ledger).is_valid() {
    every node in @ledger.teams.members[team.index] {
      every hole in (old @ledger).holes(node) {
        if fits_all(old @ledger, team, hole.start.round_up(alignment), size) {
          succeeds and result.offset <= hole.start.round_up(alignment)
        }
      }
    }
  }

  request = checked_request(size, alignment)
  members = @ledger.teams.members.get(team.index) else fail Misuse.unknown_team
  var lookups = 0
  offset =
    @ledger.lowest_fit(team.index, request, edit lookups) else fail @no_room(members, request)

  @ledger.charge(lookups)
  @ledger.take_for_team(team.index, request.at(offset))
  @record(:team(team), offset, request.size)
}

// Allocates a block on one node, out of the way of its teams. It fails for lack of room only if the
// node has no hole that the block fits in.
pub fn SymmetricHeap.allocate_private(
  edit self,
  node: Int,
  size: Int,
  alignment: Int = default_alignment,
) -> Block fails NoRoom | Misuse {
  claim if fails { identical(self, old self) }
  tested claim if (old @ledger).is_valid() {
    every other in 0..@ledger.node_count() {
      other == node or @ledger.holes(other) == (old @ledger).holes(other)
    }
  }

  claim identical(@regions, old @regions)

  request = checked_request(size, alignment)
  owner = @known_node(node)
  @ledger.prefetch(owner)
  var lookups = 0
  offset = steering.private_fit(@ledger, owner, request, @max_detours, edit lookups)
    else fail NoRoom { blockers: [owner], offset: 0 }

  @ledger.charge(lookups)
  @ledger.take_for_node(owner, request.at(offset))
  @record(:node(owner), offset, request.size)
}

// Gives a block's bytes back, on every node that has it.
pub fn SymmetricHeap.free(edit self, block: Block) fails Misuse {
  claim fails == not (old self).is_live(block)
  claim if fails { identical(self, old self) } else { not @is_live(block) }
  claim every other: Block {
    other == block or @is_live(other) == (old self).is_live(other)
  }

  if block.owner is :node(node) { @ledger.prefetch(node) }
  if not @is_live(block) { fail :unknown_block }
  @slots[block.slot] = Slot {}
  @vacant_slots.push(block.slot)
  match block.owner {
    :team(team) => @ledger.free_for_team(team.index, block.span())
    :node(node) => @ledger.free_for_node(node, block.span())
  }
}

// Writes into one node's copy of a block, starting `at` bytes into the block.
pub fn SymmetricHeap.put(edit self, block: Block, node: Int, at: Int, bytes: [u8]) fails Misuse {
  claim if fails { identical(self, old self) }
  claim if succeeds {
    @is_live(block) and 0 <= at and at + bytes.size <= block.size
  }

  offset = @checked_offset(block, node, at, bytes.size)
  @regions.put(node, offset, bytes)
}

// Fills `into` from one node's copy of a block, starting `at` bytes into the block. As with malloc,
// a new block holds whatever was last written there.
pub fn SymmetricHeap.get(self, block: Block, node: Int, at: Int, edit into: [u8]) fails Misuse {
  offset = @checked_offset(block, node, at, into.size)
  @regions.get(node, offset, edit into)
}

// Whether the block is from this heap, and hasn't been freed.
pub fn SymmetricHeap.is_live(self, block: Block) -> Bool {
  block.size > 0 and block.slot < @slots.size and @slots[block.slot] == Slot.of(block)
}

// Returns a node's free stretches, lowest first. No two of them touch.
pub fn SymmetricHeap.holes(self, node: Int) -> List<Span> fails Misuse {
  @ledger.holes(@known_node(node))
}

pub fn Block.span(self) -> Span { Span { start: @offset, end: @offset + @size } }

fn SymmetricHeap.record(edit self, owner: Owner, offset: Size, size: Size) -> Block {
  slot = @vacant_slots.pop() else @slots.size
  if slot == @slots.size { @slots.push(Slot {}) }
  block = Block { offset, size, owner, slot, serial: @next_serial }
  @slots[slot] = Slot.of(block)
  @next_serial += 1
  block
}

fn SymmetricHeap.no_room(self, members: [Size], request: Request) -> NoRoom {
  nearest = blockers.nearest_fit(@ledger, members, request)
  NoRoom { blockers: nearest.blockers, offset: nearest.offset }
}

// Returns where a transfer starts in the node's region, if it stays inside a block that's there.
inline fn SymmetricHeap.checked_offset(self, block: Block, node: Int, at: Int, size: Size) -> Size {
  if not @is_live(block) { fail Misuse.unknown_block }
  if not @is_owner(block.owner, @known_node(node)) { fail Misuse.not_on_node(node) }
  if not 0 <= at <= block.size - size { fail Misuse.outside_block }
  block.offset + at
}

fn SymmetricHeap.is_owner(self, owner: Owner, node: Size) -> Bool {
  match owner {
    :team(team) => @ledger.has_member(team.index, node)
    :node(only) => only == node
  }
}

fn SymmetricHeap.known_node(self, node: Int) -> Size {
  if not 0 <= node < @ledger.node_count() { fail Misuse.unknown_node(node) }
  node
}

fn checked_request(size: Int, alignment: Int) -> Request {
  claim every wanted: Request {
    if wanted.size == size and wanted.alignment == alignment { succeeds and result == wanted }
  }

  if not 1 <= size <= Size.largest() { fail Misuse.bad_size(size) }
  if alignment > Size.largest() or not alignment.is_power_of_two() {
    fail Misuse.bad_alignment(alignment)
  }

  Request { size, alignment }
}

// The rest is only for claims.

spec fn covers(holes: [Span], offset: Int, size: Int) -> Bool {
  any hole in holes { hole.start <= offset and offset + size <= hole.end }
}

spec fn fits_all(ledger: Ledger, team: Team, offset: Int, size: Int) -> Bool {
  every node in ledger.teams.members[team.index] { covers(ledger.holes(node), offset, size) }
}

fn without(holes: [Span], taken: Span) -> List<Span> {
  below = holes.map(hole => Span { ..hole, end: min(hole.end, taken.start) })
  above = holes.map(hole => Span { ..hole, start: max(hole.start, taken.end) })
  (below + above).filter(hole => hole.start < hole.end)
}
