// A symmetric heap, which gives a block the same offset on every member of a team, even when teams
// overlap and their members also allocate privately.
//
// Nodes are numbered from 0. A call that fails changes nothing that a caller can see.
//
// This file has the calls and their promises. Their steps are in heap/, and heap/terms.stet defines
// the words that the claims use.

pub module

part heap/allocating, heap/resizing, heap/handing_over
part heap/arguments, heap/blocks, heap/owners, heap/terms, proofs/symheap

import ./memory/regions { Regions }
import ./space/blockers
import ./space/effort { Effort }
import ./space/guides { Guides }
import ./space/ledger { Ledger, Searcher }
import ./space/span { Request, are_apart, covers }
import ./space/steering

pub type Span = span.Span

// This suits an array of F64s.
pub const default_alignment = 8

// Models free their team blocks between phases, and a steered private block is then in the way.
pub const default_max_detours = 0

pub type SymmetricHeap {
  ledger: Ledger,
  guides: Guides = Guides(),
  regions: Regions,
  max_detours: Size,
  blocks: Blocks,
  region_sizes: ProofOnly<List<Size>>,
}
  // No byte of a node is in two blocks at once.
  claim every a: Block {
    every b: Block {
      if @blocks.has(a) and @blocks.has(b) and a != b { not overlap(@ledger, a, b) }
    }
  }

  // Each byte of a region is either free or in a live block, and no byte past its end is either.
  claim @region_sizes.size == @ledger.node_count() and every node in 0..@ledger.node_count() {
    every byte: Size {
      if byte < @region_sizes[node] {
        @ledger.is_free(node, byte) != is_used(@ledger, @blocks, node, byte)
      } else {
        not @ledger.is_free(node, byte) and not is_used(@ledger, @blocks, node, byte)
      }
    }
  }

  claim @ledger.is_valid() and @guides.are_true_to(@ledger)
  claim every block: Block { not @blocks.has(block) or is_recorded(@ledger, block) }

  // A live block keeps its alignment, and its offset is a multiple of that.
  claim every pub method { @blocks.keeps_alignments(old @blocks) }
  claim every block: Block { not @blocks.has(block) or is_aligned(@blocks, block) }

  // A block that has been freed stays dead, whatever takes its place.
  claim every pub method {
    every block: Block { @was_freed(block) or not (old self).was_freed(block) }
  }

  // Only `put` and `resize` change what a node holds, and only `add_team` changes the teams.
  claim every pub method except [put, resize] { identical(@regions, old @regions) }
  claim every pub method except [add_team] { @ledger.teams.members == old @ledger.teams.members }
  claim every pub method {
    @region_sizes == old @region_sizes
      and @max_detours == old @max_detours
      and @blocks.heap_id == old @blocks.heap_id
  }

// A Team or a Block has the id of the heap that it came from.
pub type Team { index: Size, heap_id: Int }

pub type Owner = team(Team) | node(Size)

// The serial number tells a block from a later one in the same place and slot.
pub type Block {
  pub readonly offset: Size,
  pub readonly size: Size,
  pub readonly owner: Owner,
  slot: Size,
  serial: Int,
  heap_id: Int,
} where owner is not :team(team) or team.heap_id == heap_id

pub Team is Equal
pub Block is Equal

// There's no room for a block. `blockers` are the fewest members without which the rest would fit,
// in ascending order, and `offset` is the lowest place where that many are in the way. For a block
// that must not move, or is being handed over, they're its own offset and the nodes that lack room
// there.
pub data NoRoom { blockers: List<Size>, offset: Size }

pub NoRoom is Shown {
  fn text(self) -> Text {
    if @blockers is [node] {
      return "no room: node {node} is in the way at offset {@offset}"
    }

    "no room: nodes {@blockers.map(node => "{node}").join(", ")} are in the way at offset {@offset}"
  }
}

// A call that would be wrong however much space was free.
pub type Misuse =
  | bad_size(Int)
  | bad_alignment(Int)
  | unknown_node(Int)
  | repeated_member(Int)
  | empty_team
  | unknown_team
  | unknown_block
  | not_on_node(Int)
  | outside_block

pub Misuse is Shown {
  fn text(self) -> Text {
    match self {
      :bad_size(size) => "a block's size has to be from 1 to 2^56, and not {size}"
      :bad_alignment(alignment) =>
        "an alignment has to be a power of two up to 2^56, and not {alignment}"
      :unknown_node(node) => "there is no node {node}"
      :repeated_member(node) => "node {node} is listed twice"
      :empty_team => "a team needs at least one member"
      :unknown_team => "the team is from another heap"
      :unknown_block => "the block has been freed, or is from another heap"
      :not_on_node(node) => "the block isn't on node {node}"
      :outside_block => "the bytes aren't all inside the block"
    }
  }
}

// Makes a node for each size, with a region of that many bytes.
//
// `max_detours` is how many shareable stretches `allocate_private` will step past, as it looks for
// space that no team could use. With 0, a private block always takes the highest place.
//
// If a program has several heaps, give each its own `id`, so that it refuses the others' teams and
// blocks.
pub fn SymmetricHeap.new(
  region_sizes: [Size],
  max_detours: Size = default_max_detours,
  id: Int = 0,
) -> SymmetricHeap {
  claim result.blocks.heap_id == id and result.max_detours == max_detours
  claim result.region_sizes == region_sizes and every block: Block { not result.is_live(block) }
  claim every node: Size {
    every byte: Size { result.byte_at(node, byte) == 0 }
  }

  SymmetricHeap {
    ledger: Ledger(region_sizes),
    regions: Regions(),
    max_detours,
    blocks: Blocks { heap_id: id },
    region_sizes: proof_only(region_sizes),
  }
}

// A team can be added at any time, and a node can be in any number of them.
pub fn SymmetricHeap.add_team(edit self, nodes: [Int]) -> Team fails Misuse {
  claim if fails { identical(self, old self) }
  claim succeeds
    == (nodes.size > 0
      and nodes.all_distinct(node => node)
      and every node in nodes { @has_node(node) })
  claim if succeeds {
    not (old self).has_team(result)
      and @has_team(result)
      and every node: Size { @is_member(result, node) == nodes.has(node) }
  }

  claim every team: Team {
    not (old self).has_team(team)
      or (@has_team(team) and @nodes_of(team) == (old self).nodes_of(team))
  }

  claim @has_same_space(old self)

  if nodes.is_empty() { fail :empty_team }
  members = nodes.map(node => @known_node(node)).sorted()
  for at in 1..members.size {
    if members[at] == members[at - 1] { fail :repeated_member(members[at]) }
  }

  index = @ledger.add_team(members)
  proof nothing_was_moved(@ledger, old @ledger, @blocks)
  proof guides.nothing_was_freed(@guides, @ledger, old @ledger)
  Team { index, heap_id: @blocks.heap_id }
}

// Returns a team's nodes, in ascending order.
pub fn SymmetricHeap.members(self, team: Team) -> [Size] fails Misuse {
  claim succeeds == @has_team(team)
  claim if succeeds { result == @nodes_of(team) }

  @ledger.teams.members[@known_team(team)]
}

// Allocates a block on every member of the team, at the lowest aligned offset that's free on all.
pub fn SymmetricHeap.allocate(
  edit self,
  team: Team,
  size: Int,
  alignment: Int = default_alignment,
) -> Block fails NoRoom | Misuse {
  claim if fails Misuse(_) { identical(self, old self) }
  claim if fails { @is_only_rearranged(old self) }
  claim (fails Misuse(_)) == not (is_request(size, alignment) and @has_team(team))
  claim if succeeds {
    result.size == size and result.offset % alignment == 0 and result.owner == :team(team)
  }

  claim if succeeds { @blocks.alignment_of(result) == alignment }

  // Every member had the block's bytes free and gives up that span, and no other node gives up any.
  claim if succeeds { @has_taken(old self, result) }

  // If a well-formed request could go somewhere, it goes there or lower.
  claim if is_request(size, alignment) and @has_team(team) {
    every offset: Size {
      if every node in @nodes_of(team) { (old self).has_room(node, offset, size, alignment) } {
        succeeds and result.offset <= offset
      }
    }
  }

  // A refusal names just the members that have no room at its offset, so the others would fit
  // there.
  claim if fails NoRoom(refusal) {
    refusal.offset % alignment == 0
      and not refusal.blockers.is_empty()
      and refusal.blockers
        == @nodes_of(team).filter(node => not @has_room(node, refusal.offset, size, alignment))
  }

  request = checked_request(size, alignment)
  offset = @place_for_team(@known_team(team), request)
  @add_block(:team(team), offset, request)
}

// Allocates a block on one node, out of the way of its teams. It fails for lack of room only if the
// node has no hole that the block fits in.
pub fn SymmetricHeap.allocate_private(
  edit self,
  node: Int,
  size: Int,
  alignment: Int = default_alignment,
) -> Block fails NoRoom | Misuse {
  claim if fails Misuse(_) { identical(self, old self) }
  claim if fails { @is_only_rearranged(old self) }
  claim (fails Misuse(_)) == not (is_request(size, alignment) and @has_node(node))
  claim if succeeds {
    result.size == size
      and result.offset % alignment == 0
      and result.owner is :node(owner)
      and owner == node
  }

  claim if succeeds { @blocks.alignment_of(result) == alignment }

  // The node had the block's bytes free and gives up that span, and no other node gives up any.
  claim if succeeds { @has_taken(old self, result) }

  // Steering never costs the node a block that it has room for.
  claim if is_request(size, alignment) {
    every offset: Size {
      succeeds or not (old self).has_room(node, offset, size, alignment)
    }
  }

  // With no detours, it takes the highest place.
  claim if succeeds and @max_detours == 0 {
    every offset: Size {
      offset <= result.offset or not (old self).has_room(node, offset, size, alignment)
    }
  }

  claim if fails NoRoom(refusal) { refusal.blockers == [node] and refusal.offset == 0 }

  request = checked_request(size, alignment)
  owner = @known_node(node)
  offset = @place_for_node(owner, request)
  @add_block(:node(owner), offset, request)
}

// Gives a block's bytes back, on every node that has it.
pub fn SymmetricHeap.free(edit self, block: Block) fails Misuse {
  claim fails == not (old self).is_live(block)
  claim if fails { identical(self, old self) } else { not @is_live(block) and @was_freed(block) }
  claim every other: Block {
    other == block or @is_live(other) == (old self).is_live(other)
  }

  claim if succeeds { @blocks.is_without(old @blocks, block) }

  // Each node that had the block gets back just its bytes, and no other node gets any.
  claim if succeeds {
    every node: Size {
      every byte: Size {
        @is_free(node, byte) == ((old self).is_free(node, byte) or @is_in(block, node, byte))
      }
    }
  }

  if block.owner is :node(node) { @ledger.prefetch(node) }
  if not @is_live(block) { fail :unknown_block }
  proof live_block_is_in_bounds(@ledger, block)
  @blocks.remove(block)
  free_span(edit @ledger, edit @guides, block.owner, block.span())
  proof block_was_removed(@ledger, @blocks, old @ledger, old @blocks, block)
}

// Returns a block of another size in place of this one, which is then dead. It has the same owner
// and alignment, and each node's copy keeps its bytes up to the smaller size.
//
// It stays at its offset if it fits there. Otherwise, if it may move, it's placed or refused as a
// new block would be if the old one had just been freed. A move leaves zeros in the old place,
// apart from where the kept bytes land.
pub fn SymmetricHeap.resize(edit self, block: Block, size: Int, may_move: Bool = true) -> Block
    fails NoRoom | Misuse {
  spec before = old self
  spec nodes = nodes_of(before.ledger, block.owner)
  spec kept = min(size, block.size)
  claim if fails Misuse(_) { identical(self, before) }
  claim if fails { @is_only_rearranged(before) }
  claim (fails Misuse(_)) == not (before.is_live(block) and 1 <= size <= 1 << 56)
  claim if succeeds { result.size == size and @has_replaced(before, block, result) }

  // It stays if it fits where it is, which it does if it's no larger.
  claim if before.is_live(block) and 1 <= size <= 1 << 56 {
    if size <= block.size or before.could_all_hold(block, block.offset, size) {
      succeeds and result.offset == block.offset
    }
  }

  // If it must not move, it doesn't, and a refusal names just the nodes that lack room there.
  claim if succeeds and not may_move { result.offset == block.offset }
  claim if fails NoRoom(refusal) and not may_move {
    refusal.offset == block.offset and before.names_blockers(refusal, block, size)
  }

  // Otherwise it's refused only if it fits nowhere, and it moves to where a new block would go.
  claim if may_move and before.is_live(block) and 1 <= size <= 1 << 56 {
    every offset: Size {
      if before.could_all_hold(block, offset, size) {
        succeeds and (result.offset == block.offset or before.is_no_worse(result, offset))
      }
    }
  }

  claim if fails NoRoom(refusal) and may_move {
    before.names_blockers(refusal, block, size) and (block.owner is :team(_) or refusal.offset == 0)
  }

  // On just its own nodes, the bytes that it keeps are copied, and a move leaves zeros in the rest
  // of the old place. No other byte changes.
  claim if succeeds {
    every node: Size {
      every byte: Size {
        @byte_at(node, byte)
          == if nodes.has(node) and result.offset <= byte < result.offset + kept {
            before.byte_at(node, byte - result.offset + block.offset)
          } else if result.offset != block.offset and before.is_in(block, node, byte) {
            0
          } else {
            before.byte_at(node, byte)
          }
      }
    }
  }

  // Each copy still holds its own bytes, and so does every other block.
  claim if succeeds {
    every node in nodes {
      every at in 0..kept {
        @byte_at(node, result.offset + at) == before.byte_at(node, block.offset + at)
      }
    }
  }

  claim every other: Block {
    if other != block and before.is_live(other) {
      @is_live(other) and every node: Size {
        every byte: Size {
          not @is_in(other, node, byte) or @byte_at(node, byte) == before.byte_at(node, byte)
        }
      }
    }
  }

  if not @is_live(block) { fail Misuse.unknown_block }
  proof live_block_is_in_bounds(@ledger, block)
  request = checked_request(size, @blocks.alignments[block.slot])
  in_the_way = @blockers_in_place(block, request.size)
  if in_the_way.is_empty() { return @resize_in_place(block, request) }
  if not may_move { fail NoRoom { blockers: in_the_way, offset: block.offset } }

  moved = @reallocate(block, request)
  @regions.move(@list_nodes(block.owner), block.offset, moved.offset, block.size)
  moved
}

// Returns a block of the team's in place of this one, which is then dead. It has the same offset,
// size and alignment. No byte is copied or cleared, so a member that didn't have the block gets
// whatever was last written there.
//
// It's refused if such a member has no room at that offset.
pub fn SymmetricHeap.hand_over(edit self, block: Block, team: Team) -> Block fails NoRoom | Misuse {
  spec before = old self
  claim if fails { identical(self, before) }
  claim (fails Misuse(_)) == not (before.is_live(block) and @has_team(team))
  claim if fails Misuse(misuse) {
    misuse == if before.is_live(block) { :unknown_team } else { :unknown_block }
  }

  claim if succeeds {
    result.offset == block.offset and result.size == block.size and result.owner == :team(team)
  }

  claim if succeeds { @has_superseded(before, block, result) }

  // A refusal names just the members that lack room at the block's offset, and there has to be one.
  claim if fails NoRoom(refusal) {
    refusal.offset == block.offset
      and not refusal.blockers.is_empty()
      and refusal.blockers == @nodes_of(team)
        .filter(node => not before.could_hold(block, node, block.offset, block.size))
  }

  // A node that leaves gets back exactly the block's bytes.
  claim if succeeds {
    every node in nodes_of(@ledger, block.owner) {
      @is_member(team, node) or every byte: Size {
        @is_free(node, byte) == (before.is_free(node, byte) or block.span().has(byte))
      }
    }
  }

  // No byte of any node changes, and no other block loses one to this block.
  claim every node: Size {
    every byte: Size { @byte_at(node, byte) == before.byte_at(node, byte) }
  }

  claim if succeeds {
    every other: Block {
      if other != block and before.is_live(other) {
        @is_live(other) and not overlap(@ledger, result, other)
      }
    }
  }

  if not @is_live(block) { fail Misuse.unknown_block }
  proof live_block_is_in_bounds(@ledger, block)
  request = Request { size: block.size, alignment: @blocks.alignments[block.slot] }
  if block.owner != :team(team) {
    in_the_way = @blockers_to_joining(block, @known_team(team))
    if not in_the_way.is_empty() { fail NoRoom { blockers: in_the_way, offset: block.offset } }

    pass_span(edit @ledger, edit @guides, block.owner, team, block.span())
  }

  @blocks.remove(block)
  handed = @blocks.add(:team(team), block.offset, request)
  proof block_was_superseded(@ledger, @blocks, old @ledger, old @blocks, block, handed)
  handed
}

// Writes into one node's copy of a block, starting `at` bytes into the block.
pub fn SymmetricHeap.put(edit self, block: Block, node: Int, at: Int, bytes: [u8]) fails Misuse {
  claim if fails { identical(self, old self) }
  claim succeeds == @can_reach(block, node, at, bytes.size)
  claim @has_same_space(old self)

  // Just those bytes of that node change.
  claim if succeeds {
    @regions.is_written(old @regions, node, block.offset + at, bytes)
  }

  // No other node's bytes change, and nor do another block's.
  claim every other: Size {
    every byte: Size {
      other == node or @byte_at(other, byte) == (old self).byte_at(other, byte)
    }
  }

  claim every other: Block {
    every byte: Size {
      if other != block and @is_live(other) and @is_in(other, node, byte) {
        @byte_at(node, byte) == (old self).byte_at(node, byte)
      }
    }
  }

  offset = @checked_offset(block, node, at, bytes.size)
  @regions.put(node, offset, bytes)
}

// Fills `into` from one node's copy of a block, starting `at` bytes into the block. As with malloc,
// a new block holds whatever was last written there.
pub fn SymmetricHeap.get(self, block: Block, node: Int, at: Int, edit into: [u8]) fails Misuse {
  claim succeeds == @can_reach(block, node, at, into.size)
  claim if fails {
    into == old into
  } else {
    every i in 0..into.size { into[i] == @byte_at(node, block.offset + at + i) }
  }

  offset = @checked_offset(block, node, at, into.size)
  @regions.get(node, offset, edit into)
}

// Whether the block is from a heap with this one's id, and hasn't been freed.
pub fn SymmetricHeap.is_live(self, block: Block) -> Bool {
  // So `free`, `resize`, `hand_over`, `put` and `get` refuse a block with another id.
  claim if result { block.heap_id == @blocks.heap_id }

  @blocks.has(block)
}

// Returns a node's free stretches, lowest first. No two of them touch.
pub fn SymmetricHeap.holes(self, node: Int) -> List<Span> fails Misuse {
  claim succeeds == @has_node(node)
  claim if succeeds {
    are_apart(result) and every byte: Size { covers(result, byte) == @is_free(node, byte) }
  }

  @ledger.holes(@known_node(node))
}

pub fn Block.span(self) -> Span { Span { start: @offset, end: @offset + @size } }
