# Notes

## Open questions
None.

## Rules that must always hold
1. My team's block is at the same offset on every member, or else no member has changed.
2. However quickly it's found, my team's new block gets the lowest aligned offset that's free on all its members, and is refused only if there is none.
3. A node outside my team gives up no space for my team's block.
4. No byte of a node is in two blocks at once, and a write to my block changes no other.
5. Freeing a block gives back exactly its bytes, and only once.
6. When my team is refused, the members that are named really are in the way, and the others would fit without them.
7. Steering never costs me a private block: I get one whenever my node has room for it.
8. A Team or a Block from a heap with another id never reads, writes, takes or frees anything in mine.
9. A call that fails changes nothing that I can see, then or later.
10. After a resize, each member's copy still holds its own bytes up to the smaller size, and no other block has moved or changed.
11. My block is resized at one offset on every member, or else nothing that I can see has changed: it's still live, where it was, with all its bytes.
12. A block that has been handed over is at the offset that it had, and no byte of any node has changed.
13. A node that leaves in a hand-over gets back exactly the block's bytes.

## Other rules
- A block has at least one byte. A region may have none.
- A team needs at least one member, and listing a node twice is refused. Two teams may have the same members, and a team is never removed.
- Regions may differ in size. A member whose region ends too soon counts as being in the way.
- A small team, whose searches must never stall, is one of up to seven nodes.
- Freeing private blocks, adding teams and handing blocks over don't stall a large team, and handed blocks don't stall a node's private calls. Loads of some 100,000 blocks on a few thousand nodes take under 2 s and 200 MB.
- Large teams that overlap, such as a stencil's, don't stall each other. With up to 256 of them, loads of some 60,000 blocks take under 2 s and 200 MB, apart from README.md's slow loads.
- A block that leaves padding, such as one of 1,004 bytes, costs about what one of 1,000 does. README.md's slow loads give the exceptions.
- A refusal names the fewest members without which the rest would fit. If several sets are that small, it names the one at the lowest offset.
- Steering counts a byte as shareable if it's free on every member of one of the node's teams of two or more.
- If no member has room anywhere, a refusal names them all, at offset 0. A private block's refusal names its node, at offset 0.
- Bytes that were never written read as zero. Freeing doesn't clear a block, so a new one holds whatever was last written or left there.
- A resized block keeps its owner and its first alignment. The old block is dead, even if nothing else changed.
- A resized block stays at its offset if it fits there, counting its own bytes as free. Otherwise it's placed or refused as a new block would be if the old one had just been freed.
- A block that must not move, and doesn't fit, is refused at its own offset, with just the nodes that lack room there. That goes for a private block too.
- A move leaves zeros behind. On each of the block's nodes, every byte of the old place that the kept bytes don't land on then reads as zero, even in the added part. The rest of the added part holds what was there before, and no other byte changes.
- A resize that stays in place, a refusal, a free and a hand-over clear nothing.
- A move is quick for a small block, and for a huge one with little written in it. The unwritten parts take no memory, and nor do the pages that it leaves all zero.
- A resize with both an unknown block and a bad size is refused as an unknown block.
- A live block, a team's or a private one, can be handed to any team, and keeps its size and alignment. The old block is dead, even if the team is the same.
- After a hand-over, a member that had the block keeps its copy. A joining member's copy holds whatever was last written there.
- A hand-over is refused at the block's own offset, with just the joining members that lack room there, even if the block would fit somewhere else. It changes nothing.
- A hand-over with both an unknown block and an unknown team is refused as an unknown block.
