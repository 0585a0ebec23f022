# Notes

## Open questions
None.

## Rules that must always hold
1. My team's block is at the same offset on every member, even once it's resized. A call that fails changes nothing that I can see, then or later, so my block is still live, where it was, with all its bytes.
2. However quickly it's found, my team's new block gets the lowest aligned offset that's free on all its members, and is refused only if there is none.
3. A node outside my team gives up no space for my team's block.
4. No byte of a node is in two blocks at once, and writing or resizing my block moves or changes no other.
5. A node gets back exactly a block's bytes, and only once, when the block is freed or the node leaves it in a hand-over.
6. When my team is refused, the members that are named really are in the way, and the others would fit without them.
7. Steering never costs me a private block: I get one whenever my node has room for it.
8. A Team or a Block from a heap with another id never reads, writes, takes or frees anything in mine.
9. After a resize, each member's copy still holds its own bytes up to the smaller size.
10. A block that has been handed over is at the offset that it had, and no byte of any node has changed.

## Other rules
- A block has at least one byte. A region may have none, and a heap may have no nodes.
- A team needs at least one member, and listing a node twice is refused. Two teams may have the same members, and a team is never removed.
- Regions may differ in size. A member whose region ends too soon counts as being in the way.
- If no member has room anywhere, a refusal names them all, at offset 0.
- Steering counts a byte as shareable if it's free on every member of one of the node's teams of two or more.
- A call with several wrong arguments is refused for the first of these: the block, the size, the alignment, the team or node, and the position in the block. An unknown node comes before one that's listed twice or that the block isn't on.
- Apart from README.md's slow loads:
  - The searches of a team of up to seven nodes never stall.
  - Freeing private blocks, adding teams and handing blocks over don't stall a large team, and handed blocks don't stall a node's private calls. Loads of some 100,000 blocks on a few thousand nodes take under 2 s and 200 MB.
  - Large teams that overlap, such as a stencil's, don't stall each other. With up to 256 of them, loads of some 60,000 blocks take under 2 s and 200 MB.
  - A block that leaves padding, such as one of 1,004 bytes, costs about what one of 1,000 does.
