# Notes

## Open questions
- **Which teams are "small" enough that their searches must never stall?** Those of up to seven nodes. A larger one is quick while it has a pool, and README.md lists what's slow without one.

## Rules that must always hold
1. My team's block is at the same offset on every member, or else no member has changed.
2. My team gets the lowest aligned offset that's free on all its members, and is refused only if there is none.
3. A node outside my team gives up no space for my team's block.
4. No byte of a node is in two blocks at once, and a write to my block changes no other.
5. Freeing a block gives back exactly its bytes, and only once.
6. When my team is refused, the members that are named really are in the way, and the others would fit without them.
7. Steering never costs me a private block: I get one whenever my node has room for it.
8. A Team or a Block from a heap with another id never reads, writes, takes or frees anything in mine.
9. A call that fails changes nothing that I can see, then or later.

## Other rules
- A block has at least one byte. A region may have none.
- A team needs at least one member, and listing a node twice is refused. Two teams may have the same members, and a team is never removed.
- Regions may differ in size. A member whose region ends too soon counts as being in the way.
- A refusal names the fewest members without which the rest would fit. If several sets are that small, it names the one at the lowest offset.
- Steering counts a byte as shareable if it's free on every member of one of the node's teams of two or more.
- If no member has room anywhere, a refusal names them all, at offset 0. A private block's refusal names its node, at offset 0.
- Bytes that were never written read as zero. Freeing doesn't clear a block, so a new one holds whatever was last written there.
