# Reviews

## 2027-01-09, at 8ddf077
I found three bugs, all in time or memory, and no wrong answer or panic.

**Tried,** through callers that aren't committed, as optimized builds:
- Some 17,000 random runs of 600 to 6,000 steps beside tests/plain_heap.tests, with every kind of call on 2 to 80 nodes. Regions were empty, small, uneven, within three bytes of 4 GiB, and of 2^56 bytes. Alignments went up to 2^56, with and without steering. Every offset, refusal, hole and byte that was compared agreed.
- The extreme Ints as sizes, alignments, nodes, positions and ids, a heap with no nodes, and blocks from a larger heap.
- Refusals on a fragmented grid of 1,024 nodes, which took at most 25 ms.
- Growing blocks and hand-overs, changing one argument at a time to compare time and memory. That found the bugs.

### 1. A private block with four bytes written takes gigabytes as it grows
**Input.** One node of 2^42 bytes. It takes 4,096 bytes privately, and "rain" is put at their start. Then `block = heap.resize(block, 2 * block.size)`, 21 times, which gives 2^33 bytes.

**Right answer.** Milliseconds and a few MB. NOTES.md says that a move is quick for a huge block with little written in it, and that the unwritten parts take no memory. The ticket for `resize` asked for that because the owner simulates far more bytes than the machine has.

**What it did.** It took 10 s and 4.6 GB. Each doubling doubles the memory, so 2^40 bytes would need over 500 GB. Without the `put`, it reaches 2^40 in 0.02 ms. Slower growth does it too: growing by a tenth, with four bytes put at the end before each resize, took 4 s and 1.3 GB to reach 1 GiB.

The bytes that it returns follow the rules: after ten doublings the block has "rain" 1,024 times, since the added part holds what was there before. So two of the owner's rules meet here, and the owner may have to say which gives way.

### 2. Handing over a block of nine nodes stalls the heap, and slows another team for good
**Input.** 4,096 nodes of 1 GiB. The teams are all the nodes, then the ocean (nodes 2,048 to 4,095), and then storm team k (nodes k to k + 8) for k from 0 to 100. The ocean takes 100,000 blocks of 1,004 bytes. Storm team 0 takes 2^27 bytes, at 0, and that block is handed to each later storm team in turn. Then the ocean takes 10,000 more blocks of 1,004 bytes.

**Right answer.** Each hand-over is quick. README.md says that it is, however large the block, and no storm team shares a node with the ocean. If the ocean's blocks are of 1,000 bytes, the hundred hand-overs take 0.6 ms in all, the ocean's later blocks take 5 ms, and the run takes 9 MB.

**What it did.** The seventh hand-over took 20 s, the ocean's later blocks took 11 s, and the run took 3.9 GB. With 1,024 nodes, of which the ocean is the upper half, that's 5 s, 1 s and 1 GB. Without the team of all the nodes, which never takes a block, it's quick again. README.md warns that giving up the pools costs this much, but this load is none of the three that it says bring that on.

### 3. Blocks that were handed to a large team make private calls a thousand times slower
**Input.** 1,024 nodes of 1 GiB, in one team. Node 0 takes 8,000 private blocks of 64 bytes, and every second one is handed to the team as soon as it's taken. Then node 0 takes 100,000 more private blocks of 64 bytes.

**Right answer.** Those take well under a second, as they take 0.02 s with no hand-overs. README.md says that such blocks made private calls up to 1.7 times slower, and that the heap gives up its pools if private searches keep stepping between large teams' blocks. SPEC.md promises to skip quickly past hopeless stretches.

**What it did.** They took 27 s, though with 20,000 blocks in place of the 8,000 they take 0.03 s. With 16,384 nodes and 60,000 blocks, taking and handing over those took 90 s, and 10,000 more private blocks took 27 s, against 3 ms with no hand-overs.

### Named gaps, for the owner to decide
I saw each of these. README.md or NOTES.md gives them, so they aren't counted as bugs.
- **Two heaps that are left with the default id take each other's blocks.** Each took one block of 1,000 bytes for its first team. On the second heap, a `put` with the first's block overwrote the second's bytes, and `hand_over` with it ended the second's block, with no error. An earlier ticket allowed this, but it's what a caller gets by default.
- **A hand-over is refused if a joining member has even 8 bytes in use at that offset.** Every team fills from 0, so that will be common. This is the open question in NOTES.md.
- **Freeing a block gives no memory back.** Filling 256 MiB, freeing it, and filling another 256 MiB elsewhere took 575 MB. So a long run's memory follows all that it has ever written, and not what's live.
