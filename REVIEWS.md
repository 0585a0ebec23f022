# Reviews

## 2027-01-09, at 8ddf077
I found three bugs, all in time or memory, and no wrong answer or panic.

**Tried,** through callers that aren't committed, as optimized builds:
- Some 17,000 random runs of 600 to 6,000 steps beside tests/plain_heap.tests, with every kind of call on 2 to 80 nodes. Regions were empty, small, uneven, within three bytes of 4 GiB, and of 2^56 bytes. Alignments went up to 2^56, with and without steering. Every offset, refusal, hole and byte that was compared agreed.
- The extreme Ints as sizes, alignments, nodes, positions and ids, a heap with no nodes, and blocks from a larger heap.
- Refusals on a fragmented grid of 1,024 nodes, which took at most 25 ms.
- Growing blocks and hand-overs, changing one argument at a time to compare time and memory. That found the bugs.

### 1. A private block with four bytes written takes gigabytes as it grows
**Input.** One node of 2^42 bytes. It takes 4,096 bytes privately, and "rain" is put at their start. Then `block = heap.resize(block, 2 * block.size)`, 21 times, which gives 2^33 bytes.

**Right answer.** Milliseconds and a few MB. NOTES.md says that a move is quick for a huge block with little written in it, and that the unwritten parts take no memory. The ticket for `resize` asked for that because the owner simulates far more bytes than the machine has.

**What it did.** It took 10 s and 4.6 GB. Each doubling doubles the memory, so 2^40 bytes would need over 500 GB. Without the `put`, it reaches 2^40 in 0.02 ms. Slower growth does it too: growing by a tenth, with four bytes put at the end before each resize, took 4 s and 1.3 GB to reach 1 GiB.

The bytes that it returns follow the rules: after ten doublings the block has "rain" 1,024 times, since the added part holds what was there before. So two of the owner's rules meet here, and the owner may have to say which gives way.

### 2. Handing over a block of nine nodes stalls the heap, and slows another team for good
**Input.** 4,096 nodes of 1 GiB. The teams are all the nodes, then the ocean (nodes 2,048 to 4,095), and then storm team k (nodes k to k + 8) for k from 0 to 100. The ocean takes 100,000 blocks of 1,004 bytes. Storm team 0 takes 2^27 bytes, at 0, and that block is handed to each later storm team in turn. Then the ocean takes 10,000 more blocks of 1,004 bytes.

**Right answer.** Each hand-over is quick. README.md says that it is, however large the block, and no storm team shares a node with the ocean. If the ocean's blocks are of 1,000 bytes, the hundred hand-overs take 0.6 ms in all, the ocean's later blocks take 5 ms, and the run takes 9 MB.

**What it did.** The seventh hand-over took 20 s, the ocean's later blocks took 11 s, and the run took 3.9 GB. With 1,024 nodes, of which the ocean is the upper half, that's 5 s, 1 s and 1 GB. Without the team of all the nodes, which never takes a block, it's quick again. README.md warns that giving up the pools costs this much, but this load is none of the three that it says bring that on.

### 3. Blocks that were handed to a large team make private calls a thousand times slower
**Input.** 1,024 nodes of 1 GiB, in one team. Node 0 takes 8,000 private blocks of 64 bytes, and every second one is handed to the team as soon as it's taken. Then node 0 takes 100,000 more private blocks of 64 bytes.

**Right answer.** Those take well under a second, as they take 0.02 s with no hand-overs. README.md says that such blocks made private calls up to 1.7 times slower, and that the heap gives up its pools if private searches keep stepping between large teams' blocks. SPEC.md promises to skip quickly past hopeless stretches.

**What it did.** They took 27 s, though with 20,000 blocks in place of the 8,000 they take 0.03 s. With 16,384 nodes and 60,000 blocks, taking and handing over those took 90 s, and 10,000 more private blocks took 27 s, against 3 ms with no hand-overs.

### Named gaps, for the owner to decide
I saw each of these. README.md or NOTES.md gives them, so they aren't counted as bugs.
- **Two heaps that are left with the default id take each other's blocks.** Each took one block of 1,000 bytes for its first team. On the second heap, a `put` with the first's block overwrote the second's bytes, and `hand_over` with it ended the second's block, with no error. An earlier ticket allowed this, but it's what a caller gets by default.
- **A hand-over is refused if a joining member has even 8 bytes in use at that offset.** Every team fills from 0, so that will be common. This is the open question in NOTES.md.
- **Freeing a block gives no memory back.** Filling 256 MiB, freeing it, and filling another 256 MiB elsewhere took 575 MB. So a long run's memory follows all that it has ever written, and not what's live.

## 2027-01-09, at 3049b43
The code is the same as above, so that review's bugs still stand. I found three more, all in time or memory, and no wrong answer or panic.

**Tried,** through a program that isn't committed, which added the package by `stet add`, as optimized builds:
- README.md's example and the demo, whose answers are as they say.
- Larger and longer random runs than before: 2,076 of 20,000 steps and 33 of 300,000, with every kind of call. They had up to 1,024 nodes, 600 teams that were added along the way, 105,000 live blocks, and 32,000 holes on a node. Some 70,000 refusals and steered places were worked out again from `holes` and the rules in NOTES.md, and all agreed. Blocks kept their bytes, and each node ended with one hole.
- Loads in which every node does the same thing, a new team is added at each step, or a block grows many times by a little. Changing one argument at a time found the bugs.

### 1. Freeing private blocks stalls the heap, and makes a large team a thousand times slower for good
**Input.** 1,024 nodes of 1 GiB, in one team, which takes 100,000 blocks of 1,004 bytes. Each node in turn takes 75 private blocks of 4,096 bytes, and then those are all freed in the same order. Then the team takes 100,000 more blocks of 1,004 bytes.

**Right answer.** Well under a second. With 50 private blocks a node in place of 75, the whole run takes 0.13 s and 19 MB. This is just a phase's work arrays coming and going, with no resize, hand-over, refusal or steering. It's none of the three loads that README.md says make the heap give up its pools.

**What it did.** One `free` took 12 s, the team's later blocks took 62 s against 0.03 s, and the run took 3.6 GB. If the team's blocks are of 1,000 bytes there's no stall, but the later ones still take 6.8 s.

Two other inputs do the same. README.md lists each as slow in itself, but not as harming anything else.
- With a team {0, 1} added, which never takes a block, node 0 alone takes and frees one private block 100,000 times, in place of the 75 a node. The 36,793rd time took 11 s, and the run took 73 s and 3.6 GB. Without that pair, it takes 0.2 s and 18 MB.
- With 8,192 nodes, and 10,000 team blocks each time, one private block a node is enough: 47 s and 2.9 GB. With 4,096 nodes, it takes 0.04 s and 5 MB.

### 2. Following a storm with a new team at each step takes minutes, mostly in `add_team`
**Input.** A 32 by 32 grid of nodes of 1 GiB. A team of them all takes 100,000 blocks of 1,004 bytes, and node 0 takes 1 MiB privately. At each step s from 0 to 1,999, a team is added of the 8 by 8 square whose corner is at column s mod 25 and row (s div 25) mod 25, and that block is handed to it.

**Right answer.** A few seconds at most. This is the use that the ticket for `hand_over` describes, and README.md says that a team can be added at any time. If the blocks are of 1,000 bytes, the run takes 0.25 s and 8 MB. Adding 2,000 such squares with no hand-overs takes 2.7 s in all, and 30 us for each of the later ones.

**What it did.** It took 121 s and 2.2 GB. The hand-over at step 438 took 11 s, much as in the earlier review's bug 2. What's new is that `add_team` then averaged 68 ms to the end of the run, and took 110 s in all. A storm that wanders at random took 143 s. README.md's only figure for adding teams comes to 36 us each.

### 3. Each move of a sparse block keeps more memory, though it holds no more bytes
**Input.** One node of 2^42 bytes. It takes 1,000 GiB privately, and "rain" is put at the start of each GiB. Then `block = heap.resize(block, block.size + 4096)`, 10,000 times.

**Right answer.** A few MB. NOTES.md says that a moved block's unwritten parts take no memory, and README.md says the same of pages that would hold only zeros. Growing by 8 bytes each time, which moves it just as often, takes 18 MB.

**What it did.** It took 3.9 GB and 36 s, and 1,000 resizes took 250 MB, so the memory follows the number of moves. Unlike in the earlier review's bug 1, no rule stands in the way. Each new place covers the old one, and no "rain" is duplicated: a block of 4 GiB that was grown in this way still had just 16 bytes that weren't zero.

### Named gaps, for the owner to decide
I saw each of these. README.md or NOTES.md gives them, so they aren't counted as bugs.
- **A private array that grows in small steps is copied whole at every step.** It takes the highest place each time, so it never has room to grow where it is. Appending 4 KiB at a time up to 64 MiB, on an otherwise empty node, took 91 s. For a team of one it took 0.03 s. That's what the rule for placing a resized block asks for, so only the owner can change it.
- **Only the first 256 large teams are quick.** On a square grid, the team of all, the rows and the columns took 100,000 blocks by turns in 0.05 s with 127 nodes a side, and in 8 s with 256.
- **A refusal's time depends on the blocker's number.** A team of 1,024 had 50,000 holes, all of which one member had filled, and each node had a pair's block. Each refusal took 3 ms if that member was node 0, and 90 ms if it was node 1,023.
