# symheap
A symmetric heap for simulated nodes. It gives a block the same offset on every member of a team, so one process can write straight into another's copy, even when teams overlap and their members also allocate privately.

Add it to a program with `stet add DIR weather/symheap`, where DIR is this folder.

```stet
import weather/symheap { NoRoom, SymmetricHeap }

fn main() {
  var heap = SymmetricHeap([4096, 4096, 4096])  // Nodes 0 to 2, with their regions' sizes.
  west = heap.add_team([0, 1])
  east = heap.add_team([1, 2])

  wind = heap.allocate(west, 1000)                 // At 0 on nodes 0 and 1.
  rain = heap.allocate(east, 1000, alignment: 64)  // At 1024 on nodes 1 and 2.
  scratch = heap.allocate_private(2, 800)          // At 3296, the top of node 2.
  Console.print("{wind.offset} {rain.offset} {scratch.offset}")

  heap.put(rain, 2, 0, "drizzle")  // This goes to the start of node 2's copy.

  _ = heap.allocate(west, 3000) catch NoRoom(refusal) {
    Console.print("{refusal}")  // no room: node 1 is in the way at offset 1000
  }

  storm = heap.resize(rain, 2000)  // Still at 1024, and still holds "drizzle". `rain` is now dead.
  drifted = heap.hand_over(storm, west)  // Still at 1024, now on nodes 0 and 1. `storm` is dead.
  heap.free(drifted)
}
```
demo/main.stet is a longer example, which draws the regions. Build it with `stet build demo/main.stet -o tmp/demo`, and run tmp/demo.

| Call | What it does |
|-|-|
| `SymmetricHeap(region_sizes, max_detours = 0, id = 0)` | Makes a node for each size, of up to 2^56 bytes. Only the 2 KiB pages that are written take memory, up to 8 TiB in all. |
| `add_team(nodes)`, `members(team)` | Adds a team at any time, and lists its nodes. Add the largest teams first (see Speed). |
| `allocate(team, size, alignment = 8)` | Takes the lowest aligned offset that's free on every member. An alignment is a power of two. |
| `allocate_private(node, size, alignment = 8)` | Takes space on one node, out of its teams' way. |
| `resize(block, size, may_move = true)` | Returns a block of another size in place of this one, with its bytes. See below. |
| `hand_over(block, team)` | Returns a block of that team's in place of this one, at the same offset. See below. |
| `free(block)`, `is_live(block)` | Gives a block back, and says whether it's still allocated. |
| `put(block, node, at, bytes)`, `get(block, node, at, edit into)` | Writes or reads one node's copy, from `at` bytes into the block. |
| `holes(node)` | Lists a node's free stretches. |

A Block has an `offset`, a `size` and an `owner`.

**If you have several heaps, give each its own `id`,** which can be any Int. A heap refuses a Team or a Block from a heap with another id, as `:unknown_team` or `:unknown_block`, and `is_live` says false. **Heaps with the same id aren't told apart,** and that includes copies, and heaps that were left with the default of 0. If two of those have had like calls, one's Team or Block is taken for the other's, so `free`, `resize`, `hand_over` or `put` can act on the wrong block.

**Freeing a block gives no memory back,** since its bytes stay for the next block there. So a long run's memory follows all the places that it has written, and not just the live blocks.

A call that fails changes nothing that you can see, then or later. `NoRoom` has the `blockers`, which are the fewest members without which the rest would fit, and the `offset` where the rest would. `Misuse` is for a wrong argument, such as a block that was already freed.

## Resizing
`resize` takes a team's block or a private one, and returns a block with the same owner and the alignment that it was first allocated with. **The old Block is then dead,** even if nothing changed, so use the one that's returned. Its own bytes count as free while it's placed, so you don't need room for both.
1. If it fits at its offset on all its nodes, it stays there. So shrinking always succeeds, and frees the bytes that are cut off.
2. Otherwise it goes where a new block would if the old one had just been freed, which may overlap the old place.
3. If there's no such place, it gets that new block's `NoRoom`, and the old block is still live, with all its bytes.

**If others already hold its offset, pass `may_move: false`.** A block that doesn't fit where it is then gets a `NoRoom` with its own offset, and the nodes that lack room there.

Each node's copy keeps its own bytes up to the smaller size, and those that were never written still read as zero. **A move leaves zeros behind:** on each of the block's nodes, every byte of the old place that the kept bytes don't land on then reads as zero, even in the added part. Pages that this leaves all zero give up their memory, which the heap uses for the next pages that are written. No other byte changes, so the rest of the added part holds whatever was there before. A resize that stays in place or is refused clears nothing.

**A private block that grows in small steps is copied each time,** since it takes the highest place and so has no room above it. Appending 4 KiB at a time up to 64 MiB takes over 90 s. Instead, double its size whenever it's full (0.1 s), or allocate the most that it will need, since unwritten bytes take no memory. Or allocate it for a team of just that node, whose blocks go at the bottom and can grow where they are until another is in the way (0.02 s).

## Handing a block to another team
`hand_over` takes a team's block or a private one, and returns a block with that team as its owner, and the same offset, size and alignment. It keeps its offset even if a lower place is free. **The old Block is then dead,** even if the team is the same, so use the one that's returned. It's like any other of that team's blocks.
- A node that had the block and is in the team keeps its copy.
- A node that had it and isn't in the team gets that space back.
- A member that didn't have it now has a copy at that offset, which holds whatever was last written there.

Nothing is copied or cleared, and the old and new owners needn't share a node.

**Each joining member needs room at that offset.** If one has another block there, or its region ends too soon, the call gets a `NoRoom` with the block's own offset and the members that lack room. The block is then still live, with its old owner.

## Where private blocks go
Teams fill from the bottom, and private blocks from the top. By default a private block takes the highest place that's free, which leaves the most for teams to share once they free their blocks.

**If your team blocks stay, you can pass `max_detours: 8`,** which packs an uneven load better. A private block then first looks for *stranded* space, which none of its node's teams could use because some teammate has already taken it. It steps down past at most `max_detours` shareable stretches, and otherwise takes the highest place. But stranded space becomes shareable again when the teammate frees it, and the private block is then in the way. bench/steering measures both sides, on 16 nodes in overlapping pairs:

| Private blocks | Memory in use at the first refusal | Largest common hole once team blocks are freed |
|-|-|-|
| Steered, with 8 detours | 71%, or 53% on an uneven load | 22% of a region, or 43% |
| At the top, as by default | 71%, or 47% | 70%, or 68% |
| At the lowest fit, as a team of one gets | 75%, or 76% | 15%, or 45% |

## Speed
- **A large team's block is recorded once.** Each of the first 256 teams of eight or more nodes has a free list of its own, a *pool*, and a second list of the holes that its members have in common. A search usually reads only that one.
- **Add the largest teams first.** A large team that's added after 256 others gets no pool, whatever has become of theirs, and may be slow.
- **Large teams can overlap, as a stencil's do.** A block then costs an edit for each large team that shares a node with its own, however many blocks there are.
- **Common holes are listed only as far up as the team searches.** A search that has to look higher asks every member, and then extends the list. The list is cut back if keeping it costs more than it saves. So a team that takes no blocks pays for nobody else's holes, and private blocks at the top cost it nothing unless the heap steers.
- **Other blocks are recorded on each of their nodes.** The members of a small team take turns to move a candidate offset up to where they next have room, so a stretch that's hopeless for any one of them is skipped.
- **A team of up to seven nodes gets a *guide* once one of its searches has been long.** That's a list of the places that could still be common to its members. Searches strike out what they find in use, and `free` puts it back, so later searches skip the holes that never line up. A node gets one too, if a private search has had to step many times between its own blocks and large teams'. A guide that goes unused is dropped.
- **Each list is a B+ tree** that knows the best size and alignment in each subtree, and is searched with vector instructions. It's quickest in regions under 4 GiB.
- **A list that has many holes which are too short once aligned gets a second tree for that alignment,** with each hole trimmed to its first aligned offset. One search tries those holes, and later ones skip them. The list keeps that tree and edits it too, so a load that mixes a dozen such alignments is about ten times slower than one with a single alignment.
- **A block that's resized where it is takes or frees only the difference.** One that moves costs a `free`, an allocation, and on each of its nodes a copy of the pages that are written at either place. It clears the old place as it goes, and pages that it leaves all zero take no memory. A move of 2 KiB or more may first have to sort the numbers of the heap's newly written pages, which takes less time than writing them did.
- **A hand-over costs about a `free` and an allocation,** with a look at each joining member in place of the search. A large team that meets both owners has nothing to do. A private block that's handed to a large team leaves a pool's block near the top of the region. While that's live, its members' private calls have to look at the pools too, which made them up to 1.7 times slower with 256 pools.
- **If a pool costs more than it saves, the heap gives it up,** and that team's blocks are then recorded on each of its nodes. That happens if refusals, steering or the searches of teams with no pool keep stepping between that pool's blocks. Other teams keep their pools, and no answer changes.
- **Pools that overlap many others are given up together, but only if their teams' searches have been short.** The heap counts what it costs to keep them up, and samples how many holes those searches would have passed without them. So they usually stay if many blocks do.
- **A pool never comes back, and its place among the 256 isn't reused.** The call that gives one up copies its blocks to all its members, which can take seconds and much memory. So the heap waits until the pool has wasted about as long as that would take.

These times are on one core of a shared Xeon with AVX-512, and vary by a fifth from run to run.

| Case | Now | Before tuning |
|-|-|-|
| bench/weather: 1,024 nodes, 100,000 blocks, 3 million replacements and 20 million transfers | 9 s | 87 s |
| Its peak memory, of which some 140 MB is the bytes that it puts | 170 MB | 225 MB |
| bench/speed: a block for 32 of 1,024 nodes, with 10,000 blocks live, or 100,000 | 0.8 us, or 1.3 us | 9 us, or 18 us |
| The same for all 1,024 nodes | 6 us, or 17 us | 0.4 ms, or 1 ms |
| The same for a private block | 0.6 us, or 0.8 us | 2.9 us, or 3.4 us |
| Freeing that private block | 1 us, or 1.1 us | 0.4 us, or 0.7 us |
| Skipping a million holes a node that are too short, misaligned, or under another member's block | 1 us | 1.3 us |
| A pair passing a million holes a node that are each big enough but never line up | About 0.1 s once, and then 1 us | 38 ms each time |
| The same, and then naming the blockers | 230 ms the first time, and less after that | 180 ms |
| timed/resizes.stet: moving 2^40 bytes on each of 1,024 nodes, with two pages written on each | 10 ms, in 13 MB | |
| The same: moving a pair's block of 64 bytes, among 100,000 | 1 us | |
| timed/: nine loads of frees, hand-overs and growth, most with 100,000 blocks or more on 1,024 to 8,192 nodes | 0.6 s in all, in 25 MB | |
| timed/stencils.stet: 60,000 blocks by turns, for 64 teams of 25 on an 8 by 8 grid | 0.2 s | |
| The same: 50,000 blocks of 1,004 bytes and 10,000 frees, for 100 random teams of 8 to 16 on 32 nodes | 0.7 to 1.2 s, in 80 MB | |
| bench/unusual: making a heap of three nodes, and ten calls on it | 3.5 us | 2 us |

### Loads that are slow
In these, a call's time grows with the number of blocks, nodes or teams, so the whole load's grows faster than its size.

| Load | Example |
|-|-|
| A refusal names the blockers among many holes that never line up. | 0.1 to 0.2 s for each, with a million holes a node |
| A block that spans many such holes on two members keeps being replaced on a third. Its team passes them again after each `free`, or each resize that tries to move it. | 1 ms each time, for a block that spans 40,000 holes |
| Hundreds of small teams share the same few nodes, whose holes never line up. Each team has to follow the others' blocks. | 60,000 blocks by turns take 0.2 s for 90 teams. For 900 they take 3 s, and then 1 ms to replace each |
| Teams of eight or more have no pools, and their holes never line up. Every search passes them all again. | 20,000 blocks for three such teams by turns: 4 s |
| A long private block is steered, and two teammates' holes beside it never line up. | 0.7 ms for each, with 40,000 holes |
| Large teams that overlap many others lose their pools while their searches are short, and those then grow long. It can happen if they start with few live blocks, or if their blocks' sizes vary. | 100 random teams of 8 to 16 on 32 nodes take and free 20,000 blocks, one at a time, and then take 60,000: over a minute. Without that start, the 60,000 take under 1 s |
| Each large team overlaps a hundred or more others, and the blocks leave padding or mix sizes and alignments. Each team lists all those holes. | Squares of 9 by 9 on a 16 by 16 grid take 60,000 blocks of 1,004 bytes: 3.5 s and 300 MB. With mixed sizes and four alignments, 7 s and 370 MB |
| Large teams that overlap are refused thousands of times, or have many small teams or steered private blocks among them. Those calls look at each of their nodes' pools. | 60,000 requests for cubes of 27 on 64 nodes of a few MiB, which soon fill: 10 s |
| There are more than 256 large teams, so the later ones have no pools. | The team of all, the rows and the columns of a 256 by 256 grid take 100,000 blocks by turns: 8 s and 200 MB, against 0.15 s with 127 a side |
| A pool is given up, so each of its blocks is recorded on every member. | 3,000 refusals of a team whose nodes have been filled by 100,000 blocks for eight nodes and all 1,024 by turns: 6 s and 900 MB, nearly all in one call |
| A large team is refused among many holes that one member has filled, and that member has a high number. | With 50,000 holes on 1,024 nodes, 0.15 s each if it's node 1,023, against 4 ms if it's node 0 |
| Many large teams keep taking blocks above the holes of a team around them. Each lists those holes once. | A team of all takes 100,000 blocks of 1,004 bytes, and then its rows and columns take as many: 1 s and 140 MB on a 32 by 32 grid, and 5 s and 500 MB with 127 a side |
| A long block keeps being freed and allocated across another team's many holes, while a team around both keeps taking blocks. | 30 ms each time, across 100,000 holes |
| A block comes and goes on a node of a huge team, while that team is being searched at the same offsets, as it is in a heap that steers. | 50 us each time for 65,536 nodes |
| Many blocks are handed to a huge team, which takes a look at each member each time. | 30,000 blocks for 16,384 nodes: 3 s |
| A private block grows in small steps, so it's copied each time (see Resizing). | 4 KiB at a time up to 64 MiB: 90 s |
| The same for a sparse block, which takes some 3 us for each written page at each move. | 10,000 small resizes with 1,000 pages written: 30 s, in 4 MB |
| Every node is in very many teams. | Adding all 523,776 pairs of 1,024 nodes: 19 s |

## What's proved
These hold for any regions and teams, after any series of calls, for the tuned code that ships. The claims are in symheap.stet.

**Allocating and freeing**
- **A team has exactly the nodes that it was given,** and keeps them.
- **A team gets the lowest aligned offset that's free on all its members,** with the size that it asked for. It gets a `NoRoom` only if there's no such offset.
- **A private block is aligned, and gets a `NoRoom` only if its node has no room for it,** whatever `max_detours` is. With 0, it takes the highest place.
- **A new block's bytes were free on each of its nodes.** Those nodes give up just those bytes, and no other node gives up any.
- **No byte of a node is in two blocks.** Each byte of a region is either free or in a live block, so no space is lost, and no block passes its region's end. `holes` lists exactly the free bytes, in order, with no two holes touching.
- **`free` gives back exactly the block's bytes, on just the nodes that had it.** It accepts exactly the live blocks, and leaves the others live. A freed block stays dead when its place is reused.

**Reading and writing**
- **`put` changes just the bytes that it's given, on that node.** So it changes no other node, and no other block. Only `put` and `resize` change any bytes.
- **`get` returns what a `put` or a `resize` last wrote at that place on that node,** even if that was for an earlier block. Bytes that were never written read as zero.
- **Both accept exactly the ranges that are inside a live block on that node.**

**Resizing**
- **`resize` swaps a live block for one of the size that was asked for, with the same owner and alignment.** The old one is dead, and every other block stays live where it was. The new one takes only bytes that were free or the old one's, and the rest of the old one's are freed. No other free space changes.
- **A block stays if it fits where it is,** as it always does when it shrinks. With `may_move: false`, it never moves.
- **A block that may move is refused only if it fits nowhere,** counting its own bytes as free. When a team's block moves, it takes the lowest offset where it fits. A private one takes the highest, if `max_detours` is 0.
- **After a resize, each copy holds its own bytes up to the smaller size. If the block moved, the rest of its old place reads as zero on each of its nodes. No other byte of any node has changed.**

**Handing over**
- **`hand_over` swaps a live block for one of the team's, with the same offset, size and alignment.** The old one is dead, and every other block stays live where it was. No byte of any node changes.
- **A node that leaves gets back exactly the block's bytes.** One that joins had those bytes free and gives up just those, and no other node's free space changes.
- **It gets a `NoRoom` exactly if a joining member lacks room at the block's offset.** A block that isn't live in this heap is refused as `:unknown_block`, and otherwise a team that isn't this heap's as `:unknown_team`.

**Calls that fail**
- **A call that fails leaves the holes, the live blocks, the teams and the bytes as they were.** A `Misuse` or a refused hand-over changes nothing at all. Any other `NoRoom` may rearrange the heap's private records, which can change the speed of later calls.
- **A `NoRoom` names exactly the nodes that have no room at its offset.** There's at least one, and the others would fit there. In a resize or a hand-over, the block's own bytes count as free.
- **For a hand-over, or a resize with `may_move: false`, that offset is the block's own.** Otherwise it's 0 for a private block, and for a team's it's only tested (see below).
- **A call is a `Misuse` exactly when one of its arguments is wrong.**
- **A Team or a Block from a heap with another id is a `Misuse`** in every call that could use it, and `is_live` says false. So it reads, writes, takes and frees nothing.

The records that make the heap quick (its trees, pools and guides) are proved never to hide a free place, or to give out one that's in use. To read those proofs, start at `Ledger.is_valid`, in space/proofs/ledger.stet.

### Where the proofs stop
- **They're about calls that return.** It isn't proved that a call never panics, or that it ends. Indexes and sums that aren't proved safe are checked at run time. Writing more than 8 TiB panics.
- **They say nothing of time or memory.** Those are tested only on some loads, and the slow ones that we know of are listed above.
- **They don't tell apart heaps that have the same id.**

## What's only tested
- That a team's `NoRoom` names the *fewest* members, at the lowest such offset. The proof alone would allow an offset where every member is in the way.
- Which of its node's free places a private block gets, if `max_detours` isn't 0.
- That those two answers aren't changed by an earlier refusal, or by anything else that rearranges the heap's records.
- That a resize which has to move gets the same two answers as a new block would.
- Which kind of `Misuse` a wrong call gets, other than a hand-over.
- That calls end without a panic.
- That a move is quick and takes no memory for what's unwritten, or for the pages that it leaves all zero, and that a hand-over is quick however large the block is.
- That the heap's records keep it quick: the trees stay balanced, the bounds that let a search skip a list are exact, guides and trimmed trees are made when they're needed, common holes are listed only as far as pays, and just the pools that cost more than they save are given up.

The tests compare each part, and the whole heap, with a plain version that looks at every byte. They compare larger heaps' offsets, refusals, holes and bytes with one that has a plain list of holes for each node, on up to 200 nodes and with more large teams than there are pools.
