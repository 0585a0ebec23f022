# symheap
This package is a symmetric heap for simulated nodes. Each node has a region of bytes, and belongs to any number of teams. A team's block gets the same offset on every member, so one process can write straight into another's copy. That works even when teams overlap and their members also allocate privately.

## A first program
Make a program, and add the package to it. DIR is the folder that this file is in.

```sh
stet new forecast tool empty
cd forecast
stet add DIR weather/symheap
```

Put this in src/main.stet.

```stet
import weather/symheap { NoRoom, SymmetricHeap }

fn main() {
  var heap = SymmetricHeap([4096, 4096, 4096])  // These are the sizes of nodes 0 to 2.
  west = heap.add_team([0, 1])
  east = heap.add_team([1, 2])

  wind = heap.allocate(west, 1000)
  rain = heap.allocate(east, 1000, alignment: 64)
  scratch = heap.allocate_private(2, 800)
  Console.print("wind at {wind.offset}, rain at {rain.offset}, scratch at {scratch.offset}")

  _ = heap.allocate(west, 3000) catch NoRoom(refusal) { Console.print("{refusal}") }

  heap.put(rain, 1, 0, "drizzle")  // This writes at the start of node 1's copy.
  storm = heap.resize(rain, 2000)
  drifted = heap.hand_over(storm, west)

  var seen = [u8(0); 7]
  heap.get(drifted, 1, 0, edit seen)
  Console.print("node 1 still has {seen.utf8_lossy()} at {drifted.offset}")
  heap.free(drifted)
}
```

`stet run` then prints this.

```text
wind at 0, rain at 1024, scratch at 3296
no room: node 1 is in the way at offset 1000
node 1 still has drizzle at 1024
```

For a longer example, which draws the regions, run `stet run demo/main.stet` in this folder.

## The calls
| Call | What it does |
|-|-|
| `SymmetricHeap(region_sizes, max_detours = 0, id = 0)` | Makes a node for each size, of up to 2^56 bytes. |
| `add_team(nodes)`, `members(team)` | Adds a team at any time, and lists its nodes. |
| `allocate(team, size, alignment = 8)` | Takes the lowest aligned offset that's free on every member. An alignment is a power of two. |
| `allocate_private(node, size, alignment = 8)` | Takes space on one node. By default it takes the highest place, out of the teams' way. |
| `resize(block, size, may_move = true)` | Replaces a block with one of another size, which keeps its bytes. |
| `hand_over(block, team)` | Replaces a block with one that belongs to any team you choose, at the same offset. |
| `free(block)`, `is_live(block)` | Gives a block back, and says whether it's still allocated. |
| `put(block, node, at, bytes)`, `get(block, node, at, edit into)` | Writes or reads one node's copy, from `at` bytes into the block. |
| `holes(node)` | Lists a node's free stretches. |

A Block has an `offset`, a `size` and an `owner`. `resize` and `hand_over` take a team's block or a private one, and keep its alignment. **The old Block is then dead,** even if nothing changed, so use the one that's returned.

A call that fails changes nothing that you can see. It fails with a `Misuse` if an argument is wrong, and with a `NoRoom` if there's no space. A `NoRoom` has the `blockers`, which are the fewest members without which the rest would fit, and the lowest `offset` where that few are in the way.

**A resized block stays where it is if it fits there,** as it always does when it shrinks. Otherwise it's placed or refused as a new block would be if the old one had just been freed. A move leaves zeros in the old place, apart from where the kept bytes land. If others already hold the offset, pass `may_move: false`.

**A hand-over copies and clears nothing,** so a joining member's copy holds whatever was last written there. Each joining member needs room at the block's own offset. Every team fills from 0, so expect a low block to be refused often.

## Advice
- **Give each heap its own `id`,** if you have several. A heap refuses a Team or a Block with another id. It can't tell apart heaps with the same id, which includes copies and heaps that were left with the default. Their calls can then act on the wrong block.
- **Add the largest teams first.** Only the first 256 teams of eight or more nodes get the records that keep a large team quick.
- **Don't grow a private block in small steps.** It has no room above it, so it's copied each time. Double its size instead, or allocate the most that it will need. You can also allocate it for a team of just that node, whose blocks go at the bottom and can grow in place.
- **Memory follows what you have written, and not what's live.** Only the 2 KiB pages that are written take memory, so a huge block with little in it is cheap, even to move. Freeing a block gives no memory back, since its bytes stay for the next block there. Pages that a move leaves all zero are reused. Writing more than 8 TiB panics.
- **Steer private blocks only if your team blocks stay.** With `max_detours: 8`, a private block steps down past up to eight shareable stretches, looking for space that no team could use, and otherwise takes the highest place. That packs an uneven load better, but the block is in the way once the teams free theirs.

## Loads that are slow
Most calls take about a microsecond. In the loads below, a call's time grows with the number of blocks, nodes or teams. A *large* team has eight or more nodes, and a *padded* block is one such as 1,004 bytes, which leaves a gap before the next. The times are rough, and are for one core.

| Load | Example |
|-|-|
| A team is refused, and its members have many holes that never line up. | Each refusal takes 0.2 s with a million holes a node. |
| A large team is refused, and a member with a high number has filled its many holes. | Each refusal takes 0.15 s with 50,000 holes on 1,024 nodes. |
| Refusals, steering or other teams' searches keep passing a large team's blocks. One call then copies their records to every member, and that team may be slow for good. | 3,000 refusals among 100,000 blocks on 1,024 nodes take 6 s and 900 MB. |
| There are more than 256 large teams. | A 256 by 256 grid's rows, columns and whole take 8 s and 200 MB for 100,000 blocks. |
| Large teams that came after those 256, or have been slowed for good, have holes that never line up. | Three such teams take 4 s for 20,000 blocks. |
| Large teams overlap many others, and start with few live blocks or with varied sizes. | 100 teams on 32 nodes take and free 20,000 blocks one at a time. The next 60,000 take over a minute. |
| Each large team overlaps a hundred others, and blocks are padded or mixed. | Squares of 9 by 9 on a 16 by 16 grid take up to 7 s and 370 MB for 60,000 blocks. |
| Large teams overlap, and are often refused, or have many small teams or steered blocks among them. | 60,000 requests for cubes of 27 on 64 nodes that soon fill take 10 s. |
| Many large teams take blocks above the padded blocks of a team around them. | A 127 by 127 grid takes 5 s and 500 MB for 100,000 of each kind. |
| Hundreds of small teams share a few nodes, whose holes never line up. | 900 teams take 3 s for 60,000 blocks, and then 1 ms to replace each. |
| A long block keeps being replaced or moved, across other members' holes that never line up. | That takes 1 ms each time across 40,000 holes. |
| A long block comes and goes across another team's holes, while a team around both allocates. | That takes 30 ms each time across 100,000 holes. |
| A long private block is steered beside teammates' holes that never line up. | That takes 0.7 ms each time beside 40,000 holes. |
| A block comes and goes on one node of a huge team, which is searching the same offsets, as steering does. | That takes 50 us each time with 65,536 nodes. |
| Many blocks are handed to a huge team. | 30,000 blocks take 3 s with 16,384 nodes. |
| A private block has been handed to a large team, and is still live. | Its members' private calls are up to 1.7 times slower. |
| A private block grows in small steps, even if little of it is written. | Growing by 4 KiB up to 64 MiB takes 90 s. With 1,000 pages written, 10,000 steps take 30 s. |
| Many holes are too short once aligned, and the load mixes alignments. | A dozen alignments are ten times slower than one. |
| Every node is in very many teams. | Adding all the pairs of 1,024 nodes takes 19 s. |

## What's proved
These hold for any regions and teams, after any series of calls. The claims are in symheap.stet, and `stet prove` checks them.
- **A team's block gets the lowest aligned offset that's free on all its members,** and is refused only if there is none. A team keeps exactly the nodes that it was given, and no other node gives up space for it.
- **A private block is aligned, and is refused only if its node has no room.** It takes the highest place if `max_detours` is 0.
- **No byte is in two blocks, and none is lost.** `free` gives back exactly a live block's bytes, and the block then stays dead. `holes` lists exactly the free bytes.
- **`put` changes just the bytes that it's given, on that node.** `get` returns what a `put` or a `resize` last left there, or else zeros. Both stay inside a live block, and no other call changes any bytes.
- **A resized block keeps its owner, its alignment and each copy's bytes up to the smaller size.** It stays if it fits, and never moves if you forbid that. Otherwise it's refused only if it fits nowhere, and a team's block moves to the lowest offset, or an unsteered private one to the highest. A move clears the rest of the old place, and no other byte changes.
- **A handed block keeps its offset, its size and its alignment.** A node that leaves gets back exactly its bytes, and there's a `NoRoom` exactly if a joining member lacks room.
- **A call that fails leaves the holes, the live blocks, the teams and the bytes as they were.** It's a `Misuse` exactly if an argument is wrong, as a Team or a Block with another id is.
- **A `NoRoom` names exactly the nodes that lack room at its offset,** and there's at least one. A block's own bytes count as free. That offset is the block's own for a hand-over or a resize that must not move, and is otherwise 0 for a private block.

The proofs are about calls that return. They say nothing of time or memory, and don't tell apart heaps with the same id.

## What's only tested
The tests compare the heap with slow, plain versions of it, and time some large loads. `stet test --scripts` runs them all. They're the only check on the following.
- A team's `NoRoom` names the *fewest* members, at the lowest such offset.
- A steered private block gets the place that's described above.
- Those two answers are the same for a block that has to move as for a new one, and no earlier refusal changes them.
- A wrong call gets the right kind of `Misuse`, and each refusal has the right text.
- Calls end without a panic.
- Calls are quick, and take as little memory as is said above.

To work on the package itself, start with AGENTS.md.
