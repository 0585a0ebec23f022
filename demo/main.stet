// A small coupled weather model. Nodes 0 and 1 run the atmosphere, and nodes 2 and 3 the ocean.
// Nodes 1 and 2 also form the coupler, which passes values between them.

import symheap { Block, NoRoom, SymmetricHeap }

const node_count = 4
const region_size: Size = 4096
const bytes_per_mark = 128

// Draws each node's region, with a letter for each block and a dot for free space.
fn draw(heap: SymmetricHeap, blocks: [(Char, Block)]) {
  for node in 0..node_count {
    var marks = List.filled(region_size / bytes_per_mark, Char('.'))
    for (letter, block) in blocks {
      is_here = match block.owner {
        :team(team) => heap.members(team).has(node)
        :node(owner) => owner == node
      }

      if is_here {
        marks[block.offset / bytes_per_mark..block.span().end / bytes_per_mark].fill(letter)
      }
    }

    var line = "  node {node}  "
    for mark in marks { line.push_char(mark) }
    Console.print(line)
  }
}

fn main() {
  var heap = SymmetricHeap(List.filled(node_count, region_size), max_detours: 8)
  atmosphere = heap.add_team([0, 1])
  coupler = heap.add_team([1, 2])
  ocean = heap.add_team([2, 3])

  wind = heap.allocate(atmosphere, 512)
  salt = heap.allocate(ocean, 1536)
  flux = heap.allocate(coupler, 1024, alignment: 512)
  scratch = heap.allocate_private(0, 768)
  Console.print("Node 0's scratch (p) goes beside the flux (F), where node 1 has no room to share:")
  draw(heap, [('W', wind), ('S', salt), ('F', flux), ('p', scratch)])

  heap.put(flux, 2, 0, "rain")
  var received = [u8(0); 4]
  heap.get(flux, 2, 0, edit received)
  Console.print("Node 2 finds \"{received.utf8_lossy()}\" at offset {flux.offset}.")

  _ = heap.allocate(ocean, 2048) catch NoRoom(refusal) {
    Console.print("The ocean can't have 2048 bytes more ({refusal}).")
  }

  heap.free(flux)
  tide = heap.allocate(ocean, 2048)
  Console.print("Once the flux is freed, it can (T):")
  draw(heap, [('W', wind), ('S', salt), ('T', tide), ('p', scratch)])
}
