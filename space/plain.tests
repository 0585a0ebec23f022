// A slow and obvious picture of the nodes' regions, which the tests compare the real code with.

import random
import ./free_list { FreeList }
import ./ledger { Ledger }
import ./span { Span }

// A picture has a character for each byte of a region: '.' if it's free, and '#' if it's in use.
pub fn list_of(picture: Str) -> FreeList {
  var list = FreeList(picture.size)
  for at, byte in picture.bytes {
    if byte == '#' { list.remove(Span { start: at, end: at + 1 }) }
  }

  list
}

// Each picture is a node's, and its bytes are used privately.
pub fn ledger_of(pictures: [Text]) -> Ledger {
  var ledger = Ledger(pictures.map(picture => Size(picture.size)))
  for node, picture in pictures {
    for at, byte in picture.bytes {
      if byte == '#' { ledger.take_for_node(node, Span { start: at, end: at + 1 }) }
    }
  }

  ledger
}

pub fn has_room(picture: Str, offset: Int, size: Int) -> Bool {
  offset + size <= picture.size and not picture.bytes[offset..offset + size].has('#')
}

// No picture from `random_pictures` is longer than this.
pub const longest_picture = 96

// Returns one to six regions, of different sizes and crowded to different degrees.
pub fn random_pictures(edit rng: random.Rng) -> List<Text> {
  var pictures = List<Text>()
  for _ in 0..1 + rng.below(6) {
    var picture = ""
    crowding = rng.float() * rng.float()
    for _ in 0..rng.below(longest_picture / 4 + 1) {
      picture.add((if rng.chance(crowding) { "#" } else { "." }).repeat(1 + rng.below(4)))
    }

    pictures.push(picture)
  }

  pictures
}

// Returns regions with so many holes that their trees have several leaves, and so crowded that they
// have little in common.
pub fn long_pictures(edit rng: random.Rng, size: Size) -> List<Text> {
  List.filled_by(2 + rng.below(4), _ => {
    var picture = ""
    while picture.size < size {
      picture.add("#".repeat(1 + rng.below(9)) + ".".repeat(1 + rng.below(6)))
    }

    picture
  })
}
