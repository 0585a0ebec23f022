import random
import /support/helpers { nodes_from }
import ./plain

fn common_fit(lists: [FreeList], members: [Size], request: Request, bounds: Span) -> Size? {
  var offers = members.map(list => Offer(list))
  lowest_common_fit(lists, edit offers, request, bounds)
}

fn fit(pictures: [Str], size: Size, alignment: Size) -> Size? {
  lists = pictures.map(picture => plain.list_of(picture))
  members = nodes_from(0, lists.size)
  common_fit(lists, members, Request { size, alignment }, Span { start: 0, end: 99 })
}

test fit {
  ["..##....", "#....#.."], 1, 1 => 1
  ["..##....", "#....#.."], 2, 1 => 6
  ["..##....", "#....#.."], 1, 4 => 4
  ["..##....", "#....#.."], 3, 1 => none
  [".#.#.#.#", "#.#.#.#."], 1, 1 => none
  ["####....", "...."], 1, 1     => none
}

test "it agrees with trying every offset in turn" (seed: u32) {
  var rng = random.new(seed)
  for _ in 0..20 {
    pictures = plain.random_pictures(edit rng)
    lists = pictures.map(picture => plain.list_of(picture))
    members = nodes_from(0, lists.size).filter(_ => rng.chance(0.8))
    size = 1 + rng.below(5)
    alignment = 1 << rng.below(4)
    bounds = Span { start: rng.below(20), end: 20 + rng.below(plain.longest_picture) }
    expected = List.filled_by(bounds.end - size + 1, offset => Size(offset)).first_where(offset => {
      offset >= bounds.start
        and offset % alignment == 0
        and members.all(node => plain.has_room(pictures[node], offset, size))
    })

    expect common_fit(lists, members, Request { size, alignment }, bounds) == expected
  }
}

test "it finds every common fit in turn, across many leaves" (seed: u32) {
  var rng = random.new(seed)
  pictures = plain.long_pictures(edit rng, 1200)
  lists = pictures.map(picture => plain.list_of(picture))
  members = nodes_from(0, lists.size)
  request = Request { size: 1 + rng.below(3), alignment: 1 << rng.below(3) }
  var bounds = Span { start: 0, end: 1300 }
  for offset in 0..bounds.end by request.alignment {
    if not pictures.all(picture => plain.has_room(picture, offset, request.size)) { continue }
    expect common_fit(lists, members, request, bounds) == offset
    bounds.start = offset + 1
  }

  expect common_fit(lists, members, request, bounds) is none
}
