import random
import /support/helpers { nodes_from }
import ./plain

fn nearest(pictures: [Text], size: Size) -> NearestFit {
  members = nodes_from(0, pictures.size)
  var effort = Effort {}
  nearest_fit(plain.ledger_of(pictures), members, Request { size, alignment: 1 }, edit effort)
}

test "every member that's full, or whose region is too small, is named" {
  expect nearest(["#.#.", "#...", ".", "...."], 2) == NearestFit { offset: 1, blockers: [0, 2] }
  expect nearest(["####", ""], 1) == NearestFit { offset: 0, blockers: [0, 1] }
}

test "the odd one out is named, and not all those who agree with each other" {
  expect nearest(["..####", "####..", "####.."], 2) == NearestFit { offset: 4, blockers: [0] }
}

test "a tie goes to the lowest offset" {
  expect nearest(["##..", "..##"], 2) == NearestFit { offset: 0, blockers: [0] }
}

fn expect_plain_answer(pictures: [Text], edit rng: random.Rng) {
  members = nodes_from(0, pictures.size).filter(_ => rng.chance(0.9))
  request = Request { size: 1 + rng.below(12), alignment: 1 << rng.below(4) }
  var expected = NearestFit { offset: 0, blockers: members }
  for offset in 0..(pictures.map(picture => picture.size).max() else 0) by request.alignment {
    blockers = members.filter(node => not plain.has_room(pictures[node], offset, request.size))
    if blockers.size < expected.blockers.size { expected = NearestFit { offset, blockers } }
  }

  var effort = Effort {}
  expect nearest_fit(plain.ledger_of(pictures), members, request, edit effort) == expected
}

test "it agrees with counting the blockers at every offset" (seed: u32) {
  var rng = random.new(seed)
  for _ in 0..20 {
    expect_plain_answer(plain.random_pictures(edit rng), edit rng)
  }

  expect_plain_answer(plain.long_pictures(edit rng, 1200), edit rng)
}

test "trimmed holes change no refusal" (seed: u16) {
  var rng = random.new(seed), effort = Effort {}
  pictures = plain.long_pictures(edit rng, 5000)
  members = nodes_from(0, pictures.size)
  request = Request { size: 2 + rng.below(5), alignment: 2 << rng.below(4) }
  ledger = plain.ledger_of(pictures)
  var trimmed = copy ledger
  trimmed.trim(members, request)
  expect trimmed != ledger
  expect nearest_fit(trimmed, members, request, edit effort)
    == nearest_fit(ledger, members, request, edit effort)
}
