import random

fn span(start: Size, end: Size) -> Span { Span { start, end } }

fn runs_of_free(is_free: [Bool]) -> List<Span> {
  var runs = List<Span>()
  for at, free in is_free {
    if not free { continue }
    if at > 0 and is_free[at - 1] {
      runs[runs.size - 1].end += 1
    } else {
      runs.push(span(at, at + 1))
    }
  }

  runs
}

// Checks each width and summary, and that the leaves are at one depth, which it returns.
fn checked_depth(tree: Tree) -> Int {
  expect tree.width() <= max_width
  :branch(children) = tree else return 1
  expect children.size >= 2
  for child in children {
    expect child.tree.width() >= min_width and child.summary == child.tree.summarize()
  }

  depths = children.map(child => checked_depth(child.tree))
  expect depths.all(depth => depth == depths[0])
  depths[0] + 1
}

fn has_room(hole: Span, request: Request, from: Int) -> Bool {
  max(hole.start, from).round_up(request.alignment) + request.size <= hole.end
}

fn expect_agreement(list: FreeList, is_free: [Bool], edit rng: random.Rng) {
  holes = runs_of_free(is_free)
  expect list.holes() == holes
  for _ in 0..20 {
    request = Request { size: 1 + rng.below(1 << rng.below(6)), alignment: 1 << rng.below(12) }
    limit = rng.below(is_free.size + 2)
    expect list.first_hole(request, limit)
      == holes.first_where(hole => has_room(hole, request, limit))
    expect list.highest_fit(request, limit)
      == holes.filter_map(hole => hole.highest_fit(request, limit)).last()
  }
}

test "a freed span joins the holes on both sides" {
  var list = FreeList(100)
  list.remove(span(10, 40))
  list.add(span(20, 30))
  expect list.holes() == [span(0, 10), span(20, 30), span(40, 100)]
  list.add(span(10, 20))
  list.add(span(30, 40))
  expect list.holes() == [span(0, 100)]
}

test "an empty region has no holes" { expect FreeList(0).holes().is_empty() }

test "a summary says exactly which alignments a hole offers" {
  for start in 0..40 {
    for end in start + 1..40 {
      for alignment in [1, 2, 4, 8, 16, 32, 64, 1 << 56] {
        request = Request { size: 1, alignment }
        expect Summary.of(span(start, end)).may_fit(request)
          == has_room(span(start, end), request, 0)
      }
    }
  }
}

// The region is filled in a random order and emptied in another, so the tree grows and shrinks
// twice.
test "it agrees with a flag for each byte, as the tree grows to three levels and back" (seed: u16) {
  set_time_limit(120s)
  var rng = random.new(seed), pieces = List<Span>(), size = 0
  for _ in 0..4000 {
    pieces.push(span(size, size + 1 + rng.below(3)))
    size = pieces[pieces.size - 1].end
  }

  var list = FreeList(size), is_free = List.filled(size, true), deepest = 0
  for frees in [false, true] {
    rng.shuffle(edit pieces)
    for step, piece in pieces {
      if frees { list.add(piece) } else { list.remove(piece) }
      is_free[piece.start..piece.end].fill(frees)
      if step % 400 == 399 {
        deepest = max(deepest, checked_depth(list.root))
        expect_agreement(list, is_free, edit rng)
      }
    }
  }

  expect deepest == 3 and list.root == :leaf([span(0, size)])
}
