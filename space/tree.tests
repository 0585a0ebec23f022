import random

fn bytes(start: Size, end: Size) -> Span { Span { start, end } }

fn runs_of_free(is_free: [Bool]) -> List<Span> {
  var runs = List<Span>()
  for at, free in is_free {
    if not free { continue }
    if at > 0 and is_free[at - 1] {
      runs[runs.size - 1].end += 1
    } else {
      runs.push(bytes(at, at + 1))
    }
  }

  runs
}

// Checks each width and summary, and that the leaves are at one depth, which it returns.
fn checked_depth<W: Word + Number>(tree: Tree<W>) -> Int {
  count = tree.summary.count()
  expect 1 <= count < width
  for at in 0..count {
    child = tree.children.row(at)
    expect not child.is_full() and (child.count() >= min_width or count == 1)
    holes = holes_under(tree, at)
    expect tree.summary.end(at) == child.end(child.count() - 1)
    expect tree.summary.size(at) == (holes.map(hole => hole.size()).max() else 0)
    expect tree.alignments[at] == (holes.map(hole => alignment_bits(hole)).max() else 0)
  }

  :branches(branches) = tree.children else return 2
  expect branches.size == count and count >= 2
  depths = branches.map(branch => checked_depth(branch))
  expect depths.all(depth => depth == depths[0])
  depths[0] + 1
}

fn holes_under<W: Word + Number>(tree: Tree<W>, at: Position) -> List<Span> {
  match tree.children {
    :leaves(leaves) =>
      List.filled_by(width, entry => leaves[at].hole(entry)).filter(hole => hole.size() > 0)
    :branches(branches) => holes_of(branches[at])
  }
}

fn holes_of<W: Word + Number>(tree: Tree<W>) -> List<Span> {
  var holes = List<Span>()
  tree.collect(edit holes)
  holes
}

fn has_room(hole: Span, request: Request, from: Int) -> Bool {
  max(hole.start, from).round_up(request.alignment) + request.size <= hole.end
}

fn expect_agreement<W: Word + Number>(tree: Tree<W>, is_free: [Bool], edit rng: random.Rng) {
  holes = runs_of_free(is_free)
  expect holes_of(tree) == holes
  var misses = 0
  for _ in 0..20 {
    request = Request { size: 1 + rng.below(1 << rng.below(6)), alignment: 1 << rng.below(12) }
    limit = rng.below(is_free.size + 2)
    expect tree.run_from(request, limit, edit misses).map(run => run.first())
      == holes.first_where(hole => has_room(hole, request, limit))
    expect tree.hole_after(limit) == (holes.first_where(hole => hole.end > limit) else span.beyond)
    expect tree.highest_fit(request, limit, edit misses)
      == holes.filter_map(hole => hole.highest_fit(request, limit)).last()
  }
}

test "a summary says exactly which alignments a hole offers" {
  for start in 0..40 {
    for end in start + 1..40 {
      var tree = Tree<u32>.new()
      tree.add(bytes(start, end))
      for alignment in [1, 2, 4, 8, 16, 32, 64, 1 << 56] {
        request = Request { size: 1, alignment }
        expect tree.may_align(0, request) == has_room(bytes(start, end), request, 0)
      }
    }
  }
}

// The region is filled in a random order and emptied in another, so the tree grows and shrinks
// twice.
fn fill_and_empty<W: Word + Number>(seed: Int) {
  var rng = random.new(seed), pieces = List<Span>(), size = 0
  for _ in 0..4000 {
    pieces.push(bytes(size, size + 1 + rng.below(3)))
    size = pieces[pieces.size - 1].end
  }

  var tree = Tree<W>.new(), is_free = List.filled(size, true), deepest = 0
  tree.add(bytes(0, size))
  unused = tree
  for frees in [false, true] {
    rng.shuffle(edit pieces)
    for step, piece in pieces {
      if frees { tree.add(piece) } else { tree.remove(piece) }
      is_free[piece.start..piece.end].fill(frees)
      if step % 400 == 399 {
        deepest = max(deepest, checked_depth(tree))
        expect_agreement(tree, is_free, edit rng)
      }
    }
  }

  expect deepest == 3 and tree == unused
}

test "it agrees with a flag for each byte, as the tree grows to three levels and back" (seed: u16) {
  set_time_limit(120s)
  fill_and_empty<u32>(seed)
  fill_and_empty<Int>(seed)
}
