import random
import /support/helpers { nodes_from }

const region_size: Size = 600

type Trial { ledger: Ledger, guides: Guides = Guides(), live: List<(Size, Span)> = [] }

// Returns how many lookups it took, once it has checked the answer against a plain search's.
fn Trial.allocate(edit self, team: Size, request: Request) -> Int {
  var effort = Effort {}, plain_effort = Effort {}
  found = @guides.lowest_fit(@ledger, team, request, edit effort)
  expect found == @ledger.lowest_fit(team, request, edit plain_effort)
  if found is some(offset) {
    @ledger.take_for_team(team, request.at(offset))
    @live.push((team, request.at(offset)))
  }

  effort.avoidable()
}

fn Trial.free(edit self, at: Size) {
  (team, place) = @live.swap_remove(at)
  @ledger.free_for_team(team, place)
  @guides.reopen(@ledger, @ledger.teams.members[team], place)
}

fn Trial.guide_team(edit self, team: Size) {
  if not @guides.of_teams.has(team) {
    @guides.of_teams.add(@ledger, team, @ledger.teams.members[team])
  }
}

fn Trial.guide_node(edit self, node: Size) {
  if not @guides.of_nodes.has(node) { @guides.of_nodes.add(@ledger, node, [node]) }
}

// Each node lists just the guided teams that it's in, and itself if it's guided, once each.
fn Trial.expect_listed(self) {
  for node in 0..@ledger.node_count() {
    expected = @guides.of_teams.by_owner.keys().filter(team => @ledger.teams.has_member(team, node))
    expect (@guides.of_teams.owners_by_node.get(node)?.sorted() else []) == expected.sorted()
    expect (@guides.of_nodes.owners_by_node.get(node)?.size else 0)
      == Int(@guides.of_nodes.has(node))
  }
}

test "a guided search gives a plain one's answers, as teams and pools are added" (seed: u32) {
  var rng = random.new(seed)
  var trial = Trial { ledger: Ledger(List.filled_by(10, _ => Size(region_size - rng.below(50)))) }
  nodes = nodes_from(0, 10)
  for step in 0..400 {
    if step % 50 == 0 {
      _ = trial.ledger.add_team(rng.sample(nodes, 1 + rng.below(10)).sorted())
    }

    team = rng.below(trial.ledger.teams.members.size)
    if rng.chance(0.35) and not trial.live.is_empty() {
      trial.free(rng.below(trial.live.size))
    } else {
      trial.guide_team(team)
      _ = trial.allocate(team, Request { size: 1 + rng.below(12), alignment: 1 << rng.below(5) })
    }
  }

  trial.expect_listed()
}

// Returns how many lookups it took, once it has checked the answer against a plain search's.
fn Trial.allocate_private(edit self, request: Request, ceiling: Size) -> Int {
  var effort = Effort {}, plain_effort = Effort {}
  found = @guides.highest_fit(@ledger, 0, request, ceiling, edit effort)
  expect found == @ledger.highest_fit(0, request, ceiling, edit plain_effort)

  // Team 0 is node 0 alone, so its blocks are recorded as private ones are.
  if found is some(offset) {
    @ledger.take_for_team(0, request.at(offset))
    @live.push((0, request.at(offset)))
  }

  effort.avoidable()
}

fn with_large_teams() -> Trial {
  var trial = Trial { ledger: Ledger(List.filled(12, region_size)) }
  for (first, count) in [(0, 1), (0, 12), (0, 8), (4, 8), (0, 2)] {
    _ = trial.ledger.add_team(nodes_from(first, count))
  }

  trial
}

test "a node's guided search gives a plain one's answers" (seed: u32) {
  var rng = random.new(seed), trial = with_large_teams()
  for _ in 0..400 {
    request = Request { size: 1 + rng.below(12), alignment: 1 << rng.below(5) }
    if rng.chance(0.35) and not trial.live.is_empty() {
      trial.free(rng.below(trial.live.size))
    } else if rng.chance(0.5) {
      _ = trial.allocate(rng.below(5), request)
    } else {
      trial.guide_node(0)
      _ = trial.allocate_private(request, rng.below(2 * region_size))
    }
  }
}

test "a node steps between its own blocks and a pool's only once, however long they are" {
  var trial = with_large_teams()
  for n in 20..region_size / 3 {
    trial.ledger.take_for_team(n % 2, Span { start: 3 * n, end: 3 * n + 3 })
  }

  expect trial.allocate_private(span.one_byte, region_size) > 100

  // Its three lists are asked about its latest block, and then about the answer.
  for _ in 0..10 {
    expect trial.allocate_private(span.one_byte, region_size) == 6
  }

  // The guide goes once it has been unused for long enough.
  for _ in 0..1000 {
    _ = trial.allocate(1, span.one_byte)
    trial.free(trial.live.size - 1)
  }

  expect trial.guides.of_nodes.by_owner.is_empty()
  trial.expect_listed()
}

// Three pairs take a byte each by turns, so that their holes never line up.
fn three_pairs() -> Trial {
  var trial = Trial { ledger: Ledger(List.filled(3, region_size)) }
  for pair in [[0, 1], [1, 2], [0, 2]] { _ = trial.ledger.add_team([pair[0], pair[1]]) }
  for n in 0..region_size - 100 { _ = trial.allocate(n % 3, span.one_byte) }
  trial
}

test "a team doesn't pass its members' holes again, even once a block below them is replaced" {
  var trial = three_pairs()
  trial.free(0)

  // Each stretch that was taken since the team's last search costs two lookups, as does the answer.
  expect [0, 0, 1, 2].map(team => trial.allocate(team, span.one_byte)) == [2, 6, 6, 12]
}

test "a guided search counts its looks at pools, for a team or for a node" {
  var trial = with_large_teams(), effort = Effort {}
  pair = trial.ledger.add_team([0, 1])
  trial.guide_team(pair)
  trial.guide_node(0)
  _ = trial.guides.lowest_fit(trial.ledger, pair, span.one_byte, edit effort)
  expect effort.pool_lookups == 2
  _ = trial.guides.highest_fit(trial.ledger, 0, span.one_byte, region_size, edit effort)
  expect effort.pool_lookups == 4
}

test "a guide that's no longer used is dropped, and comes back in one search" {
  var trial = three_pairs()
  for _ in 0..region_size {
    _ = trial.allocate(0, span.one_byte)
    trial.free(trial.live.size - 1)
  }

  expect trial.guides.of_teams.by_owner.keys() == [0]
  trial.expect_listed()
  expect trial.allocate(1, span.one_byte) > 100 and trial.allocate(1, span.one_byte) == 4
}
