// Searches through a guide's places, and strikes out those that are in use. A team's search goes up
// from the bottom, and a node's comes down from the top.

part of guides

// A guided search that has taken this many steps probably has many more holes ahead of it.
const short_search = 8

// Returns the lowest offset where the block fits on every member of the guide's team.
fn Guide.lowest_fit(
  edit self,
  ledger: Ledger,
  team: Size,
  request: Request,
  edit effort: Effort,
) -> Size? {
  proved require ledger.is_valid() and team < ledger.teams.members.size
  spec members = ledger.teams.members[team]
  proved require @nodes == members and @is_true_to(ledger)
  claim @nodes == old @nodes and @is_true_to(ledger)
  claim if result is some(offset) { ledger.has_room_on_all(members, request, offset) }
  claim every other: Size {
    if ledger.has_room_on_all(members, request, other) {
      result is some(offset) and offset <= other
    }
  }

  lists = ledger.lists_for(ledger.teams.members[team])
  proof lists_say_what_is_free(ledger, members, lists)
  unaligned = Request { ..request, alignment: 1 }
  var from: Size = 0, steps = 0
  loop {
    // The search has passed no place where they all have room.
    invariant @is_true_to(ledger)
    invariant every other in 0..from { not ledger.has_room_on_all(members, request, other) }

    var was_misled = false
    first = @places.lowest_fit(request, from, edit was_misled)
    if was_misled { @places.trim(request) }
    offset = try first
    effort.lookups += lists.size
    effort.pool_lookups += lists.size - ledger.teams.members[team].size

    prove every other in from..offset { not ledger.has_room_on_all(members, request, other) } by {
      if ledger.has_room_on_all(members, request, other) { prove @places.has_room(request, other) }
    }

    // A member with no room moves the search on to its next hole that's long enough. Asking it for
    // an aligned one would save few steps, and have it keep trimmed holes.
    from = offset
    for at, list in lists {
      // No member moves the search past a place where they all have room.
      invariant every other in 0..from { not ledger.has_room_on_all(members, request, other) }
      invariant @is_true_to(ledger) and from >= offset
      invariant from > offset
        or every done in lists[..at] { ledger.lists[done].has_room(request, offset) }

      used = ledger.lists[list].first_used(request.at(offset)) else continue
      _ = @places.exclude(used)
      prove every other: Size {
        if ledger.has_room_on_all(members, request, other) {
          (every byte in other..other + request.size { all_have(ledger.lists, lists, byte) })
            and ledger.lists[list].has_room(unaligned, other)
        }
      }

      from = max(from, try ledger.lists[list].lowest_fit(unaligned, offset, edit was_misled))
    }

    if from == offset { return offset }
    steps += 1
    if steps >= short_search { @strike_ahead(ledger, team, from, edit effort) }
  }
}

// Strikes out the guide's next hole, up to its first byte that's common. A plain search passes the
// members' holes there far more quickly than striking them out one by one would.
fn Guide.strike_ahead(edit self, ledger: Ledger, team: Size, from: Size, edit effort: Effort) {
  proved require ledger.is_valid() and team < ledger.teams.members.size
  proved require @nodes == ledger.teams.members[team] and @is_true_to(ledger)
  claim @nodes == old @nodes and @is_true_to(ledger)

  ahead = @places.hole_after(from).overlap(Span { ..span.everywhere, start: from })
  if ahead.size() <= 0 { return }
  end = ledger.lowest_fit_in(ahead, team, span.one_byte, edit effort) else ahead.end
  _ = @places.exclude(Span { start: ahead.start, end })
}

// Returns the highest offset where the block fits on the guide's node, at or below `ceiling`.
fn Guide.highest_fit(
  edit self,
  ledger: Ledger,
  node: Size,
  request: Request,
  ceiling: Size,
  edit effort: Effort,
) -> Size? {
  proved require ledger.is_valid() and node < ledger.node_count()
  proved require @nodes == [node] and @is_true_to(ledger)
  claim @nodes == old @nodes
    and @is_true_to(ledger)
    and ledger.is_highest_fit(result, node, request, ceiling)

  lists = ledger.lists_for([node])
  proof lists_say_what_is_free(ledger, [node], lists)
  unaligned = Request { ..request, alignment: 1 }
  var end = ceiling
  loop {
    invariant @is_true_to(ledger)
    invariant every other: Size {
      not (end < other + request.size <= ceiling and ledger.has_room(node, request, other))
    }

    var was_misled = false
    highest = @places.highest_fit(request, end, edit was_misled)
    if was_misled { @places.trim(request) }
    place = request.at(try highest)
    effort.lookups += lists.size
    effort.pool_lookups += lists.size - 1

    prove every other: Size {
      not (place.end < other + request.size <= end and ledger.has_room(node, request, other))
    }

    end = place.end
    for at, list in lists {
      // No list moves the search past a place where the node has room.
      invariant every other: Size {
        not (end < other + request.size <= ceiling and ledger.has_room(node, request, other))
      }

      invariant @is_true_to(ledger) and end <= place.end
      invariant end < place.end or every done in lists[..at] { ledger.lists[done].has_all(place) }

      used = ledger.lists[list].whole_used(place) else continue
      _ = @places.exclude(used)
      prove every other: Size {
        if ledger.has_room(node, request, other) {
          (every byte in other..other + request.size { all_have(ledger.lists, lists, byte) })
            and ledger.lists[list].has_room(unaligned, other)
        }
      }

      lower = try ledger.lists[list].highest_fit(unaligned, place.end, edit was_misled)
      end = min(end, lower + request.size)
    }

    if end == place.end { return place.start }
  }
}
