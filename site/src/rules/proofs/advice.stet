// Why the search finds a shortest route whenever there's one.
part of advice

// How things stand after these moves, which are ignored once the trip is over.
spec fn end_of(floor: Floor, start: Frame, route: [Direction]) -> Frame {
  direction = route.last() else return start
  before = end_of(floor, start, route[..route.size - 1])
  if before.outcome == :shopping { before.after_move(floor, direction) } else { before }
}

proof fn the_search_plays_by_the_rules(trip: Trip, rest: [Direction]) {
  claim frames_along(trip.floor, route_of(trip.frames) + rest).last()
    == end_of(trip.floor, trip.now(), rest)

  if rest.size > 0 { the_search_plays_by_the_rules(trip, rest[..rest.size - 1]) }
}

// The first visit is the start, and each other is one move on from an earlier one.
spec fn is_tree(floor: Floor, start: Frame, visits: [Visit]) -> Bool {
  visits.size > 0 and visits[0].moves == 0 and every index, visit in visits {
    match visit.came_by {
      none => visit.frame == start and visit.moves == 0
      some((earlier, direction)) => 0 <= earlier < index
        and visits[earlier].frame.outcome == :shopping
        and visit.frame == visits[earlier].frame.after_move(floor, direction)
        and visit.moves == visits[earlier].moves + 1
    }
  }
}

spec fn is_index_of(seen: Map<Frame, Int>, visits: [Visit]) -> Bool {
  every key, index in seen {
    0 <= index < visits.size and position(visits[index].frame) == key
  }
}

// The visits are in order of their moves, and none is over a move beyond the next to be explored.
spec fn is_queued(visits: [Visit], next: Int) -> Bool {
  (every later in 0..visits.size {
    every earlier in 0..later { visits[earlier].moves <= visits[later].moves }
  })
    and (if 0 <= next < visits.size {
      every visit in visits { visit.moves <= visits[next].moves + 1 }
    })
}

spec fn is_explored(floor: Floor, visits: [Visit], seen: Map<Frame, Int>, index: Int) -> Bool {
  0 <= index < visits.size and match visits[index].frame.outcome {
    :bought(_) => false
    :shopping => every direction: Direction {
      is_followed(floor, visits, seen, visits[index], direction)
    }
    else => true
  }
}

spec fn is_followed(
  floor: Floor,
  visits: [Visit],
  seen: Map<Frame, Int>,
  from: Visit,
  direction: Direction,
) -> Bool {
  is_accounted_for(visits, seen, from.frame.after_move(floor, direction), from.moves + 1)
}

// It's a meeting, or the search has got there in this many moves at most.
spec fn is_accounted_for(visits: [Visit], seen: Map<Frame, Int>, frame: Frame, moves: Int) -> Bool {
  frame.outcome.is_meeting()
    or (seen.get(position(frame)) is some(index)
      and 0 <= index < visits.size
      and visits[index].moves <= moves)
}

// The search has accounted for the end of every route that's no longer than the next to be
// explored.
proof fn no_route_is_missed(search: Search, route: [Direction]) {
  claim if search.next == search.visits.size or route.size <= search.visits[search.next].moves {
    is_accounted_for(
      search.visits,
      search.seen,
      end_of(search.floor, search.start, route),
      route.size,
    )
  }

  if route.last() is some(direction) {
    no_route_is_missed(search, route[..route.size - 1])
    spec before = end_of(search.floor, search.start, route[..route.size - 1])
    if search.seen.get(position(before)) is some(index) {
      facing_makes_no_difference(search.floor, before, search.visits[index].frame, direction)
      prove if index < search.next and before.outcome == :shopping {
        is_followed(search.floor, search.visits, search.seen, search.visits[index], direction)
      }
    }
  }
}

proof fn facing_makes_no_difference(floor: Floor, a: Frame, b: Frame, direction: Direction) {
  require position(a) == position(b)
  claim a.after_move(floor, direction) == b.after_move(floor, direction)

  prove a.twins.tick(floor, direction) == b.twins.tick(floor, direction)
}
