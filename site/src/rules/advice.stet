// Finds the shortest way to a purchase, for hints.
import ./floor { Floor }
import ./grid { Direction }
import ./motion { Twin, Twins }
import ./trip { Frame, Trip }

// A position that the search has reached, with the index of the one before it and the move between.
data Visit { frame: Frame, came_by: (Int, Direction)? = none }

pub fn shortest_route(floor: Floor, start: Frame) -> List<Direction>? {
  var visits: List<Visit> = [Visit { frame: start }]
  var seen = Set.of([position(start.twins)])
  var index = 0
  while index < visits.size {
    frame = visits[index].frame
    if frame.outcome is :bought(_) { return route_to(visits, index) }
    if frame.outcome == :shopping {
      for direction in Direction.all {
        next = frame.after_move(floor, direction)
        if next.outcome.is_meeting() or seen.has(position(next.twins)) { continue }
        seen.add(position(next.twins))
        visits.push(Visit { frame: next, came_by: (index, direction) })
      }
    }

    index += 1
  }

  none
}

// The next move turns both twins, so the way that they face now makes no difference to it.
fn position(twins: Twins) -> Twins {
  Twins { ava: Twin { ..twins.ava, facing: :up }, otto: Twin { ..twins.otto, facing: :up } }
}

fn route_to(visits: [Visit], last: Int) -> List<Direction> {
  var route = List<Direction>(), index = last
  while visits[index].came_by is some((earlier, direction)) {
    route.push(direction)
    index = earlier
  }

  route.reversed()
}

pub type Advice = go(direction: Direction, moves_left: Int) | undo(moves: Int)

// This is none once the presents are bought, or if they never could have been.
pub fn advise(take trip: Trip) -> Advice? {
  for undone in 0..=trip.route().size {
    if shortest_route(trip.floor, trip.now()) is some(route) {
      return if undone > 0 { :undo(undone) } else { :go(try route.first(), route.size) }
    }

    trip.undo()
  }

  none
}
