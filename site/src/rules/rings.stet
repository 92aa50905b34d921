// Finds the rides that would never end.
import ./floor { Floor, index_of }
import ./grid { Cell, Direction, columns, rows }
import ./motion { Twin }
import ./trip { Frame, longest_ride, ride }

// The squares that a twin could be carried round for ever, in reading order. Every ride is tried,
// and one that outlasts the longest has left behind whatever led into its ring.
pub fn ring_squares(floor: Floor) -> List<Cell> {
  claim result.is_empty() == every_ride_ends(floor)

  var found = List<Cell>()
  for y in 0..rows {
    for x in 0..columns {
      invariant found.is_empty() == every at: Cell {
        at.y > y or (at.y == y and at.x >= x) or rides_end_from(floor, at)
      }

      for cell in still_riding_at(floor, Cell { x, y }) {
        if not found.has(cell) { found.push(cell) }
      }
    }
  }

  found.sorted_by(index_of)
}

// Where the rides from this square have got to, if they haven't ended.
fn still_riding_at(floor: Floor, at: Cell) -> List<Cell> {
  claim result.is_empty() == rides_end_from(floor, at)

  var found = List<Cell>()
  for tried, direction in Direction.all {
    invariant found.is_empty() == every way: Direction {
      Int(way) >= tried or carried(floor, at, way, longest_ride).1 is none
    }

    rider = after_longest_ride(floor, Twin { at, drift: direction })
    if rider.drift is not none { found.push(rider.at) }
  }

  found
}

fn after_longest_ride(floor: Floor, start: Twin) -> Twin {
  claim (result.at, result.drift) == carried(floor, start.at, start.drift, longest_ride)

  var twin = start
  for ridden in 0..longest_ride {
    invariant carried(floor, twin.at, twin.drift, longest_ride - ridden)
      == carried(floor, start.at, start.drift, longest_ride)

    if twin.drift is none { break }
    twin = twin.step(floor, none)
  }

  twin
}

// Wherever a twin is set going, they've stopped before a move's ticks are up.
pub spec fn every_ride_ends(floor: Floor) -> Bool {
  every at: Cell { rides_end_from(floor, at) }
}

spec fn rides_end_from(floor: Floor, at: Cell) -> Bool {
  every direction: Direction { carried(floor, at, direction, longest_ride).1 is none }
}

// Where a twin is, and how they're drifting, after so many ticks with no control.
spec fn carried(floor: Floor, at: Cell, drift: Direction?, ticks: Int) -> (Cell, Direction?) {
  if ticks <= 0 or drift is none { return (at, drift) }
  next = Twin { at, drift }.step(floor, none)
  carried(floor, next.at, next.drift, ticks - 1)
}

// So on such a floor, no move is cut short with a twin still being carried.
pub proof fn no_move_is_cut_short(floor: Floor, from: Frame, direction: Direction) {
  require every_ride_ends(floor)
  claim not from.after_move(floor, direction).is_rolling_on()

  a_ride_is_carried_through(floor, from.next(floor, direction), longest_ride)
}

proof fn a_ride_is_carried_through(floor: Floor, from: Frame, ticks: Int) {
  require carried(floor, from.twins.ava.at, from.twins.ava.drift, ticks).1 is none
  require carried(floor, from.twins.otto.at, from.twins.otto.drift, ticks).1 is none
  claim not (ride(floor, from, ticks).last() else from).is_rolling_on()

  if ticks > 0 and from.is_rolling_on() {
    a_ride_is_carried_through(floor, from.next(floor, none), ticks - 1)
  }
}
