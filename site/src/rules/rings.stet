// Finds the rides that would never end.
import ./floor { Floor }
import ./grid { Cell, Direction }
import ./motion { Twin }
import ./trip { longest_ride }

// The squares that a twin could be carried round for ever, in reading order. Every ride is tried,
// and one that outlasts the longest has left behind whatever led into its ring.
pub fn ring_squares(floor: Floor) -> List<Cell> {
  var found = List<Cell>()
  for at in grid.cells {
    for direction in Direction.all {
      rider = after_longest_ride(floor, Twin { at, drift: direction })
      if rider.drift is not none { found.push(rider.at) }
    }
  }

  grid.cells.filter(cell => found.has(cell))
}

fn after_longest_ride(floor: Floor, start: Twin) -> Twin {
  var twin = start
  for _ in 0..longest_ride {
    if twin.drift is none { break }
    twin = twin.step(floor, none)
  }

  twin
}
