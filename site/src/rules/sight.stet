// What a twin can see. It's all in whole numbers, so no rounding ever gives a twin away.
import ./floor { Floor }
import ./grid { Cell }
import ./motion { Twin }

// A twin sees five and a half squares.
pub const sight_squared = 30

pub fn distance_squared(a: Cell, b: Cell) -> Int {
  (a.x - b.x) * (a.x - b.x) + (a.y - b.y) * (a.y - b.y)
}

// Whether a cell is within 45 degrees of the way that this twin faces.
pub fn faces(twin: Twin, cell: Cell) -> Bool {
  claim result == match twin.facing {
    :up => twin.at.y - cell.y >= (cell.x - twin.at.x).abs()
    :down => cell.y - twin.at.y >= (cell.x - twin.at.x).abs()
    :left => twin.at.x - cell.x >= (cell.y - twin.at.y).abs()
    :right => cell.x - twin.at.x >= (cell.y - twin.at.y).abs()
  }

  (dx, dy) = (cell.x - twin.at.x, cell.y - twin.at.y)
  ahead = dx * twin.facing.dx + dy * twin.facing.dy
  aside = dx * twin.facing.dy - dy * twin.facing.dx
  ahead >= aside.abs()
}

pub fn is_in_view(twin: Twin, cell: Cell) -> Bool {
  spec dx = cell.x - twin.at.x
  spec dy = cell.y - twin.at.y
  claim result == (faces(twin, cell) and 4 * (dx * dx + dy * dy) <= 11 * 11)

  faces(twin, cell) and distance_squared(twin.at, cell) <= sight_squared
}

// Whether the line between the middles of two cells touches a third, if only at a corner.
pub fn touches(from: Cell, to: Cell, cell: Cell) -> Bool {
  (dx, dy) = (to.x - from.x, to.y - from.y)
  off_line = (cell.x - from.x) * dy - (cell.y - from.y) * dx
  min(from.x, to.x) <= cell.x <= max(from.x, to.x)
    and min(from.y, to.y) <= cell.y <= max(from.y, to.y)
    and 2 * off_line.abs() <= dx.abs() + dy.abs()
}

// Finds something tall on the line. Its ends count, so a twin among the coats is hidden, and blind.
pub fn obstruction(floor: Floor, from: Cell, to: Cell) -> Cell? {
  claim if result is some(cell) { touches(from, to, cell) and floor.tile(cell).blocks_sight() }
  claim (result is none) == is_clear(floor, from, to)

  first_on_line(from, to, cell => floor.tile(cell).blocks_sight())
}

// The first wanted square that the line touches, in reading order.
pub fn first_on_line(from: Cell, to: Cell, is_wanted: pure fn(Cell) -> Bool) -> Cell? {
  claim if result is some(cell) { touches(from, to, cell) and is_wanted(cell) }
  claim if result is none {
    every cell: Cell { not (touches(from, to, cell) and is_wanted(cell)) }
  }

  for y in min(from.y, to.y)..=max(from.y, to.y) {
    for x in min(from.x, to.x)..=max(from.x, to.x) {
      cell = Cell { x, y }
      if is_wanted(cell) and touches(from, to, cell) { return cell }
    }
  }

  none
}

pub spec fn is_clear(floor: Floor, from: Cell, to: Cell) -> Bool {
  every cell: Cell {
    not (touches(from, to, cell) and floor.tile(cell).blocks_sight())
  }
}

pub fn sees(floor: Floor, twin: Twin, cell: Cell) -> Bool {
  claim result == (is_in_view(twin, cell) and is_clear(floor, twin.at, cell))

  is_in_view(twin, cell) and obstruction(floor, twin.at, cell) is none
}

// This doesn't rely on the formula in `touches`. Take the point that's `part / whole` of the way
// along the line. If that's anywhere in a tall square, the twin sees nothing at the line's end.
pub proof fn nobody_sees_through_a_display(
  floor: Floor,
  twin: Twin,
  to: Cell,
  tall: Cell,
  part: Int,
  whole: Int,
) {
  require 0 <= part <= whole and whole > 0
  require floor.tile(tall) is :display | :coats
  require 2 * ((twin.at.x - tall.x) * whole + (to.x - twin.at.x) * part).abs() <= whole
  require 2 * ((twin.at.y - tall.y) * whole + (to.y - twin.at.y) * part).abs() <= whole
  claim not is_clear(floor, twin.at, to) and not sees(floor, twin, to)

  stays_between_the_ends(twin.at.x - tall.x, to.x - twin.at.x, part, whole)
  stays_between_the_ends(twin.at.y - tall.y, to.y - twin.at.y, part, whole)
  stays_near_the_line(
    tall.x - twin.at.x,
    tall.y - twin.at.y,
    to.x - twin.at.x,
    to.y - twin.at.y,
    part,
    whole,
  )
}

// The converse: a line that isn't clear really does have a point in a display or the coats.
pub proof fn only_something_tall_blocks_a_line(floor: Floor, from: Cell, to: Cell) {
  require not is_clear(floor, from, to)
  claim any tall: Cell {
    floor.tile(tall) is :display | :coats and any part in 0..=paces(from, to) {
      is_in_square(tall, from, to, part, max(paces(from, to), 1))
    }
  }

  if obstruction(floor, from, to) is some(tall) { meets_what_it_touches(from, to, tall) }
}

// Whether the point that's `part / whole` of the way along a line is in a square, or on its edge.
spec fn is_in_square(square: Cell, from: Cell, to: Cell, part: Int, whole: Int) -> Bool {
  2 * ((from.x - square.x) * whole + (to.x - from.x) * part).abs() <= whole
    and 2 * ((from.y - square.y) * whole + (to.y - from.y) * part).abs() <= whole
}

spec fn paces(from: Cell, to: Cell) -> Int { (to.x - from.x).abs() + (to.y - from.y).abs() }

proof fn meets_what_it_touches(from: Cell, to: Cell, square: Cell) {
  require touches(from, to, square)
  claim 0 <= paces(from, square) <= paces(from, to)
  claim is_in_square(square, from, to, paces(from, square), max(paces(from, to), 1))
}

// A line is as clear from one end as from the other.
pub proof fn a_clear_line_works_both_ways(floor: Floor, from: Cell, to: Cell) {
  claim is_clear(floor, from, to) == is_clear(floor, to, from)
}

proof fn stays_between_the_ends(start: Int, length: Int, part: Int, whole: Int) {
  require 0 <= part <= whole and whole > 0
  require 2 * (start * whole + length * part).abs() <= whole
  claim min(start, start + length) <= 0 <= max(start, start + length)
}

proof fn stays_near_the_line(x: Int, y: Int, dx: Int, dy: Int, part: Int, whole: Int) {
  require whole > 0
  require 2 * (dx * part - x * whole).abs() <= whole and 2 * (dy * part - y * whole).abs() <= whole
  claim 2 * (x * dy - y * dx).abs() <= dx.abs() + dy.abs()

  scales(dx * part - x * whole, whole, dy)
  scales(dy * part - y * whole, whole, dx)

  // How far the square is off the line depends only on the two gaps, which are both small.
  prove (x * dy - y * dx) * whole == (dy * part - y * whole) * dx - (dx * part - x * whole) * dy
}

proof fn scales(gap: Int, limit: Int, factor: Int) {
  require 2 * gap.abs() <= limit
  claim -limit * factor.abs() <= 2 * gap * factor <= limit * factor.abs()
}
