// Helpers for tests that only need a corner of a floor.
import ./floor { Floor }
import ./grid { Cell, Column, Row, columns, rows }

pub fn at(x: Column, y: Row) -> Cell { Cell { x, y } }

// Fills the rest of the floor with carpet. 1 is a teapot and 2 is a robot. If the lines have no
// entrance, it's in the bottom left corner.
pub fn sketch(lines: [Str]) -> Floor {
  var plan = List.filled_by(rows, y => (lines.get(y) else "").pad_end(columns, fill: '.'))
  if not lines.any(line => line.has('A')) { plan[rows - 1] = "A".pad_end(columns, fill: '.') }
  Floor.parse(plan.join("\n"), [:teapot, :robot]) else panic("the sketch isn't a floor")
}

// A move right takes Ava up and down ten columns and then along six rows, while Otto waits in the
// coats. A move down then buys the teapots.
pub const long_ride = [
  "Av>v>v>v>v.=%",
  "v~~~~~~~~~<.1",
  ">~~~~~~~~~~~v",
  "v~~~~~~~~~~~<",
  ">~~~~~~~~~~~v",
  "v~~~~~~~~~~~<",
  ">~~~~~~~~~~~.",
  ".>^>^>^>^>^.1",
]
