import ./grid
import ./sketches { at, sketch }

// Draws what a twin sees as `o`, in a line for each row.
fn view_of(lines: [Str], twin: Twin) -> List<Text> {
  floor = sketch(lines)
  marks = grid.cells.map(cell => if sees(floor, twin, cell) { "o" } else { "." })
  marks.chunks(grid.columns).map(row => row.join(""))
}

test "on an empty floor, a twin sees a quarter of a circle" {
  expect view_of([], Twin { at: at(1, 3), facing: :right }) == [
    "....oo.......",
    "...oooo......",
    "..ooooo......",
    ".oooooo......",
    "..ooooo......",
    "...oooo......",
    "....oo.......",
    ".............",
  ]
}

test "a display casts a shadow, and a counter doesn't" {
  expect view_of(["", "", ".....#.="], Twin { at: at(6, 0), facing: :down }) == [
    "......o......",
    ".....ooo.....",
    "......ooo....",
    "......oooo...",
    "......oooo...",
    "......ooo....",
    ".............",
    ".............",
  ]
}

test "a twin among the coats can't see or be seen" {
  floor = sketch(["%"])
  expect not sees(floor, Twin { at: at(0, 0), facing: :right }, at(1, 0))
  expect not sees(floor, Twin { at: at(1, 0), facing: :left }, at(0, 0))
}

test "a line touches just the squares that a walk along it does" (from: Cell, to: Cell) {
  // With this many steps, one lands on every edge that the line crosses.
  steps = 2 * max(1, (to.x - from.x).abs()) * max(1, (to.y - from.y).abs())
  for cell in grid.cells {
    var is_met = false
    for step in 0..=steps {
      across = (from.x - cell.x) * steps + (to.x - from.x) * step
      down = (from.y - cell.y) * steps + (to.y - from.y) * step
      if 2 * across.abs() <= steps and 2 * down.abs() <= steps { is_met = true }
    }

    expect touches(from, to, cell) == is_met
  }
}
