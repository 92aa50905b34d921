import ./grid
import ./sketches { at, sketch }

test "each symbol of a plan becomes its tile" {
  floor = sketch([".=#%~", "^<v>12", "..A"])
  expect [0, 1, 2, 3, 4].map(x => floor.tile(at(x, 0)))
    == [:carpet, :counter, :display, :coats, :polish]
  expect [0, 1, 2, 3].map(x => floor.tile(at(x, 1)))
    == [:walkway(:up), :walkway(:left), :walkway(:down), :walkway(:right)]
  expect floor.tile(at(4, 1)) == :gift(:teapot) and floor.tile(at(5, 1)) == :gift(:robot)
  expect floor.entrance == at(2, 2)
}

test "a faulty plan is refused" {
  rest = "\n.............".repeat(7)
  expect Floor.parse("A1...........{rest}", [:cake]) is not none
  first_line = each("A1..........", ".1...........", "A2...........", "A?...........")
  expect Floor.parse("{first_line}{rest}", [:cake]) is none
  expect Floor.parse("A1...........", [:cake]) is none
}

test "a plan is refused if it starts the twins on one square, or Otto where he can't stand" {
  rest = "\n.............".repeat(7)
  expect Floor.parse(".....A.......{rest}", []) is not none
  expect Floor.parse(".......A.....{rest}", []) is not none
  first_line = each("......A......", "A...........#", "A...........=", "A...........v")
  expect Floor.parse("{first_line}{rest}", []) is none
}

test "walls, counters and displays stop a step, and coats don't" {
  floor = sketch(["=.#", ".%"])
  expect Direction.all.filter_map(direction => floor.way_on(at(1, 0), direction)) == [at(1, 1)]
}

test "walkways match if they run opposite ways across the floor, or the same way along it" {
  floor = sketch([">^.........^<", ">...........>"])
  expect grid.cells.filter(cell => not floor.is_symmetrical_at(cell)) == [at(0, 1), at(12, 1)]
}
