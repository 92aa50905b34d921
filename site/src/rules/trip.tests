import ./motion { Twin }
import ./sketches { at, long_ride, sketch }

fn ending(lines: [Str], route: [Direction]) -> Outcome {
  Trip.along(sketch(lines), route).now().outcome
}

test "a purchase needs both twins at the same kind of gift" {
  expect ending(["1A..........1"], [:left]) == :bought(:teapot)
  expect ending(["1A..........2"], [:left]) == :shopping
  expect ending(["1A"], [:left]) == :shopping
}

test "reaching the gifts one after the other buys nothing" {
  expect ending([".1A.........1"], [:left, :left]) == :shopping
}

test "being seen at the gifts spoils the purchase" {
  expect ending(["...A1...1"], [:right]) == :spotted(:both)
  expect ending(["...A1.=.1"], [:right]) == :spotted(:both)
  expect ending(["...A1.#.1"], [:right]) == :bought(:teapot)
}

test "the twin who's left behind spots the one ahead" {
  expect ending([".....A", ".....="], [:down, :down]) == :spotted(:ava)
  expect ending([".....A", ".......="], [:down, :down]) == :spotted(:otto)
}

test "twins can't pass through each other, even among the coats" {
  expect ending([".....A%"], [:right]) == :bumped
  expect ending(["....=A%%"], [:left, :right, :right]) == :bumped
}

test "a glimpse in the middle of a slide ends it there" {
  trip = Trip.along(sketch(["A~~~~~~~~"]), [:right])
  expect trip.now().outcome == :spotted(:both) and trip.now().twins.ava.at == at(6, 0)
}

test "nobody moves once the trip is over" {
  expect Trip.along(sketch(["1A..........1"]), [:left, :down]).route() == [:left]
}

test "a move onto a ring of walkways still ends" {
  expect Trip.along(sketch(["A>v", ".^<"]), [:right]).last_tick() == 417
}

test "a ride that crosses itself runs to its end, however long it is" {
  trip = Trip.along(sketch(long_ride), [:right])
  expect trip.last_tick() == 154 and trip.now().twins.ava == Twin { at: at(12, 6), facing: :right }
}

test "undo takes back one whole move, which ended where a search expects" (
  route: List<Direction>,
  last: Direction,
) {
  before = Trip.along(sketch(["..A~~.#..~...", ".>>v..#.=~.<.", "...v.....~"]), route)
  if before.now().outcome != :shopping { return }
  var trip = copy before
  trip.move(last)
  expect trip.now() == before.now().after_move(before.floor, last)
  trip.undo()
  expect trip == before
}
