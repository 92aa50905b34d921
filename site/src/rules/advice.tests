import ./sketches { sketch }

test "the advice is the first move of the shortest route" {
  expect advise(Trip(sketch(["1.A.........1"]))) == :go(:left, 2)
  expect advise(Trip(sketch(["1=A........=1"]))) == :go(:down, 4)
}

test "past a one-way walkway, the advice is how far to go back" {
  floor = sketch(["1A..........1", "=v=========v="])
  expect advise(Trip.along(floor, [:down, :down, :left])) == :undo(3)
}

test "after a meeting, the advice is to undo it" {
  expect advise(Trip.along(sketch(["1..A........1"]), [:right])) == :undo(1)
}

test "there's no advice after a purchase, or on a floor that has nothing to buy" {
  expect advise(Trip.along(sketch(["1A..........1"]), [:left])) is none
  expect advise(Trip(sketch([]))) is none
}
