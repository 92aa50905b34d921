import ./grid { Direction }
import ./sketches { at, sketch }

fn misses_on(lines: [Str], route: [Direction]) -> List<NearMiss> {
  find_near_misses(Trip.along(sketch(lines), route))
}

test "walking up to a display from both sides is one near miss, which is closest at its end" {
  trip = Trip.along(sketch(["..A...#"]), [:right, :right, :right])
  misses = find_near_misses(trip)
  expect misses == [NearMiss { luck: :display, first: 2, closest: 3, last: 3 }]
  expect misses[0].paces(trip) == 2.0
}

test "a change of luck begins another near miss" {
  expect misses_on(["...A..%"], [:right, :down, :down]) == [
    NearMiss { luck: :coats, first: 1, closest: 1, last: 1 },
    NearMiss { luck: :looking_away, first: 2, closest: 2, last: 3 },
  ]
}

test "six squares apart is just out of sight, but eight isn't near, and a meeting isn't a miss" {
  expect misses_on([".A"], [:right, :right, :right])
    == [NearMiss { luck: :too_far, first: 2, closest: 2, last: 2 }]
}

test "twins who are kept apart by two things at once haven't had a near miss" {
  expect misses_on([".....A#"], [:left]) == []
}

test "twins who come as near twice in one near miss were closest the first time" {
  expect misses_on([".....A"], [:up, :up])
    == [NearMiss { luck: :looking_away, first: 0, closest: 0, last: 2 }]
}

test "a display on the line gets the credit and the outline, unless a twin is in the coats" {
  cases: List<(Text, Luck, Cell)> = [
    ("...A.%#", :display, at(6, 0)),
    ("...A.#%", :display, at(5, 0)),
    ("...A..%", :coats, at(6, 0)),
    ("...A%.#", :coats, at(4, 0)),
    ("...A.%#.%", :coats, at(8, 0)),
  ]

  for (line, luck, square) in cases {
    trip = Trip.along(sketch([line]), [:right])
    expect find_near_misses(trip) == [NearMiss { luck, first: 1, closest: 1, last: 1 }]
    expect savior(trip.floor, trip.now().twins) == square
  }
}
