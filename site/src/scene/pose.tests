import ../rules/sketches { sketch }

test "partway through a tick, each twin is that far along their step" {
  trip = Trip.along(sketch([".A"]), [:right, :down])
  expect pose_at(trip, 0.0, :ava) == Pose { x: 1.0, y: 0.0, facing: :up }
  expect pose_at(trip, 0.25, :ava).x == 1.25 and pose_at(trip, 0.25, :otto).x == 10.75
  expect pose_at(trip, 2.0, :otto) == Pose { x: 10.0, y: 1.0, facing: :down }
}

test "twins who bump aren't drawn on top of each other" {
  trip = Trip.along(sketch([".....A"]), [:right])
  expect pose_at(trip, 1.0, :ava).x == 5.75 and pose_at(trip, 1.0, :otto).x == 6.25
}
