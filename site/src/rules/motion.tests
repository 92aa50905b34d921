import ./sketches { at, sketch }

fn after(lines: [Str], controls: [Control]) -> Twins {
  floor = sketch(lines)
  var twins = Twins.entering(floor)
  for control in controls { twins = twins.tick(floor, control) }
  twins
}

test "left for Ava is right for Otto, and down is down for both" {
  twins = after(["..A"], [:down, :left])
  expect twins.ava == Twin { at: at(1, 1), facing: :left }
  expect twins.otto == Twin { at: at(11, 1), facing: :right }
}

test "a counter holds one twin, who still turns, while the other walks on" {
  twins = after([".=A"], [:left, :left])
  expect twins.ava == Twin { at: at(2, 0), facing: :left }
  expect twins.otto.at == at(12, 0)
}

test "polish slides a twin on to the next carpet" {
  expect after(["A~~"], [:right, none]).are_drifting()
  twins = after(["A~~"], [:right, none, none])
  expect twins.ava.at == at(3, 0) and twins.otto.at == at(11, 0) and not twins.are_drifting()
}

test "a twin who slides into a counter stops, and can walk off the polish" {
  expect after(["A~~="], [:right, none]).ava == Twin { at: at(2, 0), facing: :right }
  expect after(["A~~="], [:right, none, :down]).ava.at == at(2, 1)
}

test "a walkway carries a twin round a corner without turning them" {
  twins = after(["A>v", "..v"], [:right, none, none, none])
  expect twins.ava == Twin { at: at(2, 2), facing: :right }
}

test "a walkway brings back a twin who steps on at the wrong end" {
  expect after(["A<"], [:right, none]).ava == Twin { at: at(0, 0), facing: :right }
}
