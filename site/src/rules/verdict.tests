import ./departments { department, floor_plan }
import ./sketches { at, long_ride, sketch }

fn verdict_of(lines: [Str]) -> Verdict { verdict_on(Design.of(sketch(lines))) }

test "a copy of each of the twelve has its par and its wish list" {
  number = each(1..=12)
  expect verdict_on(Design.of(floor_plan(number))).made_floor()?.par == department(number).par
  expect wish_list(floor_plan(number)) == department(number).gifts
}

test "each fault hides the ones after it" {
  var design = Design.blank()
  for x in [0, 1] { design.paint(:tile(:gift(:teapot)), at(x, 0), false) }
  expect verdict_on(design) == :unwinnable
  design.paint(:tile(:walkway(:down)), at(12, 0), false)
  design.paint(:tile(:walkway(:up)), at(12, 1), false)
  expect verdict_on(design) == :endless([at(12, 0), at(12, 1)])
  design.paint(:tile(:gift(:robot)), at(1, 0), false)
  design.paint(:tile(:gift(:kite)), at(2, 0), false)
  expect verdict_on(design) == :no_pair
  design.paint(:tile(:gift(:drum)), at(3, 0), false)
  expect verdict_on(design) == :too_many_kinds(4)
  design.paint(:entrance, at(6, 5), false)
  expect verdict_on(design) == :bad_entrance
}

test "a ring is found where nobody can reach it, and what leads into it isn't marked" {
  expect verdict_of([">~>~v#", "####~#", "...#^#", "...###", "1A..........1"])
    == :endless([at(4, 0), at(4, 1), at(4, 2)])
}

test "a ride that's stopped, or is only long, is no ring" {
  expect verdict_of(["<>=<", ">~~#<", "1A..........1"]).made_floor()?.par == 1
  expect verdict_of(long_ride).made_floor()?.par == 2
}
