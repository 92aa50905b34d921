import ./advice { shortest_route }
import ./grid { Direction }
import ./motion { Twin, Twins }
import ./trip { Trip }

test "each floor's shortest route is as long as its par" {
  shop = department(each(1..=12))
  floor = shop.floor()
  route = shortest_route(Trip(floor)) else panic("{shop.name} can't be won")
  expect route.size == shop.par
  expect Trip.along(floor, route).now().outcome is :bought(_)
}

test "where there are two kinds of gift, either can be bought" {
  for shop in directory.filter(shop => shop.gifts.size == 2) {
    for sold_out in ["1", "2"] {
      floor = Department { ..shop, plan: shop.plan.replace(sold_out, ".") }.floor()
      expect shortest_route(Trip(floor)) is not none
    }
  }
}

test "the twins come in on separate squares of carpet" {
  floor = department(each(1..=12)).floor()
  expect floor.entrance.x < 6 and floor.tile(floor.entrance.mirrored()) == :carpet
}

test "every slide and ride comes to an end" {
  floor = department(each(1..=12)).floor()
  for at in grid.cells {
    for direction in Direction.all {
      var twins = Twins { ava: Twin { at }, otto: Twin { at } }.tick(floor, direction)
      for _ in 0..30 { twins = twins.tick(floor, none) }
      expect not twins.are_drifting()
    }
  }
}
