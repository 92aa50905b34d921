import json
import random
import test_tabs { css, open_tab }
import ../rules/advice { shortest_route }
import ../rules/bag { Bag, Purchase }
import ../rules/departments { FloorNumber, floor_plan, top_floor }
import ../rules/grid { Direction }
import ../rules/near_misses { find_near_misses }

// Strays at random, though never into a dead end, and then takes the shortest way to the presents.
fn roundabout_purchase(edit dice: random.Rng, number: FloorNumber) -> Purchase {
  var trip = Trip(floor_plan(number))
  for _ in 0..dice.below(30) {
    trip.move(Direction.all[dice.below(4)])
    if shortest_route(trip) is none { trip.undo() }
  }

  for direction in shortest_route(trip) else panic("it's at a dead end") { trip.move(direction) }
  Purchase.ending(:numbered(number), trip) else panic("the route buys nothing")
}

test "at the end of any tape, no near miss's number is covered" with test_tabs {
  set_time_limit(120s)
  var dice = random.new(each(0..3)), bag = Bag {}
  for number in 1..=top_floor { bag.keep(roundabout_purchase(edit dice, number)) }
  tab = open_tab("/")
  tab.store(:local, "bag", json.encode(bag))
  tab.click("The birthday")
  for purchase in bag.purchases() {
    // These are the numbers, and the twins' two initials.
    number = purchase.venue.number() else panic("it has no number")
    figures = tab.bounding_boxes(css(".recorded:nth-child({number}) .overhead text"))
    expect figures.size == find_near_misses(purchase.trip).size + 2
    expect figures.all(figure => figures.count(other => other.overlaps(figure)) == 1)
  }
}
