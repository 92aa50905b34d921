// What the twins have bought. Only routes are kept, and the rules work out the rest from those.
import json { Json }
import ./departments { FloorNumber, department }
import ./floor { Gift }
import ./grid { Direction }
import ./trip { Trip }

pub type Purchase {
  pub readonly floor_number: FloorNumber,
  pub readonly gift: Gift,
  pub readonly trip: Trip,
}
  claim @trip.now().outcome == :bought(@gift)

pub fn Purchase.ending(floor_number: FloorNumber, take trip: Trip) -> Purchase? {
  :bought(gift) = trip.now().outcome else return none
  Purchase { floor_number, gift, trip }
}

pub fn Purchase.moves(self) -> Int { @trip.route().size }
pub fn Purchase.stars(self) -> Int { stars_for(@moves(), department(@floor_number).par) }

pub fn stars_for(moves: Int, par: Int) -> Int {
  if moves <= par { 3 } else if moves <= par + par / 2 { 2 } else { 1 }
}

pub data SavedRoute { floor_number: Int, route: List<Direction> }
SavedRoute is Json

pub data Bag { routes: List<SavedRoute> = [] }
pub Bag is Json

// A saved route that doesn't end in a purchase counts for nothing.
pub fn Bag.best_on(self, floor_number: FloorNumber) -> Purchase? {
  saved = try @routes.first_where(other => other.floor_number == floor_number)
  Purchase.ending(floor_number, Trip.along(department(floor_number).floor(), saved.route))
}

pub fn Bag.purchases(self) -> List<Purchase> {
  var found = List<Purchase>()
  for floor_number in 1..=departments.top_floor {
    if @best_on(floor_number) is some(purchase) { found.push(purchase) }
  }

  found
}

// Keeps this purchase, unless a shorter route to one on its floor is known.
pub fn Bag.keep(edit self, purchase: Purchase) {
  floor_number = purchase.floor_number
  if @best_on(floor_number) is some(best) and best.moves() < purchase.moves() { return }
  @routes.retain(saved => saved.floor_number != floor_number)
  @routes.push(SavedRoute { floor_number, route: purchase.trip.route() })
}

expect [9, 10, 13, 14].map(moves => stars_for(moves, 9)) == [3, 2, 2, 1]
