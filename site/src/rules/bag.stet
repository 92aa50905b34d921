// What the twins have bought. Only routes are kept, and the rules work out the rest from those.
import json { Json }
import ./departments { FloorNumber, floor_plan }
import ./floor { Gift }
import ./grid { Direction }
import ./trip { Trip }
import ./venue { Venue }

pub type Purchase { pub readonly venue: Venue, pub readonly gift: Gift, pub readonly trip: Trip }
  claim @trip.now().outcome == :bought(@gift)
  // Otherwise its route could be saved in place of one that works on this floor.
  claim @trip.floor == @venue.floor()

pub fn Purchase.ending(venue: Venue, take trip: Trip) -> Purchase? {
  claim (result is not none) == (trip.now().outcome is :bought(_) and trip.floor == venue.floor())
  claim if result is some(purchase) { purchase.venue == venue and purchase.trip == trip }

  :bought(gift) = trip.now().outcome else return none
  if trip.floor != venue.floor() { return none }
  Purchase { venue, gift, trip }
}

pub fn Purchase.moves(self) -> Int {
  claim result == @trip.frames.count(frame => frame.control is not none)

  @trip.route().size
}

pub fn Purchase.stars(self) -> Int {
  spec par = @venue.par()
  claim (result == 3) == (@moves() <= par)
  claim if par >= 0 {
    (result == 2) == (par < @moves() and 2 * @moves() <= 3 * par)
  }

  claim 1 <= result <= 3

  stars_for(@moves(), @venue.par())
}

pub fn stars_for(moves: Int, par: Int) -> Int {
  claim (result == 3) == (moves <= par)
  claim if par >= 0 { (result == 2) == (par < moves and 2 * moves <= 3 * par) }
  claim 1 <= result <= 3

  if moves <= par { 3 } else if moves <= par + par / 2 { 2 } else { 1 }
}

pub data SavedRoute { floor_number: Int, route: List<Direction> }
SavedRoute is Json

pub data Bag { routes: List<SavedRoute> = [] }
pub Bag is Json

// A saved route that doesn't end in a purchase counts for nothing.
pub fn Bag.best_on(self, floor_number: FloorNumber) -> Purchase? {
  saved = try @routes.first_where(other => other.floor_number == floor_number)
  Purchase.ending(:numbered(floor_number), Trip.along(floor_plan(floor_number), saved.route))
}

// A tie goes to the spare, which is the newer copy after a crash.
fn best_in_either(bag: Bag, spare: Bag, number: FloorNumber) -> Purchase? {
  claim result == bag.best_on(number) or result == spare.best_on(number)
  claim if bag.best_on(number) is some(one) { result is some(best) and best.moves() <= one.moves() }
  claim if spare.best_on(number) is some(one) {
    result is some(best) and best.moves() <= one.moves()
  }

  match (bag.best_on(number), spare.best_on(number)) {
    (some(kept), some(copied)) if kept.moves() < copied.moves() => kept
    (kept, copied) => copied else kept
  }
}

// Each floor's best purchase, in this bag or in a spare copy that may differ from it.
pub fn Bag.purchases(self, spare: Bag = Bag {}) -> List<Purchase> {
  claim every purchase in result {
    purchase.venue is :numbered(number) and best_in_either(self, spare, number) == purchase
  }

  claim every number: FloorNumber {
    if best_in_either(self, spare, number) is some(best) { result.has(best) }
  }

  claim every later in 1..result.size {
    result[later - 1].venue is :numbered(lower)
      and result[later].venue is :numbered(higher)
      and lower < higher
  }

  var found = List<Purchase>()
  for floor_number in 1..departments.top_floor + 1 {
    invariant every number: FloorNumber {
      if number < floor_number and best_in_either(self, spare, number) is some(best) {
        found.has(best)
      }
    }

    invariant every purchase in found {
      purchase.venue is :numbered(number)
        and number < floor_number
        and best_in_either(self, spare, number) == purchase
    }

    if best_in_either(self, spare, floor_number) is some(purchase) { found.push(purchase) }
  }

  found
}

// Keeps this purchase, unless a shorter route to one on its floor is known. A bag is only for the
// twelve.
pub fn Bag.keep(edit self, purchase: Purchase) {
  claim if purchase.venue is :numbered(number) {
    @best_on(number)
      == if (old self).best_on(number) is some(best) and best.moves() < purchase.moves() {
        best
      } else {
        purchase
      }
  }

  claim every other: FloorNumber {
    purchase.venue == :numbered(other) or @best_on(other) == (old self).best_on(other)
  }

  // No floor's best route is ever lost, or gets longer.
  claim every number: FloorNumber {
    if (old self).best_on(number) is some(was) {
      @best_on(number) is some(now) and now.moves() <= was.moves()
    }
  }

  floor_number = purchase.venue.number() else return
  if @best_on(floor_number) is some(best) and best.moves() < purchase.moves() { return }
  @routes.retain(saved => saved.floor_number != floor_number)
  @routes.push(SavedRoute { floor_number, route: purchase.trip.route() })
}

// This bag, once it has kept each of these purchases in turn.
pub fn Bag.keeping(self, purchases: [Purchase]) -> Bag {
  var bag = self
  for purchase in purchases { bag.keep(purchase) }
  bag
}

pub proof fn a_saved_bag_reads_back(bag: Bag) {
  claim json.try_decode<Bag>(json.encode(bag)) == bag
}

expect [9, 10, 13, 14].map(moves => stars_for(moves, 9)) == [3, 2, 2, 1]
