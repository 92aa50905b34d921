// Decides whether a design may be played. There's no other way to get a MadeFloor.
import ./advice { buys, shortest_route }
import ./design { Design }
import ./floor { Floor, Gift }
import ./grid { Cell, Direction }
import ./rings { every_ride_ends, ring_squares }
import ./trip { Trip }

pub const most_kinds = 3

// The color of every made floor's walls and counters.
pub const made_hue = 262

pub type MadeFloor { pub readonly floor: Floor, pub readonly par: Int }
  claim every_ride_ends(@floor)
  // It can be won in par, and in no fewer moves.
  claim any route: List<Direction> { buys(@floor, route) and route.size == @par }
  claim every route: List<Direction> {
    if buys(@floor, route) { route.size >= @par }
  }

pub type Verdict =
  | bad_entrance
  | too_many_kinds(Int)
  | no_pair
  | endless(List<Cell>)
  | unwinnable
  | playable(MadeFloor)

// The kinds of gift that are on this many squares or more.
fn kinds_on(floor: Floor, squares: Int) -> List<Gift> {
  claim every gift: Gift {
    result.has(gift) == (floor.tiles.count(tile => tile == :gift(gift)) >= squares)
  }

  Gift.all.filter(gift => floor.tiles.count(tile => tile == :gift(gift)) >= squares)
}

pub fn wish_list(floor: Floor) -> List<Gift> { kinds_on(floor, 2) }

pub fn verdict_on(design: Design) -> Verdict {
  claim (result == :bad_entrance) == (design.floor() is none)
  claim if design.floor() is some(floor) {
    if kinds_on(floor, 1).size > 3 {
      result is :too_many_kinds(_)
    } else if kinds_on(floor, 2).is_empty() {
      result == :no_pair
    } else if not ring_squares(floor).is_empty() {
      result == :endless(ring_squares(floor))
    } else if any route: List<Direction> { buys(floor, route) } {
      result is :playable(made) and made.floor == floor
    } else {
      result == :unwinnable
    }
  }

  floor = design.floor() else return :bad_entrance
  kinds = kinds_on(floor, 1).size
  if kinds > most_kinds { return :too_many_kinds(kinds) }
  if wish_list(floor).is_empty() { return :no_pair }
  rings = ring_squares(floor)
  if not rings.is_empty() { return :endless(rings) }
  route = shortest_route(Trip(floor)) else return :unwinnable
  :playable(MadeFloor { floor, par: route.size })
}

pub fn Verdict.made_floor(self) -> MadeFloor? {
  if self is :playable(made) { made } else { none }
}
