import ./advice { shortest_route }
import ./departments { department, floor_plan }
import ./sketches { sketch }

// On the first three floors, the twins come in with a wall behind them. So a move down only turns
// them, and makes a route longer without changing where it goes.
type LowFloor = Int where 1 <= it <= 3
type Dawdling = Int where 0 <= it <= 3

fn purchase_on(number: FloorNumber, wasted_moves: Int) -> Purchase {
  floor = floor_plan(number)
  best = shortest_route(Trip(floor)) else panic("floor {number} can't be won")
  route = List.filled(wasted_moves, Direction.down) + best
  Purchase.ending(:numbered(number), Trip.along(floor, route)) else panic("the route buys nothing")
}

type Trips = List<(LowFloor, Dawdling)> where it.size <= 8

test "a bag that's saved and read back has the fewest moves so far on each floor" (trips: Trips) {
  var bag = Bag {}, fewest = Map<Int, Int>()
  for (number, wasted_moves) in trips {
    bag.keep(purchase_on(number, wasted_moves))
    bag = json.decode<Bag>(json.encode(bag))
    moves = department(number).par + wasted_moves
    fewest[number] = min(fewest.get(number) else moves, moves)
    expect bag.purchases().map(
      purchase => (Int(purchase.venue.number() else panic("it has no number")), purchase.moves())
    ) == fewest.map((kept, least) => (kept, least)).sorted()
  }
}

test "a trip on another floor can't be passed off as this one's" {
  expect Purchase.ending(:numbered(1), Trip.along(sketch(["1A..........1"]), [:left])) is none
  expect Purchase.ending(:numbered(1), purchase_on(2, 0).trip) is none
}

test "a saved route that buys nothing gives way to a longer one that does" {
  var bag = Bag { routes: [SavedRoute { floor_number: 1, route: [:up] }] }
  bag.keep(purchase_on(1, 2))
  expect bag.best_on(1)?.moves() == 11
}

test "two copies give the shorter route on each floor, whichever copy has it" {
  var one = Bag {}, other = Bag {}
  for (number, wasted_moves) in [(1, 0), (2, 3)] { one.keep(purchase_on(number, wasted_moves)) }
  for (number, wasted_moves) in [(2, 1), (3, 2)] { other.keep(purchase_on(number, wasted_moves)) }
  best = each(one.purchases(spare: other), other.purchases(spare: one))
  expect best.map(purchase => purchase.moves()) == [9, 10, 13]
}

table saved_word(letter: u8) -> Str {
  'U'  => "up"
  'L'  => "left"
  'D'  => "down"
  else => "right"
}

// A saved route that no longer buys anything is dropped without a word, so a change to a plan or a
// rule could take players' stars even if every par stayed the same.
test "routes that players have already saved still earn their stars" {
  routes = [
    "UULUURUUR",
    "UUURUUULL",
    "UUURULURDDR",
    "UURULDRUUUR",
    "RRUUURDRDLUUU",
    "UUURUURURRRDRDDR",
    "RUURUURDRRRRUURRU",
    "URUURDRURUURRURDDR",
    "UUUURDDDDLRURUURUUUR",
    "ULLDRRRUULDRURULUURUUR",
    "LLLURDRUURULDLULULULDLDD",
    "LUURURRDDLURURRDDDRDDRURDLLL",
  ]

  var entries = List<Text>()
  for index, route in routes {
    words = route.bytes.map(saved_word)
    entries.push(`{"floor_number":` + "{index + 1}" + `,"route":["` + words.join(`","`) + `"]}`)
  }

  bag = json.decode<Bag>(`{"routes":[` + entries.join(",") + "]}")
  expect bag.purchases().map(purchase => purchase.stars()) == List.filled(12, 3)
}
