// Where a trip is made: on one of the twelve floors, or on one that a player has built.
import ./departments { FloorNumber, department, floor_plan }
import ./design { code_of }
import ./floor { Floor, Gift }
import ./verdict { MadeFloor, wish_list }

// A copy of one of the twelve is a venue of its own. A made floor's name is no part of it.
pub type Venue = numbered(FloorNumber) | made(MadeFloor)

pub fn Venue.floor(self) -> Floor {
  match self {
    :numbered(number) => floor_plan(number)
    :made(made) => made.floor
  }
}

pub fn Venue.par(self) -> Int {
  match self {
    :numbered(number) => department(number).par
    :made(made) => made.par
  }
}

pub fn Venue.gifts(self) -> List<Gift> {
  match self {
    :numbered(number) => department(number).gifts
    :made(made) => wish_list(made.floor)
  }
}

pub fn Venue.number(self) -> FloorNumber? {
  if self is :numbered(number) { number } else { none }
}

pub fn Venue.code(self) -> Text? {
  if self is :made(made) { code_of(made.floor) } else { none }
}

// What this venue's trip is kept under.
pub fn Venue.key(self) -> Text {
  match self {
    :numbered(number) => "{number}"
    :made(made) => "made/{code_of(made.floor)}"
  }
}

pub proof fn no_two_venues_are_saved_alike(one: Venue, other: Venue) {
  claim if one.number() == other.number() and one.code() == other.code() { one == other }
  claim if one.key() == other.key() { one == other }
}
