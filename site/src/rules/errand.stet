// A floor's trip as the player makes it, along with the one that Undo can bring back.
import json { Json }
import ./departments { FloorNumber, floor_plan }
import ./grid { Direction }
import ./trip { Trip, route_of }

pub type Errand {
  pub readonly floor_number: FloorNumber,
  pub readonly trip: Trip,
  // This is what the last Restart threw away.
  discarded: Trip? = none,
}
  claim @trip.floor == floor_plan(@floor_number)
  claim if @discarded is some(trip) { trip.floor == @trip.floor and trip.is_under_way() }
  claim if @trip.now().outcome is :bought(_) { @discarded is none }

pub fn Errand.new(floor_number: FloorNumber) -> Errand {
  claim result.floor_number == floor_number and not result.can_undo()

  Errand { floor_number, trip: Trip(floor_plan(floor_number)) }
}

pub fn Errand.can_undo(self) -> Bool { @trip.has_moves() or @discarded is not none }

pub fn Errand.move(edit self, direction: Direction) {
  claim @floor_number == old @floor_number
  claim if old @trip.now().outcome == :shopping {
    route_of(@trip.frames) == route_of(old @trip.frames) + [direction]
  } else {
    @trip == old @trip
  }

  claim @trip.now().outcome is :bought(_) or @discarded == old @discarded

  @trip.move(direction)
  if @trip.now().outcome is :bought(_) { @discarded = none }
}

pub fn Errand.restart(edit self) {
  claim @floor_number == old @floor_number and route_of(@trip.frames).is_empty()
  claim if not old @trip.has_moves() { self == old self }
  claim @discarded == if old @trip.is_under_way() { some(old @trip) } else { old @discarded }

  ended = replace(edit @trip, Trip(floor_plan(@floor_number)))
  if ended.is_under_way() { @discarded = ended }
}

pub fn Errand.undo(edit self) {
  spec route = route_of(old @trip.frames)
  claim @floor_number == old @floor_number
  claim if route.is_empty() {
    @trip == (old @discarded else old @trip) and @discarded is none
  } else {
    route_of(@trip.frames) == route[..route.size - 1] and @discarded == old @discarded
  }

  if @trip.has_moves() { @trip.undo() } else if @discarded.take() is some(trip) { @trip = trip }
}

// A stray Restart costs nothing, even if it's pressed twice, and then a move is made and undone.
pub fn undo_takes_back_a_restart(errand: Errand, direction: Direction) -> Bool {
  claim result

  var after = copy errand
  after.restart()
  after.restart()
  after.move(direction)
  if not errand.trip.is_under_way() or not after.trip.is_under_way() { return true }
  after.undo()
  after.undo()
  after.trip == errand.trip
}

data SavedTrip { floor_number: Int, route: List<Direction> }
SavedTrip is Json { is_saved = true }

pub fn Errand.saved_text(self) -> Text? {
  claim (result is not none) == @trip.is_under_way()
  claim if result is some(text) {
    json.try_decode<SavedTrip>(text) is some(saved)
      and saved.floor_number == @floor_number
      and saved.route == route_of(@trip.frames)
  }

  if not @trip.is_under_way() { return none }
  json.encode(SavedTrip { floor_number: @floor_number, route: @trip.route() })
}

// Whatever the text is, this has either all of the trip that it gives for this floor, or none of
// it.
pub fn Errand.resumed(floor_number: FloorNumber, text: Text?) -> Errand {
  claim result.floor_number == floor_number and result.discarded is none
  claim if result.trip.has_moves() {
    result.trip.is_under_way()
      and text is some(found)
      and json.try_decode<SavedTrip>(found) is some(saved)
      and saved.floor_number == floor_number
      and saved.route == route_of(result.trip.frames)
  }

  if text is some(found) and json.try_decode<SavedTrip>(found) is some(saved) {
    trip = Trip.along(floor_plan(floor_number), saved.route)
    if saved.floor_number == floor_number and trip.is_under_way() and trip.route() == saved.route {
      return Errand { floor_number, trip }
    }
  }

  Errand(floor_number)
}

// An unfinished trip comes back just as it was, on its own floor, and nothing else comes back.
pub fn a_saved_trip_comes_back(errand: Errand, floor_number: FloorNumber) -> Bool {
  claim result

  back = Errand.resumed(floor_number, errand.saved_text())
  if floor_number == errand.floor_number and errand.trip.is_under_way() {
    back.trip == errand.trip
  } else {
    not back.can_undo()
  }
}
