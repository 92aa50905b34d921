// A floor's trip as the player makes it, along with the one that Undo can bring back.
import json { Json }
import ./grid { Direction }
import ./trip { Trip, route_of }
import ./venue { Venue, no_two_venues_are_saved_alike }

pub type Errand {
  pub readonly venue: Venue,
  pub readonly trip: Trip,
  // This is what the last Restart threw away.
  discarded: Trip? = none,
}
  claim @trip.floor == @venue.floor()
  claim if @discarded is some(trip) { trip.floor == @trip.floor and trip.is_under_way() }
  claim if @trip.now().outcome is :bought(_) { @discarded is none }

pub fn Errand.new(venue: Venue) -> Errand {
  claim result.venue == venue and not result.can_undo()

  Errand { venue, trip: Trip(venue.floor()) }
}

pub fn Errand.can_undo(self) -> Bool { @trip.has_moves() or @discarded is not none }

pub fn Errand.move(edit self, direction: Direction) {
  claim @venue == old @venue
  claim if old @trip.now().outcome == :shopping {
    route_of(@trip.frames) == route_of(old @trip.frames) + [direction]
  } else {
    @trip == old @trip
  }

  claim @trip.now().outcome is :bought(_) or @discarded == old @discarded

  @trip.move(direction)
  if @trip.now().outcome is :bought(_) { @discarded = none }
}

pub fn Errand.restart(edit self) {
  claim @venue == old @venue and route_of(@trip.frames).is_empty()
  claim if not old @trip.has_moves() { self == old self }
  claim @discarded == if old @trip.is_under_way() { some(old @trip) } else { old @discarded }

  ended = replace(edit @trip, Trip(@venue.floor()))
  if ended.is_under_way() { @discarded = ended }
}

pub fn Errand.undo(edit self) {
  spec route = route_of(old @trip.frames)
  claim @venue == old @venue
  claim if route.is_empty() {
    @trip == (old @discarded else old @trip) and @discarded is none
  } else {
    route_of(@trip.frames) == route[..route.size - 1] and @discarded == old @discarded
  }

  if @trip.has_moves() { @trip.undo() } else if @discarded.take() is some(trip) { @trip = trip }
}

// A stray Restart costs nothing, even if it's pressed twice, and then a move is made and undone.
pub fn undo_takes_back_a_restart(errand: Errand, direction: Direction) -> Bool {
  claim result

  var after = copy errand
  after.restart()
  after.restart()
  after.move(direction)
  if not errand.trip.is_under_way() or not after.trip.is_under_way() { return true }
  after.undo()
  after.undo()
  after.trip == errand.trip
}

// It has the number of one of the twelve, or else the code of a made floor.
data SavedTrip { floor_number: Int? = none, route: List<Direction>, made: Text? = none }
SavedTrip is Json { is_saved = true }

fn SavedTrip.is_of(self, venue: Venue) -> Bool {
  @floor_number == venue.number().map(number => Int(number)) and @made == venue.code()
}

pub fn Errand.saved_text(self) -> Text? {
  claim (result is not none) == @trip.is_under_way()
  claim if result is some(text) {
    json.try_decode<SavedTrip>(text) is some(saved)
      and saved.is_of(@venue)
      and saved.route == route_of(@trip.frames)
  }

  if not @trip.is_under_way() { return none }
  json.encode(SavedTrip {
    floor_number: @venue.number().map(number => Int(number)),
    route: @trip.route(),
    made: @venue.code(),
  })
}

// Whatever the text is, this has either all of the trip that it gives for this floor, or none of
// it.
pub fn Errand.resumed(venue: Venue, text: Text?) -> Errand {
  claim result.venue == venue and result.discarded is none
  claim if result.trip.has_moves() {
    result.trip.is_under_way()
      and text is some(found)
      and json.try_decode<SavedTrip>(found) is some(saved)
      and saved.is_of(venue)
      and saved.route == route_of(result.trip.frames)
  }

  if text is some(found) and json.try_decode<SavedTrip>(found) is some(saved) {
    trip = Trip.along(venue.floor(), saved.route)
    if saved.is_of(venue) and trip.is_under_way() and trip.route() == saved.route {
      return Errand { venue, trip }
    }
  }

  Errand(venue)
}

// An unfinished trip comes back just as it was, on its own floor, and nothing else comes back.
pub fn a_saved_trip_comes_back(errand: Errand, venue: Venue) -> Bool {
  claim result

  proof no_two_venues_are_saved_alike(venue, errand.venue)
  back = Errand.resumed(venue, errand.saved_text())
  if venue == errand.venue and errand.trip.is_under_way() {
    back.trip == errand.trip
  } else {
    not back.can_undo()
  }
}
