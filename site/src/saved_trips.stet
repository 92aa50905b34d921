// The unfinished trips, which the browser keeps. Each floor has a key of its own, so that saving or
// damaging one touches no other. They aren't slots, since a tab reads them only as it opens.
import ./rules/departments { FloorNumber }
import ./rules/design { Design }
import ./rules/errand { Errand }
import ./rules/venue { Venue }
import ./rules/verdict { verdict_on }
import ./saved_floors

const last_floor_key = "trip/last_floor"

fn key_for(venue: Venue) -> Text { "trip/{venue.key()}" }

// A trip is only played through once its floor is visited, but its text is from when the tab
// opened.
var texts = Map.of(
  Storage.keys(:local).filter(key => key.starts_with("trip/")),
  key => (key, Storage.get(:local, key)),
)

pub fn load(venue: Venue) -> Errand { Errand.resumed(venue, @texts.get(key_for(venue)) else none) }

// The floor whose trip was changed last, if that trip is unfinished and has a move.
pub fn floor_to_resume() -> Venue? {
  venue = try venue_with(try Storage.get(:local, last_floor_key))
  if load(venue).trip.is_under_way() { venue } else { none }
}

fn venue_with(key: Str) -> Venue? {
  code = key.strip_prefix("made/") else return :numbered(try FloorNumber.of(try key.to_int()))
  :made(try verdict_on(Design.of(try saved_floors.find(code)?.floor)).made_floor())
}

pub fn save(errand: Errand) {
  // So it can't touch the best routes.
  claim before Storage.set(_, key, _) { key.starts_with("trip/") }

  put(key_for(errand.venue), errand.saved_text())
  put(last_floor_key, if errand.trip.is_under_way() { errand.venue.key() } else { none })
}

pub fn forget(venue: Venue) {
  claim before Storage.set(_, key, _) { key.starts_with("trip/") }

  put(key_for(venue), none)
  _ = @texts.swap_remove(key_for(venue))
}

// If there's no room, the old text goes too, or a reload would bring back what's out of date.
fn put(key: Str, text: Str?) {
  if not Storage.set(:local, key, text) { _ = Storage.set(:local, key, none) }
}
