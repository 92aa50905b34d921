// The unfinished trips, which the browser keeps. Each floor has a key of its own, so that saving or
// damaging one touches no other. They aren't slots, since a tab reads them only as it opens.
import ./rules/departments { FloorNumber }
import ./rules/errand { Errand }

const last_floor_key = "trip/last_floor"

fn key_for(floor_number: FloorNumber) -> Text { "trip/{floor_number}" }

pub fn load(floor_number: FloorNumber) -> Errand {
  Errand.resumed(floor_number, Storage.get(:local, key_for(floor_number)))
}

// The floor whose trip was changed last, if that trip is unfinished and has a move.
pub fn floor_to_resume() -> FloorNumber? {
  floor_number = try FloorNumber.of(try Storage.get(:local, last_floor_key)?.to_int())
  if load(floor_number).trip.is_under_way() { floor_number } else { none }
}

pub fn save(errand: Errand) {
  // So it can't touch the best routes.
  claim before Storage.set(_, key, _) { key.starts_with("trip/") }

  put(key_for(errand.floor_number), errand.saved_text())
  put(last_floor_key, if errand.trip.is_under_way() { "{errand.floor_number}" } else { none })
}

// If there's no room, the old text goes too, or a reload would bring back what's out of date.
fn put(key: Str, text: Str?) {
  if not Storage.set(:local, key, text) { _ = Storage.set(:local, key, none) }
}
