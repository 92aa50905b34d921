// The browser's two copies of the shelf. Each floor has a key of its own, so that saving or
// damaging one touches no other.
import page { StorageArea }
import ./rules/listings { Listing, Listings }

pub const prefix = "shelf/"
const areas: [StorageArea] = [:local, :unsent]

// Each copy makes up for what the other lacks.
pub fn read() -> Listings {
  var found = Listings()
  for area in areas {
    for key in Storage.keys(area) {
      code = key.strip_prefix(prefix) else continue
      found.join(Listing.read(code, Storage.get(area, key) else continue) else continue)
    }
  }

  found
}

// Writes one floor as this shelf has it, or lacks it. This is true if both copies now have that.
pub fn write(code: Str, shelf: Listings) -> Bool { put(code, text_in(shelf, code)) }

// Writes all of these floors as they are in `next`, or else leaves them all as they're `stored`.
// `may_go_on` is asked once there's room for them, and before any has changed.
pub fn write_together(
  codes: [Text],
  stored: Listings,
  next: Listings,
  may_go_on: fn() -> Bool,
) -> Bool {
  // A crash partway through should leave a card too many, and not one too few.
  cards_first = codes.sorted_by(code => next.card(code) is none)
  is_saved = codes.all(code => reserve(code, stored, next))
    and may_go_on()
    and cards_first.all(code => write(code, next))
  if not is_saved {
    for code in codes { _ = write(code, stored) }
  }

  is_saved
}

// Takes the room for a floor's new text by adding spaces to its old one, which no tab can notice.
fn reserve(code: Str, stored: Listings, next: Listings) -> Bool {
  text = text_in(next, code) else return true
  put(code, (text_in(stored, code) else "").pad_end(text.size))
}

fn text_in(shelf: Listings, code: Str) -> Text? { shelf.get(code)?.text_to_keep() }

pub fn put(code: Str, text: Str?) -> Bool {
  // So it can't touch the trips, or the twelve's best routes.
  claim before Storage.set(_, key, _) { key == "shelf/{code}" }

  key = "{prefix}{code}"
  var is_saved = true
  for area in areas {
    if Storage.get(area, key) != text and not Storage.set(area, key, text) { is_saved = false }
  }

  is_saved
}
