// The made floors and their best routes, which the browser keeps. Each floor has a key of its own,
// so that saving or damaging one touches no other. Like the twelve's routes, each is saved twice.
import page { StorageArea }
import storage
import widgets/toasts
import ./rules/bag { Purchase }
import ./rules/design { Design, Name }
import ./rules/floor { Floor }
import ./rules/listings { Listing, Listings }

const prefix = "shelf/"
const areas: [StorageArea] = [:local, :unsent]

var stored = read_all()

// This tab's changes that both copies don't have yet.
var unsaved = Listings()

live other_tabs = storage.watch(prefix, on.outside_change: @stored = read_all())
live known = @stored.joined(@unsaved)

pub live listings = @known.newest_first()

pub fn find(code: Str) -> Listing? { @known.card(code) }

fn read_all() -> Listings {
  var found = Listings()
  for area in areas {
    for key in Storage.keys(area) {
      code = key.strip_prefix(prefix) else continue
      found.keep(Listing.read(code, Storage.get(area, key) else continue) else continue)
    }
  }

  found
}

pub fn add(floor: Floor, name: Name) {
  // A tab that was frozen may have missed another's save.
  @stored = read_all()
  if find(Design.of(floor).code())?.name == name { return }
  shelve(Listing.named(floor, name, next_moment()))
}

// Puts another floor and name on this card. This is false if a tab that was frozen has missed a
// change that rules it out.
pub fn update(card: Listing, floor: Floor, name: Name) -> Bool {
  @stored = read_all()
  var after = copy @known
  if not after.update(card, floor, name, next_moment()) { return false }
  for code in [Design.of(floor).code(), card.code()] {
    @unsaved.keep(after.get(code) else panic("an update keeps both floors"))
  }

  save_waiting()
  true
}

// A trip can't come back without its floor, which another tab may have removed or replaced.
pub fn keep_for_trip(floor: Floor, name: Name) {
  if @stored.card(Design.of(floor).code()) is not none { return }
  shelve(Listing.played(floor, name, next_moment()))
}

pub fn record(purchase: Purchase, name: Name) {
  @stored = read_all()
  shelve(Listing.won(purchase, name, next_moment()))
}

fn shelve(news: Listing) {
  @unsaved.keep(@known.shelving(news))
  save_waiting()
}

pub fn remove(code: Str) {
  _ = put(code, none)
  @unsaved.remove(code)
  @stored = read_all()
}

fn next_moment() -> Moment { @known.next_moment(Clock.now()) }

// Each copy also gets any floor or route that it had lost.
pub fn save_waiting() {
  if @unsaved.is_empty() { return }
  all = read_all().joined(@unsaved)

  // A card's old floor stays until its new one is saved, or a reload would find neither.
  if save_each(all.newest_first()) { _ = save_each(all.replaced()) }
  @stored = read_all()
}

// This is true if they were all saved.
fn save_each(some_listings: [Listing]) -> Bool {
  var is_saved = true
  for listing in some_listings {
    code = listing.code()
    if put(code, listing.text_to_keep()) { @unsaved.remove(code) } else { is_saved = false }
  }

  is_saved
}

// This is true if both copies now have the text.
pub fn put(code: Str, text: Str?) -> Bool {
  // So it can't touch the trips, or the twelve's best routes.
  claim before Storage.set(_, key, _) { key == "shelf/{code}" }

  key = "{prefix}{code}"
  var is_saved = true
  for area in areas {
    if Storage.get(area, key) != text and not Storage.set(area, key, text) { is_saved = false }
  }

  is_saved
}

// Each new floor, name, update or purchase that can't be saved brings the warning back.
task warn {
  run while not @unsaved.is_empty()
  restart on @unsaved

  while await toasts.show_with_button(
    "Your shelf couldn't be saved on this device.",
    "Save again",
    kind: :error,
    duration: 0s,
  ) {
    save_waiting()
  }
}
