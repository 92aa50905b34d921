// The made floors and their best routes, which the browser keeps. Each floor has a key of its own,
// so that saving or damaging one touches no other. Like the twelve's routes, each is saved twice.
import page { StorageArea }
import storage
import widgets/toasts
import ./rules/bag { Purchase }
import ./rules/changes { Change, Changed }
import ./rules/design { Design, Name }
import ./rules/floor { Floor }
import ./rules/listings { Listing, Listings }
import ./workshop/draft

const prefix = "shelf/"
const areas: [StorageArea] = [:local, :unsent]

var stored = read_all()

// This tab's changes that both copies don't have yet.
var unsaved = List<Change>()

live other_tabs = storage.watch(prefix, on.outside_change: @stored = read_all())
pub live changed = Changed(@stored, @unsaved)
live known = @changed.listings

pub live listings = @known.newest_first()

pub fn find(code: Str) -> Listing? { @known.card(code) }

fn read_all() -> Listings {
  var found = Listings()
  for area in areas {
    for key in Storage.keys(area) {
      code = key.strip_prefix(prefix) else continue
      found.keep(Listing.read(code, Storage.get(area, key) else continue) else continue)
    }
  }

  found
}

pub fn add(floor: Floor, name: Name) {
  // A tab that was frozen may have missed another's save.
  @stored = read_all()
  if find(Design.of(floor).code())?.name == name { return }
  shelve(Listing.named(floor, name, next_moment()))
}

// Puts another floor and name on this card. This is false if a tab that was frozen has missed a
// change that rules it out.
pub fn update(card: Listing, floor: Floor, name: Name) -> Bool {
  @stored = read_all()
  if find(card.code())?.added_at != card.added_at { return false }
  if find(Design.of(floor).code()) is not none { return false }
  make(:update(card, floor, name, next_moment()))
  true
}

// A trip can't come back without its floor, which another tab may have removed or replaced.
pub fn keep_for_trip(floor: Floor, name: Name) {
  code = Design.of(floor).code()
  if @stored.card(code) is not none { return }
  if find(code) is none {
    shelve(Listing.played(floor, name, next_moment()))
  } else {
    save_waiting()
  }
}

pub fn record(purchase: Purchase, name: Name) {
  @stored = read_all()
  shelve(Listing.won(purchase, name, next_moment()))
}

fn shelve(news: Listing) {
  make(:shelve(@known.shelving(news), find(news.code())?.added_at))
}

pub fn remove(code: Str) {
  if updated_floors().has(code) { return make(:remove(find(code) else return)) }
  _ = put(code, none)
  @unsaved.retain(change => not change.codes().has(code))
  @stored = read_all()
}

fn make(change: Change) {
  @unsaved.push(change)
  save_waiting()
}

fn next_moment() -> Moment { @known.next_moment(Clock.now()) }

// The old and new floors of the updates that are waiting. No change to one is saved by itself.
fn updated_floors() -> List<Text> {
  @unsaved.filter(change => change is :update(..)).flat_map(change => change.codes())
}

// Each copy also gets any floor or route that it had lost.
pub fn save_waiting() {
  if @unsaved.is_empty() { return }
  @stored = read_all()
  together = updated_floors()
  are_updates_saved = not together.is_empty() and save_together(together)
  var saved = if are_updates_saved { Set.of(together) } else { Set<Text>() }
  for listing in @listings + @known.replaced() {
    code = listing.code()
    if not together.has(code) and put(code, listing.text_to_keep()) { saved.add(code) }
  }

  card = draft.card
  @unsaved.retain(change => not change.codes().all(code => saved.has(code)))
  @stored = read_all()
  if are_updates_saved { draft.set_card(card) }
}

// Saves all of these floors, or else leaves them all as they were. A draft that's unsaved has to be
// saved too, so that giving it the card's new code will take no more room.
fn save_together(codes: [Text]) -> Bool {
  // A crash partway through should leave a card too many, and not one too few.
  cards_first = codes.sorted_by(code => find(code) is none)
  is_saved = codes.all(code => reserve(code))
    and (not @changed.has_updated_card() or draft.save_again())
    and cards_first.all(code => put(code, @known.get(code)?.text_to_keep()))
  if not is_saved {
    for code in codes { _ = put(code, @stored.get(code)?.text_to_keep()) }
  }

  is_saved
}

// Takes the room for a floor's new text by adding spaces to its old one, which no tab can notice.
fn reserve(code: Str) -> Bool {
  text = @known.get(code)?.text_to_keep() else return true
  put(code, (@stored.get(code)?.text_to_keep() else "").pad_end(text.size))
}

// This is true if both copies now have the text.
pub fn put(code: Str, text: Str?) -> Bool {
  // So it can't touch the trips, or the twelve's best routes.
  claim before Storage.set(_, key, _) { key == "shelf/{code}" }

  key = "{prefix}{code}"
  var is_saved = true
  for area in areas {
    if Storage.get(area, key) != text and not Storage.set(area, key, text) { is_saved = false }
  }

  is_saved
}

// Each new floor, name, update or purchase that can't be saved brings the warning back.
task warn {
  run while not @unsaved.is_empty()
  restart on @unsaved

  while await toasts.show_with_button(
    "Your shelf couldn't be saved on this device.",
    "Save again",
    kind: :error,
    duration: 0s,
  ) {
    save_waiting()
  }
}
