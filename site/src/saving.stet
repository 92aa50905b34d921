// When the shelf is saved, and what's saved along with it.
import widgets/toasts
import ./rules/bag { Purchase }
import ./rules/changes { Change }
import ./rules/design { Name, code_of }
import ./rules/floor { Floor }
import ./rules/listings { Listing }
import ./saved_floors { find }
import ./shelf_copies
import ./workshop/draft

pub fn add_floor(floor: Floor, name: Name) {
  saved_floors.read_again()
  if find(code_of(floor))?.name == name { return }
  shelve(Listing.named(floor, name, next_moment()))
}

// Puts another floor and name on this card. This is false if a tab that was frozen has missed a
// change that rules it out.
pub fn update_card(card: Listing, floor: Floor, name: Name) -> Bool {
  saved_floors.read_again()
  if find(card.code())?.place != card.place { return false }
  if find(code_of(floor)) is not none { return false }
  make(:update(card, floor, name, next_moment()))
  true
}

// A trip can't come back without its floor, which another tab may have removed or replaced.
pub fn keep_floor_for_trip(floor: Floor, name: Name) {
  code = code_of(floor)
  if saved_floors.stored.card(code) is not none { return }
  if find(code) is none { shelve(Listing.played(floor, name, next_moment())) } else { save_shelf() }
}

pub fn record(purchase: Purchase, name: Name) {
  saved_floors.read_again()
  shelve(Listing.won(purchase, name, next_moment()))
}

fn shelve(news: Listing) {
  make(:shelve(saved_floors.known.shelving(news), find(news.code())?.place))
}

pub fn remove_floor(code: Str) {
  if updated_floors().has(code) { return make(:remove(find(code) else return)) }
  _ = shelf_copies.put(code, none)
  saved_floors.note_saved(Set.of([Text(code)]))
}

fn make(change: Change) {
  saved_floors.queue(change)
  save_shelf()
}

fn next_moment() -> Moment { saved_floors.known.next_moment(Clock.now()) }

// The old and new floors of the updates that are waiting. No change to one is saved by itself.
fn updated_floors() -> List<Text> {
  saved_floors.unsaved.filter(change => change is :update(..)).flat_map(change => change.codes())
}

// Each copy also gets any floor or route that it had lost.
pub fn save_shelf() {
  if saved_floors.unsaved.is_empty() { return }
  saved_floors.read_again()
  together = updated_floors()
  are_updates_saved = not together.is_empty() and save_updates(together)
  var saved = if are_updates_saved { Set.of(together) } else { Set<Text>() }
  for listing in saved_floors.listings + saved_floors.known.replaced() {
    code = listing.code()
    if not together.has(code) and shelf_copies.put(code, listing.text_to_keep()) { saved.add(code) }
  }

  saved_floors.note_saved(saved)
  if are_updates_saved { draft.save_card() }
}

// A draft that's unsaved has to be saved too, so that giving it the card's new code will take no
// more room.
fn save_updates(codes: [Text]) -> Bool {
  shelf_copies.put_together(
    codes,
    saved_floors.stored,
    saved_floors.known,
    () => not saved_floors.changed.has_updated_card() or draft.save_again(),
  )
}

// Each new floor, name, update or purchase that can't be saved brings the warning back.
task warn {
  run while not saved_floors.unsaved.is_empty()
  restart on saved_floors.unsaved

  while await toasts.show_with_button(
    "Your shelf couldn't be saved on this device.",
    "Save again",
    kind: :error,
    duration: 0s,
  ) {
    save_shelf()
  }
}
