// When purchases and made floors are saved, and what's saved along with them.
import widgets/toasts
import ./progress
import ./rules/bag { Purchase }
import ./rules/changes { Change }
import ./rules/design { Name, code_of }
import ./rules/floor { Floor }
import ./rules/listings { Listing }
import ./saved_floors
import ./shelf_copies
import ./workshop/draft

// A purchase on any floor is saved along with whatever is waiting, on the twelve or on the shelf.
pub fn record_purchase(purchase: Purchase, floor_name: Name) {
  match purchase.venue {
    :numbered(_) => progress.record(purchase)
    :made(_) => {
      progress.save_waiting()
      saved_floors.catch_up_with_other_tabs()
      join(Listing.won(purchase, floor_name, next_moment()))
    }
  }

  save_shelf()
}

pub fn add_floor(floor: Floor, name: Name) {
  saved_floors.catch_up_with_other_tabs()
  if saved_floors.find(code_of(floor))?.name == name { return }
  join(Listing.named(floor, name, next_moment()))
  save_shelf()
}

// Puts another floor and name on this card. This is false if another tab has ruled that out.
pub fn update_card(card: Listing, floor: Floor, name: Name) -> Bool {
  saved_floors.catch_up_with_other_tabs()
  is_made = saved_floors.queue(:update(card, floor, name, next_moment()))
  if is_made { save_shelf() }
  is_made
}

// A trip can't come back without its floor, which another tab may have removed or replaced.
pub fn keep_floor_for_trip(floor: Floor, name: Name) {
  code = code_of(floor)
  if saved_floors.shelf.stored.card(code) is not none { return }
  if saved_floors.find(code) is none { join(Listing.played(floor, name, next_moment())) }
  save_shelf()
}

// A removal leaves other changes waiting, unless it can only be saved along with an update.
pub fn remove_floor(code: Text) {
  saved_floors.queue(saved_floors.shelf.removal(code) else return)
  if saved_floors.shelf.updated_floors().has(code) { save_shelf() } else { save(Set.of([code])) }
}

fn join(news: Listing) {
  saved_floors.queue(Change.joining(saved_floors.shelf.shown, news))
}

fn next_moment() -> Moment { saved_floors.shelf.shown.next_moment(Clock.now()) }

// This saves every floor, so that each copy also gets any floor or route that it had lost.
fn save_shelf() {
  if saved_floors.shelf.waiting.is_empty() { return }
  saved_floors.catch_up_with_other_tabs()
  save(saved_floors.shelf.all_floors())
}

fn save(codes: Set<Text>) {
  together = saved_floors.shelf.updated_floors()
  are_updates_saved = together.any(code => codes.has(code)) and save_updates(together)
  var saved = Set<Text>()
  for code in codes {
    is_saved = if together.has(code) {
      are_updates_saved
    } else {
      shelf_copies.write(code, saved_floors.shelf.shown)
    }

    if is_saved { saved.add(code) }
  }

  saved_floors.note_saved(saved)
  if are_updates_saved { draft.save_card() }
}

// An update is only whole once the draft has its card's new code. So a draft that's unsaved is
// saved first, and giving it that code will then take no more room.
fn save_updates(codes: [Text]) -> Bool {
  shelf = saved_floors.shelf
  needs_draft = shelf.has_updated_card()
  shelf_copies.write_together(
    codes,
    shelf.stored,
    shelf.shown,
    () => not needs_draft or draft.save_again(),
  )
}

// Each new floor, name, update or purchase that can't be saved brings the warning back.
task warn {
  run while not saved_floors.shelf.waiting.is_empty()
  restart on saved_floors.shelf.waiting

  while await toasts.show_with_button(
    "Your shelf couldn't be saved on this device.",
    "Save again",
    kind: :error,
    duration: 0s,
  ) {
    save_shelf()
  }
}
