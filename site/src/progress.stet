// The player's best route on each of the twelve floors, which the browser keeps.
import ./bag_copies
import ./rules/bag { Bag, Purchase }
import ./rules/departments { FloorNumber, top_floor }

// All that the last save should have held, if it failed.
var waiting = List<Purchase>()

// A tie goes to the later one here. A stored purchase that the failed save didn't have is newer.
live known = @waiting + bag_copies.purchases.filter(it => not @waiting.has(it))

pub live purchases = Bag {}.keeping(@known).purchases()

// Saves a purchase on one of the twelve, along with any that are waiting.
pub fn record(purchase: Purchase) { save([purchase]) }

pub fn save_waiting() {
  if not @waiting.is_empty() { save([]) }
}

// Each copy also gets any route that it had lost.
fn save(take latest: List<Purchase>) {
  // A tab that was frozen may have missed another's save.
  bag_copies.read_again()
  all = @known + latest
  @waiting = if bag_copies.write(all) { [] } else { all }
}

pub fn best_on(floor_number: FloorNumber) -> Purchase? {
  @purchases.first_where(purchase => purchase.venue == :numbered(floor_number))
}

pub fn first_unfinished_floor() -> FloorNumber? {
  for floor_number in 1..=top_floor {
    if best_on(floor_number) is none { return floor_number }
  }

  none
}
