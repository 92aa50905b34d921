// The player's best route on each floor, which the browser keeps.
import storage
import ./rules/bag { Bag, Purchase }
import ./rules/departments { FloorNumber, top_floor }

live saved = storage.slot("bag", Bag {})

pub live purchases = @saved.value.purchases()

pub fn record(purchase: Purchase) { @saved.change(it => it.keep(purchase)) }

pub fn best_on(floor_number: FloorNumber) -> Purchase? {
  @purchases.first_where(purchase => purchase.floor_number == floor_number)
}

pub fn first_unfinished_floor() -> FloorNumber? {
  for floor_number in 1..=top_floor {
    if best_on(floor_number) is none { return floor_number }
  }

  none
}
