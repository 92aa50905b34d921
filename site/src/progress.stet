// The player's best route on each floor, which the browser keeps.
import storage
import ./rules/bag { Bag, Purchase }
import ./rules/departments { FloorNumber, top_floor }

// The routes are saved twice, so that either copy makes up for the other. A browser that's killed
// can lose a minute of saves to the first, but not to `:unsent`.
live saved = storage.slot("bag", Bag {})
live spare = storage.slot("spare_bag", Bag {}, area: :unsent, shows_notice: false)

pub live purchases = @saved.value.purchases(spare: @spare.value)

// Each copy also gets back any route that it had lost.
pub fn record(purchase: Purchase) {
  all = @purchases + [purchase]
  @saved.change(it => {
    for bought in all { it.keep(bought) }
  })

  @spare.change(it => {
    for bought in all { it.keep(bought) }
  })
}

pub fn best_on(floor_number: FloorNumber) -> Purchase? {
  @purchases.first_where(purchase => purchase.floor_number == floor_number)
}

pub fn first_unfinished_floor() -> FloorNumber? {
  for floor_number in 1..=top_floor {
    if best_on(floor_number) is none { return floor_number }
  }

  none
}
